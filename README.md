# lazygraph

This Stet package runs lazy functional programs, for a *host* program that wants to embed a small lazy language. Nothing is worked out until its value is needed, so a program can define an endless list and use only its start. Each delayed computation is called a *thunk*, and is overwritten with its value the first time that it's needed. A function can be given too few arguments or too many. The host can limit a program's work and memory, pause it, and feed it data as that arrives.

## A first program

In your project, run `stet add DIR scope/lazygraph`, where DIR is this folder. Then save this as src/main.stet, and run it with `stet run src/main.stet`.

```stet
import scope/lazygraph { Machine }
import scope/lazygraph/syntax { Program, call, cons, name, number }

fn main() {
  var program = Program.new()

  // multiples step n = n : multiples step (n + step)
  rest = call("multiples", [name("step"), name("n").plus(name("step"))])
  program.function("multiples", ["step", "n"], cons(name("n"), rest))
  program.value("by_three", call("multiples", [number(3)]))  // One argument is still to come.

  var machine = Machine.new(program)
  items = machine.apply(:global("by_three"), [:number(10)])
  Console.print(machine.show(items, max_parts: 5))
  machine.release(items)
}
```

It prints `[10, 13, 16, 19, ...]`. There's a longer example in demo/main.stet, and bench/lists.stet has `map`, `filter` and other list functions that you can copy.

## Building a program

You build a program by calls, which [syntax.stet](syntax.stet) describes. `Machine.new` checks it, and fails with a `ProgramError` if, say, a name isn't defined.

| For | Call |
|-|-|
| Top-level definitions | `program.value`, `program.function`, `program.constructor` |
| Numbers | `number`, `.plus`, `.minus`, `.times`, `.divided_by`, `.remainder` |
| Conditions | `if_else`, `.equals`, `.differs_from`, `.less_than`, `.at_most`, `.greater_than`, `.at_least` |
| Variables | `name`, `let` with `bind`, `strict_let` |
| Functions | `lambda`, `apply`, `call` |
| Data | `construct`, `cons`, `list`, `case` with `arm` |
| Failing, falling back and watching | `error`, `.or_else`, `traced` |

Numbers have 63 bits, and overflow is a fault. An expression can be nested 2,000 levels deep, and a `list` or a `let` of any length is one level. A huge expression is slower to compile and to run, so split it into top-level functions.

`first.or_else(second)` is a *fallback*. It gives the first part's value, or the second's if the first goes wrong, however many calls deep.

- The first part is only evaluated far enough to tell what it is, so a later fault in one of its fields, or in a call of it, isn't covered.
- The nearest fallback is tried first. If its second part goes wrong too, that's the fault that counts.
- A fallback never hides a loop, or running out of calls or memory. It covers every other fault.
- A call in the second part can be a tail call, but one in the first can't, and what the second part would need is kept meanwhile. So put a fallback around one item's work, and not around the rest of an endless list.

## Running it

A `Value` is `:number(n)`, `:global(name)` or a handle that the machine returned. A handle keeps all that it can reach in memory until you release it. Use it only with its own machine, since another won't refuse it, and may give, supply or release the wrong value.

| Call | What it does |
|-|-|
| `evaluate(value)` | It evaluates just enough to return a number, a constructor with its fields, or `:function`. |
| `apply(function, arguments)` | It calls a function with any number of arguments. |
| `show(value, max_parts)` | It evaluates a value all the way down, up to a limit, and returns it as text. |
| `delay(function, arguments)` | It makes a thunk for a call, and evaluates nothing. |
| `construct(constructor, fields)` | It makes data, and evaluates nothing. |
| `release(value)` | It lets the machine reclaim a value, and any paused work that only that needed. |
| `take_trace()` | It returns the labels of the `traced` expressions that have been evaluated. |
| `statistics()` | It counts calls, thunks, partial functions and garbage collections. |

An evaluation can fail with a `Fault`, such as `:loop` for a value that depends on itself. Unless it ran out of calls, each thunk that it interrupted keeps that fault. Memory aside, the rest of the machine can still be used.

Code is optimized when it's first needed, which takes up to 5 ms for the programs in bench/. If a machine will only do a little work, `Options { is_optimized: false }` saves that time, and gives the same answers.

## Limits

If a program might never end, set limits, as in `Machine.new(program, Options { max_calls: 1_000_000, max_words: 1_000_000 })`. A word is 8 bytes. Garbage isn't counted, so the heap can take about three times `max_words`, besides the stack.

- **Running out of calls spoils nothing.** The evaluation fails with `:too_many_calls`, and its work is left paused. Whatever next needs a half-evaluated thunk carries on from there. A second `apply` is a new call, though.
- **Running out of memory spoils what it cuts off.** Those thunks keep `:out_of_memory`. Paused work counts as memory, until you release what needs it.
- **The stack and the trace can pass the memory limit.** The stack may double between checks, and the trace isn't counted at all, so it grows until you take it.
- **The memory limit is for the whole machine,** so one job's memory can make another fail.
- **A top-level value keeps all that's been built of it,** even after running out of memory, and only a new machine is free of it. So make an endless list by a function, which also lets you walk it in constant space.
- **The optimizer changes how much memory is needed,** so a program may fit only with it, or only without it. It may copy a function that plain code would share, and a list with one in each cell can then take four times the words.

## Taking turns, and feeding in data

`run_slice(value, budget)` evaluates a value for a limited number of calls, whatever `max_calls` is. It can fail with a `Fault`, and otherwise ends in one of three ways.

| Result | What it means |
|-|-|
| `:finished(form)` | The value is known, as `evaluate` would give it. |
| `:paused` | It has entered exactly `budget` functions, and needs another. |
| `:waiting(input)` | It needs an input that you haven't supplied. |

To carry on, evaluate the value again, and to give up, release it. Any number of values can be paused at once.

`input()` makes a value that you'll give later, once, by `supply(input, value)`. Neither evaluates anything. With them, a program can work on a list whose items haven't arrived yet. `stet run demo/feed.stet` shows that, and could go on forever in constant space.

- **Slices need `Options { allows_slices: true }`,** since each call then has to be counted. Most programs take up to a tenth longer with it, and the tightest loops about three times as long.
- **Inputs work without slices.** An `evaluate`, `apply` or `show` that needs one fails with `NeedsInput { input }`, and spoils nothing. A second `apply` is a new call, so `delay` a call that should carry on.
- **Supply an input through the Value that `input()` returned.** If you release that first, whatever needs the input fails with `:input_released`.
- **Resuming a value takes the same time however deep its work is,** and however long a `let` is waiting for it.
- **Any number of values can wait behind each other.** Asking each row of a column that's waiting for an input takes time in step with the rows. So does a column whose rows only return the row before, whatever the first is doing.
- **Taking turns at work that's still running costs more.** Two values, or calls of `apply`, that take turns at one thunk pay on each turn for its depth and for any long `let` in it, unless one only returns the other. Finish such a thunk by slices of its own.

[NOTES.md](NOTES.md) has the rules that always hold, and the finer points.

## What's proved, and what's only tested

**Nothing proves that a whole program gives the right answer.** The proofs are about single steps of the machine, and most don't rule out a panic. That the steps fit together is only tested, and so is each numbered rule in NOTES.md as a whole.

- **Arithmetic.** It's proved that a calculation on two numbers gives the exact answer, or else the right fault, and that a comparison takes the right branch. A shortcut for a sum that's passed on or returned at once is only tested, and so is the order of operands.
- **Thunks.** It's proved that a thunk is only started if it's recorded as unstarted, that a finished one is reused, and that one which is needed during its own evaluation is reported as a loop. It's only tested that those records stay right, and that a failed thunk keeps its fault.
- **Calls.** It's proved that a function value gets the arguments that it already had and then the new ones, in order, and that applying it builds nothing unless there are too few. Extra arguments, and direct calls of a top-level function, are mostly only tested.
- **Pausing.** It's proved that a call is only counted while the budget lasts, that a step which stops for a call or an input has changed nothing, and that saved work comes back exactly as it was. It's only tested that every function counts its call, and that the work is saved correctly.
- **Inputs.** It's proved that a step which needs an unsupplied input stops and names it, and that an input can't be supplied twice. It's only tested that a supplied input then has its value.
- **Fallbacks.** It's proved that no fallback takes a loop or a limit's fault, and that any other fault goes to the nearest one that's running. It's only tested that `or_else` is compiled to such a fallback, and that one in paused work is brought back.
- **Handles.** It's proved that making or releasing one changes no other, and that a released one never works again.
- **Reclaiming memory.** It's proved that whatever a kept value points to is kept too, and that pointers follow what's moved, provided that memory is well formed. Finding the values to start from is only tested, and so is `max_words`.

The compiler, nearly all of the optimizer, the statistics, and how much time or memory anything takes are only tested.

The tests run thousands of random programs on the machine and on a plain interpreter, which have to give the same values and faults, and evaluate the same traced expressions. They do that with the optimizer on and off, with constant garbage collection, with fallbacks, and with a host that pauses at random, runs out of calls and supplies its inputs late. Others check that a full call builds nothing, that endless lists run in constant space, and that unused definitions don't loosen `max_words`. The largest run programs that are 3 million calls deep or 200,000 items wide, and feed in a million items within 10,000 words.

## For maintainers

A change has to pass `stet prove --thorough`, and then `stet test --thorough --scripts`. [engine/README.md](engine/README.md) has a map of the code, the terms used below, and some timings. `stet prove --list-claims` lists every claim.

Besides the gaps above, these aren't proved:

- **Words and headers.** That only a number's word has its top bit set, and that a value fits its field in a header, are checked at run time.
- **Quick forms.** It's only tested that an instruction keeps the form that was chosen for it, and that a form gets the right arguments and header. The moves for a quick call are proved to be right, but making them isn't.
- **Wide frames.** In a frame of 1,024 slots or more, starting, resuming or waiting for a thunk is only tested.
- **Calls.** It's only tested that instructions keep within their frame, and that a partial function can be returned at once.
- **Paused work.** Noting the input that it waits for, and passing a result to the frames that are still paused, are only tested.
- **The stack's limit.** No step runs in a frame that starts above it, but where it's put is only tested.
- **The collector.** That the heap is well formed, and where a pointer ends up when one overwritten thunk leads to another, are only tested.
- **The optimizer.** Only its search for reachable objects, its rule for which thunks a variant may take over, and its reuse of slots have claims. Which frames it searches, where a call's frame goes, and the simpler variants that it makes once it has made too many are only tested.
