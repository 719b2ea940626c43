# lazygraph

A runtime for lazy functional programs, as a Stet package. You build a program by calls, and the machine compiles it to bytecode and runs it over a graph of delayed computations, called thunks. A thunk is evaluated when it's first needed, on an explicit stack, and is then overwritten with its value. A function can be given too few arguments or too many. An evaluation can be paused, for time or for input, and carried on later.

## Starting

Add the package to your project with `stet add DIR scope/lazygraph`, where DIR is this folder. This program defines an endless list, and uses its start:

```stet
import scope/lazygraph { Machine }
import scope/lazygraph/syntax { Program, call, cons, name, number }

fn main() {
  var program = Program.new()

  // multiples step n = n : multiples step (n + step)
  rest = call("multiples", [name("step"), name("n").plus(name("step"))])
  program.function("multiples", ["step", "n"], cons(name("n"), rest))
  program.value("by_three", call("multiples", [number(3)]))  // One argument is still to come.

  var machine = Machine.new(program)
  items = machine.apply(:global("by_three"), [:number(10)])
  Console.print(machine.show(items, max_parts: 5))  // [10, 13, 16, 19, ...]
  machine.release(items)
}
```

demo/main.stet has more, and bench/lists.stet has `map`, `filter` and other list functions to copy. Build the demo with `stet build demo/main.stet -o tmp/demo`.

## Building a program

syntax.stet describes each of these. `Machine.new` checks the program, and fails with a `ProgramError` if, say, a name isn't defined.

| For | Call |
|-|-|
| Top-level definitions | `program.value`, `program.function`, `program.constructor` |
| Numbers | `number`, `.plus`, `.minus`, `.times`, `.divided_by`, `.remainder` |
| Conditions | `if_else`, `.equals`, `.differs_from`, `.less_than`, `.at_most`, `.greater_than`, `.at_least` |
| Variables | `name`, `let` with `bind`, `strict_let` |
| Functions | `lambda`, `apply`, `call` |
| Data | `construct`, `cons`, `list`, `case` with `arm` |
| Failing and watching | `error`, `traced` |
| Falling back after a fault | `.or_else` |

`first.or_else(second)` gives the first part's value, or the second's if the first goes wrong, however many calls deep. So this keeps a total as it was when a reading is 0:

```stet fragment
rate = number(100).divided_by(name("reading"))
next_total = name("total").plus(rate).or_else(name("total"))
```

- **The first part is only evaluated far enough to tell what it is.** A later fault in one of its fields, or in a call of it, isn't covered.
- **The nearest fallback is tried first.** If its second part goes wrong too, that's the fault that counts.
- **It never hides a loop, or the faults of `max_calls` and `max_words`.**
- **A call in the second part can be a tail call, but one in the first can't.** The fallback waits on the stack, and keeps what its second part would need. So put it around one item's work, and not around the call for the rest of an endless list.

Numbers have 63 bits, and overflow is a fault. An expression can be nested 2,000 levels deep, since compiling it uses the host's stack. A `list` or a `let` of any length is one level.

Split a huge expression into top-level functions. Compiling takes time for each level around it, so a list of 100,000 items inside 1,900 lambdas takes 5 s. And a collection may have to read the rest of the routine that it interrupts, which makes one with 65,000 calls several times slower.

## Running it

A `Value` is `:number(n)`, `:global(name)` or a handle that the machine returned. A handle keeps all that it can reach in memory until you release it, and only means something to its own machine. Another machine won't refuse it, and may take it for one of its own, and give, supply or release the wrong value.

| Call | What it does |
|-|-|
| `evaluate(value)` | Evaluates just enough to return a number, a constructor with a Value for each field, or `:function` |
| `apply(function, arguments)` | Calls a function with any number of arguments, and returns a Value |
| `show(value, max_parts)` | Evaluates a value all the way down, up to a limit, and returns it as text |
| `run_slice(value, budget)` | Evaluates a value for at most this many calls, and says whether it's finished, paused or waiting |
| `delay(function, arguments)` | Makes a thunk for a call |
| `construct(constructor, fields)` | Makes data |
| `input()` | Makes a Value that stands for one that you'll supply later |
| `supply(input, value)` | Says what an input stands for, once |
| `release(value)` | Lets the machine reclaim a Value, and any paused work that only it needed |
| `take_trace()` | Returns the labels of the `traced` expressions that have been evaluated |
| `statistics()` | Counts calls, thunks, partial functions and collections |

An evaluation can fail with a `Fault`, such as `:loop` for a value that depends on itself. Unless it ran out of calls, each thunk that it interrupted keeps that fault. Memory aside, the rest of the machine can still be used.

If a program might never end, set limits, as in `Machine.new(program, Options { max_calls: 1_000_000, max_words: 1_000_000 })`. `max_words` counts what's in use, in words of 8 bytes. Garbage isn't counted, so the heap can take about three times that, besides the stack.

- **Running out of calls spoils nothing.** The evaluation fails with `:too_many_calls`, and its work is left paused, with or without slices. Whatever next needs a half-evaluated thunk carries on from there. A second `apply` is a new call, though.
- **Running out of memory spoils what it cuts off.** Those thunks keep `:out_of_memory`. Paused work counts as memory, until you release what needs it.
- **The stack and the trace can pass the memory limit.** The stack may double between checks, and the trace isn't counted at all.
- **The memory limit is for the whole machine,** so one job's memory can make another fail.
- **A top-level value keeps all that's been built of it,** even after running out of memory, and only a new machine is free of it. So make an endless list by a function, which also lets you walk it in constant space.

Each routine is optimized when it's first needed, which takes from 0.1 to 5 ms for the programs in bench/. If a machine will only do a little work, `Options { is_optimized: false }` saves that time, and gives the same answers. The two can need different amounts of memory, so only one may pass `max_words`. In particular, optimized code may store a copy of a function where plain code would share it, so a list with one composed function in each cell can take four times the words.

## Taking turns, and feeding in data

`delay`, `construct`, `input` and `supply` evaluate nothing. With them, you can give a program a list whose items haven't arrived yet. This is the start of what demo/feed.stet does, for a function `totals` that makes a list of running totals:

```stet fragment
var machine = Machine.new(program, Options { allows_slices: true })
input = machine.input()
totals = machine.delay(:global("totals"), [:number(0), input])
first = machine.run_slice(totals, budget: 100)  // :waiting(input)

// The list starts with 5, and the rest of it is another input.
rest = machine.input()
cell = machine.construct("Cons", [:number(5), rest])
machine.supply(input, cell)
machine.release(cell)
machine.release(input)
second = machine.run_slice(totals, budget: 100)  // :finished(:data("Cons", [:number(5), later]))
```

Run the whole example with `stet run demo/feed.stet`. It releases each part once it's done with it, so it could go on forever in constant space.

| A slice ends as | When |
|-|-|
| `:finished(form)` | The value is known, as `evaluate` would give it |
| `:paused` | It has entered exactly `budget` functions, and needs another. `max_calls` doesn't apply |
| `:waiting(input)` | It needs an input that you haven't supplied |

It can also fail with a `Fault`. To carry on, evaluate the value again, and to give up, release it. Any number of values can be paused at once. Whatever needs a half-evaluated thunk next carries on from where it stopped.

- **Slices need `allows_slices`,** since each call then has to be counted. Most of the workloads below take up to a tenth longer with it, and the tightest loops up to about three times as long.
- **Inputs work without it.** An `evaluate`, `apply` or `show` that needs one fails with `NeedsInput { input }`, and spoils nothing. But a second `apply` is a new call, so `delay` a call that should carry on.
- **Supply an input through the Value that `input()` returned.** If you release that first, whatever needs the input fails with `:input_released`.
- **Resuming a value takes the same time however deep its work is,** and however long a `let` is waiting for it. Two evaluations that are each 3 million calls deep take about three times as long in slices of 1,000 as in one slice each.
- **Any number of values can wait behind each other.** Work that's waiting for an input stays where it is until you supply or release that input, so asking each row of a long column takes time in step with the rows. So does a column whose rows only return the row before, whatever the first is doing.
- **Taking turns at work that's still running costs more.** When a different value or an `apply` takes up paused work, that work is moved. So two values that take turns at one thunk pay for its depth, and for any long `let` in it, on each turn, unless one only returns the other. Finish such a thunk by slices of its own.

## How it works

engine/ has the parts.

| Files | What they do |
|-|-|
| resolve, compile | Check names, and make the bytecode |
| optimize, specialize, allocate | Rewrite a routine when it's first needed, by running it on symbols. They follow calls, make variants for known functions, and fuse a thunk that has one owner into the code that uses it. So `sum (take n (map f (filter p xs)))` becomes one loop. Nothing is evaluated ahead of need |
| processor | Runs any instruction, in every case. A call looks at how many arguments its function takes, and builds a partial function only if there are too few. Tail calls reuse their frame. A fallback's first part has a frame of its own, and a fault ends frames down to the nearest of those |
| quick, fuse, quick_loop | Run the usual case of each instruction, or of two or three at once, and leave the rest to the processor |
| host | Builds the host's values, and supplies its inputs |
| pausing, paused | Move a paused evaluation's frames to a stack of their own, and back when one of its thunks is needed, unless it's still waiting for an input. A full collection drops the frames that no reachable thunk needs |
| memory, collect | Mark what's reachable and slide it down in place, taking young objects by themselves while that pays. Only the variables that will be read again are kept |

bench/main.stet times these workloads. They were run on one core of a shared Xeon, whose times vary by about a fifth.

| Workload | Time | Peak memory |
|-|-|-|
| Summing 10 million items of a mapped and filtered endless list | 0.23 s | |
| The first 5,000 primes, by a lazy sieve | 0.11 s | |
| Naive Fibonacci of 35, which is 30 million calls | 0.22 s | |
| Counting the ways to place 11 queens | 0.18 s | |
| Quicksorting 500,000 numbers | 1.2 s | 65 MB |
| Inserting 500,000 numbers into a search tree | 0.84 s | 67 MB |
| 10 million steps of a state monad | 0.07 s | |
| A lazy left fold over 5 million items | 0.15 s | 104 MB |
| A lazy right fold over 5 million items | 0.08 s | 96 MB |
| A host that reads a million items, and applies a function to each | 0.16 s | |

The others take under 15 MB.

## What's proved, and what's only tested

**Nothing proves that a whole program gives the right answer.** The proofs are about small pieces of the machine, such as one instruction or one phase of a collection. So each numbered rule in NOTES.md is only tested as a whole, and the table names the rules that a piece helps with.

These gaps apply throughout:
- The code that checks a program's names and compiles it has no proofs. Nor do rules 2, 6 and 9, the statistics, or how long anything takes.
- A proof says what a piece does when it's used. That each instruction or call of `Machine` uses the right pieces, and passes on their answers, is mostly only tested.
- Most proofs don't rule out a panic. An index is checked at run time unless it's proved to be in range, and so is the rule that only a number's word has its top bit set.
- In a frame of 1,024 slots or more, starting, resuming or waiting for a thunk is only tested.

A *frame* is the part of the stack for one call or thunk. Its *slots* hold the variables, and its *header* says where to return. A *quick form* is a faster version of an instruction, which gives up and leaves any unusual case to the *processor*. A *step* runs one instruction or one quick form.

| Part | Proved | Not proved |
|-|-|-|
| Words | A number or a pointer reads back as it was stored, and neither is taken for the other. The fast ways to read a pointer agree with the plain way | |
| Frame headers | Each field reads back as it was written, even after a collection has flagged the header | That a value fits in its field, which is checked at run time |
| Handles | Adding or releasing one changes no other. A released one never works again, and keeps nothing alive. Their table only grows when it's full | That a handle still leads to its value after a collection |
| Arithmetic and comparisons | Given two numbers, a calculation stores the exact answer and a comparison takes the right branch, in the processor and in the quick form that's chosen for it. The processor reports overflow or division by zero exactly when it happens, and no other fault | The four quick forms that add and then call or return. The order in which operands are evaluated. That an instruction keeps the quick form that was chosen |
| Thunks (rules 1 and 3) | A thunk's code is only entered if it hasn't been started, and the thunk is then marked as started. One that has its value is reused, and one that's running in the same evaluation is a loop. Reusing one changes no object, except that it may skip a link in a chain of thunks. A frame's result overwrites the thunk that its header names | That no later step undoes the mark. That a quick form's header names the right thunk. That a failed thunk keeps its fault, and gives the same one again |
| Calls (rules 4 and 5) | Applying a function value passes what it has captured and then its arguments. With too few arguments, it stores them in that order, as a partial function. The processor never refuses a function. Only such a partial function, or a `build` instruction, takes anything from the heap | That extra arguments reach the function's result. That no `build` is written for a full call, and that instructions keep within their frame. A partial function that's returned at once. That a quick form is given the right arguments |
| Full calls of a top-level function | The list of moves that's worked out for a quick call would put each argument in its place | Making those moves, and the processor's own way of passing the arguments |
| Interrupted steps | A quick form that gives up has changed nothing, and nor has an instruction that stops for the call budget or an input. One that stops for memory has changed nothing but the scratch space above its frame | |
| Slices (rules 1 and 8) | Only the step that counts a call uses up the budget, by one, and it stops the run only when none is left. A thunk that's paused in another evaluation isn't taken for a loop, and if it's taken up, it goes on from the instruction that was saved for it. If another thunk returns it, that one is overwritten to point to it. Paused frames come back word for word, and no copy is left to run again. The frames that are chosen to resume with fit in the words that were asked for, or else are just the top one. The count of paused words includes every frame | That each function starts by counting its call. Saving the frames and that instruction, and marking their thunks as paused. Passing a result to the frames that are still paused |
| Inputs | A step that needs an unsupplied input stops, and names that input. So does one that would take up paused work whose noted input is still unsupplied. Supplying anything but an unsupplied input is refused, and changes nothing. Once one is supplied it can't be again, and storing its value changes no other object | Noting the right input for paused work, and looking it up. Telling which handles are unsupplied inputs, that those are accepted, and that they then have the value |
| Fallbacks (rules 3 and 10) | The instruction that follows a first part passes over the second part, and changes nothing. No fallback takes a loop or a limit's fault. Any other fault goes to the second part of the nearest fallback on the stack, with every slot, the trace and the call budget as they were. The search of a resumed evaluation's paused frames finds the nearest one too | That the compiler and the optimizer lay a fallback out that way, and note that the program has one. Bringing back the paused frames that were found |
| The stack's limit (rule 11) | No step runs in a frame that starts above the point where the stack is next due to be checked, however much room there is | Where that point is put, the check itself, and when the heap and the paused work are checked |
| Collector (rule 7) | Marking keeps whatever a kept word points to. It changes nothing but pointers to overwritten thunks. Sliding keeps every marked word, in order, and makes each pointer follow its object. It also notes each old word that it leaves pointing to a young one | That the heap is well formed: data has fields, a function starts with its code, and objects don't overlap. Where a pointer ends up when one overwritten thunk leads to another. Finding what the stack, the handles and the paused frames still need. That the phases fit together, and how much memory is used |
| Optimizer (rule 1) | The search for the objects that some frames can reach misses none. A variant of a routine doesn't take over a thunk that it's told other code can reach. A variable that will be read again never has its slot given to another | That the right frames are searched. The simpler variants that are made once the optimizer has made too many. Where a call's frame goes. All the rest of the rewriting, and so that optimized code gives the same answers |

The claims use terms that are defined in engine/, in the files meaning, forms, thunk_terms, call_terms, fallback_terms and marks.

The tests cover the rest:
- **Answers (rules 1 to 4).** Thousands of random programs run on the machine and on a plain interpreter that takes arguments one at a time, with a collection before every allocation, and again with mostly young collections. They have to give the same values and faults, and evaluate the same traced expressions in the same order. So do random pipelines of list functions, and programs in which some routines are too large to optimize. Other tests try every grouping of four arguments, and up to 1,100 operands.
- **Tuning.** The same programs run with the optimizer on and off. They have to count the same calls, thunks and partial functions too, even when `max_calls` cuts them off. Some also run with the quick loop and without it. engine/optimize.tests checks that the budgets limit the size of routines and the number of variants, on random loops and towers of calls too.
- **Pauses and inputs (rules 1, 2 and 8).** In tests/turns.tests, a host takes random turns among values that share work, supplies each input only when it's asked for, and sometimes gives values up. The answers and faults have to be those of the plain interpreter, which has its inputs first and never pauses. No traced expression may run more often, and no input be asked for that the interpreter didn't need. Each turn has to end the same way, with the same counts, with the optimizer on and off.
- **Running out of calls (rules 1 and 8).** The same turns are taken with a `max_calls` of 1 to 25, with and without slices. The answers have to be the plain interpreter's, and the counts those of a run with no limit.
- **Unused definitions (rule 11).** tests/unused.tests runs programs until memory is full, with and without wide or many definitions that they don't use. With those they may make no more calls.
- **The time of waiting.** test/rows.stet times 100 random columns of 100,000 rows, which are asked and read in any order. test/turns.stet takes a million slices beneath a `let` of 200,000 names, and engine/pausing.tests checks that a slice moves no wide frame that's only waiting.
- **Fallbacks (rule 10).** Faults and fallbacks are scattered through the random programs and pipelines, which then have to agree with the plain interpreter, and give the same counts with the optimizer on and off. Random turns are taken among values with fallbacks too. The scripts run 3 million fallbacks inside each other, at once and in slices, and feed in a million readings, some of them bad, within 10,000 words.
- **What a call builds (rule 5).** engine/processor.tests measures the heap itself. A full call of up to 1,100 arguments takes no words, and no random program builds more thunks than it's written with.
- **Depth (rule 6).** test/large.stet runs the deepest expressions that are allowed, and programs that are 200,000 items wide. It also runs calls, thunks and data that are 3 million deep, with the optimizer on and off.
- **Memory (rule 7).** engine/memory.tests compares the whole graph before and after each collection, and checks that a full one keeps nothing else, even of paused work. Endless lists, random pipelines over them and tail calls have to run in constant space. They do so optimized, unoptimized and in routines that are too large to optimize, and with lists that the optimizer can't fuse away. tests/holding.tests checks that a full call keeps no list that its function would have let go.
- **Feeding and giving up (rule 9).** test/turns.stet feeds in a million items within 10,000 words, gives up a thousand deep evaluations, and has a million values waiting at once. It also checks that resuming doesn't slow down with depth. tests/giving_up.tests checks that shared work outlives a value that's released, and that the rest doesn't.
