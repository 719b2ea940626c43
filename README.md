# lazygraph

A runtime for lazy functional programs, as a Stet package. You build a program by calls, and the machine compiles it to bytecode and runs it over a graph of delayed computations, called thunks. A thunk is evaluated when it's first needed, on an explicit stack, and is then overwritten with its value. A function can be given too few arguments or too many.

## Starting

Add the package to your project with `stet add DIR scope/lazygraph`, where DIR is this folder. This program defines an endless list, and uses its start:

```stet
import scope/lazygraph { Machine }
import scope/lazygraph/syntax { Program, call, cons, name, number }

fn main() {
  var program = Program.new()

  // multiples step n = n : multiples step (n + step)
  rest = call("multiples", [name("step"), name("n").plus(name("step"))])
  program.function("multiples", ["step", "n"], cons(name("n"), rest))
  program.value("by_three", call("multiples", [number(3)]))  // One argument is still to come.

  var machine = Machine.new(program)
  items = machine.apply(:global("by_three"), [:number(10)])
  Console.print(machine.show(items, max_parts: 5))  // [10, 13, 16, 19, ...]
  machine.release(items)
}
```

demo/main.stet has more, and bench/workloads.stet has `map`, `filter` and other list functions to copy. Build the demo with `stet build demo/main.stet -o tmp/demo`.

## Building a program

syntax.stet describes each of these. `Machine.new` checks the program, and fails with a `ProgramError` if, say, a name isn't defined.

| For | Call |
|-|-|
| Top-level definitions | `program.value`, `program.function`, `program.constructor` |
| Numbers | `number`, `.plus`, `.minus`, `.times`, `.divided_by`, `.remainder` |
| Conditions | `if_else`, `.equals`, `.differs_from`, `.less_than`, `.at_most`, `.greater_than`, `.at_least` |
| Variables | `name`, `let` with `bind`, `strict_let` |
| Functions | `lambda`, `apply`, `call` |
| Data | `construct`, `cons`, `list`, `case` with `arm` |
| Failing and watching | `error`, `traced` |

Numbers have 63 bits, and overflow is a fault. An expression can be nested 2,000 levels deep, since compiling it uses the host's stack. A `list` or a `let` of any length is one level.

## Running it

A `Value` is `:number(n)`, `:global(name)` or a handle that the machine returned. A handle keeps all that it can reach in memory until you release it, and only means something to its own machine.

| Call | What it does |
|-|-|
| `evaluate(value)` | Evaluates just enough to return a number, a constructor with a Value for each field, or `:function` |
| `apply(function, arguments)` | Calls a function with any number of arguments, and returns a Value |
| `show(value, max_parts)` | Evaluates a value all the way down, up to a limit, and returns it as text |
| `release(value)` | Lets the machine reclaim a Value |
| `take_trace()` | Returns the labels of the `traced` expressions that have been evaluated |
| `statistics()` | Counts calls, thunks, partial functions and collections |

An evaluation can fail with a `Fault`, such as `:loop` for a value that depends on itself. Each thunk that was being evaluated keeps that fault, and the rest of the machine can still be used.

If a program might never end, set limits, as in `Machine.new(program, Options { max_calls: 1_000_000, max_words: 1_000_000 })`. `max_words` counts what's in use, in words of 8 bytes. The collector copies, so the process can take several times that.

A top-level value is kept for as long as the machine is. To walk a long list in constant space, have a function return it.

## How it works

engine/ has the parts. resolve.stet checks names, compile.stet makes the bytecode, and processor.stet runs it. A call looks at how many arguments its function takes, and builds a partial function only if there are too few. Tail calls reuse their frame. The collector keeps only the variables that will be read again.

bench/main.stet times seven workloads. On one core of a shared Xeon:

| Workload | Time |
|-|-|
| Naive Fibonacci of 35, which is 30 million calls | 0.4 s |
| A loop of 100 million tail calls | 1.1 s |
| Summing 10 million items of a mapped and filtered endless list, which is 100 million calls | 3.2 s |
| Building a chain of 10 million thunks, and evaluating it 10 million frames deep | 0.7 s |

## What's proved, and what's only tested

Only the operations on single words are proved:
- A number or a pointer that's packed into a word reads back the same, and neither is taken for the other.
- Given two numbers, and a divisor that isn't zero, the helpers for the five operators give the exact answer, and refuse only if it doesn't fit in 63 bits. The helper for comparisons agrees with the host's on all six.

The compiler, the processor and the collector are only tested, and so is every rule in NOTES.md. Their indexes are checked at run time.
- Thousands of random programs run on the machine and on a plain interpreter that takes arguments one at a time, with a collection before every allocation. They have to give the same values and faults, and evaluate the same traced expressions in the same order.
- Other tests try every grouping of four arguments, count what each kind of call builds, and check that streams and tail calls run in constant space.
- test/large.stet runs the deepest expressions that are allowed, programs that are 200,000 items wide, and a stack of 3 million frames.
