# lazygraph

A runtime for lazy functional programs, as a Stet package. You build a program by calls, and the machine compiles it to bytecode and runs it over a graph of delayed computations, called thunks. A thunk is evaluated when it's first needed, on an explicit stack, and is then overwritten with its value. A function can be given too few arguments or too many.

## Starting

Add the package to your project with `stet add DIR scope/lazygraph`, where DIR is this folder. This program defines an endless list, and uses its start:

```stet
import scope/lazygraph { Machine }
import scope/lazygraph/syntax { Program, call, cons, name, number }

fn main() {
  var program = Program.new()

  // multiples step n = n : multiples step (n + step)
  rest = call("multiples", [name("step"), name("n").plus(name("step"))])
  program.function("multiples", ["step", "n"], cons(name("n"), rest))
  program.value("by_three", call("multiples", [number(3)]))  // One argument is still to come.

  var machine = Machine.new(program)
  items = machine.apply(:global("by_three"), [:number(10)])
  Console.print(machine.show(items, max_parts: 5))  // [10, 13, 16, 19, ...]
  machine.release(items)
}
```

demo/main.stet has more, and bench/lists.stet has `map`, `filter` and other list functions to copy. Build the demo with `stet build demo/main.stet -o tmp/demo`.

## Building a program

syntax.stet describes each of these. `Machine.new` checks the program, and fails with a `ProgramError` if, say, a name isn't defined.

| For | Call |
|-|-|
| Top-level definitions | `program.value`, `program.function`, `program.constructor` |
| Numbers | `number`, `.plus`, `.minus`, `.times`, `.divided_by`, `.remainder` |
| Conditions | `if_else`, `.equals`, `.differs_from`, `.less_than`, `.at_most`, `.greater_than`, `.at_least` |
| Variables | `name`, `let` with `bind`, `strict_let` |
| Functions | `lambda`, `apply`, `call` |
| Data | `construct`, `cons`, `list`, `case` with `arm` |
| Failing and watching | `error`, `traced` |

Numbers have 63 bits, and overflow is a fault. An expression can be nested 2,000 levels deep, since compiling it uses the host's stack. A `list` or a `let` of any length is one level.

## Running it

A `Value` is `:number(n)`, `:global(name)` or a handle that the machine returned. A handle keeps all that it can reach in memory until you release it, and only means something to its own machine.

| Call | What it does |
|-|-|
| `evaluate(value)` | Evaluates just enough to return a number, a constructor with a Value for each field, or `:function` |
| `apply(function, arguments)` | Calls a function with any number of arguments, and returns a Value |
| `show(value, max_parts)` | Evaluates a value all the way down, up to a limit, and returns it as text |
| `release(value)` | Lets the machine reclaim a Value |
| `take_trace()` | Returns the labels of the `traced` expressions that have been evaluated |
| `statistics()` | Counts calls, thunks, partial functions and collections |

An evaluation can fail with a `Fault`, such as `:loop` for a value that depends on itself. Each thunk that was being evaluated keeps that fault, and the rest of the machine can still be used.

If a program might never end, set limits, as in `Machine.new(program, Options { max_calls: 1_000_000, max_words: 1_000_000 })`. `max_words` counts what's in use, in words of 8 bytes. Garbage isn't counted, so the process can take about three times that.

Each routine is optimized when it's first needed, which takes from 0.1 to 5 ms for the programs in bench/. If a machine will only do a little work, `Options { is_optimized: false }` saves that time, and gives the same answers.

A top-level value is kept for as long as the machine is. To walk a long list in constant space, have a function return it.

## How it works

engine/ has the parts.

| Files | What they do |
|-|-|
| resolve, compile | Check names, and make the bytecode |
| optimize, specialize, allocate | Rewrite a routine when it's first needed, by running it on symbols. They follow calls, make variants for known functions, and fuse a thunk that has one owner into the code that uses it. So `sum (take n (map f (filter p xs)))` becomes one loop. Nothing is evaluated ahead of need |
| processor | Runs any instruction, in every case. A call looks at how many arguments its function takes, and builds a partial function only if there are too few. Tail calls reuse their frame |
| quick, fuse, quick_loop | Run the usual case of each instruction, or of two or three at once, and leave the rest to the processor |
| memory, collect | Mark what's reachable and slide it down in place, taking young objects by themselves while that pays. Only the variables that will be read again are kept |

bench/main.stet times these workloads. They were run on one core of a shared Xeon, whose times vary by about a fifth.

| Workload | Time | Peak memory |
|-|-|-|
| Summing 10 million items of a mapped and filtered endless list | 0.23 s | |
| The first 5,000 primes, by a lazy sieve | 0.11 s | |
| Naive Fibonacci of 35, which is 30 million calls | 0.22 s | |
| Counting the ways to place 11 queens | 0.18 s | |
| Quicksorting 500,000 numbers | 1.2 s | 65 MB |
| Inserting 500,000 numbers into a search tree | 0.84 s | 67 MB |
| 10 million steps of a state monad | 0.07 s | |
| A lazy left fold over 5 million items | 0.15 s | 104 MB |
| A lazy right fold over 5 million items | 0.08 s | 96 MB |
| A host that reads a million items, and applies a function to each | 0.16 s | |

The others take under 15 MB.

## What's proved, and what's only tested

Only the operations on single words are proved:
- A number or a pointer that's packed into a word reads back the same, and neither is taken for the other. The shortcuts that test a word's tag agree with the plain way, and so do those that read a pointer's address, as long as its top bit is clear.
- Given two numbers, and a divisor that isn't zero, the helpers for the five operators give the exact answer, and refuse only if it doesn't fit in 63 bits. The processor's helper for comparisons agrees with the host's on all six. The quick loop has its own comparisons, which are only tested.

The compiler, the optimizer, the processor and the collector are only tested, and so is every rule in NOTES.md. Each of their indexes is checked at run time, unless it's proved to be in range.
- Thousands of random programs run on the machine and on a plain interpreter that takes arguments one at a time, with a collection before every allocation, and again with mostly young collections. They have to give the same values and faults, and evaluate the same traced expressions in the same order. So do random pipelines of list functions.
- Both kinds also run with the optimizer on and off. They have to count the same calls, thunks and partial functions too, even when `max_calls` cuts them off.
- Other tests try every grouping of four arguments, count what each kind of call builds, vary the number of operands up to 1,100, and check that streams and tail calls run in constant space.
- test/large.stet runs the deepest expressions that are allowed, programs that are 200,000 items wide, and a recursion that's 3 million calls deep.
