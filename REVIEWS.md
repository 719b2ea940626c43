# Reviews

## 2027-01-07, of cfc99c5

I found one bug, which is about time. I saw no wrong answer, lost work or panic.

### Bug: values that pass on one paused result take quadratic time

**Input.** A host has a row for each of 300,000 readings, and a bad reading keeps the rate of the row before. The starting rate hasn't arrived yet, and every reading is 0. The host gives each row one slice, supplies the starting rate, and reads the rows.

```stet fragment
var program = Program.new()
rate = number(100).divided_by(name("x")).or_else(name("before"))
program.function("rate", ["x", "before"], rate)
var machine = Machine.new(program, Options { allows_slices: true })

first = machine.input()
var rows: List<Value> = [first]
for at in 0..300_000 { rows.push(machine.delay(:global("rate"), [:number(0), rows[at]])) }

for row in rows[1..] { _ = machine.run_slice(row, budget: 100) }
machine.supply(first, :number(20))
for row in rows[1..] { _ = machine.evaluate(row) }  // Each is 20.
```

**What's right.** It should take well under a second. Each row makes one call, and the paused work is never more than a frame or two deep, so README.md's warning about taking turns at a deep thunk doesn't apply. The same rows take 0.10 s if the input is supplied first, and 0.15 s if their slices are given from last to first.

**What it did.** The answers and the count of calls were right, but it took 3 minutes 44 seconds. One `run_slice` with a budget of 100 took 24 s, and reading the rows, which made no calls, took 200 s.

| Rows | Time |
|-|-|
| 30,000 | 1.9 s |
| 100,000 | 26 s |
| 300,000 | 224 s |

It's the same with the optimizer off. It needs no fallback, since `id x = x` in place of `rate` does it too. Nor does it need an input: 100,000 rows also took 26 s when `first` was a long loop that the slices paused.

### For the owner to decide

README.md or NOTES.md names each of these. I tried them, and they could hurt a user.

1. **Taking turns at shared deep work is quadratic too.** In the host above, let each row be `add before 0`, as a running total would be. One slice for each of 100,000 rows took 124 s, against 0.03 s with the input supplied first. Slices from last to first were as slow, at 40,000 rows. README.md warns of "two values that take turns at one deep thunk", which a reader may not recognize as a column of totals.
2. **One job that runs out of calls can spoil a top-level value for every later job.** Let `table = count 50` and `job n` evaluate `count n` and then `table`, with `max_calls: 100`. `job 0` gives 50 on a new machine. After `job 80` has been cut off, `job 0` is `too_many_calls` too, and no fallback can cover that.
3. **Another machine's handle gives a wrong answer without warning.** Machine A delayed `id 1`, and machine B delayed `id 2`. Given A's handle, B showed 2. Releasing that handle on B released B's own value.
4. **A fallback hides an input that was released by mistake.** `x or 7` gave 7 for such an input, so the host never learns that it dropped data.
5. **The optimizer can make a program run out of memory.** A list with the same composed function in each of 400,000 cells fits in `max_words: 1_000_000` when it's unoptimized, and is `out_of_memory` with the default options.
6. **The trace isn't held to `max_words`.** A traced loop, with `max_words: 1000` and `max_calls: 50_000_000`, took the process to about 200 MB.

### What else I tried

- About 13,000 random programs from a new generator, with mutual recursion up to 90 levels deep, fallbacks, cyclic `let`s, wide frames and split calls. I compared them with the plain interpreter where it finished, with the optimizer on and off, and in random turns with late inputs. Another 60,000 webs of shared work and 15,900 pipelines, all with fallbacks, came from the tests' own generators. All agreed.
- Fourteen walks of a million items or retries, with a fallback in a map, a filter, a fold or a tail call, or around the whole walk. Each ran within `max_words: 2000`, optimized or not, whole or in slices.
- The ticket's deep fault and its two limits, overflow in dividing the smallest number by -1, and a loop inside a fallback. Each ended as the ticket or NOTES.md says.
- A list of 100,000 calls, written out in the program. Time grew in step with its length. But where each item was a small pipeline, optimizing took it from 0.7 s and 510 MB to 4.6 s and 1.7 GB.
