# Reviews

## 2027-01-07, of cfc99c5

I found one bug, which is about time. I saw no wrong answer, lost work or panic.

### Bug: values that pass on one paused result take quadratic time

**Input.** A host has a row for each of 300,000 readings, and a bad reading keeps the rate of the row before. The starting rate hasn't arrived yet, and every reading is 0. The host gives each row one slice, supplies the starting rate, and reads the rows.

```stet fragment
var program = Program.new()
rate = number(100).divided_by(name("x")).or_else(name("before"))
program.function("rate", ["x", "before"], rate)
var machine = Machine.new(program, Options { allows_slices: true })

first = machine.input()
var rows: List<Value> = [first]
for at in 0..300_000 { rows.push(machine.delay(:global("rate"), [:number(0), rows[at]])) }

for row in rows[1..] { _ = machine.run_slice(row, budget: 100) }
machine.supply(first, :number(20))
for row in rows[1..] { _ = machine.evaluate(row) }  // Each is 20.
```

**What's right.** It should take well under a second. Each row makes one call, and the paused work is never more than a frame or two deep, so README.md's warning about taking turns at a deep thunk doesn't apply. The same rows take 0.10 s if the input is supplied first, and 0.15 s if their slices are given from last to first.

**What it did.** The answers and the count of calls were right, but it took 3 minutes 44 seconds. One `run_slice` with a budget of 100 took 24 s, and reading the rows, which made no calls, took 200 s.

| Rows | Time |
|-|-|
| 30,000 | 1.9 s |
| 100,000 | 26 s |
| 300,000 | 224 s |

It's the same with the optimizer off. It needs no fallback, since `id x = x` in place of `rate` does it too. Nor does it need an input: 100,000 rows also took 26 s when `first` was a long loop that the slices paused.

### For the owner to decide

README.md or NOTES.md names each of these. I tried them, and they could hurt a user.

1. **Taking turns at shared deep work is quadratic too.** In the host above, let each row be `add before 0`, as a running total would be. One slice for each of 100,000 rows took 124 s, against 0.03 s with the input supplied first. Slices from last to first were as slow, at 40,000 rows. README.md warns of "two values that take turns at one deep thunk", which a reader may not recognize as a column of totals.
2. **One job that runs out of calls can spoil a top-level value for every later job.** Let `table = count 50` and `job n` evaluate `count n` and then `table`, with `max_calls: 100`. `job 0` gives 50 on a new machine. After `job 80` has been cut off, `job 0` is `too_many_calls` too, and no fallback can cover that.
3. **Another machine's handle gives a wrong answer without warning.** Machine A delayed `id 1`, and machine B delayed `id 2`. Given A's handle, B showed 2. Releasing that handle on B released B's own value.
4. **A fallback hides an input that was released by mistake.** `x or 7` gave 7 for such an input, so the host never learns that it dropped data.
5. **The optimizer can make a program run out of memory.** A list with the same composed function in each of 400,000 cells fits in `max_words: 1_000_000` when it's unoptimized, and is `out_of_memory` with the default options.
6. **The trace isn't held to `max_words`.** A traced loop, with `max_words: 1000` and `max_calls: 50_000_000`, took the process to about 200 MB.

### What else I tried

- About 13,000 random programs from a new generator, with mutual recursion up to 90 levels deep, fallbacks, cyclic `let`s, wide frames and split calls. I compared them with the plain interpreter where it finished, with the optimizer on and off, and in random turns with late inputs. Another 60,000 webs of shared work and 15,900 pipelines, all with fallbacks, came from the tests' own generators. All agreed.
- Fourteen walks of a million items or retries, with a fallback in a map, a filter, a fold or a tail call, or around the whole walk. Each ran within `max_words: 2000`, optimized or not, whole or in slices.
- The ticket's deep fault and its two limits, overflow in dividing the smallest number by -1, and a loop inside a fallback. Each ended as the ticket or NOTES.md says.
- A list of 100,000 calls, written out in the program. Time grew in step with its length. But where each item was a small pipeline, optimizing took it from 0.7 s and 510 MB to 4.6 s and 1.7 GB.

## 2027-01-07, of 376bfd9

The code is the same as at the review above, so its bug and its questions still stand. I looked where it didn't: at wide programs, at the limits in the middle of other work, and at a machine's use after a limit's fault. I found one more bug, which is also about time. I saw no wrong answer or panic.

### Bug: each slice pays for the whole of a long `let` that's waiting for it

**Input.** A job names 200,000 settings in one `let`, and then adds up a list of readings, with a fallback. The host feeds it a million readings, and gives it a slice before each.

```stet fragment
var program = Program.new()
onward = strict_let("u", name("t").plus(name("x")), call("sum", [name("u"), name("rest")]))
arms = [arm("Nil", [], name("t")), arm("Cons", ["x", "rest"], onward)]
program.function("sum", ["t", "xs"], case(name("xs"), arms))

settings = List.filled_by(200_000, n => bind("s{n}", number(n)))
total = call("sum", [name("s0"), name("xs")])
program.function("job", ["xs"], let(settings, total.or_else(number(0))))
var machine = Machine.new(program, Options { allows_slices: true })

var input = machine.input()
job = machine.delay(:global("job"), [input])
for _ in 0..1_000_000 {
  _ = machine.run_slice(job, budget: 100)
  input = feed(edit machine, input, 1)  // As in demo/feed.stet.
}

machine.supply(input, machine.construct("Nil", []))
Console.print(machine.show(job, max_parts: 1))  // 1000000
```

**What's right.** It should take well under a second. The settings are made once, and each slice after the first makes just one call. The same job takes 0.08 s if the readings are supplied first, and 0.13 s in slices without `.or_else`. There's only one value, and README.md says that resuming one "takes the same time however deep its work is". It allows a `let` of any length, and test/large.stet has one this long. Its advice to split a huge expression is about compiling and collecting, and warns of "several times slower".

**What it did.** The answer and the count of calls were right, but it took 5 minutes 39 seconds.

| Settings | Time |
|-|-|
| 10 | 0.26 s |
| 10,000 | 5.6 s |
| 50,000 | 26 s |
| 200,000 | 339 s |

With the optimizer off, 50,000 settings took 24 s. It needs neither a fallback nor an input. Let the body of the `let` be `s1 + spin 10000000`, where `spin` counts down to 0 by tail calls. That took 28 s in slices of 100, and 0.16 s in one slice.

### For the owner to decide

Each of these follows from rules in README.md or NOTES.md. I tried them, and the first three could hurt a user.

1. **One job that runs out of memory can break a machine for good.** Let `nats = from 0` be a top-level value, with `max_words: 1_000_000`. Asking for its 10 millionth item is `out_of_memory`, and the part that was built is kept, though it's over the limit. Later jobs that never use `nats` then fail too. Of 200 that each reverse 50,000 items, all failed, and of 20,000 that reverse 100 items, 33 did. All of them pass on a new machine. README.md says that after a fault "the rest of the machine can still be used", and the host has no way to let go of a top-level value.
2. **A runaway job's fault can go to its neighbors.** One job built an ever longer list in slices of 1,000, with `max_words: 1_000_000`. Between its slices, the host ran nine jobs that each reverse 100 items, and released them. 27 of those small jobs failed with `out_of_memory`, and the runaway one was paused 3,132 times before it did. Nothing tells the host which job took the memory.
3. **A local function pays on every call for each variable that it mentions.** A local loop of a million steps, which only reads the 20,000 variables around it on its last step, took 37 s. With 1,000 variables it took 1 s, and with 10 it took 0.02 s. NOTES.md says that such a function builds a copy of itself on each call, but not what that can cost.
4. **A long list that's never used loosens `max_words`.** With an unused top-level list of 200,000 items and `max_words: 10_000`, a recursion 300,000 calls deep gave its answer, and `peak_words` was 0. That's far more than the 25,500 words under a limit of 20,000 that NOTES.md's open question gives.

### What else I tried

- About 22,500 random programs and host plans, against a new interpreter that shares no code with the tests' one. They had higher-order list functions, fallbacks, frames of about 1,024 slots, slices, late and released inputs, and calls by the host. Each ran five times: with the optimizer on and off, with frequent collections, with a `max_words` of 90 to 3,000, and often with a `max_calls` too. The host carried on after each fault, and every answer that wasn't a limit's fault agreed. Without `max_words`, so did the traces and counts with the optimizer on and off. I skipped about 2,100 more that my interpreter didn't finish.
- About 14,000 more, on a scratch copy with much smaller budgets for the optimizer and for resuming, to reach their rare paths. All agreed.
- About 36,000 random programs over an endless list, looking for one that needs far more memory or time when it's optimized. There was none.
- 36 ways to walk a million items or steps within 3,000 words, optimized or not, whole or in slices. All fit but three, whose functions still name the list later on.
- Sixteen shapes of wide program, at 25,000 and 100,000 definitions, arms, fields, arguments or bindings. None took over 10 s.
- Expressions at the nesting limit, in shapes that test/large.stet lacks, and some of them inside a task and under `stet run`. None overflowed the host's stack.
