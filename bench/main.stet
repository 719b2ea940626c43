// Times each workload, or those that are named, on new machines with the default options. A tiny
// size is timed too, which shows what it costs to get started.

import lazygraph { Machine }
import lazygraph/syntax { Program }
import ./workloads { run, workloads }

const sizes: List<(Text, Int, Int)> = [
  ("stream", 10_000_000, 10),
  ("primes", 5000, 10),
  ("fibonacci", 35, 5),
  ("queens", 11, 4),
  ("quicksort", 500_000, 10),
  ("tree", 500_000, 10),
  ("monad", 10_000_000, 10),
  ("left", 5_000_000, 10),
  ("right", 5_000_000, 10),
  ("host", 1_000_000, 10),
]

// Repeats a workload for a while, and returns its best time and a report of its last run.
fn time(program: Program, workload: Str, size: Int, total: Duration) -> (Duration, Text) {
  var best: Duration? = none, report = ""
  end = Clock.monotonic() + total
  loop {
    start = Clock.monotonic()
    var machine = Machine.new(program)
    answer = run(edit machine, workload, size)
    elapsed = Clock.monotonic() - start
    best = min(best else elapsed, elapsed)
    report = "{machine.show(answer, max_parts: 1)}\n  {machine.statistics()}"
    if Clock.monotonic() >= end { return (best else elapsed, report) }
  }
}

fn main() {
  (program, chosen) = (workloads(), Env.args())
  for (workload, size, tiny_size) in sizes {
    if not chosen.is_empty() and not chosen.any(argument => argument == workload) { continue }
    (best, report) = time(program, workload, size, total: 1s)
    Console.print("{workload} {size} took {best.ms()} ms, and gave {report}")
    (tiny_best, _) = time(program, workload, tiny_size, total: 50ms)
    Console.print("  A size of {tiny_size} took {tiny_best.micros()} us")
  }
}
