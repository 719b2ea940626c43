// Times each workload, or those that are named, on new machines with the default options. Each is
// repeated until it has taken a second.

import lazygraph { Machine }
import ./workloads { run, workloads }

const sizes: List<(Text, Int)> = [
  ("stream", 10_000_000),
  ("primes", 5000),
  ("fibonacci", 35),
  ("queens", 11),
  ("quicksort", 500_000),
  ("tree", 500_000),
  ("monad", 10_000_000),
  ("left", 5_000_000),
  ("right", 5_000_000),
  ("host", 1_000_000),
]

fn main() {
  (program, chosen) = (workloads(), Env.args())
  for (workload, size) in sizes {
    if not chosen.is_empty() and not chosen.any(argument => argument == workload) { continue }
    var times = List<Int>(), report = ""
    while times.sum() < 1_000_000 {
      start = Clock.monotonic()
      var machine = Machine.new(program)
      answer = run(edit machine, workload, size)
      times.push((Clock.monotonic() - start).micros())
      report = "{machine.show(answer, max_parts: 1)}\n  {machine.statistics()}"
    }

    best = times.min() else panic("it ran at least once")
    Console.print("{workload} {size} took {best / 1000} ms, and gave {report}")
  }
}
