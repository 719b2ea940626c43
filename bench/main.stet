// Times each workload on a new machine.

import lazygraph { Machine }
import ./workloads { workloads }

const sizes: List<(Text, Int)> = [
  ("fibonacci", 35),
  ("loop", 100_000_000),
  ("stream", 10_000_000),
  ("primes", 5000),
  ("queens", 11),
  ("chain", 10_000_000),
  ("tree", 23),
]

fn main() {
  program = workloads()
  for (workload, size) in sizes {
    var machine = Machine.new(program)
    start = Clock.monotonic()
    answer = machine.apply(:global(workload), [:number(size)])
    elapsed = Clock.monotonic() - start
    Console.print("{workload} {size} = {machine.show(answer, max_parts: 1)} in {elapsed.ms()} ms")
    Console.print("  {machine.statistics()}")
  }
}
