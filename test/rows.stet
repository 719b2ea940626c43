// Runs long columns of rows, each of which needs the row before, and checks that their time grows
// in step with the rows.

import lazygraph { Machine, Options, Value }
import lazygraph/syntax { Program, call, if_else, name, number }

// Each of these takes well under a second, and took minutes when its time was quadratic.
const time_limit = 5s

fn library() -> Program {
  var program = Program.new()
  (n, before, zero, one) = (name("n"), name("before"), number(0), number(1))
  program.function("spin", ["n"], if_else(n.equals(zero), zero, call("spin", [n.minus(one)])))
  program.function("rate", ["x", "before"], number(100).divided_by(name("x")).or_else(before))
  program
}

fn ensure(holds: Bool, failure: Str) {
  if not holds { panic("{failure}") }
}

fn in_good_time<E>(title: Str, work: fn() fails E) fails E {
  start = Clock.monotonic()
  work()
  elapsed = Clock.monotonic() - start
  Console.print("{title}: {elapsed}")
  ensure(elapsed < time_limit, "{title} took too long")
}

// Returns the first row, and this many after it that pass on the row before.
fn rates(edit machine: Machine, first: Value, count: Size) -> List<Value> {
  var rows: List<Value> = [first]
  for at in 0..count {
    rows.push(machine.delay(:global("rate"), [:number(0), rows[at]]))
  }

  rows
}

fn pass_on_an_input(options: Options) {
  var machine = Machine.new(library(), options)
  input = machine.input()
  rows = rates(edit machine, input, 300_000)
  for row in rows {
    ensure(machine.run_slice(row, 100) == :waiting(input), "it isn't waiting")
  }

  machine.supply(input, :number(20))
  for row in rows {
    ensure(machine.evaluate(row) == :number(20), "a row is wrong")
  }

  ensure(machine.statistics().calls == 300_000, "the calls are wrong")
}

fn pass_on_a_loop(options: Options) {
  var machine = Machine.new(library(), options)
  first = machine.delay(:global("spin"), [:number(20_000_000)])
  rows = rates(edit machine, first, 100_000)
  for row in rows[1..] {
    ensure(machine.run_slice(row, 100) == :paused, "it isn't paused")
  }

  for row in rows {
    ensure(machine.evaluate(row) == :number(0), "a row is wrong")
  }

  ensure(machine.statistics().calls == 20_100_001, "the calls are wrong")
}

fn main() {
  for is_optimized in [true, false] {
    options = Options { is_optimized, allows_slices: true }
    in_good_time("passing on a loop's result", () => pass_on_a_loop(options))
    in_good_time("passing on an input", () => pass_on_an_input(options))
  }
}
