// A fallback may be waiting beneath work that has been paused.

import lazygraph { Fault, Machine, NeedsInput, Options, Progress, Value }
import lazygraph/syntax { Program, call, if_else, name, number, traced }
import ./helpers { sliced_machine, with_sink }

fn finish(edit machine: Machine, value: Value, budget: Size) -> Progress {
  loop {
    progress = machine.run_slice(value, budget)
    if progress is not :paused { return progress }
  }
}

// `above n m` is n calls deep when it tries `sink m`, and gives n + 5.
fn library() -> Program {
  var program = with_sink()
  (n, m, one) = (name("n"), name("m"), number(1))
  tried = call("sink", [m]).or_else(traced("second", number(5)))
  deeper = one.plus(call("above", [n.minus(one), m]))
  program.function("above", ["n", "m"], if_else(n.equals(number(0)), tried, deeper))
  program.function("either", ["x", "y"], traced("first", name("x")).or_else(name("y")))
  program
}

test "a fault finds its fallback, however many paused frames lie between" {
  var machine = sliced_machine(library())
  (before, budget) = (each(0, 100), each(1, 7))
  for depth in 0..100 {
    calls = machine.statistics().calls
    value = machine.delay(:global("above"), [:number(before), :number(depth)])
    expect finish(edit machine, value, budget) == :finished(:number(before + 5))
    expect machine.take_trace() == ["second"]
    expect machine.statistics().calls - calls == before + 1 + depth + 1
  }
}

test "the paused thunks above the fallback keep the fault, and those below it get their values" {
  var machine = sliced_machine(library())
  deep = machine.delay(:global("sink"), [:number(500)])
  tried = machine.delay(:global("either"), [deep, :number(5)])
  root = machine.delay(:global("count"), [tried])
  expect finish(edit machine, root, budget: 30) == :finished(:number(5))
  expect machine.run_slice(deep, budget: 0) fails Fault.error("bottom")
  expect machine.run_slice(tried, budget: 0) == :finished(:number(5))
  expect machine.take_trace() == ["first"]
}

test "a value that takes up shared work doesn't get another's fallback" {
  var machine = sliced_machine(library())
  deep = machine.delay(:global("sink"), [:number(500)])
  (first, second) = (
    machine.delay(:global("either"), [deep, :number(1)]),
    machine.delay(:global("either"), [deep, :number(2)]),
  )
  bare = machine.delay(:global("count"), [deep])
  for value in [first, second, first] { expect machine.run_slice(value, budget: 100) == :paused }
  expect finish(edit machine, bare, budget: 30) fails Fault.error("bottom")
  expect machine.run_slice(second, budget: 0) == :finished(:number(2))
  expect machine.run_slice(first, budget: 0) == :finished(:number(1))
  expect machine.statistics().calls == 501 + 3  // Each of the three values makes one call.
}

test "a paused fallback doesn't hide a loop or a limit" {
  var program = library()
  (n, one) = (name("n"), number(1))
  deeper = one.plus(call("reach", [n.minus(one)]))
  program.function("reach", ["n"], if_else(n.equals(number(0)), name("ring"), deeper))
  program.value("ring", call("reach", [number(500)]).or_else(one))
  var machine = sliced_machine(program, Options { max_calls: 10, max_words: 10_000 })
  expect finish(edit machine, :global("ring"), budget: 30) fails Fault.loop

  endless = machine.delay(:global("above"), [:number(0), :number(-1)])
  expect finish(edit machine, endless, budget: 30) fails Fault.out_of_memory

  long = machine.delay(:global("above"), [:number(0), :number(500)])
  expect machine.run_slice(long, budget: 400) == :paused
  expect machine.evaluate(long) fails Fault.too_many_calls
  expect machine.take_trace() == []
}

test "a first part waits for its input, and the second's isn't asked for unless it's needed" {
  var machine = sliced_machine(library())
  (x, y) = (machine.input(), machine.input())
  value = machine.delay(:global("either"), [x, y])
  expect machine.run_slice(value, budget: 9) == :waiting(x)
  expect machine.evaluate(value) fails NeedsInput { input: x }
  machine.supply(x, :number(3))
  expect machine.evaluate(value) == :number(3)
  expect machine.take_trace() == ["first"]
}

test "a fallback covers an input that goes wrong or is released" {
  var machine = sliced_machine(library())
  (x, y) = (machine.input(), machine.input())
  value = machine.delay(:global("either"), [x, y])
  expect machine.run_slice(value, budget: 9) == :waiting(x)
  if each(true, false) {
    machine.supply(x, machine.delay(:global("sink"), [:number(3)]))
  }

  machine.release(x)
  expect machine.run_slice(value, budget: 9) == :waiting(y)
  machine.supply(y, :number(4))
  expect machine.evaluate(value) == :number(4)
}
