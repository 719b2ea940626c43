// Tests `max_calls` and `max_words`.

import lazygraph { Fault, Machine, Options, Statistics }
import random
import lazygraph/syntax { Program, call, cons, if_else, list, name, number, strict_let, traced }
import ./helpers { Mode, machine_in, with_count }
import ./programs { add_build, add_spin }

// Only `spin` ever ends. `idle` takes no memory, `deepen` takes stack and `hoard` takes graph.
fn machine_with(options: Options) -> Machine {
  var program = Program.new()
  (n, one) = (name("n"), number(1))
  add_spin(edit program)
  program.function("idle", ["n"], call("idle", [n]))
  program.function("deepen", ["n"], call("deepen", [n]).plus(one))
  program.function("hoard", ["n"], call("hoard", [cons(one, n)]))
  program.value("stuck", call("idle", [one]))
  Machine.new(program, options)
}

test "each evaluation may make exactly max_calls calls" {
  var machine = machine_with(Options { max_calls: 100 })
  for _ in 0..3 {
    expect machine.apply(:global("spin"), [:number(99)]) == :number(0)
    expect machine.apply(:global("spin"), [:number(100)]) fails Fault.too_many_calls
  }
}

test "a thunk that never ends is cut off each time, after max_calls more calls" {
  var machine = machine_with(Options { max_calls: 100 })
  expect machine.evaluate(:global("stuck")) fails Fault.too_many_calls
  expect machine.evaluate(:global("stuck")) fails Fault.too_many_calls
  expect machine.statistics().calls == 200
}

test "a job that runs out of calls doesn't spoil a table that later jobs share" {
  var program = with_count()
  program.value("table", traced("t", call("count", [number(50)])))
  program.function("job", ["n"], strict_let("done", call("count", [name("n")]), name("table")))
  options = Options { max_calls: 100, allows_slices: each(true, false) }
  var machine = machine_in(each(Mode.all), program, options)
  expect machine.apply(:global("job"), [:number(80)]) fails Fault.too_many_calls
  expect machine.statistics().calls == 100
  expect machine.apply(:global("job"), [:number(0)]) == :number(50)
  expect machine.statistics().calls == 135 and machine.take_trace() == ["t"]
}

test "a value that ran out of calls carries on, but calling again is a new call" {
  var program = with_count()
  program.value("big", call("count", [number(250)]))
  program.value("safe", name("big").or_else(number(0)))
  var machine = machine_in(each(Mode.all), program, Options { max_calls: 100 })
  expect machine.evaluate(:global("safe")) fails Fault.too_many_calls
  expect machine.evaluate(:global("big")) fails Fault.too_many_calls
  expect machine.evaluate(:global("safe")) == :number(250)
  expect machine.statistics().calls == 251
  for _ in 0..5 {
    expect machine.apply(:global("count"), [:number(250)]) fails Fault.too_many_calls
  }
}

fn with_three_counts() -> Program {
  var program = with_count()
  program.value("three", list(List.filled(3, call("count", [number(9)]))))
  program
}

test "each part that's shown may make max_calls calls" {
  var machine = machine_in(each(Mode.all), with_three_counts(), Options { max_calls: 10 })
  expect machine.show(:global("three"), max_parts: 99) == "[9, 9, 9]"
  expect machine.statistics().calls == 30
}

test "showing a value again carries on with the part that ran out of calls" {
  var machine = machine_in(each(Mode.all), with_three_counts(), Options { max_calls: 9 })
  for calls in [9, 19, 29] {
    expect machine.show(:global("three"), max_parts: 99) fails Fault.too_many_calls
    expect machine.statistics().calls == calls
  }

  expect machine.show(:global("three"), max_parts: 99) == "[9, 9, 9]"
  expect machine.statistics().calls == 30
}

test "work that ran out of calls is reclaimed once nothing needs it" {
  set_time_limit(120s)
  options = Options { max_calls: 1000, max_words: 50_000 }
  var machine = machine_in(each(Mode.all), with_count(), options)
  for _ in 0..200 {
    expect machine.apply(:global("count"), [:number(1_000_000)]) fails Fault.too_many_calls
    value = machine.delay(:global("count"), [:number(1_000_000)])
    expect machine.evaluate(value) fails Fault.too_many_calls
    machine.release(value)
  }
}

test "work that ran out of calls counts toward max_words while it's kept, and is spoiled by that" {
  options = Options { max_calls: 1000, max_words: 50_000 }
  var machine = machine_in(each(Mode.all), with_count(), options)
  value = machine.delay(:global("count"), [:number(1_000_000)])
  var faults = List.filled_by(200, _ => {
    _ = machine.evaluate(value) catch Fault(fault) { return fault }
    panic("it has finished")
  })

  faults.dedup()
  expect faults == [:too_many_calls, :out_of_memory]
  calls = machine.statistics().calls
  expect machine.evaluate(value) fails Fault.out_of_memory
  expect machine.statistics().calls == calls
}

test "a call that's cut off while it's evaluating no thunk needs no room to be paused" {
  var machine = machine_with(Options { max_calls: 100, max_words: 10 })
  expect machine.apply(:global("idle"), [:number(0)]) fails Fault.too_many_calls
  expect machine.statistics().collections == 0
}

test "a fault doesn't lose count of the calls that were under way" {
  var machine = machine_with(Options { max_calls: 100 })
  expect machine.apply(:global("deepen"), [:number(0)]) fails Fault.too_many_calls
  expect machine.statistics().calls == 100
}

test "a stack or a graph that never stops growing runs out of memory, and the machine recovers" {
  var machine = machine_with(Options { max_words: 10_000, min_headroom_words: 100 })
  for function in ["deepen", "hoard", "deepen"] {
    expect machine.apply(:global(function), [:number(0)]) fails Fault.out_of_memory
    expect machine.apply(:global("spin"), [:number(20_000)]) == :number(0)
  }

  expect 10_000 < machine.statistics().peak_words < 31_000
}

test "being close to max_words doesn't bring constant collections" {
  var program = Program.new()
  add_build(edit program)
  var machine = Machine.new(program, Options { max_words: 10_500, min_headroom_words: 100 })
  _ = machine.apply(:global("build"), [:number(5000), :number(0)])
  before = machine.statistics().collections
  for _ in 0..1000 {
    machine.release(machine.apply(:global("build"), [:number(50), :number(0)]))
  }

  expect machine.statistics().collections - before < 50
}

// Holds a list of two words a cell, and then makes nested calls, which build nothing.
fn hold_and_descend(mode: Mode, cells: Int, depth: Int, options: Options) -> Statistics {
  var program = Program.new()
  (n, zero, one) = (name("n"), number(0), number(1))
  add_build(edit program)
  program.function(
    "descend",
    ["n"],
    if_else(n.equals(zero), n, call("descend", [n.minus(one)]).plus(n)),
  )
  var machine = machine_in(mode, program, options)
  _ = machine.apply(:global("build"), [:number(cells), :number(0)])
  _ = machine.apply(:global("descend"), [:number(depth)])
  machine.statistics()
}

test "the stack and the graph count toward max_words together" {
  options = Options { max_words: 100_000 }
  expect hold_and_descend(:optimized, cells: 45_000, depth: 0, options) succeeds
  expect hold_and_descend(:optimized, cells: 0, depth: 45_000, options) succeeds
  expect hold_and_descend(
    :optimized,
    cells: 45_000,
    depth: 45_000,
    options,
  ) fails Fault.out_of_memory
}

test "any mix of stack and graph fails if it's well over max_words, and runs if it fits" (
  mode: Mode,
  seed: u64,
) {
  var rng = random.new(seed)
  (cells, depth) = (rng.below(10_000), rng.below(10_000))
  options = Options { max_words: 20_000 }

  // A level here takes 2 to 8 words, but the optimizer fits two levels in a frame of 3. The stack
  // starts with about 1,100, and at most doubles unchecked.
  least_stack = if mode is :optimized { 3 * depth / 2 } else { 2 * depth }
  if 2 * cells + least_stack / 2 > 20_000 + 1100 {
    expect hold_and_descend(mode, cells, depth, options) fails Fault.out_of_memory
  } else if 2 * cells + 8 * depth < 20_000 - 100 {
    expect hold_and_descend(mode, cells, depth, options) succeeds
  }
}

test "a stack that passes max_words between two growths is stopped at the second" {
  options = Options { max_words: 20_000 }
  expect hold_and_descend(:optimized, cells: 6668, depth: 8082, options) succeeds
  expect hold_and_descend(:optimized, cells: 6668, depth: 8200, options) fails Fault.out_of_memory
}

test "peak_words counts the graph that was kept when the stack grew" {
  options = Options { headroom_percent: 10, min_headroom_words: 100 }
  expect hold_and_descend(each(Mode.all), cells: 20_000, depth: 10_000, options).peak_words > 45_000
}

test "a long list that's never used doesn't loosen max_words" {
  set_time_limit(120s)
  var program = with_count()
  program.value("unused", list(List.filled_by(200_000, n => number(n + 1))))
  options = Options { max_words: 10_000, is_optimized: each(true, false) }
  var machine = Machine.new(program, options)
  expect machine.apply(:global("count"), [:number(300_000)]) fails Fault.out_of_memory
  expect machine.statistics().peak_words > 10_000
  expect machine.apply(:global("count"), [:number(100)]) == :number(100)
}

test "the trace isn't held to max_words" {
  var program = Program.new()
  (n, zero) = (name("n"), number(0))
  again = traced("t", call("go", [n.minus(number(1))]))
  program.function("go", ["n"], if_else(n.equals(zero), zero, again))
  var machine = machine_in(each(Mode.all), program, Options { max_words: 1000 })
  expect machine.apply(:global("go"), [:number(100_000)]) == :number(0)
  expect machine.take_trace().size == 100_000
}
