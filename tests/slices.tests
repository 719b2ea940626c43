// Tests pausing an evaluation and carrying on with it, from the same value or from another.

import lazygraph { Fault, Machine, Options, SlicesNotAllowed, Value }
import lazygraph/syntax {
  Expr, Program, bind, call, error, if_else, let, list, name, number, strict_let, traced,
}
import ./helpers { sliced_machine, with_count }

fn count(n: Int) -> Expr { call("count", [number(n)]) }

// `a` and `b` both need `shared`.
fn with_shared(take shared: Expr) -> Program {
  var program = with_count()
  program.value("shared", traced("s", shared))
  program.value("a", name("shared").plus(number(1)))
  program.value("b", name("shared").plus(number(2)))
  program
}

test "a slice pauses after exactly its budget of calls, whatever max_calls is" {
  var machine = sliced_machine(with_count(), Options { max_calls: each(none, 3) })
  first = machine.delay(:global("count"), [:number(9)])
  expect machine.statistics().calls == 0
  expect machine.run_slice(first, budget: 0) == :paused and machine.statistics().calls == 0
  expect machine.run_slice(first, budget: 4) == :paused and machine.statistics().calls == 4
  expect machine.run_slice(first, budget: 4) == :paused and machine.statistics().calls == 8
  expect machine.run_slice(first, budget: 4) == :finished(:number(9))
  expect machine.statistics().calls == 10
  expect machine.run_slice(first, budget: 0) == :finished(:number(9))

  second = machine.delay(:global("count"), [:number(9)])
  expect machine.run_slice(second, budget: 10) == :finished(:number(9))
}

test "a value that needs no calls finishes in a slice of none" {
  var machine = sliced_machine(with_shared(number(1).plus(number(2))))
  expect machine.run_slice(:number(5), budget: 0) == :finished(:number(5))
  expect machine.run_slice(:global("count"), budget: 0) == :finished(:function)
  expect machine.run_slice(:global("a"), budget: 0) == :finished(:number(4))
}

test "a slice is refused without allows_slices" {
  var machine = Machine.new(with_count(), Options { max_calls: each(none, 3) })
  expect machine.run_slice(:number(1), budget: 1) fails SlicesNotAllowed {}
}

test "another value's slice carries on with shared work" {
  var machine = sliced_machine(with_shared(count(9)))
  expect machine.run_slice(:global("a"), budget: 4) == :paused
  expect machine.run_slice(:global("b"), budget: 6) == :finished(:number(11))
  expect machine.run_slice(:global("a"), budget: 0) == :finished(:number(10))
  expect machine.take_trace() == ["s"] and machine.statistics().calls == 10
}

test "a plain evaluation, call or showing carries on with shared work that a slice paused" {
  var machine = sliced_machine(with_shared(count(999)))
  expect machine.run_slice(:global("a"), budget: 400) == :paused
  value = Value.global(each("a", "b", "shared"))
  match each(0..3) {
    0 => _ = machine.evaluate(value)
    1 => _ = machine.apply(value, [])
    else => _ = machine.show(value, max_parts: 1)
  }

  expect machine.statistics().calls == 1000
  expect machine.run_slice(:global("a"), budget: 0) == :finished(:number(1000))
  expect machine.take_trace() == ["s"]
}

test "a loop is reported, however many pauses it spans" {
  var program = with_count()
  program.value("x", count(9).plus(name("y")))
  program.value("y", count(9).plus(name("x")))
  var machine = sliced_machine(program)
  expect machine.run_slice(:global("x"), budget: 4) == :paused
  expect machine.run_slice(:global("y"), budget: 4) == :paused
  expect machine.run_slice(:global("x"), budget: 100) fails Fault.loop
  expect machine.evaluate(:global("y")) fails Fault.loop
  expect machine.statistics().calls == 20
}

// Each of `x0` to `x{depth}` needs the next, and the last is `bottom`.
fn with_chain(depth: Int, take bottom: Expr) -> Program {
  var program = with_count()
  for at in 0..depth { program.value("x{at}", name("x{at + 1}").plus(number(1))) }
  program.value("x{depth}", bottom)
  program
}

test "deep work gives the same answer and counts in slices of any size" {
  var machine = sliced_machine(with_chain(100, count(299)))
  var whole = copy machine
  budget = each(1, 7, 100, 299)
  for slice in 1..=299 / budget {
    expect machine.run_slice(:global("x0"), budget) == :paused
    expect machine.statistics().calls == slice * budget
  }

  expect machine.run_slice(:global("x0"), budget) == :finished(whole.evaluate(:global("x0")))
  expect machine.statistics().calls == 300
  expect machine.statistics().thunks_evaluated == whole.statistics().thunks_evaluated
}

test "needing a thunk at any depth of the same paused work is a loop" {
  var machine = sliced_machine(with_chain(100, count(9).plus(name("x{each(0, 1, 50, 99, 100)}"))))
  expect machine.run_slice(:global("x0"), budget: 4) == :paused
  expect machine.run_slice(:global("x0"), budget: 6) fails Fault.loop
  for at in 0..=100 {
    expect machine.run_slice(:global("x{at}"), budget: 0) fails Fault.loop
  }
}

test "deep work can be taken up from any of its thunks, and then from the others" {
  var machine = sliced_machine(with_chain(100, count(999)))
  for at in [0, 0, each(1, 50, 100), 0, 70, 30, 30, 0] {
    expect machine.run_slice(:global("x{at}"), budget: 100) == :paused
  }

  for at in [60, 0, 100, 30] {
    expect machine.run_slice(:global("x{at}"), budget: 200) == :finished(:number(1099 - at))
  }

  expect machine.statistics().calls == 1000
}

test "a plain call carries on after the paused work that it takes up" {
  var program = with_shared(count(9))
  program.function("next", ["x"], name("x").plus(number(1)))
  var machine = sliced_machine(program)
  expect machine.run_slice(:global("shared"), budget: 4) == :paused
  expect machine.apply(:global("next"), [:global("shared")]) == :number(10)
}

test "any frame of deep work can return another paused value" {
  // The call at the depth of `chosen` returns `x`, and those around it each add one.
  (n, z) = (name("n"), name("z"))
  inner = call("descend", [n.minus(number(1)), name("chosen"), name("x")])
  afterward =
    strict_let("z", inner, if_else(n.equals(name("chosen")), name("x"), z.plus(number(1))))
  var program = with_shared(count(9))
  program.function("descend", ["n", "chosen", "x"], if_else(n.equals(number(0)), n, afterward))
  var machine = sliced_machine(program)
  chosen = each(1..40)
  deep = machine.delay(:global("descend"), [:number(99), :number(chosen), :global("shared")])
  expect machine.run_slice(:global("shared"), budget: 4) == :paused
  expect machine.run_slice(deep, budget: 99) == :paused
  expect machine.run_slice(deep, budget: 7) == :finished(:number(9 + 99 - chosen))
}

test "any thunk of deep work can return a paused value, which can be paused again and moved" {
  var program = with_count()
  program.function("after", ["x", "y"], strict_let("z", name("x"), name("y")))
  program.function("next", ["x"], name("x").plus(number(1)))
  var machine = sliced_machine(program, Options { headroom_percent: 60, min_headroom_words: 0 })

  // The thunk that's `chosen` from the bottom returns `late`, and the others each add one.
  (bottom, late, chosen) = (machine.input(), machine.input(), each(0..40))
  var value = bottom
  for at in 0..80 {
    value = if at == chosen {
      machine.delay(:global("after"), [value, late])
    } else {
      machine.delay(:global("next"), [value])
    }
  }

  expect machine.run_slice(value, budget: 80) == :waiting(bottom)
  make_garbage(edit machine, words: 2000)

  // This is younger than the frames that will wait for it.
  newer = machine.delay(:global("count"), [:number(9)])
  expect machine.run_slice(newer, budget: 1) == :paused
  machine.supply(late, newer)
  machine.supply(bottom, :number(0))
  expect machine.run_slice(value, budget: 1) == :paused
  make_garbage(edit machine, words: 2000)
  expect machine.evaluate(value) == :number(9 + 79 - chosen)
  expect machine.evaluate(newer) == :number(9)
}

fn make_garbage(edit machine: Machine, words: Int) {
  for _ in 0..words { machine.release(machine.input()) }
}

test "a fault in shared work reaches each value that was waiting for it" {
  var machine = sliced_machine(with_shared(count(9).plus(error("late"))))
  expect machine.run_slice(:global("a"), budget: 4) == :paused
  expect machine.run_slice(:global("b"), budget: 6) fails Fault.error("late")
  expect machine.run_slice(:global("a"), budget: 0) fails Fault.error("late")
}

test "a slice carries on with the paused work that max_calls has cut off" {
  var machine = sliced_machine(with_shared(count(999)), Options { max_calls: 3 })
  expect machine.run_slice(:global("a"), budget: 400) == :paused
  expect machine.evaluate(:global(each("a", "b"))) fails Fault.too_many_calls
  expect machine.statistics().calls == 403
  for extra, value in ["shared", "a", "b"] {
    expect machine.run_slice(:global(value), budget: 9999) == :finished(:number(999 + extra))
  }

  expect machine.statistics().calls == 1000 and machine.take_trace() == ["s"]
}

test "a frame of over a thousand slots can be paused, and can take up paused work" {
  padding = List.filled_by(1100, at => bind("p{at}", list([number(at)])))
  var program = with_shared(count(9))
  program.value("wide", let(padding, name("shared").plus(count(9)).plus(name("a"))))
  var machine = sliced_machine(program)
  expect machine.run_slice(:global("a"), budget: 4) == :paused
  for _ in 0..15 {
    expect machine.run_slice(:global("wide"), budget: 1) == :paused
  }

  expect machine.run_slice(:global("wide"), budget: 1) == :finished(:number(28))
}

test "paused work survives the collections that other work brings" {
  var program = with_count()
  held = let([bind("n", count(20))], call("count", [name("m")]).plus(name("n")))
  program.function("main", ["m"], held)
  var machine =
    sliced_machine(program, Options { headroom_percent: each(0, 60), min_headroom_words: 0 })

  var values = List<Value>()
  for n in 0..30 {
    values.push(machine.delay(:global("main"), [:number(n + 20)]))
    for value in values { expect machine.run_slice(value, budget: 1) == :paused }
  }

  for n, value in reverse values { expect machine.evaluate(value) == :number(n + 40) }
}

test "paused work counts toward max_words" {
  var machine = sliced_machine(with_count(), Options { max_words: 50_000 })
  values = List.filled_by(100, _ => machine.delay(:global("count"), [:number(1_000_000)]))
  spoiled = values.find_where(value => {
    expect (machine.run_slice(value, budget: 5000) catch :out_of_memory { return true }) == :paused
    false
  })

  position = spoiled else panic("they all fit")
  expect 1 < position < 30
  expect machine.run_slice(values[position], budget: 0) fails Fault.out_of_memory
  expect 50_000 < machine.statistics().peak_words < 75_000
}
