// Tests the values that the host passes, and the delayed calls and the data that it makes.

import lazygraph { Fault, Machine, Options, Value, ValueError }
import lazygraph/syntax { Program, error, name, number, traced }
import ./helpers { Mode, machine_in }

fn machine_with(options: Options = Options {}) -> Machine {
  var program = Program.new()
  program.constructor("Triple", 3)
  program.function("id", ["x"], name("x"))
  program.function("subtract", ["a", "b"], traced("subtract", name("a").minus(name("b"))))
  program.value("watched", traced("watched", number(7)))
  program.value("broken", error("broken"))
  machine_in(each(Mode.all), program, options)
}

test "a delayed call is a thunk, which is evaluated once, when it's needed" {
  var machine = machine_with()
  before = machine.statistics()
  delayed = machine.delay(:global("subtract"), [:global("watched"), :number(2)])
  expect machine.take_trace() == [] and machine.statistics().calls == 0
  expect machine.statistics().thunks_built == before.thunks_built + 1
  expect machine.evaluate(delayed) == :number(5)
  expect machine.evaluate(delayed) == :number(5)
  expect machine.take_trace() == ["subtract", "watched"]
  expect machine.statistics().thunks_evaluated == 2
}

test "a delayed call can have no arguments, too few or far too many" {
  var machine = machine_with()
  expect machine.evaluate(machine.delay(:global("watched"), [])) == :number(7)
  expect machine.statistics().thunks_evaluated == 2

  partial = machine.delay(:global("subtract"), [:number(9)])
  expect machine.evaluate(machine.delay(partial, [:number(1)])) == :number(8)
  expect machine.evaluate(partial) == :function

  extra = List.filled(each(1, 40, 1100), Value.global("id")) + [partial, :number(4)]
  expect machine.evaluate(machine.delay(:global("id"), extra)) == :number(5)
}

test "a delayed call only fails when it's needed, and then keeps its fault" {
  var machine = machine_with()
  delayed = machine.delay(:number(1), [:number(2)])
  for _ in 0..2 { expect machine.evaluate(delayed) fails Fault.not_a_function }
  expect machine.statistics().thunks_evaluated == 1
}

test "data is made without evaluating its fields, and outlives their handles" {
  var machine = machine_with()
  nil = machine.construct("Nil", [])
  triple = machine.construct("Triple", [:global("watched"), nil, :global("broken")])
  machine.release(nil)
  expect machine.take_trace() == []
  expect machine.show(triple, max_parts: 3) == "Triple(7, [], ...)"
}

test "a number that's out of range, or a name that isn't defined, is refused" {
  var machine = Machine.new(Program.new())
  expect machine.evaluate(:number(-5)) == :number(-5)
  expect machine.evaluate(:number(1 << 62)) fails ValueError.number_out_of_range(_)
  expect machine.evaluate(:global("main")) fails ValueError.unknown_global("main")
}

test "values that can't be made are refused" {
  var machine = machine_with()
  expect machine.construct("Cons", [:number(1)]) fails ValueError.wrong_field_count("Cons", 2, 1)
  expect machine.construct("Nil", [:number(1)]) fails ValueError.wrong_field_count("Nil", 0, 1)
  expect machine.construct("Pair", []) fails ValueError.unknown_constructor("Pair")
  gone = machine.construct("Nil", [])
  machine.release(gone)
  expect machine.construct("Cons", [:number(1), gone]) fails ValueError.released
  expect machine.delay(:global("id"), [gone]) fails ValueError.released
  expect machine.delay(:global("other"), []) fails ValueError.unknown_global("other")
  expect machine.statistics().thunks_built == 2
}

test "the host's values survive the collections that making them brings" {
  var machine = machine_with(Options { headroom_percent: each(0, 60), min_headroom_words: 0 })
  var items = machine.construct("Nil", [])
  for n in reverse 0..50 {
    item = machine.delay(:global("subtract"), [:number(n + 1), :number(1)])
    longer = machine.construct("Cons", [item, items])
    machine.release(item)
    machine.release(replace(edit items, longer))
  }

  expect machine.statistics().collections > 5
  expect machine.show(items, max_parts: 99) == "{List.filled_by(50, n => n)}"
}

test "the host's values count toward max_words until they're released" {
  var machine = machine_with(Options { max_words: 1000, min_headroom_words: 100 })
  for _ in 0..10_000 { machine.release(machine.delay(:global("id"), [:number(1)])) }

  var kept = List<Value>()
  for _ in 0..1000 {
    kept.push(machine.delay(:global("id"), [:number(1)]) catch :out_of_memory { break })
  }

  expect 200 < kept.size < 1000
  for value in kept[1..] { machine.release(value) }
  expect machine.show(machine.delay(:global("id"), [kept[0]]), max_parts: 1) == "1"
}
