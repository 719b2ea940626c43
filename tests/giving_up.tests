// Tests what's kept of paused work, and what's reclaimed once the host has released it.

import lazygraph { Fault, Machine, Options, Value }
import lazygraph/syntax { Program, call, cons, if_else, name, number, strict_let, traced }
import ./helpers { sliced_machine, with_count }
import ./programs { add_build, add_chain }

fn library() -> Program {
  var program = with_count()
  add_build(edit program)
  add_chain(edit program)
  program.function("id", ["x"], name("x"))
  program.function("add", ["a", "b"], traced("add", name("a").plus(name("b"))))

  // This builds a list, and holds it while it evaluates `x`.
  built = call("build", [name("n"), number(0)])
  afterward = strict_let("y", name("x"), cons(name("y"), name("xs")))
  program.function("hold", ["n", "x"], strict_let("xs", built, afterward))
  program
}

fn long_count(edit machine: Machine) -> Value {
  machine.delay(:global("count"), [:number(1_000_000)])
}

test "any number of paused evaluations can be given up" {
  set_time_limit(120s)
  var machine = sliced_machine(library(), Options { max_words: 50_000 })
  for _ in 0..200 {
    value = long_count(edit machine)
    expect machine.run_slice(value, budget: 1000) == :paused
    machine.release(value)
  }

  expect machine.statistics().calls == 200_000
}

test "work that's given up is reclaimed without a max_words, even if nothing more is built" {
  var machine = sliced_machine(library(), Options { min_headroom_words: 100 })
  for value in List.filled_by(200, _ => long_count(edit machine)) {
    expect machine.run_slice(value, budget: 1000) == :paused
    machine.release(value)
  }

  expect machine.statistics().peak_words < 30_000
}

test "what only a released value held is reclaimed, and what it shared carries on" {
  var machine = sliced_machine(library(), Options { max_words: 10_000, min_headroom_words: 100 })
  var shared = List<Value>()
  for _ in 0..20 {
    inner = machine.delay(:global("count"), [:number(20)])
    middle = machine.delay(:global("add"), [inner, :number(1)])
    outer = machine.delay(:global("hold"), [:number(3000), middle])
    expect machine.run_slice(outer, budget: 3010) == :paused
    machine.release(outer)
    shared.extend([inner, middle])
  }

  for position, value in shared { expect machine.evaluate(value) == :number(20 + position % 2) }
  expect machine.take_trace().size == 20 and machine.statistics().calls == 20 * (3002 + 22)
}

test "paused work is kept if only other paused work can reach it" {
  var machine = sliced_machine(library(), Options { headroom_percent: 0, min_headroom_words: 0 })
  var total = Value.number(0)
  for _ in 0..30 {
    first = machine.delay(:global("count"), [:number(9)])
    longer = machine.delay(:global("add"), [first, total])
    expect machine.run_slice(longer, budget: 5) == :paused
    machine.release(first)
    machine.release(replace(edit total, longer))
  }

  expect machine.evaluate(total) == :number(30 * 9)
  expect machine.statistics().calls == 30 * 11
}

test "values that take turns at deep shared work don't each keep room for it" {
  var machine = sliced_machine(library(), Options { max_words: 20_000, min_headroom_words: 100 })
  deep = machine.delay(:global("chain"), [:number(1000), long_count(edit machine)])
  expect machine.run_slice(deep, budget: 1002) == :paused
  values = List.filled_by(50, n => machine.delay(:global("add"), [deep, :number(n)]))
  for _ in 0..3 {
    for value in values { expect machine.run_slice(value, budget: 2) == :paused }
  }
}

test "a value that just returns paused work takes no more room than that work" {
  var machine = sliced_machine(library(), Options { max_words: 200, min_headroom_words: 20 })
  var value = machine.delay(:global("count"), [:number(9)])
  for _ in 0..1000 {
    machine.release(replace(edit value, machine.delay(:global("id"), [value])))
    expect machine.run_slice(value, budget: 1) == :paused
  }

  expect machine.evaluate(value) == :number(9)
}

test "a value that just returns work that's waiting for an input takes no extra room" {
  var machine = sliced_machine(library(), Options { max_words: 200, min_headroom_words: 20 })
  input = machine.input()
  var value = machine.delay(:global("count"), [input])
  for _ in 0..1000 {
    machine.release(replace(edit value, machine.delay(:global("id"), [value])))
    expect machine.run_slice(value, budget: 9) == :waiting(input)
  }

  machine.supply(input, :number(9))
  expect machine.evaluate(value) == :number(9)
}

test "the machine recovers once the host gives up what took it past max_words" {
  var machine = sliced_machine(library(), Options { max_words: 20_000 })
  var kept = List<Value>()
  {
    for _ in 0..100 {
      kept.push(long_count(edit machine))
      _ = machine.run_slice(kept[kept.size - 1], budget: 2000)
    }
  } catch Fault(fault) {
    expect fault == :out_of_memory
  }

  expect kept.size < 100
  for value in kept { machine.release(value) }
  last = machine.delay(:global("count"), [:number(2000)])
  expect machine.run_slice(last, budget: 2000) == :paused
  expect machine.evaluate(last) == :number(2000)
}
