import lazygraph { Fault, Machine }
import lazygraph/syntax { Program, bind, error, let, name, number, strict_let, traced }
import ./helpers { evaluate, machine_for, trace_of }

test "a thunk is evaluated once, however many names it has" {
  expr = let(
    [bind("y", name("x")), bind("x", traced("x", number(3))), bind("z", name("x"))],
    name("y").times(name("x")).plus(name("z")).plus(name("y")),
  )
  expect evaluate(expr) == :number(15)
  expect trace_of(expr) == ["x"]
}

test "a thunk that isn't needed isn't evaluated" {
  unneeded = [
    bind("bad", error("no")),
    bind("loop", name("loop")),
    bind("x", traced("x", number(1))),
  ]
  expect trace_of(let(unneeded, number(0))) == []
}

test "operands are evaluated from left to right" {
  bindings = [bind("a", traced("a", number(1))), bind("b", traced("b", number(2)))]
  expect trace_of(let(bindings, name("b").plus(name("a")))) == ["b", "a"]
  expect trace_of(let(bindings, name("a").plus(traced("c", name("b"))))) == ["a", "c", "b"]
}

test "a strict let evaluates its value even if the body doesn't use it" {
  expect evaluate(strict_let("x", error("now"), number(1))) fails Fault.error("now")
}

test "an inner name hides an outer one, but only in its own body" {
  inner = strict_let("x", name("x").plus(number(1)), name("x"))
  expect evaluate(let([bind("x", number(10))], inner.times(name("x")))) == :number(110)
}

test "a local value that needs itself is a loop" {
  expect evaluate(let([bind("x", name("x"))], name("x"))) fails Fault.loop
  expect evaluate(let([bind("x", number(1).plus(name("x")))], name("x"))) fails Fault.loop
  pair = [bind("a", name("b")), bind("b", name("a"))]
  expect evaluate(let(pair, name(each("a", "b")))) fails Fault.loop
}

test "a thunk that has failed isn't evaluated again" {
  var machine = machine_for(traced("main", error("oops")))
  expect machine.evaluate(:global("main")) fails Fault.error("oops")
  expect machine.evaluate(:global("main")) fails Fault.error("oops")
  expect machine.take_trace() == ["main"]
  expect machine.take_trace() == []
}
