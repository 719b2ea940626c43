// Tests when a thunk is evaluated, and that it's shared, found to be a loop, or keeps its fault.

import lazygraph { Fault, Machine, Value }
import lazygraph/syntax {
  Expr, Program, bind, cons, construct, error, let, list, name, number, strict_let, traced,
}
import ./helpers { Mode, evaluate, machine_for, machine_in, trace_of }

test "a thunk is evaluated once, however many names it has" {
  expr = let(
    [bind("y", name("x")), bind("x", traced("x", number(3))), bind("z", name("x"))],
    name("y").times(name("x")).plus(name("z")).plus(name("y")),
  )
  expect evaluate(expr) == :number(15)
  expect trace_of(expr) == ["x"]
}

test "a value that's used twice is evaluated once" {
  // Without sharing, this would take 2^60 additions.
  var program = Program.new()
  program.value("x0", number(1))
  for n in 1..=60 {
    program.value("x{n}", name("x{n - 1}").plus(name("x{n - 1}")))
  }

  var machine = Machine.new(program)
  expect machine.evaluate(:global("x60")) == :number(1 << 60)
}

test "a thunk that isn't needed isn't evaluated" {
  unneeded = [
    bind("bad", error("no")),
    bind("loop", name("loop")),
    bind("x", traced("x", number(1))),
  ]
  expect trace_of(let(unneeded, number(0))) == []
}

test "operands are evaluated from left to right" {
  bindings = [bind("a", traced("a", number(1))), bind("b", traced("b", number(2)))]
  expect trace_of(let(bindings, name("b").plus(name("a")))) == ["b", "a"]
  expect trace_of(let(bindings, name("a").plus(traced("c", name("b"))))) == ["a", "c", "b"]
}

test "a strict let evaluates its value even if the body doesn't use it" {
  expect evaluate(strict_let("x", error("now"), number(1))) fails Fault.error("now")
}

test "an inner name hides an outer one, but only in its own body" {
  inner = strict_let("x", name("x").plus(number(1)), name("x"))
  expect evaluate(let([bind("x", number(10))], inner.times(name("x")))) == :number(110)
}

test "a top-level value that needs itself is a loop, and the others still work" {
  var program = Program.new()
  program.value("same", name("same"))
  program.value("next", name("next").plus(number(1)))
  program.value("ping", name("pong"))
  program.value("pong", name("ping").times(number(2)))
  program.value("fine", number(7))
  var machine = Machine.new(program)
  expect machine.evaluate(:global(each("same", "next", "ping", "pong"))) fails Fault.loop
  expect machine.evaluate(:global("fine")) == :number(7)
}

test "a local value that needs itself is a loop" {
  expect evaluate(let([bind("x", name("x"))], name("x"))) fails Fault.loop
  expect evaluate(let([bind("x", number(1).plus(name("x")))], name("x"))) fails Fault.loop
  pair = [bind("a", name("b")), bind("b", name("a"))]
  expect evaluate(let(pair, name(each("a", "b")))) fails Fault.loop
}

test "a thunk that has failed isn't evaluated again" {
  var machine = machine_for(traced("main", error("oops")))
  expect machine.evaluate(:global("main")) fails Fault.error("oops")
  expect machine.evaluate(:global("main")) fails Fault.error("oops")
  expect machine.take_trace() == ["main"]
  expect machine.take_trace() == []
}

test "a value that has failed fails the same way again, and isn't taken for a loop" {
  var program = Program.new()
  program.value("bad", number(1).divided_by(number(0)))
  program.value("alias", name("bad"))
  program.value("user", name("alias").plus(number(1)))
  var machine = Machine.new(program)
  for global in ["user", "user", "alias", "bad"] {
    expect machine.evaluate(:global(global)) fails Fault.division_by_zero
  }
}

// Defines `main` to return a list of thunks, in which each needs the next, and the last is `end`.
fn chain_of(edit program: Program, length: Int, take end: Expr) {
  links =
    List.filled_by(length, at => bind("x{at}", traced("x{at}", name("x{at + 1}").plus(number(1)))))
  all = list(List.filled_by(length + 1, at => name("x{at}")))
  program.function("main", ["n"], let(links + [bind("x{length}", end)], all))
}

fn fault_of(edit machine: Machine, value: Value) -> Fault? {
  _ = machine.evaluate(value) catch Fault(fault) { return fault }
  none
}

test "every thunk that was under way keeps the fault, however deep it was" {
  length = 300
  (end, fault) = each((error("end"), Fault.error("end")), (name("x150"), Fault.loop))
  var program = Program.new()
  chain_of(edit program, length, end)
  var machine = machine_in(each(Mode.all), program)
  var items = machine.apply(:global("main"), [:number(0)])
  while machine.evaluate(items) is :data("Cons", [item, rest]) {
    expect fault_of(edit machine, item) == fault
    items = rest
  }

  expect machine.take_trace() == List.filled_by(length, at => "x{at}")
}

test "a thunk in a frame of any size is evaluated once, and fails or loops as any other does" {
  // A header can only name the first 1,024 slots, so a larger frame takes a detour.
  padding = List.filled_by(each(1018..1028), at => bind("pad{at}", number(0)))
  (value, fault) =
    each<(Expr, Fault?)>((number(3), none), (name("x"), :loop), (error("x"), :error("x")))
  x = bind("x", traced("x", value))
  bindings = each(padding + [x], [x].list() + padding)
  var program = Program.new()
  program.value("main", let(bindings, name("x").times(name("x"))))
  var machine = machine_in(each(Mode.optimized, :plain), program)
  expect fault_of(edit machine, :global("main")) == fault
  if fault is none { expect machine.evaluate(:global("main")) == :number(9) }
  expect machine.take_trace() == ["x"]
  expect machine.statistics().thunks_built == 2 and machine.statistics().thunks_evaluated == 2
}

test "what's worked out last isn't returned in place of an earlier value" {
  (a, b) = (name("a"), name("b"))
  var program = Program.new()
  program.constructor("Triple", 3)
  unused = each(a.plus(b), number(9), cons(a, b), construct("Triple", [a, b, a]))
  program.function("main", ["a", "b"], strict_let("unused", unused, b))
  var machine = machine_in(each(Mode.all), program)
  expect machine.apply(:global("main"), [:number(1), :number(2)]) == :number(2)
}
