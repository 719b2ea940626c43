// A caller evaluates the arguments that a function is about to, and nothing shows it but the count
// of thunks.

import lazygraph { Fault, Machine }
import lazygraph/syntax {
  Expr, Program, bind, call, error, if_else, let, name, number, strict_let, traced,
}
import ./helpers { Mode, machine_for, machine_in, with_main }

// Calls a function of `a` and `b` with traced arguments. Returns the trace, and the number of
// thunks that the arguments took.
fn run(take body: Expr) -> (List<Text>, Int) {
  var program = Program.new()
  program.function("f", ["a", "b"], body)
  whole = call("f", [traced("a", number(1)), traced("b", number(0))])

  // The other mode would put a choice in front of the body, and so change what it needs at once.
  var machine = machine_in(each(Mode.optimized, :plain), with_main(whole, program))
  _ = machine.evaluate(:global("main")) catch Fault(_) { :function }
  (machine.take_trace(), machine.statistics().thunks_built - 1)
}

test "arguments that are needed at once take no thunk, and keep their order" {
  (a, b) = (name("a"), name("b"))
  expect run(b.minus(a)) == (["b", "a"], 0)
  expect run(a.plus(a.plus(b))) == (["a", "b"], 0)
  expect run(strict_let("x", b, a.plus(a))) == (["b", "a"], 0)
}

test "an argument stays lazy if a choice, a fault or a trace could come first" {
  (a, b) = (name("a"), name("b"))
  expect run(if_else(a.equals(number(0)), b, a)) == (["a"], 1)
  expect run(a.divided_by(number(0)).plus(b)) == (["a"], 1)
  expect run(strict_let("x", traced("x", a), b.plus(b))) == (["x", "a", "b"], 2)
  expect run(error("first").plus(a)) == ([], 2)
  expect run(traced("body", a.plus(b))) == (["body", "a", "b"], 2)
}

test "a variable that's passed is evaluated before a later argument" {
  var program = Program.new()
  program.function("f", ["a", "b"], name("a").plus(name("b")))
  body = call("f", [name("x"), traced("b", number(2))])
  var machine = machine_for(let([bind("x", traced("a", number(1)))], body), program)
  expect machine.evaluate(:global("main")) == :number(3)
  expect machine.take_trace() == ["a", "b"]
}

test "an argument that's evaluated and then ignored is still evaluated, in its turn" {
  var program = Program.new()
  program.function(
    "f",
    ["a", "b", "c"],
    strict_let("x", name("a"), strict_let("y", name("b"), name("x"))),
  )
  bindings = ["a", "b", "c"].map(label => bind(label, traced(label, number(1))))
  second = each(name("b"), traced("b", number(2)))
  var machine = machine_for(let(bindings, call("f", [name("a"), second, name("c")])), program)
  expect machine.evaluate(:global("main")) == :number(1)
  expect machine.take_trace() == ["a", "b"]
}
