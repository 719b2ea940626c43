// Tests constructors and `case`, and the handles through which the host reads data.

import lazygraph { Fault, ValueError }
import lazygraph/syntax {
  Expr, Program, arm, bind, case, cons, construct, error, lambda, let, list, name, number, traced,
}
import ./helpers { evaluate, machine_for, trace_of }

fn head(take items: Expr) -> Expr { case(items, [arm("Cons", ["head", "tail"], name("head"))]) }
fn tail(take items: Expr) -> Expr { case(items, [arm("Cons", ["head", "tail"], name("tail"))]) }

test "only the fields that are needed are evaluated" {
  items = list([error("first"), traced("second", number(2)), error("third")])
  expect evaluate(head(tail(items))) == :number(2)
  expect trace_of(head(tail(items))) == ["second"]
}

test "data can refer to itself without being a loop" {
  ones = [bind("ones", cons(number(1), name("ones")))]
  expect evaluate(let(ones, head(tail(tail(name("ones")))))) == :number(1)

  cycle = [
    bind("a", cons(number(1), cons(number(2), name("b")))),
    bind("b", cons(number(3), name("a"))),
  ]
  expect evaluate(let(cycle, head(tail(tail(tail(tail(name("a")))))))) == :number(2)
}

test "a field that needs itself is a loop" {
  expect evaluate(let([bind("xs", list([head(name("xs"))]))], head(name("xs")))) fails Fault.loop
}

test "a case takes the arm for the constructor, and otherwise its default" {
  var program = Program.new()
  for n in 0..5 { program.constructor("C{n}", 1) }
  arms = [
    arm("C3", ["x"], name("x").plus(number(30))),
    arm("C1", ["x"], name("x").plus(number(10))),
  ]
  (constructor, expected) = each(("C0", 100), ("C1", 117), ("C2", 100), ("C3", 137), ("C4", 100))
  chosen = case(construct(constructor, [number(7)]), arms, otherwise: number(0))
  var machine = machine_for(chosen.plus(number(100)), program)
  expect machine.evaluate(:global("main")) == :number(expected)
}

test "data and numbers aren't mistaken for each other" {
  expect evaluate(head(each(list([]), number(24), number(25)))) fails Fault.no_match
  expect evaluate(list([]).plus(number(1))) fails Fault.not_a_number
}

test "the host can evaluate fields one at a time, until it releases them" {
  var machine = machine_for(cons(traced("head", number(5)), error("tail")))
  :data("Cons", [first, rest]) = machine.evaluate(:global("main")) else panic("not a Cons")
  expect machine.take_trace() == []
  expect machine.evaluate(first) == :number(5)
  expect machine.evaluate(first) == :number(5)
  expect machine.take_trace() == ["head"]
  expect machine.evaluate(rest) fails Fault.error("tail")
  machine.release(first)
  expect machine.evaluate(first) fails ValueError.released
}

test "a released handle stays released when its place is used again" {
  var machine = machine_for(list([number(1)]))
  first = machine.apply(:global("main"), [])
  machine.release(first)
  second = machine.apply(:global("main"), [])
  machine.release(first)
  expect first != second
  expect machine.evaluate(first) fails ValueError.released
  expect machine.show(second, 9) == "[1]"
}

test "both fields of a cell can be the same thunk" {
  both = let([bind("x", traced("x", name("n").plus(number(1))))], cons(name("x"), name("x")))
  var machine = machine_for(lambda(["n"], both))
  for n in 0..3 {
    cell = machine.apply(:global("main"), [:number(n)])
    expect machine.show(cell, 9) == "[{n + 1} | {n + 1}]"
    expect machine.take_trace() == ["x"]
  }
}
