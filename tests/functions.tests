// Tests calls with too few arguments, just enough and too many.

import lazygraph { Fault, Machine, Value }
import lazygraph/syntax {
  Expr, Program, apply, bind, call, error, if_else, lambda, let, name, number, traced,
}
import ./helpers { evaluate, machine_for, trace_of }

const parameters: List<Text> = ["a", "b", "c", "d"]

// Cuts 0..4 into runs. Each bit of `cuts` says whether there's a cut at one of the three gaps.
fn groups(cuts: Int) -> List<List<Int>> {
  var runs: List<List<Int>> = [[0]]
  for position in 1..4 {
    if ((cuts >> (position - 1)) & 1) == 1 { runs.push([]) }
    runs[runs.size - 1].push(position)
  }

  runs
}

// A function of four digits that gives the number they spell, and takes them in the given groups.
fn spell_digits(cuts: Int) -> Expr {
  var body = number(0)
  for parameter in parameters { body = body.times(number(10)).plus(name(parameter)) }
  for group in reverse groups(cuts) { body = Expr.lambda(group.map(at => parameters[at]), body) }
  body
}

test "every way of grouping the arguments suits every way of grouping the parameters" {
  var expr = spell_digits(each(0..8))
  for group in groups(each(0..8)) { expr = apply(expr, group.map(at => number(at + 1))) }
  expect evaluate(expr) == :number(1234)
  expect evaluate(expr.plus(number(1))) == :number(1235)  // Here it isn't a tail call.
}

test "the host can group a function's arguments in any way" {
  var machine = machine_for(spell_digits(each(0..8))), value = Value.global("main")
  for group in groups(each(0..8)) {
    expect machine.evaluate(value) == :function
    value = machine.apply(value, group.map(at => Value.number(at + 1)))
  }

  expect value == :number(1234)
}

test "a partial function can be used twice, and its arguments are evaluated once" {
  partial = apply(spell_digits(0), [traced("a", number(1)), number(2)])
  both = call("f", [number(3), number(4)]).plus(apply(call("f", [number(0)]), [number(0)]))
  expect evaluate(let([bind("f", partial)], both)) == :number(1234 + 1200)
  expect trace_of(let([bind("f", partial)], both)) == ["a"]
}

test "an argument that isn't needed isn't evaluated" {
  first = lambda(["x", "y"], name("x"))
  expect evaluate(apply(first, [number(1), error("unused")])) == :number(1)
  expect evaluate(apply(first, [error("unused")])) == :function
}

test "only a function can be given arguments" {
  expect evaluate(apply(number(1), [number(2)])) fails Fault.not_a_function
  expect evaluate(apply(lambda(["x"], name("x")), [
    number(1),
    number(2),
  ])) fails Fault.not_a_function
}

test "no parameters and no arguments change nothing" {
  expect evaluate(apply(lambda([], number(3)), [])) == :number(3)
  var machine = machine_for(lambda([], lambda(["x"], name("x"))))
  expect machine.apply(:global("main"), [:number(4)]) == :number(4)
  expect machine.apply(:number(4), []) == :number(4)
}

fn count_down(other: Str, answer: Int) -> Expr {
  step = call(other, [name("n").minus(name("one"))])
  lambda(["n"], if_else(name("n").equals(number(0)), number(answer), step))
}

test "local functions can call each other, and use the variables around them" {
  bindings = [
    bind("even", count_down("odd", 1)),
    bind("odd", count_down("even", 0)),
    bind("one", number(1)),
  ]
  n = each(0..4)
  expect evaluate(let(bindings, call("even", [number(n)]))) == :number(1 - n % 2)
}

test "recursion far deeper than the host's stack works" {
  var program = Program.new()
  rest = call("total", [name("n").minus(number(1))])
  program.function(
    "total",
    ["n"],
    if_else(name("n").equals(number(0)), number(0), name("n").plus(rest)),
  )
  var machine = Machine.new(program)
  expect machine.apply(:global("total"), [:number(200_000)]) == :number(20_000_100_000)
}

test "a tail call can pass on its own parameters in any order, and more than once" {
  count = each(2, 4)
  picks = [each(0..count), each(0..count), each(0..count), each(0..count)]
  var program = Program.new(), expected = 0
  program.value("spell", spell_digits(0))
  program.value(
    "shuffle",
    :lambda(parameters[..count], call("spell", picks.map(at => name(parameters[at])))),
  )
  for at in picks { expected = expected * 10 + at + 1 }
  var machine = Machine.new(program)
  digits = List.filled_by(count, at => Value.number(at + 1))
  expect machine.apply(:global("shuffle"), digits) == :number(expected)
}
