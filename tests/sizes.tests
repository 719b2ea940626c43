// Instructions have different quick forms for different numbers of operands, and the optimizer has
// budgets. These tests run programs on both sides of each of those sizes.

import lazygraph { Machine, Options, Value }
import lazygraph/syntax {
  Arm, Expr, Program, apply, arm, bind, call, case, cons, construct, if_else, lambda, let, name,
  number, strict_let,
}

fn sizes() -> Size { each(1, 2, 3, 4, 5, 8, 9, 10, 11, 32, 33, 41, 70, 1100) }

fn names(count: Size) -> List<Text> { List.filled_by(count, position => "x{position}") }

// Thunks for n, n + 1 and so on.
fn values(count: Size) -> List<Expr> {
  List.filled_by(count, position => name("n").plus(number(position)))
}

// A number that depends on each of the variables, and on their order.
fn checksum(variables: [Text]) -> Expr {
  var total = number(0)
  for position, variable in variables {
    total = total.plus(name(variable).times(number(position + 1)))
  }

  total
}

fn expected_checksum(count: Size, rotation: Int = 0) -> Int {
  List.filled_by(count, position => (100 + (position + rotation) % count) * (position + 1)).sum()
}

// Calls `main` with 100 several times, under each kind of options.
fn expect_answer(program: Program, answer: Int) {
  for is_optimized in [true, false] {
    for min_headroom_words in [u32(50), 1 << 16] {
      var machine = Machine.new(program, Options { is_optimized, min_headroom_words })
      for _ in 0..3 {
        expect machine.apply(:global("main"), [:number(100)]) == Value.number(answer)
      }
    }
  }
}

test "a call can have any number of arguments, and a loop can rotate them" {
  count = sizes()
  variables = names(count)
  rotated = List.filled_by(count, position => name(variables[(position + 1) % count]))
  again = call("rotate", [name("turns").minus(number(1))] + rotated)
  var program = Program.new()
  body = if_else(name("turns").equals(number(0)), checksum(variables), again)
  program.value("rotate", :lambda(["turns"] + variables, body))
  program.function("main", ["n"], call("rotate", [number(7)] + values(count)).plus(number(0)))
  expect_answer(program, expected_checksum(count, rotation: 7))
}

test "an unknown function can take any number of arguments, together or in two groups" {
  count = sizes()
  (arguments, cut) = (values(count), each(0, count / 2, count - 1))
  var program = Program.new()
  program.value("unknown", let([], :lambda(names(count), checksum(names(count)))))
  program.function("main", ["n"], apply(call("unknown", arguments[..cut]), arguments[cut..]))
  expect_answer(program, expected_checksum(count))
}

test "data can have any number of fields, and a thunk or a function any number of captures" {
  count = sizes()
  variables = names(count)
  var program = Program.new()
  program.constructor("Row", count)
  program.constructor("Box", 2)
  program.value("row", let([], lambda(["n"], construct("Row", values(count)))))
  boxed =
    construct("Box", [lambda(["y"], checksum(variables).plus(name("y"))), checksum(variables)])
  unpack = case(name("r"), [Arm { constructor: "Row", fields: variables, body: boxed }])
  program.value("box", let([], lambda(["r"], unpack)))
  opened = arm("Box", ["f", "total"], call("f", [name("total")]))
  program.function("main", ["n"], case(call("box", [call("row", [name("n")])]), [opened]))
  expect_answer(program, 2 * expected_checksum(count))
}

test "a case can have any number of arms" {
  count = each(1, 2, 3, 30)
  var program = Program.new(), total = number(0)
  for position in 0..=count {
    program.constructor("C{position}", 1)
    total = total.plus(call("pick", [construct("C{position}", [name("n")])]))
  }

  arms =
    List.filled_by(count, position => arm("C{position}", ["x"], name("x").plus(number(position))))
  program.value("pick", let([], lambda(["c"], case(name("c"), arms, otherwise: number(-1)))))
  program.function("main", ["n"], total)
  expect_answer(program, 100 * count + count * (count - 1) / 2 - 1)
}

test "a case's constructors can be any distance apart, and its arms in any order" {
  gap = each(2, 63, 64, 65, 100)
  chosen = [gap + 2, 1, 2 * gap + 3, gap + 3, 2]
  var program = Program.new()
  for at in 0..210 { program.constructor("C{at}", 1) }
  arms = chosen.map(at => arm("C{at}", ["x"], name("x").times(number(at))))
  program.function("pick", ["c"], case(name("c"), arms, otherwise: number(0)))
  program.value("hidden_pick", let([], name("pick")))
  pick = each("pick", "hidden_pick")
  var total = number(0)
  for at in 0..210 {
    program.function("try{at}", ["n"], call(pick, [construct("C{at}", [name("n")])]))
    total = total.plus(call("try{at}", [name("n")]).times(number(at + 1)))
  }

  program.function("main", ["n"], total)
  expect_answer(program, chosen.sum(at => 100 * at * (at + 1)))
}

test "many choices in a row don't multiply the code" {
  var program = Program.new(), body = name("n")
  for bit in 0..21 {
    is_set = name("n").divided_by(number(1 << (bit % 7))).remainder(number(2)).equals(number(1))
    program.function("bit{bit}", ["n"], if_else(is_set, number(1), number(0)))
    body = call("bit{bit}", [name("n")]).plus(body)
  }

  program.function("main", ["n"], body)
  expect_answer(program, 100 + 3 * 3)
}

test "a program that could have endless variants still runs once they're used up" {
  // Each step wraps a function in one of three others, in an order that doesn't repeat.
  (f, n, x) = (name("f"), name("n"), name("x"))
  var program = Program.new(), step = apply(f, [number(0)]), answer = 0
  choice = n.times(n).times(n).remainder(number(10_007)).remainder(number(3))
  for kind in 0..3 {
    wrapped = lambda(["x"], strict_let("y", x.plus(number(kind)), apply(f, [name("y")])))
    step = if_else(choice.equals(number(kind)), call("wrap", [n.minus(number(1)), wrapped]), step)
  }

  program.function("wrap", ["n", "f"], if_else(n.equals(number(0)), apply(f, [number(0)]), step))
  start = bind("start", lambda(["x"], x))
  program.function("main", ["n"], let([start], call("wrap", [n.times(number(50)), name("start")])))
  for k in 1..=5000 { answer += k * k * k % 10_007 % 3 }
  expect_answer(program, answer)
}

test "a short program can describe a very long chain of thunks" {
  var program = Program.new()
  program.function("f0", ["x"], cons(name("x").plus(number(1)), name("x")))
  program.function("next", ["x"], case(name("x"), [arm("Cons", ["a", "b"], name("a"))]))
  program.function("g0", ["k", "x"], call("k", [call("next", [call("f0", [name("x")])])]))
  for level in 1..=10 {
    rest = lambda(["y"], call("g{level - 1}", [name("k"), name("y")]))
    program.function("g{level}", ["k", "x"], call("g{level - 1}", [rest, name("x")]))
  }

  program.function("main", ["n"], call("g10", [lambda(["x"], name("x")), name("n")]))
  expect_answer(program, 100 + 1024)
}
