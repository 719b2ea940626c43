// Tests `show`. The rest of what a user can call is tested in tests/.

import ./syntax { Expr, bind, cons, construct, error, lambda, let, list, name, number }
import ./tests/helpers { machine_for }

fn show(take expr: Expr, max_parts: Size) -> Text {
  var program = Program.new()
  program.constructor("Pair", 2)
  var machine = machine_for(expr, program)
  text = machine.show(:global("main"), max_parts)
  expect machine.processor.held.is_empty()
  text
}

test "every kind of value can be shown" {
  pair = construct("Pair", [list([]), construct("True")])
  expect show(list([number(-1), pair, lambda(["x"], name("x"))]), 99)
    == "[-1, Pair([], True), <function>]"
  expect show(cons(number(1), number(2)), 99) == "[1 | 2]"
}

test "showing a value evaluates nothing past max_parts" {
  expect show(error("no"), 0) == "..."
  expect show(cons(number(1), error("no")), 2) == "[1, ...]"
  expect show(construct("Pair", [number(1), error("no")]), 2) == "Pair(1, ...)"
  expect show(let([bind("ones", cons(number(1), name("ones")))], name("ones")), 4)
    == "[1, 1, 1, ...]"
}

test "data that's deeper than the host's stack can be shown" {
  expect show(list([name("main")]), 50_000) == "[".repeat(50_000) + "..." + ", ...]".repeat(50_000)
}

test "showing a value leaves the host's handles as they were, even after a fault" {
  var machine = machine_for(list([list([error("inner"), number(1)]), number(2)]))
  value = machine.apply(:global("main"), [])
  expect machine.show(value, 1) == "[..., ...]"
  expect machine.show(value, 99) fails Fault.error("inner")
  expect machine.processor.held.size == 1
  expect machine.show(value, 1) == "[..., ...]"
}
