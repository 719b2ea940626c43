// Tests the words in which a machine refuses a program or a value.

import lazygraph/syntax { Expr, Program, arm, case, construct, lambda, name, number }
import ./helpers { Mode, machine_for, machine_in }

fn with_constructors() -> Program {
  var program = Program.new()
  program.constructor("Pair", 2)
  program.constructor("Box", 1)
  program
}

fn refusal_of(take expr: Expr) -> Text {
  _ = machine_for(expr, with_constructors()) catch e { return "{e}" }
  panic("it wasn't refused")
}

test "a name that's given twice in a parameter list or an arm is refused" {
  x = name("x")
  expect refusal_of(each(lambda(["x", "x"], x), case(number(1), [arm("Pair", ["x", "x"], x)])))
    == "x is given twice"
}

test "a program that gives a constructor too few fields is told how many it has" {
  expect refusal_of(construct("Pair", [number(1)])) == "Pair has 2 fields, and not 1"
}

test "a host that gives a constructor too few fields is told how many it has" {
  var machine = machine_in(each(Mode.all), with_constructors())
  outcome = machine.show(machine.construct("Box", []), max_parts: 1) catch e { "{e}" }
  expect outcome == "Box has 1 field, and not 0"
}
