// Tests which fault is reported, when an expression could have more than one.

import lazygraph { Fault }
import lazygraph/syntax { Expr, Program, apply, error, list, number, traced }
import ./helpers { machine_for }

fn expect_fault(take expr: Expr, fault: Fault, trace: [Text]) {
  var machine = machine_for(expr)
  expect machine.evaluate(:global("main")) fails Fault(found) and found == fault
  expect machine.take_trace() == trace
}

test "an operand that isn't a number is only a fault once both have been evaluated" {
  expect_fault(list([]).plus(error("b")), :error("b"), trace: [])
  expect_fault(traced("l", list([])).plus(traced("r", number(1))), :not_a_number, trace: ["l", "r"])
}

test "a function's fault comes before its argument is evaluated" {
  expect_fault(apply(error("f"), [traced("argument", number(1))]), :error("f"), trace: [])
}
