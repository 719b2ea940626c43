// Tests the operators and the comparisons.

import lazygraph { Fault, Machine, ValueError }
import lazygraph/syntax {
  Expr, Program, bind, call, error, if_else, let, list, name, number, strict_let,
}
import ./helpers { Mode, evaluate, machine_in, with_ballast }

test "each operator gives the exact answer" (a: i16, b: i16) {
  expect evaluate(number(a).plus(number(b))) == :number(Int(a) + b)
  expect evaluate(number(a).minus(number(b))) == :number(Int(a) - b)
  expect evaluate(number(a).times(number(b))) == :number(Int(a) * b)
  if b != 0 {
    expect evaluate(number(a).divided_by(number(b))) == :number(Int(a) / b)
    expect evaluate(number(a).remainder(number(b))) == :number(Int(a) % b)
  }
}

test "a constant operand can be large, whatever its sign" {
  constant = each(-(1 << 30) - 1, -(1 << 30), (1 << 30) - 1, 1 << 30)
  expect evaluate(number(5).plus(number(constant))) == :number(5 + constant)
  expect evaluate(number(5).minus(number(constant))) == :number(5 - constant)
  expect holds(number(constant).equals(number(constant)))
}

fn holds(take condition: Expr) -> Bool {
  // A comparison is compiled one way when it's a value, and another when it's a condition.
  answer = evaluate(if_else(condition, number(1), number(0)).plus(number(10))) == :number(11)
  expect evaluate(condition) == :data(if answer { "True" } else { "False" }, [])
  answer
}

test "each comparison agrees with the host's" {
  a = each(-(1 << 62), -1, 0, 1, (1 << 62) - 1)
  b = each(-(1 << 62), -1, 0, 1, (1 << 62) - 1)
  expect holds(number(a).equals(number(b))) == (a == b)
  expect holds(number(a).differs_from(number(b))) == (a != b)
  expect holds(number(a).less_than(number(b))) == (a < b)
  expect holds(number(a).at_most(number(b))) == (a <= b)
  expect holds(number(a).greater_than(number(b))) == (a > b)
  expect holds(number(a).at_least(number(b))) == (a >= b)
}

test "a condition picks one branch, and has to be True or False" {
  flag = [bind("flag", number(1).less_than(number(2)))]
  expect evaluate(let(flag, if_else(name("flag"), number(1), error("no")))) == :number(1)
  expect evaluate(if_else(number(1), number(1), number(2))) fails Fault.no_match
  expect evaluate(list([]).equals(list([]))) fails Fault.not_a_number
}

test "overflow and division by zero are faults" {
  (lowest, highest) = (number(-(1 << 62)), number((1 << 62) - 1))
  expect evaluate(highest.plus(number(1))) fails Fault.overflow
  expect evaluate(lowest.minus(number(1))) fails Fault.overflow
  expect evaluate(highest.times(number(2))) fails Fault.overflow
  expect evaluate(lowest.divided_by(number(-1))) fails Fault.overflow
  expect evaluate(number(1).divided_by(number(0))) fails Fault.division_by_zero
  expect evaluate(number(1).remainder(number(0))) fails Fault.division_by_zero
}

// The quick loop has its own forms for these, which aren't proved.
test "a sum that's passed on or returned at once is exact, or else overflows" {
  (limit, step) = each(((1 << 62) - 1, 3), (-(1 << 62), -3))
  sum = name("a").plus(each(name("b"), number(step)))
  passed = strict_let("sum", sum, call("large", [name("sum")]))
  var program = Program.new()
  program.function("large", ["x"], with_ballast(name("x")))
  program.function("main", ["a", "b"], each(sum, passed, passed.times(number(1))))
  var machine = machine_in(each(Mode.all), program)
  expect machine.apply(:global("main"), [:number(limit - step), :number(step)]) == :number(limit)
  beyond = limit - step + step.sign()
  expect machine.apply(:global("main"), [:number(beyond), :number(step)]) fails Fault.overflow
}
