// A call that has all its arguments builds nothing for the call itself. The arguments here are
// names and numbers, so that they need no thunks either. These tests read the counts that the host
// sees, and those in engine/processor.tests measure the heap itself.

import lazygraph { Machine, Statistics }
import lazygraph/syntax { Expr, Program, apply, call, lambda, name, number, strict_let }
import ./helpers { work_of }

fn subtraction() -> Expr { lambda(["a", "b"], name("a").minus(name("b"))) }

// Runs a body in which `x` is 7, and returns what it called and built.
fn cost_of(take body: Expr, answer: Int) -> Statistics {
  var program = Program.new()
  program.value("subtract", subtraction())
  program.function("curried", ["a"], lambda(["b"], name("a").minus(name("b"))))
  program.function("main", ["x", "unknown"], body)
  var machine = Machine.new(program)
  expect machine.apply(:global("main"), [:number(7), :global("subtract")]) == :number(answer)
  work_of(machine)
}

test "a call with all its arguments builds no thunk or partial function" {
  function = each(name("subtract"), name("unknown"), subtraction())
  whole = apply(function, [name("x"), number(2)])
  expect cost_of(whole, answer: 5) == Statistics { calls: 2 }
  expect cost_of(whole.times(whole), answer: 25) == Statistics { calls: 3 }
  expect cost_of(strict_let("y", whole, name("y")), answer: 5) == Statistics { calls: 2 }
}

test "a call with too many arguments builds no thunk or partial function" {
  expect cost_of(call("curried", [name("x"), number(2)]), answer: 5) == Statistics { calls: 3 }
}

test "a call with too few arguments builds one partial function" {
  stepwise = apply(call("subtract", [name("x")]), [number(2)])
  expect cost_of(stepwise, answer: 5) == Statistics { calls: 2, partials_built: 1 }
}

test "a call that's delayed takes only the thunk that delays it" {
  nested = call("unknown", [name("x"), call("subtract", [name("x"), number(2)])])
  expect cost_of(nested, answer: 2) == Statistics { calls: 3, thunks_built: 1, thunks_evaluated: 1 }
}
