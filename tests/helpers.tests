import lazygraph { Form, Machine, Options }
import lazygraph/syntax { Expr, Program, call, error, if_else, list, name, number }

// Returns a machine in which the expression is named "main".
pub fn machine_for(take expr: Expr, take program: Program = Program.new()) -> Machine {
  program.value("main", expr)
  Machine.new(program)
}

pub fn evaluate(take expr: Expr) -> Form {
  var machine = machine_for(expr)
  machine.evaluate(:global("main"))
}

pub fn trace_of(take expr: Expr) -> List<Text> {
  var machine = machine_for(expr)
  _ = machine.evaluate(:global("main"))
  machine.take_trace()
}

// The ways in which a top-level function can be run. With `too_large` the optimizer is on, but
// leaves those functions alone, and still rewrites the thunks and lambdas inside them.
pub type Mode = optimized | plain | too_large

pub fn machine_in(mode: Mode, program: Program, options: Options = Options {}) -> Machine {
  settings = Options { ..options, is_optimized: mode is not :plain }
  if mode is :too_large {
    Machine.new(enlarged(program), settings)
  } else {
    Machine.new(program, settings)
  }
}

// Adds a long branch that's never taken, so that the routine around it is too large to optimize.
pub fn with_ballast(take expr: Expr) -> Expr {
  if_else(number(0).equals(number(0)), expr, list(List.filled(150, number(0))))
}

// Makes each top-level function too large to optimize.
pub fn enlarged(program: Program) -> Program {
  var larger = Program.new()
  for constructor in program.constructors[larger.constructors.size..] {
    larger.constructor(constructor.name, constructor.field_count)
  }

  for definition in program.definitions {
    larger.value(definition.name, match definition.value {
      :lambda(parameters, body) => :lambda(parameters, with_ballast(body))
      other => other
    })
  }

  larger
}

// Has `count n = if n == 0 then 0 else 1 + count (n - 1)`, so `count 9` makes 10 calls.
pub fn with_count() -> Program {
  var program = Program.new()
  (n, zero, one) = (name("n"), number(0), number(1))
  deeper = one.plus(call("count", [n.minus(one)]))
  program.function("count", ["n"], if_else(n.equals(zero), zero, deeper))
  program
}

// Also has `sink n = if n == 0 then error "bottom" else 1 + sink (n - 1)`, which makes as many.
pub fn with_sink() -> Program {
  var program = with_count()
  (n, zero, one) = (name("n"), number(0), number(1))
  deeper = one.plus(call("sink", [n.minus(one)]))
  program.function("sink", ["n"], if_else(n.equals(zero), error("bottom"), deeper))
  program
}

pub fn sliced_machine(program: Program, options: Options = Options {}) -> Machine {
  machine_in(each(Mode.all), program, Options { ..options, allows_slices: true })
}
