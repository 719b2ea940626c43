// Makes the machines and the programs that many tests share.

import lazygraph { Form, Machine, Options }
import lazygraph/syntax { Expr, Program, if_else, list, number }
import ./programs { add_count, add_sink }

// Returns a machine in which the expression is named "main".
pub fn machine_for(take expr: Expr, take program: Program = Program.new()) -> Machine {
  program.value("main", expr)
  Machine.new(program)
}

pub fn evaluate(take expr: Expr) -> Form {
  var machine = machine_for(expr)
  machine.evaluate(:global("main"))
}

pub fn trace_of(take expr: Expr) -> List<Text> {
  var machine = machine_for(expr)
  _ = machine.evaluate(:global("main"))
  machine.take_trace()
}

// The ways in which a top-level function can be run. With `too_large` the optimizer is on, but
// leaves those functions alone, and still rewrites the thunks and lambdas inside them.
pub type Mode = optimized | plain | too_large

pub fn machine_in(mode: Mode, program: Program, options: Options = Options {}) -> Machine {
  settings = Options { ..options, is_optimized: mode is not :plain }
  if mode is :too_large {
    Machine.new(enlarged(program), settings)
  } else {
    Machine.new(program, settings)
  }
}

// Adds a long branch that's never taken, so that the routine around it is too large to optimize.
pub fn with_ballast(take expr: Expr) -> Expr {
  if_else(number(0).equals(number(0)), expr, list(List.filled(150, number(0))))
}

// Makes each top-level function too large to optimize.
pub fn enlarged(program: Program) -> Program {
  var larger = Program.new()
  for constructor in program.constructors[larger.constructors.size..] {
    larger.constructor(constructor.name, constructor.field_count)
  }

  for definition in program.definitions {
    larger.value(definition.name, match definition.value {
      :lambda(parameters, body) => :lambda(parameters, with_ballast(body))
      other => other
    })
  }

  larger
}

pub fn with_count() -> Program {
  var program = Program.new()
  add_count(edit program)
  program
}

// This has `count` too.
pub fn with_sink() -> Program {
  var program = with_count()
  add_sink(edit program)
  program
}

pub fn sliced_machine(program: Program, options: Options = Options {}) -> Machine {
  machine_in(each(Mode.all), program, Options { ..options, allows_slices: true })
}
