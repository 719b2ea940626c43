// Makes the machines and the programs that many tests share.

import lazygraph { Fault, Form, Machine, Options, Statistics, Value }
import lazygraph/syntax { Expr, Program, if_else, list, number }
import ./programs { add_count, add_sink }

// The ways in which a top-level function can be run. With `too_large` the optimizer is on, but
// leaves those functions alone, and still rewrites the thunks and lambdas inside them.
pub type Mode = optimized | plain | too_large

pub fn Mode.program(self, program: Program) -> Program {
  if self is :too_large { enlarged(program) } else { program }
}

pub fn Mode.options(self, options: Options) -> Options {
  Options { ..options, is_optimized: self is not :plain }
}

pub fn machine_in(mode: Mode, program: Program, options: Options = Options {}) -> Machine {
  Machine.new(mode.program(program), mode.options(options))
}

pub fn sliced_machine(program: Program, options: Options = Options {}) -> Machine {
  machine_in(each(Mode.all), program, Options { ..options, allows_slices: true })
}

pub fn with_main(take expr: Expr, take program: Program = Program.new()) -> Program {
  program.value("main", expr)
  program
}

// Returns a machine in each mode, in which the expression is named "main".
pub fn machine_for(
  take expr: Expr,
  take program: Program = Program.new(),
  options: Options = Options {},
) -> Machine {
  machine_in(each(Mode.all), with_main(expr, program), options)
}

type Ending = form(Form) | fault(Fault)

// Evaluates an expression in every mode, and they have to agree. This doesn't use `each`, since a
// test that evaluated a dozen expressions would then run for every mix of their modes.
fn run_in_every_mode(take expr: Expr) -> (Ending, List<Text>) {
  program = with_main(expr)
  runs = Mode.all.map(mode => {
    var machine = machine_in(mode, program)
    ending = Ending.form(machine.evaluate(:global("main"))) catch Fault(fault) { :fault(fault) }
    (ending, machine.take_trace())
  })

  expect runs.all(run => run == runs[0])
  runs[0]
}

pub fn evaluate(take expr: Expr) -> Form {
  match run_in_every_mode(expr).0 {
    :form(form) => form
    :fault(fault) => fail fault
  }
}

// Returns the trace of an expression that has a value.
pub fn trace_of(take expr: Expr) -> List<Text> {
  (ending, trace) = run_in_every_mode(expr)
  expect ending is :form(_)
  trace
}

// Returns the statistics that don't depend on how the program was run.
pub fn work_of(machine: Machine) -> Statistics {
  Statistics { ..machine.statistics(), collections: 0, peak_words: 0 }
}

// Adds a long branch that's never taken, so that the routine around it is too large to optimize.
pub fn with_ballast(take expr: Expr) -> Expr {
  if_else(number(0).equals(number(0)), expr, list(List.filled(150, number(0))))
}

// Makes each top-level function too large to optimize.
fn enlarged(program: Program) -> Program {
  var larger = Program.new()
  for constructor in program.constructors[larger.constructors.size..] {
    larger.constructor(constructor.name, constructor.field_count)
  }

  for definition in program.definitions {
    larger.value(definition.name, match definition.value {
      :lambda(parameters, body) => :lambda(parameters, with_ballast(body))
      other => other
    })
  }

  larger
}

pub fn with_count() -> Program {
  var program = Program.new()
  add_count(edit program)
  program
}

// This has `count` too.
pub fn with_sink() -> Program {
  var program = with_count()
  add_sink(edit program)
  program
}
