import lazygraph { Form, Machine }
import lazygraph/syntax { Expr, Program }

// Returns a machine in which the expression is named "main".
pub fn machine_for(take expr: Expr, take program: Program = Program.new()) -> Machine {
  program.value("main", expr)
  Machine.new(program)
}

pub fn evaluate(take expr: Expr) -> Form {
  var machine = machine_for(expr)
  machine.evaluate(:global("main"))
}

pub fn trace_of(take expr: Expr) -> List<Text> {
  var machine = machine_for(expr)
  _ = machine.evaluate(:global("main"))
  machine.take_trace()
}
