import lazygraph { Form, Machine }
import lazygraph/syntax { Expr, Program }

pub fn evaluate(take expr: Expr) -> Form {
  var program = Program.new()
  program.value("main", expr)
  var machine = Machine.new(program)
  machine.evaluate(:global("main"))
}
