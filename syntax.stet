// Builds programs by calls. Nothing is checked here: `Machine.new` checks the whole program, so
// definitions can come in any order.

pub module

pub type Expr =
  | number(Int)
  | name(Text)
  | arithmetic(Operator, left: Expr, right: Expr)
  | comparison(Relation, left: Expr, right: Expr)
  | let(List<Binding>, body: Expr)
  | strict_let(name: Text, value: Expr, body: Expr)
  | lambda(parameters: List<Text>, body: Expr)
  | apply(function: Expr, arguments: List<Expr>)
  | construct(constructor: Text, fields: List<Expr>)
  | list(List<Expr>)
  | case(subject: Expr, List<Arm>, otherwise: Expr?)
  | error(message: Text)
  | fallback(first: Expr, second: Expr)
  | traced(label: Text, Expr)

pub type Operator = plus | minus | times | divided_by | remainder

pub type Relation = equals | differs_from | less_than | at_most | greater_than | at_least

pub data Binding { name: Text, value: Expr }

pub data Arm { constructor: Text, fields: List<Text>, body: Expr }

pub data Constructor { name: Text, field_count: Size }

pub type Program {
  pub readonly constructors: List<Constructor>,
  pub readonly definitions: List<Binding>,
}

// Every program starts with the constructors False, True, Nil and Cons(head, tail).
pub fn Program.new() -> Program {
  var program = Program { constructors: [], definitions: [] }
  for constant in ["False", "True", "Nil"] { program.constructor(constant, 0) }
  program.constructor("Cons", 2)
  program
}

// Declares a kind of data. Constructors have their own names, which variables don't hide.
pub fn Program.constructor(edit self, name: Str, field_count: Size) {
  @constructors.push(Constructor { name, field_count })
}

// Defines a top-level value. A machine evaluates it when it's first needed, and then keeps it.
pub fn Program.value(edit self, name: Str, take value: Expr) {
  @definitions.push(Binding { name, value })
}

pub fn Program.function(edit self, name: Str, parameters: [Str], take body: Expr) {
  @value(name, lambda(parameters, body))
}

// Numbers have 63 bits, and go from -2^62 to 2^62 - 1.
pub fn number(value: Int) -> Expr { :number(value) }

// Refers to a variable or a top-level definition. The innermost one with that name is used.
pub fn name(text: Str) -> Expr { :name(text) }

// An operator evaluates its left side and then its right.
pub fn Expr.plus(take self, take right: Expr) -> Expr { :arithmetic(:plus, self, right) }
pub fn Expr.minus(take self, take right: Expr) -> Expr { :arithmetic(:minus, self, right) }
pub fn Expr.times(take self, take right: Expr) -> Expr { :arithmetic(:times, self, right) }

// Rounds toward zero.
pub fn Expr.divided_by(take self, take right: Expr) -> Expr {
  :arithmetic(:divided_by, self, right)
}

// Has the sign of the left side.
pub fn Expr.remainder(take self, take right: Expr) -> Expr { :arithmetic(:remainder, self, right) }

// A comparison takes two numbers, and gives True or False.
pub fn Expr.equals(take self, take right: Expr) -> Expr { :comparison(:equals, self, right) }

pub fn Expr.differs_from(take self, take right: Expr) -> Expr {
  :comparison(:differs_from, self, right)
}

pub fn Expr.less_than(take self, take right: Expr) -> Expr { :comparison(:less_than, self, right) }
pub fn Expr.at_most(take self, take right: Expr) -> Expr { :comparison(:at_most, self, right) }

pub fn Expr.greater_than(take self, take right: Expr) -> Expr {
  :comparison(:greater_than, self, right)
}

pub fn Expr.at_least(take self, take right: Expr) -> Expr { :comparison(:at_least, self, right) }

// Names some values without evaluating them. They can all refer to themselves and to each other.
pub fn let(take bindings: List<Binding>, take body: Expr) -> Expr { :let(bindings, body) }

pub fn bind(name: Str, take value: Expr) -> Binding { Binding { name, value } }

// Evaluates a value first, and then the body, which is the only place that can see the name. Use
// it for a running total, which would otherwise grow into a long chain of thunks.
pub fn strict_let(name: Str, take value: Expr, take body: Expr) -> Expr {
  :strict_let(name, value, body)
}

// A function, which can use the variables around it. With no parameters, it's just its body.
pub fn lambda(parameters: [Str], take body: Expr) -> Expr {
  :lambda(parameters.map(parameter => Text(parameter)), body)
}

// Calls a function without evaluating its arguments. If there are too few, the result is a function
// that waits for the rest. If there are too many, the function's result is given the extra ones.
pub fn apply(take function: Expr, take arguments: List<Expr>) -> Expr {
  :apply(function, arguments)
}

// Short for applying a name.
pub fn call(function: Str, take arguments: List<Expr>) -> Expr { apply(name(function), arguments) }

// Builds data without evaluating its fields.
pub fn construct(constructor: Str, take fields: List<Expr> = []) -> Expr {
  :construct(constructor, fields)
}

pub fn cons(take head: Expr, take tail: Expr) -> Expr { construct("Cons", [head, tail]) }

// A chain of Cons that ends in Nil. However long it is, it's only one level of nesting.
pub fn list(take items: List<Expr>) -> Expr { :list(items) }

// Evaluates the subject, and goes on with the arm for its constructor. Any other value goes to
// `otherwise`, or is a fault if there's none.
pub fn case(take subject: Expr, take arms: List<Arm>, take otherwise: Expr? = none) -> Expr {
  :case(subject, arms, otherwise)
}

pub fn arm(constructor: Str, fields: [Str], take body: Expr) -> Arm {
  Arm { constructor, fields: fields.map(field => Text(field)), body }
}

pub fn if_else(take condition: Expr, take if_true: Expr, take if_false: Expr) -> Expr {
  case(condition, [arm("True", [], if_true), arm("False", [], if_false)])
}

// Fails with this message, if it's ever evaluated.
pub fn error(message: Str) -> Expr { :error(message) }

// Evaluates the first part just far enough to tell what it is, and gives the second instead if that
// ends in a fault. It never hides a loop, or the faults of `max_calls` and `max_words`.
pub fn Expr.or_else(take self, take second: Expr) -> Expr { :fallback(self, second) }

// Stands for `expr`, and adds the label to the machine's trace each time that its evaluation
// starts.
pub fn traced(label: Str, take expr: Expr) -> Expr { :traced(label, expr) }
