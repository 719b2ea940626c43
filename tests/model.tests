// A plain lazy interpreter, written from SPEC.md and the comments in syntax.stet. It walks the
// expressions, delays every argument, and applies functions to one argument at a time. It shares no
// code with the machine. It never pauses, so its inputs have to be supplied first.

import lazygraph { Fault }
import lazygraph/syntax { Binding, Expr, Operator, Program, Relation }

// Each name with the position of its cell. Later names hide earlier ones.
type Scope = List<(Text, Size)>

pub type Answer =
  | number(Int)
  | data(constructor: Text, fields: List<Size>)
  | function(parameters: List<Text>, body: Expr, Scope)

type Cell = delayed(Expr, Scope) | input(supplied: Size?) | running | done(Answer) | failed(Fault)

// The program ran for too long, and may never end.
pub data GaveUp {}

pub type Model {
  cells: List<Cell> = [],
  globals: Scope = [],
  steps_left: Int,
  pub trace: List<Text> = [],
}

pub fn Model.new(program: Program, steps: Int = 3000) -> Model {
  var model = Model { steps_left: steps }
  model.globals = model.bind_together(program.definitions, [])
  model
}

pub fn Model.global(self, name: Str) -> Size { look_up(@globals, name) }

pub fn Model.number(edit self, value: Int) -> Size { @add(:done(:number(value))) }

pub fn Model.construct(edit self, constructor: Str, fields: [Size]) -> Size {
  @add(:done(:data(constructor, fields)))
}

pub fn Model.delay(edit self, function: Size, arguments: [Size]) -> Size {
  scope = List.filled_by(arguments.size, at => ("x{at}", arguments[at]))
  applied = Expr.apply(:name("f"), scope.map(entry => Expr.name(entry.0)))
  @add(:delayed(applied, scope + [("f", function)]))
}

// One that's never supplied is taken to have been released.
pub fn Model.input(edit self) -> Size { @add(:input(none)) }

pub fn Model.supply(edit self, input: Size, value: Size) { @cells[input] = :input(value) }

pub fn Model.has_needed(self, input: Size) -> Bool { @cells[input] is not :input(_) }

fn look_up(scope: Scope, name: Str) -> Size {
  (scope.last_where(entry => entry.0 == name) else panic("{name} isn't in scope")).1
}

fn Model.add(edit self, take cell: Cell) -> Size {
  @cells.push(cell)
  @cells.size - 1
}

fn Model.bind_together(edit self, bindings: [Binding], take scope: Scope) -> Scope {
  for position, binding in bindings { scope.push((binding.name, @cells.size + position)) }
  for binding in bindings { _ = @add(:delayed(binding.value, scope)) }
  scope
}

pub fn Model.force(edit self, cell: Size) -> Answer fails Fault | GaveUp {
  match replace(edit @cells[cell], :running) {
    :running => fail Fault.loop
    :done(answer) => @cells[cell] = :done(answer)
    :failed(fault) => @cells[cell] = :failed(fault)
    :input(none) => @cells[cell] = :failed(:input_released)
    :input(some(value)) => {
      @cells[cell] = Cell.done(@force(value)) catch Fault(fault) { Cell.failed(fault) }
    }
    :delayed(expr, scope) => {
      @cells[cell] = Cell.done(@evaluate(expr, scope)) catch Fault(fault) { Cell.failed(fault) }
    }
  }

  match @cells[cell] {
    :done(answer) => answer
    :failed(fault) => fail fault
    else => panic("the cell has just been evaluated")
  }
}

fn Model.evaluate(edit self, expr: Expr, scope: Scope) -> Answer fails Fault | GaveUp {
  @steps_left -= 1
  if @steps_left < 0 { fail GaveUp {} }
  match expr {
    :number(value) => :number(value)
    :name(name) => @force(look_up(scope, name))
    :arithmetic(operator, left, right) => {
      (a, b) = @numbers(left, right, scope)
      :number(calculate(operator, a, b))
    }
    :comparison(relation, left, right) => {
      (a, b) = @numbers(left, right, scope)
      :data(if compare(relation, a, b) { "True" } else { "False" }, [])
    }
    :let(bindings, body) => @evaluate(body, @bind_together(bindings, scope))
    :strict_let(name, value, body) => {
      cell = @add(:done(@evaluate(value, scope)))
      @evaluate(body, scope + [(name, cell)])
    }
    :lambda(parameters, body) => @function(parameters, body, scope)
    :apply(function, arguments) => {
      var answer = @evaluate(function, scope)
      for argument in arguments {
        :function(parameters, body, inner) = take answer else fail Fault.not_a_function
        cell = @add(:delayed(argument, scope))
        answer = @function(parameters[1..], body, inner + [(parameters[0], cell)])
      }

      answer
    }
    :construct(name, fields) => :data(name, fields.map(field => @add(:delayed(field, scope))))
    :list(items) => {
      if items.is_empty() { return :data("Nil", []) }
      @evaluate(:construct("Cons", [items[0], :list(items[1..])]), scope)
    }
    :case(subject, arms, otherwise) => {
      if @evaluate(subject, scope) is :data(constructor, fields)
          and arms.first_where(arm => arm.constructor == constructor) is some(arm) {
        named = List.filled_by(fields.size, at => (arm.fields[at], fields[at]))
        return @evaluate(arm.body, scope + named)
      }

      @evaluate(otherwise else fail Fault.no_match, scope)
    }
    :error(message) => fail Fault.error(message)
    :fallback(first, second) => @evaluate(first, scope) catch Fault(fault) {
      // The model has no limits, and rule 3 says that a loop is reported.
      if fault is :loop { fail fault }
      @evaluate(second, scope)
    }
    :traced(label, inner) => {
      @trace.push(label)
      @evaluate(inner, scope)
    }
  }
}

fn Model.function(edit self, parameters: [Text], body: Expr, scope: Scope) -> Answer {
  if parameters.is_empty() { @evaluate(body, scope) } else { :function(parameters, body, scope) }
}

fn Model.numbers(edit self, left: Expr, right: Expr, scope: Scope) -> (Int, Int) {
  (:number(a), :number(b)) =
    (@evaluate(left, scope), @evaluate(right, scope)) else fail Fault.not_a_number
  (a, b)
}

fn calculate(operator: Operator, a: i128, b: i128) -> Int {
  if b == 0 and operator is :divided_by | :remainder { fail Fault.division_by_zero }
  exact = match operator {
    :plus => a + b
    :minus => a - b
    :times => a * b
    :divided_by => a / b
    :remainder => a % b
  }

  if not -(1 << 62) <= exact < 1 << 62 { fail Fault.overflow }
  Int(exact)
}

fn compare(relation: Relation, a: Int, b: Int) -> Bool {
  match relation {
    :equals => a == b
    :differs_from => a != b
    :less_than => a < b
    :at_most => a <= b
    :greater_than => a > b
    :at_least => a >= b
  }
}
