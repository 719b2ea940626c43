// Checks a program, and turns it into terms, in which every name has been looked up. Everything
// that can be wrong with a program is found here, so the compiler never fails.

import ../syntax { Arm, Binding, Constructor, Expr, Operator, Program, Relation }
import ./word { Number, Word }

// Compiling an expression recurses over it, and this many levels fit on the host's stack.
pub const max_nesting = 2000

pub type ProgramError =
  | unknown_name(Text)
  | duplicate_name(Text)
  | unknown_constructor(Text)
  | wrong_field_count(constructor: Text, expected: Int, given: Int)
  | number_out_of_range(Int)
  | nested_too_deeply

pub ProgramError is Shown {
  fn text(self) -> Text {
    match self {
      :unknown_name(name) => "nothing is named {name}"
      :duplicate_name(name) => "{name} is given twice"
      :unknown_constructor(name) => "no constructor is named {name}"
      :wrong_field_count(name, expected, given) => {
        "{name} has {expected.with_noun("field")}, and not {given}"
      }
      :number_out_of_range(number) => "{number} doesn't fit in 63 bits"
      :nested_too_deeply => "an expression is nested more than {max_nesting} levels deep"
    }
  }
}

// No two variables in a program have the same number.
pub type Variable = distinct Int

pub type Term =
  | constant(Word)
  | local(Variable)
  | global(Size)
  | arithmetic(Operator, left: Term, right: Term)
  | branch(Relation, left: Term, right: Term, if_true: Term, if_false: Term)
  | let(List<Variable>, values: List<Term>, body: Term)
  | strict_let(Variable, value: Term, body: Term)
  | lambda(parameters: List<Variable>, body: Term)
  | apply(function: Term, arguments: List<Term>)
  | call(routine: Size, arguments: List<Term>)  // A top-level function, with all its arguments.
  | construct(constructor: Size, fields: List<Term>)
  | case(subject: Term, List<Alternative>, otherwise: Term)
  | no_match
  | error(message: Text)
  | fallback(first: Term, second: Term)
  | traced(label: Text, Term)

pub data Alternative { constructor: Size, fields: List<Variable>, body: Term }

pub data Resolved {
  constructors: List<Constructor>,
  definitions: List<Term>,
  positions: Map<Text, Size>,  // Where each name is in definitions.
}

// What a name refers to.
type Meaning = local(Variable) | value(Size) | function(Size, arity: Size)

type Resolver {
  constructors: Map<Text, Size> = Map(),  // Each one's field count. Its position is its number.
  meanings: Map<Text, List<Meaning>> = Map(),  // The last hides the others.
  variable_count: Int = 0,
}

pub fn resolve(program: Program) -> Resolved fails ProgramError {
  var resolver = Resolver {}, positions = Map<Text, Size>()
  for constructor in program.constructors {
    if resolver.constructors.put(constructor.name, constructor.field_count) is not none {
      fail ProgramError.duplicate_name(constructor.name)
    }
  }

  for position, definition in program.definitions {
    resolver.declare(definition.name, match definition.value {
      :lambda(parameters, _) if not parameters.is_empty() => :function(position, parameters.size)
      else => :value(position)
    })

    positions[definition.name] = position
  }

  var definitions = List<Term>()
  for definition in program.definitions {
    term = resolver.term(definition.value) catch TooDeep(_) { fail ProgramError.nested_too_deeply }
    definitions.push(term)
  }

  Resolved { constructors: program.constructors, definitions, positions }
}

fn Resolver.declare(edit self, name: Str, meaning: Meaning) {
  if @meanings.has(name) { fail ProgramError.duplicate_name(name) }
  @meanings[name] = [meaning]
}

// Brings new variables into scope, until `close_scope` is called with the same names.
fn Resolver.open_scope(edit self, names: [Text]) -> List<Variable> {
  var seen = Set<Text>(), variables = List<Variable>()
  for name in names {
    if not seen.add(name) { fail ProgramError.duplicate_name(name) }
    variable = @new_variable()
    @meanings.get_or_insert(name, []).push(:local(variable))
    variables.push(variable)
  }

  variables
}

fn Resolver.close_scope(edit self, names: [Text]) {
  for name in names { @meanings[name].pop() }
}

fn Resolver.new_variable(edit self) -> Variable {
  @variable_count += 1
  Variable(@variable_count)
}

fn Resolver.meaning(self, name: Str) -> Meaning {
  @meanings.get(name)?.last() else fail ProgramError.unknown_name(name)
}

// Returns a constructor's number.
fn Resolver.constructor(self, name: Str, field_count: Size) -> Size {
  position = @constructors.position(name) else fail ProgramError.unknown_constructor(name)
  expected = @constructors.value_at(position)
  if field_count != expected {
    fail ProgramError.wrong_field_count(name, expected, field_count)
  }

  position
}

// allow(deep-input): generated programs nest deeply, and test/large.stet shows that this fits.
fn Resolver.term(edit self, expr: Expr) -> Term {
  max_depth max_nesting

  match expr {
    :number(value) => :constant(number_word(value))
    :name(name) => @named(name)
    :arithmetic(operator, left, right) => :arithmetic(operator, @term(left), @term(right))
    :comparison(relation, left, right) => {
      (if_true, if_false) = (@construct("True", []), @construct("False", []))
      :branch(relation, @term(left), @term(right), if_true, if_false)
    }
    :let(bindings, body) => @let(bindings, body)
    :strict_let(name, value, body) => @strict_let(name, value, body)
    :lambda(parameters, body) => @lambda(parameters, body)
    :apply(function, arguments) => @apply(function, arguments)
    :construct(name, fields) => @construct(name, @terms(fields))
    :list(items) => @list(items)
    :case(subject, arms, otherwise) => @case(subject, arms, otherwise)
    :error(message) => :error(message)
    :fallback(first, second) => :fallback(@term(first), @term(second))
    :traced(label, inner) => :traced(label, @term(inner))
  }
}

fn Resolver.terms(edit self, exprs: [Expr]) -> List<Term> { exprs.map(expr => @term(expr)) }

fn Resolver.let(edit self, bindings: [Binding], body: Expr) -> Term {
  names = bindings.map(binding => binding.name)
  variables = @open_scope(names)
  term = Term.let(variables, bindings.map(binding => @term(binding.value)), @term(body))
  @close_scope(names)
  term
}

fn Resolver.strict_let(edit self, name: Text, value: Expr, body: Expr) -> Term {
  value_term = @term(value)
  variables = @open_scope([name])
  term = Term.strict_let(variables[0], value_term, @term(body))
  @close_scope([name])
  term
}

fn Resolver.lambda(edit self, names: [Text], body: Expr) -> Term {
  if names.is_empty() { return @term(body) }
  parameters = @open_scope(names)
  term = Term.lambda(parameters, @term(body))
  @close_scope(names)
  term
}

fn Resolver.apply(edit self, function: Expr, arguments: [Expr]) -> Term {
  if arguments.is_empty() { return @term(function) }
  if function is :name(name)
      and @meaning(name) is :function(routine, arity)
      and arguments.size == arity {
    return :call(routine, @terms(arguments))
  }

  :apply(@term(function), @terms(arguments))
}

fn Resolver.construct(self, name: Str, take fields: List<Term>) -> Term {
  constructor = @constructor(name, fields.size)
  if fields.is_empty() { return :constant(word.pack(word.data_tag, constructor, 0)) }
  :construct(constructor, fields)
}

// Names each cell in one flat `let`, starting from the end, so that a long list isn't deep.
fn Resolver.list(edit self, items: [Expr]) -> Term {
  var variables = List<Variable>(), cells = List<Term>(), rest = @construct("Nil", [])
  if items.is_empty() { return rest }
  for item in reverse items {
    variable = @new_variable()
    variables.push(variable)
    head = @term(item)
    cells.push(@construct("Cons", [head, rest]))
    rest = :local(variable)
  }

  :let(variables, cells, rest)
}

fn Resolver.case(edit self, subject: Expr, arms: [Arm], otherwise: Expr?) -> Term {
  // An `if_else` on a comparison jumps straight to a branch, without making a True or a False.
  if subject is :comparison(relation, left, right)
      and otherwise is none
      and arms is [yes, no]
      and is_arm_for(yes, "True")
      and is_arm_for(no, "False") {
    return :branch(relation, @term(left), @term(right), @term(yes.body), @term(no.body))
  }

  subject_term = @term(subject)
  var alternatives = List<Alternative>(), seen = Set<Size>()
  for arm in arms {
    constructor = @constructor(arm.constructor, arm.fields.size)
    if not seen.add(constructor) { fail ProgramError.duplicate_name(arm.constructor) }
    fields = @open_scope(arm.fields)
    alternatives.push(Alternative { constructor, fields, body: @term(arm.body) })
    @close_scope(arm.fields)
  }

  :case(subject_term, alternatives, if otherwise is some(expr) { @term(expr) } else { :no_match })
}

fn is_arm_for(arm: Arm, constant: Str) -> Bool {
  arm.constructor == constant and arm.fields.is_empty()
}

fn Resolver.named(edit self, name: Str) -> Term {
  match @meaning(name) {
    :local(variable) => :local(variable)
    :value(position) => :global(position)
    :function(position, arity) => :constant(word.global(position, arity))
  }
}

fn number_word(value: Int) -> Word {
  word.from_number(Number.of(value) else fail ProgramError.number_out_of_range(value))
}

// Adds each variable that the term mentions, including those that it binds itself. It doesn't look
// in the values of the `skipped` variables.
pub fn Term.add_variables(self, edit found: Set<Variable>, skipped: Set<Variable> = Set()) {
  match self {
    :constant(_) | :global(_) | :no_match | :error(_) => {}
    :local(variable) => found.add(variable)
    :traced(_, inner) | :lambda(_, inner) => inner.add_variables(edit found, skipped)
    :arithmetic(_, left, right) | :fallback(left, right) => {
      left.add_variables(edit found, skipped)
      right.add_variables(edit found, skipped)
    }
    :branch(_, left, right, if_true, if_false) => {
      left.add_variables(edit found, skipped)
      right.add_variables(edit found, skipped)
      if_true.add_variables(edit found, skipped)
      if_false.add_variables(edit found, skipped)
    }
    :construct(_, terms) | :call(_, terms) => {
      for term in terms { term.add_variables(edit found, skipped) }
    }
    :case(subject, alternatives, otherwise) => {
      subject.add_variables(edit found, skipped)
      for alternative in alternatives { alternative.body.add_variables(edit found, skipped) }
      otherwise.add_variables(edit found, skipped)
    }
    :apply(function, arguments) => {
      for argument in arguments { argument.add_variables(edit found, skipped) }
      function.add_variables(edit found, skipped)
    }
    :let(variables, values, body) => {
      for position, value in values {
        if not skipped.has(variables[position]) { value.add_variables(edit found, skipped) }
      }

      body.add_variables(edit found, skipped)
    }
    :strict_let(variable, value, body) => {
      if not skipped.has(variable) { value.add_variables(edit found, skipped) }
      body.add_variables(edit found, skipped)
    }
  }
}
