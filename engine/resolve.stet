// Checks a program, and turns it into terms, in which every name has been looked up. Everything
// that can be wrong with a program is found here, so the compiler never fails.

import ../syntax { Binding, Expr, Operator, Program }
import ./word { Number, Word }

// Compiling an expression recurses over it, and this many levels fit on the host's stack.
pub const max_nesting = 2000

pub type ProgramError =
  | unknown_name(Text)
  | duplicate_name(Text)
  | number_out_of_range(Int)
  | nested_too_deeply

pub ProgramError is Shown {
  fn text(self) -> Text {
    match self {
      :unknown_name(name) => "nothing is named {name}"
      :duplicate_name(name) => "{name} is given twice"
      :number_out_of_range(number) => "{number} doesn't fit in 63 bits"
      :nested_too_deeply => "an expression is nested more than {max_nesting} levels deep"
    }
  }
}

// No two variables in a program have the same number.
pub type Variable = distinct Int

pub type Term =
  | constant(Word)
  | local(Variable)
  | global(Size)
  | arithmetic(Operator, left: Term, right: Term)
  | let(List<Variable>, values: List<Term>, body: Term)
  | strict_let(Variable, value: Term, body: Term)
  | error(message: Text)
  | traced(label: Text, Term)

pub data Resolved {
  definitions: List<Term>,
  positions: Map<Text, Size>,  // Where each name is in definitions.
}

// What a name refers to.
type Meaning = local(Variable) | value(Size)

type Resolver {
  meanings: Map<Text, List<Meaning>> = Map(),  // The last hides the others.
  variable_count: Int = 0,
}

pub fn resolve(program: Program) -> Resolved fails ProgramError {
  var resolver = Resolver {}, positions = Map<Text, Size>()
  for position, definition in program.definitions {
    resolver.declare(definition.name, :value(position))
    positions[definition.name] = position
  }

  var definitions = List<Term>()
  for definition in program.definitions {
    term = resolver.term(definition.value) catch TooDeep(_) { fail ProgramError.nested_too_deeply }
    definitions.push(term)
  }

  Resolved { definitions, positions }
}

fn Resolver.declare(edit self, name: Str, meaning: Meaning) {
  if @meanings.has(name) { fail ProgramError.duplicate_name(name) }
  @meanings[name] = [meaning]
}

// Brings new variables into scope, until `close_scope` is called with the same names.
fn Resolver.open_scope(edit self, names: [Text]) -> List<Variable> {
  var seen = Set<Text>(), variables = List<Variable>()
  for name in names {
    if not seen.add(name) { fail ProgramError.duplicate_name(name) }
    variable = @new_variable()
    @meanings.get_or_insert(name, []).push(:local(variable))
    variables.push(variable)
  }

  variables
}

fn Resolver.close_scope(edit self, names: [Text]) {
  for name in names { @meanings[name].pop() }
}

fn Resolver.new_variable(edit self) -> Variable {
  @variable_count += 1
  Variable(@variable_count)
}

fn Resolver.meaning(self, name: Str) -> Meaning {
  @meanings.get(name)?.last() else fail ProgramError.unknown_name(name)
}

fn Resolver.term(edit self, expr: Expr) -> Term {
  max_depth max_nesting

  match expr {
    :number(value) => :constant(number_word(value))
    :name(name) => @named(name)
    :arithmetic(operator, left, right) => :arithmetic(operator, @term(left), @term(right))
    :let(bindings, body) => @let(bindings, body)
    :strict_let(name, value, body) => @strict_let(name, value, body)
    :error(message) => :error(message)
    :traced(label, inner) => :traced(label, @term(inner))
  }
}

fn Resolver.let(edit self, bindings: [Binding], body: Expr) -> Term {
  names = bindings.map(binding => binding.name)
  variables = @open_scope(names)
  term = Term.let(variables, bindings.map(binding => @term(binding.value)), @term(body))
  @close_scope(names)
  term
}

fn Resolver.strict_let(edit self, name: Text, value: Expr, body: Expr) -> Term {
  value_term = @term(value)
  variables = @open_scope([name])
  term = Term.strict_let(variables[0], value_term, @term(body))
  @close_scope([name])
  term
}

fn Resolver.named(edit self, name: Str) -> Term {
  match @meaning(name) {
    :local(variable) => :local(variable)
    :value(position) => :global(position)
  }
}

fn number_word(value: Int) -> Word {
  word.from_number(Number.of(value) else fail ProgramError.number_out_of_range(value))
}

// Adds each variable that the term mentions, including those that it binds itself.
pub fn Term.add_variables(self, edit found: Set<Variable>) {
  match self {
    :constant(_) | :global(_) | :error(_) => {}
    :local(variable) => found.add(variable)
    :traced(_, inner) => inner.add_variables(edit found)
    :arithmetic(_, first, second) | :strict_let(_, first, second) => {
      first.add_variables(edit found)
      second.add_variables(edit found)
    }
    :let(_, terms, last) => {
      for term in terms { term.add_variables(edit found) }
      last.add_variables(edit found)
    }
  }
}
