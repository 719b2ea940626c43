// Checks a program, and turns it into terms, in which every name has been looked up. Everything
// that can be wrong with a program is found here, so the compiler never fails.

import ../syntax { Expr, Operator, Program }
import ./word { Number, Word }

// Compiling an expression recurses over it, and this many levels fit on the host's stack.
pub const max_nesting = 2000

pub type ProgramError =
  | unknown_name(Text)
  | duplicate_name(Text)
  | number_out_of_range(Int)
  | nested_too_deeply

pub ProgramError is Shown {
  fn text(self) -> Text {
    match self {
      :unknown_name(name) => "nothing is named {name}"
      :duplicate_name(name) => "{name} is given twice"
      :number_out_of_range(number) => "{number} doesn't fit in 63 bits"
      :nested_too_deeply => "an expression is nested more than {max_nesting} levels deep"
    }
  }
}

pub type Term = constant(Word) | global(Size) | arithmetic(Operator, left: Term, right: Term)

pub data Resolved {
  definitions: List<Term>,
  positions: Map<Text, Size>,  // Where each name is in definitions.
}

// What a name refers to.
type Meaning = value(Size)

type Resolver { globals: Map<Text, Meaning> = Map() }

pub fn resolve(program: Program) -> Resolved fails ProgramError {
  var resolver = Resolver {}, positions = Map<Text, Size>()
  for position, definition in program.definitions {
    resolver.declare(definition.name, :value(position))
    positions[definition.name] = position
  }

  var definitions = List<Term>()
  for definition in program.definitions {
    term = resolver.term(definition.value) catch TooDeep(_) { fail ProgramError.nested_too_deeply }
    definitions.push(term)
  }

  Resolved { definitions, positions }
}

fn Resolver.declare(edit self, name: Str, meaning: Meaning) {
  if @globals.has(name) { fail ProgramError.duplicate_name(name) }
  @globals[name] = meaning
}

fn Resolver.meaning(self, name: Str) -> Meaning {
  @globals.get(name) else fail ProgramError.unknown_name(name)
}

fn Resolver.term(edit self, expr: Expr) -> Term {
  max_depth max_nesting

  match expr {
    :number(value) => :constant(number_word(value))
    :name(name) => @named(name)
    :arithmetic(operator, left, right) => :arithmetic(operator, @term(left), @term(right))
  }
}

fn Resolver.named(edit self, name: Str) -> Term {
  match @meaning(name) {
    :value(position) => :global(position)
  }
}

fn number_word(value: Int) -> Word {
  word.from_number(Number.of(value) else fail ProgramError.number_out_of_range(value))
}
