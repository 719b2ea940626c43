// Makes random programs. They're nearly well typed, since most others would fail at once, and they
// reuse a few names, so that variables often hide each other.

import random
import lazygraph/syntax {
  Binding, Expr, Operator, Program, Relation, arm, bind, case, cons, construct, error, if_else,
  list, name, number, strict_let, traced,
}
import ./helpers { with_ballast }

// A function takes its arguments in whatever groups, so its kind just lists them one by one.
type Kind = number | truth | list | pair | function(Kind, Kind)

type Variable = (Text, Kind)

type Generator {
  rng: random.Rng,
  scope: List<Variable> = [],
  unfinished: Set<Int> = Set(),  // The positions in scope whose definitions are still to be made.
  label_count: Int = 0,
  has_ballast: Bool,
}

// With ballast, some of its functions and thunks are too large to optimize.
pub fn random_program(seed: u64, has_ballast: Bool = false) -> Program {
  var generator = Generator { rng: random.new(seed), has_ballast }, program = Program.new()
  program.constructor("Pair", 2)
  globals = List.filled_by(5, position => ("g{position}", generator.kind(3 - position)))
  for binding in generator.define(globals, depth: 5) { program.value(binding.name, binding.value) }
  program
}

fn Generator.kind(edit self, depth: Int) -> Kind {
  match @rng.below(if depth > 0 { 12 } else { 7 }) {
    0..=3 => :number
    4 => :list
    5 => :pair
    6 => :truth
    else => :function(@kind(depth - 2), @kind(depth - @rng.below(2)))
  }
}

// Returns a variable for each kind. Their names differ from each other.
fn Generator.variables(edit self, kinds: [Kind]) -> List<Variable> {
  first = @rng.below(8)
  List.filled_by(kinds.size, position => ("v{first + position}", kinds[position]))
}

fn Generator.under(edit self, variables: [Variable], kind: Kind, depth: Int) -> Expr {
  @scope.extend(variables)
  expr = @expr(kind, depth)
  @scope.truncate(@scope.size - variables.size)
  expr
}

// Adds variables to the scope, and gives them values that may refer to each other.
fn Generator.define(edit self, variables: [Variable], depth: Int) -> List<Binding> {
  first = @scope.size
  @scope.extend(variables)
  for position in first..@scope.size { @unfinished.add(position) }
  var bindings = List<Binding>()
  for offset, (variable, kind) in variables {
    bindings.push(bind(variable, @definition(kind, depth)))
    @unfinished.swap_remove(first + offset)
  }

  bindings
}

fn Generator.definition(edit self, kind: Kind, depth: Int) -> Expr {
  if kind is :function(_, _) and @rng.chance(0.8) {
    @build(kind, depth)
  } else {
    @expr(kind, depth)
  }
}

fn Generator.expr(edit self, kind: Kind, depth: Int) -> Expr {
  if @rng.chance(0.002) {
    return if @rng.chance(0.5) { error("planted") } else { @build(@kind(1), 0) }
  }

  if depth <= 0 { return @use_variable(kind, 0) }
  if @has_ballast and @rng.chance(0.08) { return with_ballast(@expr(kind, depth)) }
  below = depth - 1
  match @rng.below(14) {
    0 | 1 => {
      @label_count += 1
      traced("t{@label_count}", @expr(kind, depth))
    }
    2 => @let(kind, below)
    3 => {
      variables = @variables([@kind(1)])
      strict_let(variables[0].0, @expr(variables[0].1, below), @under(variables, kind, below))
    }
    4 => if_else(@expr(:truth, below), @expr(kind, below), @expr(kind, below))
    5 => @case(kind, below)
    6 | 7 => {
      kinds = List.filled_by(@rng.between(1, 3), _ => @kind(1))
      var function = kind
      for parameter in reverse kinds { function = :function(parameter, function) }
      :apply(@expr(function, below), kinds.map(parameter => @expr(parameter, below)))
    }
    8..=10 => @use_variable(kind, below)
    else => @build(kind, below)
  }
}

// Uses a variable that has the kind, or is a function that gives it after some arguments.
fn Generator.use_variable(edit self, kind: Kind, depth: Int) -> Expr {
  for _ in 0..8 {
    variable = copy @scope[@rng.below(@scope.size)].0
    position = @scope.find_last_where(entry => entry.0 == variable) else panic("it's in scope")

    // Recursion is kept fairly rare, since so much of it is a loop or never ends.
    if @unfinished.has(position) and @rng.chance(0.99) { continue }
    var found = copy @scope[position].1
    var parameters = List<Kind>()
    while found != kind and found is :function(parameter, result) {
      parameters.push(parameter)
      found = result
    }

    if found != kind or (depth <= 0 and not parameters.is_empty()) { continue }
    if parameters.is_empty() { return name(variable) }
    return :apply(name(variable), parameters.map(parameter => @expr(parameter, depth)))
  }

  @build(kind, depth)
}

fn Generator.let(edit self, kind: Kind, depth: Int) -> Expr {
  variables = @variables(List.filled_by(@rng.between(1, 3), _ => @kind(1)))
  bindings = @define(variables, depth)
  body = @expr(kind, depth)
  @scope.truncate(@scope.size - variables.size)
  :let(bindings, body)
}

fn Generator.case(edit self, kind: Kind, depth: Int) -> Expr {
  fields = @variables([:number, :list])
  names: List<Str> = [fields[0].0, fields[1].0]
  (body, other) = (@under(fields, kind, depth), @expr(kind, depth))
  match @rng.below(3) {
    0 => case(@expr(:pair, depth), [arm("Pair", names, body)])
    1 => case(@expr(:list, depth), [arm("Cons", names, body)], otherwise: other)
    else => case(@expr(:list, depth), [arm("Cons", names, body), arm("Nil", [], other)])
  }
}

// Makes a value in the way that's particular to its kind.
fn Generator.build(edit self, kind: Kind, depth: Int) -> Expr {
  match kind {
    :number if depth <= 0 => number(if @rng.chance(0.01) { 1 << 61 } else { @rng.between(-9, 30) })
    :number => {
      operator = Operator.all[@rng.below(Operator.all.size)]
      :arithmetic(operator, @expr(:number, depth - 1), @expr(:number, depth - 1))
    }
    :truth if depth <= 0 and @rng.chance(0.5) =>
      construct(if @rng.chance(0.5) { "True" } else { "False" })
    :truth => {
      relation = Relation.all[@rng.below(Relation.all.size)]
      :comparison(relation, @expr(:number, depth - 1), @expr(:number, depth - 1))
    }
    :list if depth <= 0 or @rng.chance(0.2) => {
      list(List.filled_by(@rng.below(3), _ => @expr(:number, depth - 1)))
    }
    :list => cons(@expr(:number, depth), @expr(:list, depth - 1))
    :pair => construct("Pair", [@expr(:number, depth), @expr(:list, depth - 1)])
    :function(first, after_first) => {
      var kinds: List<Kind> = [first], result = after_first
      while result is :function(next, after_next) and @rng.chance(0.7) {
        kinds.push(next)
        result = after_next
      }

      variables = @variables(kinds)
      :lambda(variables.map(variable => variable.0), @under(variables, result, depth))
    }
  }
}
