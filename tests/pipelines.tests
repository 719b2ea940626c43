// Makes random pipelines of list functions. These recurse, share their lists and pass functions on,
// which is what the optimizer rewrites most, and what other random programs seldom do.

import random
import lazygraph/syntax {
  Expr, Program, apply, bind, call, cons, error, if_else, lambda, let, list, name, number,
  strict_let, traced,
}
import ../bench/lists { add_list_functions, on_list }

type Generator {
  rng: random.Rng,
  lists: List<Text> = [],    // The variables in scope that hold lists,
  numbers: List<Text> = [],  // and those that hold numbers.
  label_count: Int = 0,
  can_use_stage: Bool = false,
}

// Its values are numbers and lists, and the later ones may use the earlier.
pub fn random_pipelines(seed: u64) -> Program {
  var generator = Generator { rng: random.new(seed) }, program = Program.new()
  add_list_functions(edit program)
  (f, x, n, rest) = (name("f"), name("x"), name("n"), name("rest"))
  program.function("iterate", ["f", "x"], cons(x, call("iterate", [f, apply(f, [x])])))
  program.function("compose", ["f", "g", "x"], apply(f, [call("g", [x])]))
  program.function("prepend", ["x", "rest"], cons(x, rest))
  program.function("below", ["n", "x"], x.less_than(n))
  onward = lambda(["xs"], on_list("xs", list([]), cons(apply(f, [x]), call("go", [rest]))))
  program.function("local_map", ["f", "ys"], let([bind("go", onward)], call("go", [name("ys")])))
  joined = call("append", [apply(f, [x]), call("flat_map", [f, rest])])
  program.function("flat_map", ["f", "xs"], on_list("xs", list([]), joined))
  zipped = cons(apply(name("g"), [x]), call("zip_with", [f, name("more"), rest]))
  inner = let([bind("g", apply(f, [x])), bind("more", rest)], on_list("ys", list([]), zipped))
  program.function("zip_with", ["f", "xs", "ys"], on_list("xs", list([]), inner))
  program.value("bump", call("add", [number(1)]))
  program.value("stage", call("map", [
    call("compose", [name("bump"), generator.function(depth: 1)]),
  ]))
  generator.can_use_stage = true
  for position in 0..2 {
    program.value("n{position}", generator.number(depth: 4))
    generator.numbers.push("n{position}")
    program.value("xs{position}", generator.list(depth: 5))
    generator.lists.push("xs{position}")
  }

  program
}

fn Generator.fresh(edit self, prefix: Str) -> Text {
  @label_count += 1
  "{prefix}_{@label_count}"
}

fn Generator.watched(edit self, take expr: Expr) -> Expr {
  if @rng.chance(0.003) { return error(@fresh("planted")) }
  if @rng.chance(0.2) { traced(@fresh("t"), expr) } else { expr }
}

fn Generator.list(edit self, depth: Int) -> Expr {
  below = depth - 1
  @watched(match if depth <= 0 { @rng.below(4) } else { @rng.below(15) } {
    0 | 1 if not @lists.is_empty() => name(@lists[@rng.below(@lists.size)])
    0 | 2 => call("take", [number(@rng.below(12)), call("from", [@number(below)])])
    1 | 3 => list(List.filled_by(@rng.below(5), _ => @number(below)))
    4 => call("take", [number(@rng.below(12)), call("iterate", [@function(below), @number(below)])])
    5 | 6 =>
      call(if @rng.chance(0.7) { "map" } else { "local_map" }, [@function(below), @list(below)])
    7 | 8 => call("filter", [@predicate(below), @list(below)])
    9 if @rng.chance(0.3) and @can_use_stage => call("stage", [@list(below)])
    9 => call("append", [@list(below), @list(below)])
    10 => call("zip_with", [name("add"), @list(below), @list(below)])
    11 => call("flat_map", [@of_number((edit inner) => inner.list(below - 1)), @list(below)])
    12 => call("fold_right", [name("prepend"), @list(below), @list(below)])
    else => @sharing(below, (edit inner) => inner.list(below))
  })
}

fn Generator.number(edit self, depth: Int) -> Expr {
  below = depth - 1
  @watched(match if depth <= 0 { @rng.below(3) } else { @rng.below(10) } {
    0 | 1 if not @numbers.is_empty() =>
      name(@numbers[@numbers.size - 1 - @rng.below(min(3, @numbers.size))])
    0..=2 => number(@rng.below(20))
    3 => @number(below).plus(@number(below))
    4 => @number(below).remainder(number(@rng.below(30)))
    5 => if_else(apply(@predicate(below), [@number(below)]), @number(below), @number(below))
    6..=8 => {
      fold = ["fold_left", "fold_right", "fold_strictly"][@rng.below(3)]
      step = @of_number((edit inner) => inner.function(below - 1))
      call(fold, [if @rng.chance(0.5) { name("add") } else { step }, @number(below), @list(below)])
    }
    else => @sharing(below, (edit inner) => inner.number(below))
  })
}

// Names a list and a number, for a body that may use each of them any number of times.
fn Generator.sharing(edit self, depth: Int, body: fn(edit Generator) -> Expr) -> Expr {
  (items, value) = (bind(@fresh("xs"), @list(depth)), bind(@fresh("n"), @number(depth)))
  @lists.push(items.name)
  @numbers.push(value.name)
  inner = body(edit self)
  @lists.pop()
  @numbers.pop()
  if @rng.chance(0.8) {
    let([items, value], inner)
  } else {
    strict_let(value.name, value.value, let([items], inner))
  }
}

fn Generator.of_number(edit self, body: fn(edit Generator) -> Expr) -> Expr {
  parameter = @fresh("x")
  @numbers.push(parameter)
  inner = body(edit self)
  @numbers.pop()
  lambda([parameter], inner)
}

fn Generator.function(edit self, depth: Int) -> Expr {
  @watched(match @rng.below(if depth > 0 { 4 } else { 3 }) {
    0 if @rng.chance(0.3) => name("bump")
    0 => call("add", [@number(depth)])
    1 | 2 => @of_number((edit inner) => inner.number(depth))
    else => call("compose", [@function(depth - 1), @function(depth - 1)])
  })
}

fn Generator.predicate(edit self, depth: Int) -> Expr {
  @watched(match @rng.below(3) {
    0 => call("below", [@number(depth)])
    1 => lambda(["x"], name("x").remainder(number(@rng.between(2, 4))).differs_from(number(0)))
    else => @of_number((edit inner) => inner.number(depth).at_most(inner.number(0)))
  })
}
