// The optimizer's budgets change no answer, so these tests look at the code that it writes.

import random
import ../syntax {
  Arm, Expr, Program, apply, arm, bind, call, case, cons, if_else, lambda, let, list, name, number,
  strict_let,
}
import ../tests/generate { random_program }
import ../tests/pipelines { random_pipelines }
import ./compile
import ./resolve { Resolved }

const most_routines = 4000

// Optimizes every routine, and the variants that those lead to. Returns the size of each.
fn optimized_sizes(program: Program) -> List<Int> {
  Resolved { constructors, definitions, .. } = resolve.resolve(program)
  var code = compile.compile(definitions, constructors, limits_calls: false)
  var optimizer = Optimizer.new(code), sizes = List<Int>()
  while sizes.size < min(code.routines.size, most_routines) {
    before = code.instructions.size
    optimizer.prepare(edit code, sizes.size)
    sizes.push(code.instructions.size - before)
  }

  sizes
}

// This is about four times the budget, since each path that's under way still has to be finished.
const most_instructions = 500

// Defines f0 as `first`, and each later function in terms of the name of the one before it.
fn tower(height: Size, take first: Expr, next: fn(Str) -> Expr) -> Program {
  var program = Program.new()
  program.function("f0", ["x"], first)
  for level in 1..height { program.function("f{level}", ["x"], next("f{level - 1}")) }
  program
}

type Choice = comparison | case | fallback

// Thirty choices in a row. None of their answers settles a choice that's made on it later.
fn choices(kind: Choice) -> Expr {
  var body = name("x")
  for at in 0..30 {
    body = match kind {
      :comparison => if_else(name("x").equals(number(at)), number(at), body)
      :case => case(name("x"), [arm("Cons", ["head", "x"], body)], otherwise: name("x"))
      :fallback => name("x").plus(number(at)).or_else(body)
    }
  }

  body
}

test "once the budget is spent, a callee's choices don't multiply its caller's code" {
  // Writing each caller again for each of its callee's branches would take 100,000 instructions.
  body = choices(each(Choice.all))
  program = tower(3, body, below => strict_let("x", call(below, [name("x")]), body))
  expect optimized_sizes(program).all(size => size <= most_instructions)
}

test "calls or thunks that double at each level don't multiply the optimized code" {
  x = name("x")
  is_delayed = each(false, true)
  program = tower(12, x.times(x), below => {
    if is_delayed {
      let(
        [bind("y", call(below, [x])), bind("z", call(below, [name("y")]))],
        name("z").plus(name("y")),
      )
    } else {
      call(below, [x]).plus(call(below, [x]))
    }
  })

  expect optimized_sizes(program).all(size => size <= most_instructions)
}

// Adds up ten thunks, each of which does the same until the levels run out.
fn nested_thunks(levels: Size) -> Expr {
  if levels == 0 { return name("x").times(name("x")) }
  var total = number(0)
  for at in 0..10 { total = total.plus(name("t{at}")) }
  let(List.filled_by(10, at => bind("t{at}", nested_thunks(levels - 1))), total)
}

test "thunks inside thunks, with no call between them, don't multiply the optimized code" {
  var program = Program.new()
  program.function("main", ["x"], nested_thunks(levels: 3))
  expect optimized_sizes(program).all(size => size <= most_instructions)
}

// Does some arithmetic on `x`, in two instructions for each term.
fn long_sum(terms: Size) -> Expr {
  var total = name("x")
  for at in 0..terms { total = total.plus(name("x").times(number(at))) }
  total
}

const constructor_count = 60

// These programs use up the budget of 600 foreseen instructions. Each of those may have to load two
// constants as well, and there may be 200 objects to build.
const most_with_wide_choices = 2000

fn with_constructors(take program: Program) -> Program {
  for at in 0..constructor_count { program.constructor("C{at}", 0) }
  program
}

fn arms(count: Size, body: Expr) -> List<Arm> {
  List.filled_by(count, at => arm("C{at}", [], copy body))
}

test "the arms that are set aside before the budget is spent don't multiply the optimized code" {
  var program = tower(100, number(0), below => {
    case(name("x"), arms(constructor_count, number(1)), otherwise: call(below, [name("x")]))
  })

  program.function("main", ["x"], strict_let("x", call("f99", [name("x")]), long_sum(50)))
  expect (optimized_sizes(with_constructors(program)).max() else 0) <= most_with_wide_choices
}

// Puts a call, a choice, some arithmetic or some objects in front of the rest of a function.
fn with_random_step(edit rng: random.Rng, below: Str, take rest: Expr) -> Expr {
  x = name("x")
  match rng.below(8) {
    0 | 1 => strict_let("x", call(below, [x]), rest)
    2 => let([bind("y", call(below, [x]))], strict_let("x", name("y"), rest))
    3 => if_else(name("unknown").equals(number(0)), rest, x)
    4 => if_else(name("unknown").equals(number(0)), x, rest)
    5 => case(name("unknown"), arms(rng.below(constructor_count), x), otherwise: rest)
    6 => strict_let("x", long_sum(rng.below(30)), rest)
    else => strict_let("x", list(List.filled(rng.below(20), x.plus(x))), rest)
  }
}

test "no mix of calls, choices and objects multiplies the optimized code" (seed: u64) {
  set_time_limit(120s)
  var rng = random.new(seed)
  var program = tower(12, name("x"), below => {
    var body = if rng.chance(0.5) { call(below, [name("x")]) } else { name("x") }
    for _ in 0..rng.between(1, 6) { body = with_random_step(edit rng, below, body) }
    body
  })

  program.value("unknown", number(0))
  expect (optimized_sizes(with_constructors(program)).max() else 0) <= most_with_wide_choices
}

// Returns the size of the largest routine for a sum of thirty terms.
fn largest_for_sum(term: fn(Expr) -> Expr) -> Int {
  var program = Program.new(), total = name("x")
  for at in 0..30 { total = total.plus(term(number(at))) }
  program.function("main", ["x"], total)
  optimized_sizes(program).max() else 0
}

test "fallbacks in a row, each of which doubles the paths, take no more than conditions do" {
  x = name("x")
  expect largest_for_sum(n => x.plus(n).or_else(n))
    <= largest_for_sum(n => if_else(x.equals(n), x.plus(n), n))
}

test "the optimized routines of random programs stay small" {
  set_time_limit(120s)
  for seed in 0..100 {
    expect optimized_sizes(random_program(u64(seed))).all(size => size <= most_instructions)
    expect optimized_sizes(random_pipelines(u64(seed))).all(size => size <= most_instructions)
  }
}

test "a program that could have endless variants gets a limited number" {
  // Each call wraps its function in one of three others.
  (f, x) = (name("f"), name("x"))
  var program = Program.new(), body = apply(f, [x])
  for kind in 0..3 {
    wrapped = lambda(["y"], apply(f, [name("y").plus(number(kind))]))
    body = if_else(x.equals(number(kind)), call("wrap", [wrapped, x.times(x)]), body)
  }

  program.function("wrap", ["f", "x"], body)
  expect 256 < optimized_sizes(program).size < most_routines
}

// Each pass of this loop chooses one of the ways to fill in its next arguments.
fn shuffling_loop(width: Size, ways: [List<Expr>]) -> Program {
  var program = Program.new(), body = list(List.filled_by(width, at => name("x{at}")))
  for choice, way in ways {
    again = call("loop", [name("n").times(name("n"))].list() + way)
    body = if_else(name("n").equals(number(choice)), again, body)
  }

  program.value("loop", :lambda(["n"] + List.filled_by(width, at => "x{at}"), body))
  program
}

test "a loop that keeps a window of recent values gets a limited number of variants" {
  older = List.filled_by(18, at => name("x{at + 1}"))
  ways = [number(0), name("x0")].map(newest => [name("x0"), newest].list() + older)
  expect 256 < optimized_sizes(shuffling_loop(20, ways)).size < most_routines
}

// Mostly moves each parameter along, and now and then repeats, replaces or wraps one.
fn random_way(edit rng: random.Rng, width: Size) -> List<Expr> {
  shift = rng.between(1, 3)
  List.filled_by(width, at => {
    moved = name("x{(at + shift) % width}")
    match rng.below(30) {
      0 | 1 => number(0)
      2 | 3 => name("x{rng.below(width)}")
      4 => moved.plus(number(1))
      5 => lambda(["y"], moved)
      6 => cons(moved, moved)
      else => moved
    }
  })
}

test "any loop gets a limited number of variants, whatever it does with its parameters" (
  seed: u64,
) {
  set_time_limit(120s)
  var rng = random.new(seed)
  width = rng.between(8, 24)
  ways = List.filled_by(3, _ => random_way(edit rng, width))
  expect optimized_sizes(shuffling_loop(width, ways)).size < most_routines
}
