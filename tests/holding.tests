// A full call may evaluate some arguments before its function starts. These tests check that it
// holds no more meanwhile than the function would, if it were given them one at a time.

import lazygraph { Fault, Options }
import random
import lazygraph/syntax {
  Expr, Program, apply, bind, call, case, cons, if_else, lambda, let, name, number, strict_let,
}
import ../bench/lists { add_list_functions }
import ./helpers { Mode, machine_in }

const length = 500

// `scope` has the variables that may lead to the list.
fn any_value(edit rng: random.Rng, scope: [Text], depth: Int) -> Expr {
  variable = name(scope[rng.below(scope.size)])
  match rng.below(5) {
    0 | 1 => variable
    2 => cons(number(0), variable)
    3 => lambda(["ignored"], variable)
    else => any_number(edit rng, scope, depth)
  }
}

fn any_number(edit rng: random.Rng, scope: [Text], depth: Int) -> Expr {
  if depth <= 0 {
    return if rng.chance(0.7) { name("total") } else { number(1) }
  }

  (below, first, second) = (depth - rng.between(1, 2), "first{depth}", "second{depth}")
  match rng.below(7) {
    0 | 1 => any_number(edit rng, scope, below).plus(any_number(edit rng, scope, below))
    2 => {
      value = any_value(edit rng, scope, below)
      strict_let(first, value, any_number(edit rng, scope + [first], below))
    }
    3 => {
      inner = scope + [first, second]
      bindings = [first, second].map(named => bind(named, any_value(edit rng, inner, below)))
      let(bindings, any_number(edit rng, inner, below))
    }
    4 => case(any_value(edit rng, scope, below), [], any_number(edit rng, scope, below))
    5 => {
      is_small = any_number(edit rng, scope, below).at_most(number(1))
      if_else(is_small, any_number(edit rng, scope, below), any_number(edit rng, scope, below))
    }
    else => apply(lambda(["ignored"], any_number(edit rng, scope, below)), [number(0)])
  }
}

// Returns the call's answer or fault, and whether the list was kept while it was added up.
fn run(mode: Mode, take body: Expr, take whole: Expr) -> (Text, Bool) {
  var program = Program.new()
  add_list_functions(edit program)
  program.function("use", ["xs", "total"], body)
  program.function("main", ["source"], let([bind("xs", call("source", [number(0)]))], whole))
  var machine = machine_in(mode, program, Options { min_headroom_words: 50 })
  answer = machine.show(machine.apply(:global("main"), [:global("from")]), 1) catch Fault(fault) {
    "{fault}"
  }

  (answer, machine.statistics().peak_words > length / 2)
}

// Returns whether the function needs the list to be kept.
fn check_holding(seed: u64) -> Bool {
  var rng = random.new(seed)
  body = any_number(edit rng, ["xs"], depth: 4)
  (xs, total) = (name("xs"), call("sum", [call("take", [number(length), name("xs")])]))
  (expected, is_needed) = run(:plain, body, apply(call("use", [xs]), [total]))
  for mode in Mode.all {
    (answer, is_kept) = run(mode, copy body, call("use", [copy xs, copy total]))
    expect answer == expected and (is_needed or not is_kept)
  }

  is_needed
}

test "a full call keeps no list that its function would have let go" (seed: u64) {
  _ = check_holding(seed)
}

test "full calls of many functions keep a list only if the function needs it, as some do" {
  set_time_limit(120s)
  expect 100 < List.filled_by(600, seed => check_holding(u64(seed))).count(needs => needs) < 500
}
