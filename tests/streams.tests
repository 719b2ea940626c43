// Walks random pipelines over endless lists. Some stages are hidden from the optimizer, so each
// pipeline is a different mix of fused loops and real lists.

import lazygraph { Options, Statistics, Value }
import random
import lazygraph/syntax { Expr, Program, apply, bind, call, cons, lambda, let, list, name, number }
import ../bench/lists { add_list_functions, on_list }
import ./helpers { Mode, machine_in }

const length = 1500

fn library() -> Program {
  var program = Program.new()
  add_list_functions(edit program)
  (f, x, rest, nil) = (name("f"), name("x"), name("rest"), list([]))
  program.function("id", ["x"], x)
  program.function("tail", ["xs"], on_list("xs", nil, rest))
  program.function("repeat", ["x"], let([bind("xs", cons(x, name("xs")))], name("xs")))
  program.function("twice", ["xs"], on_list("xs", nil, cons(x, cons(x, call("twice", [rest])))))
  program.function("weave", ["xs", "ys"], on_list("xs", nil, cons(x, call("weave", [
    name("ys"),
    rest,
  ]))))
  zipped = cons(name("y").plus(x), call("zip", [name("more"), rest]))
  inner = let([bind("y", x), bind("more", rest)], on_list("ys", nil, zipped))
  program.function("zip", ["xs", "ys"], on_list("xs", nil, inner))
  onward = lambda(["xs"], on_list("xs", nil, cons(apply(f, [x]), call("go", [rest]))))
  program.function("local_map", ["f", "ys"], let([bind("go", onward)], call("go", [name("ys")])))
  program
}

// No stage needs more than a few items at a time. `hide` is the host's `id`.
fn stream(edit rng: random.Rng, depth: Int) -> Expr {
  if depth == 0 {
    return call(if rng.chance(0.8) { "from" } else { "repeat" }, [number(1)])
  }

  inner = stream(edit rng, depth - 1)
  match rng.below(10) {
    0 => call("map", [call("add", [name("n")]), inner])
    1 => call("local_map", [lambda(["x"], name("x").remainder(number(7))), inner])
    2 => {
      // Every other item is 0 or more, so the filter never runs dry.
      is_kept = lambda(["x"], name("x").at_least(number(0)))
      call("filter", [is_kept, call("weave", [call("repeat", [number(-1)]), inner])])
    }
    3 => call("append", [call("take", [number(rng.below(length)), stream(edit rng, 0)]), inner])
    4 => call("zip", [inner, stream(edit rng, depth - 1)])
    5 => let([bind("xs", inner)], call("zip", [name("xs"), call("tail", [name("xs")])]))
    6 => call("twice", [inner])
    7 => call("fold_right", [lambda(["x", "rest"], cons(name("x"), name("rest"))), list([]), inner])
    else => call("hide", [inner])
  }
}

fn walk(mode: Mode, seed: u64) -> (Value, Statistics) {
  var program = library(), rng = random.new(seed)
  items = call("take", [name("n"), stream(edit rng, depth: 4)])
  program.function("main", ["n", "hide"], call("sum", [items]))
  var machine = machine_in(mode, program, Options { min_headroom_words: 100 })
  (machine.apply(:global("main"), [:number(length), :global("id")]), machine.statistics())
}

// Keeping even one word for each item would pass this.
const max_peak_words = 400

// Returns whether the optimized pipeline still built a list.
fn check_stream(seed: u64) -> Bool {
  (total, plain) = walk(:plain, seed)
  expect plain.collections > 10 and plain.peak_words < max_peak_words
  (large_total, large) = walk(:too_large, seed)
  expect large_total == total and large.collections > 10 and large.peak_words < max_peak_words
  (optimized_total, optimized) = walk(:optimized, seed)
  expect optimized_total == total and optimized.peak_words < max_peak_words
  optimized.collections > 10
}

test "any pipeline over an endless list is walked in constant space" (seed: u64) {
  set_time_limit(120s)
  _ = check_stream(seed)
}

test "many endless pipelines take constant space, though most build real lists when optimized" {
  set_time_limit(120s)
  expect List.filled_by(40, seed => check_stream(u64(seed))).count(is_built => is_built) > 20
}
