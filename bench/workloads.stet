// Programs that each lean on a different part of the machine. Each takes a size and gives a number.

import lazygraph { Machine, Value }
import lazygraph/syntax {
  Expr, Program, apply, arm, call, case, cons, construct, if_else, lambda, list, name, number,
  strict_let,
}
import ./lists { add_list_functions, on_list }

pub fn workloads() -> Program {
  var program = Program.new()
  add_list_functions(edit program)
  add_streams(edit program)
  add_queens(edit program)
  add_sorting(edit program)
  add_tree(edit program)
  add_state_monad(edit program)

  n = name("n")
  earlier = call("fibonacci", [n.minus(number(1))]).plus(call("fibonacci", [n.minus(number(2))]))
  program.function("fibonacci", ["n"], if_else(n.less_than(number(2)), n, earlier))
  program
}

// Runs a workload. The one named "host" is driven from outside the machine.
pub fn run(edit machine: Machine, workload: Str, size: Int) -> Value {
  if workload != "host" { return machine.apply(:global(workload), [:number(size)]) }
  var items = machine.apply(:global("squares"), [:number(1)]), total = 0
  for _ in 0..size {
    :data("Cons", [item, rest]) = machine.evaluate(items) else panic("the list is endless")
    :number(digits) =
      machine.apply(:global("modulo"), [:number(1000), item]) else panic("a remainder is a number")
    total += digits
    machine.release(item)
    machine.release(items)
    items = rest
  }

  machine.release(items)
  :number(total)
}

fn one_to_n() -> Expr { call("take", [name("n"), call("from", [number(1)])]) }

fn add_streams(edit program: Program) {
  (n, k, x, zero) = (name("n"), name("k"), name("x"), number(0))
  program.function("scale", ["k", "n"], k.times(n))
  program.function("modulo", ["k", "n"], n.remainder(k))
  program.function("is_off", ["k", "n"], n.remainder(k).differs_from(zero))
  odd = call("filter", [call("is_off", [number(2)]), call("from", [zero])])
  tripled = call("map", [call("scale", [number(3)]), odd])
  program.function("stream", ["n"], call("sum", [call("take", [n, tripled])]))
  program.function("squares", ["n"], call("map", [lambda(["x"], x.times(x)), call("from", [n])]))

  survivors = call("filter", [lambda(["n"], n.remainder(x).differs_from(zero)), name("rest")])
  program.function("sieve", ["xs"], on_list("xs", list([]), cons(x, call("sieve", [survivors]))))
  primes = call("sieve", [call("from", [number(2)])])
  program.function("primes", ["n"], call("sum", [call("take", [n, primes])]))

  // Both of these evaluate n frames deep.
  program.function("left", ["n"], call("fold_left", [name("add"), zero, one_to_n()]))
  program.function("right", ["n"], call("fold_right", [name("add"), zero, one_to_n()]))
}

// Counts the ways to place n queens. `xs` has the columns of those that are placed.
fn add_queens(edit program: Program) {
  (n, x, xs, column, gap) = (name("n"), name("x"), name("xs"), name("column"), name("gap"))
  (one, no) = (number(1), construct("False"))
  var safe = call("is_safe", [column, gap.plus(one), name("rest")])
  for attacked in [x, x.plus(gap), x.minus(gap)] {
    safe = if_else(column.equals(attacked), no, safe)
  }

  program.function("is_safe", ["column", "gap", "xs"], on_list("xs", construct("True"), safe))

  free = call("filter", [lambda(["column"], call("is_safe", [column, one, xs])), one_to_n()])
  ways = lambda(["column"], call("place", [n, name("rows").minus(one), cons(column, xs)]))
  all = call("sum", [call("map", [ways, free])])
  program.function("place", ["n", "rows", "xs"], if_else(name("rows").equals(number(0)), one, all))
  program.function("queens", ["n"], call("place", [n, n, list([])]))
}

fn random_numbers() -> Expr { call("take", [name("n"), call("randoms", [number(42)])]) }

// Sorts n numbers, and gives a checksum that depends on their order.
fn add_sorting(edit program: Program) {
  (x, y, rest, seed) = (name("x"), name("y"), name("rest"), name("seed"))
  next = seed.times(number(48_271)).remainder(number(2_147_483_647))
  program.function("randoms", ["seed"], strict_let("x", next, cons(x, call("randoms", [x]))))

  low = call("sort", [call("filter", [lambda(["y"], y.less_than(x)), rest])])
  high = call("sort", [call("filter", [lambda(["y"], y.at_least(x)), rest])])
  program.function("sort", ["xs"], on_list("xs", list([]), call("append", [low, cons(x, high)])))

  mix = lambda(["y", "x"], y.times(number(31)).plus(x).remainder(number(1_000_000_007)))
  sorted = call("sort", [random_numbers()])
  program.function("quicksort", ["n"], call("fold_strictly", [mix, number(0), sorted]))
}

// Inserts n numbers into a search tree, and adds it up twice, so that all of it has to be kept.
fn add_tree(edit program: Program) {
  program.constructor("Leaf", 0)
  program.constructor("Node", 3)
  (x, key, low, high, leaf) = (name("x"), name("key"), name("low"), name("high"), construct("Leaf"))
  to_low = construct("Node", [call("insert", [low, x]), key, high])
  to_high = construct("Node", [low, key, call("insert", [high, x])])
  placed = if_else(x.less_than(key), to_low, if_else(x.greater_than(key), to_high, name("t")))
  program.function("insert", ["t", "x"], on_tree(construct("Node", [leaf, x, leaf]), placed))

  both = call("add_keys", [low]).plus(key).plus(call("add_keys", [high]))
  program.function("add_keys", ["t"], on_tree(number(0), both))

  built = call("fold_strictly", [name("insert"), leaf, random_numbers()])
  total = call("add_keys", [name("t")])
  program.function("tree", ["n"], strict_let("t", built, total.plus(total)))
}

fn on_tree(take if_leaf: Expr, take otherwise: Expr) -> Expr {
  case(name("t"), [arm("Leaf", [], if_leaf), arm("Node", ["low", "key", "high"], otherwise)])
}

// An action is a function from a state to a Pair of a result and a new state. `bind` and `put` are
// given too few arguments, and `count` and the continuations too many.
fn add_state_monad(edit program: Program) {
  program.constructor("Pair", 2)
  (n, x, state, zero) = (name("n"), name("x"), name("state"), number(0))
  program.function("pure", ["x", "state"], construct("Pair", [x, state]))
  program.function("get", ["state"], construct("Pair", [state, state]))
  program.function("put", ["x", "state"], strict_let("x", x, construct("Pair", [zero, x])))
  continued = arm("Pair", ["x", "state"], call("next", [x, state]))
  program.function("bind", ["action", "next", "state"], case(call("action", [state]), [continued]))

  again = lambda(["ignored"], call("count", [n.minus(number(1))]))
  stored = lambda(["x"], call("bind", [call("put", [x.plus(n)]), again]))
  step = call("bind", [name("get"), stored])
  program.function("count", ["n"], if_else(n.equals(zero), call("pure", [zero]), step))
  finished = arm("Pair", ["x", "state"], state)
  program.function("monad", ["n"], case(call("count", [n, zero]), [finished]))
}
