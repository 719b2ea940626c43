// Programs that each lean on a different part of the machine. Each takes a size and gives a number.

import lazygraph/syntax {
  Expr, Program, apply, arm, bind, call, case, cons, construct, if_else, lambda, let, list, name,
  number, strict_let,
}

pub fn workloads() -> Program {
  var program = Program.new()
  add_list_functions(edit program)
  add_queens(edit program)
  add_tree(edit program)
  (n, total, zero, one) = (name("n"), name("total"), number(0), number(1))

  // Calls and returns.
  earlier = call("fibonacci", [n.minus(one)]).plus(call("fibonacci", [n.minus(number(2))]))
  program.function("fibonacci", ["n"], if_else(n.less_than(number(2)), n, earlier))

  // Tail calls.
  again = strict_let("total", total.plus(n), call("add_down", [n.minus(one), total]))
  program.function("add_down", ["n", "total"], if_else(n.equals(zero), total, again))
  program.function("loop", ["n"], call("add_down", [n, zero]))

  // Thunks that die young, and a partial function.
  program.function("scale", ["factor", "n"], name("factor").times(n))
  odd = call("filter", [lambda(["n"], n.remainder(number(2)).equals(one)), call("from", [zero])])
  tripled = call("map", [call("scale", [number(3)]), odd])
  program.function("stream", ["n"], call("sum", [zero, call("first", [n, tripled])]))

  // A long pipeline of filters.
  (x, rest) = (name("x"), name("rest"))
  survivors = call("filter", [lambda(["n"], n.remainder(x).differs_from(zero)), rest])
  program.function("sieve", ["xs"], on_list("xs", list([]), cons(x, call("sieve", [survivors]))))
  primes = call("sieve", [call("from", [number(2)])])
  program.function("primes", ["n"], call("sum", [zero, call("first", [n, primes])]))

  // A chain of n thunks, which is then evaluated n frames deep.
  deferred = call("add_later", [n.minus(one), total.plus(n)])
  program.function("add_later", ["n", "total"], if_else(n.equals(zero), total, deferred))
  program.function("chain", ["n"], call("add_later", [n, zero]))
  program
}

// Takes a list apart, into `x` and `rest`.
fn on_list(variable: Str, take if_empty: Expr, take otherwise: Expr) -> Expr {
  case(name(variable), [arm("Nil", [], if_empty), arm("Cons", ["x", "rest"], otherwise)])
}

fn add_list_functions(edit program: Program) {
  (f, n, x, rest, nil) = (name("f"), name("n"), name("x"), name("rest"), list([]))
  program.function("from", ["n"], strict_let("n", n, cons(n, call("from", [n.plus(number(1))]))))
  program.function(
    "map",
    ["f", "xs"],
    on_list("xs", nil, cons(apply(f, [x]), call("map", [f, rest]))),
  )

  others = call("filter", [f, rest])
  program.function(
    "filter",
    ["f", "xs"],
    on_list("xs", nil, if_else(apply(f, [x]), cons(x, others), others)),
  )

  more = on_list("xs", nil, cons(x, call("first", [n.minus(number(1)), rest])))
  program.function("first", ["n", "xs"], if_else(n.equals(number(0)), nil, more))

  program.function(
    "sum",
    ["n", "xs"],
    on_list("xs", n, strict_let("n", n.plus(x), call("sum", [n, rest]))),
  )
}

// Counts the ways to place n queens. `xs` has the columns of those that are placed.
fn add_queens(edit program: Program) {
  (n, x, xs, column, gap) = (name("n"), name("x"), name("xs"), name("column"), name("gap"))
  (zero, one, no) = (number(0), number(1), construct("False"))
  var safe = call("is_safe", [column, gap.plus(one), name("rest")])
  for attacked in [x, x.plus(gap), x.minus(gap)] {
    safe = if_else(column.equals(attacked), no, safe)
  }

  program.function("is_safe", ["column", "gap", "xs"], on_list("xs", construct("True"), safe))

  deeper = call("place", [n, name("left").minus(one), cons(column, xs)])
  ways = lambda(["column"], if_else(call("is_safe", [column, one, xs]), deeper, zero))
  all = call("sum", [zero, call("map", [ways, call("first", [n, call("from", [one])])])])
  program.function("place", ["n", "left", "xs"], if_else(name("left").equals(zero), one, all))
  program.function("queens", ["n"], call("place", [n, n, list([])]))
}

// Counts the leaves of a tree of depth n twice, so that all of it has to be kept.
fn add_tree(edit program: Program) {
  program.constructor("Branch", 2)
  n = name("n")
  child = call("grow", [n.minus(number(1))])
  program.function(
    "grow",
    ["n"],
    if_else(n.equals(number(0)), list([]), construct("Branch", [child, child])),
  )

  both = call("leaves", [name("left")]).plus(call("leaves", [name("right")]))
  program.function(
    "leaves",
    ["t"],
    case(name("t"), [arm("Branch", ["left", "right"], both)], number(1)),
  )

  count = call("leaves", [name("t")])
  program.function("tree", ["n"], let([bind("t", call("grow", [n]))], count.plus(count)))
}
