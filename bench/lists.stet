// The list functions that the workloads share.

import lazygraph/syntax {
  Expr, Program, apply, arm, call, case, cons, if_else, list, name, number, strict_let,
}

// Takes a list apart, into `x` and `rest`.
pub fn on_list(variable: Str, take if_empty: Expr, take otherwise: Expr) -> Expr {
  case(name(variable), [arm("Nil", [], if_empty), arm("Cons", ["x", "rest"], otherwise)])
}

pub fn add_list_functions(edit program: Program) {
  (f, n, x, rest, nil) = (name("f"), name("n"), name("x"), name("rest"), list([]))
  program.function("from", ["n"], strict_let("n", n, cons(n, call("from", [n.plus(number(1))]))))
  program.function(
    "map",
    ["f", "xs"],
    on_list("xs", nil, cons(apply(f, [x]), call("map", [f, rest]))),
  )

  others = call("filter", [f, rest])
  program.function(
    "filter",
    ["f", "xs"],
    on_list("xs", nil, if_else(apply(f, [x]), cons(x, others), others)),
  )

  more = on_list("xs", nil, cons(x, call("take", [n.minus(number(1)), rest])))
  program.function("take", ["n", "xs"], if_else(n.at_most(number(0)), nil, more))

  joined = cons(x, call("append", [rest, name("ys")]))
  program.function("append", ["xs", "ys"], on_list("xs", name("ys"), joined))
  add_folds(edit program)
}

fn add_folds(edit program: Program) {
  (f, x, rest, total) = (name("f"), name("x"), name("rest"), name("total"))
  folded = apply(f, [x, call("fold_right", [f, total, rest])])
  program.function("fold_right", ["f", "total", "xs"], on_list("xs", total, folded))

  deferred = call("fold_left", [f, apply(f, [total, x]), rest])
  program.function("fold_left", ["f", "total", "xs"], on_list("xs", total, deferred))

  onward = strict_let("total", apply(f, [total, x]), call("fold_strictly", [f, total, rest]))
  program.function("fold_strictly", ["f", "total", "xs"], on_list("xs", total, onward))

  program.function("add", ["a", "b"], name("a").plus(name("b")))
  program.function("sum", ["xs"], call("fold_strictly", [name("add"), number(0), name("xs")]))
}
