// Small functions that both the tests and the scripts in test/ run. Scripts can't import a .tests
// file, so these aren't in helpers.tests.

import lazygraph { Machine, Value }
import lazygraph/syntax {
  Expr, Program, call, cons, error, if_else, list, name, number, strict_let,
}
import ../bench/lists { on_list }

fn if_n_is_zero(take at_zero: Expr, take otherwise: Expr) -> Expr {
  if_else(name("n").equals(number(0)), at_zero, otherwise)
}

fn one_less() -> Expr { name("n").minus(number(1)) }

// `count n` makes n + 1 calls, each inside the last, and gives n.
pub fn add_count(edit program: Program) {
  deeper = number(1).plus(call("count", [one_less()]))
  program.function("count", ["n"], if_n_is_zero(number(0), deeper))
}

// `sink n` makes the same calls as `count n`, but the deepest fails with the error "bottom".
pub fn add_sink(edit program: Program) {
  deeper = number(1).plus(call("sink", [one_less()]))
  program.function("sink", ["n"], if_n_is_zero(error("bottom"), deeper))
}

// `spin n` makes n + 1 tail calls, and gives 0.
pub fn add_spin(edit program: Program) {
  program.function("spin", ["n"], if_n_is_zero(number(0), call("spin", [one_less()])))
}

// `chain n x` makes n + 1 tail calls, and then needs a chain of n thunks, the deepest of which
// needs x. It gives x + n.
pub fn add_chain(edit program: Program) {
  linked = call("chain", [one_less(), name("x").plus(number(1))])
  program.function("chain", ["n", "x"], if_n_is_zero(name("x"), linked))
}

// `build n xs` puts n cells, of two words each, in front of xs.
pub fn add_build(edit program: Program) {
  longer = call("build", [one_less(), cons(name("n"), name("xs"))])
  program.function("build", ["n", "xs"], if_n_is_zero(name("xs"), longer))
}

// `totals t xs` is the list of the running totals of xs, starting from t.
pub fn add_totals(edit program: Program) {
  onward = cons(name("u"), call("totals", [name("u"), name("rest")]))
  added = strict_let("u", name("t").plus(name("x")), onward)
  program.function("totals", ["t", "xs"], on_list("xs", list([]), added))
}

// Supplies an input with an item and a new input, which it returns.
pub fn feed(edit machine: Machine, input: Value, item: Int) -> Value {
  rest = machine.input()
  cell = machine.construct("Cons", [:number(item), rest])
  machine.supply(input, cell)
  machine.release(cell)
  machine.release(input)
  rest
}
