// Tests `or_else`. Fallbacks beneath paused work are in paused_fallbacks.tests.

import lazygraph { Fault, Machine, Options, Statistics, Value }
import lazygraph/syntax {
  Expr, Program, apply, arm, bind, call, case, cons, error, if_else, lambda, let, list, name,
  number, strict_let, traced,
}
import ../bench/lists { add_list_functions, on_list }
import ./helpers { Mode, machine_for, machine_in, with_sink, work_of }

const main = Value.global("main")

fn show(take expr: Expr, take program: Program = with_sink()) -> Text {
  var machine = machine_for(expr, program)
  machine.show(main, max_parts: 99)
}

fn divide(left: Int, right: Int) -> Expr { number(left).divided_by(number(right)) }

fn sink(n: Int) -> Expr { call("sink", [number(n)]) }

test "a fallback's second part isn't evaluated if the first has a value" {
  var machine = machine_for(divide(12, 4).or_else(traced("second", number(0))))
  expect machine.evaluate(main) == :number(3)
  expect machine.take_trace() == []
  expect work_of(machine) == Statistics { thunks_built: 1, thunks_evaluated: 1 }  // That's main.
}

test "a fallback gives its second part if the first goes wrong" {
  var machine = machine_for(traced("first", divide(12, 0)).or_else(traced("second", number(0))))
  expect machine.evaluate(main) == :number(0)
  expect machine.take_trace() == ["first", "second"]
  expect work_of(machine) == Statistics { thunks_built: 1, thunks_evaluated: 1 }
}

test "a fallback covers each kind of fault that a program can cause" {
  first = each(
    error("no"),
    number(4_611_686_018_427_387_903).plus(number(1)),
    case(list([]), [arm("Cons", ["x", "rest"], number(1))]),
    list([]).plus(number(1)),
    apply(number(3), [number(4)]),
  )
  expect show(first.or_else(number(7))) == "7"
}

test "the nearest fallback is tried first, and its second part's fault is the one that counts" {
  both = error("a").or_else(error("b"))
  expect show(both) fails Fault.error("b")
  expect show(both.or_else(number(9))) == "9"
  expect show(error("a").or_else(number(8)).or_else(number(9))) == "8"
  expect show(number(1).plus(divide(1, 0).or_else(number(2)))) == "3"
  expect show(number(1).or_else(number(2)).divided_by(number(0))) fails Fault.division_by_zero
}

test "a fallback doesn't cover a later fault in a field of its value" {
  var machine = machine_for(cons(divide(1, 0), list([])).or_else(list([])))
  :data("Cons", [head, _]) = machine.evaluate(main) else panic("not a Cons")
  expect machine.evaluate(head) fails Fault.division_by_zero
}

test "a fallback doesn't cover a fault in a later call of its value" {
  function = lambda(["x"], number(1).divided_by(name("x"))).or_else(lambda(["x"], number(0)))
  expect show(apply(function, [number(0)])) fails Fault.division_by_zero
  var machine = machine_for(function)
  expect machine.apply(main, [:number(0)]) fails Fault.division_by_zero
}

test "a bad reading doesn't end a running total" {
  var program = Program.new()
  (t, u) = (name("t"), name("u"))
  total = t.plus(number(100).divided_by(name("x"))).or_else(t)
  onward = strict_let("u", total, cons(u, call("rates", [u, name("rest")])))
  program.function("rates", ["t", "xs"], on_list("xs", list([]), onward))
  readings = list([number(5), number(0), number(20)])
  expect show(call("rates", [number(0), readings]), program) == "[20, 20, 25]"
}

test "a fallback covers a deep fault, and the calls that led there are counted" {
  var machine = machine_for(sink(3_000_000).or_else(number(5)), with_sink())
  expect machine.evaluate(main) == :number(5)
  expect machine.statistics().calls == 3_000_001
}

test "a fallback doesn't cover max_calls or max_words" {
  expr = sink(3_000_000).or_else(traced("second", number(5)))
  var hurried = machine_for(expr, with_sink(), Options { max_calls: 100 })
  expect hurried.evaluate(main) fails Fault.too_many_calls
  var cramped = machine_for(expr, with_sink(), Options { max_words: 10_000 })
  expect cramped.evaluate(main) fails Fault.out_of_memory
  expect hurried.take_trace() == [] and cramped.take_trace() == []
}

test "a fallback doesn't cover a limit when a thunk that it has cut off is needed again" {
  var program = with_sink()
  program.value("deep", sink(3_000_000))
  expr = name("deep").or_else(number(5))
  var hurried = machine_for(expr, program, Options { max_calls: 100 })
  var cramped = machine_for(expr, program, Options { max_words: 10_000 })
  for value in [Value.global("deep"), main] {
    expect hurried.evaluate(value) fails Fault.too_many_calls
    expect cramped.evaluate(value) fails Fault.out_of_memory
  }
}

test "the calls in a fallback's first part count toward max_calls" {
  expr = sink(9).or_else(call("count", [number(9)]))
  var enough = machine_for(expr, with_sink(), Options { max_calls: 20 })
  expect enough.evaluate(main) == :number(9)
  var short = machine_for(expr, with_sink(), Options { max_calls: 19 })
  expect short.evaluate(main) fails Fault.too_many_calls
}

test "a loop is reported, wherever the fallback is" {
  (x, seven) = (name("x"), number(7))
  expect show(let([bind("x", x.or_else(seven))], x)) fails Fault.loop
  expect show(let([bind("x", error("no").or_else(x))], x)) fails Fault.loop
  expect show(let([bind("x", x.plus(seven))], x).or_else(seven)) fails Fault.loop
  expect show(let([bind("x", seven.or_else(x))], x)) == "7"
}

test "two values that fall back from each other are a loop, whichever goes first" {
  var program = Program.new()
  program.value("a", name("b").or_else(number(1)))
  program.value("b", name("a").or_else(number(2)))
  var machine = machine_in(each(Mode.all), program)
  for value in each(["a", "b"], ["b", "a"]) {
    expect machine.evaluate(:global(value)) fails Fault.loop
  }
}

test "a thunk that went wrong in a first part keeps its fault, and isn't started again" {
  x = name("x")
  bad = bind("x", traced("x", sink(3)))
  tried = x.plus(x).or_else(x.or_else(traced("last", x)))
  var machine = machine_for(let([bad], tried), with_sink())
  expect machine.evaluate(main) fails Fault.error("bottom")
  expect machine.take_trace() == ["x", "last"] and machine.statistics().calls == 4
}

test "a thunk that finished in a first part keeps its value when that part goes wrong" {
  x = name("x")
  good = bind("x", traced("x", divide(12, 4)))
  var machine = machine_for(let([good], x.plus(error("no")).or_else(x)))
  expect machine.evaluate(main) == :number(3)
  expect machine.take_trace() == ["x"]
}

test "an argument's fault is covered only if it's first needed in the first part" {
  var program = Program.new()
  (x, y) = (name("x"), name("y"))
  program.function("inside", ["x", "y"], y.plus(x.plus(y).or_else(y)))
  program.function("before", ["x", "y"], x.plus(x.or_else(y)))
  expect show(call("inside", [error("no"), number(2)]), program) == "4"
  expect show(call("before", [error("no"), number(2)]), program) fails Fault.error("no")
}

test "a call in either part of a fallback builds no thunk for the call" {
  expr = number(1).plus(sink(0).or_else(call("count", [number(0)])))
  var machine = machine_for(expr, with_sink())
  expect machine.evaluate(main) == :number(1)
  expect work_of(machine) == Statistics { calls: 2, thunks_built: 1, thunks_evaluated: 1 }
}

const tight = Options { max_words: 500, min_headroom_words: 100 }

test "a first part can walk a long list, if the second doesn't need it" {
  var program = Program.new()
  add_list_functions(edit program)
  program.function("safe_sum", ["xs"], call("sum", [name("xs")]).or_else(number(0)).plus(number(1)))
  items = call("take", [number(10_000), call("from", [number(1)])])
  var machine = machine_for(call("safe_sum", [items]), program, tight)
  expect machine.evaluate(main) == :number(50_005_001)
}

test "a second part can be a tail call, so trying again and again doesn't fill memory" {
  var program = with_sink()
  n = name("n")
  tried = if_else(n.equals(number(0)), number(7), name("bad").plus(name("bad")))
  again = tried.or_else(call("retry", [n.minus(number(1))]))
  program.function("retry", ["n"], let([bind("bad", sink(3))], again))
  var machine = machine_for(call("retry", [number(10_000)]), program, tight)
  expect machine.evaluate(main) == :number(7)
}
