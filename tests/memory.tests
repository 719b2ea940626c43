// Tests what collections keep, and that endless lists and tail calls run in constant space.

import lazygraph { Fault, Machine, Options, Statistics, Value }
import lazygraph/syntax {
  Expr, Program, apply, arm, bind, call, case, cons, error, if_else, lambda, let, name, number,
  strict_let,
}
import ./helpers { Mode, machine_in }

const length = 20_000
const small_heap = Options { min_headroom_words: 100 }

fn count_down(take at_zero: Expr, take otherwise: Expr) -> Expr {
  if_else(name("n").equals(number(0)), at_zero, otherwise)
}

fn one_less() -> Expr { name("n").minus(number(1)) }

fn library() -> Program {
  var program = Program.new()
  program.function("id", ["x"], name("x"))
  program.value("hidden_id", let([], name("id")))  // The optimizer doesn't look inside a value.

  // The endless list n, n + 1, ..., whose items are evaluated as it's walked.
  following = call("from", [name("first").plus(number(1))])
  program.function("from", ["n"], strict_let("first", name("n"), cons(name("first"), following)))

  later = count_down(name("x"), call("item", [one_less(), name("rest")]))
  program.function("item", ["n", "xs"], case(name("xs"), [arm("Cons", ["x", "rest"], later)]))
  program
}

// Runs a function of `n` that should give back `length`. Its other parameter, `hidden_from`, is
// `from`. The host passes it in, so the optimizer can't fuse away the list that it makes.
fn run(mode: Mode, take body: Expr) -> Statistics {
  var program = library()
  program.function("main", ["n", "hidden_from"], body)
  var machine = machine_in(mode, program, small_heap)
  expect machine.apply(:global("main"), [:number(length), :global("from")]) == :number(length)
  machine.statistics()
}

fn with_list(take body: Expr, source: Str = "hidden_from") -> Expr {
  let([bind("xs", call(source, [number(0)]))], body)
}

// The peak is measured at collections, so it would show nothing if there were none.
fn is_constant_space(statistics: Statistics) -> Bool {
  statistics.collections > 100 and statistics.peak_words < 100
}

test "walking an endless list takes constant space, whoever had its start" {
  set_time_limit(120s)
  walk = call("item", [name("n"), name("xs")])
  body = each(
    walk,
    walk.plus(number(0)),                                           // A frame that's waiting.
    call("id", [walk.plus(number(0))]),                             // A thunk that's running.
    apply(lambda(["zero"], walk.plus(name("zero"))), [number(0)]),  // A function that captured it.
    count_down(name("xs"), walk.plus(number(0))),                   // A branch that wasn't taken.
    if_else(name("n").greater_than(number(0)), walk.plus(number(0)), name("xs")),
  )
  mode = each(Mode.all)
  expect is_constant_space(run(mode, with_list(body)))

  // A list that the optimizer can see isn't built at all.
  seen = run(mode, with_list(body, source: "from"))
  expect if mode is :optimized {
    seen.collections == 0 and seen.peak_words < 100
  } else {
    is_constant_space(seen)
  }
}

test "a slot isn't kept alive by a later variable that reuses it" {
  walk = with_list(call("item", [name("n"), name("xs")]).plus(number(0)))
  unpack = case(name("pair"), [arm("Cons", ["x", "rest"], name("found").plus(name("x")))])
  pair = bind("pair", cons(number(0), number(0)))
  expect is_constant_space(run(each(Mode.all), let([pair], strict_let("found", walk, unpack))))
}

test "a list isn't kept for a function that has no more use for it" {
  next = name("found").plus(number(1))
  var program = library()
  program.function("after", ["xs", "found"], each(next, strict_let("unused", name("xs"), next)))
  walk = call("item", [name("n"), name("xs")])
  program.function("main", ["n", "hidden_from"], with_list(call("after", [name("xs"), walk])))
  var machine = machine_in(each(Mode.all), program, Options { ..small_heap, max_words: 100 })
  expect machine.apply(:global("main"), [:number(length), :global("from")]) == :number(length + 1)
}

test "a list that's used again is kept whole" {
  walk = call("item", [name("n"), name("xs")])
  twice = with_list(walk.plus(walk).divided_by(number(2)), source: each("from", "hidden_from"))
  expect run(each(Mode.all), twice).peak_words > length
}

test "an endless list is let go if a function makes it, and kept if it's a top-level value" {
  set_time_limit(120s)
  var program = library()
  naturals = call("from", [number(0)])
  program.value("nats", naturals)
  program.function("fresh", ["n"], call("item", [name("n"), naturals]))
  program.function("kept", ["n"], call("item", [name("n"), name("nats")]))
  var machine = machine_in(each(Mode.all), program, Options { max_words: 10_000 })
  expect machine.apply(:global("fresh"), [:number(1_000_000)]) == :number(1_000_000)
  expect machine.apply(:global("kept"), [:number(1_000_000)]) fails Fault.out_of_memory
}

test "tail calls take no stack, even through an unknown function or a thunk" {
  arguments: List<Expr> = [one_less(), name("hidden_from")]
  again = call("main", arguments)
  step = each(
    again,
    apply(call("id", [name("main")]), arguments),
    call("id", [name("main")].list() + arguments),
    call("id", [again]),
    call("hidden_id", [again]),
  )
  expect run(each(Mode.all), count_down(number(length), step)).peak_words < 100
}

test "a deep stack survives collections" {
  // Each level holds a thunk across the call, and uses it afterwards.
  one = bind("one", name("n").minus(one_less()))
  deeper = let([one], call("main", [one_less(), name("hidden_from")]).plus(name("one")))
  expect run(each(Mode.all), count_down(number(0), deeper)).peak_words > length
}

test "a deep stack survives collections when each level holds a list" {
  below =
    call("main", [one_less(), name("hidden_from")]).plus(call("item", [number(1), name("xs")]))
  statistics = run(
    each(Mode.all),
    count_down(number(0), strict_let("xs", call("hidden_from", [number(0)]), below)),
  )
  expect statistics.collections > 3 and statistics.peak_words > length
}

test "garbage doesn't count when the stack grows, and collecting it then loses nothing" {
  (garbage, one) = (
    call("item", [number(10), call("hidden_from", [name("n")])]),
    call("item", [number(1), name("xs")]),
  )
  below = call("main", [one_less(), name("hidden_from")]).plus(one)
  var program = library()
  program.function(
    "main",
    ["n", "hidden_from"],
    count_down(number(0), with_list(strict_let("unused", garbage, below))),
  )

  // The heap has room for all of the garbage, so only the stack brings collections after the first.
  var machine = machine_in(each(Mode.all), program, Options {
    max_words: 20 * length,
    min_headroom_words: 200 * length,
  })

  expect machine.apply(:global("main"), [:number(length), :global("from")]) == :number(length)
  expect 1 < machine.statistics().collections < 10
}

test "the host can walk an endless list in constant space, and keep any part of it" {
  var machine = machine_in(each(Mode.all), library(), small_heap)
  other = machine.apply(:global("from"), [:number(-5)])
  var items = machine.apply(:global("from"), [:number(0)])
  for n in 0..length {
    :data("Cons", [first, rest]) = machine.evaluate(items) else panic("not a Cons")
    expect first == :number(n)
    machine.release(items)
    items = rest
  }

  expect is_constant_space(machine.statistics())
  expect machine.apply(:global("item"), [:number(2), other]) == :number(-3)
}

test "a let survives collections that come while it's being built" {
  // The first value refers to the last, so it may be old by the time that it's filled in.
  var program = library(), bindings = [bind("first", cons(number(0), name("last")))].list()
  for position in 0..each(0..60) {
    bindings.push(bind("x{position}", cons(name("n"), name("first"))))
  }

  bindings.push(bind("last", call("from", [number(1)])))
  walk = call("item", [name("n"), name("first")])
  garbage = call("item", [number(100), call("id", [call("from", [name("n")])])])
  program.function("main", ["n"], strict_let("unused", garbage, let(bindings, walk.plus(walk))))
  var machine = Machine.new(program, Options {
    headroom_percent: 400,
    min_headroom_words: 0,
    is_optimized: false,
  })

  for n in 0..40 {
    expect machine.apply(:global("main"), [:number(n)]) == :number(2 * n)
  }
}
