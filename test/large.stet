// Runs the deepest programs that are allowed, and some very wide and long-running ones.

import lazygraph { Machine, Options }
import lazygraph/syntax {
  Expr, Program, apply, arm, bind, call, case, cons, error, if_else, lambda, let, list, name,
  number, strict_let,
}
import ../tests/programs { add_chain }
import ./checks { ensure, timed }

const max_nesting = 2000
const width = 200_000
const steps = 3_000_000

fn library() -> Program {
  var program = Program.new()
  add_chain(edit program)
  (n, zero, one) = (name("n"), number(0), number(1))
  program.function("id", ["x"], name("x"))
  program.function(
    "up_to",
    ["n"],
    if_else(n.equals(zero), list([]), cons(n, call("up_to", [n.minus(one)]))),
  )

  // This isn't a tail call, so it takes a frame for each item.
  more = arm("Cons", ["x", "rest"], call("length", [name("rest")]).plus(one))
  program.function("length", ["xs"], case(name("xs"), [more], otherwise: zero))

  onward = arm("Cons", ["x", "rest"], call("last", [name("x"), name("rest")]))
  program.function("last", ["n", "xs"], case(name("xs"), [onward], otherwise: n))

  // Each level has a fallback. With `rise` they're all tried, and with `settle` just the deepest.
  bottom = error("bottom")
  risen = if_else(n.equals(number(steps)), n, bottom)
  program.function(
    "rise",
    ["n"],
    if_else(n.equals(zero), bottom, call("rise", [n.minus(one)]).or_else(risen)),
  )
  settled = call("settle", [n.minus(one)]).plus(one).or_else(one)
  program.function("settle", ["n"], if_else(n.equals(zero), bottom, settled))

  // These nest data in its first field and in its second by turns, and then measure it.
  (inner, x) = (name("inner"), name("x"))
  wrapped = call("wrap", [n.minus(one), cons(cons(zero, inner), cons(zero, zero))])
  program.function("wrap", ["n", "inner"], if_else(n.equals(zero), inner, wrapped))
  within = case(x, [arm("Cons", ["x", "inner"], call("depth", [inner]).plus(one))])
  program.function(
    "depth",
    ["xs"],
    case(name("xs"), [arm("Cons", ["x", "rest"], within)], otherwise: zero),
  )
  program
}

fn check(title: Str, take expr: Expr, expected: Int, options: Options = Options {}) {
  var program = library()
  program.value("main", expr)
  _ = timed(title, () => {
    var machine = Machine.new(program, options)
    ensure(machine.evaluate(:global("main")) == :number(expected), "{title} didn't give {expected}")
  })
}

// Wraps the number 7 until it's as deep as an expression can be.
fn nest(levels_each: Int, wrap: fn(Expr) -> Expr) -> Expr {
  var expr = number(7)
  for _ in 0..(max_nesting - 1) / levels_each { expr = wrap(expr) }
  expr
}

fn check_deep() {
  (x, zero) = (name("x"), number(0))
  check("nested sums", nest(1, inner => zero.plus(inner)), 7)
  check("nested arguments", nest(1, inner => call("id", [inner])), 7)
  check("nested demanded arguments", nest(1, inner => call("length", [inner])), 0)
  check("nested lets", nest(1, inner => let([bind("x", inner)], x)), 7)
  check("nested strict lets", nest(1, inner => strict_let("x", inner, x)), 7)
  check("nested cases", nest(1, inner => case(zero, [], otherwise: inner)), 7)
  check("nested conditions", nest(1, inner => if_else(zero.equals(zero), inner, zero)), 7)
  check("nested lambdas", nest(2, inner => apply(lambda(["x"], inner), [zero])), 7)
  check("nested first parts", nest(1, inner => inner.or_else(zero)), 7)
  check("nested second parts", nest(1, inner => error("no").or_else(inner)), 7)
  check("nested fallbacks in sums", nest(2, inner => zero.plus(inner.or_else(zero))), 7)
  check("nested lists", nest(2, inner => call("length", [list([inner])])), 1)
}

fn check_far_too_deep() {
  var expr = number(0), program = Program.new()
  for _ in 0..width { expr = expr.plus(number(1)) }
  program.value("main", expr)
  _ = Machine.new(program) catch :nested_too_deeply { return }
  panic("an expression that's far too deep wasn't refused")
}

fn check_wide() {
  numbers = List.filled_by(width, n => number(n))
  check("a long list", call("length", [list(numbers.map(n => n.plus(n)))]), width)

  chain = List.filled_by(width, n => bind("x{n}", name("x{n + 1}").plus(number(1))))
  check("a wide let", let(chain + [bind("x{width}", number(0))], name("x0")), width)

  names = List.filled_by(width, n => "x{n}")
  function = Expr.lambda(names, name("x1").plus(name("x{width - 1}")))
  check(
    "many parameters",
    apply(apply(function, numbers[..width / 2]), numbers[width / 2..]),
    width,
  )
  readings = list(numbers.map(n => number(1).divided_by(n.remainder(number(2))).or_else(number(7))))
  check("many fallbacks", call("last", [number(0), readings]), 1)
  far = strict_let("y", error("no").or_else(name("x7")), name("y").or_else(number(0)))
  check("a fallback in a wide frame", apply(Expr.lambda(names, far), numbers), 7)
  check("many extra arguments", call("id", List.filled(width, name("id")) + [number(7)]), 7)
}

// Times the failures of many values, which have this many different messages among them.
fn time_faults(messages: Int) -> Duration {
  var program = Program.new()
  for n in 0..width { program.value("x{n}", error("{n % messages}")) }
  var machine = Machine.new(program)
  timed("many faults, with {messages.with_noun("message")}", () => {
    for n in 0..2 * width {
      outcome = machine.show(:global("x{n % width}"), max_parts: 1) catch fault { "{fault}" }
      ensure(outcome == "the program failed: {n % messages}", "x{n % width} gave {outcome}")
    }
  })
}

fn check_many_faults() {
  (alike, different) = (time_faults(messages: 1), time_faults(messages: width))
  ensure(different <= alike * 10 + 2s, "each new fault makes the next one slower")
}

fn main() {
  check_deep()
  check_far_too_deep()
  check_wide()
  check_many_faults()
  items = call("up_to", [number(steps)])
  for is_optimized in [true, false] {
    options = Options { is_optimized }
    check("a deep stack", call("length", [copy items]), steps, options)
    check("a deep chain of thunks", call("chain", [number(steps), number(0)]), steps, options)
    check("deep data", call("depth", [call("wrap", [number(steps), number(0)])]), steps, options)
    check(
      "a deep fault",
      call("chain", [number(steps), error("no")]).or_else(number(7)),
      7,
      options,
    )
    check("deep fallbacks that are all tried", call("rise", [number(steps)]), steps, options)
    check("deep fallbacks that aren't", call("settle", [number(steps)]), steps, options)
    check("a long stream", call("last", [number(0), copy items]), 1, Options {
      ..options,
      max_words: 200,
    })
  }
}
