// Runs slices and inputs at full size, and checks that their time doesn't grow with depth or width.

import lazygraph { Fault, Machine, NeedsInput, Options, Progress, Value }
import lazygraph/syntax {
  Expr, Program, bind, call, cons, if_else, let, list, name, number, strict_let,
}
import ../bench/lists { add_list_functions, on_list }
import ../tests/programs { add_chain, add_count, add_spin, add_totals, feed }
import ./checks { ensure, in_good_time, timed }

const depth = 3_000_000
const million = 1_000_000

fn library() -> Program {
  var program = Program.new()
  add_list_functions(edit program)
  add_count(edit program)
  add_spin(edit program)
  add_chain(edit program)
  add_totals(edit program)

  (n, x, zero, one) = (name("n"), name("x"), number(0), number(1))
  rest = strict_let("u", name("t").plus(x), call("total", [name("u"), name("rest")]))
  program.function("total", ["t", "xs"], on_list("xs", name("t"), rest))

  rate = name("t").plus(number(100).divided_by(x)).or_else(name("t"))
  rated = strict_let("u", rate, cons(name("u"), call("rates", [name("u"), name("rest")])))
  program.function("rates", ["t", "xs"], on_list("xs", list([]), rated))

  // This goes wrong n calls deep, and then again in each second part but the last.
  again = n.divided_by(n.divided_by(number(depth)))
  program.function(
    "rise",
    ["n"],
    if_else(n.equals(zero), again, call("rise", [n.minus(one)]).or_else(again)),
  )
  program
}

fn feed_totals(options: Options) {
  var machine = Machine.new(library(), Options { ..options, max_words: 10_000 })
  var input = machine.input(), total = Value.number(0)
  var totals = machine.delay(:global("totals"), [:number(0), input])
  for n in 1..=million {
    ensure(machine.run_slice(totals, budget: 100) == :waiting(input), "it isn't waiting")
    input = feed(edit machine, input, n)
    :finished(:data("Cons", [head, tail])) = machine.run_slice(totals, 100) else panic("not a Cons")
    total = head
    machine.release(replace(edit totals, tail))
  }

  ensure(total == :number(500_000_500_000), "the last total is wrong")
}

// Every 500th reading is 0, and the others each add 20.
fn feed_rates(options: Options) {
  var machine = Machine.new(library(), Options { ..options, max_words: 10_000 })
  var input = machine.input()
  var rates = machine.delay(:global("rates"), [:number(0), input])
  for n in 1..=million {
    input = feed(edit machine, input, if n % 500 == 0 { 0 } else { 5 })
    :finished(:data("Cons", [head, tail])) = machine.run_slice(rates, 100) else panic("not a Cons")
    ensure(head == :number(20 * (n - n / 500)), "a total is wrong")
    machine.release(replace(edit rates, tail))
  }
}

// Returns the time that it takes for a fault at each level of deep work to find its fallback.
fn rise_in_slices(options: Options, budget: Int) -> Duration {
  var machine = Machine.new(library(), options)
  value = machine.delay(:global("rise"), [:number(depth)])
  timed("deep fallbacks, in slices of {budget}", () => {
    while machine.run_slice(value, budget) is :paused {}
    ensure(machine.evaluate(value) == :number(depth), "the last fallback wasn't reached")
  })
}

// Returns whether every slice was paused, or else false for `out_of_memory`.
fn pause_a_thousand(options: Options, gives_up: Bool) -> Bool {
  var machine = Machine.new(library(), Options { ..options, max_words: 500_000 })
  {
    for _ in 0..1000 {
      value = machine.delay(:global("count"), [:number(million)])
      ensure(machine.run_slice(value, budget: 10_000) == :paused, "it isn't paused")
      if gives_up { machine.release(value) }
    }
  } catch Fault.out_of_memory {
    return false
  }

  true
}

fn cut_off_a_thousand(options: Options) {
  var machine = Machine.new(library(), Options { ..options, max_calls: 10_000, max_words: 500_000 })
  for _ in 0..1000 {
    _ = machine.apply(:global("count"), [:number(million)]) catch Fault.too_many_calls { continue }
    panic("it wasn't cut off")
  }
}

// Returns the best time of three, since the machine may be busy.
fn count_in_turns(options: Options, budget: Int) -> Duration {
  times = List.filled_by(3, _ => timed("two deep counts, in slices of {budget}", () => {
    var machine = Machine.new(library(), options)
    values = List.filled_by(2, _ => machine.delay(:global("count"), [:number(depth)]))
    for slice in 0..=depth / budget {
      expected: Progress = if slice < depth / budget { :paused } else { :finished(:number(depth)) }
      for value in values {
        ensure(machine.run_slice(value, budget) == expected, "a slice is wrong")
      }

      ensure(
        machine.statistics().calls == 2 * min((slice + 1) * budget, depth + 1),
        "calls are lost",
      )
    }
  }))

  times.min() else panic("there are three")
}

// Feeds a list to a sum that waits beneath a chain of this many thunks. Returns the time that
// takes.
fn feed_beneath(options: Options, thunks: Int) -> Duration {
  var machine = Machine.new(library(), options), input = machine.input()
  value = machine.delay(:global("chain"), [:number(thunks), machine.delay(:global("sum"), [input])])
  ensure(machine.run_slice(value, budget: 2 * depth) == :waiting(input), "it isn't waiting")
  elapsed = timed("feeding a sum beneath {thunks} thunks", () => {
    for _ in 0..200_000 {
      input = feed(edit machine, input, 1)
      _ = machine.show(value, max_parts: 1) catch NeedsInput(_) { continue }
      panic("it didn't need an input")
    }
  })

  machine.supply(input, machine.construct("Nil", []))
  ensure(machine.evaluate(value) == :number(thunks + 200_000), "the sum is wrong")
  elapsed
}

// Each value waits for an input of its own, which is then supplied with the next value.
fn wait_side_by_side(options: Options) {
  var machine = Machine.new(library(), options)
  inputs = List.filled_by(million, _ => machine.input())
  values = inputs.map(input => machine.delay(:global("add"), [input, :number(1)]))
  for at, value in values {
    ensure(machine.run_slice(value, budget: 1) == :waiting(inputs[at]), "it isn't waiting")
  }

  for at, input in inputs { machine.supply(input, values.get(at + 1) else :number(0)) }
  for value in values[1..] { machine.release(value) }
  ensure(machine.evaluate(values[0]) == :number(million), "the sum is wrong")
}

// Each input is supplied with the next, while the first is being waited for.
fn forward_inputs(options: Options) {
  var machine = Machine.new(library(), options)
  inputs = List.filled_by(million, _ => machine.input())
  for at in 1..million {
    machine.supply(inputs[at - 1], inputs[at])
    ensure(machine.run_slice(inputs[0], budget: 0) == :waiting(inputs[at]), "it isn't waiting")
  }

  machine.supply(inputs[million - 1], inputs[0])
  _ = machine.evaluate(inputs[0]) catch Fault.loop { return }
  panic("a ring of inputs isn't a loop")
}

fn with_settings(take body: Expr) -> Expr {
  let(List.filled_by(200_000, n => bind("s{n}", number(n))), body)
}

fn feed_beneath_settings(options: Options) {
  var program = library()
  body = call("total", [name("s0"), name("xs")]).or_else(number(0))
  program.function("job", ["xs"], with_settings(body))
  var machine = Machine.new(program, options), input = machine.input()
  job = machine.delay(:global("job"), [input])
  for _ in 0..million {
    ensure(machine.run_slice(job, budget: 100) == :waiting(input), "it isn't waiting")
    input = feed(edit machine, input, 1)
  }

  machine.supply(input, machine.construct("Nil", []))
  ensure(machine.evaluate(job) == :number(million), "the sum is wrong")
  ensure(machine.statistics().calls == million + 2, "the calls are wrong")
}

fn spin_beneath_settings(options: Options) {
  var program = library()
  program.value("main", with_settings(name("s1").plus(call("spin", [number(10 * million)]))))
  var machine = Machine.new(program, options)
  for _ in 0..100_000 {
    ensure(machine.run_slice(:global("main"), budget: 100) == :paused, "it isn't paused")
  }

  ensure(machine.run_slice(:global("main"), 100) == :finished(:number(1)), "it hasn't finished")
}

fn main() {
  for is_optimized in [true, false] {
    options = Options { is_optimized, allows_slices: true }
    in_good_time("a loop beneath a long let", () => spin_beneath_settings(options))
    in_good_time("feeding a sum beneath a long let", () => feed_beneath_settings(options))
    _ = timed("a million totals", () => feed_totals(options))
    _ = timed("a million rates", () => feed_rates(options))
    _ = timed(
      "giving up",
      () => ensure(pause_a_thousand(options, gives_up: true), "memory ran out"),
    )
    ensure(not pause_a_thousand(options, gives_up: false), "paused work doesn't count")
    _ = timed("cutting off", () => cut_off_a_thousand(Options { is_optimized }))
    (whole, sliced) = (count_in_turns(options, budget: 2 * depth), count_in_turns(options, 1000))
    ensure(sliced <= whole * 10, "deep work is too slow in slices")
    (shallow, deep) = (feed_beneath(options, thunks: 100), feed_beneath(options, thunks: depth))
    ensure(deep <= shallow * 10 + 2s, "resuming takes longer beneath more thunks")
    (at_once, paused) = (rise_in_slices(options, budget: 2 * depth), rise_in_slices(options, 1000))
    ensure(paused <= at_once * 10 + 2s, "paused fallbacks are too slow to find")
    _ = timed("a million waiting values", () => wait_side_by_side(options))
    _ = timed("a million forwarded inputs", () => forward_inputs(options))
  }
}
