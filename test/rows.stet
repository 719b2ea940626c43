// Runs long columns of rows, each of which needs the row before, and checks that their time grows
// in step with the rows.

import lazygraph { Fault, Machine, NeedsInput, Options, Value }
import random
import lazygraph/syntax { Program, call, if_else, name, number, strict_let }

// Each of these takes well under a second, and took minutes when its time was quadratic.
const time_limit = 5s

const row_count = 100_000

fn library() -> Program {
  var program = Program.new()
  (n, before, zero, one) = (name("n"), name("before"), number(0), number(1))
  program.function("spin", ["n"], if_else(n.equals(zero), zero, call("spin", [n.minus(one)])))
  program.function("rate", ["x", "before"], number(100).divided_by(name("x")).or_else(before))
  deeper = one.plus(call("count", [n.minus(one)]))
  program.function("count", ["n"], if_else(n.equals(zero), zero, deeper))
  program.function("next", ["before"], before.plus(one))
  program.function("same", ["x", "before"], before)
  program.function("later", ["x", "before"], strict_let("y", call("spin", [one]), before))
  program
}

fn ensure(holds: Bool, failure: Str) {
  if not holds { panic("{failure}") }
}

fn in_good_time<E>(title: Str, work: fn() fails E) fails E {
  start = Clock.monotonic()
  work()
  elapsed = Clock.monotonic() - start
  Console.print("{title}: {elapsed}")
  ensure(elapsed < time_limit, "{title} took too long")
}

// Returns the first row, and this many after it that pass on the row before.
fn rates(edit machine: Machine, first: Value, count: Size) -> List<Value> {
  var rows: List<Value> = [first]
  for at in 0..count {
    rows.push(machine.delay(:global("rate"), [:number(0), rows[at]]))
  }

  rows
}

fn add_up(options: Options, order: Order, budget: Size) {
  var machine = Machine.new(library(), options), rng = random.new(1)
  input = machine.input()
  var rows: List<Value> = [input]
  for at in 0..row_count { rows.push(machine.delay(:global("next"), [rows[at]])) }
  for at in positions_in(order, edit rng) {
    ensure(machine.run_slice(rows[at], budget) == :waiting(input), "it isn't waiting")
  }

  machine.supply(input, :number(20))
  for at, row in rows {
    ensure(machine.evaluate(row) == :number(20 + at), "a row is wrong")
  }

  ensure(machine.statistics().calls == row_count, "the calls are wrong")
}

fn pass_on_an_input(options: Options) {
  var machine = Machine.new(library(), options)
  input = machine.input()
  rows = rates(edit machine, input, 300_000)
  for row in rows {
    ensure(machine.run_slice(row, 100) == :waiting(input), "it isn't waiting")
  }

  machine.supply(input, :number(20))
  for row in rows {
    ensure(machine.evaluate(row) == :number(20), "a row is wrong")
  }

  ensure(machine.statistics().calls == 300_000, "the calls are wrong")
}

fn pass_on_a_loop(options: Options) {
  var machine = Machine.new(library(), options)
  first = machine.delay(:global("spin"), [:number(20_000_000)])
  rows = rates(edit machine, first, 100_000)
  for row in rows[1..] {
    ensure(machine.run_slice(row, 100) == :paused, "it isn't paused")
  }

  for row in rows {
    ensure(machine.evaluate(row) == :number(0), "a row is wrong")
  }

  ensure(machine.statistics().calls == 20_100_001, "the calls are wrong")
}

// Every row is paused before one slice passes down them all, so each is left pointing to the next.
fn collect_a_chain(options: Options) {
  var machine = Machine.new(library(), options)
  input = machine.input()
  rows = rates(edit machine, input, 300_000)
  for row in rows[1..] {
    ensure(machine.run_slice(row, 0) == :paused, "it isn't paused")
  }

  ensure(machine.run_slice(rows[300_000], 300_000) == :waiting(input), "it isn't waiting")

  // Pausing this much work brings a full collection.
  deep = machine.delay(:global("count"), [:number(100_000_000)])
  collections = machine.statistics().collections
  while machine.statistics().collections == collections { _ = machine.run_slice(deep, 1_000_000) }
  machine.supply(input, :number(20))
  for row in rows {
    ensure(machine.evaluate(row) == :number(20), "a row is wrong")
  }
}

// What the first row is. A loop and a recursion are both still running after every row's turn.
type Start = input | loop | recursion

type Order = forward | backward | shuffled

// How the host gives a row its turn.
type Turn = slice | evaluation | call

data Column {
  start: Start,
  functions: List<Text>,  // The other rows call these in rotation, on 0 and the row before.
  head_start: Size?,      // The budget of a slice that each row has before its turn.
  turn: Turn,
  turn_order: Order,
  read_order: Order,
  is_optimized: Bool,
}

fn pick<T: Copy>(edit rng: random.Rng, choices: [T]) -> T { choices[rng.below(choices.size)] }

fn draw_column(edit rng: random.Rng) -> Column {
  functions: List<Text> = ["rate", "same", "later"]
  Column {
    start: pick(edit rng, Start.all),
    functions: List.filled_by(1 + rng.below(3), _ => pick(edit rng, functions)),
    head_start: if rng.chance(0.5) { rng.below(2) } else { none },
    turn: pick(edit rng, Turn.all),
    turn_order: pick(edit rng, Order.all),
    read_order: pick(edit rng, Order.all),
    is_optimized: rng.chance(0.5),
  }
}

fn positions_in(order: Order, edit rng: random.Rng) -> List<Int> {
  var positions = List.filled_by(row_count, at => at + 1)
  if order is :backward { positions.reverse() }
  if order is :shuffled { rng.shuffle(edit positions) }
  positions
}

const calls_per_turn = 10

fn take_turn(edit machine: Machine, turn: Turn, row: Value) {
  {
    match turn {
      :slice => if machine.run_slice(row, calls_per_turn) is not :finished(_) { return }
      :evaluation => _ = machine.evaluate(row)
      :call => _ = machine.apply(:global("same"), [:number(0), row])
    }
  } catch e {
    if e is NeedsInput(_) | Fault(:too_many_calls) { return }
  }

  panic("a row has ended too soon")
}

fn run_column(column: Column, edit rng: random.Rng) {
  options = Options {
    is_optimized: column.is_optimized,
    allows_slices: true,
    max_calls: calls_per_turn,
  }

  var machine = Machine.new(library(), options)
  length = 2 * calls_per_turn * row_count
  (first, answer) = match column.start {
    :input => (machine.input(), 20)
    :loop => (machine.delay(:global("spin"), [:number(length)]), 0)
    :recursion => (machine.delay(:global("count"), [:number(length)]), length)
  }

  var rows: List<Value> = [first]
  for at in 0..row_count {
    function = column.functions[at % column.functions.size]
    rows.push(machine.delay(:global(function), [:number(0), rows[at]]))
  }

  if column.head_start is some(budget) {
    for at in positions_in(:backward, edit rng) { _ = machine.run_slice(rows[at], budget) }
  }

  for at in positions_in(column.turn_order, edit rng) {
    take_turn(edit machine, column.turn, rows[at])
  }

  if column.start is :input { machine.supply(first, :number(answer)) }
  for at in positions_in(column.read_order, edit rng) {
    progress = machine.run_slice(rows[at], budget: length + 4 * row_count)
    ensure(progress == :finished(:number(answer)), "a row is wrong")
  }
}

fn main() {
  var rng = random.new(1)
  for _ in 0..100 {
    column = draw_column(edit rng)
    in_good_time("{column}", () => run_column(column, edit rng))
  }

  for is_optimized in [true, false] {
    options = Options { is_optimized, allows_slices: true }
    in_good_time("totals, from first to last", () => add_up(options, :forward, budget: 100))
    in_good_time("totals, from last to first", () => add_up(options, :backward, budget: 1_000_000))
    in_good_time("passing on a loop's result", () => pass_on_a_loop(options))
    in_good_time("passing on an input", () => pass_on_an_input(options))
    in_good_time("collecting a chain", () => collect_a_chain(options))
  }
}
