// Runs long columns of rows, each of which needs the row before, and checks that their time grows
// in step with the rows.

import lazygraph { Fault, Machine, NeedsInput, Options, Value }
import random
import lazygraph/syntax { Program, call, if_else, name, number, strict_let }
import ../tests/programs { add_count, add_spin }
import ./checks { ensure, in_good_time }

const row_count = 100_000

fn library() -> Program {
  var program = Program.new()
  add_count(edit program)
  add_spin(edit program)
  (n, before, zero, one) = (name("n"), name("before"), number(0), number(1))
  program.function("rate", ["x", "before"], number(100).divided_by(name("x")).or_else(before))
  program.function("next", ["before"], before.plus(one))
  program.function("add", ["x", "before"], before.plus(one))
  program.function("try_add", ["x", "before"], one.plus(before).or_else(zero))
  lower = one.plus(call("beneath", [n.minus(one), name("x")]))
  program.function("beneath", ["n", "x"], if_else(n.equals(zero), name("x"), lower))
  program.function("same", ["x", "before"], before)
  program.function("later", ["x", "before"], strict_let("y", call("spin", [one]), before))
  program
}

// Returns the first row, and this many after it that pass on the row before.
fn rates(edit machine: Machine, first: Value, count: Size) -> List<Value> {
  var rows: List<Value> = [first]
  for at in 0..count {
    rows.push(machine.delay(:global("rate"), [:number(0), rows[at]]))
  }

  rows
}

fn add_up(options: Options, order: Order, budget: Size) {
  var machine = Machine.new(library(), options), rng = random.new(1)
  input = machine.input()
  var rows: List<Value> = [input]
  for at in 0..row_count { rows.push(machine.delay(:global("next"), [rows[at]])) }
  for at in positions_in(order, edit rng) {
    ensure(machine.run_slice(rows[at], budget) == :waiting(input), "it isn't waiting")
  }

  machine.supply(input, :number(20))
  for at, row in rows {
    ensure(machine.evaluate(row) == :number(20 + at), "a row is wrong")
  }

  ensure(machine.statistics().calls == row_count, "the calls are wrong")
}

fn pass_on_an_input(options: Options) {
  var machine = Machine.new(library(), options)
  input = machine.input()
  rows = rates(edit machine, input, 300_000)
  for row in rows {
    ensure(machine.run_slice(row, 100) == :waiting(input), "it isn't waiting")
  }

  machine.supply(input, :number(20))
  for row in rows {
    ensure(machine.evaluate(row) == :number(20), "a row is wrong")
  }

  ensure(machine.statistics().calls == 300_000, "the calls are wrong")
}

fn pass_on_a_loop(options: Options) {
  var machine = Machine.new(library(), options)
  first = machine.delay(:global("spin"), [:number(20_000_000)])
  rows = rates(edit machine, first, 100_000)
  for row in rows[1..] {
    ensure(machine.run_slice(row, 100) == :paused, "it isn't paused")
  }

  for row in rows {
    ensure(machine.evaluate(row) == :number(0), "a row is wrong")
  }

  ensure(machine.statistics().calls == 20_100_001, "the calls are wrong")
}

// Every row is paused before one slice passes down them all, so each is left pointing to the next.
fn collect_a_chain(options: Options) {
  var machine = Machine.new(library(), options)
  input = machine.input()
  rows = rates(edit machine, input, 300_000)
  for row in rows[1..] {
    ensure(machine.run_slice(row, 0) == :paused, "it isn't paused")
  }

  ensure(machine.run_slice(rows[300_000], 300_000) == :waiting(input), "it isn't waiting")

  // Pausing this much work brings a full collection.
  deep = machine.delay(:global("count"), [:number(100_000_000)])
  collections = machine.statistics().collections
  while machine.statistics().collections == collections { _ = machine.run_slice(deep, 1_000_000) }
  machine.supply(input, :number(20))
  for row in rows {
    ensure(machine.evaluate(row) == :number(20), "a row is wrong")
  }
}

// What the first row is. The first two wait, and the others are still running after every turn.
type Start = input | deep_input | loop | recursion

fn Start.waits(self) -> Bool { self is :input | :deep_input }

type Order = forward | backward | shuffled

// How the host gives a row its turn.
type Turn = slice | evaluation | call

data Column {
  start: Start,
  functions: List<Text>,  // The other rows call these in rotation, on 0 and the row before.
  head_start: Size?,      // The budget of a slice that each row has before its turn.
  turn: Turn,
  turn_order: Order,
  read_order: Order,
  is_optimized: Bool,
}

fn pick<T: Copy>(edit rng: random.Rng, choices: [T]) -> T { choices[rng.below(choices.size)] }

fn draw_column(edit rng: random.Rng) -> Column {
  start = pick(edit rng, Start.all)

  // Rows that add make deep work, and taking turns at that is only cheap while it's waiting.
  var functions: List<Text> = ["rate", "same", "later"]
  if start.waits() { functions.extend(["add", "try_add"]) }
  Column {
    start,
    functions: List.filled_by(1 + rng.below(3), _ => pick(edit rng, functions)),
    head_start: if rng.chance(0.5) { rng.below(2) } else { none },
    turn: pick(edit rng, Turn.all),
    turn_order: pick(edit rng, Order.all),
    read_order: pick(edit rng, Order.all),
    is_optimized: rng.chance(0.5),
  }
}

fn positions_in(order: Order, edit rng: random.Rng) -> List<Int> {
  var positions = List.filled_by(row_count, at => at + 1)
  if order is :backward { positions.reverse() }
  if order is :shuffled { rng.shuffle(edit positions) }
  positions
}

// Returns the input that the row is waiting for, or none if it has run out of calls.
fn take_turn(edit machine: Machine, turn: Turn, row: Value, budget: Size) -> Value? {
  {
    match turn {
      :slice => match machine.run_slice(row, budget) {
        :waiting(input) => return input
        :paused => return none
        :finished(_) => {}
      }
      :evaluation => _ = machine.evaluate(row)
      :call => _ = machine.apply(:global("same"), [:number(0), row])
    }
  } catch e {
    if e is NeedsInput(needs) { return needs.input }
    if e is Fault(:too_many_calls) { return none }
  }

  panic("a row has ended too soon")
}

fn run_column(column: Column, edit rng: random.Rng) {
  (length, plenty) = (20 * row_count, 100 * row_count)
  budget = if column.start.waits() { plenty } else { 10 }
  options = Options { is_optimized: column.is_optimized, allows_slices: true, max_calls: budget }
  var machine = Machine.new(library(), options)
  inputs = [machine.input(), machine.input()]
  (first, answer) = match column.start {
    :input => (inputs[0], 20)
    :deep_input => (machine.delay(:global("beneath"), [:number(length), inputs[0]]), length + 20)
    :loop => (machine.delay(:global("spin"), [:number(length)]), 0)
    :recursion => (machine.delay(:global("count"), [:number(length)]), length)
  }

  var rows: List<Value> = [first], answers: List<Int> = [answer]
  for at in 0..row_count {
    function = column.functions[at % column.functions.size]
    rows.push(machine.delay(:global(function), [:number(0), rows[at]]))
    answers.push(answers[at] + Int(function.ends_with("add")))
  }

  if column.head_start is some(calls) {
    for at in positions_in(:backward, edit rng) { _ = machine.run_slice(rows[at], calls) }
  }

  // The first input is supplied with the second, so rows that wait have to wait again.
  for round, input in inputs {
    awaited: Value? = if column.start.waits() { input } else { none }
    for at in positions_in(column.turn_order, edit rng) {
      ensure(take_turn(edit machine, column.turn, rows[at], budget) == awaited, "a turn is wrong")
    }

    if awaited is none { break }
    machine.supply(input, inputs.get(round + 1) else :number(20))
  }

  for at in positions_in(column.read_order, edit rng) {
    ensure(machine.run_slice(rows[at], plenty) == :finished(:number(answers[at])), "a row is wrong")
  }
}

fn main() {
  var rng = random.new(1)
  for _ in 0..100 {
    column = draw_column(edit rng)
    in_good_time("{column}", () => run_column(column, edit rng))
  }

  for is_optimized in [true, false] {
    options = Options { is_optimized, allows_slices: true }
    in_good_time("totals, from first to last", () => add_up(options, :forward, budget: 100))
    in_good_time("totals, from last to first", () => add_up(options, :backward, budget: 1_000_000))
    in_good_time("passing on a loop's result", () => pass_on_a_loop(options))
    in_good_time("passing on an input", () => pass_on_an_input(options))
    in_good_time("collecting a chain", () => collect_a_chain(options))
  }
}
