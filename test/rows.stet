// Runs long columns of rows, each of which needs the row before, and checks that their time grows
// in step with the rows.

import lazygraph { Fault, Machine, NeedsInput, Options, Progress, Value }
import random
import lazygraph/syntax { Program, call, if_else, name, number, strict_let }
import ../tests/programs { add_count, add_spin }
import ./checks { ensure, in_good_time }

const row_count = 100_000

fn library() -> Program {
  var program = Program.new()
  add_count(edit program)
  add_spin(edit program)
  (n, before, zero, one) = (name("n"), name("before"), number(0), number(1))
  program.function("rate", ["x", "before"], number(100).divided_by(name("x")).or_else(before))
  program.function("next", ["before"], before.plus(one))
  program.function("add", ["x", "before"], before.plus(one))
  program.function("try_add", ["x", "before"], one.plus(before).or_else(zero))
  lower = one.plus(call("beneath", [n.minus(one), name("x")]))
  program.function("beneath", ["n", "x"], if_else(n.equals(zero), name("x"), lower))
  program.function("same", ["x", "before"], before)
  program.function("later", ["x", "before"], strict_let("y", call("spin", [one]), before))
  program
}

// What each row after the first does with the row before.
type Link = add_one | pass_on

// Returns the first row, and this many after it.
fn rows_from(edit machine: Machine, first: Value, link: Link, count: Size) -> List<Value> {
  var rows: List<Value> = [first]
  for at in 0..count {
    rows.push(match link {
      :add_one => machine.delay(:global("next"), [rows[at]])
      :pass_on => machine.delay(:global("rate"), [:number(0), rows[at]])
    })
  }

  rows
}

fn ensure_answers(edit machine: Machine, rows: [Value], link: Link, first_answer: Int) {
  for at, row in rows {
    answer = if link is :add_one { first_answer + at } else { first_answer }
    ensure(machine.evaluate(row) == :number(answer), "a row is wrong")
  }
}

// Each row is given a slice that can't finish it, and then they're all read. The first row is an
// input if the column waits, and otherwise a long loop.
data Sweep { waits: Bool, link: Link, count: Size, order: Order = :forward, budget: Size = 100 }

const sweeps: List<Sweep> = [
  Sweep { waits: true, link: :add_one, count: 100_000 },
  Sweep { waits: true, link: :add_one, count: 100_000, order: :backward, budget: 1_000_000 },
  Sweep { waits: false, link: :pass_on, count: 100_000 },
  Sweep { waits: true, link: :pass_on, count: 300_000 },
]

fn run_sweep(sweep: Sweep, options: Options) {
  var machine = Machine.new(library(), options), rng = random.new(1)
  (first, first_answer, first_calls) = if sweep.waits {
    (machine.input(), 20, 0)
  } else {
    (machine.delay(:global("spin"), [:number(20_000_000)]), 0, 20_000_001)
  }

  rows = rows_from(edit machine, first, sweep.link, sweep.count)
  unfinished: Progress = if sweep.waits { :waiting(first) } else { :paused }
  if sweep.waits {
    ensure(machine.run_slice(first, sweep.budget) == unfinished, "the input isn't waiting")
  }

  for at in positions_in(sweep.order, sweep.count, edit rng) {
    ensure(machine.run_slice(rows[at], sweep.budget) == unfinished, "a slice is wrong")
  }

  if sweep.waits { machine.supply(first, :number(first_answer)) }
  ensure_answers(edit machine, rows, sweep.link, first_answer)
  ensure(machine.statistics().calls == first_calls + sweep.count, "the calls are wrong")
}

// Every row is paused before one slice passes down them all, so each is left pointing to the next.
fn collect_a_chain(options: Options) {
  var machine = Machine.new(library(), options)
  input = machine.input()
  rows = rows_from(edit machine, input, :pass_on, 300_000)
  for row in rows[1..] {
    ensure(machine.run_slice(row, 0) == :paused, "it isn't paused")
  }

  ensure(machine.run_slice(rows[300_000], 300_000) == :waiting(input), "it isn't waiting")

  // Pausing this much work brings a full collection.
  deep = machine.delay(:global("count"), [:number(100_000_000)])
  collections = machine.statistics().collections
  while machine.statistics().collections == collections { _ = machine.run_slice(deep, 1_000_000) }
  machine.supply(input, :number(20))
  ensure_answers(edit machine, rows, :pass_on, first_answer: 20)
}

// What the first row is. The first two wait, and the others are still running after every turn.
type Start = input | deep_input | loop | recursion

fn Start.waits(self) -> Bool { self is :input | :deep_input }

type Order = forward | backward | shuffled

// How the host gives a row its turn.
type Turn = slice | evaluation | call

data Column {
  start: Start,
  functions: List<Text>,  // The other rows call these in rotation, on 0 and the row before.
  head_start: Size?,      // The budget of a slice that each row has before its turn.
  turn: Turn,
  turn_order: Order,
  read_order: Order,
  is_optimized: Bool,
}

fn pick<T: Copy>(edit rng: random.Rng, choices: [T]) -> T { choices[rng.below(choices.size)] }

fn draw_column(edit rng: random.Rng) -> Column {
  start = pick(edit rng, Start.all)

  // Rows that add make deep work, and taking turns at that is only cheap while it's waiting.
  var functions: List<Text> = ["rate", "same", "later"]
  if start.waits() { functions.extend(["add", "try_add"]) }
  Column {
    start,
    functions: List.filled_by(1 + rng.below(3), _ => pick(edit rng, functions)),
    head_start: if rng.chance(0.5) { rng.below(2) } else { none },
    turn: pick(edit rng, Turn.all),
    turn_order: pick(edit rng, Order.all),
    read_order: pick(edit rng, Order.all),
    is_optimized: rng.chance(0.5),
  }
}

// Returns the positions of this many rows after the first.
fn positions_in(order: Order, count: Size, edit rng: random.Rng) -> List<Int> {
  var positions = List.filled_by(count, at => at + 1)
  if order is :backward { positions.reverse() }
  if order is :shuffled { rng.shuffle(edit positions) }
  positions
}

// Returns the input that the row is waiting for, or none if it has run out of calls.
fn take_turn(edit machine: Machine, turn: Turn, row: Value, budget: Size) -> Value? {
  {
    match turn {
      :slice => match machine.run_slice(row, budget) {
        :waiting(input) => return input
        :paused => return none
        :finished(_) => {}
      }
      :evaluation => _ = machine.evaluate(row)
      :call => _ = machine.apply(:global("same"), [:number(0), row])
    }
  } catch e {
    if e is NeedsInput(needs) { return needs.input }
    if e is Fault(:too_many_calls) { return none }
  }

  panic("a row has ended too soon")
}

fn run_column(column: Column, edit rng: random.Rng) {
  (length, plenty) = (20 * row_count, 100 * row_count)
  budget = if column.start.waits() { plenty } else { 10 }
  options = Options { is_optimized: column.is_optimized, allows_slices: true, max_calls: budget }
  var machine = Machine.new(library(), options)
  inputs = [machine.input(), machine.input()]
  (first, answer) = match column.start {
    :input => (inputs[0], 20)
    :deep_input => (machine.delay(:global("beneath"), [:number(length), inputs[0]]), length + 20)
    :loop => (machine.delay(:global("spin"), [:number(length)]), 0)
    :recursion => (machine.delay(:global("count"), [:number(length)]), length)
  }

  var rows: List<Value> = [first], answers: List<Int> = [answer]
  for at in 0..row_count {
    function = column.functions[at % column.functions.size]
    rows.push(machine.delay(:global(function), [:number(0), rows[at]]))
    answers.push(answers[at] + Int(function.ends_with("add")))
  }

  if column.head_start is some(calls) {
    for at in positions_in(:backward, row_count, edit rng) {
      _ = machine.run_slice(rows[at], calls)
    }
  }

  // The first input is supplied with the second, so rows that wait have to wait again.
  for round, input in inputs {
    awaited: Value? = if column.start.waits() { input } else { none }
    for at in positions_in(column.turn_order, row_count, edit rng) {
      ensure(take_turn(edit machine, column.turn, rows[at], budget) == awaited, "a turn is wrong")
    }

    if awaited is none { break }
    machine.supply(input, inputs.get(round + 1) else :number(20))
  }

  for at in positions_in(column.read_order, row_count, edit rng) {
    ensure(machine.run_slice(rows[at], plenty) == :finished(:number(answers[at])), "a row is wrong")
  }
}

fn main() {
  var rng = random.new(1)
  for _ in 0..100 {
    column = draw_column(edit rng)
    in_good_time("{column}", () => run_column(column, edit rng))
  }

  for is_optimized in [true, false] {
    options = Options { is_optimized, allows_slices: true }
    for sweep in sweeps { in_good_time("{sweep}", () => run_sweep(sweep, options)) }
    in_good_time("collecting a chain", () => collect_a_chain(options))
  }
}
