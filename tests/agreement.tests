// Runs random programs on the machine and on the model. Their traces have to be the same too, which
// shows that they evaluate the same thunks, as often and in the same order.

import lazygraph { Fault, Machine, Options, Statistics, Value }
import lazygraph/syntax { Program }
import ./generate { random_program }
import ./helpers { work_of }
import ./mishaps { with_mishaps }
import ./pipelines { random_pipelines }
import ./model { GaveUp, Model }

// With no headroom, there's a collection before every object is built.
const cramped = Options { headroom_percent: 0, min_headroom_words: 0 }

// Here most of the collections leave the old objects alone.
const aging = Options { headroom_percent: 60, min_headroom_words: 0 }

// Both of these describe a value down to some depth, and carry on past a field that fails.
fn describe_in_machine(edit machine: Machine, value: Value, depth: Int) -> Text {
  match machine.evaluate(value) catch Fault(fault) { return "<{fault}>" } {
    :number(number) => "{number}"
    :function => "function"
    :data(name, _) if depth == 0 => name
    :data(name, fields) => {
      "{name}{fields.map(field => describe_in_machine(edit machine, field, depth - 1))}"
    }
  }
}

fn describe_in_model(edit model: Model, cell: Size, depth: Int) -> Text {
  match model.force(cell) catch Fault(fault) { return "<{fault}>" } {
    :number(number) => "{number}"
    :function(_, _, _) => "function"
    :data(name, _) if depth == 0 => name
    :data(name, fields) => {
      "{name}{fields.map(field => describe_in_model(edit model, field, depth - 1))}"
    }
  }
}

// Returns what each global turned out to be, up to the first that the model gave up on.
fn compare(program: Program, options: Options) -> List<Text> {
  var machine = Machine.new(program, options), model = Model.new(program), outcomes = List<Text>()
  for definition in program.definitions {
    cell = model.global(definition.name)
    expected = describe_in_model(edit model, cell, depth: 4) catch GaveUp(_) { break }
    expect describe_in_machine(edit machine, :global(definition.name), depth: 4) == expected
    expect machine.take_trace() == model.trace.take()
    expect machine.statistics().thunks_evaluated <= machine.statistics().thunks_built
    outcomes.push(expected)
  }

  outcomes
}

fn expect_same_when_optimized(program: Program, options: Options, depth: Int = 4) {
  var plain = Machine.new(program, Options { ..options, is_optimized: false })
  var optimized = Machine.new(program, options)
  for definition in program.definitions {
    expected = describe_in_machine(edit plain, :global(definition.name), depth)
    expect describe_in_machine(edit optimized, :global(definition.name), depth) == expected
    expect optimized.take_trace() == plain.take_trace()
    expect work_of(optimized) == work_of(plain)
  }
}

test "the machine agrees with the model on any program" (seed: u64) {
  _ = compare(random_program(seed), Options {})
  _ = compare(random_program(seed), cramped)
  _ = compare(random_program(seed), aging)
}

test "programs that end in many ways agree with the model through constant collections" {
  set_time_limit(120s)
  outcomes = List.filled_by(2000, seed => compare(random_program(u64(seed)), cramped)).flatten()
  expect outcomes.count(outcome => outcome != "function" and not outcome.contains("<")) > 5000
  for fault in [
    Fault.loop,
    :error("planted"),
    :no_match,
    :not_a_number,
    :not_a_function,
    :overflow,
  ] {
    expect outcomes.any(outcome => outcome.contains("<{fault}>"))
  }
}

test "programs agree with the model when young objects are collected by themselves" {
  set_time_limit(120s)
  for seed in 0..1000 { _ = compare(random_program(u64(seed)), aging) }
}

test "optimizing changes no value, trace or count, even where a limit cuts an evaluation off" {
  set_time_limit(120s)
  for seed in 0..1000 {
    expect_same_when_optimized(random_program(u64(seed)), Options {
      ..aging,
      max_calls: 1 + seed % 40,
    })
  }
}

test "programs agree with the model when only some routines are small enough to optimize" {
  set_time_limit(120s)
  for seed in 0..200 {
    program = random_program(u64(seed), has_ballast: true)
    _ = compare(program, aging)
    expect_same_when_optimized(program, Options { ..aging, max_calls: 1 + seed % 40 })
  }
}

const call_budget = 20_000

// A rare pipeline multiplies its lists so often that it can only be run with a limit.
fn ends_soon(program: Program) -> Bool {
  var machine = Machine.new(program, Options { max_calls: call_budget, is_optimized: false })
  for definition in program.definitions {
    outcome = describe_in_machine(edit machine, :global(definition.name), depth: 12)
    if outcome.contains("<{Fault.too_many_calls}>") { return false }
  }

  true
}

fn check_pipelines(seed: u64) {
  program = random_pipelines(seed)
  _ = compare(program, aging)
  max_calls: Size? = if ends_soon(program) { none } else { call_budget }
  expect_same_when_optimized(program, Options { max_calls, min_headroom_words: 20 }, depth: 12)
  expect_same_when_optimized(program, Options { max_calls: 1 + Int(seed % 200) }, depth: 12)
}

test "any pipeline of list functions agrees with the model, optimized or not" (seed: u64) {
  check_pipelines(seed)
}

test "many pipelines agree with the model, optimized or not" {
  set_time_limit(120s)
  for seed in 0..300 { check_pipelines(u64(seed)) }
}

test "a pipeline that's too long to finish agrees with the model as far as it's run" {
  expect not ends_soon(random_pipelines(27_866))
  check_pipelines(27_866)
}

// Returns how many second parts were evaluated.
fn check_fallbacks(original: Program, seed: u64) -> Int {
  program = with_mishaps(original, seed)
  _ = compare(program, if seed % 2 == 0 { cramped } else { aging })
  expect_same_when_optimized(program, Options { ..aging, max_calls: 1 + Int(seed % 200) })
  var machine = Machine.new(program, Options { max_calls: 200 })
  for definition in program.definitions {
    _ = describe_in_machine(edit machine, :global(definition.name), depth: 4)
  }

  machine.take_trace().count(label => label.starts_with("second"))
}

test "any program with fallbacks agrees with the model, optimized or not" (seed: u64) {
  set_time_limit(120s)
  _ = check_fallbacks(random_program(seed, has_ballast: seed % 5 == 0), seed)
  _ = check_fallbacks(random_pipelines(seed), seed)
}

test "many programs with fallbacks agree with the model, and often need their second parts" {
  set_time_limit(120s)
  programs = List.filled_by(500, seed => check_fallbacks(random_program(u64(seed)), u64(seed)))
  pipelines = List.filled_by(100, seed => check_fallbacks(random_pipelines(u64(seed)), u64(seed)))
  expect programs.count(needed => needed > 0) > 250 and pipelines.count(needed => needed > 0) > 50
}
