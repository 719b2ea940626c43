// Evaluates a plan's values in random turns, supplying each input only when it's asked for. The
// model has its inputs first and never pauses, and they have to agree.

import lazygraph { Fault, Form, Machine, NeedsInput, Options, Progress, Statistics, Value }
import random
import lazygraph/syntax { name, number, strict_let }
import ./generate { random_program }
import ./helpers { Mode, machine_in, work_of }
import ./mishaps { with_mishaps }
import ./model { Answer, GaveUp, Model }
import ./pipelines { random_pipelines }
import ./plans { Plan, plan_for, random_web }

// How the host behaves. `at_once` supplies every input first, and never pauses. `cut_off` has a
// tight `max_calls`, and just tries again.
type Manner = at_once | in_turns | giving_up | cut_off

// A value in the machine, and the model's cell for it.
data Twin { value: Value, cell: Size }

// The host has its own handle for each value that it wants, and looks this deep into it.
data Wanted { twin: Twin, depth: Int, expected: Text }

data OpenInput { twin: Twin, supplied: Value? }

type Host {
  machine: Machine,
  model: Model,
  rng: random.Rng,
  manner: Manner,
  options: Options,
  jobs: Int = 0,  // How many calls of `job` it has made.
  wanted: List<Wanted> = [],
  inputs: List<OpenInput> = [],
  log: List<Text> = [],  // How each turn ended, and the work that had been done by then.
}

fn Host.make_values(edit self, plan: Plan) {
  var twins = List<Twin>()
  for recipe in plan.recipes {
    twins.push(match recipe {
      :number(number) => Twin { value: :number(number), cell: @model.number(number) }
      :global(name) => Twin { value: :global(name), cell: @model.global(name) }
      :input(_) => Twin { value: @machine.input(), cell: @model.input() }
      :call(function, arguments) => Twin {
        value: @machine.delay(twins[function].value, arguments.map(at => twins[at].value)),
        cell: @model.delay(twins[function].cell, arguments.map(at => twins[at].cell)),
      }
      :cons(head, tail) => Twin {
        value: @machine.construct("Cons", [twins[head].value, twins[tail].value]),
        cell: @model.construct("Cons", [twins[head].cell, twins[tail].cell]),
      }
    })
  }

  for at, recipe in plan.recipes {
    :input(supplied) = recipe else continue
    if supplied is some(other) { @model.supply(twins[at].cell, twins[other].cell) }
    value = supplied.map(other => @another_handle(twins[other].value))
    @inputs.push(OpenInput { twin: twins[at], supplied: value })
  }

  for at, twin in twins {
    if plan.recipes[at] is :input(_) { continue }
    if @rng.chance(0.7) { @want(twin, depth: 3) } else { @machine.release(twin.value) }
  }
}

fn Host.another_handle(edit self, value: Value) -> Value {
  cell = @machine.construct("Cons", [value, :number(0)])
  :data(_, [head, _]) = @machine.evaluate(cell) else panic("not a Cons")
  @machine.release(cell)
  head
}

fn Host.want(edit self, twin: Twin, depth: Int) {
  expected = {
    match @model.force(twin.cell) {
      :number(number) => "{number}"
      :function(_, _, _) => "function"
      :data(name, _) => name
    }
  } catch Fault(fault) {
    "<{fault}>"
  }

  @wanted.push(Wanted { twin, depth, expected })
}

fn Host.settle(edit self, input: OpenInput) {
  if input.supplied is some(value) {
    @machine.supply(input.twin.value, value)
    @machine.release(value)
  }

  @machine.release(input.twin.value)
}

// Evaluates a value without a slice. Sometimes a job needs it first.
fn Host.evaluate(edit self, value: Value) -> Progress {
  before = @machine.statistics().calls
  {
    if @manner is :cut_off and @rng.chance(0.3) {
      @jobs += 1
      _ = @machine.apply(:global("job"), [value])
    }

    Progress.finished(@machine.evaluate(value))
  } catch Fault.too_many_calls {
    expect @machine.statistics().calls - before == @options.max_calls
    :paused
  }
}

fn Host.advance(edit self, value: Value) -> Progress {
  if not @options.allows_slices or @rng.chance(if @manner is :cut_off { 0.7 } else { 0.03 }) {
    return @evaluate(value) catch NeedsInput(e) { :waiting(e.input) }
  }

  (budget, before) =
    (@rng.below(if @rng.chance(0.8) { 5 } else { 80 }), @machine.statistics().calls)
  progress = @machine.run_slice(value, budget)
  calls = @machine.statistics().calls - before
  expect if progress is :paused { calls == budget } else { calls <= budget }
  progress
}

// Returns how the turn ended.
fn Host.take_turn(edit self) -> Text {
  at = @rng.below(@wanted.size)
  Wanted { twin, depth, expected } = copy @wanted[at]
  if @manner is :giving_up and @rng.chance(0.05) { return @drop(at, "given up") }
  progress = @advance(twin.value) catch Fault(fault) {
    expect "<{fault}>" == expected
    return @drop(at, expected)
  }

  match progress {
    :paused => return "paused"
    :waiting(value) => {
      position = @inputs.find_where(input => input.twin.value == value) else panic("it's not open")
      expect @model.has_needed(@inputs[position].twin.cell)
      if @rng.chance(0.4) { @settle(@inputs.remove(position)) }
      return "waiting"
    }
    :finished(:number(number)) => expect "{number}" == expected
    :finished(:function) => expect "function" == expected
    :finished(:data(name, fields)) => {
      expect name == expected
      :data(_, cells) = @model.force(twin.cell) else panic("it's data")
      for position, value in fields {
        if depth > 0 { @want(Twin { value, cell: cells[position] }, depth - 1) }
      }
    }
  }

  @drop(at, expected)
}

fn Host.drop(edit self, at: Size, outcome: Str) -> Text {
  @machine.release(@wanted.swap_remove(at).twin.value)
  outcome
}

// Each job is a new call, so those are left out.
fn Host.work(self) -> Statistics {
  work = work_of(@machine)
  Statistics { ..work, calls: work.calls - @jobs }
}

fn play(plan: Plan, seed: u64, mode: Mode, manner: Manner, headroom_percent: u16) -> Host {
  options = Options {
    allows_slices: if manner is :cut_off { seed % 2 == 0 } else { manner is not :at_once },
    max_calls: if manner is :cut_off { 1 + Int(seed % 25) } else { none },
    headroom_percent,
    min_headroom_words: 0,
  }

  var program = plan.program
  program.function("job", ["x"], strict_let("y", name("x"), number(0)))
  var host = Host {
    machine: machine_in(mode, program, options),
    model: Model.new(plan.program, steps: 6000),
    rng: random.new(seed),
    manner,
    options,
  }

  host.make_values(plan)
  if manner is :at_once {
    for input in host.inputs.take() { host.settle(input) }
  }

  while not host.wanted.is_empty() { host.log.push("{host.take_turn()} {host.work()}") }

  // Nothing is worked out twice, or without need.
  (trace, expected) = (host.machine.take_trace(), host.model.trace.take())
  if manner is :giving_up {
    for label, times in trace.group_by(label => label) {
      expect times.size <= expected.count(other => other == label)
    }
  } else {
    expect trace.sorted() == expected.sorted()
  }

  host
}

// Returns how each turn ended, unless the model gave up.
fn check(plan: Plan, seed: u64) -> List<Text> {
  whole = play(plan, seed, :optimized, :at_once, headroom_percent: 300) catch GaveUp(_) {
    return []
  }

  sliced = play(plan, seed, :optimized, :in_turns, headroom_percent: 60)
  expect sliced.work() == whole.work()
  expect play(plan, seed, :plain, :in_turns, headroom_percent: 0).log == sliced.log
  _ = play(plan, seed, Mode.all[Int(seed % 3)], :giving_up, headroom_percent: u16(seed % 2) * 60)
  mode: Mode = if seed % 3 == 0 { :plain } else { :optimized }
  expect play(plan, seed, mode, :cut_off, headroom_percent: 60).work() == whole.work()
  sliced.log
}

test "pauses, late inputs and running out of calls change no answer, and repeat no work" (
  seed: u64,
) {
  set_time_limit(120s)
  _ = check(random_web(seed), seed)
  _ = check(plan_for(random_program(seed)), seed)
  _ = check(plan_for(random_pipelines(seed)), seed)
}

test "many webs of shared work agree with the model, in turns that end in every way" {
  set_time_limit(120s)
  turns = List.filled_by(100, seed => check(random_web(u64(seed)), u64(seed))).flatten()
  for ending in [
    "paused",
    "waiting",
    "Cons",
    "<{Fault.loop}>",
    "<{Fault.input_released}>",
    "<{Fault.error("five")}>",
  ] {
    expect turns.count(turn => turn.starts_with(ending)) >= 5
  }
}

test "many programs and pipelines agree with the model when they're run in turns" {
  set_time_limit(120s)
  var turns = List<Text>()
  for seed in 0..150 {
    turns.append(check(plan_for(random_program(u64(seed))), u64(seed)))
  }

  for seed in 0..30 {
    turns.append(check(plan_for(random_pipelines(u64(seed))), u64(seed)))
  }

  for ending in ["paused", "waiting"] { expect turns.count(turn => turn.starts_with(ending)) > 200 }
}

test "any program with fallbacks agrees with the model when it's run in turns" (seed: u64) {
  set_time_limit(120s)
  _ = check(random_web(seed, has_fallbacks: true), seed)
  _ = check(plan_for(with_mishaps(random_program(seed), seed)), seed)
}

test "many webs with fallbacks agree with the model, in turns that end in every way" {
  set_time_limit(120s)
  turns = List.filled_by(150, seed => check(random_web(u64(seed), has_fallbacks: true), u64(seed)))
  for ending in ["paused", "waiting", "<{Fault.loop}>", "<{Fault.division_by_zero}>"] {
    expect turns.flatten().count(turn => turn.starts_with(ending)) >= 5
  }
}
