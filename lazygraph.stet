// A runtime for lazy functional programs. Build a program with lazygraph/syntax, and give it to
// `Machine.new`.

pub module

part show

import ./engine/bytecode { Bytecode }
import ./engine/compile
import ./engine/fault
import ./engine/handles
import ./engine/options
import ./engine/processor { OutOfCalls, Processor, Waiting }
import ./engine/resolve { Resolved }
import ./engine/statistics
import ./engine/word { Number, Word }
import ./syntax { Program }

pub type ProgramError = resolve.ProgramError
pub type Fault = fault.Fault
pub type Options = options.Options
pub type Statistics = statistics.Statistics

// Something that a machine can evaluate: a number, a top-level definition, or a part of its graph.
pub type Value = number(Int) | global(Text) | held(Handle)

// Keeps a part of the graph alive until it's released. Use it only with the machine that made it.
pub type Handle = handles.Handle

// What a value turned out to be. The fields may not have been evaluated yet.
pub type Form = number(Int) | data(constructor: Text, fields: List<Value>) | function

// How a slice ended. To carry on, evaluate the value again.
pub type Progress = finished(Form) | paused | waiting(input: Value)

// An `evaluate`, an `apply` or a `show` needs this input, which hasn't been supplied. It isn't a
// fault, and nothing is spoiled.
pub data NeedsInput { input: Value }

pub NeedsInput is Shown {
  fn text(self) -> Text { "the evaluation needs an input that hasn't been supplied" }
}

// The machine was made without `allows_slices`.
pub data SlicesNotAllowed {}

pub SlicesNotAllowed is Shown {
  fn text(self) -> Text { "a slice needs a machine that was made with allows_slices" }
}

// The host passed a Value that doesn't stand for anything, or that can't be made or supplied.
pub type ValueError =
  | unknown_global(Text)
  | number_out_of_range(Int)
  | released
  | unknown_constructor(Text)
  | wrong_field_count(constructor: Text, expected: Int, given: Int)
  | not_an_open_input  // It isn't what `input` returned, or it has been supplied already.

pub ValueError is Shown {
  fn text(self) -> Text {
    match self {
      :unknown_global(name) => "the program doesn't define {name}"
      :number_out_of_range(number) => "{number} doesn't fit in 63 bits"
      :released => "the value has been released"
      :unknown_constructor(name) => "no constructor is named {name}"
      :wrong_field_count(name, expected, given) => {
        "{name} has {expected.with_noun("field")}, and not {given}"
      }
      :not_an_open_input => "the value isn't an input that's still to be supplied"
    }
  }
}

pub type Machine {
  code: Bytecode,
  positions: Map<Text, Size>,
  constructor_names: Set<Text>,  // Each one's position is its number.
  processor: Processor,
}

// Checks and compiles a program. None of it is evaluated yet.
pub fn Machine.new(program: Program, options: Options = Options {}) -> Machine fails ProgramError {
  Resolved { constructors, definitions, positions } = resolve.resolve(program)
  var code = compile.compile(definitions, constructors, limits_calls: options.limits_calls())
  constructor_names = Set.of(constructors.map(constructor => constructor.name))
  Machine { processor: Processor.new(edit code, options), code, positions, constructor_names }
}

// Evaluates a value just far enough to tell what it is. Release the fields when you're done with
// them.
pub fn Machine.evaluate(edit self, value: Value) -> Form fails ValueError | Fault | NeedsInput {
  @form_of(@force(@word_for(value)))
}

// Evaluates a value as `evaluate` does, but pauses if it needs more calls than the budget, which
// takes the place of `max_calls`. Whatever needs the value next carries on from where it stopped.
pub fn Machine.run_slice(edit self, value: Value, budget: Size) -> Progress
    fails ValueError | Fault | SlicesNotAllowed {
  if not @processor.options.allows_slices { fail SlicesNotAllowed {} }
  @processor.pass(0, @word_for(value))
  result = @processor.run(edit @code, bytecode.evaluate_label, budget) catch stop {
    match stop {
      OutOfCalls(_) => return :paused
      Waiting(waiting) => return :waiting(:held(waiting.input))
      Fault(fault) => fail fault
    }
  }

  :finished(@form_of(result))
}

// Calls a function with any number of arguments, and evaluates the result just far enough to tell
// what it is. Release the result when you're done with it. If it needs an input or runs out of
// calls, calling again starts the function again, so use `delay` for a call that should carry on.
pub fn Machine.apply(edit self, function: Value, arguments: [Value]) -> Value
    fails ValueError | Fault | NeedsInput {
  entry = @processor.caller(edit @code, arguments.size)
  @processor.pass(0, @word_for(function))
  for position, argument in arguments { @processor.pass(position + 1, @word_for(argument)) }
  @hold(@run(entry))
}

// Returns a thunk for a call, without evaluating anything. Release it when you're done with it.
pub fn Machine.delay(edit self, function: Value, arguments: [Value]) -> Value
    fails ValueError | Fault {
  @processor.reserve(@code, 2 + arguments.size)
  parts = [@word_for(function)].list() + arguments.map(argument => @word_for(argument))
  @hold(@processor.new_call(edit @code, parts))
}

// Returns data, without evaluating its fields. Release it when you're done with it.
pub fn Machine.construct(edit self, constructor: Str, fields: [Value]) -> Value
    fails ValueError | Fault {
  position = @constructor_names.position(constructor) else fail :unknown_constructor(constructor)
  expected = @code.constructors[position].field_count
  if fields.size != expected { fail :wrong_field_count(constructor, expected, fields.size) }
  @processor.reserve(@code, fields.size)
  @hold(@processor.construct(position, fields.map(field => @word_for(field))))
}

// Returns a value that stands for one that you'll supply later. Release it when you're done with
// it.
pub fn Machine.input(edit self) -> Value fails Fault {
  @processor.reserve(@code, 1)
  :held(@processor.new_input())
}

// Says what an input stands for, without evaluating anything. `input` has to be the very Value that
// `Machine.input` returned.
pub fn Machine.supply(edit self, input: Value, value: Value) fails ValueError | Fault {
  claim if input is not :held(handle) or (old @processor).open_input(handle) is none {
    fails and identical(self, old self)
  }

  _ = @word_for(input)
  :held(handle) = input else fail :not_an_open_input
  if @processor.open_input(handle) is none { fail :not_an_open_input }
  if word.is_thunk(@word_for(value)) { @processor.reserve(@code, processor.forwarding_words) }
  @processor.supply(handle, @word_for(value))
}

// Lets the machine reclaim a value that it returned, and any paused work that only it needed. If
// it's an input that hasn't been supplied, whatever needs that fails with `:input_released`. It's
// harmless to release a number or a global, or to release a value twice.
pub fn Machine.release(edit self, value: Value) {
  if value is :held(handle) { @processor.release(handle) }
}

// Returns the labels of the `traced` expressions that have been evaluated since the last call.
pub fn Machine.take_trace(edit self) -> List<Text> {
  @processor.traced.take().map(label => @code.texts[label])
}

pub fn Machine.statistics(self) -> Statistics { @processor.totals(@code) }

fn Machine.force(edit self, value: Word) -> Word {
  if not word.is_thunk(value) { return value }
  @processor.pass(0, value)
  @run(bytecode.evaluate_label)
}

inline fn Machine.run(edit self, entry: bytecode.Label) -> Word {
  @processor.run(edit @code, entry, calls: @processor.options.call_budget()) catch stop {
    match stop {
      OutOfCalls(_) => fail Fault.too_many_calls
      Waiting(waiting) => fail NeedsInput { input: :held(waiting.input) }
      Fault(fault) => fail fault
    }
  }
}

inline fn Machine.form_of(edit self, result: Word) -> Form {
  if word.is_number(result) { return :number(word.to_number(result)) }
  if word.tag_of(result) != word.data_tag { return :function }
  constructor = word.detail_of(result)
  count = @code.constructors[constructor].field_count
  fields = List.filled_by(count, position => @hold(@processor.field(result, position)))
  :data(@code.constructors[constructor].name, fields)
}

fn Machine.hold(edit self, value: Word) -> Value {
  if word.is_number(value) { return :number(word.to_number(value)) }
  :held(@processor.held.add(value))
}

fn Machine.word_for(self, value: Value) -> Word fails ValueError {
  match value {
    :number(number) => word.from_number(Number.of(number) else fail :number_out_of_range(number))
    :global(name) => @code.globals[@positions.get(name) else fail :unknown_global(name)]
    :held(handle) => @processor.held.get(handle) else fail :released
  }
}
