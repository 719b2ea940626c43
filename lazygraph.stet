// A runtime for lazy functional programs. Build a program with lazygraph/syntax, and give it to
// `Machine.new`.

pub module

import ./engine/bytecode { Bytecode }
import ./engine/compile
import ./engine/fault
import ./engine/processor { Processor }
import ./engine/resolve
import ./engine/word { Number, Word }
import ./syntax { Program }

pub type ProgramError = resolve.ProgramError
pub type Fault = fault.Fault

// Something that a machine can evaluate.
pub type Value = number(Int) | global(Text)

// What a value turned out to be.
pub type Form = number(Int)

// The host passed a Value that doesn't stand for anything.
pub type ValueError = unknown_global(Text) | number_out_of_range(Int)

pub ValueError is Shown {
  fn text(self) -> Text {
    match self {
      :unknown_global(name) => "the program doesn't define {name}"
      :number_out_of_range(number) => "{number} doesn't fit in 63 bits"
    }
  }
}

pub type Machine { code: Bytecode, positions: Map<Text, Size>, processor: Processor }

// Checks and compiles a program. None of it is evaluated yet.
pub fn Machine.new(program: Program) -> Machine fails ProgramError {
  resolved = resolve.resolve(program)
  Machine {
    code: compile.compile(resolved),
    processor: Processor.new(resolved.definitions.size),
    positions: resolved.positions,
  }
}

// Evaluates a value just far enough to tell what it is.
pub fn Machine.evaluate(edit self, value: Value) -> Form fails ValueError | Fault {
  :number(word.to_number(@force(@word_for(value))))
}

// Returns the labels of the `traced` expressions that have been evaluated since the last call.
pub fn Machine.take_trace(edit self) -> List<Text> {
  @processor.traced.take().map(label => @code.texts[label])
}

fn Machine.force(edit self, value: Word) -> Word {
  @processor.run(@code, bytecode.evaluate_label, [value])
}

fn Machine.word_for(self, value: Value) -> Word fails ValueError {
  match value {
    :number(number) => word.from_number(Number.of(number) else fail :number_out_of_range(number))
    :global(name) => @processor.global(@positions.get(name) else fail :unknown_global(name))
  }
}
