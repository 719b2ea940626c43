// Puts a processor together as `Machine.new` does, for the tests that look inside one.

import ../syntax { Program }
import ./bytecode { Bytecode, Label }
import ./compile
import ./options { Options }
import ./processor { Processor }
import ./resolve { Resolved }
import ./word { Word }

pub data Assembly { code: Bytecode, globals: Map<Text, Word>, processor: Processor }

pub fn assemble(program: Program, options: Options) -> Assembly {
  Resolved { constructors, definitions, positions } = resolve.resolve(program)
  var code = compile.compile(definitions, constructors, limits_calls: options.limits_calls())
  globals = Map.of_pairs(positions.map((name, position) => (name, code.globals[position])))
  Assembly { processor: Processor.new(edit code, options), code, globals }
}

// Passes a function and its arguments as the host would, and returns the routine that calls it.
pub fn pass_call(
  edit processor: Processor,
  edit code: Bytecode,
  function: Word,
  arguments: [Word],
) -> Label {
  entry = processor.caller(edit code, arguments.size)
  processor.pass(0, function)
  for position, argument in arguments { processor.pass(position + 1, argument) }
  entry
}
