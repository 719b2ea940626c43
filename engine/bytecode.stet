// The instructions that programs are compiled to.
//
// Each function and each kind of thunk is a routine, which runs in a frame of numbered slots. A
// slot may hold a thunk. An instruction that needs its value evaluates the thunk in a new frame,
// and then runs again, so there's rarely any need for a separate `force`.

import ../syntax { Constructor, Relation }
import ./word { Word }

pub type Slot = u32

// A position in the instructions.
pub type Label = u32

// A run of slot numbers in the bytecode's `operands`.
pub data Operands { start: u32, count: u32 }

// How far forward to jump, from the instruction that jumps. No jump goes backward.
pub type Distance = u32

// An entry in a jump table. The fields are copied to the slots from the instruction's `top` on.
pub data Choice { distance: Distance, field_count: u32 }

// A run of the bytecode's `choices`, for the constructors from `lowest` on.
pub data JumpTable { lowest: u32, start: u32, count: u32 }

// The outcomes of comparing two numbers that satisfy a relation, so that one instruction serves for
// all six. Bit 0 is for less, bit 1 for equal and bit 2 for greater.
pub type Outcomes = u8

pub table outcomes_for(relation: Relation) -> Outcomes {
  :less_than    => 0b001
  :equals       => 0b010
  :greater_than => 0b100
  :at_most      => 0b011
  :differs_from => 0b101
  :at_least     => 0b110
}

pub fn is_satisfied(outcomes: Outcomes, left: Word, right: Word) -> Bool {
  claim if outcomes == outcomes_for(:less_than) { result == (left < right) }
  claim if outcomes == outcomes_for(:equals) { result == (left == right) }
  claim if outcomes == outcomes_for(:greater_than) { result == (left > right) }
  claim if outcomes == outcomes_for(:at_most) { result == (left <= right) }
  claim if outcomes == outcomes_for(:differs_from) { result == (left != right) }
  claim if outcomes == outcomes_for(:at_least) { result == (left >= right) }

  ((outcomes >> (Int(left >= right) + Int(left > right))) & 1) == 1
}

pub type Op =
  | constant(target: Slot, Word)
  | move(target: Slot, source: Slot)
  | force(Slot)
  | build_thunk(target: Slot, routine: u32, captures: Operands)
  | build_function(target: Slot, routine: u32, captures: Operands)
  | build_data(target: Slot, constructor: u32, fields: Operands)
  // Fills in one word of a new object, which refers to something that was built after it.
  | patch(object: Slot, offset: u32, source: Slot)
  | add(target: Slot, left: Slot, right: Slot)
  | add_constant(target: Slot, left: Slot, right: Word)
  | subtract(target: Slot, left: Slot, right: Slot)
  | multiply(target: Slot, left: Slot, right: Slot)
  | divide(target: Slot, left: Slot, right: Slot)
  | remainder(target: Slot, left: Slot, right: Slot)
  | jump(Distance)
  | jump_unless(Outcomes, left: Slot, right: Slot, Distance)
  | jump_unless_constant(Outcomes, left: Slot, right: i32, Distance)
  // Jumps by the subject's constructor. Any other value goes on to the next instruction.
  | select(subject: Slot, JumpTable)
  | no_match
  // These call a top-level function with exactly the arguments that it takes.
  | call(target: Slot, routine: u32, arguments: Operands)
  | tail_call(routine: u32, arguments: Operands)
  // Gives arguments to whatever function is in a slot. See `application`.
  | apply(target: Slot, function: Slot, arguments: Operands, is_tail: Bool)
  // Returns the slot's value. If it holds a thunk, that takes over this frame.
  | give(Slot)
  | raise(message: u32)
  | trace(label: u32)
  | halt

pub data Instruction {
  op: Op,
  top: Slot,  // The first slot that isn't in use, which is where a new frame can go.
}

// A routine's frame starts with its captures, and then its arguments. A thunk's arity is 0.
pub data Routine { entry: Label, arity: u32, capture_count: u32 }

// The word that starts one of the routine's thunks or functions.
pub fn Routine.code_word(self) -> Word { word.pack(word.code_tag, @capture_count, @entry) }

pub data Bytecode {
  instructions: List<Instruction>,
  operands: List<Slot>,
  choices: List<Choice>,
  constructors: List<Constructor>,
  routines: List<Routine>,  // The top-level definitions come first, in order.
  globals: List<Word>,
  texts: List<Text>,  // The messages of errors, and the labels of traces.
  largest_frame: Size,
}

// The frame that the host starts returns to this instruction.
pub const halt_label: Label = 0

// The routine that the host uses to evaluate whatever it has put in slot 0.
pub const evaluate_label: Label = 1

pub fn Bytecode.new(take constructors: List<Constructor>, take globals: List<Word>) -> Bytecode {
  Bytecode {
    instructions: [Instruction { op: :halt, top: 0 }, Instruction { op: :give(0), top: 1 }],
    operands: [],
    choices: [],
    constructors,
    routines: [],
    globals,
    texts: [],
    largest_frame: 1,
  }
}

// Appends a routine's instructions, and returns its entry.
pub fn Bytecode.append(edit self, body: [Instruction]) -> Label {
  entry = Label(@instructions.size)
  @instructions.extend(body)
  for instruction in body { @largest_frame = max(@largest_frame, instruction.top) }
  entry
}

// Returns the instructions for a call whose function may take any number of arguments. There's one
// for each argument, which applies the result so far to the arguments from there on. So a function
// that takes n of them just returns n instructions further on, and extra ones need no other record.
pub fn application(target: Slot, function: Slot, arguments: Operands, is_tail: Bool) -> List<Op> {
  List.filled_by(arguments.count, used => {
    rest = Operands { start: arguments.start + u32(used), count: arguments.count - u32(used) }
    Op.apply(target, if used == 0 { function } else { target }, rest, is_tail)
  })
}

// Adds a routine that applies the function in slot 0 to the slots after it, for the host's calls.
pub fn Bytecode.add_caller(edit self, argument_count: Size) -> Label {
  arguments = @add_operands(List.filled_by(argument_count, position => Slot(position + 1)))
  var ops = application(target: 0, function: 0, arguments, is_tail: true)
  ops.push(:give(0))
  @append(ops.map(op => Instruction { op, top: Slot(argument_count + 1) }))
}

pub fn Bytecode.add_operands(edit self, slots: [Slot]) -> Operands {
  operands = Operands { start: u32(@operands.size), count: u32(slots.size) }
  @operands.extend(slots)
  operands
}

pub fn Bytecode.slots(self, operands: Operands) -> [Slot] {
  @operands[operands.start..Int(operands.start) + operands.count]
}

pub fn Bytecode.add_text(edit self, text: Str) -> u32 {
  @texts.push(text)
  u32(@texts.size - 1)
}
