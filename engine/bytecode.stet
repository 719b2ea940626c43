// The instructions that programs are compiled to.
//
// Each function and each kind of thunk is a routine, which runs in a frame of numbered slots. A
// slot may hold a thunk. An instruction that needs its value evaluates the thunk in a new frame,
// and then runs again, so there's rarely any need for a separate `force`.

import ./word { Word }

pub type Slot = u32

// A position in the instructions.
pub type Label = u32

pub type Op =
  | constant(target: Slot, Word)
  | global(target: Slot, position: u32)
  | force(Slot)
  | add(target: Slot, left: Slot, right: Slot)
  | subtract(target: Slot, left: Slot, right: Slot)
  | multiply(target: Slot, left: Slot, right: Slot)
  | divide(target: Slot, left: Slot, right: Slot)
  | remainder(target: Slot, left: Slot, right: Slot)
  // Returns the slot's value. If it holds a thunk, that takes over this frame.
  | give(Slot)
  | halt

pub data Instruction {
  op: Op,
  top: Slot,  // The first slot that isn't in use, which is where a new frame can go.
}

pub data Routine { entry: Label }

pub data Bytecode {
  instructions: List<Instruction>,
  routines: List<Routine>,  // The top-level definitions come first, in order.
  largest_frame: Size,
}

// The frame that the host starts returns to this instruction.
pub const halt_label: Label = 0

// The routine that the host uses to evaluate whatever it has put in slot 0.
pub const evaluate_label: Label = 1

pub fn Bytecode.new() -> Bytecode {
  Bytecode {
    instructions: [Instruction { op: :halt, top: 0 }, Instruction { op: :give(0), top: 1 }],
    routines: [],
    largest_frame: 1,
  }
}

// Appends a routine's instructions, and returns its entry.
pub fn Bytecode.append(edit self, body: [Instruction]) -> Label {
  entry = Label(@instructions.size)
  @instructions.extend(body)
  for instruction in body { @largest_frame = max(@largest_frame, instruction.top) }
  entry
}
