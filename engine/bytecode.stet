// The instructions that programs are compiled to.
//
// Each function and each kind of thunk is a routine, which runs in a frame of numbered slots. A
// slot may hold a thunk. An instruction that needs its value evaluates the thunk in a new frame,
// and then runs again, so there's rarely any need for a separate `force`.
//
// A routine is a tree: its jumps go forward, and its branches never meet again. So there's only one
// path to each instruction.

import ../syntax { Constructor, Operator, Relation }
import ./statistics { Work }
import ./word { NumberWord, Word }

pub type Slot = u32

// A position in the instructions.
pub type Label = u32

// How far forward to jump, from the instruction that jumps. No jump goes backward.
pub type Distance = u32

// The outcomes of comparing two numbers that satisfy a relation, so that one instruction serves for
// all six. Bit 0 is for less, bit 1 for equal and bit 2 for greater.
pub type Outcomes = u8

pub table outcomes_for(relation: Relation) -> Outcomes {
  :less_than    => 0b001
  :equals       => 0b010
  :greater_than => 0b100
  :at_most      => 0b011
  :differs_from => 0b101
  :at_least     => 0b110
}

pub fn is_satisfied(outcomes: Outcomes, left: Word, right: Word) -> Bool {
  claim if outcomes == outcomes_for(:less_than) { result == (left < right) }
  claim if outcomes == outcomes_for(:equals) { result == (left == right) }
  claim if outcomes == outcomes_for(:greater_than) { result == (left > right) }
  claim if outcomes == outcomes_for(:at_most) { result == (left <= right) }
  claim if outcomes == outcomes_for(:differs_from) { result == (left != right) }
  claim if outcomes == outcomes_for(:at_least) { result == (left >= right) }

  ((outcomes >> (Int(left >= right) + Int(left > right))) & 1) == 1
}

pub type Operand = slot(Slot) | number(NumberWord)

pub type Object =
  | thunk(routine: Size)
  | function(routine: Size, arity: Size)
  | data(constructor: Size)

// A call's target is above every other slot that's needed afterward, so its frame starts just
// above that.
pub type Op =
  | constant(target: Slot, Word)
  | move(target: Slot, source: Slot)
  | force(Slot)
  | build(target: Slot, Object, parts: List<Slot>)
  // Fills in one word of a new object, which refers to something that was built after it.
  | patch(object: Slot, offset: Size, source: Slot)
  | calculate(target: Slot, Operator, left: Slot, right: Operand)
  | jump_unless(Relation, left: Slot, right: Operand, Distance)
  // Has a distance for each constructor from `lowest` on. Any other value goes on to the next
  // instruction.
  | select(subject: Slot, lowest: Size, distances: List<Distance>)
  | unpack(subject: Slot, targets: List<Slot>)
  // These call a routine with exactly what it takes.
  | call(target: Slot, routine: Size, arguments: List<Slot>)
  | tail_call(routine: Size, arguments: List<Slot>)
  // Comes straight after a `call`, and does nothing if that returns. If the call ends in a fault
  // that a fallback covers, the frame carries on this far from here.
  | on_fault(Distance)
  // These give an argument to whatever function is in a slot. See `application`.
  | apply(target: Slot, function: Slot, argument: Slot, remaining: Size)
  | tail_apply(function: Slot, argument: Slot)
  // Returns the slot's value, which is evaluated if it's a thunk.
  | give(Slot)
  // Starts each function if the host has set a limit on calls, or may ask for slices.
  | count_call
  | no_match
  | raise(message: u32)
  | trace(label: u32)
  | halt

pub data Instruction {
  op: Op,
  top: Slot,             // The first slot that isn't in use, which is where a new frame can go.
  work: Work = Work {},  // What the routine has done on its way here.
}

// A routine's parameters are its captures, and then its arguments. The sizes are as it was
// compiled.
pub data Routine {
  entry: Label = 0,
  parameter_count: Size = 0,
  size: Size = 0,
  frame_size: Size = 0,
  names_itself: Bool = false,
}

// The word that starts one of the routine's thunks or functions.
pub fn Routine.code_word(self, capture_count: Size) -> Word {
  word.pack(word.code_tag, capture_count, @entry)
}

// What a top-level value is known to give: a function, and constants for its first arguments.
pub data Partial { routine: Size, arity: Size, arguments: List<Word> }

pub data Bytecode {
  instructions: List<Instruction>,
  constructors: List<Constructor>,
  routines: List<Routine>,  // The top-level definitions come first, in order.
  globals: List<Word>,
  value_count: Size,  // How many of the program's own definitions aren't functions.
  partials: Map<Size, Partial> = Map(),
  texts: List<Text>,  // The messages of errors, and the labels of traces.
  largest_frame: Size,
  has_fallbacks: Bool = false,  // If not, a fault needn't look for one.
}

// The frame that the host starts returns to this instruction.
pub const halt_label: Label = 0

// The routine that the host uses to evaluate whatever it has put in slot 0.
pub const evaluate_label: Label = 1

pub fn Bytecode.new(
  take constructors: List<Constructor>,
  take globals: List<Word>,
  value_count: Size,
) -> Bytecode {
  Bytecode {
    instructions: [Instruction { op: :halt, top: 0 }, Instruction { op: :give(0), top: 1 }],
    constructors,
    routines: [],
    globals,
    value_count,
    texts: [],
    largest_frame: 1,
  }
}

// Appends a routine's instructions, and returns its entry.
pub fn Bytecode.append(edit self, take body: List<Instruction>) -> Label {
  entry = Label(@instructions.size)
  for instruction in body { @largest_frame = max(@largest_frame, instruction.top) }
  @instructions.append(body)
  entry
}

// Returns the instructions for a call whose function may take any number of arguments. There's one
// for each argument, which applies the result so far. A function that takes n of them gathers them
// from n instructions, and returns as if the last of those had called it. So extra arguments need
// no other record. A tail call has no target, and `spare` gives the target of each other link.
pub fn application(
  target: Slot?,
  function: Slot,
  arguments: [Slot],
  spare: fn(Int) -> Slot,
) -> List<Op> {
  List.filled_by(arguments.size, used => {
    (so_far, remaining) =
      (if used == 0 { function } else { spare(used - 1) }, arguments.size - used)
    if remaining > 1 {
      return Op.apply(spare(used), so_far, arguments[used], remaining)
    }

    match target {
      some(slot) => Op.apply(slot, so_far, arguments[used], remaining)
      none => Op.tail_apply(so_far, arguments[used])
    }
  })
}

// Adds a routine that applies the function in slot 0 to the slots after it, for the host's calls.
pub fn Bytecode.add_caller(edit self, argument_count: Size, work: Work) -> Label {
  if argument_count == 0 { return @append([Instruction { op: :give(0), top: 1, work }]) }
  arguments = List.filled_by(argument_count, position => Slot(position + 1))
  spare = Slot(argument_count + 1)
  ops = application(target: none, function: 0, arguments, _ => spare)
  @append(ops.map(op => Instruction { op, top: spare + 1, work }))
}

pub fn Bytecode.add_text(edit self, text: Str) -> u32 {
  @texts.push(text)
  u32(@texts.size - 1)
}

pub fn Object.pointer(self, address: word.Address) -> Word {
  match self {
    :thunk(_) => word.pack(word.thunk_tag, 0, address)
    :function(_, arity) => word.pack(word.function_tag, arity, address)
    :data(constructor) => word.pack(word.data_tag, constructor, address)
  }
}

// The routine that an instruction calls, or builds something for.
pub fn Op.routine(self) -> Size? {
  match self {
    :call(_, routine, _) | :tail_call(routine, _) => routine
    :build(_, :thunk(routine) | :function(routine, _), _) => routine
    else => none
  }
}

// How far a `select` jumps for a value that isn't a thunk.
pub inline fn distance_for(subject: Word, lowest: Size, distances: [Distance]) -> Distance {
  if word.tag_of(subject) != word.data_tag { return 1 }
  distances.get(word.detail_of(subject) - lowest) else 1
}

// Adds an instruction that goes on to a routine, wherever its entry is by then.
pub fn Bytecode.add_stub(edit self, routine: Size) -> Label {
  count = @routines[routine].parameter_count
  op = Op.tail_call(routine, List.filled_by(count, position => Slot(position)))
  @append([Instruction { op, top: Slot(count) }])
}

// One link in the chain of instructions that `application` makes.
pub data Application { argument: Slot, target: Slot? }

pub fn Bytecode.application_at(self, label: Int) -> Application {
  match @instructions[label].op {
    :apply(target, _, argument, _) => Application { argument, target }
    :tail_apply(_, argument) => Application { argument, target: none }
    else => panic("an application has an instruction for each argument")
  }
}
