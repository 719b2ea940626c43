// The state of the processor, which runs bytecode on an explicit stack. Its parts do the work:
//
//   running        runs a routine for the host, and deals with whatever stops it
//   quick_loop     runs the usual case of each instruction, and takes most of the time
//   instructions   runs any case of any instruction, with calls and thunks
//   fallbacks      unwinds a fault
//   pausing        puts an evaluation aside, and brings it back
//   memory         makes room, and checks `max_words`
//   host           builds the host's values, and looks after its inputs
//
// The parts named for terms only say what the claims mean, and are never run.
//
// The host's frame is at the bottom of the stack, and has one slot, for the result.

part calls, fallbacks, host, instructions, memory, pausing, quick_loop, running, thunks
part call_terms, fallback_terms, thunk_terms

import ../syntax { Operator }
import ./bytecode { Bytecode, Distance, Label, Object, Operand, Slot, evaluate_label, halt_label }
import ./collect { Collector }
import ./fault { Fault }
import ./frame { Header }
import ./handles { Handle, Handles }
import ./liveness { Liveness }
import ./meaning { calculates, has_numbers, jumps_by }
import ./optimize { Optimizer }
import ./options { Options }
import ./paused { PausedStacks, root_position }
import ./quick { Chain, Closure, Fork, Kind, Move, Near, QuickCode, Step, Sum }
import ./statistics { Statistics, Work }
import ./word { Address, NumberWord, Word }

const host_frame = 1
const first_frame = 2

pub type Processor {
  statistics: Statistics,  // Without what the quick steps have counted.
  optimizer: Optimizer,
  quick: QuickCode,
  pub readonly options: Options,
  next: Int = 0,                          // The instruction to run.
  calls_left: Int = 0,                    // This is only used if the options limit calls.
  callers: [List<Label?>; 2] = [[], []],  // For the host's calls, by Timing and argument count.
  pub held: Handles,
  pub traced: List<u32> = [],  // The labels of the traces that have run, in order.
  faults: Set<Fault> = Set(),  // What the failed thunks failed with.

  stack: List<Word>,
  frame: Int = 0,  // Where slot 0 is.
  stack_limit: Int = first_frame,  // How far `frame` can go before `max_words` is checked again.
  settled_stack: Int = 0,  // The frames below this had no young objects at the last collection.
  liveness: Liveness,

  paused: PausedStacks,
  resumed: Size? = none,  // The paused stack that has the lower frames of this evaluation.
  paused_limit: Int = 0,  // How many words those can take before the next full collection.

  // The word of each top-level definition starts out leading to a stub, and those are in order.
  first_stub: Label,
  started_globals: List<u32> = [],  // The addresses of the words whose stubs have run.

  heap: List<Word>,
  old_size: Address,  // Only a full collection takes anything below this.
  survivors_end: Int,  // What's below this has survived a collection.
  free: Int,  // Where the next object goes.
  limit: Address,  // How far `free` can go before the heap needs more room.
  full_limit: Int,  // How far `free` can go before the next full collection.
  headroom: Int = 0,  // How much room the last full collection left.
  credit: Int = 0,  // How much more young collections may keep, beyond their usual share.
  remembered: List<u32> = [],  // The old words that point to young objects.
  collector: Collector,
}

pub fn Processor.new(edit code: Bytecode, options: Options) -> Processor {
  var heap: List<Word> = [0]
  first_stub = Label(code.instructions.size)
  for routine in 0..code.globals.size {
    heap.push(word.pack(word.code_tag, 0, code.add_stub(routine)))
  }

  Processor {
    statistics: Statistics { thunks_built: code.value_count },
    options,
    optimizer: Optimizer.new(code),
    quick: QuickCode { steps: List.filled(code.instructions.size, Step {}) },
    stack: List.filled(first_frame + frame_margin(code), 0),
    liveness: Liveness.new(),
    paused: PausedStacks.new(),
    held: Handles.new(),
    collector: Collector.new(),
    first_stub,
    old_size: heap.size,
    survivors_end: heap.size,
    free: heap.size,
    limit: heap.size,
    full_limit: heap.size,
    heap: heap + List.filled(heap_slack, 0),
  }
}

pub fn Processor.totals(self, code: Bytecode) -> Statistics {
  var totals = @statistics
  for (step, exit) in @quick.exits {
    code.instructions[exit].work.add_to(edit totals, times: @quick.steps[step].exits)
  }

  totals
}

pub fn Processor.field(self, data: Word, position: Int) -> Word {
  @heap[word.address_of(data) + position]
}

// Makes room for the routines that have been added.
fn Processor.fit_to(edit self, code: Bytecode) {
  @quick.steps.grow_to(code.instructions.size, Step {})
  @stack.grow_to(@stack_limit + frame_margin(code), 0)
}

// The stack has this much room above its limit, so that only a new frame has to check for room.
// It's enough for the frame itself, and for laying out the arguments of a call above it.
fn frame_margin(code: Bytecode) -> Int { max(2 * code.largest_frame + 2, quick_margin) }

inline fn Processor.slot(self, slot: Int) -> Word { @stack[@frame + slot] }
