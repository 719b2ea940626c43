// Runs bytecode on an explicit stack.
//
// Most of the time goes to the quick loop. The instructions here handle every case, and stand in
// whenever it can't go on.
//
// The host's frame is at the bottom, and has one slot, for the result.
//
// An instruction that stops for want of memory has changed nothing, so it can simply run again.

part calls, fallbacks, host, memory, pausing, quick_loop, thunks
part call_terms, fallback_terms, thunk_terms

import ../syntax { Operator }
import ./bytecode { Bytecode, Distance, Label, Object, Operand, Slot, evaluate_label, halt_label }
import ./collect { Collector }
import ./fault { Fault }
import ./frame { Header }
import ./handles { Handle, Handles }
import ./liveness { Liveness }
import ./meaning { calculates, has_numbers, jumps_by }
import ./optimize { Optimizer }
import ./paused { PausedStacks, root_position }
import ./quick { Chain, Closure, Fork, Kind, Move, Near, QuickCode, Step, Sum }
import ./statistics { Statistics, Work }
import ./word { Address, NumberWord, Word }

const host_frame = 1
const first_frame = 2

// Memory is counted in words of 8 bytes.
pub data Options {
  // How many functions one `evaluate` or `apply` may enter. This stops a program that never ends.
  // Work that's cut off is left paused, and whatever needs it next carries on.
  max_calls: Size? = none,

  // How much stack, paused work and reachable graph there may be. It's checked at each full
  // collection, and as the stack or the paused work grows. The default is all that a word can
  // address, which is 16 GiB.
  max_words: Int where 0 <= it <= word.max_address = word.max_address,

  // After a full collection, the heap may grow by this much, as a share of the words in use, and by
  // at least `min_headroom_words`. More room means fewer collections.
  headroom_percent: u16 = 300,
  min_headroom_words: u32 = 1 << 16,

  // Whether each routine is rewritten for speed when it's first needed.
  is_optimized: Bool = true,

  // Whether `run_slice` can be used. Each call then has to be counted, which takes some time.
  allows_slices: Bool = false,
}

pub fn Options.limits_calls(self) -> Bool { @allows_slices or @max_calls is not none }

pub type Processor {
  statistics: Statistics,  // Without what the quick steps have counted.
  optimizer: Optimizer,
  quick: QuickCode,
  pub readonly options: Options,
  next: Int = 0,  // The instruction to run.
  calls_left: Int = 0,  // This is only used if the options limit calls.
  callers: List<Label?> = [],  // The routine for a host's call with each number of arguments.
  delayed_callers: Map<Size, Label> = Map(),  // The same for the host's delayed calls.
  pub held: Handles,
  pub traced: List<u32> = [],  // The labels of the traces that have run, in order.
  faults: Set<Fault> = Set(),  // What the failed thunks failed with.

  stack: List<Word>,
  frame: Int = 0,  // Where slot 0 is.
  stack_limit: Int = first_frame,  // How far `frame` can go before `max_words` is checked again.
  settled_stack: Int = 0,  // The frames below this had no young objects at the last collection.
  liveness: Liveness,

  paused: PausedStacks,
  resumed: Size? = none,  // The paused stack that has the lower frames of this evaluation.
  paused_limit: Int = 0,  // How many words those can take before the next full collection.

  first_stub: Label,        // The word of each top-level definition starts out leading to a stub.
  started: List<u32> = [],  // Where those words are, if their stubs have run. No other can change.

  heap: List<Word>,
  old_size: Address,  // Only a full collection takes anything below this.
  survivors_end: Int,  // What's below this has survived a collection.
  free: Int,  // Where the next object goes.
  limit: Address,  // How far `free` can go before the heap needs more room.
  full_limit: Int,  // How far `free` can go before the next full collection.
  headroom: Int = 0,  // How much room the last full collection left.
  credit: Int = 0,  // How much more young collections may keep, beyond their usual share.
  remembered: List<u32> = [],  // The old words that point to young objects.
  collector: Collector,
}

// Why the inner loop stopped.
type Stop =
  | finished
  | needs_quick_form
  | needs_stack
  | needs_heap(words: Int)
  | needs_call
  | needs_input(handle_position: Size)
  | fault(Fault)

// The run has entered all the functions that it may, and has been paused.
data OutOfCalls {}

// The run needs an input that hasn't been supplied, and has been paused.
pub data Waiting { input: Handle }

pub fn Processor.new(edit code: Bytecode, options: Options) -> Processor {
  var heap: List<Word> = [0]
  first_stub = Label(code.instructions.size)
  for routine in 0..code.globals.size {
    heap.push(word.pack(word.code_tag, 0, code.add_stub(routine)))
  }

  Processor {
    statistics: Statistics { thunks_built: code.value_count },
    options,
    optimizer: Optimizer.new(code),
    quick: QuickCode { steps: List.filled(code.instructions.size, Step {}) },
    stack: List.filled(first_frame + frame_margin(code), 0),
    liveness: Liveness.new(),
    paused: PausedStacks.new(),
    held: Handles.new(),
    collector: Collector.new(),
    first_stub,
    old_size: heap.size,
    survivors_end: heap.size,
    free: heap.size,
    limit: heap.size,
    full_limit: heap.size,
    heap: heap + List.filled(heap_slack, 0),
  }
}

pub fn Processor.totals(self, code: Bytecode) -> Statistics {
  var totals = @statistics
  for (step, exit) in @quick.exits {
    code.instructions[exit].work.add_to(edit totals, times: @quick.steps[step].exits)
  }

  totals
}

pub fn Processor.field(self, data: Word, position: Int) -> Word {
  @heap[word.address_of(data) + position]
}

// Puts a value in a slot of the frame that the next run starts with.
pub inline fn Processor.pass(edit self, slot: Int, value: Word) {
  @stack[first_frame + slot] = value
}

// Returns the routine that applies the function in slot 0 to this many slots after it.
pub inline fn Processor.caller(edit self, edit code: Bytecode, argument_count: Size) -> Label {
  if @callers.get(argument_count) is some(some(entry)) { return entry }
  @add_caller(edit code, argument_count)
}

fn Processor.add_caller(edit self, edit code: Bytecode, argument_count: Size) -> Label {
  entry = code.add_caller(argument_count)
  @callers.grow_to(argument_count + 1, none)
  @callers[argument_count] = entry
  @fit_to(code)
  entry
}

// Makes room for the routines that have been added.
fn Processor.fit_to(edit self, code: Bytecode) {
  @quick.steps.grow_to(code.instructions.size, Step {})
  @stack.grow_to(@stack_limit + frame_margin(code), 0)
}

// Runs the routine at `entry` on what has been passed, and returns its value.
pub inline fn Processor.run(edit self, edit code: Bytecode, entry: Label) -> Word
    fails Fault | Waiting {
  @run_for(edit code, entry, calls: @options.max_calls else Int.max_value()) catch OutOfCalls(_) {
    fail Fault.too_many_calls
  }
}

// Evaluates a word, or returns none if that has been paused after this many calls.
pub fn Processor.run_slice(edit self, edit code: Bytecode, value: Word, calls: Size) -> Word?
    fails Fault | Waiting {
  @pass(0, value)
  @run_for(edit code, evaluate_label, calls) catch OutOfCalls(_) { return none }
}

inline fn Processor.run_for(edit self, edit code: Bytecode, entry: Label, calls: Int) -> Word
    fails Fault | Waiting | OutOfCalls {
  (@next, @frame, @calls_left) = (entry, first_frame, calls)
  @stack[host_frame] = frame.for_call(halt_label, 0)

  // A short run usually needs nothing but the quick loop.
  @run_quickly(code)
  if @next != halt_label { @run_through_faults(edit code) }
  @stack[host_frame]
}

// Only fails with a fault that no fallback covers.
fn Processor.run_through_faults(edit self, edit code: Bytecode) fails Fault | Waiting | OutOfCalls {
  while @next != halt_label {
    @run_until_finished(edit code) catch Fault(fault) {
      if not @unwind(code, fault) { fail fault }
    }
  }
}

fn Processor.run_until_finished(edit self, edit code: Bytecode) fails Fault | Waiting | OutOfCalls {
  loop {
    match @run_until_stopped(code) {
      :finished => @resume(code, @resumed else return, result: copy @stack[host_frame])
      :needs_quick_form => @quicken(edit code)
      :needs_stack => @grow_stack(code)
      :needs_heap(words) => @make_room(code, words)
      :needs_call => {
        @pause(code)
        fail OutOfCalls {}
      }
      :needs_input(position) => {
        input = @held.at(position)
        @pause(code, input)
        fail Waiting { input }
      }
      :fault(fault) => fail fault
    }
  }
}

// Every instruction comes here before it first runs, so the routine that it names is ready by then.
fn Processor.quicken(edit self, edit code: Bytecode) {
  if 0 <= @next - @first_stub < code.globals.size { @started.push(u32(1 + @next - @first_stub)) }
  if @options.is_optimized {
    count = 1 + Int(quick.can_start_run(code.instructions[@next].op))
    for label in @next..@next + count {
      if code.instructions[label].op.routine() is some(routine) {
        @optimizer.prepare(edit code, routine)
      }
    }

    @fit_to(code)
  }

  @quick.quicken(code, Label(@next))
}

// The stack has this much room above its limit, so that only a new frame has to check for room.
// It's enough for the frame itself, and for laying out the arguments of a call above it.
fn frame_margin(code: Bytecode) -> Int { max(2 * code.largest_frame + 2, quick_margin) }

fn Processor.run_until_stopped(edit self, code: Bytecode) -> Stop {
  loop {
    if @quick.steps[@next].quick is not :general { @run_quickly(code) }
    if @quick.steps[@next].quick is :unseen { return :needs_quick_form }
    @step(code) catch stop { return stop }
  }
}

inline fn Processor.step(edit self, code: Bytecode) fails Stop {
  spec op = code.instructions[old @next].op

  // An instruction that's waiting for memory can run again. At most it has staged some arguments.
  claim if fails :needs_heap(_) or fails :needs_stack { has_only_staged(old self, self, code) }

  // So can one that's waiting for a call or an input.
  claim if fails :needs_call or fails :needs_input(_) { identical(self, old self) }

  // Nothing runs above the stack's limit, however much room the widest routine has been given.
  claim (fails :needs_stack) == (old @frame > old @stack_limit)

  // Only `count_call` uses up a call or waits for one, and it only waits when none is left.
  claim @calls_left == old @calls_left - Int(succeeds and op is :count_call)
  claim if not fails :needs_stack {
    (fails :needs_call) == (op is :count_call and old @calls_left == 0)
  }

  // When a fallback's first part returns, its second part isn't started.
  claim if not (fails :needs_stack) and op is :on_fault(_) {
    succeeds and identical(self, Processor { ..old self, next: old @next + 1 })
  }

  // Nothing is built but what a `build` names, and partial functions.
  claim @free == old @free or op is :build(..) | :apply(..) | :tail_apply(..)

  // A comparison of two numbers jumps as it should, and a calculation stores its exact answer.
  claim if succeeds and has_numbers(op, old @stack, old @frame) {
    if op is :jump_unless(..) {
      jumps_by(op, @stack, @frame, @next - old @next) and @stack == old @stack
    } else {
      calculates(op, old @stack, @stack, @frame) and @next == old @next + 1
    }
  }

  // Given room, those only fail if there's no exact answer that fits, and then they say why.
  claim if old @frame <= old @stack_limit and has_numbers(op, old @stack, old @frame) {
    match meaning.fault_of(op, old @stack, old @frame) {
      some(:overflow) => fails :fault(:overflow)
      some(_) => fails :fault(:division_by_zero)
      none => succeeds
    }
  }

  if @frame > @stack_limit { fail Stop.needs_stack }
  match code.instructions[@next].op {
    :constant(target, value) => @put(target, value)
    :move(target, source) => @put(target, @slot(source))
    :force(slot) => if word.is_thunk(@slot(slot)) { @force(code, slot) } else { @next += 1 }
    :build(target, object, parts) => @put(target, @build(code, object, parts))
    :patch(object, offset, source) => {
      @overwrite(word.address_of(@slot(object)) + offset, @slot(source))
      @next += 1
    }
    :calculate(target, operator, left, right) => {
      (a, b) = @numbers(code, left, right) else return
      @put(target, calculate(operator, a, b))
    }
    :jump_unless(relation, left, right, distance) => {
      (a, b) = @numbers(code, left, right) else return
      @next += if bytecode.is_satisfied(bytecode.outcomes_for(relation), a, b) {
        1
      } else {
        distance
      }
    }
    :select(subject, lowest, distances) => {
      value = @slot(subject)
      if word.is_thunk(value) { return @force(code, subject) }
      @next += bytecode.distance_for(value, lowest, distances)
    }
    :unpack(subject, targets) => {
      data = @slot(subject)
      for position, target in targets { @stack[@frame + target] = @field(data, position) }
      @next += 1
    }
    :call(target, routine, arguments) => {
      @stage(code, arguments)
      @enter(code, code.routines[routine].entry, arguments.size, frame.for_call(@next + 1, target))
    }
    :on_fault(_) => @next += 1
    :tail_call(routine, arguments) => {
      @stage(code, arguments)
      @enter(code, code.routines[routine].entry, arguments.size, header: none)
    }
    :apply(_, function, _, remaining) => @apply(code, function, remaining)
    :tail_apply(function, _) => @apply(code, function, remaining: 1)
    :give(slot) => if word.is_thunk(@slot(slot)) {
      @give_thunk(code, slot)
    } else {
      @give(code, @slot(slot))
    }
    :count_call => {
      if @calls_left == 0 { fail Stop.needs_call }
      @calls_left -= 1
      @next += 1
    }
    :no_match => fail Stop.fault(:no_match)
    :raise(message) => fail Stop.fault(:error(code.texts[message]))
    :trace(label) => {
      @traced.push(label)
      @next += 1
    }
    :halt => fail Stop.finished
  }
}

inline fn Processor.slot(self, slot: Int) -> Word { @stack[@frame + slot] }

// Stores an instruction's result, and goes on to the next instruction.
inline fn Processor.put(edit self, target: Slot, value: Word) {
  @stack[@frame + target] = value
  @next += 1
}

inline fn Processor.allocate(edit self, words: Int) -> Address {
  if @free + words > @limit { fail Stop.needs_heap(words) }
  @free += words
  @free - words
}

inline fn Processor.build(edit self, code: Bytecode, object: Object, parts: [Slot]) -> Word {
  first_part = Int(object is not :data(_))
  address = @allocate(first_part + parts.size)
  for position, slot in parts { @heap[address + first_part + position] = @slot(slot) }
  if object is :thunk(routine) | :function(routine, _) {
    @heap[address] = code.routines[routine].code_word(parts.size)
  }

  object.pointer(address)
}

// Returns two operands if they're numbers, or else starts to evaluate one. Anything else is only a
// fault once both have been evaluated.
inline fn Processor.numbers(
  edit self,
  code: Bytecode,
  left: Slot,
  right: Operand,
) -> (NumberWord, NumberWord)? {
  (a, b) = (
    @slot(left),
    match right {
      :slot(slot) => @slot(slot)
      :number(number) => number
    },
  )
  if word.is_number(a | b) { return (a, b) }
  if word.is_thunk(a) {
    @force(code, left)
  } else if word.is_thunk(b) and right is :slot(slot) {
    @force(code, slot)
  } else {
    fail Stop.fault(:not_a_number)
  }

  none
}

inline fn calculate(operator: Operator, left: NumberWord, right: NumberWord) -> NumberWord
    fails Stop {
  spec exact = meaning.exact(operator, word.to_number(left), word.to_number(right))

  claim match exact {
    none => fails :fault(:division_by_zero)
    some(number) if word.min_number <= number <= word.max_number =>
      succeeds and word.to_number(result) == number
    else => fails :fault(:overflow)
  }

  answer = match operator {
    :plus => word.sum(left, right)
    :minus => word.difference(left, right)
    :times => word.product(left, right)
    :divided_by | :remainder if right == word.from_number(0) => fail Stop.fault(:division_by_zero)
    :divided_by => word.quotient(left, right)
    :remainder => word.remainder(left, right)
  }

  answer else fail Stop.fault(:overflow)
}
