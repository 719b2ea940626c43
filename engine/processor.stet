// Runs bytecode on an explicit stack.
//
// Most of the time goes to the quick loop. The instructions here handle every case, and stand in
// whenever it can't go on.
//
// The host's frame is at the bottom, and has one slot, for the result.
//
// An instruction that stops for want of memory has changed nothing, so it can simply run again.

part call_terms, fallback_terms, host, memory, pausing, quick_loop, thunk_terms

import ../syntax { Operator }
import ./bytecode { Bytecode, Distance, Label, Object, Operand, Slot, evaluate_label, halt_label }
import ./collect { Collector }
import ./fault { Fault }
import ./frame { Header }
import ./handles { Handle, Handles }
import ./liveness { Liveness }
import ./meaning { calculates, has_numbers, jumps_by }
import ./optimize { Optimizer }
import ./paused { PausedStacks, root_position }
import ./quick { Chain, Closure, Fork, Kind, Move, Near, QuickCode, Step, Sum }
import ./statistics { Statistics, Work }
import ./word { Address, NumberWord, Word }

const host_frame = 1
const first_frame = 2

// Memory is counted in words of 8 bytes.
pub data Options {
  // How many functions one `evaluate` or `apply` may enter. This stops a program that never ends.
  // Work that's cut off is left paused, and whatever needs it next carries on.
  max_calls: Size? = none,

  // How much stack, paused work and reachable graph there may be. It's checked at each full
  // collection, and as the stack or the paused work grows. The default is all that a word can
  // address, which is 16 GiB.
  max_words: Int where 0 <= it <= word.max_address = word.max_address,

  // After a full collection, the heap may grow by this much, as a share of the words in use, and by
  // at least `min_headroom_words`. More room means fewer collections.
  headroom_percent: u16 = 300,
  min_headroom_words: u32 = 1 << 16,

  // Whether each routine is rewritten for speed when it's first needed.
  is_optimized: Bool = true,

  // Whether `run_slice` can be used. Each call then has to be counted, which takes some time.
  allows_slices: Bool = false,
}

pub fn Options.limits_calls(self) -> Bool { @allows_slices or @max_calls is not none }

pub type Processor {
  statistics: Statistics,  // Without what the quick steps have counted.
  optimizer: Optimizer,
  quick: QuickCode,
  pub readonly options: Options,
  next: Int = 0,  // The instruction to run.
  calls_left: Int = 0,  // This is only used if the options limit calls.
  callers: List<Label?> = [],  // The routine for a host's call with each number of arguments.
  delayed_callers: Map<Size, Label> = Map(),  // The same for the host's delayed calls.
  pub held: Handles,
  pub traced: List<u32> = [],  // The labels of the traces that have run, in order.
  faults: Set<Fault> = Set(),  // What the failed thunks failed with.

  stack: List<Word>,
  frame: Int = 0,  // Where slot 0 is.
  stack_limit: Int = first_frame,  // How far `frame` can go before `max_words` is checked again.
  settled_stack: Int = 0,  // The frames below this had no young objects at the last collection.
  liveness: Liveness,

  paused: PausedStacks,
  resumed: Size? = none,  // The paused stack that has the lower frames of this evaluation.
  paused_limit: Int = 0,  // How many words those can take before the next full collection.

  first_stub: Label,        // The word of each top-level definition starts out leading to a stub.
  started: List<u32> = [],  // Where those words are, if their stubs have run. No other can change.

  heap: List<Word>,
  old_size: Address,  // Only a full collection takes anything below this.
  survivors_end: Int,  // What's below this has survived a collection.
  free: Int,  // Where the next object goes.
  limit: Address,  // How far `free` can go before the heap needs more room.
  full_limit: Int,  // How far `free` can go before the next full collection.
  headroom: Int = 0,  // How much room the last full collection left.
  credit: Int = 0,  // How much more young collections may keep, beyond their usual share.
  remembered: List<u32> = [],  // The old words that point to young objects.
  collector: Collector,
}

// Why the inner loop stopped.
type Stop =
  | finished
  | needs_quick_form
  | needs_stack
  | needs_heap(words: Int)
  | needs_call
  | needs_input(handle_position: Size)
  | fault(Fault)

// The run has entered all the functions that it may, and has been paused.
data OutOfCalls {}

// The run needs an input that hasn't been supplied, and has been paused.
pub data Waiting { input: Handle }

pub fn Processor.new(edit code: Bytecode, options: Options) -> Processor {
  var heap: List<Word> = [0]
  first_stub = Label(code.instructions.size)
  for routine in 0..code.globals.size {
    heap.push(word.pack(word.code_tag, 0, code.add_stub(routine)))
  }

  Processor {
    statistics: Statistics { thunks_built: code.value_count },
    options,
    optimizer: Optimizer.new(code),
    quick: QuickCode { steps: List.filled(code.instructions.size, Step {}) },
    stack: List.filled(first_frame + frame_margin(code), 0),
    liveness: Liveness.new(),
    paused: PausedStacks.new(),
    held: Handles.new(),
    collector: Collector.new(),
    first_stub,
    old_size: heap.size,
    survivors_end: heap.size,
    free: heap.size,
    limit: heap.size,
    full_limit: heap.size,
    heap: heap + List.filled(heap_slack, 0),
  }
}

pub fn Processor.totals(self, code: Bytecode) -> Statistics {
  var totals = @statistics
  for (step, exit) in @quick.exits {
    code.instructions[exit].work.add_to(edit totals, times: @quick.steps[step].exits)
  }

  totals
}

pub fn Processor.field(self, data: Word, position: Int) -> Word {
  @heap[word.address_of(data) + position]
}

// Puts a value in a slot of the frame that the next run starts with.
pub inline fn Processor.pass(edit self, slot: Int, value: Word) {
  @stack[first_frame + slot] = value
}

// Returns the routine that applies the function in slot 0 to this many slots after it.
pub inline fn Processor.caller(edit self, edit code: Bytecode, argument_count: Size) -> Label {
  if @callers.get(argument_count) is some(some(entry)) { return entry }
  @add_caller(edit code, argument_count)
}

fn Processor.add_caller(edit self, edit code: Bytecode, argument_count: Size) -> Label {
  entry = code.add_caller(argument_count)
  @callers.grow_to(argument_count + 1, none)
  @callers[argument_count] = entry
  @fit_to(code)
  entry
}

// Makes room for the routines that have been added.
fn Processor.fit_to(edit self, code: Bytecode) {
  @quick.steps.grow_to(code.instructions.size, Step {})
  @stack.grow_to(@stack_limit + frame_margin(code), 0)
}

// Runs the routine at `entry` on what has been passed, and returns its value.
pub inline fn Processor.run(edit self, edit code: Bytecode, entry: Label) -> Word
    fails Fault | Waiting {
  @run_for(edit code, entry, calls: @options.max_calls else Int.max_value()) catch OutOfCalls(_) {
    fail Fault.too_many_calls
  }
}

// Evaluates a word, or returns none if that has been paused after this many calls.
pub fn Processor.run_slice(edit self, edit code: Bytecode, value: Word, calls: Size) -> Word?
    fails Fault | Waiting {
  @pass(0, value)
  @run_for(edit code, evaluate_label, calls) catch OutOfCalls(_) { return none }
}

inline fn Processor.run_for(edit self, edit code: Bytecode, entry: Label, calls: Int) -> Word
    fails Fault | Waiting | OutOfCalls {
  (@next, @frame, @calls_left) = (entry, first_frame, calls)
  @stack[host_frame] = frame.for_call(halt_label, 0)

  // A short run usually needs nothing but the quick loop.
  @run_quickly(code)
  if @next != halt_label { @run_through_faults(edit code) }
  @stack[host_frame]
}

// Only fails with a fault that no fallback covers.
fn Processor.run_through_faults(edit self, edit code: Bytecode) fails Fault | Waiting | OutOfCalls {
  while @next != halt_label {
    @run_until_finished(edit code) catch Fault(fault) {
      if not @unwind(code, fault) { fail fault }
    }
  }
}

fn Processor.run_until_finished(edit self, edit code: Bytecode) fails Fault | Waiting | OutOfCalls {
  loop {
    match @run_until_stopped(code) {
      :finished => @resume(code, @resumed else return, result: copy @stack[host_frame])
      :needs_quick_form => @quicken(edit code)
      :needs_stack => @grow_stack(code)
      :needs_heap(words) => @make_room(code, words)
      :needs_call => {
        @pause(code)
        fail OutOfCalls {}
      }
      :needs_input(position) => {
        input = @held.at(position)
        @pause(code, input)
        fail Waiting { input }
      }
      :fault(fault) => fail fault
    }
  }
}

// Every instruction comes here before it first runs, so the routine that it names is ready by then.
fn Processor.quicken(edit self, edit code: Bytecode) {
  if 0 <= @next - @first_stub < code.globals.size { @started.push(u32(1 + @next - @first_stub)) }
  if @options.is_optimized {
    count = 1 + Int(quick.can_start_run(code.instructions[@next].op))
    for label in @next..@next + count {
      if code.instructions[label].op.routine() is some(routine) {
        @optimizer.prepare(edit code, routine)
      }
    }

    @fit_to(code)
  }

  @quick.quicken(code, Label(@next))
}

// The stack has this much room above its limit, so that only a new frame has to check for room.
// It's enough for the frame itself, and for laying out the arguments of a call above it.
fn frame_margin(code: Bytecode) -> Int { max(2 * code.largest_frame + 2, quick_margin) }

// Ends the frames above the nearest fallback that covers a fault, and returns true with its second
// part next. If there's none, it ends them all. Each thunk that they were evaluating is overwritten
// with the fault, so it won't be evaluated again, and won't be mistaken for a loop.
fn Processor.unwind(edit self, code: Bytecode, fault: Fault) -> Bool {
  spec nearest = nearest_first_part(code, old @stack, old @frame, bottom: host_frame)
  spec must_be_reported = fault is :loop | :too_many_calls | :out_of_memory

  // No fallback hides a loop or a limit.
  claim if must_be_reported { not result }

  // What went wrong stays in the trace, and earns no calls back.
  claim @calls_left == old @calls_left and @traced == old @traced

  // Every other fault goes to the nearest fallback, and no other frame is taken for one.
  claim if nearest is some(start) and code.has_fallbacks and not must_be_reported {
    result and has_fallen_back(old self, self, code, start)
  }

  claim if nearest is none and old @resumed is none { not result }

  (failure, may_fall_back) = (@failure_for(fault), code.has_fallbacks and fault.is_covered())
  @count_work(code, @next)
  while @frame != host_frame {
    invariant if may_fall_back {
      nearest_first_part(code, @stack, @frame, host_frame) == nearest
    }

    header = @stack[@frame - 1]
    @frame -= frame.distance(header)
    if may_fall_back and fallback_for(code, header) is some(second) {
      @next = second
      return true
    }

    if frame.resume(header) != halt_label { @count_work(code, frame.origin(header)) }
    if frame.updates(header) {
      @heap[word.address_of(@slot(frame.slot_of(header)))] = failure
    }
  }

  @unwind_resumed(code, failure, may_fall_back)
}

// Returns where a fallback's second part starts, if the frame with this header is its first part.
inline fn fallback_for(code: Bytecode, header: Header) -> Int? {
  label = frame.resume(header)
  if code.instructions[label].op is :on_fault(distance) { label + distance } else { none }
}

// Returns the first word of a thunk that has failed with this fault.
fn Processor.failure_for(edit self, fault: Fault) -> Word {
  position = @faults.position(fault) else @faults.size
  @faults.add(fault)
  word.pack(word.failed_tag, position, 0)
}

// Counts what a routine did on its way to the instruction at which it ends.
fn Processor.count_work(edit self, code: Bytecode, label: Int) {
  code.instructions[label].work.add_to(edit @statistics)
}

fn Processor.run_until_stopped(edit self, code: Bytecode) -> Stop {
  loop {
    if @quick.steps[@next].quick is not :general { @run_quickly(code) }
    if @quick.steps[@next].quick is :unseen { return :needs_quick_form }
    @step(code) catch stop { return stop }
  }
}

inline fn Processor.step(edit self, code: Bytecode) fails Stop {
  spec op = code.instructions[old @next].op

  // An instruction that's waiting for memory can run again. At most it has staged some arguments.
  claim if fails :needs_heap(_) or fails :needs_stack { has_only_staged(old self, self, code) }

  // So can one that's waiting for a call or an input.
  claim if fails :needs_call or fails :needs_input(_) { identical(self, old self) }

  // Nothing runs above the stack's limit, however much room the widest routine has been given.
  claim (fails :needs_stack) == (old @frame > old @stack_limit)

  // Only `count_call` uses up a call or waits for one, and it only waits when none is left.
  claim @calls_left == old @calls_left - Int(succeeds and op is :count_call)
  claim if not fails :needs_stack {
    (fails :needs_call) == (op is :count_call and old @calls_left == 0)
  }

  // When a fallback's first part returns, its second part isn't started.
  claim if not (fails :needs_stack) and op is :on_fault(_) {
    succeeds and identical(self, Processor { ..old self, next: old @next + 1 })
  }

  // Nothing is built but what a `build` names, and partial functions.
  claim @free == old @free or op is :build(..) | :apply(..) | :tail_apply(..)

  // A comparison of two numbers jumps as it should, and a calculation stores its exact answer.
  claim if succeeds and has_numbers(op, old @stack, old @frame) {
    if op is :jump_unless(..) {
      jumps_by(op, @stack, @frame, @next - old @next) and @stack == old @stack
    } else {
      calculates(op, old @stack, @stack, @frame) and @next == old @next + 1
    }
  }

  // Given room, those only fail if there's no exact answer that fits, and then they say why.
  claim if old @frame <= old @stack_limit and has_numbers(op, old @stack, old @frame) {
    match meaning.fault_of(op, old @stack, old @frame) {
      some(:overflow) => fails :fault(:overflow)
      some(_) => fails :fault(:division_by_zero)
      none => succeeds
    }
  }

  if @frame > @stack_limit { fail Stop.needs_stack }
  match code.instructions[@next].op {
    :constant(target, value) => @put(target, value)
    :move(target, source) => @put(target, @slot(source))
    :force(slot) => if word.is_thunk(@slot(slot)) { @force(code, slot) } else { @next += 1 }
    :build(target, object, parts) => @put(target, @build(code, object, parts))
    :patch(object, offset, source) => {
      @overwrite(word.address_of(@slot(object)) + offset, @slot(source))
      @next += 1
    }
    :calculate(target, operator, left, right) => {
      (a, b) = @numbers(code, left, right) else return
      @put(target, calculate(operator, a, b))
    }
    :jump_unless(relation, left, right, distance) => {
      (a, b) = @numbers(code, left, right) else return
      @next += if bytecode.is_satisfied(bytecode.outcomes_for(relation), a, b) {
        1
      } else {
        distance
      }
    }
    :select(subject, lowest, distances) => {
      value = @slot(subject)
      if word.is_thunk(value) { return @force(code, subject) }
      @next += bytecode.distance_for(value, lowest, distances)
    }
    :unpack(subject, targets) => {
      data = @slot(subject)
      for position, target in targets { @stack[@frame + target] = @field(data, position) }
      @next += 1
    }
    :call(target, routine, arguments) => {
      @stage(code, arguments)
      @enter(code, code.routines[routine].entry, arguments.size, frame.for_call(@next + 1, target))
    }
    :on_fault(_) => @next += 1
    :tail_call(routine, arguments) => {
      @stage(code, arguments)
      @enter(code, code.routines[routine].entry, arguments.size, header: none)
    }
    :apply(_, function, _, remaining) => @apply(code, function, remaining)
    :tail_apply(function, _) => @apply(code, function, remaining: 1)
    :give(slot) => if word.is_thunk(@slot(slot)) {
      @give_thunk(code, slot)
    } else {
      @give(code, @slot(slot))
    }
    :count_call => {
      if @calls_left == 0 { fail Stop.needs_call }
      @calls_left -= 1
      @next += 1
    }
    :no_match => fail Stop.fault(:no_match)
    :raise(message) => fail Stop.fault(:error(code.texts[message]))
    :trace(label) => {
      @traced.push(label)
      @next += 1
    }
    :halt => fail Stop.finished
  }
}

inline fn Processor.slot(self, slot: Int) -> Word { @stack[@frame + slot] }

// Stores an instruction's result, and goes on to the next instruction.
inline fn Processor.put(edit self, target: Slot, value: Word) {
  @stack[@frame + target] = value
  @next += 1
}

inline fn Processor.allocate(edit self, words: Int) -> Address {
  if @free + words > @limit { fail Stop.needs_heap(words) }
  @free += words
  @free - words
}

inline fn Processor.build(edit self, code: Bytecode, object: Object, parts: [Slot]) -> Word {
  first_part = Int(object is not :data(_))
  address = @allocate(first_part + parts.size)
  for position, slot in parts { @heap[address + first_part + position] = @slot(slot) }
  if object is :thunk(routine) | :function(routine, _) {
    @heap[address] = code.routines[routine].code_word(parts.size)
  }

  object.pointer(address)
}

// Returns two operands if they're numbers, or else starts to evaluate one. Anything else is only a
// fault once both have been evaluated.
inline fn Processor.numbers(
  edit self,
  code: Bytecode,
  left: Slot,
  right: Operand,
) -> (NumberWord, NumberWord)? {
  (a, b) = (
    @slot(left),
    match right {
      :slot(slot) => @slot(slot)
      :number(number) => number
    },
  )
  if word.is_number(a | b) { return (a, b) }
  if word.is_thunk(a) {
    @force(code, left)
  } else if word.is_thunk(b) and right is :slot(slot) {
    @force(code, slot)
  } else {
    fail Stop.fault(:not_a_number)
  }

  none
}

inline fn calculate(operator: Operator, left: NumberWord, right: NumberWord) -> NumberWord
    fails Stop {
  spec exact = meaning.exact(operator, word.to_number(left), word.to_number(right))

  claim match exact {
    none => fails :fault(:division_by_zero)
    some(number) if word.min_number <= number <= word.max_number =>
      succeeds and word.to_number(result) == number
    else => fails :fault(:overflow)
  }

  answer = match operator {
    :plus => word.sum(left, right)
    :minus => word.difference(left, right)
    :times => word.product(left, right)
    :divided_by | :remainder if right == word.from_number(0) => fail Stop.fault(:division_by_zero)
    :divided_by => word.quotient(left, right)
    :remainder => word.remainder(left, right)
  }

  answer else fail Stop.fault(:overflow)
}

// A call's arguments are laid out here first, where they can't overwrite each other.
inline fn Processor.staging_area(self, code: Bytecode) -> Int { @frame + code.largest_frame + 1 }

inline fn Processor.stage(edit self, code: Bytecode, arguments: [Slot]) {
  start = @staging_area(code)
  for position, slot in arguments { @stack[start + position] = @slot(slot) }
}

// Starts a routine on the staged arguments. A tail call has no header, and reuses the frame.
inline fn Processor.enter(edit self, code: Bytecode, entry: Int, count: Int, header: Header?) {
  spec staged = old @frame + code.largest_frame + 1

  claim @next == entry and @free == old @free
  claim if @frame <= staged {
    every offset in 0..count {
      @stack.get(@frame + offset) == (old @stack).get(staged + offset)
    }
  }

  start = @staging_area(code)
  if header is some(link) { @push_frame(link) } else { @count_work(code, @next) }
  for offset in 0..count {
    invariant if @frame <= start {
      (every done in 0..offset { @stack.get(@frame + done) == (old @stack).get(start + done) })
        and every later in start + offset..start + count {
          @stack.get(later) == (old @stack).get(later)
        }
    }

    @stack[@frame + offset] = @stack[start + offset]
  }

  @next = entry
}

inline fn Processor.push_frame(edit self, header: Header) {
  @frame += frame.distance(header)
  @stack[@frame - 1] = header
}

// Copies the captures of a thunk or a function to a position on the stack.
inline fn Processor.load_captures(edit self, address: Address, start: Int) {
  for offset in 0..word.detail_of(@heap[address]) {
    invariant every done in 0..offset { @stack.get(start + done) == @heap.get(address + 1 + done) }

    @stack[start + offset] = @heap[address + 1 + offset]
  }
}

inline fn Processor.apply(edit self, code: Bytecode, function_slot: Slot, remaining: Size) {
  spec given = (old self).word_in(function_slot)
  spec arity = word.detail_of(given)
  spec slots = argument_slots(code, old @next, min(arity, remaining))
  spec is_applied =
    word.tag_of(given) == word.function_tag and fits_frame(code, old @next, min(arity, remaining))

  claim if fails :needs_heap(_) { has_only_staged(old self, self, code) }

  // A function is never refused, though a partial one may have to wait for memory.
  claim if word.tag_of(given) == word.function_tag {
    succeeds or (remaining < arity and fails :needs_heap(_))
  }

  // Only a function that has too few arguments builds anything.
  claim @free == old @free or (word.tag_of(given) == word.function_tag and remaining < arity)
  claim if succeeds and is_applied and arity <= remaining {
    has_called(old self, self, given, slots, @next)
  }

  claim if succeeds
      and is_applied
      and arity > remaining
      and code.instructions[old @next + remaining - 1].op is :apply(target, _, _, _) {
    has_built_partial(old self, self, given, slots)
      and is_function(@stack.get(@frame + target), old @free, arity - remaining)
  }

  function = @slot(function_slot)
  if word.is_thunk(function) { return @force(code, function_slot) }
  if word.tag_of(function) != word.function_tag { fail Stop.fault(:not_a_function) }
  (address, wanted) = (word.address_of(function), word.detail_of(function))
  (entry, captured) = (word.address_of(@heap[address]), word.detail_of(@heap[address]))
  (start, used) = (@staging_area(code), min(wanted, remaining))
  @load_captures(address, start)
  for offset in 0..used {
    invariant every done in 0..captured {
      @stack.get(start + done) == @heap.get(address + 1 + done)
    }

    invariant if is_applied {
      every done in 0..offset {
        @stack.get(start + captured + done) == (old @stack).get(@frame + slots[done])
      }
    }

    @stack[start + captured + offset] = @slot(code.application_at(@next + offset).argument)
  }

  (count, target) = (captured + used, code.application_at(@next + used - 1).target)
  if used == wanted {
    return @enter(code, entry, count, target.map(slot => frame.for_call(@next + used, slot)))
  }

  partial = @allocate(1 + count)
  @heap[partial] = word.pack(word.code_tag, count, entry)
  @heap[partial + 1..partial + 1 + count].copy_from(@stack[start..start + count])
  @statistics.partials_built += 1
  @next += used - 1
  value = word.pack(word.function_tag, wanted - used, partial)
  if target is some(slot) { @put(slot, value) } else { @give(code, value) }
}

// Replaces the thunk in a slot with its value. The current instruction then runs again.
inline fn Processor.force(edit self, code: Bytecode, slot: Slot) {
  spec state = (old self).state_of(slot)
  spec tag = word.tag_of(state)
  spec is_near = code.instructions[old @next].top < frame.near_slots
  spec awaited = if (old self).is_elsewhere(state) and is_near {
    (old self).awaited_by(state)
  } else {
    none
  }

  // A thunk that's needed while this evaluation is running it is a loop. Otherwise only a failed
  // one or an unsupplied input stops the step, and one that's paused carries on unless it's
  // waiting.
  claim if (old self).is_running(state) { fails :fault(:loop) }
  claim fails == ((old self).always_stops(state) or awaited is not none)
  claim if tag == word.input_tag { fails :needs_input(at) and at == word.address_of(state) }
  claim if awaited is some(input) { fails :needs_input(at) and at == handles.position_of(input) }

  claim if fails { identical(self, old self) }
  claim if succeeds and tag == word.running_tag and is_near {
    (old self).stopped_at(state) == @next
  }

  claim if word.is_value((old self).state_of(slot)) {
    has_reused(old self, self, slot) and @next == old @next
  }

  claim if tag == word.code_tag and is_near {
    has_started(old self, self, slot, @next, mark: running())
      and @waiting_position() == old @frame + slot
  }

  thunk = @slot(slot)
  if @follow(slot) { return }
  top = code.instructions[@next].top
  if top < frame.near_slots {
    @stop_if_waiting(thunk)
    @push_frame(frame.for_thunk(@next, top, slot))
    @enter_thunk(code, thunk, word.pack(word.running_tag, 0, 0))
  } else {
    // A header can't name this slot, so the thunk is evaluated from a small frame.
    @push_frame(frame.for_detour(@next, top))
    @stack[@frame] = thunk
    @next = evaluate_label
  }
}

// Handles a slot's thunk unless it's one to start or to take up, and returns whether it did.
inline fn Processor.follow(edit self, slot: Slot) -> Bool {
  state = @heap[word.address_of(@slot(slot))]
  match word.tag_of(state) {
    word.code_tag => return false
    word.running_tag if word.is_paused(state) and word.detail_of(state) != @resumed => return false
    word.running_tag => fail Stop.fault(:loop)
    word.failed_tag => fail Stop.fault(@faults.key_at(word.detail_of(state)))
    word.input_tag => fail Stop.needs_input(word.address_of(state))
    else => {
      @shorten_chain(word.address_of(@slot(slot)))
      @stack[@frame + slot] = state
    }
  }

  true
}

// A thunk that's waiting would only stop again, so its frames are left where they are.
inline fn Processor.stop_if_waiting(self, thunk: Word) {
  if @awaited_by(@heap[word.address_of(thunk)]) is some(input) {
    fail Stop.needs_input(handles.position_of(input))
  }
}

// Thunks that return paused ones can form a chain of any length, each pointing to the next. So one
// that's read skips a link, and reading them all takes little more time than walking it once.
inline fn Processor.shorten_chain(edit self, address: Address) {
  link = copy @heap[address]
  if not @leads_on(link) { return }

  // A word mustn't be remembered twice. One that has been points to a young thunk, which can skip.
  if address < @old_size and word.points_above(link, @old_size) { return }
  @overwrite(address, @heap[word.address_of(link)])
}

// Whether a word is a thunk that has been overwritten with another.
inline fn Processor.leads_on(self, link: Word) -> Bool {
  word.is_thunk(link) and word.is_thunk(@heap[word.address_of(link)])
}

// The captures are copied to the frame, so a running thunk keeps nothing alive by itself.
inline fn Processor.enter_thunk(edit self, code: Bytecode, thunk: Word, mark: Word) {
  address = word.address_of(thunk)
  if word.is_paused(@heap[address]) { return @take_up(code, thunk) }
  @load_captures(address, @frame)
  @next = word.address_of(@heap[address])
  @overwrite(address, mark)
}

inline fn Processor.give(edit self, code: Bytecode, value: Word) {
  claim has_left(old self, self, @next) and has_delivered(old self, self, value)

  @count_work(code, @next)
  header = @stack[@frame - 1]
  var target = @frame - 1
  @frame -= frame.distance(header)
  if frame.updates(header) {
    target = @frame + frame.slot_of(header)
    @overwrite(word.address_of(@stack[target]), value)
  }

  @stack[target] = value
  @next = frame.resume(header)
}

// If the frame has a thunk to overwrite, both will have the same value. So the new one is made to
// point to it, and takes over the frame, and a chain of them takes no more stack than one. But a
// paused one is pointed to instead, and is left to the caller, so its frames can stay where they
// are.
inline fn Processor.give_thunk(edit self, code: Bytecode, slot: Slot) {
  spec state = (old self).state_of(slot)
  spec tag = word.tag_of(state)
  spec updates = (old self).waiting_position() is not none
  spec awaited = if (old self).is_elsewhere(state) and not updates {
    (old self).awaited_by(state)
  } else {
    none
  }

  claim if (old self).is_running(state) { fails :fault(:loop) }
  claim fails == ((old self).always_stops(state) or awaited is not none)
  claim if tag == word.input_tag { fails :needs_input(at) and at == word.address_of(state) }
  claim if awaited is some(input) { fails :needs_input(at) and at == handles.position_of(input) }

  claim if fails { identical(self, old self) }
  claim if succeeds and tag == word.running_tag {
    if updates {
      has_left(old self, self, @next) and has_delivered(old self, self, (old self).word_in(slot))
    } else {
      (old self).stopped_at(state) == @next
    }
  }

  claim if word.is_value((old self).state_of(slot)) {
    has_reused(old self, self, slot) and @next == old @next
  }

  claim if tag == word.code_tag {
    has_started(old self, self, slot, @next, mark: (old self).mark_for_result())
      and @remembers((old self).address_in(slot))
  }

  thunk = @slot(slot)
  if @follow(slot) { return }
  header = @stack[@frame - 1]
  if frame.updates(header) and word.is_paused(@heap[word.address_of(thunk)]) {
    return @give(code, thunk)
  }

  @stop_if_waiting(thunk)
  @count_work(code, @next)
  if frame.updates(header) {
    @enter_thunk(code, thunk, @stack[@frame - frame.distance(header) + frame.slot_of(header)])
  } else {
    @stack[@frame] = thunk
    @push_frame(frame.for_thunk(evaluate_label, cell: 1, slot: 0))
    @enter_thunk(code, thunk, word.pack(word.running_tag, 0, 0))
  }
}
