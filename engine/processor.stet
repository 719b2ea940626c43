// Runs bytecode on an explicit stack.
//
// The stack starts with a cell for the host's result. Frames follow,
// each with a header of two words below its slots:
//
//   frame - 2   | the label to resume at               | the caller's frame            |
//   frame - 1   | the thunk to overwrite, or address 0 | where on the stack the result goes |
//
// An instruction that stops for want of memory has changed nothing, so it can simply run again.

part memory

import ./bytecode { Bytecode, JumpTable, Operands, Slot, halt_label }
import ./collect { Collection }
import ./fault { Fault }
import ./handles { Handles }
import ./liveness { Liveness }
import ./word { Address, Word }

const header_size = 2
const result_cell = 0

// What a machine has done since it was made.
pub data Statistics {
  calls: Int = 0,         // How many times the body of a function was entered.
  thunks_built: Int = 0,  // This includes one for each top-level value.
  thunks_evaluated: Int = 0,
  partials_built: Int = 0,
  collections: Int = 0,
  peak_words: Int = 0,  // The most stack and graph in use at any collection or growth of the stack.
}

// Memory is counted in words of 8 bytes.
pub data Options {
  // How many functions one `evaluate` or `apply` may enter. This stops a program that never ends.
  max_calls: Size? = none,

  // How much stack and reachable graph there may be. It's checked whenever either needs more room.
  // The default is all that a word can address, which is 16 GiB.
  max_words: Int where 0 <= it <= word.max_address = word.max_address,

  // After a collection, the heap has room for this much more, as a share of the words in use, and
  // for at least `min_headroom_words`. More room means fewer collections.
  headroom_percent: u16 = 200,
  min_headroom_words: u32 = 1 << 16,
}

pub type Processor {
  pub readonly statistics: Statistics,
  options: Options,
  stack: List<Word>,
  heap: List<Word>,
  spare_heap: List<Word> = [],  // What the next collection will copy into.
  liveness: Liveness,
  next: Int = 0,       // The instruction to run.
  last_call: Int = 0,  // The count of calls that this run must not pass.
  frame: Int = 0,      // Where slot 0 is on the stack.
  pub held: Handles,
  free: Int,                   // Where the next object goes in the heap.
  pub traced: List<u32> = [],  // The labels of the traces that have run, in order.
  faults: List<Fault> = [],    // What the failed thunks failed with.
}

// Why the inner loop stopped.
type Stop = finished | needs_stack | needs_heap(words: Int) | traced(label: u32) | fault(Fault)

data Header { resume: Int, caller: Int, thunk: Address, target: Int }

pub fn Processor.new(code: Bytecode, options: Options) -> Processor {
  var heap: List<Word> = [0]
  for routine in code.routines[..code.globals.size] { heap.push(routine.code_word()) }
  Processor {
    statistics: Statistics { thunks_built: code.globals.count(word.is_thunk) },
    options,
    liveness: Liveness.new(),
    held: Handles.new(),
    free: heap.size,
    stack: [],
    heap,
  }
}

pub fn Processor.field(self, data: Word, position: Int) -> Word {
  @heap[word.address_of(data) + position]
}

// Runs the routine at `entry`, with `slots` as the start of its frame, and returns its value.
pub fn Processor.run(edit self, code: Bytecode, entry: Int, slots: [Word]) -> Word fails Fault {
  @next = entry
  @frame = result_cell + 1 + header_size
  @stack.grow_to(@frame + frame_margin(code), 0)
  @stack[@frame..@frame + slots.size].copy_from(slots)
  @set_header_of(@frame, Header { resume: halt_label, caller: 0, thunk: 0, target: result_cell })

  @last_call = if @options.max_calls is some(calls) {
    @statistics.calls + calls
  } else {
    Int.max_value()
  }

  @run_until_finished(code) catch fault {
    @abandon(fault)
    fail fault
  }

  @stack[result_cell]
}

fn Processor.run_until_finished(edit self, code: Bytecode) fails Fault {
  loop {
    match @run_until_stopped(code) {
      :finished => return
      :needs_stack => @grow_stack(code)
      :needs_heap(words) => @collect(code, words)
      :traced(label) => @traced.push(label)
      :fault(fault) => fail fault
    }
  }
}

// Every frame has this much room above its start, so that only a new frame has to check for room.
// It's enough for the frame itself, and for laying out the arguments of a call above it.
fn frame_margin(code: Bytecode) -> Int { 2 * code.largest_frame + header_size }

// Overwrites each thunk that's being evaluated with the fault. It won't be evaluated again, and
// won't be mistaken for a loop.
fn Processor.abandon(edit self, fault: Fault) {
  position = @faults.find(fault) else @faults.size
  @faults.push_unique(fault)
  loop {
    header = @header_of(@frame)
    if header.thunk != 0 {
      @heap[header.thunk] = word.pack(word.failed_tag, position, 0)
    }

    if header.resume == halt_label { return }
    @frame = header.caller
  }
}

fn Processor.run_until_stopped(edit self, code: Bytecode) -> Stop {
  loop {
    @step(code) catch stop { return stop }
  }
}

inline fn Processor.step(edit self, code: Bytecode) fails Stop {
  match code.instructions[@next].op {
    :constant(target, value) => @put(target, value)
    :move(target, source) => @put(target, @slot(source))
    :force(slot) => if word.is_thunk(@slot(slot)) { @force(code, slot) } else { @next += 1 }
    :build_thunk(target, routine, captures) => {
      thunk = @allocate(1 + Int(captures.count))
      @heap[thunk] = code.routines[routine].code_word()
      @store(code, captures, thunk + 1)
      @statistics.thunks_built += 1
      @put(target, word.pack(word.thunk_tag, 0, thunk))
    }
    :build_function(target, routine, captures) => {
      function = @allocate(1 + Int(captures.count))
      @heap[function] = code.routines[routine].code_word()
      @store(code, captures, function + 1)
      @put(target, word.pack(word.function_tag, code.routines[routine].arity, function))
    }
    :build_data(target, constructor, fields) => {
      data = @allocate(fields.count)
      @store(code, fields, data)
      @put(target, word.pack(word.data_tag, constructor, data))
    }
    :patch(object, offset, source) => {
      @heap[word.address_of(@slot(object)) + offset] = @slot(source)
      @next += 1
    }
    :add(target, left, right) => @calculate(code, target, left, right, word.sum)
    :add_constant(target, left, right) => {
      value = @slot(left)
      if not word.is_number(value) { return @force_numbers(code, left, left) }
      @put(target, word.sum(value, right) else fail Stop.fault(:overflow))
    }
    :subtract(target, left, right) => @calculate(code, target, left, right, word.difference)
    :multiply(target, left, right) => @calculate(code, target, left, right, word.product)
    :divide(target, left, right) => {
      @calculate(code, target, left, right, (a, b) => word.quotient(a, divisor(b)))
    }
    :remainder(target, left, right) => {
      @calculate(code, target, left, right, (a, b) => word.remainder(a, divisor(b)))
    }
    :jump(distance) => @next += distance
    :jump_unless(outcomes, left, right, distance) => {
      (a, b) = (@slot(left), @slot(right))
      if not word.is_number(a | b) { return @force_numbers(code, left, right) }
      @next += if bytecode.is_satisfied(outcomes, a, b) { 1 } else { distance }
    }
    :jump_unless_constant(outcomes, left, right, distance) => {
      value = @slot(left)
      if not word.is_number(value) { return @force_numbers(code, left, left) }
      @next += if bytecode.is_satisfied(outcomes, value, right) { 1 } else { distance }
    }
    :select(subject, table) => @select(code, subject, table)
    :no_match => fail Stop.fault(:no_match)
    :call(target, routine, arguments) => {
      @pass(code, arguments, @next_frame(code))
      @push_frame(code, resume: @next + 1, target, thunk: 0)
      @enter_function(code.routines[routine].entry)
    }
    :tail_call(routine, arguments) => {
      @pass(code, arguments, @frame)
      @enter_function(code.routines[routine].entry)
    }
    :apply(target, function, arguments, is_tail) =>
      @apply(code, target, function, arguments, is_tail)
    :give(slot) => @give(slot)
    :raise(message) => fail Stop.fault(:error(code.texts[message]))
    :trace(label) => {
      @next += 1
      fail Stop.traced(label)
    }
    :halt => fail Stop.finished
  }
}

inline fn Processor.slot(self, slot: Slot) -> Word { @stack[@frame + slot] }

// Stores an instruction's result, and goes on to the next instruction.
inline fn Processor.put(edit self, target: Slot, value: Word) {
  @stack[@frame + target] = value
  @next += 1
}

inline fn Processor.allocate(edit self, words: Int) -> Address {
  if @free + words > @heap.size { fail Stop.needs_heap(words) }
  @free += words
  @free - words
}

// Copies slots into the heap.
inline fn Processor.store(edit self, code: Bytecode, operands: Operands, address: Int) {
  for position, slot in code.slots(operands) { @heap[address + position] = @slot(slot) }
}

// Copies slots to a position on the stack, from first to last.
inline fn Processor.pass(edit self, code: Bytecode, operands: Operands, start: Int) {
  for position, slot in code.slots(operands) { @stack[start + position] = @slot(slot) }
}

// Moves a tail call's arguments down to the start of the current frame.
inline fn Processor.reuse_frame(edit self, start: Int, count: Int) {
  for offset in 0..count { @stack[@frame + offset] = @stack[start + offset] }
}

// Copies words from the heap to a position on the stack.
inline fn Processor.load(edit self, address: Int, count: Int, start: Int) {
  for offset in 0..count { @stack[start + offset] = @heap[address + offset] }
}

inline fn Processor.header_of(self, frame: Int) -> Header {
  (link, result) = (@stack[frame - 2], @stack[frame - 1])
  Header {
    resume: link >> 32,
    caller: link & 0xffff_ffff,
    thunk: word.address_of(result),
    target: result & 0xffff_ffff,
  }
}

inline fn Processor.set_header_of(edit self, frame: Int, header: Header) {
  @stack[frame - 2] = (header.resume << 32) | header.caller
  @stack[frame - 1] = (header.thunk << 32) | header.target
}

inline fn Processor.next_frame(self, code: Bytecode) -> Int {
  @frame + code.instructions[@next].top + header_size
}

// Starts a frame above the current one, whose result will go to the current one's `target`.
inline fn Processor.push_frame(
  edit self,
  code: Bytecode,
  resume: Int,
  target: Slot,
  thunk: Address,
) {
  caller = @frame
  callee = @next_frame(code)
  if callee + frame_margin(code) > @stack.size { fail Stop.needs_stack }
  @frame = callee
  @set_header_of(@frame, Header { resume, caller, thunk, target: caller + target })
}

inline fn Processor.calculate(
  edit self,
  code: Bytecode,
  target: Slot,
  left: Slot,
  right: Slot,
  operation: fn(Word, Word) -> Word? fails Stop,
) {
  (a, b) = (@slot(left), @slot(right))
  if not word.is_number(a | b) { return @force_numbers(code, left, right) }
  @put(target, operation(a, b) else fail Stop.fault(:overflow))
}

inline fn divisor(value: Word) -> Word fails Stop {
  if value == word.from_number(0) { fail Stop.fault(:division_by_zero) }
  value
}

inline fn Processor.select(edit self, code: Bytecode, subject: Slot, table: JumpTable) {
  value = @slot(subject)
  position = word.detail_of(value) - table.lowest
  if word.tag_of(value) == word.data_tag and 0 <= position < table.count {
    choice = code.choices[table.start + position]
    @load(word.address_of(value), choice.field_count, @frame + code.instructions[@next].top)
    @next += choice.distance
  } else if word.is_thunk(value) {
    @force(code, subject)
  } else {
    @next += 1
  }
}

inline fn Processor.apply(
  edit self,
  code: Bytecode,
  target: Slot,
  function_slot: Slot,
  arguments: Operands,
  is_tail: Bool,
) {
  function = @slot(function_slot)
  if word.is_thunk(function) { return @force(code, function_slot) }
  if word.tag_of(function) != word.function_tag { fail Stop.fault(:not_a_function) }
  (address, wanted) = (word.address_of(function), word.detail_of(function))
  (entry, captured) = (word.address_of(@heap[address]), word.detail_of(@heap[address]))
  if arguments.count < wanted {
    partial = @allocate(1 + captured + arguments.count)
    @heap[partial] = word.pack(word.code_tag, captured + arguments.count, entry)
    for offset in 1..=captured { @heap[partial + offset] = @heap[address + offset] }
    @store(code, arguments, partial + 1 + captured)
    @stack[@frame + target] = word.pack(word.function_tag, wanted - arguments.count, partial)
    @statistics.partials_built += 1
    @next += arguments.count
    return
  }

  start = @next_frame(code)
  @load(address + 1, captured, start)
  @pass(code, Operands { ..arguments, count: u32(wanted) }, start + captured)
  if is_tail and arguments.count == wanted {
    @reuse_frame(start, captured + wanted)
  } else {
    @push_frame(code, resume: @next + wanted, target, thunk: 0)
  }

  @enter_function(entry)
}

inline fn Processor.enter_function(edit self, entry: Int) {
  if @statistics.calls == @last_call { fail Stop.fault(:too_many_calls) }
  @statistics.calls += 1
  @next = entry
}

// One of two operands isn't a number. That's only a fault once both have been evaluated.
inline fn Processor.force_numbers(edit self, code: Bytecode, left: Slot, right: Slot) {
  slot = if word.is_thunk(@slot(left)) { left } else { right }
  if not word.is_thunk(@slot(slot)) { fail Stop.fault(:not_a_number) }
  @force(code, slot)
}

// Replaces the thunk in a slot with its value. The current instruction then runs again.
inline fn Processor.force(edit self, code: Bytecode, slot: Slot) {
  thunk = word.address_of(@slot(slot))
  state = @heap[thunk]
  if word.tag_of(state) != word.code_tag { return @follow(slot, state) }
  @push_frame(code, resume: @next, target: slot, thunk)
  @heap[thunk] = word.pack(word.running_tag, 0, 0)
  @enter_thunk(thunk, state)
}

// Handles a thunk whose evaluation has already been started.
inline fn Processor.follow(edit self, slot: Slot, state: Word) {
  tag = word.tag_of(state)
  if tag == word.running_tag { fail Stop.fault(:loop) }
  if tag == word.failed_tag { fail Stop.fault(@faults[word.detail_of(state)]) }
  @stack[@frame + slot] = state
}

// The captures are copied to the frame, so a running thunk keeps nothing alive by itself.
inline fn Processor.enter_thunk(edit self, thunk: Address, code_word: Word) {
  @load(thunk + 1, word.detail_of(code_word), @frame)
  @statistics.thunks_evaluated += 1
  @next = word.address_of(code_word)
}

inline fn Processor.give(edit self, slot: Slot) {
  value = @slot(slot)
  if word.is_thunk(value) { return @give_thunk(slot) }
  header = @header_of(@frame)
  if header.thunk != 0 { @heap[header.thunk] = value }
  @stack[header.target] = value
  @frame = header.caller
  @next = header.resume
}

// Evaluates a thunk in the current frame, so that a chain of them takes no more stack than one. If
// the frame already has a thunk to overwrite, both will have the same value, so the new one is
// made to point to it.
inline fn Processor.give_thunk(edit self, slot: Slot) {
  thunk = word.address_of(@slot(slot))
  state = @heap[thunk]
  if word.tag_of(state) != word.code_tag { return @follow(slot, state) }
  header = @header_of(@frame)
  if header.thunk == 0 {
    @set_header_of(@frame, Header { ..header, thunk })
    @heap[thunk] = word.pack(word.running_tag, 0, 0)
  } else {
    @heap[thunk] = word.pack(word.thunk_tag, 0, header.thunk)
  }

  @enter_thunk(thunk, state)
}
