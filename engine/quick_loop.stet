// Runs quick forms, until it meets something that they can't do. It then leaves with nothing
// changed, so that the general instruction can run instead.

part of processor

const max_captures = 32

// Room for the near slots, and for a few captures to be copied past them.
const quick_margin = frame.near_slots + 2 * max_captures

// The heap has this much past its limit, so that one test covers any allocation, and so that
// captures can be read in fours.
const heap_slack = 2 * max_captures

type Detour = force | leave

fn Processor.take_quick_steps(edit self, code: Bytecode) {
  if not @is_in_bounds() { return }

  // The label is passed around by itself, since as a field it wouldn't stay in a register.
  var at = @next
  loop {
    invariant @is_in_bounds()

    at = @quick_step(code, at) catch detour {
      if detour is :leave { break }
      [first, second] = @quick.steps[at].needs
      @quick_force(at, if word.is_thunk(@slot(first)) { first } else { second }) catch _ { break }
    }
  }

  @next = at
}

// This is all that the quick loop needs in order to do without most checks.
inline fn Processor.is_in_bounds(self) -> Bool {
  1 <= @frame <= @stack_limit <= @stack.size - quick_margin
    and 0 <= @free
    and @limit <= min(@heap.size, word.max_address) - heap_slack
}

// Runs the step at a label, and returns the next label, as the functions that take `at` all do.
inline fn Processor.quick_step(edit self, code: Bytecode, at: Int) -> Int fails Detour {
  spec form = old @quick.steps[at].quick
  spec op = code.instructions[at].op

  claim if (old self).is_in_bounds() { @is_in_bounds() }

  // A step that's left to the general instruction hasn't been half done.
  claim if fails { identical(self, old self) }

  // Only `count_call` uses up a call, and never one that isn't left.
  claim @calls_left == old @calls_left - Int(succeeds and form is :count_call)
  claim @calls_left >= min(old @calls_left, 0)

  // The form for an `on_fault` just goes on to the next instruction.
  claim if form.does_nothing() { succeeds and result == at + 1 and @stack == old @stack }

  // Nothing is built but what the form names, and partial functions.
  claim @free == old @free
    or form.builds()
    or form is :apply_1(_) | :apply_2(_) | :apply_3(_) | :apply_many(..)

  // A comparison jumps as its instruction should, and a calculation stores its exact answer.
  claim if succeeds and at < code.instructions.size {
    if form.compares_as(op) {
      jumps_by(op, @stack, @frame, result - at) and @stack == old @stack
    }
  }

  claim if succeeds and at < code.instructions.size {
    if form.calculates_as(op) {
      calculates(op, old @stack, @stack, @frame) and result == at + 1
    }
  }

  claim if succeeds
      and code.instructions.get(at + 1) is some(next)
      and form.does_both(op, next.op) {
    calculates(op, old @stack, @stack, @frame)
      and jumps_by(next.op, @stack, @frame, result - at - 1)
  }

  match @quick.steps[at].quick {
    :unseen | :general => fail :leave
    :constant(target, value) => @set(at, target, value)
    :move(move) => @set(at, move.target, @slot(move.source))
    :force(slot) => if word.is_thunk(@slot(slot)) { fail :force } else { at + 1 }
    :count_call => {
      if @calls_left <= 0 { fail :leave }
      @calls_left -= 1
      at + 1
    }
    :trace(label) => {
      @traced.push(label)
      at + 1
    }
    :add(target, left, right) => @set(at, target, add(@number(left), @number(right)))
    :subtract(target, left, right) => @set(at, target, subtract(@number(left), @number(right)))
    :multiply(target, left, right) => @set(at, target, multiply(@number(left), @number(right)))
    :divide(target, left, right) => @set(at, target, divide(@number(left), @number(right)))
    :remainder(target, left, right) => @set(at, target, remainder(@number(left), @number(right)))
    :add_number(target, left, right) => @set(at, target, add(@number(left), right))
    :multiply_by_number(target, left, right) => @set(at, target, multiply(@number(left), right))
    :divide_by_number(target, left, right) => @set(at, target, divide(@number(left), right))
    :remainder_by_number(target, left, right) => @set(at, target, remainder(@number(left), right))
    :if_less(left, right, distance) => branch(at, @number(left) < @number(right), distance)
    :if_at_most(left, right, distance) => branch(at, @number(left) <= @number(right), distance)
    :if_greater(left, right, distance) => branch(at, @number(left) > @number(right), distance)
    :if_at_least(left, right, distance) => branch(at, @number(left) >= @number(right), distance)
    :if_equal(left, right, distance) => branch(at, @number(left) == @number(right), distance)
    :if_different(left, right, distance) => branch(at, @number(left) != @number(right), distance)
    :if_less_than_number(left, limit, distance) => branch(at, @number(left) < limit, distance)
    :if_greater_than_number(left, limit, distance) => branch(at, @number(left) > limit, distance)
    :if_number(left, right, distance) => branch(at, @number(left) == right, distance)
    :if_not_number(left, right, distance) => branch(at, @number(left) != right, distance)
    :select_0(fork) => @quick_select(at, fork, [])
    :select_1(fork, fields) => @quick_select(at, fork, fields)
    :select_2(fork, fields) => @quick_select(at, fork, fields)
    :select_3(fork, fields) => @quick_select(at, fork, fields)
    :select_from_table => {
      :select(subject, lowest, distances) = code.instructions[at].op else fail :leave
      if word.is_thunk(@slot(subject)) { fail :force }
      at + bytecode.distance_for(@slot(subject), lowest, distances)
    }
    :unpack(subject, fields, count) => {
      @quick_unpack(@slot(subject), fields, count)
      at + 1
    }
    :closure_1(closure, captures) => @set(at, closure.target, @new_closure(closure, captures, 1))
    :closure_2(closure, captures) => @set(at, closure.target, @new_closure(closure, captures, 2))
    :closure_3(closure, captures) => @set(at, closure.target, @new_closure(closure, captures, 3))
    :closure_many(closure, captures, count) => {
      @set(at, closure.target, @new_closure(closure, captures, count))
    }
    :data_2(target, kind, fields) => @set(at, target, @new_data(kind, fields, 2))
    :data_many(target, kind, fields, count) => @set(at, target, @new_data(kind, fields, count))
    :apply_1(chain) => @quick_apply(at, chain, 1)
    :apply_2(chain) => @quick_apply(at, chain, 2)
    :apply_3(chain) => @quick_apply(at, chain, 3)
    :apply_many(chain, count) => @quick_apply(at, chain, count)
    :call_0(entry) => @quick_call(at, entry, [])
    :call_1(entry, moves) => @quick_call(at, entry, moves)
    :call_2(entry, moves) => @quick_call(at, entry, moves)
    :call_3(entry, moves) => @quick_call(at, entry, moves)
    :call_many(entry, moves, count) => @quick_call(at, entry, moves, count)
    :tail_call_0(entry) => @jump(at, entry, [])
    :tail_call_1(entry, moves) => @jump(at, entry, moves)
    :tail_call_2(entry, moves) => @jump(at, entry, moves)
    :tail_call_3(entry, moves) => @jump(at, entry, moves)
    :tail_call_4(entry, moves) => @jump(at, entry, moves)
    :tail_call_many(entry, moves, count) => @jump(at, entry, moves, count)
    :give(slot) => {
      value = @slot(slot)
      if word.is_thunk(value) { @quick_give_thunk(at, slot) } else { @quick_give(at, value) }
    }
    :if_sum_less(sum, limit, distance) => branch(at, @sum(sum) < limit, distance, size: 2)
    :if_sum_greater(sum, limit, distance) => branch(at, @sum(sum) > limit, distance, size: 2)
    :if_sum(sum, expected, distance) => branch(at, @sum(sum) == expected, distance, size: 2)
    :if_not_sum(sum, expected, distance) => branch(at, @sum(sum) != expected, distance, size: 2)
    :if_remainder(target, left, right, expected, distance) => {
      answer = @keep(target, remainder(@number(left), @number(right)))
      branch(at, answer == expected, distance, size: 2)
    }
    :if_not_remainder(target, left, right, expected, distance) => {
      answer = @keep(target, remainder(@number(left), @number(right)))
      branch(at, answer != expected, distance, size: 2)
    }
    :add_number_and_call(target, left, right, entry, header) => {
      callee = @callee(header)
      _ = @sum(Sum { target, left, right })
      @start_frame(callee, header)
      entry
    }
    :add_number_and_jump(target, left, right, entry) => {
      _ = @sum(Sum { target, left, right })
      @jump(at, entry, [])
    }
    :add_and_jump(target, left, right, entry) => {
      _ = @keep(target, add(@number(left), @number(right)))
      @jump(at, entry, [])
    }
    :give_sum(left, right) => @quick_give(at, add(@number(left), @number(right)))
    :give_constant(value) => @quick_give(at, value)
    :give_data_2(kind, fields) => @quick_give(at, @new_data(kind, fields, 2))
    :give_data_many(kind, fields, count) => @quick_give(at, @new_data(kind, fields, count))
    :give_cell_1(closure, captures, kind, head) => @give_cell(at, closure, captures, 1, kind, head)
    :give_cell_2(closure, captures, kind, head) => @give_cell(at, closure, captures, 2, kind, head)
    :give_cell_3(closure, captures, kind, head) => @give_cell(at, closure, captures, 3, kind, head)
    :give_cell_many(closure, captures, count, kind, head) => {
      @give_cell(at, closure, captures, count, kind, head)
    }
  }
}

inline fn Processor.set(edit self, at: Int, target: Near, value: Word) -> Int {
  @stack[@frame + target] = value
  at + 1
}

inline fn Processor.keep(edit self, target: Near, value: Word) -> Word {
  @stack[@frame + target] = value
  value
}

inline fn Processor.number(self, slot: Near) -> NumberWord fails Detour {
  value = @slot(slot)
  if not word.is_number(value) { fail :force }
  value
}

inline fn Processor.sum(edit self, sum: Sum) -> Word {
  @keep(sum.target, add(@number(sum.left), sum.right))
}

inline fn add(left: NumberWord, right: NumberWord) -> NumberWord {
  word.sum(left, right) else fail Detour.leave
}

inline fn subtract(left: NumberWord, right: NumberWord) -> NumberWord {
  word.difference(left, right) else fail Detour.leave
}

inline fn multiply(left: NumberWord, right: NumberWord) -> NumberWord {
  word.product(left, right) else fail Detour.leave
}

inline fn divide(left: NumberWord, right: NumberWord) -> NumberWord {
  if word.to_number(right) == 0 { fail Detour.leave }
  word.quotient(left, right) else fail Detour.leave
}

inline fn remainder(left: NumberWord, right: NumberWord) -> NumberWord {
  if word.to_number(right) == 0 { fail Detour.leave }
  word.remainder(left, right)
}

// `size` is how many instructions the step covers.
inline fn branch(at: Int, holds: Bool, distance: Distance, size: Int = 1) -> Int {
  if holds { at + size } else { at + distance }
}

inline fn Processor.quick_select(edit self, at: Int, fork: Fork, fields: [Near]) -> Int {
  value = @slot(fork.subject)
  if word.kind_of(value) == fork.kind {
    @quick_unpack(value, fields, fields.size)
    at + fork.distance
  } else if word.is_thunk(value) {
    @quick_force(at, fork.subject)
  } else {
    branch(at, word.kind_of(value) != fork.other_kind, fork.other_distance)
  }
}

inline fn Processor.quick_unpack(edit self, data: Word, fields: [Near], count: Int) {
  if fields.is_empty() { return }
  address = @readable(data)
  @heap.prefetch(address + 48)  // The rest of a list was usually built soon after.
  for position, field in fields {
    if position == count { break }
    @stack[@frame + field] = @heap[address + position]
  }
}

// Returns an object's address, past which a whole `heap_slack` can be read.
inline fn Processor.readable(self, pointer: Word) -> Address fails Detour {
  address = word.high_half(pointer)
  if address > @limit { fail :leave }
  address
}

// Returns where the next object goes, with a whole `heap_slack` of room.
inline fn Processor.room(self) -> Address fails Detour {
  if @free >= @limit { fail :leave }
  @free
}

// This loop and those like it have a fixed bound, so that they're fully unrolled.
inline fn Processor.store(edit self, address: Int, slots: [Near], count: Int) {
  for position, slot in slots {
    if position == count { break }
    @heap[address + position] = @slot(slot)
  }
}

inline fn Processor.new_closure(edit self, closure: Closure, captures: [Near], count: u8) -> Word {
  address = @room()
  @heap[address] = closure.code_word
  @store(address + 1, captures, count)
  @free = address + 1 + count
  word.pointer_to(address, closure.kind)
}

inline fn Processor.new_data(edit self, kind: Kind, fields: [Near], count: u8) -> Word {
  address = @room()
  @store(address, fields, count)
  @free = address + count
  word.pointer_to(address, kind)
}

inline fn Processor.give_cell(
  edit self,
  at: Int,
  closure: Closure,
  captures: [Near],
  count: u8,
  kind: Kind,
  head: Near,
) -> Int {
  cell = @room()
  @heap[cell] = @slot(head)
  @heap[cell + 1] = word.pointer_to(cell + 2, closure.kind)
  @heap[cell + 2] = closure.code_word
  @store(cell + 3, captures, count)
  @free = cell + 3 + count
  @quick_give(at, word.pointer_to(cell, kind))
}

inline fn Processor.quick_apply<n>(edit self, at: Int, chain: Chain<n>, count: u8) -> Int {
  spec given = (old self).word_in(chain.function)
  spec arity = word.detail_of(given)
  spec slots = chain.arguments.map(slot => Int(slot)).first_items(min(arity, count))

  claim if (old self).is_in_bounds() { @is_in_bounds() }
  claim if fails { identical(self, old self) }
  claim @free == old @free or count < arity
  claim if succeeds and arity <= count <= n { has_called(old self, self, given, slots, result) }
  claim if succeeds
      and count < arity
      and count <= n
      and not chain.is_tail
      and (old self).has_allocated(given) {
    has_built_partial(old self, self, given, slots)
      and is_function(@stack.get(@frame + chain.targets[count - 1]), old @free, arity - count)
  }

  function = @slot(chain.function)
  if word.tag_of(function) != word.function_tag { fail Detour.force }
  (address, wanted) = (@readable(function), word.detail_of(function))
  (entry, captured) = (word.address_of(@heap[address]), word.detail_of(@heap[address]))
  if captured > max_captures or wanted == 0 { fail Detour.leave }
  if wanted > count {
    partial = @room()
    @heap[partial] = word.pack(word.code_tag, captured + count, entry)
    for offset in 1..=captured { @heap[partial + offset] = @heap[address + offset] }
    @store(partial + 1 + captured, chain.arguments, count)
    @free = partial + 1 + captured + count
    @statistics.partials_built += 1
    value = word.pack(word.function_tag, wanted - count, partial)
    if chain.is_tail { return @quick_give(at, value) }
    return @set(at + count - 1, chain.targets[count - 1], value)
  }

  // The arguments that aren't wanted yet are copied too, to slots that aren't in use.
  var arguments = [0; n]
  for position in 0..n { arguments[position] = @slot(chain.arguments[position]) }
  if chain.is_tail and wanted == count {
    @quick.steps[at].exits += 1
  } else {
    header = frame.for_call(at + wanted, chain.targets[wanted - 1])
    @start_frame(@callee(header), header)
  }

  @copy_captures(address, captured, @frame)
  for position in 0..n { @stack[@frame + captured + position] = arguments[position] }
  entry
}

inline fn Processor.move_each(edit self, moves: [Move], count: Int) {
  for position, move in moves {
    if position == count { break }
    @stack[@frame + move.target] = @slot(move.source)
  }
}

// Where a new frame would start.
inline fn Processor.callee(self, header: Header) -> Int fails Detour {
  callee = @frame + frame.near_distance(header)
  if callee > @stack_limit { fail :leave }
  callee
}

inline fn Processor.start_frame(edit self, callee: Int, header: Header) {
  @stack[callee - 1] = header
  @frame = callee
}

inline fn Processor.quick_call(
  edit self,
  at: Int,
  entry: Label,
  moves: [Move],
  count: Int = quick.max_operands,
) -> Int {
  header = @quick.steps[at].header
  callee = @callee(header)
  @move_each(moves, count)
  @start_frame(callee, header)
  entry
}

inline fn Processor.jump(
  edit self,
  at: Int,
  entry: Label,
  moves: [Move],
  count: Int = quick.max_operands,
) -> Int {
  @move_each(moves, count)
  @quick.steps[at].exits += 1
  entry
}

inline fn Processor.quick_give(edit self, at: Int, value: Word) -> Int {
  claim if (old self).is_in_bounds() { @is_in_bounds() }
  claim has_left(old self, self, result)
  claim if not word.is_number((old @stack).get((old self).waiting_position() else -1) else 1) {
    has_delivered(old self, self, value)
  }

  @quick.steps[at].exits += 1
  header = @stack[@frame - 1]
  if frame.updates(header) {
    @return_to(@frame - frame.near_distance(header))
    thunk = replace(edit @stack[@frame + frame.slot_of(header)], value)
    @overwrite(word.high_half(thunk), value)
  } else {
    @stack[@frame - 1] = value
    @return_to(@frame - frame.distance(header))
  }

  frame.resume(header)
}

inline fn Processor.return_to(edit self, caller: Int) {
  if caller < host_frame { panic("the host's frame is the lowest") }
  @frame = caller
}

inline fn Processor.quick_force(edit self, at: Int, slot: Near) -> Int fails Detour {
  claim if (old self).is_in_bounds() { @is_in_bounds() }

  // An input, or a thunk that's running, paused or failed, is left to the general instruction.
  claim if fails { identical(self, old self) }
  claim if succeeds {
    (has_reused(old self, self, slot) and result == at)
      or has_started(old self, self, slot, result, new_state: running())
  }

  thunk = @slot(slot)
  if not word.is_thunk(thunk) { fail :leave }
  address = @readable(thunk)
  state = @heap[address]
  if word.is_value(state) { return @retry_with(at, slot, state) }
  if not can_enter(state) { fail :leave }
  header = frame.with_slot(@quick.steps[at].header, slot)
  @start_frame(@callee(@quick.steps[at].header), header)
  @copy_captures(address, word.detail_of(state), @frame)
  @heap[address] = word.running
  word.high_half(state)
}

inline fn Processor.retry_with(edit self, at: Int, slot: Near, value: Word) -> Int {
  if @leads_on(value) { fail Detour.leave }
  @stack[@frame + slot] = value
  at
}

inline fn can_enter(state: Word) -> Bool {
  word.tag_of(state) == word.code_tag and word.detail_of(state) <= max_captures
}

inline fn Processor.quick_give_thunk(edit self, at: Int, slot: Near) -> Int fails Detour {
  proved require word.is_thunk(@word_in(slot))
  claim if (old self).is_in_bounds() { @is_in_bounds() }
  claim if fails { identical(self, old self) }
  claim if succeeds {
    (has_reused(old self, self, slot) and result == at)
      or (has_started(old self, self, slot, result, new_state: (old self).state_for_result())
        and @remembers((old self).address_in(slot)))
  }

  address = @readable(@slot(slot))
  state = @heap[address]
  if word.is_value(state) { return @retry_with(at, slot, state) }
  if not can_enter(state) or @frame + frame.holding_size > @stack_limit { fail :leave }
  @quick.steps[at].exits += 1
  header = @stack[@frame - 1]
  if frame.updates(header) {
    @overwrite(address, @stack[@frame - frame.near_distance(header) + frame.slot_of(header)])
  } else {
    @heap[address] = word.running
    @stack[@frame] = @slot(slot)
    @start_frame(@frame + frame.holding_size, frame.holding_header)
  }

  @copy_captures(address, word.detail_of(state), @frame)
  word.high_half(state)
}

// This copies up to four words too many, which land in slots that aren't in use.
inline fn Processor.copy_captures(edit self, address: Int, count: Int, start: Int) {
  claim if count <= max_captures {
    every offset in 0..count {
      @stack.get(start + offset) == @heap.get(address + 1 + offset)
    }
  }

  claim every position in 0..start { @stack.get(position) == (old @stack).get(position) }
  claim @stack.size == old @stack.size

  @copy_four(address + 1, start)
  if count <= 4 { return }
  for first in 4..max_captures by 4 {
    if first >= count { break }
    @copy_four(address + 1 + first, start + first)
  }
}

inline fn Processor.copy_four(edit self, address: Int, start: Int) {
  for offset in 0..4 { @stack[start + offset] = @heap[address + offset] }
}
