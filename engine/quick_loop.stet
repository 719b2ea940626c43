// Runs quick forms, until it meets something that they can't do. It then leaves with nothing
// changed, so that the general instruction can run instead.

part of processor

import arrays

const max_captures = 32

// Room for the near slots, and for a few captures to be copied past them.
const quick_margin = frame.near_slots + 2 * max_captures

// The heap has this much past its limit, so that one test covers any allocation, and so that
// captures can be read in fours.
const heap_slack = 2 * max_captures

type Detour = force | leave

fn Processor.run_quickly(edit self, code: Bytecode) {
  hint.no_inline()
  if not @is_in_bounds() { return }
  loop {
    invariant @is_in_bounds()

    @quick_step(code) catch detour {
      if detour is :leave { return }
      [first, second] = @quick.steps[@next].needs
      @quick_force(if word.is_thunk(@slot(first)) { first } else { second }) catch _ { return }
    }
  }
}

// This is all that the quick loop needs in order to do without most checks.
inline fn Processor.is_in_bounds(self) -> Bool {
  1 <= @frame <= @stack.size - quick_margin
    and 0 <= @free
    and @limit <= min(@heap.size, word.max_address) - heap_slack
}

inline fn Processor.quick_step(edit self, code: Bytecode) fails Detour {
  match @quick.steps[@next].quick {
    :unseen | :general => fail :leave
    :constant(target, value) => @put(target, value)
    :move(move) => @put(move.target, @slot(move.source))
    :force(slot) => {
      if word.is_thunk(@slot(slot)) { fail :force }
      @next += 1
    }
    :count_call => {
      if @calls_left <= 0 { fail :leave }
      @calls_left -= 1
      @next += 1
    }
    :add(target, left, right) => @combine(target, left, right, word.sum)
    :subtract(target, left, right) => @combine(target, left, right, word.difference)
    :multiply(target, left, right) => @combine(target, left, right, word.product)
    :divide(target, left, right) => @combine(target, left, right, quotient)
    :remainder(target, left, right) => @combine(target, left, right, remainder)
    :add_number(target, left, right) => @put_answer(target, word.sum(@number(left), right))
    :multiply_by_number(target, left, right) =>
      @put_answer(target, word.product(@number(left), right))
    :divide_by_number(target, left, right) => @put_answer(target, quotient(@number(left), right))
    :remainder_by_number(target, left, right) =>
      @put_answer(target, remainder(@number(left), right))
    :if_less(left, right, distance) => @compare(left, right, distance, (a, b) => a < b)
    :if_at_most(left, right, distance) => @compare(left, right, distance, (a, b) => a <= b)
    :if_greater(left, right, distance) => @compare(left, right, distance, (a, b) => a > b)
    :if_at_least(left, right, distance) => @compare(left, right, distance, (a, b) => a >= b)
    :if_equal(left, right, distance) => @compare(left, right, distance, (a, b) => a == b)
    :if_different(left, right, distance) => @compare(left, right, distance, (a, b) => a != b)
    :if_less_than_number(left, right, distance) => @jump_unless(@number(left) < right, distance)
    :if_greater_than_number(left, right, distance) => @jump_unless(@number(left) > right, distance)
    :if_number(left, right, distance) => @jump_unless(@number(left) == right, distance)
    :if_not_number(left, right, distance) => @jump_unless(@number(left) != right, distance)
    :select_0(fork) => @quick_select(fork, [])
    :select_1(fork, fields) => @quick_select(fork, fields)
    :select_2(fork, fields) => @quick_select(fork, fields)
    :select_3(fork, fields) => @quick_select(fork, fields)
    :select_from_table => {
      :select(subject, lowest, distances) = code.instructions[@next].op else fail :leave
      if word.is_thunk(@slot(subject)) { fail :force }
      @next += bytecode.distance_for(@slot(subject), lowest, distances)
    }
    :unpack(subject, fields, count) => {
      @quick_unpack(@slot(subject), fields, count)
      @next += 1
    }
    :closure_1(closure, captures) => @put(closure.target, @quick_closure(closure, captures, 1))
    :closure_2(closure, captures) => @put(closure.target, @quick_closure(closure, captures, 2))
    :closure_3(closure, captures) => @put(closure.target, @quick_closure(closure, captures, 3))
    :closure_many(closure, captures, count) =>
      @put(closure.target, @quick_closure(closure, captures, count))
    :data_2(target, kind, fields) => @put(target, @quick_data(kind, fields, 2))
    :data_many(target, kind, fields, count) => @put(target, @quick_data(kind, fields, count))
    :apply_1(chain) => @quick_apply(chain)
    :apply_2(chain) => @quick_apply(chain)
    :apply_3(chain) => @quick_apply(chain)
    :apply_4(chain) => @quick_apply(chain)
    :call_0(entry) => @quick_call(entry, [])
    :call_1(entry, moves) => @quick_call(entry, moves)
    :call_2(entry, moves) => @quick_call(entry, moves)
    :call_3(entry, moves) => @quick_call(entry, moves)
    :call_many(entry, moves, count) => @quick_call(entry, moves, count)
    :tail_call_0(entry) => @quick_tail_call(entry, [])
    :tail_call_1(entry, moves) => @quick_tail_call(entry, moves)
    :tail_call_2(entry, moves) => @quick_tail_call(entry, moves)
    :tail_call_3(entry, moves) => @quick_tail_call(entry, moves)
    :tail_call_4(entry, moves) => @quick_tail_call(entry, moves)
    :tail_call_many(entry, moves, count) => @quick_tail_call(entry, moves, count)
    :give(slot) => {
      value = @slot(slot)
      if word.is_thunk(value) { @quick_give_thunk(slot) } else { @quick_give(value) }
    }
    :if_sum_less(sum, limit, distance) => @jump_past_unless(@sum(sum) < limit, distance)
    :if_sum_greater(sum, limit, distance) => @jump_past_unless(@sum(sum) > limit, distance)
    :if_sum(sum, expected, distance) => @jump_past_unless(@sum(sum) == expected, distance)
    :if_not_sum(sum, expected, distance) => @jump_past_unless(@sum(sum) != expected, distance)
    :if_remainder(target, left, right, expected, distance) => {
      @jump_past_unless(
        @keep(target, remainder(@number(left), @number(right))) == expected,
        distance,
      )
    }
    :if_not_remainder(target, left, right, expected, distance) => {
      @jump_past_unless(
        @keep(target, remainder(@number(left), @number(right))) != expected,
        distance,
      )
    }
    :add_number_and_call(target, left, right, entry, header) => {
      callee = @callee(header)
      _ = @sum(Sum { target, left, right })
      @start_frame(callee, header, entry)
    }
    :add_number_and_jump(target, left, right, entry) => {
      _ = @sum(Sum { target, left, right })
      @quick_tail_call(entry, [])
    }
    :add_and_jump(target, left, right, entry) => {
      _ = @keep(target, word.sum(@number(left), @number(right)))
      @quick_tail_call(entry, [])
    }
    :give_sum(left, right) => @quick_give(word.sum(@number(left), @number(right)) else fail :leave)
    :give_constant(value) => @quick_give(value)
    :give_data_2(kind, fields) => @quick_give(@quick_data(kind, fields, 2))
    :give_data_many(kind, fields, count) => @quick_give(@quick_data(kind, fields, count))
    :give_cell_1(closure, captures, kind, head) => @give_cell(closure, captures, 1, kind, head)
    :give_cell_2(closure, captures, kind, head) => @give_cell(closure, captures, 2, kind, head)
    :give_cell_3(closure, captures, kind, head) => @give_cell(closure, captures, 3, kind, head)
    :give_cell_many(closure, captures, count, kind, head) =>
      @give_cell(closure, captures, count, kind, head)
  }
}

inline fn Processor.number(self, slot: Near) -> Word fails Detour {
  value = @slot(slot)
  if not word.is_number(value) { fail :force }
  value
}

inline fn Processor.combine(
  edit self,
  target: Near,
  left: Near,
  right: Near,
  operation: fn(Word, Word) -> Word?,
) {
  @put_answer(target, operation(@number(left), @number(right)))
}

inline fn Processor.put_answer(edit self, target: Near, answer: Word?) {
  @put(target, answer else fail Detour.leave)
}

// Stores an answer without going on to the next instruction.
inline fn Processor.keep(edit self, target: Near, answer: Word?) -> Word {
  value = answer else fail Detour.leave
  @stack[@frame + target] = value
  value
}

inline fn Processor.sum(edit self, sum: Sum) -> Word {
  @keep(sum.target, word.sum(@number(sum.left), sum.right))
}

inline fn quotient(left: Word, right: Word) -> Word? {
  if word.to_number(right) == 0 { none } else { word.quotient(left, right) }
}

inline fn remainder(left: Word, right: Word) -> Word? {
  if word.to_number(right) == 0 { none } else { word.remainder(left, right) }
}

inline fn Processor.compare(
  edit self,
  left: Near,
  right: Near,
  distance: Distance,
  holds: fn(Word, Word) -> Bool,
) {
  @jump_unless(holds(@number(left), @number(right)), distance)
}

inline fn Processor.jump_unless(edit self, holds: Bool, distance: Distance) {
  if holds { @next += 1 } else { @next += distance }
}

inline fn Processor.jump_past_unless(edit self, holds: Bool, distance: Distance) {
  if holds { @next += 2 } else { @next += distance }
}

inline fn Processor.quick_select(edit self, fork: Fork, fields: [Near]) {
  value = @slot(fork.subject)
  if word.kind_of(value) == fork.kind {
    @quick_unpack(value, fields, fields.size)
    @next += fork.distance
  } else if word.is_thunk(value) {
    @quick_force(fork.subject)
  } else if word.kind_of(value) == fork.other_kind {
    @next += fork.other_distance
  } else {
    @next += 1
  }
}

inline fn Processor.quick_unpack(edit self, data: Word, fields: [Near], count: Int) {
  if fields.is_empty() { return }
  address = @readable(data)
  for position, field in fields {
    if position == count { break }
    @stack[@frame + field] = @heap[address + position]
  }
}

// Returns an object's address, past which a whole `heap_slack` can be read.
inline fn Processor.readable(self, pointer: Word) -> Address fails Detour {
  address = word.address_of(pointer)
  if address > @limit { fail :leave }
  address
}

// Returns where the next object goes, with a whole `heap_slack` of room.
inline fn Processor.room(self) -> Address fails Detour {
  if @free >= @limit { fail :leave }
  @free
}

inline fn Processor.store(edit self, address: Int, slots: [Near], count: Int) {
  for position, slot in slots {
    if position == count { break }
    @heap[address + position] = @slot(slot)
  }
}

inline fn Processor.quick_closure(
  edit self,
  closure: Closure,
  captures: [Near],
  count: u8,
) -> Word {
  address = @room()
  @heap[address] = closure.code_word
  @store(address + 1, captures, count)
  @free = address + 1 + count
  word.pointer_to(address, closure.kind)
}

inline fn Processor.quick_data(edit self, kind: Kind, fields: [Near], count: u8) -> Word {
  address = @room()
  @store(address, fields, count)
  @free = address + count
  word.pointer_to(address, kind)
}

inline fn Processor.give_cell(
  edit self,
  closure: Closure,
  captures: [Near],
  count: u8,
  kind: Kind,
  head: Near,
) {
  if count > quick.max_operands { fail Detour.leave }
  cell = @room()
  @heap[cell] = @slot(head)
  @heap[cell + 1] = word.pointer_to(cell + 2, closure.kind)
  @heap[cell + 2] = closure.code_word
  @store(cell + 3, captures, count)
  @free = cell + 3 + count
  @quick_give(word.pointer_to(cell, kind))
}

inline fn Processor.quick_apply<n>(edit self, chain: Chain<n>) {
  function = @slot(chain.function)
  if word.tag_of(function) != word.function_tag { fail Detour.force }
  (address, wanted) = (@readable(function), word.detail_of(function))
  (entry, captured) = (word.address_of(@heap[address]), word.detail_of(@heap[address]))
  if captured > max_captures or wanted == 0 { fail Detour.leave }
  if wanted > n {
    partial = @room()
    @heap[partial] = word.pack(word.code_tag, captured + n, entry)
    for offset in 1..=captured { @heap[partial + offset] = @heap[address + offset] }
    @store(partial + 1 + captured, chain.arguments, n)
    @free = partial + 1 + captured + n
    @statistics.partials_built += 1
    value = word.pack(word.function_tag, wanted - n, partial)
    if chain.is_tail { return @quick_give(value) }
    @stack[@frame + chain.targets[n - 1]] = value
    @next += n
    return
  }

  // The arguments that aren't wanted yet are copied too, to slots that aren't in use.
  arguments = arrays.map(chain.arguments, slot => @slot(slot))
  if chain.is_tail and wanted == n {
    @quick.steps[@next].exits += 1
    @next = entry
  } else {
    target = chain.targets[wanted - 1]
    callee = @frame + target + 1
    if callee > @stack.size - quick_margin { fail Detour.leave }
    @start_frame(callee, frame.for_call(@next + wanted, target), entry)
  }

  @copy_captures(address, captured, @frame)
  for position in 0..n { @stack[@frame + captured + position] = arguments[position] }
}

// The loop has a fixed bound so that it's fully unrolled.
inline fn Processor.move_each(edit self, moves: [Move], count: Int) {
  for position, move in moves {
    if position == count { break }
    @stack[@frame + move.target] = @slot(move.source)
  }
}

// Where a new frame would start.
inline fn Processor.callee(self, header: Header) -> Int fails Detour {
  callee = @frame + frame.near_distance(header)
  if callee > @stack.size - quick_margin { fail :leave }
  callee
}

inline fn Processor.start_frame(edit self, callee: Int, header: Header, entry: Int) {
  @stack[callee - 1] = header
  (@frame, @next) = (callee, entry)
}

inline fn Processor.quick_call(
  edit self,
  entry: Label,
  moves: [Move],
  count: Int = quick.max_operands,
) {
  callee = @callee(@quick.steps[@next].header)
  @move_each(moves, count)
  @start_frame(callee, @quick.steps[@next].header, entry)
}

inline fn Processor.quick_tail_call(
  edit self,
  entry: Label,
  moves: [Move],
  count: Int = quick.max_operands,
) {
  @move_each(moves, count)
  @quick.steps[@next].exits += 1
  @next = entry
}

inline fn Processor.quick_give(edit self, value: Word) {
  header = @stack[@frame - 1]
  if frame.updates(header) {
    caller = @frame - frame.near_distance(header)
    if caller < 1 { panic("the host's frame is the lowest") }
    @quick.steps[@next].exits += 1
    @overwrite(word.address_of(replace(edit @stack[caller + frame.slot(header)], value)), value)
    @frame = caller
  } else {
    caller = @frame - frame.distance(header)
    if caller < 1 { panic("the host's frame is the lowest") }
    @quick.steps[@next].exits += 1
    @stack[@frame - 1] = value
    @frame = caller
  }

  @next = frame.resume(header)
}

inline fn Processor.quick_force(edit self, slot: Near) fails Detour {
  thunk = @slot(slot)
  if not word.is_thunk(thunk) { fail :leave }
  address = @readable(thunk)
  state = @heap[address]
  if word.tag_of(state) != word.code_tag { return @quick_follow(slot, state) }
  if word.detail_of(state) > max_captures { fail :leave }
  callee = @callee(@quick.steps[@next].header)
  @copy_captures(address, word.detail_of(state), callee)
  @heap[address] = word.pack(word.running_tag, 0, 0)
  @start_frame(callee, frame.with_slot(@quick.steps[@next].header, slot), word.address_of(state))
}

inline fn Processor.quick_follow(edit self, slot: Near, state: Word) fails Detour {
  if not word.is_value(state) { fail :leave }
  @stack[@frame + slot] = state
}

inline fn Processor.quick_give_thunk(edit self, slot: Near) fails Detour {
  address = @readable(@slot(slot))
  state = @heap[address]
  if word.tag_of(state) != word.code_tag { return @quick_follow(slot, state) }
  if word.detail_of(state) > max_captures or @frame + 2 > @stack.size - quick_margin { fail :leave }
  @quick.steps[@next].exits += 1
  header = @stack[@frame - 1]
  if frame.updates(header) {
    @overwrite(address, @stack[@frame - frame.near_distance(header) + frame.slot(header)])
    @next = word.address_of(state)
  } else {
    @heap[address] = word.pack(word.running_tag, 0, 0)
    @stack[@frame] = @slot(slot)
    @start_frame(
      @frame + 2,
      frame.for_thunk(evaluate_label, cell: 1, slot: 0),
      word.address_of(state),
    )
  }

  @copy_captures(address, word.detail_of(state), @frame)
}

// This copies up to three words too many, which land in slots that aren't in use.
inline fn Processor.copy_captures(edit self, address: Int, count: Int, start: Int) {
  @copy_four(address + 1, start)
  if count <= 4 { return }
  for first in 4..max_captures by 4 {
    if first >= count { break }
    @copy_four(address + 1 + first, start + first)
  }
}

inline fn Processor.copy_four(edit self, address: Int, start: Int) {
  for offset in 0..4 { @stack[start + offset] = @heap[address + offset] }
}
