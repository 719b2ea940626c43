// Runs quick forms, until it meets something that they can't do. It then leaves with nothing
// changed, so that the general instruction can run instead.

part of processor

const max_captures = 32

// Room for the near slots, and for a few captures to be copied past them.
const quick_margin = frame.near_slots + 2 * max_captures

// The heap has this much past its limit, so that one test covers any allocation, and so that
// captures can be read in fours.
const heap_slack = 2 * max_captures

type Detour = force | leave

fn Processor.run_quickly(edit self) {
  hint.no_inline()
  if not @is_in_bounds() { return }
  loop {
    invariant @is_in_bounds()

    @quick_step() catch detour {
      if detour is :leave { return }
      [first, second] = @quick.steps[@next].needs
      @quick_force(if word.is_thunk(@slot(first)) { first } else { second }) catch _ { return }
    }
  }
}

// This is all that the quick loop needs in order to do without most checks.
inline fn Processor.is_in_bounds(self) -> Bool {
  1 <= @frame <= @stack.size - quick_margin and 0 <= @free and @heap.size <= word.max_address
}

inline fn Processor.quick_step(edit self) fails Detour {
  match @quick.steps[@next].quick {
    :unseen | :general => fail :leave
    :constant(target, value) => @put(target, value)
    :move(move) => @put(move.target, @slot(move.source))
    :force(slot) => {
      if word.is_thunk(@slot(slot)) { fail :force }
      @next += 1
    }
    :count_call => {
      if @calls_left <= 0 { fail :leave }
      @calls_left -= 1
      @next += 1
    }
    :add(target, left, right) => @combine(target, left, right, word.sum)
    :subtract(target, left, right) => @combine(target, left, right, word.difference)
    :multiply(target, left, right) => @combine(target, left, right, word.product)
    :divide(target, left, right) => @combine(target, left, right, quotient)
    :remainder(target, left, right) => @combine(target, left, right, remainder)
    :add_number(target, left, right) => @put_answer(target, word.sum(@number(left), right))
    :multiply_by_number(target, left, right) =>
      @put_answer(target, word.product(@number(left), right))
    :divide_by_number(target, left, right) => @put_answer(target, quotient(@number(left), right))
    :remainder_by_number(target, left, right) =>
      @put_answer(target, remainder(@number(left), right))
    :if_less(left, right, distance) => @compare(left, right, distance, (a, b) => a < b)
    :if_at_most(left, right, distance) => @compare(left, right, distance, (a, b) => a <= b)
    :if_greater(left, right, distance) => @compare(left, right, distance, (a, b) => a > b)
    :if_at_least(left, right, distance) => @compare(left, right, distance, (a, b) => a >= b)
    :if_equal(left, right, distance) => @compare(left, right, distance, (a, b) => a == b)
    :if_different(left, right, distance) => @compare(left, right, distance, (a, b) => a != b)
    :if_less_than_number(left, right, distance) => @jump_unless(@number(left) < right, distance)
    :if_greater_than_number(left, right, distance) => @jump_unless(@number(left) > right, distance)
    :if_number(left, right, distance) => @jump_unless(@number(left) == right, distance)
    :if_not_number(left, right, distance) => @jump_unless(@number(left) != right, distance)
    :call_0(entry) => @quick_call(entry, [])
    :call_1(entry, moves) => @quick_call(entry, moves)
    :call_2(entry, moves) => @quick_call(entry, moves)
    :call_3(entry, moves) => @quick_call(entry, moves)
    :call_many(entry, moves, count) => @quick_call(entry, moves, count)
    :tail_call_0(entry) => @quick_tail_call(entry, [])
    :tail_call_1(entry, moves) => @quick_tail_call(entry, moves)
    :tail_call_2(entry, moves) => @quick_tail_call(entry, moves)
    :tail_call_3(entry, moves) => @quick_tail_call(entry, moves)
    :tail_call_4(entry, moves) => @quick_tail_call(entry, moves)
    :tail_call_many(entry, moves, count) => @quick_tail_call(entry, moves, count)
    :give(slot) => {
      value = @slot(slot)
      if word.is_thunk(value) { fail :leave }
      @quick_give(value)
    }
  }
}

inline fn Processor.number(self, slot: Near) -> Word fails Detour {
  value = @slot(slot)
  if not word.is_number(value) { fail :force }
  value
}

inline fn Processor.combine(
  edit self,
  target: Near,
  left: Near,
  right: Near,
  operation: fn(Word, Word) -> Word?,
) {
  @put_answer(target, operation(@number(left), @number(right)))
}

inline fn Processor.put_answer(edit self, target: Near, answer: Word?) {
  @put(target, answer else fail Detour.leave)
}

inline fn quotient(left: Word, right: Word) -> Word? {
  if word.to_number(right) == 0 { none } else { word.quotient(left, right) }
}

inline fn remainder(left: Word, right: Word) -> Word? {
  if word.to_number(right) == 0 { none } else { word.remainder(left, right) }
}

inline fn Processor.compare(
  edit self,
  left: Near,
  right: Near,
  distance: Distance,
  holds: fn(Word, Word) -> Bool,
) {
  @jump_unless(holds(@number(left), @number(right)), distance)
}

inline fn Processor.jump_unless(edit self, holds: Bool, distance: Distance) {
  if holds { @next += 1 } else { @next += distance }
}

// The loop has a fixed bound so that it's fully unrolled.
inline fn Processor.move_each(edit self, moves: [Move], count: Int) {
  for position, move in moves {
    if position == count { break }
    @stack[@frame + move.target] = @slot(move.source)
  }
}

// Where this step's new frame would start.
inline fn Processor.callee(self) -> Int fails Detour {
  callee = @frame + frame.near_distance(@quick.steps[@next].header)
  if callee > @stack.size - quick_margin { fail :leave }
  callee
}

inline fn Processor.start_frame(edit self, callee: Int, header: Header, entry: Int) {
  @stack[callee - 1] = header
  (@frame, @next) = (callee, entry)
}

inline fn Processor.quick_call(
  edit self,
  entry: Label,
  moves: [Move],
  count: Int = quick.max_operands,
) {
  callee = @callee()
  @move_each(moves, count)
  @start_frame(callee, @quick.steps[@next].header, entry)
}

inline fn Processor.quick_tail_call(
  edit self,
  entry: Label,
  moves: [Move],
  count: Int = quick.max_operands,
) {
  @move_each(moves, count)
  @quick.steps[@next].exits += 1
  @next = entry
}

inline fn Processor.quick_give(edit self, value: Word) {
  header = @stack[@frame - 1]
  if frame.updates(header) {
    caller = @frame - frame.near_distance(header)
    if caller < 1 { fail Detour.leave }
    @quick.steps[@next].exits += 1
    @overwrite(word.address_of(replace(edit @stack[caller + frame.slot(header)], value)), value)
    @frame = caller
  } else {
    caller = @frame - frame.distance(header)
    if caller < 1 { fail Detour.leave }
    @quick.steps[@next].exits += 1
    @stack[@frame - 1] = value
    @frame = caller
  }

  @next = frame.resume(header)
}

inline fn Processor.quick_force(edit self, slot: Near) fails Detour {
  thunk = @slot(slot)
  address = word.address_of(thunk)
  if not word.is_thunk(thunk) or address > @heap.size - heap_slack { fail :leave }
  state = @heap[address]
  if word.tag_of(state) == word.code_tag {
    callee = @callee()
    @copy_captures(address, word.detail_of(state), callee)
    @heap[address] = word.pack(word.running_tag, 0, 0)
    @start_frame(callee, frame.with_slot(@quick.steps[@next].header, slot), word.address_of(state))
  } else if word.is_number(state) or word.is_pointer(state) {
    @stack[@frame + slot] = state
  } else {
    fail :leave
  }
}

// This copies up to three words too many, which land in slots that aren't in use.
inline fn Processor.copy_captures(edit self, address: Int, count: Int, start: Int) fails Detour {
  if count > 4 {
    if count > max_captures { fail :leave }
    for first in 4..count by 4 { @copy_four(address + 1 + first, start + first) }
  }

  @copy_four(address + 1, start)
}

inline fn Processor.copy_four(edit self, address: Int, start: Int) {
  for offset in 0..4 { @stack[start + offset] = @heap[address + offset] }
}
