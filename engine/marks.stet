// Says what the collector's marks mean, and proves the arithmetic on their bits. None of it is
// ever run.

part of collect

spec fn is_marked(marks: [u64], address: Int) -> Bool {
  address >= 0 and has_bit(marks.get(address / 64) else 0, address % 64)
}

// Where a word belongs once the gaps from `start` on are closed.
spec fn place_of(marks: [u64], start: Int, address: Int) -> Int {
  decreases max(address - start, 0)
  claim start <= result <= max(address, start)

  if address <= start { return start }
  place_of(marks, start, address - 1) + Int(is_marked(marks, address - 1))
}

// The block that `start` is in has no marks below it.
spec fn is_clear_below(marks: [u64], start: Int) -> Bool {
  every address in start - start % 64..start { not is_marked(marks, address) }
}

spec fn only_adds(before: [u64], after: [u64], start: Int) -> Bool {
  after.size == before.size and every address in 0..64 * after.size {
    if is_marked(before, address) {
      is_marked(after, address)
    } else {
      address >= start or not is_marked(after, address)
    }
  }
}

// How many words of a pointer's object are still needed.
spec fn size_of(heap: [Word], constructors: [Constructor], pointer: Word) -> Int {
  if word.tag_of(pointer) == word.data_tag {
    return constructors.get(word.detail_of(pointer))?.field_count else 0
  }

  first = heap.get(word.address_of(pointer)) else 0
  if word.tag_of(first) == word.code_tag { 1 + word.detail_of(first) } else { 1 }
}

// What marking takes for granted: data in the heap has fields, and a function starts with its code.
spec fn is_sound_word(
  heap: [Word],
  constructors: [Constructor],
  start: Address,
  value: Word,
) -> Bool {
  if not word.points_above(value, start) or word.is_thunk(value) { return true }
  if word.tag_of(value) == word.data_tag { return size_of(heap, constructors, value) > 0 }
  word.tag_of(heap.get(word.address_of(value)) else 0) == word.code_tag
}

spec fn is_sound(heap: [Word], constructors: [Constructor], start: Address) -> Bool {
  every at in start..heap.size { is_sound_word(heap, constructors, start, heap[at]) }
}

// Marking only changes a pointer to a thunk that has been overwritten. Unless that holds another
// thunk, the pointer becomes just what it holds.
spec fn is_same_value(heap: [Word], before: Word, after: Word) -> Bool {
  state = heap.get(word.address_of(before)) else word.placeholder
  after == before
    or (word.is_thunk(before)
      and word.is_value(state)
      and word.is_value(after)
      and (word.is_thunk(state) or after == state))
}

spec fn has_same_values(before: [Word], after: [Word]) -> Bool {
  after.size == before.size
    and every at in 0..before.size { is_same_value(before, before[at], after[at]) }
}

// Whether what a word points to will outlast the collection.
spec fn is_kept(marks: [u64], start: Address, value: Word) -> Bool {
  not word.points_above(value, start) or is_marked(marks, word.address_of(value))
}

spec fn is_done(marks: [u64], heap: [Word], start: Address, at: Int) -> Bool {
  not is_marked(marks, at) or is_kept(marks, start, heap.get(at) else 0)
}

spec fn Span.has(self, at: Int) -> Bool { @start <= at < @end }

spec fn is_waiting(spans: [Span], at: Int) -> Bool {
  any span in spans { span.has(at) }
}

// Whether each marked word's object is marked too, apart from the words that are still waiting.
spec fn is_closed(marks: [u64], heap: [Word], start: Address, waiting: [Span]) -> Bool {
  every at in start..heap.size { is_done(marks, heap, start, at) or is_waiting(waiting, at) }
}

pub spec fn Collector.is_planned(self) -> Bool {
  @marks.size <= @destinations.size
    and (every block in @start / 64..@marks.size {
      @destinations[block] == place_of(@marks, @start, 64 * block)
    })
    and (@first_gap == @start or (@first_gap > @start and @first_gap % 64 == 0))
    and place_of(@marks, @start, @first_gap) == @first_gap
}

// Whether `after` is the same value as `before`, once the objects from `start` on have moved.
spec fn Collector.is_moved(self, before: Word, after: Word) -> Bool {
  if not word.is_pointer(before) or word.address_of(before) < @start { return after == before }
  word.tag_of(after) == word.tag_of(before)
    and word.detail_of(after) == word.detail_of(before)
    and word.address_of(after) == place_of(@marks, @start, word.address_of(before))
}

// Whether each marked word below `end` is in its place, and nothing else that matters has changed.
spec fn Collector.has_slid(self, before: [Word], after: [Word], end: Int) -> Bool {
  after.size == before.size
    and (every address in 0..after.size {
      @start <= address < end or after[address] == before[address]
    })
    and every address in @start..end {
      if is_marked(@marks, address) {
        before.get(address) is some(value)
          and after.get(place_of(@marks, @start, address)) is some(moved)
          and @is_moved(value, moved)
      }
    }
}

// Whether each old word in a range that points to a young object is remembered.
spec fn remembers_all(
  heap: [Word],
  start: Int,
  end: Int,
  old_size: Address,
  remembered: [u32],
) -> Bool {
  every address in start..min(end, old_size) {
    if word.points_above(heap.get(address) else 0, old_size) {
      any entry in remembered { entry == address }
    }
  }
}

// Marked words keep their order, so no two end up in the same place.
pub proof fn places_keep_order(marks: [u64], start: Int, low: Int, high: Int) {
  require start <= low <= high
  decreases high - low
  claim place_of(marks, start, low)
    <= place_of(marks, start, high)
    <= place_of(marks, start, low) + high - low
  claim if low < high and is_marked(marks, low) {
    place_of(marks, start, low) < place_of(marks, start, high)
  }

  if low < high { places_keep_order(marks, start, low, high - 1) }
}

// An object's words are all marked, so they stay next to each other.
pub proof fn objects_stay_whole(marks: [u64], start: Int, first: Int, size: Int) {
  require start <= first,
    size >= 0,
    every address in first..first + size { is_marked(marks, address) }
  decreases size
  claim place_of(marks, start, first + size) == place_of(marks, start, first) + size

  if size > 0 { objects_stay_whole(marks, start, first, size - 1) }
}

spec fn ones_below(bits: u64, end: Int) -> Int {
  if end <= 0 {
    0
  } else if end >= 64 {
    bits.count_ones()
  } else {
    (bits & marks_below(end)).count_ones()
  }
}

proof fn one_more_bit(bits: u64, bit: Int) {
  require 0 <= bit < 64
  claim ones_below(bits, bit + 1) == ones_below(bits, bit) + Int(has_bit(bits, bit)) by {
    cases bit
  }
}

proof fn ones_count_marks(marks: [u64], start: Int, block: Int, end: Int) {
  require start >= 0, is_clear_below(marks, start), start / 64 <= block < marks.size, 0 <= end <= 64
  decreases end
  claim place_of(marks, start, 64 * block + end)
    == place_of(marks, start, 64 * block) + ones_below(marks[block], end)

  if end > 0 {
    ones_count_marks(marks, start, block, end - 1)
    one_more_bit(marks[block], end - 1)
  }
}

proof fn gaps_take_no_room(marks: [u64], start: Int, low: Int, high: Int) {
  require low <= high, every address in low..high { not is_marked(marks, address) }
  decreases high - low
  claim place_of(marks, start, high) == place_of(marks, start, low)

  if low < high { gaps_take_no_room(marks, start, low, high - 1) }
}

proof fn lowest_bit(bits: u64) {
  require bits != 0
  claim bits.trailing_zeros() < 64 and has_bit(bits, bits.trailing_zeros()) by bits
  claim every bit in 0..64 { bit >= bits.trailing_zeros() or not has_bit(bits, bit) } by bits
  claim every bit in 0..64 {
    has_bit(bits & (bits - 1), bit) == (bit > bits.trailing_zeros() and has_bit(bits, bit))
  } by bits
}
