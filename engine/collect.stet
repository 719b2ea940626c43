// A collector that marks what's reachable, and then slides it down over the gaps. It works in
// place, and keeps objects in the order that they were built.
//
// There's a mark for each word, and not for each object. So a word's new address is the count of
// the marks below it, and since every word says what it is, sliding needn't know where objects
// start.

part marks

import ../syntax { Constructor }
import ./word { Address, Word }

// Words that have been marked, and whose pointers are still to be followed.
data Span { start: u32, end: u32 }

const no_span = Span { start: 0, end: 0 }

// A block is 64 words of the heap.
pub type Collector {
  start: Address = 1,      // Nothing below this is collected.
  first_gap: Address = 1,  // Nothing below this moves.
  marks: List<u64> = [],
  destinations: List<u32> = [],  // Where each block's first marked word will move to.
  unscanned: List<Span> = [],
  paused: List<Word> = [],  // The first word of each paused thunk that has been marked.
}
  claim is_clear_below(@marks, @start) and @marks.size <= @destinations.size
  claim @unscanned.is_empty()

pub fn Collector.new() -> Collector { Collector {} }

// Begins to collect the words from `start` up to `end`.
pub fn Collector.begin(edit self, start: Address, end: Int) {
  claim @start == start
    and every address in start..64 * @marks.size { not is_marked(@marks, address) }

  @start = start
  @paused.clear()
  @marks.truncate(start / 64)
  @marks.grow_to(end / 64 + 1, 0)
  @destinations.grow_to(@marks.size, 0)
}

// A paused thunk's frames aren't in the heap, so it's left to the caller to mark from them.
pub fn Collector.next_paused(edit self) -> Word? { @paused.pop() }

// This is for the first word of a thunk that's kept without being marked, as a top-level one is.
pub fn Collector.note_if_paused(edit self, state: Word) {
  if word.is_paused(state) { @paused.push(state) }
}

// Marks all that a root can reach, and returns a word to replace it.
pub inline fn Collector.mark_from(
  edit self,
  edit heap: [Word],
  constructors: [Constructor],
  root: Word,
) -> Word {
  claim @start == old @start and only_adds(old @marks, @marks, @start)
  claim is_same_value(old heap, root, result) and has_same_values(old heap, heap)

  // No marked word is left pointing to an unmarked one, and nor is the root.
  claim if is_sound(old heap, constructors, @start)
      and is_sound_word(old heap, constructors, @start, root)
      and is_closed(old @marks, old heap, @start, []) {
    is_sound(heap, constructors, @start)
      and is_closed(@marks, heap, @start, [])
      and is_kept(@marks, @start, result)
  }

  if not word.points_above(root, @start) { return root }
  var value: Word = root
  span = mark(edit @marks, edit heap, constructors, @start, edit value, edit @paused)
  if span.start < span.end {
    scan(edit @marks, edit heap, constructors, @start, span, edit @unscanned, edit @paused)
  }

  value
}

fn scan(
  edit marks: [u64],
  edit heap: [Word],
  constructors: [Constructor],
  start: Address,
  first: Span,
  edit unscanned: List<Span>,
  edit paused: List<Word>,
) {
  spec is_ready = is_sound(old heap, constructors, start)
    and is_closed(old marks, old heap, start, [first])
    and first.start >= start
    and (old unscanned).is_empty()

  claim only_adds(old marks, marks, start) and unscanned.is_empty()
  claim has_same_values(old heap, heap)
  claim if is_ready {
    is_sound(heap, constructors, start) and is_closed(marks, heap, start, [])
  }

  var span = first
  loop {
    invariant only_adds(old marks, marks, start) and has_same_values(old heap, heap)
    invariant if is_ready {
      span.start >= start and every waiting in unscanned { waiting.start >= start }
    }

    invariant if is_ready {
      every at in start..heap.size {
        is_done(marks, heap, start, at) or span.has(at) or is_waiting(unscanned, at)
      }
    }

    // The first field is followed first, so that a list's items don't pile up.
    var next = no_span
    heap.prefetch(Int(span.start) + 96)
    for address in span.start..span.end {
      invariant only_adds(old marks, marks, start) and has_same_values(old heap, heap)
      invariant if is_ready {
        (next.end == 0 or next.start >= start)
          and every waiting in unscanned { waiting.start >= start }
      }

      invariant if is_ready { is_sound(heap, constructors, start) }
      invariant if is_ready {
        every at in start..heap.size {
          is_done(marks, heap, start, at)
            or address <= at < span.end
            or next.has(at)
            or is_waiting(unscanned, at)
        }
      }

      if not word.points_above(heap[address], start) { continue }
      var value: Word = heap[address]
      found = mark(edit marks, edit heap, constructors, start, edit value, edit paused)
      heap[address] = value
      if found.start == found.end { continue }
      if next.end == 0 { next = found } else { unscanned.push(found) }
    }

    span = if next.end != 0 { next } else { unscanned.pop() else return }
  }
}

// Marks the object that a pointer leads to, and returns its parts, unless it was marked already. A
// thunk that has been overwritten isn't kept, and its value replaces the pointer.
inline fn mark(
  edit marks: [u64],
  edit heap: [Word],
  constructors: [Constructor],
  start: Address,
  edit pointer: Word,
  edit paused: List<Word>,
) -> Span {
  proved require word.points_above(pointer, start)
  claim only_adds(old marks, marks, start) and is_same_value(old heap, old pointer, pointer)
  claim has_same_values(old heap, heap)
  claim result.start == result.end or start <= result.start < result.end

  // An object is marked whole.
  claim if word.points_above(pointer, start)
      and not is_marked(old marks, word.address_of(pointer)) {
    every offset in 0..size_of(heap, constructors, pointer) {
      is_marked(marks, word.address_of(pointer) + offset)
    }
  }

  // A word that's already marked has had its turn, and is left alone.
  claim every at in start..heap.size { not is_marked(old marks, at) or heap[at] == (old heap)[at] }
  claim if is_sound(old heap, constructors, start)
      and is_sound_word(old heap, constructors, start, old pointer) {
    is_sound(heap, constructors, start)
      and is_sound_word(heap, constructors, start, pointer)
      and is_kept(marks, start, pointer)
      and every at in start..heap.size {
        is_marked(old marks, at)
          or not is_marked(marks, at)
          or result.has(at)
          or not word.is_pointer(heap[at])
      }
  }

  while word.is_thunk(pointer) and word.is_value(heap[word.address_of(pointer)]) {
    invariant word.points_above(pointer, start) and is_same_value(old heap, old pointer, pointer)
    invariant has_same_values(old heap, heap)

    link = word.address_of(pointer)
    pointer = heap[link]
    if not word.points_above(pointer, start) { return no_span }

    // Many pointers may lead into one long chain of thunks, so each walk halves it. A link is never
    // marked in a well-formed heap, but the claims don't assume one.
    if word.is_thunk(pointer)
        and word.is_thunk(heap[word.address_of(pointer)])
        and not has_mark(marks, link) {
      heap[link] = heap[word.address_of(pointer)]
    }
  }

  address = word.address_of(pointer)
  if has_mark(marks, address) { return no_span }
  if word.tag_of(pointer) == word.data_tag {
    count = constructors[word.detail_of(pointer)].field_count
    set_marks(edit marks, address, count)
    return Span { start: u32(address), end: u32(address + count) }
  }

  // A thunk that has been started no longer needs its captures.
  count = if word.tag_of(heap[address]) == word.code_tag {
    word.detail_of(heap[address])
  } else {
    if word.is_paused(heap[address]) { paused.push(heap[address]) }
    0
  }

  set_marks(edit marks, address, 1 + count)
  Span { start: u32(address + 1), end: u32(address + 1 + count) }
}

inline fn has_mark(marks: [u64], address: Address) -> Bool {
  ((marks[address >> 6] >> (address & 63)) & 1) == 1
}

inline fn set_marks(edit marks: [u64], first: Address, count: Size) {
  claim every address in 0..64 * marks.size {
    is_marked(marks, address) == (is_marked(old marks, address) or first <= address < first + count)
  }

  claim count == 0 or first + count <= 64 * marks.size

  bit = first & 63
  if bit + count < 64 {
    marks[first >> 6] |= marks_below(count) <<% bit
  } else {
    for address in first..first + count { marks[address >> 6] |= u64(1) << (address & 63) }
  }
}

fn marks_below(bit: Int) -> u64 {
  require 0 <= bit < 64

  (u64(1) << bit) - 1
}

// Once everything is marked, this works out where it will go. Returns the heap's new end.
pub fn Collector.plan(edit self) -> Int {
  claim @marks == old @marks and @start == old @start
  claim @is_planned() and result == place_of(@marks, @start, 64 * @marks.size)

  var destination: Int = @start
  @first_gap = @start
  for block in @start / 64..@marks.size {
    invariant destination == place_of(@marks, @start, 64 * block)

    prove place_of(@marks, @start, 64 * block + 64) == destination + @marks[block].count_ones() by {
      ones_count_marks(@marks, @start, block, 64)
    }

    if destination == 64 * block { @first_gap = destination }
    @destinations[block] = u32(destination)
    destination += @marks[block].count_ones()
  }

  destination
}

// Returns what a word will be after the slide.
pub inline fn Collector.moved(self, value: Word) -> Word {
  proved require @is_planned()
  claim @is_moved(value, result)

  prove if @start <= word.address_of(value) < @first_gap {
    place_of(@marks, @start, word.address_of(value)) == word.address_of(value)
  } by {
    places_keep_order(@marks, @start, word.address_of(value), @first_gap)
  }

  if not word.points_above(value, @first_gap) { return value }
  word.with_address(value, @destination_of(word.address_of(value)))
}

pub inline fn Collector.destination_of(self, address: Size) -> Address {
  proved require @is_planned()
  claim if address >= @start { result == place_of(@marks, @start, address) }

  prove if address >= @start and address / 64 < @marks.size {
    place_of(@marks, @start, address)
      == place_of(@marks, @start, 64 * (address / 64))
        + ones_below(@marks[address / 64], address % 64)
  } by {
    ones_count_marks(@marks, @start, address / 64, address % 64)
  }

  Int(@destinations[address >> 6]) + (@marks[address >> 6] & marks_below(address & 63)).count_ones()
}

// Adds each word that ends up below `old_size`, and points above it, to `remembered`.
pub fn Collector.slide(self, edit heap: [Word], old_size: Address, edit remembered: List<u32>) {
  proved require @is_planned()
  claim @has_slid(old heap, heap, 64 * @marks.size)
  claim remembers_all(
    heap,
    @start,
    place_of(@marks, @start, 64 * @marks.size),
    old_size,
    remembered,
  )
  claim (old remembered).is_prefix_of(remembered)

  // Below the first gap, which is often most of the heap, few words change.
  lowest = min(@first_gap, old_size)
  prove every address in @start..=@first_gap { place_of(@marks, @start, address) == address }

  for address in @start..@first_gap {
    invariant @has_slid(old heap, heap, address)
    invariant remembers_all(heap, @start, address, old_size, remembered)

    if word.points_above(heap[address], lowest) {
      @place(edit heap, address, address, old_size, edit remembered)
    }
  }

  var destination: Int = @first_gap
  for block in @first_gap / 64..@marks.size {
    // No word moves up, so those that are still to move haven't been overwritten.
    invariant @has_slid(old heap, heap, max(64 * block, @start))

    // The block's words go where the plan said, which is where their pointers will lead.
    invariant destination == place_of(@marks, @start, 64 * block)
    invariant remembers_all(heap, @start, destination, old_size, remembered)

    var marks = @marks[block]
    spec var done = 0  // How many of the block's words have been passed.
    while marks != 0 {
      invariant 0 <= done <= 64 and every bit in 0..64 {
        has_bit(marks, bit) == (bit >= done and has_bit(@marks[block], bit))
      }

      invariant destination == place_of(@marks, @start, 64 * block + done)
      invariant @has_slid(old heap, heap, max(64 * block + done, @start))

      spec source = 64 * block + marks.trailing_zeros()
      proof lowest_bit(marks)
      prove is_marked(@marks, source) and source >= @start and source >= 64 * block + done
      proof gaps_take_no_room(@marks, @start, 64 * block + done, source)
      prove every address in @start..source {
        if is_marked(@marks, address) { place_of(@marks, @start, address) < destination }
      } by {
        places_keep_order(@marks, @start, address, source)
      }

      spec done = marks.trailing_zeros() + 1
      @place(edit heap, 64 * block + marks.trailing_zeros(), destination, old_size, edit remembered)
      destination += 1
      marks &= marks - 1
    }

    proof gaps_take_no_room(@marks, @start, 64 * block + done, 64 * block + 64)
  }
}

inline fn Collector.place(
  self,
  edit heap: [Word],
  source: Int,
  destination: Int,
  old_size: Address,
  edit remembered: List<u32>,
) {
  proved require @is_planned()

  value = @moved(heap[source])
  heap[destination] = value
  if word.points_above(value, old_size) and destination < old_size {
    remembered.push(u32(destination))
  }
}
