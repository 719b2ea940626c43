// A collector that marks what's reachable, and then slides it down over the gaps. It works in
// place, and keeps objects in the order that they were built.
//
// There's a mark for each word, and not for each object. So a word's new address is the count of
// the marks below it, and since every word says what it is, sliding needn't know where objects
// start.

import ../syntax { Constructor }
import ./word { Address, Word }

// Words that have been marked, and whose pointers are still to be followed.
data Span { start: u32, end: u32 }

const no_span = Span { start: 0, end: 0 }

// A block is 64 words of the heap.
pub type Collector {
  start: Address = 1,      // Nothing below this is collected.
  first_gap: Address = 1,  // Nothing below this moves.
  marks: List<u64> = [],
  destinations: List<u32> = [],  // Where each block's first marked word will move to.
  unscanned: List<Span> = [],
}

pub fn Collector.new() -> Collector { Collector {} }

// Begins to collect the words from `start` up to `end`.
pub fn Collector.begin(edit self, start: Address, end: Int) {
  @start = start
  @marks.truncate(start / 64)
  @marks.grow_to(end / 64 + 1, 0)
  @destinations.grow_to(@marks.size, 0)
}

// Marks all that a root can reach, and returns a word to replace it.
pub inline fn Collector.mark_from(
  edit self,
  edit heap: [Word],
  constructors: [Constructor],
  root: Word,
) -> Word {
  if not word.points_above(root, @start) { return root }
  var value: Word = root
  span = mark(edit @marks, heap, constructors, @start, edit value)
  if span.start < span.end {
    scan(edit @marks, edit heap, constructors, @start, span, edit @unscanned)
  }

  value
}

fn scan(
  edit marks: [u64],
  edit heap: [Word],
  constructors: [Constructor],
  start: Address,
  first: Span,
  edit unscanned: List<Span>,
) {
  var span = first
  loop {
    // The first field is followed first, so that a list's items don't pile up.
    var next = no_span
    heap.prefetch(Int(span.start) + 96)
    for address in span.start..span.end {
      if not word.points_above(heap[address], start) { continue }
      var value: Word = heap[address]
      found = mark(edit marks, heap, constructors, start, edit value)
      heap[address] = value
      if found.start == found.end { continue }
      if next.end == 0 { next = found } else { unscanned.push(found) }
    }

    span = if next.end != 0 { next } else { unscanned.pop() else return }
  }
}

// Marks the object that a pointer leads to, and returns its parts, unless it was marked already. A
// thunk that has been overwritten isn't kept, and its value replaces the pointer.
inline fn mark(
  edit marks: [u64],
  heap: [Word],
  constructors: [Constructor],
  start: Address,
  edit pointer: Word,
) -> Span {
  while word.is_thunk(pointer) and word.is_value(heap[word.address_of(pointer)]) {
    pointer = heap[word.address_of(pointer)]
    if not word.points_above(pointer, start) { return no_span }
  }

  address = word.address_of(pointer)
  if ((marks[address >> 6] >> (address & 63)) & 1) == 1 { return no_span }
  if word.tag_of(pointer) == word.data_tag {
    count = constructors[word.detail_of(pointer)].field_count
    set_marks(edit marks, address, count)
    return Span { start: u32(address), end: u32(address + count) }
  }

  // A thunk that has been started no longer needs its captures.
  count = if word.tag_of(heap[address]) == word.code_tag {
    word.detail_of(heap[address])
  } else {
    0
  }

  set_marks(edit marks, address, 1 + count)
  Span { start: u32(address + 1), end: u32(address + 1 + count) }
}

inline fn set_marks(edit marks: [u64], first: Address, count: Size) {
  bit = first & 63
  if bit + count < 64 {
    marks[first >> 6] |= marks_below(count) <<% bit
  } else {
    for address in first..first + count { marks[address >> 6] |= u64(1) << (address & 63) }
  }
}

fn marks_below(bit: Int) -> u64 {
  require 0 <= bit < 64

  (u64(1) << bit) - 1
}

// Once everything is marked, this works out where it will go. Returns the heap's new end.
pub fn Collector.plan(edit self) -> Int {
  var destination: Int = @start
  @first_gap = @start
  for block in @start / 64..@marks.size {
    if destination == 64 * block { @first_gap = destination }
    @destinations[block] = u32(destination)
    destination += @marks[block].count_ones()
  }

  destination
}

// Returns what a word will be after the slide.
pub inline fn Collector.moved(self, value: Word) -> Word {
  if not word.points_above(value, @first_gap) { return value }
  word.with_address(value, @destination_of(word.address_of(value)))
}

pub inline fn Collector.destination_of(self, address: Size) -> Address {
  Int(@destinations[address >> 6]) + (@marks[address >> 6] & marks_below(address & 63)).count_ones()
}

// Adds each word that ends up below `old_size`, and points above it, to `remembered`.
pub fn Collector.slide(self, edit heap: [Word], old_size: Address, edit remembered: List<u32>) {
  // Below the first gap, which is often most of the heap, few words change.
  lowest = min(@first_gap, old_size)
  for address in @start..@first_gap {
    if word.points_above(heap[address], lowest) {
      @place(edit heap, address, address, old_size, edit remembered)
    }
  }

  var destination: Int = @first_gap
  for block in @first_gap / 64..@marks.size {
    var marks = @marks[block]
    while marks != 0 {
      @place(edit heap, 64 * block + marks.trailing_zeros(), destination, old_size, edit remembered)
      destination += 1
      marks &= marks - 1
    }
  }
}

inline fn Collector.place(
  self,
  edit heap: [Word],
  source: Int,
  destination: Int,
  old_size: Address,
  edit remembered: List<u32>,
) {
  value = @moved(heap[source])
  heap[destination] = value
  if word.points_above(value, old_size) and destination < old_size {
    remembered.push(u32(destination))
  }
}
