// A collector that marks what's reachable, and then slides it down over the gaps. It works in
// place, and keeps objects in the order that they were built.
//
// There's a mark for each word, and not for each object. So a word's new address is the count of
// the marks below it, and since every word says what it is, sliding needn't know where objects
// start.

import ../syntax { Constructor }
import ./word { Address, Word }

// The marks for 64 words of the heap, and the address that the first marked one will move to.
data Block { marks: u64 = 0, destination: Int = 0 }

// Words that have been marked, and whose pointers are still to be followed.
data Span { start: u32, end: u32 }

pub type Collector {
  start: Address = 1,  // Nothing below this is collected.
  first_gap: Int = 1,  // Nothing below this moves.
  blocks: List<Block> = [],
  unscanned: List<Span> = [],
}

pub fn Collector.new() -> Collector { Collector {} }

// Begins to collect the words from `start` up to `end`.
pub fn Collector.begin(edit self, start: Address, end: Int) {
  @start = start
  @blocks.clear()
  @blocks.grow_to((end - start) / 64 + 2, Block {})
}

// Marks all that a root can reach, and returns a word to replace it.
pub inline fn Collector.mark_from(
  edit self,
  edit heap: [Word],
  constructors: [Constructor],
  root: Word,
) -> Word {
  value = @mark(heap, constructors, root)
  if not @unscanned.is_empty() { @scan(edit heap, constructors) }
  value
}

fn Collector.scan(edit self, edit heap: [Word], constructors: [Constructor]) {
  while @unscanned.pop() is some(span) {
    // The first field is followed first, so that a list's items don't pile up here.
    for address in reverse span.start..span.end {
      heap[address] = @mark(heap, constructors, heap[address])
    }
  }
}

// Marks the object that a word points to. A thunk that has been overwritten isn't kept, and its
// value is returned to take its place.
inline fn Collector.mark(
  edit self,
  heap: [Word],
  constructors: [Constructor],
  original: Word,
) -> Word {
  var value = original
  loop {
    address = word.address_of(value)
    if not word.points_above(value, @start) { return value }
    offset = address - @start
    if ((@blocks[offset >> 6].marks >> (offset & 63)) & 1) == 1 { return value }

    var (first_part, end) = (address + 1, address + 1)
    if word.tag_of(value) == word.data_tag {
      (first_part, end) = (address, address + constructors[word.detail_of(value)].field_count)
    } else if word.tag_of(heap[address]) == word.code_tag {
      end += word.detail_of(heap[address])
    } else if word.tag_of(heap[address]) is not word.running_tag | word.failed_tag {
      value = heap[address]
      continue
    }

    @set_marks(offset, end - address)
    if first_part < end {
      @unscanned.push(Span { start: u32(first_part), end: u32(end) })
    }

    return value
  }
}

inline fn Collector.set_marks(edit self, offset: Size, count: Int) {
  bit = offset & 63
  if 0 <= count < 64 - bit {
    @blocks[offset >> 6].marks |= marks_below(count) <<% bit
  } else {
    for each_one in offset..offset + count {
      @blocks[each_one >> 6].marks |= u64(1) << (each_one & 63)
    }
  }
}

fn marks_below(bit: Int) -> u64 {
  require 0 <= bit < 64

  (u64(1) << bit) - 1
}

// Once everything is marked, this works out where it will go. Returns the heap's new end.
pub fn Collector.plan(edit self) -> Int {
  var destination: Int = @start
  for edit block in @blocks {
    block.destination = destination
    destination += block.marks.count_ones()
  }

  full_blocks =
    @blocks.find_where(block => block.marks != u64.max_value()) else panic("the last is empty")
  @first_gap = @start + 64 * full_blocks
  destination
}

// Returns what a word will be after the slide.
pub inline fn Collector.moved(self, value: Word) -> Word {
  address = word.address_of(value)
  if not word.points_above(value, @first_gap) { return value }
  word.with_address(value, @destination_of(address))
}

pub inline fn Collector.destination_of(self, address: Int) -> Int {
  offset = address - @start
  block = @blocks[offset >> 6]
  block.destination + (block.marks & marks_below(offset & 63)).count_ones()
}

// Adds each word that ends up below `old_size`, and points above it, to `remembered`.
pub fn Collector.slide(self, edit heap: [Word], old_size: Int, edit remembered: List<u32>) {
  var destination: Int = @start
  for position, block in @blocks {
    var marks = block.marks
    while marks != 0 {
      value = @moved(heap[@start + 64 * position + marks.trailing_zeros()])
      heap[destination] = value
      if destination < old_size and word.points_above(value, old_size) {
        remembered.push(u32(destination))
      }

      destination += 1
      marks &= marks - 1
    }
  }
}
