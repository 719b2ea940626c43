// Keeps the frames of the evaluations that have been paused, with a stack for each.
//
// They're laid out as they were on the processor's stack, except that the top frame has a header
// above it too, which says where it carries on. A position in a stack is where a frame starts, so
// it's just past a header.

import ./bytecode { Bytecode }
import ./frame { Header }
import ./liveness { Liveness }
import ./word { Word }

// About what a stack takes besides its frames.
const overhead_words = 8

// A stack with no words is vacant.
data Stack {
  words: List<Word> = [],
  largest: Size = 0,  // The most words that it has had since it last gave memory back.
  settled: Size = 0,  // The frames below this had no young objects at the last collection.
}

pub type PausedStacks { stacks: List<Stack> = [], vacant: List<Size> = [], frame_words: Int = 0 }
  claim @frame_words == @stacks.sum(stack => stack.words.size)

pub fn PausedStacks.new() -> PausedStacks { PausedStacks {} }

pub fn PausedStacks.words_in_use(self) -> Int {
  @frame_words + overhead_words * (@stacks.size - @vacant.size)
}

// This includes the vacant stacks.
pub fn PausedStacks.capacity(self) -> Size { @stacks.size }

pub fn PausedStacks.words(self, number: Size) -> [Word] { @stacks[number].words }

// Returns the number of an empty stack, which has to be given some frames.
pub fn PausedStacks.add(edit self) -> Size {
  if @vacant.pop() is some(number) { return number }
  @stacks.push(Stack {})
  @stacks.size - 1
}

pub fn PausedStacks.push(edit self, number: Size, frames: [Word]) {
  edit stack = @stacks[number]
  stack.words.extend(frames)
  stack.largest = max(stack.largest, stack.words.size)
  @frame_words += frames.size
}

// Drops the frames from a position on.
pub fn PausedStacks.truncate(edit self, number: Size, position: Size) {
  require position < @stacks[number].words.size

  edit stack = @stacks[number]
  @frame_words -= stack.words.size - position
  stack.words.truncate(position)
  stack.settled = min(stack.settled, position)
  if position <= stack.largest / 4 {
    stack.words.shrink_to_fit()
    stack.largest = position
  }

  if position == 0 { @vacant.push(number) }
}

// Visits the header above each frame that starts at `lowest` or later, from the top down.
pub inline fn PausedStacks.visit_headers(self, number: Size, lowest: Int, visit: fn(Header)) {
  words = @stacks[number].words
  var end = words.size
  while end > lowest {
    visit(words[end - 1])
    end -= frame.distance(words[end - 1])
  }
}

// Visits each thunk whose first frame starts at `lowest` or later, with that position. The top
// header has no frame above it, so any thunk that it names is elsewhere.
pub inline fn PausedStacks.visit_thunks(self, number: Size, lowest: Int, visit: fn(Word, Int)) {
  words = @stacks[number].words
  var start = words.size - frame.distance(words[words.size - 1])
  while start >= max(lowest, 1) {
    header = words[start - 1]
    caller = start - frame.distance(header)
    if frame.updates(header) { visit(words[caller + frame.slot_of(header)], start) }
    start = caller
  }
}

// Makes the next collection visit every frame.
pub fn PausedStacks.unsettle(edit self) {
  for edit stack in @stacks { stack.settled = 0 }
}

// Replaces what's in each live slot of the frames that aren't settled. Those are then settled up to
// the first that points to an object from `young_start` on.
pub inline fn PausedStacks.replace_slots(
  edit self,
  code: Bytecode,
  edit liveness: Liveness,
  young_start: word.Address?,
  replacement: fn(Word) -> Word,
) {
  for edit stack in @stacks {
    var end = stack.words.size, settled = stack.words.size
    while end > stack.settled {
      header = copy stack.words[end - 1]
      start = end - frame.distance(header)
      liveness.visit(code, frame.resume(header), slot => if start + slot < end - 1 {
        edit value = stack.words[start + slot]
        value = replacement(value)
        if young_start is some(address) and word.points_above(value, address) { settled = start }
      })

      end = start
    }

    if young_start is not none { stack.settled = settled }
  }
}
