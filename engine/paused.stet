// Keeps the frames of the evaluations that have been paused, with a stack for each.
//
// They're laid out as they were on the processor's stack, except that the top frame has a header
// above it too, which says where it carries on. A position in a stack is where a frame starts, so
// it's just past a header.
//
// A frame is only needed by the paused thunks at or below it. So a full collection keeps each stack
// from the lowest thunk that it finds.

import ./bytecode { Bytecode }
import ./frame { Header }
import ./handles { Handle }
import ./liveness { Liveness }
import ./word { Address, Word }

// About what a stack takes besides its frames.
const overhead_words = 8

// A stack's *root* is the thunk that the host was evaluating. Its frames start here, just past
// a holding frame.
pub const root_position = frame.holding_size

// A stack with no words is vacant.
data Stack {
  words: List<Word> = [],
  largest: Size = 0,      // The most words that it has had since it last gave memory back.
  settled: Size = 0,      // The frames below this had no young objects at the last collection.
  reached: Size = 0,      // A full collection has marked from the frames that start here or later.
  input: Handle? = none,  // What it last stopped for, unless that was a call.
}

pub type PausedStacks { stacks: List<Stack> = [], vacant: List<Size> = [], frame_words: Int = 0 }
  // No paused frame is left out of the count that's checked against `max_words`.
  claim @frame_words == @stacks.sum(stack => stack.words.size)

pub fn PausedStacks.new() -> PausedStacks { PausedStacks {} }

pub fn PausedStacks.words_in_use(self) -> Int {
  @frame_words + overhead_words * (@stacks.size - @vacant.size)
}

// This includes the vacant stacks.
pub fn PausedStacks.capacity(self) -> Size { @stacks.size }

pub fn PausedStacks.words(self, number: Size) -> [Word] { @stacks[number].words }

pub fn PausedStacks.input(self, number: Size) -> Handle? { @stacks[number].input }

pub fn PausedStacks.set_input(edit self, number: Size, input: Handle?) {
  @stacks[number].input = input
}

pub spec fn PausedStacks.frames_of(self, number: Int) -> [Word] {
  if @stacks.get(number) is some(stack) { stack.words } else { [] }
}

pub spec fn PausedStacks.differs_only_in(self, before: PausedStacks, number: Int) -> Bool {
  every other: Int {
    other == number or @frames_of(other) == before.frames_of(other)
  }
}

// Returns the number of an empty stack, which has to be given some frames.
pub fn PausedStacks.add(edit self) -> Size {
  if @vacant.pop() is some(number) { return number }
  @stacks.push(Stack {})
  @stacks.size - 1
}

pub fn PausedStacks.push(edit self, number: Size, frames: [Word]) {
  claim @frames_of(number) == (old self).frames_of(number) + frames
  claim @differs_only_in(old self, number)

  edit stack = @stacks[number]
  stack.words.extend(frames)
  stack.largest = max(stack.largest, stack.words.size)
  @frame_words += frames.size
}

// Drops the frames from a position on.
pub fn PausedStacks.truncate(edit self, number: Size, position: Size) {
  require position < @stacks[number].words.size
  claim @frames_of(number) == (old self).frames_of(number)[..position]
  claim @differs_only_in(old self, number)

  edit stack = @stacks[number]
  @frame_words -= stack.words.size - position
  stack.words.truncate(position)
  stack.settled = min(stack.settled, position)
  stack.release_unused()
  if position == 0 { @vacant.push(number) }
}

fn Stack.release_unused(edit self) {
  if @words.size > @largest / 4 { return }
  @words.shrink_to_fit()
  @largest = @words.size
}

// Returns where the top frames start, taking as many as fit in this many words, but at least one,
// and none below the root.
pub fn PausedStacks.start_of_top(self, number: Size, word_count: Size) -> Size {
  spec frames = @frames_of(number)

  // Only the frame that's about to run may be larger. The others are just waiting for it.
  claim frames.size - result <= word_count
    or (frames.last() is some(header) and frames.size - result == frame.distance(header))

  words = @stacks[number].words
  var start = words.size - frame.distance(words[words.size - 1])
  while start > root_position {
    lower = start - frame.distance(words[start - 1])
    if words.size - lower > word_count { break }
    start = lower
  }

  start
}

// Returns the thunk that's waiting for the result of the frame at a position, if there is one.
pub inline fn PausedStacks.thunk_at(self, number: Size, position: Int) -> Word? {
  words = @stacks[number].words
  header = words[position - 1]
  if not frame.updates(header) { return none }
  words[position - frame.distance(header) + frame.slot_of(header)]
}

// Replaces the thunk that the top frame is waiting for with one that has the same value.
pub fn PausedStacks.wait_for(edit self, number: Size, thunk: Word) {
  edit stack = @stacks[number]
  header = copy stack.words[stack.words.size - 1]
  start = stack.words.size - frame.distance(header)
  stack.words[start + frame.slot_of(header)] = thunk
  stack.settled = min(stack.settled, start)
}

// Visits the header above each frame that starts at `lowest` or later, from the top down.
pub inline fn PausedStacks.visit_headers(self, number: Size, lowest: Int, visit: fn(Header)) {
  words = @stacks[number].words
  var end = words.size
  while end > lowest {
    visit(words[end - 1])
    end -= frame.distance(words[end - 1])
  }
}

// Visits each thunk whose first frame starts at `lowest` or later, with that position. The top
// header has no frame above it, so any thunk that it names is elsewhere.
pub inline fn PausedStacks.visit_thunks(self, number: Size, lowest: Int, visit: fn(Word, Int)) {
  words = @stacks[number].words
  var start = words.size - frame.distance(words[words.size - 1])
  while start >= max(lowest, 1) {
    if @thunk_at(number, start) is some(thunk) { visit(thunk, start) }
    start -= frame.distance(words[start - 1])
  }
}

pub fn PausedStacks.begin_full_collection(edit self) {
  for edit stack in @stacks { (stack.settled, stack.reached) = (0, stack.words.size) }
}

// Marks from the frames that a paused thunk needs, unless a lower one has needed them already.
pub inline fn PausedStacks.mark_thunk(
  edit self,
  code: Bytecode,
  edit liveness: Liveness,
  state: Word,
  mark: fn(Word) -> Word,
) {
  edit stack = @stacks[word.detail_of(state)]
  position = word.address_of(state)
  stack.replace_slots(code, edit liveness, position, copy stack.reached, (root, _) => mark(root))
  stack.reached = min(stack.reached, position)
}

// Drops the frames that no marked thunk needs, and tells the thunks above where they are now.
pub fn PausedStacks.drop_unreached(edit self, edit heap: [Word]) {
  for number in 0..@stacks.size {
    (reached, size) = (copy @stacks[number].reached, @stacks[number].words.size)
    if size == 0 { continue }
    if reached == size {
      @truncate(number, 0)
    } else {
      @start_at(number, reached)
      if reached > root_position { @point_thunks_to_frames(number, lowest: 0, edit heap) }
    }
  }
}

// Replaces the frames below a thunk's with a holding frame, which makes it the root.
fn PausedStacks.start_at(edit self, number: Size, position: Size) {
  thunk = @thunk_at(number, position) else panic("a paused thunk's frames start there")
  edit stack = @stacks[number]
  stack.words.replace_range(0, position, [thunk, frame.holding_header])
  stack.release_unused()
  @frame_words -= position - root_position
}

// Tells each thunk from `lowest` on where its frames are.
pub fn PausedStacks.point_thunks_to_frames(self, number: Size, lowest: Int, edit heap: [Word]) {
  @visit_thunks(number, lowest, (thunk, position) => {
    heap[word.address_of(thunk)] = word.paused(number, position)
  })
}

// A young collection can't tell which frames are needed, so it marks from all that aren't settled.
pub inline fn PausedStacks.mark_unsettled(
  edit self,
  code: Bytecode,
  edit liveness: Liveness,
  mark: fn(Word) -> Word,
) {
  for edit stack in @stacks {
    (lowest, end) = (copy stack.settled, stack.words.size)
    stack.replace_slots(code, edit liveness, lowest, end, (root, _) => mark(root))
  }
}

// Makes the slots follow their objects, and settles the frames below any that has a young one.
pub inline fn PausedStacks.follow_objects(
  edit self,
  code: Bytecode,
  edit liveness: Liveness,
  old_size: Address,
  moved: fn(Word) -> Word,
) {
  for edit stack in @stacks {
    var settled = stack.words.size
    stack.replace_slots(code, edit liveness, copy stack.settled, copy settled, (root, start) => {
      value = moved(root)
      if word.points_above(value, old_size) { settled = start }
      value
    })

    stack.settled = settled
  }
}

// Replaces what's in each live slot of the frames between two positions, from the top down.
inline fn Stack.replace_slots(
  edit self,
  code: Bytecode,
  edit liveness: Liveness,
  lowest: Int,
  highest: Int,
  replacement: fn(Word, Int) -> Word,
) {
  var end = highest
  while end > lowest {
    header = copy @words[end - 1]
    start = end - frame.distance(header)

    // The slot that a call will return to holds the call's header until then.
    liveness.visit(code, frame.resume(header), slot => if start + slot < end - 1 {
      @words[start + slot] = replacement(@words[start + slot], start)
    })

    end = start
  }
}
