// Puts an evaluation's frames aside, and brings them back when one of its thunks is needed.
//
// A paused thunk's first word says where its frames start. Whatever needs the thunk takes those and
// all the frames above them. The frame below is then left waiting for the thunk, and just runs its
// instruction again when its own turn comes.
//
// But if the host evaluates a stack's root again, that stack is *resumed*. Its frames come back a
// few at a time, as those above them end, so that its depth costs nothing. The rest still count as
// part of the evaluation: needing one of their thunks is a loop, and a fault spoils all those above
// the nearest fallback.
//
// A stack that stopped for an input remembers which, and isn't touched until the host supplies or
// releases that. Whatever needs one of its thunks meanwhile just stops for the same input.
//
// A frame's work is only counted when it ends. So it's added to the statistics as the frame is put
// aside, and taken off again as it comes back.

part of processor

// About how much of a resumed stack comes back at a time.
const resumed_words = 64

// Leaves the stack empty. The instruction that's next will run when the frames come back.
fn Processor.pause(edit self, code: Bytecode, input: Handle? = none) fails Fault {
  // Only a thunk can carry on, so without one the frames take no room, and can't run out of it.
  is_kept = @resumed is not none or @has_running_thunk()
  if is_kept { @make_room_to_pause(code) }
  end = @leave_frames(code)
  if is_kept { @save_frames(end, input) }
}

fn Processor.has_running_thunk(self) -> Bool {
  var start = @frame
  while start > first_frame {
    if frame.updates(@stack[start - 1]) { return true }
    start -= frame.distance(@stack[start - 1])
  }

  false
}

// Goes back to the host's frame, and counts the work of those above it. Their words are left ready
// to be saved, with a last header that says where to carry on. Returns where they end.
fn Processor.leave_frames(edit self, code: Bytecode) -> Int {
  @push_frame(frame.for_detour(@next, code.instructions[@next].top))
  end = copy @frame
  while @frame > first_frame {
    header = frame.uncollected(@stack[@frame - 1])
    @stack[@frame - 1] = header
    @count_work(code, frame.origin(header))
    @frame -= frame.distance(header)
  }

  @frame = host_frame
  end
}

// Copies the frames below `end` to the top of the resumed stack, or else to a new one.
fn Processor.save_frames(edit self, end: Int, input: Handle?) {
  number = @resumed.take() else @paused.add()
  lowest = @paused.words(number).size
  start = if lowest > 0 { @drop_holding_frame(number) } else { first_frame }
  @paused.push(number, @stack[start..end])
  @paused.point_thunks_to_frames(number, lowest, edit @heap)
  @paused.set_input(number, input)
}

// If a resumed stack's top frame is waiting for a thunk, `resume` added a holding frame for that,
// which isn't saved. Returns where the frames that are saved start.
fn Processor.drop_holding_frame(edit self, number: Size) -> Int {
  if @paused.thunk_at(number, @paused.words(number).size) is none { return first_frame }

  // By now it may hold a thunk that the first has returned.
  @paused.wait_for(number, @stack[first_frame])
  first_frame + frame.holding_size
}

// Returns the input that a paused thunk with this first word is still waiting for, if any.
inline fn Processor.awaited_by(self, state: Word) -> Handle? {
  proved require word.is_paused(state)
  claim if result is some(input) { @open_input(input) is not none }

  input = try @paused.input(word.detail_of(state))
  if @open_input(input) is none { none } else { input }
}

// Carries on with a paused thunk in the current frame.
fn Processor.take_up(edit self, code: Bytecode, thunk: Word) {
  state = @heap[word.address_of(thunk)]
  (number, position) = (word.detail_of(state), word.address_of(state))
  if position == root_position and @is_only_evaluating(thunk) {
    @resumed = number
    return @resume(code, number, result: word.from_number(0))
  }

  @restore(code, number, position)
  @heap[word.address_of(thunk)] = word.running
}

// Whether the current frame is for this thunk, and its result will go straight to the host.
fn Processor.is_only_evaluating(self, thunk: Word) -> Bool {
  @resumed is none
    and @frame == first_frame + frame.holding_size
    and frame.resume(@stack[@frame - 1]) == evaluate_label
    and @stack[first_frame] == thunk
}

// Starts the stack again with the top frames of the resumed one. They return to the host's frame,
// so their result is passed on here, to the frames that were waiting for it.
fn Processor.resume(edit self, code: Bytecode, number: Size, result: Word) {
  position = @paused.start_of_top(number, resumed_words)
  @start_first_frame()
  if @paused.thunk_at(number, position) is some(thunk) {
    @hold_thunk(thunk)
    @heap[word.address_of(thunk)] = word.running
  }

  // As ever, a result replaces its header. If that wasn't a call's, its slot isn't in use.
  header_position = @frame + @paused.words(number).size - position - 1
  @restore(code, number, position)
  @stack[header_position] = result
  if position == root_position { @drop_resumed(number) }
}

fn Processor.drop_resumed(edit self, number: Size) {
  @paused.truncate(number, 0)
  @resumed = none
}

// Brings back the frames of a stack from a position on. The first takes the current frame's place.
fn Processor.restore(edit self, code: Bytecode, number: Size, position: Size) {
  spec saved = (old @paused).frames_of(number)

  // The frames are moved, word for word, so they can't run a second time.
  claim every offset in 0..saved.size - position {
    @stack.get(old @frame + offset) == saved.get(position + offset)
  }

  claim @paused.frames_of(number) == saved.first_items(position)
  claim @paused.differs_only_in(old @paused, number)
  claim saved.last() is some(header) and header >= 0 and @next == frame.resume(header)

  @paused.visit_thunks(number, lowest: position + 1, (thunk, _) => {
    @heap[word.address_of(thunk)] = word.running
  })

  @paused.visit_headers(number, lowest: position, header => {
    code.instructions[frame.origin(header)].work.add_to(edit @statistics, times: -1)
  })

  frames = @paused.words(number)[position..]
  end = @frame + frames.size
  @stack.grow_to(end, 0)
  @stack[@frame..end].copy_from(frames)
  @paused.truncate(number, position)
  (@frame, @next) = (end - frame.distance(@stack[end - 1]), frame.resume(@stack[end - 1]))
}
