// Puts an evaluation's frames aside, and brings them back when one of its thunks is needed.
//
// A paused thunk's first word says where its frames start. Whatever needs the thunk takes those and
// all the frames above them. The frame below is then left waiting for the thunk, and just runs its
// instruction again when its own turn comes.
//
// A frame's work is only counted when it ends. So it's added to the statistics as the frame is put
// aside, and taken off again as it comes back.

part of processor

// Leaves the stack empty. The instruction that's next will run when the frames come back.
fn Processor.pause(edit self, code: Bytecode) fails Fault {
  @make_room_to_pause(code) catch fault {
    @abandon(code, fault)
    fail fault
  }

  @push_frame(frame.for_detour(@next, code.instructions[@next].top))
  end = copy @frame
  while @frame > first_frame {
    header = frame.uncollected(@stack[@frame - 1])
    @stack[@frame - 1] = header
    @count_work(code, frame.origin(header))
    @frame -= frame.distance(header)
  }

  number = @paused.add()
  @paused.push(number, @stack[first_frame..end])
  @paused.mark_as_paused(number, lowest: 0, edit @heap)
  @frame = host_frame
}

// Brings back the frames of a stack from a position on. The first takes the current frame's place.
fn Processor.restore(edit self, code: Bytecode, number: Size, position: Size) {
  @paused.visit_thunks(number, lowest: position + 1, (thunk, _) => {
    @heap[word.address_of(thunk)] = word.pack(word.running_tag, 0, 0)
  })

  @paused.visit_headers(number, lowest: position, header => {
    code.instructions[frame.origin(header)].work.add_to(edit @statistics, times: -1)
  })

  frames = @paused.words(number)[position..]
  end = @frame + frames.size
  @stack.grow_to(end, 0)
  @stack[@frame..end].copy_from(frames)
  @paused.truncate(number, position)
  (@frame, @next) = (end - frame.distance(@stack[end - 1]), frame.resume(@stack[end - 1]))
}
