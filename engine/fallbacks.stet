// Unwinds a fault to the nearest fallback, on the stack and then in the paused frames below it. The
// claims' terms are in fallback_terms.stet.

part of processor

// Ends the frames above the nearest fallback that covers a fault, and returns true with its second
// part next. If there's none, it ends them all. Each thunk that they were evaluating is overwritten
// with the fault, so it won't be evaluated again, and won't be mistaken for a loop.
fn Processor.unwind(edit self, code: Bytecode, fault: Fault) -> Bool {
  spec nearest = nearest_first_part(code, old @stack, old @frame, bottom: host_frame)
  spec must_be_reported = fault is :loop | :too_many_calls | :out_of_memory

  // No fallback hides a loop or a limit.
  claim if must_be_reported { not result }

  // What went wrong stays in the trace, and earns no calls back.
  claim @calls_left == old @calls_left and @traced == old @traced

  // Every other fault goes to the nearest fallback, and no other frame is taken for one.
  claim if nearest is some(start) and code.has_fallbacks and not must_be_reported {
    result and has_fallen_back(old self, self, code, start)
  }

  claim if nearest is none and old @resumed is none { not result }

  (failure, may_fall_back) = (@failure_for(fault), code.has_fallbacks and fault.is_covered())
  @count_work(code, @next)
  while @frame != host_frame {
    invariant if may_fall_back {
      nearest_first_part(code, @stack, @frame, host_frame) == nearest
    }

    header = @stack[@frame - 1]
    @frame -= frame.distance(header)
    if may_fall_back and fallback_for(code, header) is some(second) {
      @next = second
      return true
    }

    if frame.resume(header) != halt_label { @count_work(code, frame.origin(header)) }
    if frame.updates(header) {
      @heap[word.address_of(@slot(frame.slot_of(header)))] = failure
    }
  }

  @unwind_resumed(code, failure, may_fall_back)
}

// Returns where a fallback's second part starts, if the frame with this header is its first part.
inline fn fallback_for(code: Bytecode, header: Header) -> Int? {
  label = frame.resume(header)
  if code.instructions[label].op is :on_fault(distance) { label + distance } else { none }
}

// Returns the first word of a thunk that has failed with this fault.
fn Processor.failure_for(edit self, fault: Fault) -> Word {
  position = @faults.position(fault) else @faults.size
  @faults.add(fault)
  word.pack(word.failed_tag, position, 0)
}

// Does what `unwind` does to the frames that are still in the resumed stack, if there is one.
fn Processor.unwind_resumed(edit self, code: Bytecode, failure: Word, may_fall_back: Bool) -> Bool {
  number = @resumed else return false
  found = if may_fall_back { nearest_fallback(code, @paused.words(number)) } else { none }
  @paused.visit_thunks(number, lowest: found?.position else 0, (thunk, _) => {
    @heap[word.address_of(thunk)] = failure
  })

  Fallback { position, second } = found else {
    @drop_resumed(number)
    return false
  }

  if position < @paused.words(number).size { @paused.truncate(number, position) }
  @resume(code, number, result: word.from_number(0))
  @next = second
  true
}

// Where a first part's frame starts in a paused stack, and the label of its second part.
data Fallback { position: Size, second: Int }

fn nearest_fallback(code: Bytecode, words: [Word]) -> Fallback? {
  spec nearest = nearest_first_part(code, words, words.size, bottom: root_position)

  claim result?.position == nearest
  claim if result is some(found) { found.second == second_part(code, words, found.position) }

  var position = words.size
  while position > root_position {
    header = words[position - 1]
    if fallback_for(code, header) is some(second) { return Fallback { position, second } }
    position -= frame.distance(header)
  }

  none
}
