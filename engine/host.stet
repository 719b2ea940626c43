// Builds values for the host, between runs.

part of processor

// Makes room for objects of this many words. That can move the others, so their words have to be
// looked up afterward.
pub fn Processor.reserve(edit self, code: Bytecode, words: Int) fails Fault {
  if @free + words <= @limit { return }

  // A collection starts from a frame, and this one has no live slots.
  (@next, @frame) = (halt_label, first_frame)
  @stack[host_frame] = frame.for_call(halt_label, 0)
  @make_room(code, words)
}

// Returns a thunk that applies the first part to the rest. It takes one more word than they do.
pub fn Processor.new_call(edit self, edit code: Bytecode, parts: [Word]) -> Word {
  count = parts.size - 1
  if not @delayed_callers.has(count) {
    @delayed_callers[count] = code.add_caller(count, Work { thunks_evaluated: 1 })
    @fit_to(code)
  }

  @statistics.thunks_built += 1
  @new_thunk(@delayed_callers[count], parts)
}

pub fn Processor.construct(edit self, constructor: Size, fields: [Word]) -> Word {
  Object.data(constructor).pointer(if fields.is_empty() { 0 } else { @add_words(fields) })
}

fn Processor.new_thunk(edit self, entry: Label, captures: [Word]) -> Word {
  address = @add_words([word.pack(word.code_tag, captures.size, entry)])
  _ = @add_words(captures)
  word.pack(word.thunk_tag, 0, address)
}

fn Processor.add_words(edit self, words: [Word]) -> Address {
  address = @allocate(words.size) catch _ { panic("room has been reserved") }
  @heap[address..address + words.size].copy_from(words)
  address
}
