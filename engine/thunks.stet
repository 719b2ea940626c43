// Evaluates the thunks that instructions need or return. The claims' terms are in thunk_terms.stet.

part of processor

// What a step can do with a thunk whose value it needs.
type Status =
  | overwritten  // Its first word is its value, or another thunk that has the same value.
  | unstarted
  | paused  // Its frames belong to another evaluation, and can be taken up.

// Stops the step if it can't get past the thunk.
inline fn Processor.status_of(self, thunk: Word) -> Status fails Stop {
  state = @heap[word.address_of(thunk)]
  match word.tag_of(state) {
    word.code_tag => :unstarted
    word.running_tag if word.is_paused(state) and word.detail_of(state) != @resumed => :paused
    word.running_tag => fail Stop.fault(:loop)
    word.failed_tag => fail Stop.fault(@faults.key_at(word.detail_of(state)))
    word.input_tag => fail Stop.needs_input(word.address_of(state))
    else => :overwritten
  }
}

// Replaces the thunk in a slot with its value. The current instruction then runs again.
inline fn Processor.force(edit self, code: Bytecode, slot: Slot) {
  spec state = (old self).state_of(slot)
  spec tag = word.tag_of(state)
  spec is_near = code.instructions[old @next].top < frame.near_slots
  spec awaited = if (old self).is_elsewhere(state) and is_near {
    (old self).awaited_by(state)
  } else {
    none
  }

  // A thunk that's needed while this evaluation is running it is a loop. Otherwise only a failed
  // one or an unsupplied input stops the step, and one that's paused carries on unless it's
  // waiting.
  claim if (old self).is_running(state) { fails :fault(:loop) }
  claim fails == ((old self).always_stops(state) or awaited is not none)
  claim if tag == word.input_tag { fails :needs_input(at) and at == word.address_of(state) }
  claim if awaited is some(input) { fails :needs_input(at) and at == handles.position_of(input) }

  claim if fails { identical(self, old self) }
  claim if succeeds and tag == word.running_tag and is_near {
    (old self).stopped_at(state) == @next
  }

  claim if word.is_value((old self).state_of(slot)) {
    has_reused(old self, self, slot) and @next == old @next
  }

  claim if tag == word.code_tag and is_near {
    has_started(old self, self, slot, @next, new_state: running())
      and @waiting_position() == old @frame + slot
  }

  (thunk, top) = (@slot(slot), code.instructions[@next].top)
  match @status_of(thunk) {
    :overwritten => @reuse(slot)
    :unstarted | :paused if top >= frame.near_slots => {
      // A header can't name this slot, so the thunk is evaluated from a small frame.
      @push_frame(frame.for_detour(@next, top))
      @stack[@frame] = thunk
      @next = evaluate_label
    }
    :unstarted => {
      @push_frame(frame.for_thunk(@next, top, slot))
      @start_thunk(thunk, state: word.running)
    }
    :paused => {
      @stop_if_waiting(thunk)
      @push_frame(frame.for_thunk(@next, top, slot))
      @take_up(code, thunk)
    }
  }
}

// Returns the value of the thunk in a slot.
//
// If the frame has a thunk to overwrite, both will have the same value. So an unstarted one is made
// to point to it, and takes over the frame, and a chain of them takes no more stack than one. But a
// paused one is pointed to instead, and is left to the caller, so its frames can stay where they
// are.
inline fn Processor.give_thunk(edit self, code: Bytecode, slot: Slot) {
  spec state = (old self).state_of(slot)
  spec tag = word.tag_of(state)
  spec updates = (old self).waiting_position() is not none
  spec awaited = if (old self).is_elsewhere(state) and not updates {
    (old self).awaited_by(state)
  } else {
    none
  }

  claim if (old self).is_running(state) { fails :fault(:loop) }
  claim fails == ((old self).always_stops(state) or awaited is not none)
  claim if tag == word.input_tag { fails :needs_input(at) and at == word.address_of(state) }
  claim if awaited is some(input) { fails :needs_input(at) and at == handles.position_of(input) }

  claim if fails { identical(self, old self) }
  claim if succeeds and tag == word.running_tag {
    if updates {
      has_left(old self, self, @next) and has_delivered(old self, self, (old self).word_in(slot))
    } else {
      (old self).stopped_at(state) == @next
    }
  }

  claim if word.is_value((old self).state_of(slot)) {
    has_reused(old self, self, slot) and @next == old @next
  }

  claim if tag == word.code_tag {
    has_started(old self, self, slot, @next, new_state: (old self).state_for_result())
      and @remembers((old self).address_in(slot))
  }

  (thunk, header) = (@slot(slot), @stack[@frame - 1])
  match @status_of(thunk) {
    :overwritten => @reuse(slot)
    :unstarted if frame.updates(header) => {
      @count_work(code, @next)
      @start_thunk(thunk, state: @stack[@frame - frame.distance(header) + frame.slot_of(header)])
    }
    :unstarted => {
      @count_work(code, @next)
      @hold_thunk(thunk)
      @start_thunk(thunk, state: word.running)
    }
    :paused if frame.updates(header) => @give(code, thunk)
    :paused => {
      @stop_if_waiting(thunk)
      @count_work(code, @next)
      @hold_thunk(thunk)
      @take_up(code, thunk)
    }
  }
}

// Puts what an overwritten thunk holds in its slot.
inline fn Processor.reuse(edit self, slot: Slot) {
  address = word.address_of(@slot(slot))
  value = copy @heap[address]
  @shorten_chain(address)
  @stack[@frame + slot] = value
}

// Thunks that return paused ones can form a chain of any length, each pointing to the next. So one
// that's read skips a link, and reading them all takes little more time than walking it once.
inline fn Processor.shorten_chain(edit self, address: Address) {
  link = copy @heap[address]
  if not @leads_on(link) { return }

  // A word mustn't be remembered twice. One that has been points to a young thunk, which can skip.
  if address < @old_size and word.points_above(link, @old_size) { return }
  @overwrite(address, @heap[word.address_of(link)])
}

// Whether a word is a thunk that has been overwritten with another.
inline fn Processor.leads_on(self, link: Word) -> Bool {
  word.is_thunk(link) and word.is_thunk(@heap[word.address_of(link)])
}

// Makes the current frame a holding frame, and starts the thunk's own above it.
inline fn Processor.hold_thunk(edit self, thunk: Word) {
  @stack[@frame] = thunk
  @push_frame(frame.holding_header)
}

// Starts an unstarted thunk's code in the current frame, and makes `state` its first word. The
// captures are copied to the frame, so a running thunk keeps nothing alive by itself.
inline fn Processor.start_thunk(edit self, thunk: Word, state: Word) {
  address = word.address_of(thunk)
  @load_captures(address, @frame)
  @next = word.address_of(@heap[address])
  @overwrite(address, state)
}

// A paused thunk that's waiting for an input would only stop again, so its frames are left where
// they are.
inline fn Processor.stop_if_waiting(self, thunk: Word) {
  if @awaited_by(@heap[word.address_of(thunk)]) is some(input) {
    fail Stop.needs_input(handles.position_of(input))
  }
}
