// Says what may happen to the thunk in a slot when its value is needed. The general instructions
// and the quick loop are both proved against this, and none of it is ever run.

part of processor

spec fn Processor.word_in(self, slot: Int) -> Word { @stack.get(@frame + slot) else 0 }

spec fn Processor.address_in(self, slot: Int) -> Int { word.address_of(@word_in(slot)) }

// A thunk's *state* is its first word, which is its code word until it's started.
spec fn Processor.state_of(self, slot: Int) -> Word { @heap.get(@address_in(slot)) else 0 }

// The thunk had been overwritten, so the slot now has what it was overwritten with. Nothing ran. If
// that's a thunk that points to another, the first may now point straight there.
spec fn has_reused(before: Processor, after: Processor, slot: Int) -> Bool {
  (address, state) = (before.address_in(slot), before.state_of(slot))
  onward = before.heap.get(word.address_of(state)) else 0
  has_skipped = word.is_thunk(state)
    and word.is_thunk(onward)
    and address < before.heap.size
    and after.heap == before.heap.with_item_at(address, onward)
    and after.remembers(address)

  word.is_value(state)
    and (after.heap == before.heap or has_skipped)
    and after.frame == before.frame
    and after.stack.get(after.frame + slot) == state
}

// The thunk had never been started. Now its code is next, with its captures in the frame, and
// `new_state` has replaced its code word. No other object has changed.
spec fn has_started(
  before: Processor,
  after: Processor,
  slot: Int,
  next: Int,
  new_state: Word,
) -> Bool {
  (address, state) = (before.address_in(slot), before.state_of(slot))
  word.tag_of(state) == word.code_tag
    and next == word.address_of(state)
    and address < before.heap.size
    and after.heap == before.heap.with_item_at(address, new_state)
    and every offset in 0..word.detail_of(state) {
      after.stack.get(after.frame + offset) == before.heap.get(address + 1 + offset)
    }
}

spec fn running() -> Word { word.pack(word.running_tag, 0, 0) }

// Whether a thunk with this first word has frames in the current evaluation. They're either on the
// stack, or in the paused one that it has resumed.
spec fn Processor.is_running(self, state: Word) -> Bool {
  word.tag_of(state) == word.running_tag
    and (word.address_of(state) == 0 or @resumed == word.detail_of(state))
}

// Whether it's paused in another evaluation.
spec fn Processor.is_elsewhere(self, state: Word) -> Bool {
  word.is_paused(state) and not @is_running(state)
}

// Whether no step can get past a thunk with this first word.
spec fn Processor.always_stops(self, state: Word) -> Bool {
  @is_running(state)
    or word.tag_of(state) == word.failed_tag
    or word.tag_of(state) == word.input_tag
}

// The instruction that a paused thunk's work was about to run.
spec fn Processor.stopped_at(self, state: Word) -> Int? {
  header = try @paused.frames_of(word.detail_of(state)).last()
  if header >= 0 { frame.resume(header) } else { none }
}

// Where the caller keeps the thunk that's waiting for this frame's result, if there is one.
spec fn Processor.waiting_position(self) -> Int? {
  header = try @stack.get(@frame - 1)
  if header < 0 or not frame.updates(header) { return none }
  @frame - frame.distance(header) + frame.slot_of(header)
}

// The first word that a thunk gets if it's returned unevaluated. If another is waiting for the same
// result, it points to that one.
spec fn Processor.state_for_result(self) -> Word {
  position = @waiting_position() else return running()
  @stack.get(position) else 0
}

// The frame has ended, and its caller goes on from where the header says.
spec fn has_left(before: Processor, after: Processor, next: Int) -> Bool {
  before.stack.get(before.frame - 1) is some(header)
    and header >= 0
    and after.frame == before.frame - frame.distance(header)
    and next == frame.resume(header)
}

// The caller has the frame's result, and so has the thunk that was waiting for it, if any.
spec fn has_delivered(before: Processor, after: Processor, value: Word) -> Bool {
  position = before.waiting_position()
    else return after.heap == before.heap and after.stack.get(before.frame - 1) == value

  address = word.address_of(before.stack.get(position) else 0)
  after.stack.get(position) == value
    and address < before.heap.size
    and after.heap == before.heap.with_item_at(address, value)
    and after.remembers(address)
}

// A young collection only finds an old word's object if the word is remembered.
spec fn Processor.remembers(self, address: Int) -> Bool {
  if address < @old_size and word.points_above(@heap.get(address) else 0, @old_size) {
    any entry in @remembered { entry == address }
  }
}
