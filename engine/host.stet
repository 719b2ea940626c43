// Builds calls and values for the host, and looks after its inputs. This all happens between runs.

part of processor

// Makes room for objects of this many words. That can move the others, so their words have to be
// looked up afterward.
pub fn Processor.reserve(edit self, code: Bytecode, words: Int) fails Fault {
  if @free + words <= @limit { return }

  // A collection starts from a frame, and this one has no live slots.
  @start_first_frame()
  @next = halt_label
  @make_room(code, words)
}

// A host's call is either made at once, or is a thunk, whose evaluation is counted as work.
pub type Timing = immediate | delayed

// Returns the routine that applies the function in slot 0 to this many slots after it.
pub inline fn Processor.caller(
  edit self,
  edit code: Bytecode,
  argument_count: Size,
  timing: Timing = :immediate,
) -> Label {
  if @callers[Int(timing)].get(argument_count) is some(some(entry)) { return entry }
  @add_caller(edit code, argument_count, timing)
}

fn Processor.add_caller(
  edit self,
  edit code: Bytecode,
  argument_count: Size,
  timing: Timing,
) -> Label {
  entry = code.add_caller(argument_count, Work { thunks_evaluated: u32(timing is :delayed) })
  edit entries = @callers[Int(timing)]
  entries.grow_to(argument_count + 1, none)
  entries[argument_count] = entry
  @fit_to(code)
  entry
}

// Returns a thunk that applies the first part to the rest. It takes one more word than they do.
pub fn Processor.new_call(edit self, edit code: Bytecode, parts: [Word]) -> Word {
  entry = @caller(edit code, parts.size - 1, :delayed)
  @statistics.thunks_built += 1
  @new_thunk(entry, parts)
}

pub fn Processor.construct(edit self, constructor: Size, fields: [Word]) -> Word {
  Object.data(constructor).pointer(if fields.is_empty() { 0 } else { @add_words(fields) })
}

// Returns the handle through which a new input is to be supplied. It takes one word.
pub fn Processor.new_input(edit self) -> Handle {
  address = @add_words([word.placeholder])
  handle = @held.add(word.pack(word.thunk_tag, 0, address))
  @heap[address] = input_word(handle)
  handle
}

fn input_word(handle: Handle) -> Word { word.pack(word.input_tag, 0, handles.position_of(handle)) }

// Returns where an input is, if this is the handle that it was made with and it's still unsupplied.
pub inline fn Processor.open_input(self, handle: Handle) -> Address? {
  input = try @held.get(handle)
  if not word.is_thunk(input) or @heap[word.address_of(input)] != input_word(handle) { return none }
  word.address_of(input)
}

// The room that `supply` needs for a thunk.
pub const forwarding_words = 2

// An input that's given a thunk points to a new one, which just returns it. If it pointed straight
// there, inputs could make a ring that nothing would ever start, and so find to be a loop.
pub fn Processor.supply(edit self, handle: Handle, value: Word) {
  // An input can't be supplied twice, and no other object changes.
  claim if word.is_value(value) { @open_input(handle) is none }
  claim every address in 0..old @free {
    (old self).open_input(handle) == address or @heap.get(address) == (old @heap).get(address)
  }

  address = @open_input(handle) else panic("it has been checked")
  @overwrite(
    address,
    if word.is_thunk(value) { @new_thunk(evaluate_label, [value]) } else { value },
  )
}

// An input that's still unsupplied now never can be.
pub inline fn Processor.release(edit self, handle: Handle) {
  if @open_input(handle) is some(address) { @heap[address] = @failure_for(:input_released) }
  @held.release(handle)
}

fn Processor.new_thunk(edit self, entry: Label, captures: [Word]) -> Word {
  address = @add_words([word.pack(word.code_tag, captures.size, entry)])
  _ = @add_words(captures)
  word.pack(word.thunk_tag, 0, address)
}

fn Processor.add_words(edit self, words: [Word]) -> Address {
  address = @allocate(words.size) catch _ { panic("room has been reserved") }
  @heap[address..address + words.size].copy_from(words)
  address
}
