// Starts and ends frames, and gives functions their arguments. The claims' terms are in
// call_terms.stet and thunk_terms.stet.

part of processor

// A call's arguments are laid out here first, where they can't overwrite each other.
inline fn Processor.staging_area(self, code: Bytecode) -> Int { @frame + code.largest_frame + 1 }

inline fn Processor.stage(edit self, code: Bytecode, arguments: [Slot]) {
  start = @staging_area(code)
  for position, slot in arguments { @stack[start + position] = @slot(slot) }
}

// Starts a routine on the staged arguments. A tail call has no header, and reuses the frame.
inline fn Processor.enter(edit self, code: Bytecode, entry: Int, count: Int, header: Header?) {
  spec staged = old @frame + code.largest_frame + 1

  claim @next == entry and @free == old @free
  claim if @frame <= staged {
    every offset in 0..count {
      @stack.get(@frame + offset) == (old @stack).get(staged + offset)
    }
  }

  start = @staging_area(code)
  if header is some(link) { @push_frame(link) } else { @count_work(code, @next) }
  for offset in 0..count {
    invariant if @frame <= start {
      (every done in 0..offset { @stack.get(@frame + done) == (old @stack).get(start + done) })
        and every later in start + offset..start + count {
          @stack.get(later) == (old @stack).get(later)
        }
    }

    @stack[@frame + offset] = @stack[start + offset]
  }

  @next = entry
}

// Leaves just one frame on the stack, which returns to the host.
inline fn Processor.start_first_frame(edit self) {
  @frame = first_frame
  @stack[host_frame] = frame.host_header
}

inline fn Processor.push_frame(edit self, header: Header) {
  @frame += frame.distance(header)
  @stack[@frame - 1] = header
}

// Copies the captures of a thunk or a function to a position on the stack.
inline fn Processor.load_captures(edit self, address: Address, start: Int) {
  for offset in 0..word.detail_of(@heap[address]) {
    invariant every done in 0..offset { @stack.get(start + done) == @heap.get(address + 1 + done) }

    @stack[start + offset] = @heap[address + 1 + offset]
  }
}

inline fn Processor.apply(edit self, code: Bytecode, function_slot: Slot, remaining: Size) {
  spec given = (old self).word_in(function_slot)
  spec arity = word.detail_of(given)
  spec slots = argument_slots(code, old @next, min(arity, remaining))
  spec is_applied =
    word.tag_of(given) == word.function_tag and fits_frame(code, old @next, min(arity, remaining))

  claim if fails :needs_heap(_) { has_only_staged(old self, self, code) }

  // A function is never refused, though a partial one may have to wait for memory.
  claim if word.tag_of(given) == word.function_tag {
    succeeds or (remaining < arity and fails :needs_heap(_))
  }

  // Only a function that has too few arguments builds anything.
  claim @free == old @free or (word.tag_of(given) == word.function_tag and remaining < arity)
  claim if succeeds and is_applied and arity <= remaining {
    has_called(old self, self, given, slots, @next)
  }

  claim if succeeds
      and is_applied
      and arity > remaining
      and code.instructions[old @next + remaining - 1].op is :apply(target, _, _, _) {
    has_built_partial(old self, self, given, slots)
      and is_function(@stack.get(@frame + target), old @free, arity - remaining)
  }

  function = @slot(function_slot)
  if word.is_thunk(function) { return @force(code, function_slot) }
  if word.tag_of(function) != word.function_tag { fail Stop.fault(:not_a_function) }
  (address, wanted) = (word.address_of(function), word.detail_of(function))
  (entry, captured) = (word.address_of(@heap[address]), word.detail_of(@heap[address]))
  (start, used) = (@staging_area(code), min(wanted, remaining))
  @load_captures(address, start)
  for offset in 0..used {
    invariant every done in 0..captured {
      @stack.get(start + done) == @heap.get(address + 1 + done)
    }

    invariant if is_applied {
      every done in 0..offset {
        @stack.get(start + captured + done) == (old @stack).get(@frame + slots[done])
      }
    }

    @stack[start + captured + offset] = @slot(code.application_at(@next + offset).argument)
  }

  (count, target) = (captured + used, code.application_at(@next + used - 1).target)
  if used == wanted {
    return @enter(code, entry, count, target.map(slot => frame.for_call(@next + used, slot)))
  }

  partial = @allocate(1 + count)
  @heap[partial] = word.pack(word.code_tag, count, entry)
  @heap[partial + 1..partial + 1 + count].copy_from(@stack[start..start + count])
  @statistics.partials_built += 1
  @next += used - 1
  value = word.pack(word.function_tag, wanted - used, partial)
  if target is some(slot) { @put(slot, value) } else { @give(code, value) }
}

inline fn Processor.give(edit self, code: Bytecode, value: Word) {
  claim has_left(old self, self, @next) and has_delivered(old self, self, value)

  @count_work(code, @next)
  header = @stack[@frame - 1]
  var target = @frame - 1
  @frame -= frame.distance(header)
  if frame.updates(header) {
    target = @frame + frame.slot_of(header)
    @overwrite(word.address_of(@stack[target]), value)
  }

  @stack[target] = value
  @next = frame.resume(header)
}

// Counts what a routine did on its way to the instruction at which it ends.
fn Processor.count_work(edit self, code: Bytecode, label: Int) {
  code.instructions[label].work.add_to(edit @statistics)
}
