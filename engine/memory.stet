// Makes room when the stack or the heap is full.
//
// The heap is in order of age. Most collections leave its old part alone, and take only the new
// objects and those that have survived once. A thunk is often updated just after a collection, and
// if it were old by then, it would keep the rest of its list alive.
//
// Memory is measured in three ways:
//
//   words_in_use    everything, which a full collection compares with `max_words`
//   words_at_work   all but the unused definitions, which decides when that's next done
//   words_kept      all but the newest objects, which goes into `peak_words` between collections

part of processor

// How much is allocated between collections when the heap is large. It's meant to stay in a cache.
const nursery_words = 1 << 16

// Young collections may keep this many words for each 100 that are allocated.
const survival_percent = 80

fn Processor.grow_stack(edit self, code: Bytecode) {
  // New room takes memory at once, so it's added a little at a time.
  var step = min(@frame, 1 << 16)
  if @is_check_due(code) {
    @check_max_words(code)

    // The stack gets more room after a check, so that it doesn't bring one after another.
    step = max(step, @frame / 4)
  }

  @note_peak(@words_kept())
  @stack_limit = min(@frame + step, @options.max_words + 1)
  @fit_to(code)
}

// Whether a stack that's growing calls for a check of `max_words`.
//
// The plain test would be `words_in_use() > max_words`. But then unused definitions could bring a
// check early, and if that passed, the extra room would put off the next one and let the program go
// further. So they only bring a check that can't pass.
fn Processor.is_check_due(self, code: Bytecode) -> Bool {
  // Some of these words may be garbage, so the check may pass.
  may_be_over = @words_at_work(code) > @options.max_words

  // No collection takes back the stack, or the word of a definition.
  is_surely_over = @frame + code.globals.size > @options.max_words
  may_be_over or is_surely_over
}

// Only a full collection can show that `max_words` has been passed, and it fails if so.
fn Processor.check_max_words(edit self, code: Bytecode) {
  @collect_all(code, needed: 0)
  @set_limit(needed: 0)
}

// Paused work takes nothing from the heap, so it has to bring full collections by itself.
fn Processor.make_room_to_pause(edit self, code: Bytecode) {
  if @paused.words_in_use() + @frame > @paused_limit { @check_max_words(code) }
  @note_peak(@words_kept())
}

inline fn Processor.allocate(edit self, words: Int) -> Address {
  if @free + words > @limit { fail Stop.needs_heap(words) }
  @free += words
  @free - words
}

// Leaves room for an object of `needed` words, and reclaims what's unreachable if it's time to.
fn Processor.make_room(edit self, code: Bytecode, needed: Int) {
  if @limit == @full_limit or @free + needed > @full_limit {
    @collect_all(code, needed)
  } else if @credit >= 0 {
    @collect_young(code)
  }

  @set_limit(needed)
}

fn Processor.set_limit(edit self, needed: Int) {
  @limit = min(@free + needed + @nursery_size(), @full_limit)
  @heap.grow_to(@limit + heap_slack, 0)
  release_unused(edit @heap, @full_limit + heap_slack)
}

fn Processor.nursery_size(self) -> Int { max(min(@headroom / 4, nursery_words), @least_room()) }

// Every collection visits each place for a handle or a paused stack, so there's room for at least
// as many words.
fn Processor.least_room(self) -> Int {
  max(Int(@options.min_headroom_words), @held.capacity() + @paused.capacity())
}

fn Processor.collect_all(edit self, code: Bytecode, needed: Int) {
  @collect(code, is_full: true)
  @note_peak(@words_in_use() + needed)
  if @words_in_use() + needed > @options.max_words { fail Fault.out_of_memory }
  at_work = @words_at_work(code)
  share = at_work * @options.headroom_percent / 100
  @headroom = max(min(share, 2 * @options.max_words), @least_room())
  @full_limit = min(@free + needed + @headroom, word.max_address - heap_slack)
  @credit = @nursery_size()

  // Like the stack, paused work gets some room even if it's close to `max_words`.
  room = min(@headroom, max(@options.max_words - at_work, at_work / 4))
  @paused_limit = min(@paused.words_in_use() + @frame + room, word.max_address)
  if @free + needed > @full_limit { fail Fault.out_of_memory }
}

// These only pay if most young objects die. If they don't, they stop until the next full one.
fn Processor.collect_young(edit self, code: Bytecode) {
  (start, allocated) = (@old_size, @free - @survivors_end)
  @collect(code, is_full: false)

  // Some of the old objects may be garbage, so this can't show that `max_words` has been passed.
  @note_peak(@words_in_use())
  @credit = min(@credit + allocated * survival_percent / 100 - (@free - start), 4 * @nursery_size())
}

// The roots count too, since a full collection has to visit them.
fn Processor.words_in_use(self) -> Int { @free + @frame + @held.size + @paused.words_in_use() }

// This leaves out the definitions that haven't been started, since they could otherwise put a check
// off. A collection doesn't visit them, so they need no room.
fn Processor.words_at_work(self, code: Bytecode) -> Int {
  @words_in_use() - (code.globals.size - @started_globals.size)
}

// This leaves out what has been built since the last collection, since most of that is garbage.
fn Processor.words_kept(self) -> Int { @words_in_use() - (@free - @survivors_end) }

// A definition's word can only point into the heap once the definition has been started, so a full
// collection takes just those words as roots. This has to see each instruction before it first
// runs, and a definition starts with its stub.
fn Processor.note_if_global_starts(edit self, code: Bytecode) {
  position = @next - @first_stub
  is_stub = 0 <= position < code.globals.size
  if is_stub { @started_globals.push(u32(word.global_address(position))) }
}

fn Processor.collect(edit self, code: Bytecode, is_full: Bool) {
  @statistics.collections += 1
  var collector = replace(edit @collector, Collector.new())
  var heap = @heap.take()

  // The addresses of the words that aren't being collected, but may point to some that are.
  old_roots = if is_full { copy @started_globals } else { @remembered.take() }
  if is_full {
    (@old_size, @settled_stack) = (word.global_address(code.globals.size), 0)
    @paused.begin_full_collection()
  }

  // What's past `end` is left over from earlier objects, and marking mustn't be led there.
  end = copy @free
  collector.begin(@old_size, end)
  for address in old_roots {
    collector.note_if_paused(heap[address])
    heap[address] = collector.mark_from(edit heap[..end], code.constructors, copy heap[address])
  }

  @held.replace_each(root => collector.mark_from(edit heap[..end], code.constructors, root))
  last_frame = @replace_slots(
    code,
    (root, _) => collector.mark_from(edit heap[..end], code.constructors, root),
  )
  @mark_from_paused(code, edit collector, edit heap[..end], is_full)
  @free = collector.plan()
  old_size = collector.destination_of(@survivors_end)
  (@old_size, @survivors_end) = (old_size, @free)

  for address in old_roots { heap[address] = collector.moved(heap[address]) }

  // The next collection needs those that still point to young objects, and any that the slide adds.
  var remembered = old_roots
  remembered.retain(address => word.points_above(heap[address], old_size))
  collector.slide(edit heap, old_size, edit remembered)
  @held.replace_each(root => collector.moved(root))
  @paused.follow_objects(code, edit @liveness, old_size, root => collector.moved(root))
  var settled_stack = @frame
  _ = @replace_slots(code, (root, start) => {
    value = collector.moved(root)
    if word.points_above(value, old_size) { settled_stack = start }
    value
  })

  @flag_frames(last_frame)
  (@collector, @heap, @remembered, @settled_stack) = (collector, heap, remembered, settled_stack)
}

// This comes after the other roots. A paused thunk's frames can lead to more paused thunks.
fn Processor.mark_from_paused(
  edit self,
  code: Bytecode,
  edit collector: Collector,
  edit heap: [Word],
  is_full: Bool,
) {
  if not is_full {
    return @paused.mark_unsettled(code, edit @liveness, root => {
      collector.mark_from(edit heap, code.constructors, root)
    })
  }

  if @resumed is some(number) {
    _ = collector.mark_from(edit heap, code.constructors, @paused.words(number)[0])
  }

  while collector.next_paused() is some(state) {
    @paused.mark_thunk(code, edit @liveness, state, root => {
      collector.mark_from(edit heap, code.constructors, root)
    })
  }

  @paused.drop_unreached(edit heap)
}

// Replaces what's in each live slot, from the top frame down, and returns the last frame's start.
// It stops above the frames that had no young objects at the last collection, and haven't run
// since.
inline fn Processor.replace_slots(
  edit self,
  code: Bytecode,
  replacement: fn(Word, Int) -> Word,
) -> Int {
  var start = @frame, label = @next, end = @stack.size
  loop {
    // The slot that a call will return to holds the call's header until then.
    @liveness.visit(code, label, slot => {
      position = start + slot
      if position < end { @stack[position] = replacement(@stack[position], start) }
    })

    header = @stack[start - 1]
    caller = start - frame.distance(header)
    if caller == host_frame or (frame.has_been_collected(header) and start <= @settled_stack) {
      return start
    }

    (start, label, end) = (caller, frame.resume(header), start - 1)
  }
}

fn Processor.flag_frames(edit self, last_frame: Int) {
  var start = @frame
  while start >= last_frame {
    edit header = @stack[start - 1]
    header = frame.collected(header)
    start -= frame.distance(header)
  }
}

// Changes a word of an object. A collection has to know if an old one now points to a young one.
inline fn Processor.overwrite(edit self, address: Int, value: Word) {
  @heap[address] = value
  if address < @old_size and word.points_above(value, @old_size) { @remembered.push(u32(address)) }
}

fn Processor.note_peak(edit self, words: Int) {
  @statistics.peak_words = max(@statistics.peak_words, words)
}

// Gives memory back to the host only when most of it has gone unused.
fn release_unused(edit words: List<Word>, size: Int) {
  if size >= words.size / 4 { return }
  words.truncate(size)
  words.shrink_to_fit()
}
