// Makes room when the stack or the heap is full.

part of processor

fn Processor.grow_stack(edit self, code: Bytecode) {
  @account_for(@frame)
  @stack.grow_to(min(2 * @stack.size, @options.max_words + 2 * frame_margin(code)), 0)
}

// Reclaims everything that's unreachable, and leaves room for an object of `needed` words.
fn Processor.collect(edit self, code: Bytecode, needed: Int) {
  fixed_size = 1 + code.globals.size
  var collector = replace(edit @collector, Collector.new()), heap = @heap.take()
  collector.begin(fixed_size, @free)
  for address in 1..fixed_size {
    heap[address] = collector.mark_from(edit heap, code.constructors, copy heap[address])
  }

  @replace_roots(code, root => collector.mark_from(edit heap, code.constructors, root))
  @free = collector.plan()
  for edit value in heap[..fixed_size] { value = collector.moved(value) }
  @replace_roots(code, root => collector.moved(root))
  collector.slide(edit heap)
  (@collector, @heap) = (collector, heap)
  @statistics.collections += 1

  // The roots count too, since the next collection will have to visit them again.
  in_use = @free + @frame + @held.size
  @account_for(in_use + needed)
  headroom = max(in_use * @options.headroom_percent / 100, Int(@options.min_headroom_words))
  resize(edit @heap, min(@free + needed + headroom, word.max_address))
}

fn Processor.replace_roots(edit self, code: Bytecode, replacement: fn(Word) -> Word) {
  @held.replace_each(replacement)

  // The slot that a call will return to holds the call's header until then.
  var start = @frame, label = @next, end = @stack.size
  while start != host_frame {
    @liveness.visit(code, label, slot => {
      position = start + slot
      if position < end { @stack[position] = replacement(@stack[position]) }
    })

    header = @stack[start - 1]
    (start, label, end) = (start - frame.distance(header), frame.resume(header), start - 1)
  }
}

fn Processor.account_for(edit self, words: Int) fails Fault {
  @statistics.peak_words = max(@statistics.peak_words, words)
  if words > @options.max_words { fail :out_of_memory }
}

// Gives memory back to the host only when most of it has gone unused.
fn resize(edit words: List<Word>, size: Int) {
  is_much_smaller = size < words.size / 4
  words.truncate(size)
  words.grow_to(size, 0)
  if is_much_smaller { words.shrink_to_fit() }
}
