// Looks at the whole graph before and after each collection. The proofs in collect.stet stop at
// marking and sliding, so this checks what they take for granted, and the code that finds the
// roots.

import ../bench/workloads { workloads }
import ../syntax { Program }
import ../tests/generate { random_program }
import ../tests/pipelines { random_pipelines }
import ./compile
import ./resolve { Resolved }

// All that can be reached, with the objects numbered in the order that they're found.
data Picture { parts: List<(Int, Int)> = [], words: Int = 0 }

type Auditor {
  code: Bytecode,
  positions: Map<Text, Size>,
  processor: Processor,
  liveness: Liveness,
  full_collections: Int = 0,
  young_collections: Int = 0,
}

fn Auditor.new(program: Program, options: Options) -> Auditor {
  Resolved { constructors, definitions, positions } = resolve.resolve(program)
  var code = compile.compile(definitions, constructors, limits_calls: options.max_calls is not none)
  Auditor {
    processor: Processor.new(edit code, options),
    code,
    positions,
    liveness: Liveness.new(),
  }
}

fn Auditor.global(self, name: Str) -> Word { @code.globals[@positions[name]] }

// Unlike a collection, this always goes to the bottom of the stack.
fn Auditor.roots(edit self) -> List<Word> {
  var roots = copy @code.globals
  @processor.held.replace_each(root => {
    roots.push(root)
    root
  })

  var start = copy @processor.frame, label = copy @processor.next, end = @processor.stack.size
  while start != host_frame {
    var slots = List<Slot>()
    @liveness.visit(@code, label, slot => if start + slot < end { slots.push(slot) })
    for slot in slots { roots.push(@processor.stack[start + slot]) }
    header = @processor.stack[start - 1]
    (start, label, end) = (start - frame.distance(header), frame.resume(header), start - 1)
  }

  roots
}

fn Auditor.picture(edit self) -> Picture {
  var waiting = @roots(), picture = Picture {}, objects = Set<Int>()
  heap = @processor.heap
  while waiting.pop() is some(value) {
    (tag, address) = (word.tag_of(value), word.address_of(value))
    if not word.is_pointer(value) or address == 0 {
      picture.parts.push((value, -1))
    } else if tag == word.thunk_tag and word.is_value(heap[address]) {
      waiting.push(heap[address])
    } else {
      if objects.add(address) {
        size = if tag == word.data_tag {
          @code.constructors[word.detail_of(value)].field_count
        } else if word.tag_of(heap[address]) == word.code_tag {
          1 + word.detail_of(heap[address])
        } else {
          1
        }

        waiting.extend(heap[address..address + size])
        if address > @code.globals.size { picture.words += size }
      }

      picture.parts.push((word.kind_of(value), objects.position(address) else -1))
    }
  }

  picture
}

// This is `is_sound`, which marking takes for granted, even of garbage.
fn Auditor.is_sound(self) -> Bool {
  heap = @processor.heap[..@processor.free]
  heap.all(value => {
    not word.points_above(value, 1) or match word.tag_of(value) {
      word.data_tag => @code.constructors[word.detail_of(value)].field_count > 0
      word.function_tag => word.tag_of(heap[word.address_of(value)]) == word.code_tag
      else => word.address_of(value) < heap.size
    }
  })
}

// Each old word that points to a young object has to be remembered, and would move twice if it
// were remembered twice.
fn Auditor.remembers_young_objects(self) -> Bool {
  remembered = Set.of(@processor.remembered)
  for address, value in @processor.heap[..@processor.old_size] {
    if word.points_above(value, @processor.old_size) and not remembered.has(u32(address)) {
      return false
    }
  }

  remembered.size == @processor.remembered.size
}

// Without these flags, each young collection would go to the bottom of a deep stack.
fn Auditor.has_flagged_every_frame(self) -> Bool {
  var start = copy @processor.frame
  while start != host_frame {
    header = @processor.stack[start - 1]
    if not frame.has_been_collected(header) { return false }
    start -= frame.distance(header)
  }

  true
}

fn Auditor.make_room(edit self, needed: Int) {
  expect @is_sound() and @remembers_young_objects()
  (before, collections) = (@picture(), copy @processor.statistics.collections)
  is_full =
    @processor.limit == @processor.full_limit or @processor.free + needed > @processor.full_limit
  @processor.make_room(@code, needed)
  expect @picture() == before
  if @processor.statistics.collections > collections { expect @has_flagged_every_frame() }
  if is_full {
    expect @processor.free == 1 + @code.globals.size + before.words
    @full_collections += 1
  } else {
    @young_collections += @processor.statistics.collections - collections
  }
}

// Does what `Processor.run` does, and watches each collection.
fn Auditor.apply(edit self, function: Word, arguments: [Word]) -> Word fails Fault {
  entry = @processor.caller(edit @code, arguments.size)
  @processor.pass(0, function)
  for position, argument in arguments { @processor.pass(position + 1, argument) }
  (@processor.next, @processor.frame) = (entry, first_frame)
  @processor.calls_left = @processor.options.max_calls else 0
  @processor.stack[host_frame] = frame.for_call(halt_label, 0)
  loop {
    match @processor.run_until_stopped(@code) {
      :finished => return @processor.stack[host_frame]
      :needs_quick_form => @processor.quicken(edit @code)
      :needs_stack => @processor.grow_stack(@code)
      :needs_heap(words) => @make_room(words)
      :needs_input(_) => panic("the auditor has no inputs")
      :needs_call => {
        @processor.abandon(@code, :too_many_calls)
        fail Fault.too_many_calls
      }
      :fault(fault) => {
        @processor.abandon(@code, fault)
        fail fault
      }
    }
  }
}

// Evaluates a word down to some depth, and holds its later fields meanwhile, as a host would.
fn Auditor.explore(edit self, delayed: Word, depth: Int) {
  value = @apply(delayed, []) catch _ { return }
  if depth == 0 or word.tag_of(value) != word.data_tag { return }
  count = @code.constructors[word.detail_of(value)].field_count
  for handle in List.filled_by(count, at => @processor.held.add(@processor.field(value, at))) {
    @explore(@processor.held.get(handle) else panic("it's held"), depth - 1)
    @processor.held.release(handle)
  }
}

fn audit(program: Program, is_optimized: Bool) {
  var auditor = Auditor.new(program, Options {
    max_calls: 300,
    headroom_percent: 60,
    min_headroom_words: 0,
    is_optimized,
  })

  for global in copy auditor.code.globals { auditor.explore(global, depth: 6) }
}

test "no collection changes what can be reached, and a full one keeps nothing else" (
  seed: u64,
  is_optimized: Bool,
) {
  audit(random_program(seed), is_optimized)
  audit(random_pipelines(seed), is_optimized)
}

test "that holds for the workloads, through many collections of each kind" {
  set_time_limit(120s)
  (workload, size) = each(("primes", 60), ("quicksort", 150), ("tree", 200), ("queens", 8))
  options = Options { min_headroom_words: 30, is_optimized: each(true, false) }
  var auditor = Auditor.new(workloads(), options)
  _ = auditor.apply(auditor.global(workload), [word.from_number(size)])
  expect auditor.full_collections >= 3 and auditor.young_collections >= 10
}

test "the heap shrinks again once a large value has been dropped" {
  var auditor = Auditor.new(workloads(), Options { min_headroom_words: 100 })
  _ = auditor.apply(auditor.global("tree"), [word.from_number(500)])
  largest = auditor.processor.heap.size

  // Only a full collection can find that the tree is garbage, so one is made to come next.
  (auditor.processor.limit, auditor.processor.full_limit) = (0, 0)
  _ = auditor.apply(auditor.global("primes"), [word.from_number(10)])
  expect auditor.processor.heap.size < largest / 4
}
