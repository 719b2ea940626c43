// Looks at the whole graph before and after each collection. The proofs in collect.stet stop at
// marking and sliding, so this checks what they take for granted, and the code that finds the
// roots.

import random
import ../bench/workloads { workloads }
import ../syntax { Program }
import ../tests/generate { random_program }
import ../tests/mishaps { with_mishaps }
import ../tests/pipelines { random_pipelines }
import ./assembly { Assembly, assemble, pass_call }

// All that can be reached, with the objects numbered in the order that they're found.
data Picture { parts: List<(Int, Int)> = [], words: Int = 0, paused_frames: Int = 0 }

type Auditor {
  code: Bytecode,
  globals: Map<Text, Word>,
  processor: Processor,
  liveness: Liveness,
  full_collections: Int = 0,
  young_collections: Int = 0,
}

fn Auditor.new(program: Program, options: Options) -> Auditor {
  Assembly { code, globals, processor } = assemble(program, options)
  Auditor { code, globals, processor, liveness: Liveness.new() }
}

// Unlike a collection, this always goes to the bottom of the stack.
fn Auditor.roots(edit self) -> List<Word> {
  var roots = copy @code.globals
  @processor.held.replace_each(root => {
    roots.push(root)
    root
  })

  var start = copy @processor.frame, label = copy @processor.next, end = @processor.stack.size
  while start != host_frame {
    var slots = List<Slot>()
    @liveness.visit(@code, label, slot => if start + slot < end { slots.push(slot) })
    for slot in slots { roots.push(@processor.stack[start + slot]) }
    header = @processor.stack[start - 1]
    (start, label, end) = (start - frame.distance(header), frame.resume(header), start - 1)
  }

  if @processor.resumed is some(number) { roots.push(@processor.paused.words(number)[0]) }
  roots
}

// Returns what's in the live slots of a paused thunk's frames and those above, and notes each
// frame.
fn Auditor.paused_roots(edit self, state: Word, edit frames: Set<(Int, Int)>) -> List<Word> {
  words = @processor.paused.words(word.detail_of(state))
  var roots = List<Word>(), end = words.size
  while end > word.address_of(state) {
    start = end - frame.distance(words[end - 1])
    frames.add((word.detail_of(state), start))
    @liveness.visit(@code, frame.resume(words[end - 1]), slot => if start + slot < end - 1 {
      roots.push(words[start + slot])
    })

    end = start
  }

  roots
}

// This leaves out the frame that just holds each stack's root.
fn Auditor.paused_frame_count(self) -> Int {
  var count = 0
  for number in 0..@processor.paused.capacity() {
    @processor.paused.visit_headers(number, lowest: root_position, _ => count += 1)
  }

  count
}

fn Auditor.picture(edit self) -> Picture {
  var waiting = @roots(), picture = Picture {}, objects = Set<Int>(), frames = Set<(Int, Int)>()
  heap = @processor.heap
  while waiting.pop() is some(value) {
    (tag, address) = (word.tag_of(value), word.address_of(value))
    if not word.is_pointer(value) or address == 0 {
      picture.parts.push((value, -1))
    } else if tag == word.thunk_tag and word.is_value(heap[address]) {
      waiting.push(heap[address])
    } else {
      if objects.add(address) {
        size = if tag == word.data_tag {
          @code.constructors[word.detail_of(value)].field_count
        } else if word.tag_of(heap[address]) == word.code_tag {
          1 + word.detail_of(heap[address])
        } else {
          1
        }

        if tag == word.thunk_tag and word.is_paused(heap[address]) {
          waiting.append(@paused_roots(heap[address], edit frames))
        } else {
          waiting.extend(heap[address..address + size])
        }

        if address > @code.globals.size { picture.words += size }
      }

      picture.parts.push((word.kind_of(value), objects.position(address) else -1))
    }
  }

  Picture { ..picture, paused_frames: frames.size }
}

// This is `is_sound`, which marking takes for granted, even of garbage.
fn Auditor.is_sound(self) -> Bool {
  heap = @processor.heap[..@processor.free]
  heap.all(value => {
    not word.points_above(value, 1) or match word.tag_of(value) {
      word.data_tag => @code.constructors[word.detail_of(value)].field_count > 0
      word.function_tag => word.tag_of(heap[word.address_of(value)]) == word.code_tag
      else => word.address_of(value) < heap.size
    }
  })
}

// Each old word that points to a young object has to be remembered, and would move twice if it
// were remembered twice.
fn Auditor.remembers_young_objects(self) -> Bool {
  remembered = Set.of(@processor.remembered)
  for address, value in @processor.heap[..@processor.old_size] {
    if word.points_above(value, @processor.old_size) and not remembered.has(u32(address)) {
      return false
    }
  }

  remembered.size == @processor.remembered.size
}

// Without these flags, each young collection would go to the bottom of a deep stack.
fn Auditor.has_flagged_every_frame(self) -> Bool {
  var start = copy @processor.frame
  while start != host_frame {
    header = @processor.stack[start - 1]
    if not frame.has_been_collected(header) { return false }
    start -= frame.distance(header)
  }

  true
}

fn Auditor.make_room(edit self, needed: Int) {
  expect @is_sound() and @remembers_young_objects()
  (before, collections) = (@picture(), copy @processor.statistics.collections)
  is_full =
    @processor.limit == @processor.full_limit or @processor.free + needed > @processor.full_limit
  @processor.make_room(@code, needed)
  expect @picture() == before
  if @processor.statistics.collections > collections { expect @has_flagged_every_frame() }
  if is_full {
    expect @processor.free == 1 + @code.globals.size + before.words
    expect @paused_frame_count() == before.paused_frames
    @full_collections += 1
  } else {
    @young_collections += @processor.statistics.collections - collections
  }
}

data Paused {}

// Does what `Processor.run` does, and watches each collection.
fn Auditor.apply(edit self, function: Word, arguments: [Word], budget: Size? = none) -> Word
    fails Fault | Paused {
  entry = pass_call(edit @processor, edit @code, function, arguments)
  (@processor.next, @processor.frame) = (entry, first_frame)
  @processor.calls_left = budget else @processor.options.max_calls else 0
  @processor.stack[host_frame] = frame.for_call(halt_label, 0)
  loop {
    match @processor.step_until_stopped(@code) {
      :finished => {
        result = copy @processor.stack[host_frame]
        @processor.resume(@code, @processor.resumed else return result, result)
      }
      :needs_quick_form => @processor.prepare_next(edit @code)
      :needs_stack => @processor.grow_stack(@code)
      :needs_heap(words) => @make_room(words)
      :needs_input(_) => panic("the auditor has no inputs")
      :needs_call => {
        @processor.pause(@code)
        fail Paused {}
      }
      :fault(fault) => if not @processor.unwind(@code, fault) { fail fault }
    }
  }
}

// Evaluates a word down to some depth, and holds its later fields meanwhile, as a host would.
fn Auditor.explore(edit self, delayed: Word, depth: Int) {
  value = @apply(delayed, []) catch _ { return }
  if depth == 0 or word.tag_of(value) != word.data_tag { return }
  count = @code.constructors[word.detail_of(value)].field_count
  for handle in List.filled_by(count, at => @processor.held.add(@processor.field(value, at))) {
    @explore(@processor.held.get(handle) else panic("it's held"), depth - 1)
    @processor.held.release(handle)
  }
}

fn audit(program: Program, is_optimized: Bool) {
  var auditor = Auditor.new(program, Options {
    max_calls: 300,
    headroom_percent: 60,
    min_headroom_words: 0,
    is_optimized,
  })

  for global in copy auditor.code.globals { auditor.explore(global, depth: 6) }
}

test "no collection changes what can be reached, and a full one keeps nothing else" (
  seed: u64,
  is_optimized: Bool,
) {
  audit(random_program(seed), is_optimized)
  audit(random_pipelines(seed), is_optimized)
  audit(with_mishaps(random_pipelines(seed), seed), is_optimized)
}

test "many full and young collections keep just what the workloads can reach" {
  set_time_limit(120s)
  (workload, size) = each(("primes", 60), ("quicksort", 150), ("tree", 200), ("queens", 8))
  options = Options { min_headroom_words: 30, is_optimized: each(true, false) }
  var auditor = Auditor.new(workloads(), options)
  _ = auditor.apply(auditor.globals[workload], [word.from_number(size)])
  expect auditor.full_collections >= 3 and auditor.young_collections >= 10
}

test "collections keep just the paused work that's needed, as values take turns or are given up" (
  seed: u64,
  is_optimized: Bool,
) {
  options = Options {
    allows_slices: true,
    headroom_percent: 40,
    min_headroom_words: 0,
    is_optimized,
  }

  var auditor = Auditor.new(workloads(), options), rng = random.new(seed), values = List<Handle>()
  for _ in 0..100 {
    if values.size < 4 {
      auditor.processor.reserve(auditor.code, 4)
      held = values.map(handle => auditor.processor.held.get(handle) else panic("it's held"))
      parts: List<Word> = if held.size < 2 or rng.chance(0.3) {
        [auditor.globals[["left", "right", "quicksort"][rng.below(3)]], word.from_number(25)]
      } else {
        [auditor.globals["add"], held[rng.below(held.size)], held[held.size - 1]]
      }

      values.push(auditor.processor.held.add(auditor.processor.new_call(edit auditor.code, parts)))
    }

    at = rng.below(values.size)
    value = auditor.processor.held.get(values[at]) else panic("it's held")
    _ = auditor.apply(value, [], budget: rng.below(30)) catch Paused(_) { 0 }
    if rng.chance(0.2) { auditor.processor.release(values.remove(at)) }
  }

  expect auditor.full_collections > 0 and auditor.young_collections > 0
}

test "the heap shrinks again once a large value has been dropped" {
  var auditor = Auditor.new(workloads(), Options { min_headroom_words: 100 })
  _ = auditor.apply(auditor.globals["tree"], [word.from_number(500)])
  largest = auditor.processor.heap.size

  // Only a full collection can find that the tree is garbage, so one is made to come next.
  (auditor.processor.limit, auditor.processor.full_limit) = (0, 0)
  _ = auditor.apply(auditor.globals["primes"], [word.from_number(10)])
  expect auditor.processor.heap.size < largest / 4
}
