// Says what giving arguments to a function does. The general instruction and the quick loop are
// both proved against this, and none of it is ever run.
//
// A function with too few arguments just adds them to its captures, and a call passes the captures
// and then the rest. So however the arguments are grouped, the routine gets the same words.

part of processor

// Whether the words from `start` on are a function's captures, and then what's in these slots.
spec fn Processor.is_laid_out(
  self,
  function: Word,
  slots: [Int],
  words: [Word],
  start: Int,
) -> Bool {
  address = word.address_of(function)
  captured = word.detail_of(@heap.get(address) else 0)
  (every offset in 0..captured { words.get(start + offset) == @heap.get(address + 1 + offset) })
    and every offset in 0..slots.size {
      words.get(start + captured + offset) == @stack.get(@frame + slots[offset])
    }
}

// The function's code is next, with all that it takes in the frame. Nothing has been built.
spec fn has_called(
  before: Processor,
  after: Processor,
  function: Word,
  slots: [Int],
  next: Int,
) -> Bool {
  next == word.address_of(before.heap.get(word.address_of(function)) else 0)
    and before.is_laid_out(function, slots, after.stack, after.frame)
}

// The one new object has the function's code and captures, and the arguments after those.
spec fn has_built_partial(
  before: Processor,
  after: Processor,
  function: Word,
  slots: [Int],
) -> Bool {
  original = before.heap.get(word.address_of(function)) else return false
  after.heap.get(before.free) is some(code_word)
    and word.tag_of(code_word) == word.code_tag
    and word.address_of(code_word) == word.address_of(original)
    and word.detail_of(code_word) == word.detail_of(original) + slots.size
    and after.free == before.free + 1 + word.detail_of(code_word)
    and before.is_laid_out(function, slots, after.heap, before.free + 1)
}

// Whether a function's object is below `free`, and so is out of a new one's way.
spec fn Processor.has_allocated(self, function: Word) -> Bool {
  address = word.address_of(function)
  address + word.detail_of(@heap.get(address) else 0) < @free
}

// Whether a word points to the object at `address`, as a function of this many more arguments.
spec fn is_function(value: Word?, address: Int, wanted: Int) -> Bool {
  value is some(function)
    and word.tag_of(function) == word.function_tag
    and word.address_of(function) == address
    and word.detail_of(function) == wanted
}

// The slots of the first arguments in the chain of instructions at a label.
spec fn argument_slots(code: Bytecode, label: Int, count: Int) -> [Int] {
  range_list(0, count).map(offset => match code.instructions.get(label + offset)?.op {
    some(:apply(_, _, argument, _) | :tail_apply(_, argument)) => Int(argument)
    else => 0
  })
}

// Whether those instructions keep to the slots below the staging area, as the compiler's do.
spec fn fits_frame(code: Bytecode, label: Int, count: Int) -> Bool {
  (every slot in argument_slots(code, label, count) { slot <= code.largest_frame })
    and if code.instructions.get(label + count - 1)?.op is some(:apply(target, _, _, _)) {
      target <= code.largest_frame
    }
}

spec fn has_only_staged(before: Processor, after: Processor, code: Bytecode) -> Bool {
  identical(after, Processor { ..before, stack: after.stack })
    and every position in 0..before.frame + code.largest_frame + 1 {
      after.stack.get(position) == before.stack.get(position)
    }
}
