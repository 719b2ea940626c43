// Cheney's copying collector. It takes time only for what's still reachable, and needs no stack,
// however deep the graph is.

import ./bytecode { Bytecode }
import ./word { Word }

// A collection in progress. The new heap must be as large as the used part of the old one.
pub data Collection { old_heap: List<Word>, new_heap: List<Word>, free: Int, fixed_size: Int }

// Copies the object that a word points to, unless it has been copied already, and returns the word
// for the copy. A thunk that has been overwritten isn't copied, since its value can take its place.
pub fn Collection.keep(edit self, code: Bytecode, original: Word) -> Word {
  var value = original
  loop {
    address = word.address_of(value)
    if not word.is_pointer(value) or address < @fixed_size { return value }
    first = @old_heap[address]
    if word.tag_of(first) == word.moved_tag {
      return word.with_address(value, word.address_of(first))
    }

    size = object_size(code, value, first) else {
      value = first
      continue
    }

    moved_to = @free
    for offset in 0..size { @new_heap[moved_to + offset] = @old_heap[address + offset] }
    @free += size
    @old_heap[address] = word.pack(word.moved_tag, 0, moved_to)
    return word.with_address(value, moved_to)
  }
}

// Returns none for a thunk that has been overwritten.
fn object_size(code: Bytecode, pointer: Word, first: Word) -> Int? {
  if word.tag_of(pointer) == word.data_tag {
    return code.constructors[word.detail_of(pointer)].field_count
  }

  match word.tag_of(first) {
    word.code_tag => 1 + word.detail_of(first)
    word.running_tag | word.failed_tag => 1  // Its captures are no longer needed.
    else => none
  }
}

// Keeps everything that the objects kept so far can reach. Every word in the heap says what it is,
// so this doesn't need to know where one object ends and the next starts.
pub fn Collection.keep_reachable(edit self, code: Bytecode) {
  var scan = 1
  while scan < @free {
    @new_heap[scan] = @keep(code, copy @new_heap[scan])
    scan += 1
  }
}
