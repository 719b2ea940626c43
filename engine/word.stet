// Every value, on the stack or in the heap, is one 64-bit word.
//
//   number      | the number (63 bits)                 | 0 |
//   any other   | 0 | address (31) | detail (28) | tag (4) |   Every tag is odd.
//
// Address 0 means that the word has no object in the heap, so a constructor without fields costs no
// memory. A constructor is named by the word that points to it, so its object holds nothing but its
// fields.

// Only a number can have its top bit set, which the shortcuts for an address rely on.
pub type Word = Int where it >= 0 or (it & 1) == 0

// The word of a number.
pub type NumberWord = Int where (it & 1) == 0

pub const min_number = -(1 << 62)
pub const max_number = (1 << 62) - 1
pub type Number = Int where min_number <= it <= max_number

pub const max_address = (1 << 31) - 1
pub type Address = Int where 0 <= it <= max_address
pub type Detail = Int where 0 <= it < 1 << 28
pub type Tag = Int where 0 < it < 16 and it % 2 == 1

// A delayed computation. Its object is a code word, followed by the variables that it captured.
pub const thunk_tag = 1

// The detail is the constructor, and the object is its fields.
pub const data_tag = 3

// The detail is how many more arguments it takes. Its object is like a thunk's, and a partial
// function just captures the arguments that it has so far.
pub const function_tag = 5

// The detail is how many captures follow, and the address is the label of the code.
pub const code_tag = 9

// A thunk's code word is replaced by one of these, or in the end by the thunk's value.
pub const running_tag = 11  // The rest is 0, unless it's paused.
pub const failed_tag = 13   // The detail says which fault stopped it.

// The first word of a thunk whose frames are on the processor's stack.
pub const running: Word = pack(running_tag, 0, 0)

// An input is a thunk with no code. Until it's supplied, its one word has this tag, and the
// position of the host's handle to it as the address.
pub const input_tag = 15

// Stands in for a part of an object until it's patched. It's neither a number nor a pointer, so a
// collection passes over it. It's also the word of an input whose handle is at position 0. That
// does no harm, since it's always patched before it could be read as a thunk's first word.
pub const placeholder: Word = 15

pub fn from_number(number: Number) -> NumberWord {
  claim is_number(result) and to_number(result) == number

  number * 2
}

pub fn is_number(word: Int) -> Bool { (word & 1) == 0 }

pub fn to_number(word: Word) -> Number { word >> 1 }

pub fn pack(tag: Tag, detail: Detail, address: Address) -> Word {
  claim never panics
  claim result >= 0 and not is_number(result)
  claim tag_of(result) == tag and detail_of(result) == detail and address_of(result) == address

  (address << 32) | (detail << 4) | tag
}

// A number's low bits are even, so they never equal a tag.
pub fn tag_of(word: Word) -> Int { word & 15 }

pub fn detail_of(word: Word) -> Detail { (word >> 4) & 0xfff_ffff }

pub fn address_of(word: Word) -> Address { (word >> 32) & max_address }

// The same as `address_of` for any word that isn't a number, and takes one step less.
pub fn high_half(word: Word) -> u32 {
  claim if not is_number(word) { result == address_of(word) }

  u32(u64.wrap(word) >> 32)
}

pub fn with_address(word: Word, address: Address) -> Word {
  claim never panics
  claim tag_of(result) == tag_of(word) and detail_of(result) == detail_of(word)
  claim result >= 0 and address_of(result) == address

  (address << 32) | (word & 0xffff_ffff)
}

// A word's tag and detail together.
pub fn kind_of(word: Word) -> u32 {
  claim tag_of(result) == tag_of(word) and detail_of(result) == detail_of(word)

  u32.wrap(word)
}

pub fn pointer_to(address: Address, kind: u32) -> Word {
  claim never panics
  claim tag_of(result) == tag_of(kind) and detail_of(result) == detail_of(kind)
  claim result >= 0 and address_of(result) == address

  (address << 32) | Int(kind)
}

pub fn is_thunk(word: Word) -> Bool { tag_of(word) == thunk_tag }

pub fn is_pointer(word: Word) -> Bool {
  claim result == (not is_number(word) and tag_of(word) < code_tag)

  (word & 9) == 1
}

// Whether a word points to an object at this address or a higher one.
pub fn points_above(word: Word, address: Address) -> Bool {
  claim result == (is_pointer(word) and address_of(word) >= address)

  word >= address << 32 and is_pointer(word)
}

// Whether a thunk's first word is what it was overwritten with.
pub fn is_value(word: Word) -> Bool {
  claim result == (is_number(word) or is_pointer(word))

  (word & 9) != 9
}

// The first word of a thunk whose frames start at this position in a paused stack.
pub fn paused(stack: Detail, position: Address) -> Word {
  require position > 0
  claim is_paused(result) and detail_of(result) == stack and address_of(result) == position

  pack(running_tag, stack, position)
}

pub fn is_paused(word: Word) -> Bool { tag_of(word) == running_tag and address_of(word) != 0 }

// The top-level definitions are at the start of the heap, and never move. A value's arity is 0.
pub fn global(position: Int, arity: Int) -> Word {
  pack(if arity == 0 { thunk_tag } else { function_tag }, arity, global_address(position))
}

pub fn global_address(position: Int) -> Int { 1 + position }

pub fn global_position(global: Word) -> Size { address_of(global) - 1 }

// The arithmetic works on the words of numbers, without unpacking more than it must. Each function
// returns none if the exact answer isn't a Number.

pub fn sum(left: NumberWord, right: NumberWord) -> NumberWord? {
  claim never panics
  claim is_exactly(result, to_number(left) + to_number(right))

  left.checked_add(right)
}

pub fn difference(left: NumberWord, right: NumberWord) -> NumberWord? {
  claim never panics
  claim is_exactly(result, to_number(left) - to_number(right))

  left.checked_sub(right)
}

pub fn product(left: NumberWord, right: NumberWord) -> NumberWord? {
  claim never panics
  claim is_exactly(result, to_number(left) * to_number(right))

  left.checked_mul(to_number(right))
}

// Rounds toward zero.
pub fn quotient(left: NumberWord, right: NumberWord) -> NumberWord? {
  require to_number(right) != 0
  claim is_exactly(result, to_number(left) / to_number(right))

  from_number(try Number.of(to_number(left) / to_number(right)))
}

// Has the sign of the left operand, and always fits.
pub fn remainder(left: NumberWord, right: NumberWord) -> NumberWord {
  require to_number(right) != 0
  claim is_exactly(result, to_number(left) % to_number(right))

  from_number(to_number(left) % to_number(right))
}

spec fn is_exactly(answer: NumberWord?, exact: Int) -> Bool {
  match answer {
    some(word) => to_number(word) == exact
    none => exact < min_number or exact > max_number
  }
}
