// Each frame has one word below its slots, which says where to return.
//
//   a call's   | 0 | label to resume at (31) | flags (4) | distance to the caller's frame (28) |
//   a thunk's  | 0 | label to resume at (31) | flags (4) |   slot (12)   |    distance (16)    |
//
// A call's result replaces its header, which is in the caller's target slot. A thunk's result goes
// to the caller's slot that points to the thunk, and overwrites the thunk too.

import ./bytecode { evaluate_label, halt_label }

pub type Header = Int where it >= 0

// The slots that a thunk's header can name.
pub const near_slots = 1024

// What fits in a header. Anything larger would run into the next field.
type Label = Int where 0 <= it < 1 << 31
type Cell = Int where 0 <= it < (1 << 28) - 1
type NearSlot = Int where 0 <= it < near_slots

const updates_flag = 1 << 31
const reruns_flag = 1 << 30
const collected_flag = 1 << 29

// The header of the frame that a run starts with. Returning through it ends the run.
pub const host_header: Header = for_call(halt_label, 0)

// A *holding frame* stands in where a thunk has no caller with a slot for it. It just holds the
// thunk, and then returns its value. Its words are that one slot, and the header of the thunk's own
// frame.
pub const holding_size = 2
pub const holding_header: Header = for_thunk(evaluate_label, cell: holding_size - 1, slot: 0)

// `cell` is the caller's slot that the header goes in.
pub fn for_call(label: Label, cell: Cell) -> Header {
  claim never panics
  claim resume(result) == label and origin(result) == label - 1 and distance(result) == cell + 1
  claim if cell < near_slots { near_distance(result) == cell + 1 }
  claim not updates(result) and not has_been_collected(result)

  (label << 32) | (cell + 1)
}

// The caller runs the same instruction again.
pub fn for_thunk(label: Label, cell: NearSlot, slot: NearSlot) -> Header {
  claim never panics
  claim resume(result) == label and origin(result) == label and distance(result) == cell + 1
  claim near_distance(result) == cell + 1 and slot_of(result) == slot
  claim updates(result) and not has_been_collected(result)

  (label << 32) | updates_flag | reruns_flag | (slot << 16) | (cell + 1)
}

// For a call that's only made for its effect, after which the same instruction runs again.
pub fn for_detour(label: Label, cell: Cell) -> Header {
  claim never panics
  claim resume(result) == label and origin(result) == label and distance(result) == cell + 1
  claim not updates(result) and not has_been_collected(result)

  for_call(label, cell) | reruns_flag
}

pub fn updates(header: Header) -> Bool { (header & updates_flag) != 0 }

pub fn collected(header: Header) -> Header {
  claim has_been_collected(result) and updates(result) == updates(header)
  claim resume(result) == resume(header) and origin(result) == origin(header)
  claim distance(result) == distance(header) and near_distance(result) == near_distance(header)
  claim slot_of(result) == slot_of(header)

  header | collected_flag
}

// A frame that's moved has other frames below it, so the flag would no longer be true.
pub fn uncollected(header: Header) -> Header {
  claim not has_been_collected(result) and updates(result) == updates(header)
  claim resume(result) == resume(header) and origin(result) == origin(header)
  claim distance(result) == distance(header) and near_distance(result) == near_distance(header)
  claim slot_of(result) == slot_of(header)

  header & ~collected_flag
}

// Whether a collection has seen the frame, in which case those below it haven't run since.
pub fn has_been_collected(header: Header) -> Bool { (header & collected_flag) != 0 }

pub fn resume(header: Header) -> Int { header >> 32 }

// The instruction that started the frame.
pub fn origin(header: Header) -> Int { resume(header) - Int((header & reruns_flag) == 0) }

pub fn slot_of(header: Header) -> Int { (header >> 16) & (near_slots - 1) }

// Fills in the slot of a thunk's header that was made with slot 0.
pub fn with_slot(header: Header, slot: NearSlot) -> Header { header | (slot << 16) }

// The quick loop fills in the slot last, and gets the same header as the general instruction.
pub proof fn slot_can_come_last(label: Label, cell: NearSlot, slot: NearSlot) {
  claim with_slot(for_thunk(label, cell, 0), slot) == for_thunk(label, cell, slot)
}

// This does for a thunk's header, and for a call's whose cell is near.
pub fn near_distance(header: Header) -> Int { header & 0xffff }

pub fn distance(header: Header) -> Int {
  if updates(header) { near_distance(header) } else { header & 0xfff_ffff }
}
