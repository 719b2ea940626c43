// Each frame has one word below its slots, which says where to return.
//
//   a call's   | 0 | label to resume at (31) | flags (4) | distance to the caller's frame (28) |
//   a thunk's  | 0 | label to resume at (31) | flags (4) |   slot (12)   |    distance (16)    |
//
// A call's result replaces its header, which is in the caller's target slot. A thunk's result goes
// to the caller's slot that points to the thunk, and overwrites the thunk too.

pub type Header = Int where it >= 0

// The slots that a thunk's header can name.
pub const near_slots = 1024

const updates_flag = 1 << 31
const reruns_flag = 1 << 30
const collected_flag = 1 << 29

// `cell` is the caller's slot that the header goes in.
pub fn for_call(resume: Int, cell: Int) -> Header { (resume << 32) | (cell + 1) }

// The caller runs the same instruction again.
pub fn for_thunk(label: Int, cell: Int, slot: Int) -> Header {
  require cell < near_slots, slot < near_slots

  (label << 32) | updates_flag | reruns_flag | (slot << 16) | (cell + 1)
}

// For a call that's only made for its effect, after which the same instruction runs again.
pub fn for_detour(label: Int, cell: Int) -> Header { for_call(label, cell) | reruns_flag }

pub fn updates(header: Header) -> Bool { (header & updates_flag) != 0 }

pub fn collected(header: Header) -> Header { header | collected_flag }

// Whether a collection has seen the frame, in which case those below it haven't run since.
pub fn has_been_collected(header: Header) -> Bool { (header & collected_flag) != 0 }

pub fn resume(header: Header) -> Int { header >> 32 }

// The instruction that started the frame.
pub fn origin(header: Header) -> Int { resume(header) - Int((header & reruns_flag) == 0) }

pub fn slot(header: Header) -> Int { (header >> 16) & (near_slots - 1) }

pub fn with_slot(header: Header, slot: u16) -> Header { header | (Int(slot) << 16) }

// This does for a thunk's header, and for a call's whose cell is near.
pub fn near_distance(header: Header) -> Int { header & 0xffff }

pub fn distance(header: Header) -> Int {
  if updates(header) { near_distance(header) } else { header & 0xfff_ffff }
}
