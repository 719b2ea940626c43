// The values that the host has handles to.

import ./word { Word }

// A position is used again once it's released, but a serial number never is.
pub type Handle { position: Size, serial: Int }

Handle is Equal

// A vacant entry has the serial number 0, and holds a number so that it keeps nothing alive.
data Entry { serial: Int, value: Word }

pub type Handles {
  pub readonly size: Int = 0,
  entries: List<Entry> = [],
  vacant: List<Size> = [],
  last_serial: Int = 0,
}

pub fn Handles.new() -> Handles { Handles {} }

pub fn Handles.is_empty(self) -> Bool { @size == 0 }

// This includes the vacant entries.
pub fn Handles.capacity(self) -> Size { @entries.size }

pub fn Handles.add(edit self, value: Word) -> Handle {
  @size += 1
  @last_serial += 1
  entry = Entry { serial: @last_serial, value }
  position = @vacant.pop() else @entries.size
  if position < @entries.size { @entries[position] = entry } else { @entries.push(entry) }
  Handle { position, serial: @last_serial }
}

pub fn Handles.get(self, handle: Handle) -> Word? {
  entry = try @entries.get(handle.position)
  if entry.serial == handle.serial { entry.value } else { none }
}

pub fn Handles.release(edit self, handle: Handle) {
  if @get(handle) is none { return }
  @entries[handle.position] = Entry { serial: 0, value: word.from_number(0) }
  @vacant.push(handle.position)
  @size -= 1
}

pub fn Handles.replace_each(edit self, replacement: fn(Word) -> Word) {
  for edit entry in @entries { entry.value = replacement(entry.value) }
}
