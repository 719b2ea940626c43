// The values that the host has handles to.

import ./word { Word }

// A position is used again once it's released, but a serial number never is.
pub type Handle { position: Size, serial: Int where it > 0 }

Handle is Equal

// A vacant entry has the serial number 0, and holds a number so that it keeps nothing alive.
data Entry { serial: Int, value: Word }

pub type Handles {
  pub readonly size: Int = 0,
  entries: List<Entry> = [],
  vacant: List<Size> = [],
  last_serial: Int where it >= 0 = 0,
}
  claim every entry in @entries { 0 <= entry.serial <= @last_serial }
  claim every entry in @entries { entry.serial != 0 or word.is_number(entry.value) }
  claim @size == @entries.count(entry => entry.serial != 0)
  // Each entry that isn't in use is waiting to be, so the list only grows when it's full.
  claim @size + @vacant.size == @entries.size
  claim every position in @vacant { position < @entries.size and @entries[position].serial == 0 }
  claim every later in 0..@vacant.size {
    every earlier in 0..later { @vacant[earlier] != @vacant[later] }
  }
  // A handle that has been released never works again.
  claim every method {
    every handle: Handle {
      if (old self).has_released(handle) { @has_released(handle) }
    }
  }

pub fn Handles.new() -> Handles { Handles {} }

pub fn Handles.is_empty(self) -> Bool { @size == 0 }

// This includes the vacant entries.
pub fn Handles.capacity(self) -> Size { @entries.size }

pub spec fn Handles.has_released(self, handle: Handle) -> Bool {
  handle.serial <= @last_serial and @get(handle) is none
}

pub fn Handles.add(edit self, value: Word) -> Handle {
  claim @get(result) == value and (old self).get(result) is none
  claim every other: Handle { other == result or @get(other) == (old self).get(other) }
  claim @size == old @size + 1 and @capacity() == max((old self).capacity(), @size)

  @size += 1
  @last_serial += 1
  entry = Entry { serial: @last_serial, value }
  position = @vacant.pop() else @entries.size
  if position < @entries.size { @entries[position] = entry } else { @entries.push(entry) }
  Handle { position, serial: @last_serial }
}

pub fn Handles.get(self, handle: Handle) -> Word? {
  entry = try @entries.get(handle.position)
  if entry.serial == handle.serial { entry.value } else { none }
}

pub fn position_of(handle: Handle) -> Size { handle.position }

// Returns the handle that has this position now.
pub fn Handles.at(self, position: Size) -> Handle {
  claim position_of(result) == position and @get(result) is not none

  Handle { position, serial: @entries[position].serial }
}

pub fn Handles.release(edit self, handle: Handle) {
  claim @get(handle) is none
  claim if (old self).get(handle) is not none { @has_released(handle) and @size == old @size - 1 }
  claim every other: Handle { other == handle or @get(other) == (old self).get(other) }

  if @get(handle) is none { return }
  @entries[handle.position] = Entry { serial: 0, value: word.from_number(0) }
  @vacant.push(handle.position)
  @size -= 1
}

// A collection uses this to move what the handles point to.
pub fn Handles.replace_each(edit self, replacement: fn(Word) -> Word) {
  claim every handle: Handle { (@get(handle) is none) == ((old self).get(handle) is none) }

  for edit entry in @entries {
    if entry.serial != 0 { entry.value = replacement(entry.value) }
  }
}
