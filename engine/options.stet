// The limits and settings that a host can give a machine.

import ./word

// Memory is counted in words of 8 bytes.
pub data Options {
  // How many functions one `evaluate` or `apply` may enter. This stops a program that never ends.
  // Work that's cut off is left paused, and whatever needs it next carries on.
  max_calls: Size? = none,

  // How much stack, paused work and reachable graph there may be. It's checked at each full
  // collection, and as the stack or the paused work grows. The default is all that a word can
  // address, which is 16 GiB.
  max_words: Int where 0 <= it <= word.max_address = word.max_address,

  // After a full collection, the heap may grow by this much, as a share of the words in use, and by
  // at least `min_headroom_words`. More room means fewer collections.
  headroom_percent: u16 = 300,
  min_headroom_words: u32 = 1 << 16,

  // Whether each routine is rewritten for speed when it's first needed.
  is_optimized: Bool = true,

  // Whether `run_slice` can be used. Each call then has to be counted, which takes some time.
  allows_slices: Bool = false,
}

pub fn Options.limits_calls(self) -> Bool { @allows_slices or @max_calls is not none }

// How many functions one `evaluate` or `apply` may enter.
pub fn Options.call_budget(self) -> Int { @max_calls else Int.max_value() }
