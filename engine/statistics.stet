// Counts a machine's work.

// What a machine has done since it was made. The work is that of the program as it's written, so it
// includes the calls and the thunks that the optimizer has done without.
pub data Statistics {
  calls: Int = 0,         // How many times the body of a function was entered.
  thunks_built: Int = 0,  // This includes one for each top-level value.
  thunks_evaluated: Int = 0,
  partials_built: Int = 0,
  collections: Int = 0,

  // The most stack and graph that was kept at any collection or growth of the stack. An old object
  // counts until a full collection finds that it's unreachable.
  peak_words: Int = 0,
}

// The work on a path through a routine. It's known at compile time, so it's only added to the
// statistics when the routine ends.
pub data Work {
  calls: u32 = 0,
  thunks_built: u32 = 0,
  thunks_evaluated: u32 = 0,
  partials_built: u32 = 0,
}

pub fn Work.plus(self, other: Work) -> Work {
  Work {
    calls: @calls + other.calls,
    thunks_built: @thunks_built + other.thunks_built,
    thunks_evaluated: @thunks_evaluated + other.thunks_evaluated,
    partials_built: @partials_built + other.partials_built,
  }
}

pub fn Work.add_to(self, edit statistics: Statistics, times: Int = 1) {
  statistics.calls += times * @calls
  statistics.thunks_built += times * @thunks_built
  statistics.thunks_evaluated += times * @thunks_evaluated
  statistics.partials_built += times * @partials_built
}
