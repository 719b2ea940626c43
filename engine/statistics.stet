// Counts a machine's work.

// What a machine has done since it was made.
pub data Statistics {
  calls: Int = 0,         // How many times the body of a function was entered.
  thunks_built: Int = 0,  // This includes one for each top-level value.
  thunks_evaluated: Int = 0,
  partials_built: Int = 0,
  collections: Int = 0,
  peak_words: Int = 0,  // The most stack and graph in use at any collection or growth of the stack.
}

// The work on a path through a routine. It's known at compile time, so it's only added to the
// statistics when the routine ends.
pub data Work { calls: u32 = 0, thunks_built: u32 = 0, thunks_evaluated: u32 = 0 }

pub fn Work.add_to(self, edit statistics: Statistics, times: Int = 1) {
  statistics.calls += times * @calls
  statistics.thunks_built += times * @thunks_built
  statistics.thunks_evaluated += times * @thunks_evaluated
}
