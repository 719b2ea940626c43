// Says which fallback a fault should find. The searches of the stack and of a paused one are both
// proved against this, and none of it is ever run.

part of processor

// Where the nearest frame that's a fallback's first part starts, from `start` down to just above
// `bottom`.
spec fn nearest_first_part(code: Bytecode, words: [Word], start: Int, bottom: Size) -> Int? {
  decreases start

  if start <= bottom { return none }
  if second_part(code, words, start) is not none { return start }
  header = try words.get(start - 1)
  if header < 0 or not 0 < frame.distance(header) <= start { return none }
  nearest_first_part(code, words, start - frame.distance(header), bottom)
}

// The label of the second part, if the frame that starts here is a first part.
spec fn second_part(code: Bytecode, words: [Word], start: Int) -> Int? {
  header = try words.get(start - 1)
  if header < 0 { return none }
  :on_fault(distance) = (try code.instructions.get(frame.resume(header))).op else return none
  frame.resume(header) + distance
}

// The second part is next, in the frame that called the first, and no slot has changed.
spec fn has_fallen_back(before: Processor, after: Processor, code: Bytecode, start: Int) -> Bool {
  before.stack.get(start - 1) is some(header)
    and header >= 0
    and after.frame == start - frame.distance(header)
    and after.next == second_part(code, before.stack, start)
    and after.stack == before.stack
}
