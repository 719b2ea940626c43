// The ways in which evaluating a value can go wrong.

pub type Fault =
  | loop
  | error(message: Text)  // The program evaluated an `error`.
  | no_match              // No arm of a `case` was for the value.
  | not_a_number
  | not_a_function
  | overflow
  | division_by_zero
  | too_many_calls
  | out_of_memory
  | input_released  // The host released an input without supplying it.

// Whether a fallback takes over after this fault. The limits are the host's. A loop has to be
// reported, and hiding one would make its values depend on which of them was needed first.
pub fn Fault.is_covered(self) -> Bool { self is not :too_many_calls | :out_of_memory | :loop }

pub Fault is Shown {
  fn text(self) -> Text {
    match self {
      :loop => "a value depends on itself"
      :error(message) => "the program failed: {message}"
      :no_match => "no case matches the value"
      :not_a_number => "an operator was given something that isn't a number"
      :not_a_function => "arguments were given to something that isn't a function"
      :overflow => "a result doesn't fit in 63 bits"
      :division_by_zero => "division by zero"
      :too_many_calls => "the evaluation needs more calls than max_calls allows"
      :out_of_memory => "the evaluation needs more memory than max_words allows"
      :input_released => "an input was released without being supplied"
    }
  }
}
