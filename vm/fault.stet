// The ways that a run can go wrong.

pub type Cause =
  | foreign_function
  | wrong_argument_count
  | number_out_of_range
  | not_a_number
  | not_a_pair
  | not_a_continuation
  | overflow
  | division_by_zero
  | unhandled(Text)
  | out_of_memory

// Why a run stopped, and the name of the function that it was in.
pub data Fault { name: Text, cause: Cause }

Fault is Shown {
  fn text(self) -> Text {
    @name + match @cause {
      :foreign_function => " isn't in this program"
      :wrong_argument_count => " is given the wrong number of arguments"
      :number_out_of_range => " is given a number that needs more than 63 bits"
      :not_a_number => " needs a number, and has something else"
      :not_a_pair => " splits something that isn't a pair"
      :not_a_continuation => " resumes something that isn't a continuation"
      :overflow => " computes a number that needs more than 63 bits"
      :division_by_zero => " divides by zero"
      :unhandled(effect) => " performs {effect}, which no enclosing handler takes"
      :out_of_memory => " needs more memory than max_bytes allows"
    }
  }
}

pub fn out_of_memory() -> Fault { Fault { name: "the program", cause: :out_of_memory } }
