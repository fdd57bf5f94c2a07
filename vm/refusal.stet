// The mistakes that a host can make with a run. Each leaves the run as it was.

pub type Refusal =
  | foreign_function
  | foreign_effect
  | wrong_argument_count
  | number_out_of_range
  | already_let_go
  | not_kept
  | run_ended
  | too_large

Refusal is Shown {
  fn text(self) -> Text {
    match self {
      :foreign_function => "the function to start isn't in this program"
      :foreign_effect => "an effect that the host takes isn't in this program"
      :wrong_argument_count => "the function to start is given the wrong number of arguments"
      :number_out_of_range => "a number needs more than 63 bits"
      :already_let_go => "a pair or a continuation has been let go, or is from another run"
      :not_kept => "a pair or a continuation is let go more often than it was kept"
      :run_ended => "the run has returned or had a fault"
      :too_large => "the new pairs need more memory than max_bytes allows"
    }
  }
}
