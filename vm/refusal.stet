// The mistakes that a host can make with a run. Each leaves the run as it was.

pub type Refusal = number_out_of_range | already_let_go

Refusal is Shown {
  fn text(self) -> Text {
    match self {
      :number_out_of_range => "a number needs more than 63 bits"
      :already_let_go => "a pair or a continuation has been let go, or is from another run"
    }
  }
}
