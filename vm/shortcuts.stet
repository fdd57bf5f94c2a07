// Recognizes the clauses that are so simple that a request can do their work itself, with no frame.
//
// A shortcut is only taken if the state and the argument are numbers, so it has no holders to count
// and can't fault. Any other request runs the clause's ops.

import ./bytecode { Op, Operand, Routine, argument_slot, continuation_slot, state_slot }

// A value that a clause has at hand.
pub type Piece = argument | state | number(i8)

pub type Start =
  // These have no shortcut.
  | in_place
  | captured
  // These answer.
  | read       // With the state, which stays.
  | write(i8)  // With a number. The argument becomes the state.
  // These return to the handler's caller.
  | exit(Piece)
  | pause                                           // With the continuation.
  | pause_with(is_continuation_first: Bool, Piece)  // With a pair.

pub inline fn Start.is_in_place(self) -> Bool { self is (:in_place | :read | :write(_)) }

pub inline fn Piece.value(self, argument: Int, state: Int) -> Int {
  match self {
    :argument => argument
    :state => state
    :number(value) => value
  }
}

// `ops` start with the clause's first.
pub fn start_of(clause: Routine, ops: [Op]) -> Start {
  shortcut = if clause.parameter_count <= argument_slot { find(ops) } else { none }
  shortcut else if clause.starts_in_place { :in_place } else { :captured }
}

fn find(ops: [Op]) -> Start? {
  var rest = ops, is_abandoned = false
  loop {
    match rest[0] {
      :retain(slot) | :release(slot) if slot == state_slot or slot == argument_slot => {}
      :release(slot) if slot == continuation_slot => is_abandoned = true
      else => break
    }

    rest = rest[1..]
  }

  (continuation, state) = (Operand.slot(continuation_slot), Operand.slot(state_slot))
  match rest {
    [:answer(value, next), ..] if value == state and next == state => :read
    [:answer(:number(value), next), ..] if next == :slot(argument_slot) => :write(value)
    [:return_with(value), ..] if is_abandoned => :exit(try piece_in(value))
    [:return_with(value), ..] if value == continuation => :pause
    [:pair(to, a, b), :return_with(from), ..] if from == :slot(to) and [a, b].has(continuation) => {
      :pause_with(a == continuation, try piece_in(if a == continuation { b } else { a }))
    }
    else => none
  }
}

fn piece_in(operand: Operand) -> Piece? {
  match operand {
    :number(value) => :number(value)
    :slot(slot) if slot == state_slot => :state
    :slot(slot) if slot == argument_slot => :argument
    else => none
  }
}
