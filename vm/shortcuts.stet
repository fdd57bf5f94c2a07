// Recognizes the clauses that are so simple that a request can do their work itself, with no frame.
//
// A shortcut is only taken if the values that it would share or drop are numbers, so it has no
// holders to count, and it can't fault. Any other request runs the clause's ops.

import ./bytecode { Bytecode, Op, Operand, Routine, argument_slot, continuation_slot, state_slot }
import ./clauses { Row, column_of }
import ./relays { Filter }
import ./source { Handler }
import ./word { Word }

// A value that a clause has at hand.
pub type Piece = argument | state | number(i8)

// A pair of the continuation and a piece.
pub data Pairing { piece: Piece, is_continuation_first: Bool }

pub type Start =
  // These have no shortcut.
  | in_place
  | captured
  // These answer.
  | read       // With the state, which stays.
  | write(i8)  // With a number. The argument becomes the state.
  // This may pass the request outward (see relays.stet).
  | relay(Filter)
  // These return to the handler's caller.
  | exit(Piece)
  | pause                // With the continuation.
  | pause_with(Pairing)  // With a pair.

pub inline fn Start.is_in_place(self) -> Bool {
  self is (:in_place | :read | :write(_) | :relay(_))
}

pub inline fn Piece.value(self, argument: Word, state: Word) -> Word {
  match self {
    :argument => argument
    :state => state
    :number(value) => value
  }
}

pub inline fn Pairing.halves(
  self,
  continuation: Word,
  argument: Word,
  state: Word,
) -> (Word, Word) {
  value = @piece.value(argument, state)
  if @is_continuation_first { (continuation, value) } else { (value, continuation) }
}

// Changes each request to the op for a shortcut, if one of its effect's clauses has any. Those ops
// work for every clause, but are slower for the others.
pub fn specialize(edit bytecode: Bytecode, handlers: [Handler], rows: [Row]) {
  var starts = List.filled(bytecode.effects.size, Start.captured)
  for index, handler in handlers {
    for effect, _ in handler.clauses {
      start = bytecode.clauses[rows[index] + column_of(u32(effect))].start
      if start is not (:in_place | :captured | :relay(_)) { starts[effect] = start }
    }
  }

  for edit op in bytecode.ops {
    :perform(request) = op else continue
    is_constant = request.argument.mask == 0
    op = match starts[request.effect] {
      :read if is_constant => :perform_read(request)
      :write(_) => :perform_write(request)
      :pause if is_constant => :perform_pause(request)
      :pause_with(_) => :perform_pause_with(request)
      :exit(_) => :perform_exit(request)
      else => continue
    }
  }
}

pub fn start_of(ops: [Op], clause: Routine, effect: u32) -> Start {
  if clause.parameter_count <= argument_slot {
    if find(ops[clause.entry..]) is some(shortcut) { return shortcut }
    if relays.filter_of(ops, clause.entry, effect) is some(filter) { return :relay(filter) }
  }

  if clause.starts_in_place { :in_place } else { :captured }
}

fn find(ops: [Op]) -> Start? {
  var rest = ops, is_abandoned = false
  loop {
    match rest[0] {
      :retain(slot) | :release(slot) if slot == state_slot or slot == argument_slot => {}
      :release(slot) if slot == continuation_slot => is_abandoned = true
      else => break
    }

    rest = rest[1..]
  }

  (continuation, state) = (Operand.of_slot(continuation_slot), Operand.of_slot(state_slot))
  match rest {
    [:answer(value, next), ..] if value == state and next == state => :read
    [:answer(value, next), ..] if value.mask == 0 and next == Operand.of_slot(argument_slot) =>
      :write(value.number)
    [:return_number(value), ..] if is_abandoned => :exit(:number(try i8.of(value)))
    [:return_with(slot), ..] if is_abandoned => :exit(try piece_in(Operand.of_slot(slot)))
    [:return_with(slot), ..] if slot == continuation_slot => :pause
    [:pair(to, a, b), :return_with(from), ..] if from == to and [a, b].has(continuation) => {
      piece = try piece_in(if a == continuation { b } else { a })
      :pause_with(Pairing { piece, is_continuation_first: a == continuation })
    }
    else => none
  }
}

fn piece_in(operand: Operand) -> Piece? {
  if operand.mask == 0 { return :number(operand.number) }
  if operand.slot == state_slot { return :state }
  if operand.slot == argument_slot { :argument } else { none }
}
