// Recognizes the clauses that are so simple that a request can do their work itself, with no frame.
//
// A shortcut can't fault. The ops that read and write the state count its holders. Otherwise a
// shortcut is only taken if the values that it would share or drop are numbers, and any other
// request runs the clause's ops.

import hint
import ./bytecode {
  Bytecode, Op, SlotOrNumber, Routine, argument_slot, continuation_slot, state_slot,
}
import ./clauses { Row, column_of }
import ./meaning { State }
import ./relays { Filter }
import ./source { Handler }
import ./word { Word }

// A value that a clause has at hand.
pub type Piece = argument | state | number(i8)

// A pair of the continuation and a piece.
pub data Pairing { piece: Piece, is_continuation_first: Bool }

pub type Start =
  // These have no shortcut.
  | in_place
  | captured
  // These answer.
  | read       // With the state, which stays.
  | write(i8)  // With a number. The argument becomes the state.
  // This may pass the request outward (see relays.stet).
  | relay(Filter)
  // These return to the handler's caller.
  | exit(Piece)
  | pause                // With the continuation.
  | pause_with(Pairing)  // With a pair.

pub inline fn Start.is_in_place(self) -> Bool {
  self is (:in_place | :read | :write(_) | :relay(_))
}

// Whether a request may start the clause in place. It goes past a relay that would pass it on.
pub inline fn Start.is_called(self, argument: Word, state: Word) -> Bool {
  if self is :in_place { return true }
  hint.cold_path()
  if self is :relay(filter) { not filter.skips(argument, state) } else { @is_in_place() }
}

pub inline fn Piece.value(self, argument: Word, state: Word) -> Word {
  match self {
    :argument => argument
    :state => state
    :number(value) => value
  }
}

pub inline fn Pairing.halves(
  self,
  continuation: Word,
  argument: Word,
  state: Word,
) -> (Word, Word) {
  value = @piece.value(argument, state)
  if @is_continuation_first { (continuation, value) } else { (value, continuation) }
}

// Changes each request to the op for a shortcut, if its effect is expected to have one. Those ops
// work for every clause, but are slower for the others.
pub fn specialize(edit bytecode: Bytecode, handlers: [Handler], rows: [Row]) {
  var starts = List.filled(bytecode.effects.size, Start.captured)
  for index, handler in handlers {
    for effect, _ in handler.clauses {
      start = bytecode.clauses[rows[index] + column_of(u32(effect))].start
      starts[effect] = expected_of(starts[effect], start)
    }
  }

  for edit op in bytecode.ops {
    :perform(request) = op else continue
    is_constant = request.argument.mask == 0
    op = match starts[request.effect] {
      :read if is_constant => :perform_read(request)
      :write(_) => :perform_write(request)
      :pause if is_constant => :perform_pause(request)
      :pause_with(_) => :perform_pause_with(request)
      :exit(_) => :perform_exit(request)
      else => continue
    }
  }
}

// What to expect of an effect whose clauses start in two ways. An answer has to cost about as much
// as a call, so one is never slowed for the sake of another clause's shortcut.
fn expected_of(a: Start, b: Start) -> Start {
  if a.is_in_place() and b.is_in_place() {
    return if (a, b) is ((:read, :read) | (:write(_), :write(_))) { a } else { :in_place }
  }

  if a.is_in_place() or b is :captured { a } else { b }
}

pub fn start_of(ops: [Op], clause: Routine, effect: u32) -> Start {
  if clause.parameter_count <= argument_slot {
    if find(ops[clause.entry..]) is some(shortcut) { return shortcut }
    if relays.filter_of(ops, clause.entry, effect) is some(filter) { return :relay(filter) }
  }

  if clause.starts_in_place { :in_place } else { :captured }
}

fn find(ops: [Op]) -> Start? {
  // A shortcut ends just as the clause's ops would, whatever it's given.
  claim if result is some(start) {
    every given: State {
      if given.has_words() { start.ending(given) == ending_of(ops, given, false) }
    }
  }

  var rest = ops, is_abandoned = false
  loop {
    invariant every given: State {
      ending_of(rest, given, is_abandoned) == ending_of(ops, given, false)
    }

    match rest[0] {
      :retain(slot) | :release(slot) if slot == state_slot or slot == argument_slot => {}
      :release(slot) if slot == continuation_slot => is_abandoned = true
      else => break
    }

    rest = rest[1..]
  }

  (continuation, state) =
    (SlotOrNumber.of_slot(continuation_slot), SlotOrNumber.of_slot(state_slot))
  match rest {
    [:return_number(value), ..] if is_abandoned => :exit(:number(try i8.of(value)))
    [:return_with(slot), ..] if is_abandoned => :exit(try piece_in(SlotOrNumber.of_slot(slot)))
    _ if is_abandoned => none
    [:answer(value, next), ..] if value == state and next == state => :read
    [:answer(value, next), ..] if value.mask == 0 and next == SlotOrNumber.of_slot(argument_slot) =>
      :write(value.number)
    [:return_with(slot), ..] if slot == continuation_slot => :pause
    [:pair(to, a, b), :return_with(from), ..] if from == to and [a, b].has(continuation) => {
      piece = try piece_in(if a == continuation { b } else { a })
      :pause_with(Pairing { piece, is_continuation_first: a == continuation })
    }
    else => none
  }
}

fn piece_in(operand: SlotOrNumber) -> Piece? {
  if operand.mask == 0 { return :number(operand.number) }
  if operand.slot == state_slot { return :state }
  if operand.slot == argument_slot { :argument } else { none }
}

// How a clause ends, in words.
spec type Ending =
  | answers(Int, Int)  // A value and a state.
  | abandons(Int)      // It gives up its continuation, and returns a value.
  | returns(Int)
  | returns_pair(Int, Int)
  | unspecified

// How a clause's ops end, if its state and its argument are numbers, which have no holders to
// count.
spec fn ending_of(ops: [Op], given: State, is_abandoned: Bool) -> Ending {
  first = ops.first() else return :unspecified
  match first {
    :release(slot) if slot == continuation_slot => ending_of(ops[1..], given, true)
    :retain(slot) | :release(slot) if slot == state_slot or slot == argument_slot =>
      ending_of(ops[1..], given, is_abandoned)
    :pair(to, a, b) if not is_abandoned and ops.get(1) == :return_with(to) =>
      :returns_pair(given.value(a), given.value(b))
    op => match given.plainly(op) {
      :answers(value, state) if not is_abandoned => :answers(value, state)
      :returns(value) => if is_abandoned { :abandons(value) } else { :returns(value) }
      else => :unspecified
    }
  }
}

// What the machine does for a shortcut.
spec fn Start.ending(self, given: State) -> Ending {
  continuation = Int.wrap(given.get(continuation_slot))
  (state, argument) = (Int.wrap(given.get(state_slot)), Int.wrap(given.get(argument_slot)))
  match self {
    :read => :answers(state, state)
    :write(value) => :answers(value, argument)
    :exit(piece) => :abandons(piece.value(argument, state))
    :pause => :returns(continuation)
    :pause_with(pairing) => {
      (first, second) = pairing.halves(continuation, argument, state)
      :returns_pair(first, second)
    }
    :in_place | :captured | :relay(_) => :unspecified
  }
}
