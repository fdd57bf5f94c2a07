// Emits the ops that get at a frame's slots.
//
// An op names a slot with one byte. In the rare *wide* function, whose frame and arguments need
// more than that, a far slot's value is moved through one of three spare slots that are near. Those
// are also where a constant goes if it doesn't fit in its op.

import ./bytecode { Op, SlotOrNumber, Slot, window }
import ./meaning { State }
import ./slots { Layout }
import ./source { Code, Input }
import ./word

const spare_count = 3
const first_wide_spare = window - spare_count

pub type Frame {
  pub readonly slots: List<Size>,
  pub readonly size: Size,
  pub readonly is_wide: Bool,
  first_spare: Size,

  // How many slots the function needs. That's at least its frame, and the link that it waits by.
  pub readonly extent: Size,
}

// A wide frame has its spare slots in the middle, and three more at its end, for `wait_operand`.
pub fn Frame.new(code: Code, take layout: Layout) -> Frame {
  var passed: Size = 0
  for instruction in code.instructions {
    if instruction.action is :pass(position) { passed = max(passed, position + 1) }
  }

  is_wide = layout.frame_size + 1 + passed + spare_count > window
  size = if is_wide {
    max(layout.frame_size, first_wide_spare) + 2 * spare_count
  } else {
    layout.frame_size
  }

  var slots = take layout.slots
  if is_wide {
    for edit slot in slots {
      if slot >= layout.frame_size {
        slot += size - layout.frame_size
      } else if slot >= first_wide_spare {
        slot += spare_count
      }
    }
  }

  extent = size + 1 + passed
  Frame {
    slots,
    size,
    is_wide,
    first_spare: if is_wide { first_wide_spare } else { extent },
    extent,
  }
}

pub inline fn Frame.slot(self, local: Size) -> Size { @slots[local] }

// Moves the parameters that arrive in or past the spare slots.
pub fn Frame.emit_entry(self, edit ops: List<Op>, parameter_count: Size) {
  for parameter in reverse first_wide_spare - 1..parameter_count {
    move(edit ops, @slot(parameter), parameter + 1)
  }
}

pub fn Frame.put(self, edit ops: List<Op>, to: Size, input: Input) {
  match input {
    :number(number) if to < window => ops.push(:load(u8(to), word.of_number(number)))
    :number(number) => ops.push(:load_far(u32(to), word.of_number(number)))
    :local(local) => move(edit ops, to, @slot(local))
    :unused => {}
  }
}

// Returns a near slot that has the input, which is spare number `spare` if need be.
pub inline fn Frame.near(edit self, edit ops: List<Op>, input: Input, spare: Size) -> Slot {
  if input is :local(local) and @slot(local) < window { return u8(@slot(local)) }
  slot = @first_spare + spare
  @extent = max(@extent, slot + 1)
  @put(edit ops, slot, input)
  u8(slot)
}

pub fn Frame.operand(edit self, edit ops: List<Op>, input: Input, spare: Size) -> SlotOrNumber {
  tiny(input) else SlotOrNumber.of_slot(@near(edit ops, input, spare))
}

// Returns a near slot for an op to write a local to. Call `store` after the op.
pub inline fn Frame.destination(self, local: Size, spare: Size) -> Slot {
  u8(if @slot(local) < window { @slot(local) } else { @first_spare + spare })
}

pub inline fn Frame.store(self, edit ops: List<Op>, local: Size, spare: Size) {
  move(edit ops, @slot(local), @destination(local, spare))
}

// A wide frame slides up to its last three slots while it waits, so that its size fits in a link.
// This is how far.
pub fn Frame.slide(self) -> Size {
  if @is_wide { @size - spare_count } else { 0 }
}

// Returns a slot that has the input once the frame has slid.
pub fn Frame.wait_slot(edit self, edit ops: List<Op>, input: Input, spare: Size) -> Slot {
  if not @is_wide { return @near(edit ops, input, spare) }
  @put(edit ops, @slide() + spare, input)
  u8(spare)
}

pub fn Frame.wait_operand(
  edit self,
  edit ops: List<Op>,
  input: Input,
  spare: Size,
) -> SlotOrNumber {
  tiny(input) else SlotOrNumber.of_slot(@wait_slot(edit ops, input, spare))
}

pub inline fn move(edit ops: List<Op>, to: Size, from: Size) {
  if to == from { return }
  ops.push(
    if max(to, from) < window { :move(u8(to), u8(from)) } else { :move_far(u32(to), u32(from)) }
  )
}

fn tiny(input: Input) -> SlotOrNumber? {
  claim if input is :number(n) and result is some(operand) {
    every state: State { state.value(operand) == 2 * n }
  }

  match input {
    :number(number) => SlotOrNumber.of_number(try i8.of(word.of_number(number)))
    :local(_) => none
    :unused => SlotOrNumber.of_number(0)
  }
}
