// Code as a builder keeps it, in about 5 bytes an instruction. Only the function that's being
// written or compiled is unpacked.
//
// An instruction's first byte has its action's case in the low four bits, and then two bits each
// for how many inputs and outputs it has. The rest are numbers of varying length.

import leb128
import ./source { Action, Arithmetic, Code, Comparison, Instruction, Test }
import ./word { Kind }

// Only `pack` writes the bytes, so reading can trust them.
pub type Packed { bytes: List<u8> }

// Origins aren't kept.
pub fn pack(code: Code) -> Packed {
  var bytes = List<u8>()
  bytes.reserve(8 * code.instructions.size)
  for count in [code.instructions.size, code.parameter_count, code.local_count, code.label_count] {
    put(edit bytes, count)
  }

  for instruction in code.instructions {
    start = bytes.size
    bytes.push(0)
    var head = put_action(edit bytes, instruction.action)
    for input in instruction.inputs {
      match input {
        :local(local) => put(edit bytes, 2 * local + 1)
        :number(number) => put(edit bytes, 2 * number)
        :unused => break
      }

      head += 1 << 4
    }

    instruction.each_written(local => {
      put(edit bytes, local)
      head += 1 << 6
    })

    bytes[start] = u8(head)
  }

  bytes.shrink_to_fit()
  Packed { bytes }
}

pub fn Packed.instruction_count(self) -> Size {
  var reader = Reader { bytes: @bytes }
  reader.next()
}

pub fn Packed.unpack(self) -> Code {
  var reader = Reader { bytes: @bytes }
  var code = Code {
    instructions: List.filled(reader.next(), Instruction { action: :set }),
    parameter_count: reader.next(),
    local_count: reader.next(),
    label_count: reader.next(),
  }

  for edit instruction in code.instructions {
    head = Int(reader.byte())
    instruction.action = reader.action(head & 15)
    for position in 0..(head >> 4) & 3 {
      input = reader.next()
      instruction.inputs[position] = if (input & 1) == 1 {
        :local(input >> 1)
      } else {
        :number(input >> 1)
      }
    }

    for position in 0..head >> 6 { instruction.outputs[position] = reader.next() }
  }

  code
}

// Writes an action's values, and returns the number of its case.
inline fn put_action(edit bytes: List<u8>, action: Action) -> Int {
  (case, first, second): (Int, Int?, Int?) = match action {
    :set => (0, none, none)
    :compute(arithmetic) => (1, Int(arithmetic), none)
    :pair => (2, none, none)
    :split => (3, none, none)
    :label(label) => (4, label, none)
    :jump(label) => (5, label, none)
    :jump_if(:compare(comparison), label) => (6, Int(comparison), label)
    :jump_if(:is_a(kind), label) => (7, Int(kind), label)
    :jump_if(:is_not_a(kind), label) => (8, Int(kind), label)
    :pass(position) => (9, position, none)
    :call(callee) => (10, callee, none)
    :handle(handler, body) => (11, handler, body)
    :perform(effect) => (12, effect, none)
    :resume => (13, none, none)
    :return_with => (14, none, none)
  }

  if first is some(value) { put(edit bytes, value) }
  if second is some(value) { put(edit bytes, value) }
  case
}

inline fn put(edit bytes: List<u8>, value: Int) {
  if 0 <= value < 64 { bytes.push(u8(value)) } else { leb128.put_signed(edit bytes, value) }
}

type Reader { bytes: [u8], at: Int = 0 }

inline fn Reader.action(edit self, case: Int) -> Action {
  match case {
    0 => :set
    1 => :compute(Arithmetic.all[@next()])
    2 => :pair
    3 => :split
    4 => :label(@next())
    5 => :jump(@next())
    6 => :jump_if(:compare(Comparison.all[@next()]), @next())
    7 => :jump_if(:is_a(Kind.all[@next()]), @next())
    8 => :jump_if(:is_not_a(Kind.all[@next()]), @next())
    9 => :pass(@next())
    10 => :call(@next())
    11 => :handle(@next(), @next())
    12 => :perform(@next())
    13 => :resume
    else => :return_with
  }
}

inline fn Reader.next(edit self) -> Int {
  if @bytes[@at] < 64 { return @byte() }
  leb128.read_signed(@bytes, edit @at) else panic("pack wrote a number here")
}

inline fn Reader.byte(edit self) -> u8 {
  @at += 1
  @bytes[@at - 1]
}
