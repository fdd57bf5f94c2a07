// Gives each local a slot in its function's frame. Locals that are never needed at the same time
// share one, which keeps frames small and so makes deep stacks and copies cheap.

import ./flow { Flow }
import ./source { Function }

// Slot 0 says where to return to, and the parameters come next.
pub data Layout { slots: List<Size>, frame_size: Size }

// The part of a function where a local needs its slot. Instruction i reads at time 2i, and writes
// at time 2i + 1, so its output can have the slot of an input that isn't needed afterward.
data Span { local: Size, first: Int, last: Int }

pub fn Layout.new(function: Function, flow: Flow) -> Layout {
  var layout = Layout { slots: List<Size>.filled(function.local_count, 0), frame_size: 1 }
  var in_use = Heap<Span>(), vacant = List<Size>()
  var arguments = List<(Size, Size)>()
  for span in spans(function, flow) {
    if argument_position(flow, span) is some(position) {
      arguments.push((span.local, position))
      continue
    }

    while in_use.peek() is some(earliest) and earliest.last < span.first {
      vacant.push(layout.slots[earliest.local])
      _ = in_use.pop(ends_sooner)
    }

    layout.slots[span.local] = vacant.pop() else layout.add_slot()
    in_use.push(span, ends_sooner)
  }

  for (local, position) in arguments { layout.slots[local] = layout.argument_slot(position) }
  layout
}

// The slot past the frame where a callee will find a parameter.
pub fn Layout.argument_slot(self, position: Size) -> Size { @frame_size + 1 + position }

// A local that's computed just to be passed, with nothing but other arguments on the way, can go
// straight to its place among them.
fn argument_position(flow: Flow, span: Span) -> Size? {
  if span.first % 2 == 0 or span.last % 2 == 1 { return none }
  :pass(position) = flow.instructions[span.last / 2].action else return none
  between = flow.instructions[span.first / 2 + 1..span.last / 2]
  if between.all(instruction => instruction.action is :pass(_)) { position } else { none }
}

fn Layout.add_slot(edit self) -> Size {
  @frame_size += 1
  @frame_size - 1
}

// Returns the spans in the order that they start, with the parameters first.
fn spans(function: Function, flow: Flow) -> List<Span> {
  var found = Map<Size, Span>()
  for local in 0..function.parameter_count { extend(edit found, local, 0) }
  for at, instruction in flow.instructions {
    for local in flow.live[at] { extend(edit found, local, 2 * at) }
    instruction.each_written(local => extend(edit found, local, 2 * at + 1))
  }

  found.values()
}

fn extend(edit found: Map<Size, Span>, local: Size, time: Int) {
  found.get_or_insert(local, Span { local, first: time, last: time }).last = time
}

fn ends_sooner(a: Span, b: Span) -> Bool { a.last < b.last }
