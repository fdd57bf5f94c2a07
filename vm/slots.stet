// Gives each local a slot in its function's frame. Locals that are never needed at the same time
// share one, which keeps frames small and so makes deep stacks and copies cheap.

import ./flow { Flow }
import ./sets { empty }
import ./source { Code }

// Slot 0 says where to return to, and the parameters come next. Past the frame are the link that it
// waits by, and then the arguments that it passes.
pub data Layout { slots: List<Size>, frame_size: Size }

// The part of a function where each local needs its slot, or -1, and the locals in the order that
// they start to. Instruction i reads at time 2i, and writes at time 2i + 1, so its output can have
// the slot of an input that isn't needed afterward.
type Spans { first: List<Int>, last: List<Int>, order: List<Size> = [] }

data Tenancy { slot: Size, last: Int }

pub fn Layout.new(code: Code, flow: Flow) -> Layout {
  spans = Spans(code, flow)
  var layout = Layout { slots: List<Size>.filled(code.local_count, 0), frame_size: 1 }
  var in_use = Heap<Tenancy>(), vacant = List<Size>()
  var arguments = List<(Size, Size)>()
  for local in spans.order {
    (first, last) = (spans.first[local], spans.last[local])
    if argument_position(code, first, last) is some(position) {
      arguments.push((local, position))
      continue
    }

    while in_use.peek() is some(earliest) and earliest.last < first {
      vacant.push(earliest.slot)
      _ = in_use.pop(ends_sooner)
    }

    slot = vacant.pop() else layout.add_slot()
    layout.slots[local] = slot
    in_use.push(Tenancy { slot, last }, ends_sooner)
  }

  for (local, position) in arguments { layout.slots[local] = layout.frame_size + 1 + position }
  layout
}

// A local that's computed just to be passed, with nothing but other arguments on the way, can go
// straight to its place among them.
fn argument_position(code: Code, first: Int, last: Int) -> Size? {
  if first % 2 == 0 or last % 2 == 1 { return none }
  :pass(position) = code.instructions[last / 2].action else return none
  between = code.instructions[first / 2 + 1..last / 2]
  if between.all(instruction => instruction.action is :pass(_)) { position } else { none }
}

fn Layout.add_slot(edit self) -> Size {
  @frame_size += 1
  @frame_size - 1
}

// The parameters come first.
fn Spans.new(code: Code, flow: Flow) -> Spans {
  var spans = Spans {
    first: List.filled(code.local_count, -1),
    last: List.filled(code.local_count, -1),
  }

  spans.order.reserve(code.local_count)
  for local in 0..code.parameter_count { spans.extend(local, 0) }

  // Only a jump backward makes a local live before its first mention, or after its last. One that's
  // live in the neighboring block as well has its span extended past there anyway.
  for index, block in flow.blocks {
    if index > 0 and flow.predecessors.get(index).all(previous => previous >= index) {
      before = flow.live[index - 1]
      flow.sets.each_except(flow.live[index], before, local => spans.extend(local, 2 * block.start))
    }

    for at in block.start..block.end {
      code.instructions[at].each_read(local => spans.extend(local, 2 * at))
      code.instructions[at].each_written(local => spans.extend(local, 2 * at + 1))
    }

    if block.target is some(target) and target <= index {
      after = flow.live.get(index + 1) else empty
      flow.sets.each_except(
        flow.live[target],
        after,
        local => spans.extend(local, 2 * block.end - 1),
      )
    }
  }

  spans
}

inline fn Spans.extend(edit self, local: Size, time: Int) {
  if @first[local] < 0 {
    @first[local] = time
    @order.push(local)
  }

  @last[local] = time
}

fn ends_sooner(a: Tenancy, b: Tenancy) -> Bool { a.last < b.last }
