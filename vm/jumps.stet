// Shortens the ways that control takes through a function.

import ./source { Code, Input, Instruction, Test }

// A longer chain of jumps may be a loop.
const most_hops = 8

// In the code that's written, a label's number is the position in the old code that it stands for.
type Threading {
  old_code: [Instruction],
  labels: List<Size>,

  // For each position, the first from there on that isn't a label.
  past_labels: List<Size>,
  written: List<Instruction> = [],
}

// Makes each jump go straight to where it leads. That may leave code that can't be reached.
pub fn thread(edit code: Code) {
  size = code.instructions.size
  var past_labels = List<Size>.filled_by(size, at => at)
  for at in reverse 0..size - 1 {
    if code.instructions[at].action is :label(_) { past_labels[at] = past_labels[at + 1] }
  }

  var threading = Threading {
    old_code: code.instructions,
    labels: code.label_positions(),
    past_labels,
  }

  threading.written.reserve(2 * size)
  for at in 0..size { threading.rewrite(at) }
  code.instructions = take threading.written
  code.label_count = size
}

// Drops the jumps and the labels that make no difference.
pub fn tidy(edit code: Code) {
  drop_unused_labels(edit code)
  edit instructions = code.instructions
  var is_needed = List.filled(instructions.size, true)
  for at in 0..instructions.size - 1 {
    :jump(label) = instructions[at].action else continue
    :label(following) = instructions[at + 1].action else continue
    if label == following {
      is_needed[at] = false
    } else if at > 0
        and instructions[at - 1].action is :jump_if(tested, target)
        and target == following {
      instructions[at - 1].action = :jump_if(tested.negated(), label)
      is_needed[at] = false
    }
  }

  code.keep_where(at => is_needed[at])
  drop_unused_labels(edit code)
}

fn drop_unused_labels(edit code: Code) {
  var is_used = List.filled(code.label_count, false)
  for instruction in code.instructions {
    if instruction.action.target() is some(label) { is_used[label] = true }
  }

  code.instructions.retain(each => if each.action is :label(label) { is_used[label] } else { true })
}

fn Threading.rewrite(edit self, at: Size) {
  instruction = @old_code[at]
  if instruction.action is :label(_) { return }
  @written.push(Instruction { action: :label(at) })
  match instruction.action {
    :jump(label) => @jump(at, @landing(@labels[label]))
    :jump_if(tested, label) => {
      @written.push(Instruction {
        ..instruction,
        action: :jump_if(tested, @landing(@labels[label])),
      })
    }
    :set => {
      @written.push(instruction)
      if @decided_by(instruction, @landing(at + 1)) is some(to) { @jump(at, to) }
    }
    else => @written.push(instruction)
  }
}

// A jump to a return is that return, and a jump back to a loop's test is that test.
fn Threading.jump(edit self, from: Size, to: Size) {
  there = @old_code[to]
  match there.action {
    :return_with => @written.push(there)
    :jump_if(tested, label) if to < from => {
      (taken, not_taken) = (@landing(@labels[label]), @landing(to + 1))
      (staying, stay, leave) = if to <= taken <= from {
        (tested, taken, not_taken)
      } else {
        (tested.negated(), not_taken, taken)
      }

      @written.push(Instruction { ..there, action: :jump_if(staying, stay) })
      @written.push(Instruction { action: :jump(leave) })
    }
    else => @written.push(Instruction { action: :jump(to) })
  }
}

// If a `set` of a constant settles the test at a position, returns where that test leads.
fn Threading.decided_by(self, set: Instruction, at: Size) -> Size? {
  :jump_if(tested, label) = @old_code[at].action else return none
  var inputs = @old_code[at].inputs
  for edit input in inputs {
    if input == :local(set.output()) { input = set.inputs[0] }
  }

  @landing(if try outcome_of(tested, inputs) { @labels[label] } else { at + 1 })
}

// Returns the position of the first instruction from `start` on that does anything.
fn Threading.landing(self, start: Size) -> Size {
  var at = @past_labels[start]
  for _ in 0..most_hops {
    :jump(label) = @old_code[at].action else break
    at = @past_labels[@labels[label]]
  }

  at
}

// Returns whether a test passes, if its inputs are constants.
fn outcome_of(tested: Test, inputs: [Input; 3]) -> Bool? {
  :number(a) = inputs[0] else return none
  match tested {
    :is_a(kind) => kind == :number
    :is_not_a(kind) => kind != :number
    :compare(comparison) => if inputs[1] is :number(b) { comparison.holds(a, b) } else { none }
  }
}
