// Compiles a program's instructions to ops.

import ./bytecode { Address, Bytecode, Caller, Op, Routine, Site, Slot, Small }
import ./flow { Flow }
import ./slots { Layout }
import ./source { Arithmetic, BuildError, Comparison, Function, Input, Instruction, Source }
import ./word

// The state of compiling one function. Until it ends, a jump's target is an index into `marks`,
// which has the address of each instruction.
type Lowering { bytecode: Bytecode, flow: Flow, layout: Layout, marks: List<Address>, extent: Size }

pub fn lower(source: Source) -> Bytecode fails BuildError {
  var bytecode = Bytecode.new()
  for function in source.functions { bytecode = with_function(bytecode, function) }
  bytecode
}

fn with_function(take bytecode: Bytecode, function: Function) -> Bytecode {
  flow = Flow(function)
  layout = Layout(function, flow)
  entry = bytecode.ops.size
  marks = List<Address>.filled(flow.instructions.size, 0)

  // A frame that waits needs one more slot, for its site.
  extent = layout.frame_size + 1
  var lowering = Lowering { bytecode, flow, layout, marks, extent }
  lowering.emit_instructions()
  lowering.finish(function, entry)
}

fn Lowering.finish(take self, function: Function, entry: Size) -> Bytecode {
  var bytecode = take @bytecode
  for edit op in bytecode.ops[entry..] { op.resolve(@marks) }
  bytecode.names.push(function.name)
  bytecode.routines.push(Routine {
    entry: u32(entry),
    extent: u32(@extent),
    parameter_count: u32(function.parameter_count),
  })

  bytecode
}

fn Lowering.emit_instructions(edit self) {
  for at in 0..@flow.instructions.size {
    @marks[at] = @next_address()
    @emit_instruction(@flow.instructions[at])
  }
}

fn Lowering.emit_instruction(edit self, instruction: Instruction) {
  Instruction { action, inputs, outputs } = instruction
  match action {
    :set => @put(@slot(outputs[0]), inputs[0])
    :compute(arithmetic) => @emit_arithmetic(arithmetic, @slot(outputs[0]), inputs[0], inputs[1])
    :label(_) => {}
    :jump(label) => @emit(:jump(@mark_of(label)))
    :jump_if(comparison, label) => @emit_branch(comparison, inputs[0], inputs[1], @mark_of(label))
    :call(callee) => {
      @pass(inputs)
      @emit(:call(@add_site(outputs[0]), u32(callee)))
    }
    :return_with => @emit(:return_with(@in_slot(inputs[0], 0)))
  }
}

fn Lowering.emit_arithmetic(edit self, arithmetic: Arithmetic, to: Slot, a: Input, b: Input) {
  left = @in_slot(a, 0)
  if arithmetic == :add and small(b) is some(n) { return @emit(:add_small(to, left, n)) }
  if arithmetic == :subtract and small(b) is some(n) { return @emit(:add_small(to, left, -n)) }

  right = @in_slot(b, 1)
  @emit(match arithmetic {
    :add => :add(to, left, right)
    :subtract => :subtract(to, left, right)
    :multiply => :multiply(to, left, right)
    :divide => :divide(to, left, right)
    :remainder => :remainder(to, left, right)
  })
}

fn Lowering.emit_branch(edit self, comparison: Comparison, a: Input, b: Input, mark: Address) {
  if a is :number(_) and b is :local(_) { return @emit_branch(comparison.mirrored(), b, a, mark) }

  left = @in_slot(a, 0)
  if small(b) is some(n) {
    // Numbers are even words, so n + 1 lies between n and the next number.
    return @emit(match comparison {
      :less => :jump_if_below(left, n, mark)
      :at_most => :jump_if_below(left, n + 1, mark)
      :greater => :jump_if_above(left, n, mark)
      :at_least => :jump_if_above(left, n - 1, mark)
      :equal => :jump_if_is(left, n, mark)
      :not_equal => :jump_if_is_not(left, n, mark)
    })
  }

  right = @in_slot(b, 1)
  @emit(match comparison {
    :less => :jump_if_less(left, right, mark)
    :at_most => :jump_if_at_most(left, right, mark)
    :greater => :jump_if_less(right, left, mark)
    :at_least => :jump_if_at_most(right, left, mark)
    :equal => :jump_if_equal(left, right, mark)
    :not_equal => :jump_if_not_equal(left, right, mark)
  })
}

// Returns a number's word if it fits in an op, even when it's negated or changed by 1.
fn small(input: Input) -> Small? {
  :number(number) = input else return none
  if -(1 << 30) < number < 1 << 30 { i32(word.of_number(number)) } else { none }
}

fn Lowering.pass(edit self, arguments: [Input]) {
  for position, argument in arguments { @put(@argument_slot(position), argument) }
}

fn Lowering.put(edit self, to: Slot, input: Input) {
  match input {
    :number(number) => @emit(:load(to, word.of_number(number)))
    :local(local) => if @slot(local) != to { @emit(:move(to, @slot(local))) }
  }
}

// Returns a slot that has the input. A number is loaded into the slot of the argument `spare`.
fn Lowering.in_slot(edit self, input: Input, spare: Size) -> Slot {
  if input is :local(local) { return @slot(local) }
  slot = @argument_slot(spare)
  @put(slot, input)
  slot
}

fn Lowering.argument_slot(edit self, position: Size) -> Slot {
  slot = @layout.frame_size + 1 + position
  @extent = max(@extent, slot + 1)
  u32(slot)
}

// Adds the site of the op that's emitted next.
fn Lowering.add_site(edit self, output: Size) -> Caller {
  frame_size = u32(@layout.frame_size)
  @bytecode.sites.push(Site { next: @next_address() + 1, frame_size, result: @slot(output) })
  Caller { site: u32(@bytecode.sites.size - 1), frame_size }
}

fn Lowering.slot(self, local: Size) -> Slot { u32(@layout.slots[local]) }

fn Lowering.mark_of(self, label: Size) -> Address { u32(@flow.position_of(label)) }

fn Lowering.next_address(self) -> Address { u32(@bytecode.ops.size) }

fn Lowering.emit(edit self, op: Op) { @bytecode.ops.push(op) }
