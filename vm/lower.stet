// Compiles a program's instructions to ops.

import ./answers
import ./bytecode { Address, Bytecode, Caller, Op, Routine, Site, Slot, Small }
import ./clauses { Row }
import ./flow { Flow }
import ./holding { Holding }
import ./simplify { Analyzed }
import ./slots { Layout }
import ./source {
  Arithmetic, BuildError, Code, Comparison, Function, Input, Source, Test, clause_parameters,
}
import ./word

// The state of compiling one function. Until it ends, a jump's target is an index into `marks`,
// which has the address of each block, then of each one's in-place version, and then of each
// detour.
type Lowering {
  functions: [Function],
  rows: [Row],
  bytecode: Bytecode,
  code: read Code,
  flow: read Flow,
  layout: Layout,
  holding: Holding,

  // The blocks that get a second version, which runs in place (see answers.stet).
  in_place: List<Bool>,
  marks: List<Address>,
  extent: Size,
  detours: List<(Address, Edge)> = [],
}

// One version of a block.
data Place { block: Size, is_in_place: Bool }

// The way from one block to another, with the work to do on the way. A jump that has any goes by a
// detour, which comes after the function's own ops.
data Edge { to: Place, captures: Bool, dropped: List<Size> }

pub fn lower(source: Source) -> Bytecode fails BuildError {
  var bytecode = Bytecode.new(source)
  rows = clauses.choose_rows(source.handlers)
  for function in source.functions { bytecode = with_function(bytecode, source, rows, function) }
  bytecode.clauses = clauses.fill(source.handlers, rows, bytecode.routines)
  bytecode
}

fn with_function(
  take bytecode: Bytecode,
  source: Source,
  rows: [Row],
  function: Function,
) -> Bytecode {
  Analyzed { code, flow } = simplify.checked(function)
  layout = Layout(code, flow)
  size = flow.blocks.size
  entry = bytecode.ops.size

  // A frame that waits needs one more slot, for its site.
  extent = layout.frame_size + 1
  var lowering = Lowering {
    functions: source.functions,
    rows,
    bytecode,
    code,
    flow,
    layout,
    holding: Holding(code, flow),
    in_place: if function.is_clause {
      answers.find_in_place(code, flow)
    } else {
      List.filled(size, false)
    },
    marks: List<Address>.filled(2 * size, 0),
    extent,
  }

  lowering.emit_entry()
  lowering.emit_blocks()
  lowering.emit_detours()
  lowering.finish(function, entry)
}

fn Lowering.finish(take self, function: Function, entry: Size) -> Bytecode {
  var bytecode = take @bytecode
  for edit op in bytecode.ops[entry..] { op.resolve(@marks) }
  bytecode.names.push(function.name)
  bytecode.routines.push(Routine {
    entry: u32(entry),
    extent: u32(@extent),
    parameter_count: u32(function.parameter_count),
    is_clause: function.is_clause,
    starts_in_place: @in_place[0],
  })

  bytecode
}

fn Lowering.emit_entry(edit self) {
  for parameter in 0..@code.parameter_count {
    if not @flow.is_live(0, parameter) { @emit(:release(@slot(parameter))) }
  }
}

fn Lowering.emit_blocks(edit self) {
  if @in_place[0] {
    for block in 0..@in_place.size {
      if @in_place[block] { @emit_block(Place { block, is_in_place: true }) }
    }
  }

  for block in 0..@in_place.size { @emit_block(Place { block, is_in_place: false }) }
}

fn Lowering.emit_block(edit self, place: Place) {
  @marks[@mark_of(place)] = @next_address()
  @holding.enter(@flow, place.block)
  block = @flow.blocks[place.block]
  for at in block.start..block.end {
    (instruction, usage) = (@code.instructions[at], @flow.usage[at])
    if instruction.action.takes_inputs() { @retain_inputs(at) }
    may_fill = @holding.may_fill(instruction)
    @holding.step(instruction, usage)
    if instruction.action is (:call(_) | :handle(_, _) | :resume)
        and @flow.is_tail(@code, place.block, at) {
      return @emit_tail(place, at)
    }

    @emit_instruction(place, at)
    for position, output in instruction.outputs {
      local = output else break
      if may_fill and not usage.is_read_later[position] { @emit(:release(@slot(local))) }
    }
  }

  edge = @edge(place, block.next else return, false)
  @emit_work(edge)
  if edge.captures { @emit(:jump(@mark_of(edge.to))) }
}

fn Lowering.emit_detours(edit self) {
  for (mark, edge) in @detours.take() {
    @marks[mark] = @next_address()
    @emit_work(edge)
    @emit(:jump(@mark_of(edge.to)))
  }
}

// Returns an edge from the block that has just been compiled.
fn Lowering.edge(self, from: Place, block: Size, is_taken: Bool) -> Edge {
  to = Place { block, is_in_place: from.is_in_place and @in_place[block] }
  number = @code.instructions[@flow.blocks[from.block].end - 1].number_shown(is_taken)
  dropped = @holding.locals.filter(local => number != local and not @flow.is_live(block, local))
  Edge { to, captures: to.is_in_place != from.is_in_place, dropped }
}

fn Lowering.emit_work(edit self, edge: Edge) {
  if edge.captures { @emit(:capture(@frame_size(), u32(@bytecode.routines.size))) }
  for local in edge.dropped { @emit(:release(@slot(local))) }
}

// A local gives its value away on its last use, and has to share it on any other.
fn Lowering.retain_inputs(edit self, at: Size) {
  for position, input in @code.instructions[at].inputs {
    :local(local) = input else continue
    if @holding.has(local) and not @flow.usage[at].is_last_read[position] {
      @emit(:retain(@slot(local)))
    }
  }
}

fn Lowering.emit_instruction(edit self, place: Place, at: Size) {
  instruction = @code.instructions[at]
  inputs = instruction.inputs
  (to, second) = (@slot_of(instruction.outputs[0]), @slot_of(instruction.outputs[1]))
  match instruction.action {
    :set => @put(to, inputs[0])
    :compute(arithmetic) => @emit_arithmetic(arithmetic, to, inputs[0], inputs[1])
    :pair => @emit(:pair(to, @in_slot(inputs[0], 0), @in_slot(inputs[1], 1)))
    :split => @emit(:split(to, second, @in_slot(inputs[0], 0)))
    :label(_) => {}
    :jump(_) => @emit(:jump(@mark_for(place)))
    :jump_if(tested, _) => @emit_test(tested, inputs, @mark_for(place))
    :pass(position) => @put(@argument_slot(position), inputs[0])
    :call(callee) => @emit(:call(@add_site(place, at), u32(callee)))
    :handle(handler, body) => {
      @pass([inputs[0]], @functions[body].parameter_count)
      @emit(:handle(@add_site(place, at).site, @rows[handler], u32(body)))
    }
    :perform(effect) => {
      @pass(inputs[..Int(inputs[0] is not :unused)], clause_parameters)
      @emit(:perform(@add_site(place, at), u32(effect)))
    }
    :resume => {
      @pass([inputs[2]])
      (continuation, value) = (@in_slot(inputs[0], 1), @in_slot(inputs[1], 2))
      @emit(:resume(@add_site(place, at).site, continuation, value))
    }
    :return_with => @emit(:return_with(@in_slot(inputs[0], 0)))
  }
}

// Emits a call, a handle or a resumption whose result is the function's.
fn Lowering.emit_tail(edit self, place: Place, at: Size) {
  inputs = @code.instructions[at].inputs
  @emit(match @code.instructions[at].action {
    :call(callee) => :tail_call(@frame_size(), u32(callee))
    :handle(handler, body) => {
      @pass([inputs[0]], @functions[body].parameter_count)
      :tail_handle(@frame_size(), @rows[handler], u32(body))
    }
    _ if place.is_in_place and answers.is_answer(@code, @flow, place.block, at) =>
      :answer(@in_slot(inputs[1], 0), @in_slot(inputs[2], 1))
    else => :tail_resume(@in_slot(inputs[0], 0), @in_slot(inputs[1], 1), @in_slot(inputs[2], 2))
  })
}

fn Lowering.emit_test(edit self, tested: Test, inputs: [Input], mark: Address) {
  match tested {
    :compare(comparison) if inputs[0] is :number(_) => {
      @emit_comparison(comparison.mirrored(), inputs[1], inputs[0], mark)
    }
    :compare(comparison) => @emit_comparison(comparison, inputs[0], inputs[1], mark)
    :is_a(kind) => @emit(:jump_if_kind(kind, @in_slot(inputs[0], 0), mark))
    :is_not_a(kind) => @emit(:jump_unless_kind(kind, @in_slot(inputs[0], 0), mark))
  }
}

fn Lowering.emit_arithmetic(edit self, arithmetic: Arithmetic, to: Slot, a: Input, b: Input) {
  left = @in_slot(a, 0)
  if arithmetic == :add and small(b) is some(n) { return @emit(:add_small(to, left, n)) }
  if arithmetic == :subtract and small(b) is some(n) { return @emit(:add_small(to, left, -n)) }

  right = @in_slot(b, 1)
  @emit(match arithmetic {
    :add => :add(to, left, right)
    :subtract => :subtract(to, left, right)
    :multiply => :multiply(to, left, right)
    :divide => :divide(to, left, right)
    :remainder => :remainder(to, left, right)
  })
}

fn Lowering.emit_comparison(edit self, comparison: Comparison, a: Input, b: Input, mark: Address) {
  left = @in_slot(a, 0)
  if small(b) is some(n) {
    // Numbers are even words, so n + 1 lies between n and the next number.
    return @emit(match comparison {
      :less => :jump_if_below(left, n, mark)
      :at_most => :jump_if_below(left, n + 1, mark)
      :greater => :jump_if_above(left, n, mark)
      :at_least => :jump_if_above(left, n - 1, mark)
      :equal => :jump_if_is(left, n, mark)
      :not_equal => :jump_if_is_not(left, n, mark)
    })
  }

  right = @in_slot(b, 1)
  @emit(match comparison {
    :less => :jump_if_less(left, right, mark)
    :at_most => :jump_if_at_most(left, right, mark)
    :greater => :jump_if_less(right, left, mark)
    :at_least => :jump_if_at_most(right, left, mark)
    :equal => :jump_if_equal(left, right, mark)
    :not_equal => :jump_if_not_equal(left, right, mark)
  })
}

// Returns a number's word if it fits in an op, even when it's negated or changed by 1.
fn small(input: Input) -> Small? {
  :number(number) = input else return none
  if -(1 << 30) < number < 1 << 30 { i32(word.of_number(number)) } else { none }
}

// The machine fills in the parameters before `first`, so they need room even with no arguments.
fn Lowering.pass(edit self, arguments: [Input], first: Size = 0) {
  @extent = max(@extent, @layout.argument_slot(first))
  for position, argument in arguments { @put(@argument_slot(first + position), argument) }
}

fn Lowering.put(edit self, to: Slot, input: Input) {
  match input {
    :number(number) => @emit(:load(to, word.of_number(number)))
    :unused => {}
    :local(local) => if @slot(local) != to { @emit(:move(to, @slot(local))) }
  }
}

// Returns a slot that has the input. A number is loaded into the slot of the argument `spare`.
fn Lowering.in_slot(edit self, input: Input, spare: Size) -> Slot {
  if input is :local(local) { return @slot(local) }
  slot = @argument_slot(spare)
  @put(slot, input)
  slot
}

fn Lowering.argument_slot(edit self, position: Size) -> Slot {
  slot = @layout.argument_slot(position)
  @extent = max(@extent, slot + 1)
  u32(slot)
}

// Adds the site where an instruction waits, for the op that's emitted next.
fn Lowering.add_site(edit self, place: Place, at: Size) -> Caller {
  is_in_place = place.is_in_place
  output = @code.instructions[at].output()
  held = @holding.locals
    .filter(local => local != output and not (is_in_place and local == answers.continuation))
    .map(local => @slot(local))

  frame_size = @frame_size()
  @bytecode.sites.push(Site {
    next: @next_address() + 1,
    frame_size,
    result: @slot(output),
    held,
    is_in_place,
  })

  Caller { site: u32(@bytecode.sites.size - 1), frame_size }
}

fn Lowering.frame_size(self) -> u32 { u32(@layout.frame_size) }

fn Lowering.slot(self, local: Size) -> Slot { u32(@layout.slots[local]) }

fn Lowering.slot_of(self, output: Size?) -> Slot { @slot(output else return 0) }

// The mark for the jump that ends a block.
fn Lowering.mark_for(edit self, from: Place) -> Address {
  edge = @edge(from, @flow.blocks[from.block].target else panic("the block ends in a jump"), true)
  if not edge.captures and edge.dropped.is_empty() { return @mark_of(edge.to) }
  mark = u32(@marks.size)
  @marks.push(0)
  @detours.push((mark, edge))
  mark
}

fn Lowering.mark_of(self, place: Place) -> Address {
  u32(if place.is_in_place { @in_place.size + place.block } else { place.block })
}

fn Lowering.next_address(self) -> Address { u32(@bytecode.ops.size) }

fn Lowering.emit(edit self, op: Op) { @bytecode.ops.push(op) }
