// Compiles a program's instructions to ops.

import ./answers
import ./bytecode {
  Address, Bytecode, Callee, FarLocals, LargeFrame, Op, SlotOrNumber, Origin, CompiledRequest,
  Resumption, Routine, Slot, Small, argument_slot,
}
import ./choosing
import ./clauses { Clause, Row }
import ./flow { Flow }
import ./frames { Frame }
import ./holding { Holding }
import ./links { Link, Site, last_held_slot }
import ./sets
import ./shortcuts
import ./simplify { Analyzed, Simplifier }
import ./sizes
import ./slots { Layout }
import ./source {
  Arithmetic, BuildError, Code, Comparison, Function, Input, Instruction, Source, Test,
}
import ./waits { Waits }
import ./word

// The state of compiling one function. Until it ends, a jump's target is an index into `marks`,
// which has the address of each block, then of each one's in-place version, and then of each
// detour.
type Lowering {
  rows: [Row],
  bytecode: Bytecode,
  code: read Code,
  flow: read Flow,
  frame: Frame,
  holding: Holding,

  // The blocks that get a second version, which runs in place (see answers.stet).
  in_place: List<Bool>,

  // Where each version of those blocks waits.
  waits: Waits = Waits(),
  marks: List<Address>,
  detours: List<(Address, Edge)> = [],
  has_far_locals: Bool = false,
}
  // A large frame's slots can be found already, or will be by the entry that `finish` adds.
  claim every _, large in @bytecode.large_frames {
    bytecode.has_far_locals(@bytecode.far_locals, large)
      or (@has_far_locals
        and large.far_locals == @bytecode.far_locals.size
        and large.is_described_by(@holding.sets, @frame.slots))
  }

// One version of a block.
data Place { block: Size, is_in_place: Bool }

// The way from one block to another, with the work to do on the way. A jump that has any goes by a
// detour, which comes after the function's own ops.
data Edge { to: Place, captures: Bool, dropped: List<Size> }

pub fn lower(source: Source) -> Bytecode fails BuildError {
  claim if succeeds { result.has_all_far_locals() }

  var bytecode = Bytecode.new(source)
  rows = clauses.choose_rows(source.handlers)
  var simplifier = Simplifier(source.functions)
  for index, function in source.functions {
    bytecode = with_function(bytecode, rows, function, simplifier.simplified(index))
  }

  sizes.choose_classes(edit bytecode, source.handlers)
  for edit op in bytecode.ops {
    if edit op is :call(_, callee) {
      Routine { entry, extent, .. } = bytecode.routines[callee.entry]
      callee = Callee { entry, extent }
    }
  }

  bytecode.clauses = clauses.fill(source.handlers, rows, (row, effect, function) => {
    routine = bytecode.routines[function]
    start = if effect is some(asked) {
      shortcuts.start_of(bytecode.ops, routine, asked)
    } else {
      :captured
    }

    Clause { row, entry: routine.entry, extent: routine.extent, start }
  })

  shortcuts.specialize(edit bytecode, source.handlers, rows)
  bytecode
}

fn with_function(
  take bytecode: Bytecode,
  rows: [Row],
  function: Function,
  analyzed: Analyzed,
) -> Bytecode {
  proved require bytecode.has_all_far_locals()
  claim result.has_all_far_locals()

  Analyzed { code, flow } = analyzed
  size = flow.blocks.size
  entry = bytecode.ops.size
  var lowering = Lowering {
    rows,
    bytecode,
    code,
    flow,
    frame: Frame(code, Layout(code, flow)),
    holding: Holding(code, flow),
    in_place: if function.is_clause {
      answers.find_in_place(code, flow)
    } else {
      List.filled(size, false)
    },
    marks: List<Address>.filled(2 * size, 0),
  }

  lowering.emit_entry()
  lowering.emit_blocks()
  lowering.emit_detours()
  lowering.finish(function, entry)
}

fn Lowering.finish(take self, function: Function, entry: Size) -> Bytecode {
  claim result.has_all_far_locals()

  var bytecode = take @bytecode
  for edit op in bytecode.ops[entry..] { op.resolve(@marks) }
  @waits.add_to(edit bytecode.detached_links)
  bytecode.names.push(function.name)
  bytecode.routines.push(Routine {
    entry: u32(entry),
    extent: u32(
      if function.is_clause { max(@frame.extent, argument_slot + 1) } else { @frame.extent }
    ),
    parameter_count: u32(function.parameter_count),
    is_clause: function.is_clause,
    starts_in_place: @in_place[0],
  })

  if @has_far_locals {
    bytecode.far_locals.push(FarLocals { sets: take @holding.sets, slots: @frame.slots })
  }

  bytecode
}

fn Lowering.emit_entry(edit self) {
  @frame.emit_entry(edit @bytecode.ops, @code.parameter_count)
  for parameter in 0..@code.parameter_count {
    if not @flow.is_live(0, parameter) { @release(parameter) }
  }
}

fn Lowering.emit_blocks(edit self) {
  // The version that a clause starts in has to follow its entry.
  if @in_place[0] {
    for block in 0..@in_place.size {
      if @in_place[block] { @emit_block(Place { block, is_in_place: true }) }
    }
  }

  // A clause that waits may be detached, even if it always answers.
  if @in_place.all(is_in_place => is_in_place) and not @waits.has_any_in_place() { return }
  for block in 0..@in_place.size { @emit_block(Place { block, is_in_place: false }) }
}

fn Lowering.emit_block(edit self, place: Place) {
  @marks[@mark_of(place)] = @next_address()
  @holding.enter(place.block)
  block = @flow.blocks[place.block]
  for at in block.start..block.end {
    (instruction, usage) = (@code.instructions[at], @flow.usage[at])
    @note_origin(instruction)
    if instruction.action.takes_inputs() { @retain_inputs(at) }
    may_fill = @holding.may_fill(instruction)
    @holding.step(instruction, usage)
    if instruction.action is (:call(_) | :handle(_, _) | :resume)
        and @flow.is_tail(@code, place.block, at) {
      return @emit_tail(place, at)
    }

    if place.is_in_place and @emit_forward(place.block, at) { return }
    if instruction.action is (:call(_) | :handle(_, _) | :perform(_) | :resume) {
      link = @emit_waiting(place, at)
      if @in_place[place.block] { @waits.record(at, link) }
      continue
    }

    @emit_instruction(place, instruction)
    for position, output in instruction.outputs {
      local = output else break
      if may_fill and not usage.is_read_later[position] { @release(local) }
    }
  }

  edge = @edge(place, block.next else return, false)
  @emit_work(edge)
  if edge.captures { @emit(:jump(@mark_of(edge.to))) }
}

inline fn Lowering.note_origin(edit self, instruction: Instruction) {
  if not instruction.action.may_fault() { return }
  function = u32(instruction.origin else @bytecode.routines.size)
  if @bytecode.origins.last()?.function != function {
    @bytecode.origins.push(Origin { start: @next_address(), function })
  }
}

fn Lowering.emit_detours(edit self) {
  for (mark, edge) in @detours.take() {
    @marks[mark] = @next_address()
    @emit_work(edge)
    @emit(:jump(@mark_of(edge.to)))
  }
}

// Returns an edge from the block that has just been compiled.
fn Lowering.edge(edit self, from: Place, block: Size, is_taken: Bool) -> Edge {
  to = Place { block, is_in_place: from.is_in_place and @in_place[block] }
  dropped = @holding.dropped(@code, @flow, from.block, block, is_taken)
  Edge { to, captures: to.is_in_place != from.is_in_place, dropped }
}

fn Lowering.emit_work(edit self, edge: Edge) {
  if edge.captures { @emit(:capture(@frame_size(), u32(@bytecode.routines.size))) }
  for local in edge.dropped { @release(local) }
}

// A local gives its value away on its last use, and has to share it on any other.
fn Lowering.retain_inputs(edit self, at: Size) {
  for position, input in @code.instructions[at].inputs {
    :local(local) = input else continue
    if @holding.has(local) and not @flow.usage[at].is_last_read[position] {
      @emit(:retain(@in_slot(input, 0)))
    }
  }
}

fn Lowering.release(edit self, local: Size) { @emit(:release(@in_slot(:local(local), 0))) }

fn Lowering.emit_instruction(edit self, place: Place, instruction: Instruction) {
  inputs = instruction.inputs
  match instruction.action {
    :set => return @frame.put(edit @bytecode.ops, @frame.slot(instruction.output()), inputs[0])
    :compute(arithmetic) =>
      @emit_arithmetic(arithmetic, @result(instruction, 0), inputs[0], inputs[1])
    :pair => @emit(:pair(@result(instruction, 0), @operand(inputs[0], 0), @operand(inputs[1], 1)))
    :split =>
      @emit(:split(@result(instruction, 0), @result(instruction, 1), @in_slot(inputs[0], 0)))
    :jump(_) => @emit(:jump(@mark_for(place)))
    :jump_if(tested, _) => @emit_test(tested, inputs, @mark_for(place))
    :pass(position) => @frame.put(edit @bytecode.ops, @frame.size + 1 + position, inputs[0])
    :return_with if inputs[0] is :number(number) => @emit(:return_number(word.of_number(number)))
    :return_with => @emit(:return_with(@in_slot(inputs[0], 0)))
    else => {}
  }

  for spare, output in instruction.outputs {
    @frame.store(edit @bytecode.ops, output else break, spare)
  }
}

// Emits a call, a handle, a request or a resumption, and returns the link that the frame waits by.
fn Lowering.emit_waiting(edit self, place: Place, at: Size) -> Link {
  instruction = @code.instructions[at]
  (site, large_frame) = @site(place, at)
  op: Op = match instruction.action {
    :call(callee) => :call(site, Callee { entry: u32(callee) })
    :handle(handler, body) =>
      :handle(@wait_operand(instruction, 0), site, @rows[handler], u32(body))
    :perform(effect) => :perform(CompiledRequest {
      argument: @wait_operand(instruction, 0),
      site,
      effect: u32(effect),
    })
    else => {
      continuation = @frame.wait_slot(edit @bytecode.ops, instruction.inputs[0], 0)
      (value, state) = (@wait_operand(instruction, 1), @wait_operand(instruction, 2))
      :resume(Resumption { continuation, value, state }, site)
    }
  }

  if @frame.is_wide { @emit(:slide(@frame.slide())) }
  @emit(op)
  link = Link.new(site, @next_address(), Link(0))
  if large_frame is some(frame) {
    @bytecode.large_frames[@next_address()] = frame
    if frame.held != sets.empty { @has_far_locals = true }
  }

  if @frame.is_wide {
    @emit(:slide(-@frame.slide()))
    frames.move(edit @bytecode.ops, @frame.slot(instruction.output()), @frame.slide())
  }

  link
}

// Emits the end of a clause that passes a request outward, if that's what the instruction does.
fn Lowering.emit_forward(edit self, block: Size, at: Size) -> Bool {
  instruction = @code.instructions[at]
  :perform(effect) = instruction.action else return false
  if @bytecode.effects[effect].argument_count > 1 { return false }
  state = answers.forwarded_state(@code, @flow, block, at) else return false
  @emit(:forward(@operand(instruction.inputs[0], 0), @operand(state, 1), u32(effect)))
  true
}

// Emits a call, a handle or a resumption whose result is the function's.
fn Lowering.emit_tail(edit self, place: Place, at: Size) {
  inputs = @code.instructions[at].inputs
  @emit(match @code.instructions[at].action {
    :call(callee) => :tail_call(@frame_size(), u32(callee))
    :handle(handler, body) =>
      :tail_handle(@operand(inputs[0], 0), @frame_size(), @rows[handler], u32(body))
    _ if place.is_in_place and answers.is_answer(@code, @flow, place.block, at) =>
      :answer(@operand(inputs[1], 0), @operand(inputs[2], 1))
    else => :tail_resume(Resumption {
      continuation: @in_slot(inputs[0], 0),
      value: @operand(inputs[1], 1),
      state: @operand(inputs[2], 2),
    })
  })
}

fn Lowering.emit_test(edit self, tested: Test, inputs: [Input], mark: Address) {
  match tested {
    :compare(comparison) if inputs[0] is :number(_) => {
      @emit_comparison(comparison.mirrored(), inputs[1], inputs[0], mark)
    }
    :compare(comparison) => @emit_comparison(comparison, inputs[0], inputs[1], mark)
    :is_a(kind) => @emit(:jump_if_kind(kind, @in_slot(inputs[0], 0), mark))
    :is_not_a(kind) => @emit(:jump_unless_kind(kind, @in_slot(inputs[0], 0), mark))
  }
}

fn Lowering.emit_arithmetic(edit self, arithmetic: Arithmetic, to: Slot, a: Input, b: Input) {
  left = @in_slot(a, 0)
  if b is :number(n) and choosing.compute_with_number(arithmetic, to, left, n) is some(op) {
    return @emit(op)
  }

  @emit(choosing.compute(arithmetic, to, left, @in_slot(b, 1)))
}

fn Lowering.emit_comparison(edit self, comparison: Comparison, a: Input, b: Input, mark: Address) {
  left = @in_slot(a, 0)
  if b is :number(n) and choosing.compare_with_number(comparison, left, n, mark) is some(op) {
    return @emit(op)
  }

  @emit(choosing.compare(comparison, left, @in_slot(b, 1), mark))
}

// Describes the frame as it waits for an instruction, which `holding` has moved past.
fn Lowering.site(edit self, place: Place, at: Size) -> (Site, LargeFrame?) {
  // The slot of each local that may hold a pair or a continuation is listed, so that a copy becomes
  // its holder too.
  claim every local: Size {
    not (old @holding.sets).includes(old @holding.locals, local)
      or local == @code.instructions[at].output()
      or (place.is_in_place and local == answers.continuation)
      or result.0.holds_slot(@frame.slot(local))
      or (result.0.is_large()
        and result.1 is some(large)
        and large.original.sets.includes(large.held, local)
        and large.original.slots == @frame.slots)
  }

  claim if result.1 is some(large) {
    large.far_locals == @bytecode.far_locals.size
      and large.is_described_by(@holding.sets, @frame.slots)
  }

  output = @code.instructions[at].output()
  result_slot = if @frame.is_wide { 0 } else { @frame.slot(output) }
  var site = Site.new(u8(@frame.size - @frame.slide()), u8(result_slot))
  var held = @holding.sets.without(@holding.locals, output)
  if not @flow.usage[at].is_read_later[0] { site = site.discarding() }
  if place.is_in_place {
    site = site.in_place()
    held = @holding.sets.without(held, answers.continuation)
  }

  // The link takes locals from the set, until one doesn't fit.
  spec first_sets = @holding.sets
  spec all_held = held
  while not @frame.is_wide {
    // The sets that earlier frames name keep their members.
    invariant @holding.sets.keeps_all(old @holding.sets)

    invariant every each: Size {
      not first_sets.includes(all_held, each)
        or site.holds_slot(@frame.slot(each))
        or @holding.sets.includes(held, each)
    }

    local = @holding.sets.any_member(held) else return (site, none)
    slot = @frame.slot(local)
    if slot > last_held_slot { break }
    site = site.holding(slot)
    held = @holding.sets.without(held, local)
  }

  far_locals = u32(@bytecode.far_locals.size)
  spec original = FarLocals { sets: @holding.sets, slots: @frame.slots }
  (
    site.large(),
    LargeFrame { size: @frame_size(), held, far_locals, original: proof_only(original) },
  )
}

inline fn Lowering.in_slot(edit self, input: Input, spare: Size) -> Slot {
  @frame.near(edit @bytecode.ops, input, spare)
}

fn Lowering.operand(edit self, input: Input, spare: Size) -> SlotOrNumber {
  @frame.operand(edit @bytecode.ops, input, spare)
}

fn Lowering.wait_operand(edit self, instruction: Instruction, position: Size) -> SlotOrNumber {
  @frame.wait_operand(edit @bytecode.ops, instruction.inputs[position], position)
}

inline fn Lowering.result(self, instruction: Instruction, position: Size) -> Slot {
  @frame.destination(instruction.outputs[position] else panic("the action has a result"), position)
}

fn Lowering.frame_size(self) -> u32 { u32(@frame.size) }

// The mark for the jump that ends a block.
fn Lowering.mark_for(edit self, from: Place) -> Address {
  edge = @edge(from, @flow.blocks[from.block].target else panic("the block ends in a jump"), true)
  if not edge.captures and edge.dropped.is_empty() { return @mark_of(edge.to) }
  mark = u32(@marks.size)
  @marks.push(0)
  @detours.push((mark, edge))
  mark
}

fn Lowering.mark_of(self, place: Place) -> Address {
  u32(if place.is_in_place { @in_place.size + place.block } else { place.block })
}

fn Lowering.next_address(self) -> Address { u32(@bytecode.ops.size) }

fn Lowering.emit(edit self, op: Op) { @bytecode.ops.push(op) }
