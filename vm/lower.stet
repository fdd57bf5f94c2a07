// Compiles a program's instructions to ops.

import ./answers
import ./bytecode { Address, Bytecode, Caller, Op, Routine, Site, Slot, Small }
import ./flow { Flow }
import ./slots { Layout }
import ./source {
  Arithmetic, BuildError, Comparison, Function, Input, Instruction, Source, Test, clause_parameters,
}
import ./word

// The state of compiling one function. Until it ends, a jump's target is an index into `marks`,
// which has the address of each instruction, then of each one's in-place version, and then of each
// detour.
type Lowering {
  functions: [Function],
  bytecode: Bytecode,
  flow: Flow,
  layout: Layout,

  // The instructions that get a second version, which runs in place (see answers.stet).
  in_place: List<Bool>,
  marks: List<Address>,
  extent: Size,
  detours: List<Detour> = [],
}

// One version of an instruction.
data Place { at: Size, is_in_place: Bool }

// A jump that has work to do on the way goes to ops after the function's own, which do that work.
data Detour { mark: Address, from: Place, to: Size }

pub fn lower(source: Source) -> Bytecode fails BuildError {
  var bytecode = Bytecode.new(source)
  for function in source.functions { bytecode = with_function(bytecode, source, function) }
  bytecode
}

fn with_function(take bytecode: Bytecode, source: Source, function: Function) -> Bytecode {
  flow = Flow(function)
  layout = Layout(function, flow)
  size = flow.instructions.size
  in_place = if function.is_clause { answers.find_in_place(flow) } else { List.filled(size, false) }
  entry = bytecode.ops.size
  marks = List<Address>.filled(2 * size, 0)

  // A frame that waits needs one more slot, for its site.
  extent = layout.frame_size + 1
  var lowering = Lowering {
    functions: source.functions,
    bytecode,
    flow,
    layout,
    in_place,
    marks,
    extent,
  }

  lowering.emit_entry(function.parameter_count)
  lowering.emit_instructions()
  lowering.emit_detours()
  lowering.finish(function, entry)
}

fn Lowering.finish(take self, function: Function, entry: Size) -> Bytecode {
  var bytecode = take @bytecode
  for edit op in bytecode.ops[entry..] { op.resolve(@marks) }
  bytecode.names.push(function.name)
  bytecode.routines.push(Routine {
    entry: u32(entry),
    extent: u32(@extent),
    parameter_count: u32(function.parameter_count),
    is_clause: function.is_clause,
    starts_in_place: @in_place[0],
  })

  bytecode
}

fn Lowering.emit_entry(edit self, parameter_count: Size) {
  for parameter in 0..parameter_count {
    if not @flow.is_live(0, parameter) { @emit(:release(@slot(parameter))) }
  }
}

fn Lowering.emit_instructions(edit self) {
  if @in_place[0] {
    for at in 0..@in_place.size {
      if @in_place[at] { @emit_version(Place { at, is_in_place: true }) }
    }
  }

  for at in 0..@in_place.size { @emit_version(Place { at, is_in_place: false }) }
}

fn Lowering.emit_version(edit self, place: Place) {
  @marks[@mark_of(place)] = @next_address()
  action = @flow.instructions[place.at].action
  if action.takes_inputs() { @retain_inputs(place.at) }
  if place.is_in_place and answers.is_answer(@flow, place.at) {
    inputs = copy @flow.instructions[place.at].inputs
    return @emit(:answer(@in_slot(inputs[1], 0), @in_slot(inputs[2], 1)))
  }

  @emit_instruction(place)
  if action.falls_through() {
    next = @emit_edge(place, place.at + 1)
    if next.is_in_place != place.is_in_place { @emit(:jump(@mark_of(next))) }
  }
}

fn Lowering.emit_detours(edit self) {
  for detour in @detours.take() {
    @marks[detour.mark] = @next_address()
    next = @emit_edge(detour.from, detour.to)
    @emit(:jump(@mark_of(next)))
  }
}

// Emits what has to happen between an instruction and one that follows it, and returns which
// version of that one comes next.
fn Lowering.emit_edge(edit self, from: Place, to: Size) -> Place {
  next = @following(from, to)
  if next.is_in_place != from.is_in_place {
    @emit(:capture(@frame_size(), u32(@bytecode.routines.size)))
  }

  for local in @flow.dropped(from.at, to) { @emit(:release(@slot(local))) }
  next
}

fn Lowering.following(self, from: Place, to: Size) -> Place {
  Place { at: to, is_in_place: from.is_in_place and @in_place[to] }
}

// A local gives its value away on its last use, and has to share it on any other.
fn Lowering.retain_inputs(edit self, at: Size) {
  inputs = @flow.instructions[at].inputs
  for position, input in inputs {
    :local(local) = input else continue
    if not @flow.is_holding(at, local) { continue }
    if @flow.outlives(at, local) or inputs[..position].has(input) { @emit(:retain(@slot(local))) }
  }
}

fn Lowering.emit_instruction(edit self, place: Place) {
  at = place.at
  Instruction { action, inputs, outputs } = copy @flow.instructions[at]
  results = outputs.filter_map(local => local).map(local => @slot(local))
  match action {
    :set => @put(results[0], inputs[0])
    :compute(arithmetic) => @emit_arithmetic(arithmetic, results[0], inputs[0], inputs[1])
    :pair => @emit(:pair(results[0], @in_slot(inputs[0], 0), @in_slot(inputs[1], 1)))
    :split => @emit(:split(results[0], results[1], @in_slot(inputs[0], 0)))
    :label(_) => {}
    :jump(label) => @emit(:jump(@mark_for(place, label)))
    :jump_if(tested, label) => @emit_test(tested, inputs, @mark_for(place, label))
    :pass(position) => @put(@argument_slot(position), inputs[0])
    :call(callee) => {
      if @flow.is_tail(at) { return @emit(:tail_call(@frame_size(), u32(callee))) }
      @emit(:call(@add_site(place), u32(callee)))
    }
    :handle(handler, body) => {
      @pass([inputs[0]], @functions[body].parameter_count)
      if @flow.is_tail(at) {
        return @emit(:tail_handle(@frame_size(), u32(handler), u32(body)))
      }

      @emit(:handle(@add_site(place).site, u32(handler), u32(body)))
    }
    :perform(effect) => {
      @pass(inputs[..Int(inputs[0] is not :unused)], clause_parameters)
      @emit(:perform(@add_site(place), u32(effect)))
    }
    :resume if @flow.is_tail(at) => {
      @emit(:tail_resume(@in_slot(inputs[0], 0), @in_slot(inputs[1], 1), @in_slot(inputs[2], 2)))
    }
    :resume => {
      @pass([inputs[2]])
      (continuation, value) = (@in_slot(inputs[0], 1), @in_slot(inputs[1], 2))
      @emit(:resume(@add_site(place).site, continuation, value))
    }
    :return_with => @emit(:return_with(@in_slot(inputs[0], 0)))
  }
}

fn Lowering.emit_test(edit self, tested: Test, inputs: [Input], mark: Address) {
  match tested {
    :compare(comparison) if inputs[0] is :number(_) => {
      @emit_comparison(comparison.mirrored(), inputs[1], inputs[0], mark)
    }
    :compare(comparison) => @emit_comparison(comparison, inputs[0], inputs[1], mark)
    :is_a(kind) => @emit(:jump_if_kind(kind, @in_slot(inputs[0], 0), mark))
    :is_not_a(kind) => @emit(:jump_unless_kind(kind, @in_slot(inputs[0], 0), mark))
  }
}

fn Lowering.emit_arithmetic(edit self, arithmetic: Arithmetic, to: Slot, a: Input, b: Input) {
  left = @in_slot(a, 0)
  if arithmetic == :add and small(b) is some(n) { return @emit(:add_small(to, left, n)) }
  if arithmetic == :subtract and small(b) is some(n) { return @emit(:add_small(to, left, -n)) }

  right = @in_slot(b, 1)
  @emit(match arithmetic {
    :add => :add(to, left, right)
    :subtract => :subtract(to, left, right)
    :multiply => :multiply(to, left, right)
    :divide => :divide(to, left, right)
    :remainder => :remainder(to, left, right)
  })
}

fn Lowering.emit_comparison(edit self, comparison: Comparison, a: Input, b: Input, mark: Address) {
  left = @in_slot(a, 0)
  if small(b) is some(n) {
    // Numbers are even words, so n + 1 lies between n and the next number.
    return @emit(match comparison {
      :less => :jump_if_below(left, n, mark)
      :at_most => :jump_if_below(left, n + 1, mark)
      :greater => :jump_if_above(left, n, mark)
      :at_least => :jump_if_above(left, n - 1, mark)
      :equal => :jump_if_is(left, n, mark)
      :not_equal => :jump_if_is_not(left, n, mark)
    })
  }

  right = @in_slot(b, 1)
  @emit(match comparison {
    :less => :jump_if_less(left, right, mark)
    :at_most => :jump_if_at_most(left, right, mark)
    :greater => :jump_if_less(right, left, mark)
    :at_least => :jump_if_at_most(right, left, mark)
    :equal => :jump_if_equal(left, right, mark)
    :not_equal => :jump_if_not_equal(left, right, mark)
  })
}

// Returns a number's word if it fits in an op, even when it's negated or changed by 1.
fn small(input: Input) -> Small? {
  :number(number) = input else return none
  if -(1 << 30) < number < 1 << 30 { i32(word.of_number(number)) } else { none }
}

// The machine fills in the parameters before `first`, so they need room even with no arguments.
fn Lowering.pass(edit self, arguments: [Input], first: Size = 0) {
  @extent = max(@extent, @layout.argument_slot(first))
  for position, argument in arguments { @put(@argument_slot(first + position), argument) }
}

fn Lowering.put(edit self, to: Slot, input: Input) {
  match input {
    :number(number) => @emit(:load(to, word.of_number(number)))
    :unused => {}
    :local(local) => if @slot(local) != to { @emit(:move(to, @slot(local))) }
  }
}

// Returns a slot that has the input. A number is loaded into the slot of the argument `spare`.
fn Lowering.in_slot(edit self, input: Input, spare: Size) -> Slot {
  if input is :local(local) { return @slot(local) }
  slot = @argument_slot(spare)
  @put(slot, input)
  slot
}

fn Lowering.argument_slot(edit self, position: Size) -> Slot {
  slot = @layout.argument_slot(position)
  @extent = max(@extent, slot + 1)
  u32(slot)
}

// Adds the site where an instruction waits, for the op that's emitted next.
fn Lowering.add_site(edit self, place: Place) -> Caller {
  Place { at, is_in_place } = place
  output = @flow.instructions[at].output()
  held = @flow.holding[at + 1]
    .filter(local => local != output and not (is_in_place and local == answers.continuation))
    .map(local => @slot(local))

  frame_size = @frame_size()
  @bytecode.sites.push(Site {
    next: @next_address() + 1,
    frame_size,
    result: @slot(output),
    held,
    is_in_place,
  })

  Caller { site: u32(@bytecode.sites.size - 1), frame_size }
}

fn Lowering.frame_size(self) -> u32 { u32(@layout.frame_size) }

fn Lowering.slot(self, local: Size) -> Slot { u32(@layout.slots[local]) }

// The mark that takes the instruction at `from` to a label.
fn Lowering.mark_for(edit self, from: Place, label: Size) -> Address {
  to = @flow.position_of(label)
  next = @following(from, to)
  if next.is_in_place == from.is_in_place and @flow.dropped(from.at, to).is_empty() {
    return @mark_of(next)
  }

  mark = u32(@marks.size)
  @marks.push(0)
  @detours.push(Detour { mark, from, to })
  mark
}

fn Lowering.mark_of(self, place: Place) -> Address {
  u32(if place.is_in_place { @in_place.size + place.at } else { place.at })
}

fn Lowering.next_address(self) -> Address { u32(@bytecode.ops.size) }

fn Lowering.emit(edit self, op: Op) { @bytecode.ops.push(op) }
