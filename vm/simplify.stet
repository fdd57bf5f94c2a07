// Checks a function's code, and rewrites it to do the same with fewer instructions.

import ./copies
import ./flow { Flow }
import ./inlining { Calls }
import ./jumps
import ./packing { Packed }
import ./source { BuildError, Code, Function }

pub data Analyzed { code: Code, flow: Flow }

// Each pass can make work for the others, but a few rounds get nearly all that there is.
const most_rounds = 4

// The most instructions that a function can be written with, and still be inlined.
const largest_inlined = 32

// A function that's small enough to inline is simplified when it's first called, and kept packed.
type Callee = unseen | kept | inlined(packed: Packed, is_recursive: Bool)

pub type Simplifier { functions: [Function], callees: List<Callee> }

pub fn Simplifier.new(functions: [Function]) -> Simplifier {
  Simplifier { functions, callees: List.filled(functions.size, Callee.unseen) }
}

pub fn Simplifier.simplified(edit self, index: Size) -> Analyzed fails BuildError {
  var analyzed = with_loops(@functions[index], index)
  is_clause = @functions[index].is_clause
  is_hot = is_clause or analyzed.has_loop() or analyzed.code.calls(index)
  others: Calls = if is_hot { :in_hot_code } else { :in_cold_code }
  has_helpers = is_clause and @inline_calls(edit analyzed.code, index, :to_helpers)
  has_others = @inline_calls(edit analyzed.code, index, others)
  if has_helpers or has_others { analyzed.refresh() }
  analyzed.shorten(is_clause)
  analyzed
}

fn Simplifier.inline_calls(edit self, edit code: Code, caller: Size, wanted: Calls) -> Bool {
  inlining.inline_calls(edit code, wanted, callee => @code_to_inline(callee, caller))
}

// A recursive function is only inlined in itself.
fn Simplifier.code_to_inline(edit self, callee: Size, caller: Size) -> Code? {
  if @callees[callee] is :unseen { @callees[callee] = prepare(@functions[callee], callee) }
  :inlined(packed, is_recursive) = @callees[callee] else return none
  if is_recursive and callee != caller { none } else { packed.unpack() }
}

fn prepare(function: Function, index: Size) -> Callee {
  packed = function.packed else return :kept
  if packed.instruction_count() > largest_inlined { return :kept }

  // One that's malformed is refused when its own turn comes.
  var analyzed = with_loops(function, index) catch _ { return :kept }
  analyzed.shorten(false)
  :inlined(packing.pack(analyzed.code), analyzed.code.calls(index))
}

fn with_loops(function: Function, index: Size) -> Analyzed fails BuildError {
  var analyzed = checked(function)
  if inlining.make_loops(edit analyzed.code, analyzed.flow, index) { analyzed.refresh() }
  analyzed
}

fn Analyzed.has_loop(self) -> Bool {
  @flow.blocks.size.any_below(
    index => @flow.blocks[index].target is some(target) and target <= index
  )
}

fn Analyzed.shorten(edit self, is_clause: Bool) {
  for _ in 0..most_rounds {
    @straighten()
    if not copies.drop_copies(edit @code, @flow, is_clause) { break }
    @flow = Flow(@code)
  }
}

// Call this after rewriting the code.
fn Analyzed.refresh(edit self) {
  _ = drop_unreachable(edit @code)
  drop_needless_sets(edit @code)
  @flow = Flow(@code)
}

fn Analyzed.straighten(edit self) {
  if not @code.instructions.any(each => each.action is :jump(_)) { return }
  jumps.thread(edit @code)
  _ = drop_unreachable(edit @code)
  jumps.tidy(edit @code)
  @refresh()
}

// Returns the code that can be reached, unless the function is malformed.
pub fn checked(function: Function) -> Analyzed fails BuildError {
  packed = function.packed else fail function.error(:never_defined)
  var code = packed.unpack()
  if not drop_unreachable(edit code) { fail function.error(:missing_return) }
  drop_needless_sets(edit code)
  flow = Flow(code)
  if flow.sets.members(flow.live[0]).any(local => local >= code.parameter_count) {
    fail function.error(:unset_local)
  }

  Analyzed { code, flow }
}

// Returns false if some path reaches the end of the code.
fn drop_unreachable(edit code: Code) -> Bool {
  positions = code.label_positions()
  var is_reached = List.filled(code.instructions.size, false), pending: List<Size> = [0]
  while pending.pop() is some(start) {
    for at in start..=is_reached.size {
      if at == is_reached.size { return false }
      if replace(edit is_reached[at], true) { break }
      action = code.instructions[at].action
      if action.target() is some(label) { pending.push(positions[label]) }
      if not action.falls_through() { break }
    }
  }

  code.keep_where(at => is_reached[at])
  true
}

// Turns `t = a + b; x = t` into `x = a + b`, where nothing else mentions t.
fn drop_needless_sets(edit code: Code) {
  var mentions = List.filled(code.local_count, 0)
  for instruction in code.instructions {
    instruction.each_read(local => { mentions[local] += 1 })
    instruction.each_written(local => { mentions[local] += 1 })
  }

  var is_needed = List.filled(code.instructions.size, true)
  for at in reverse 1..code.instructions.size {
    instruction = code.instructions[at]
    if instruction.action is :set
        and instruction.inputs[0] is :local(temporary)
        and mentions[temporary] == 2
        and code.instructions[at - 1].outputs == [some(temporary), none] {
      code.instructions[at - 1].outputs = instruction.outputs
      is_needed[at] = false
    }
  }

  code.keep_where(at => is_needed[at])
}
