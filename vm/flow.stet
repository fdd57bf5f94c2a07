// Works out where control can go in a function, and which locals will still be read at each point.
//
// A local holds its value only for as long as it's live. After that its slot is never looked at, so
// the count of a value's holders is exactly the number of places that may still use it.

import ./groups { Groups, Member }
import ./sets { SetId, Sets, empty }
import ./source { Code }
import ./worklist { Worklist }

// A run of instructions that's entered only at its start, and left only at its end. `next` and
// `target` are the blocks that it may fall into and jump to.
pub data Block { start: Size, end: Size, next: Size? = none, target: Size? = none }

// For each of an instruction's inputs, whether nothing reads that local's value again, and for each
// of its outputs, whether anything does.
pub data Usage { is_last_read: [Bool; 3] = [false; 3], is_read_later: [Bool; 2] = [false; 2] }

pub type Flow {
  pub readonly blocks: List<Block>,
  pub readonly predecessors: Groups,

  // Each block comes after those that it leads to, unless that's by going round a loop.
  pub readonly postorder: List<Size>,

  // For each block, the locals that some path from its start reads before it sets them.
  pub readonly live: List<SetId>,
  pub readonly sets: Sets = Sets(),
  pub readonly usage: List<Usage> = [],
}

// All of the code has to be reachable, and no path through it may reach its end.
pub fn Flow.new(code: Code) -> Flow {
  blocks = find_blocks(code)
  var edges = List<Member>()
  for index, block in blocks {
    block.each_successor(next => edges.push(Member { group: next, item: index }))
  }

  predecessors = Groups(blocks.size, edges)
  postorder = find_postorder(blocks)
  var flow = Flow { live: List.filled(blocks.size, empty), blocks, predecessors, postorder }
  flow.find_live(code)
  flow.find_usage(code)
  flow
}

pub inline fn Block.each_successor(self, visit: fn(Size)) {
  if @next is some(next) { visit(next) }
  if @target is some(target) { visit(target) }
}

pub inline fn Flow.is_live(self, block: Size, local: Size) -> Bool {
  @sets.has(@live[block], local)
}

inline fn Flow.is_live_after(self, block: Block, local: Size) -> Bool {
  (block.next is some(next) and @is_live(next, local))
    or (block.target is some(target) and @is_live(target, local))
}

// Returns the block and the position of the next instruction that's neither a label nor a jump,
// unless there's an endless loop first. The one at `at` has to have just one way on.
pub fn Flow.after(self, code: Code, first_block: Size, at: Size) -> (Size, Size)? {
  var block = first_block, next = at

  // A longer path would be a loop.
  for _ in 0..code.instructions.size {
    next += 1
    if next == @blocks[block].end {
      block = try (@blocks[block].target else @blocks[block].next)
      next = @blocks[block].start
    }

    if code.instructions[next].action is not (:label(_) | :jump(_)) { return (block, next) }
  }

  none
}

// Whether all that's left after an instruction is to return its result.
pub fn Flow.is_tail(self, code: Code, block: Size, at: Size) -> Bool {
  var place = (block, at)
  for _ in 0..code.instructions.size {
    local = code.instructions[place.1].output()
    place = @after(code, place.0, place.1) else return false
    next = code.instructions[place.1]
    if not next.reads(local) { return false }
    if next.action is not :set { return next.action is :return_with }
  }

  false
}

fn find_blocks(code: Code) -> List<Block> {
  var blocks = List<Block>(), label_blocks = List<Size>.filled(code.label_count, 0), start: Size = 0
  for at, instruction in code.instructions {
    if instruction.action is :label(label) {
      if at > start {
        blocks.push(Block { start: replace(edit start, at), end: at })
      }

      label_blocks[label] = blocks.size
    } else if instruction.action is (:jump(_) | :jump_if(_, _) | :return_with) {
      blocks.push(Block { start: replace(edit start, at + 1), end: at + 1 })
    }
  }

  for index, edit block in blocks {
    last = code.instructions[block.end - 1].action
    if last.falls_through() { block.next = index + 1 }
    if last.target() is some(label) { block.target = label_blocks[label] }
  }

  blocks
}

fn find_postorder(blocks: [Block]) -> List<Size> {
  var order = List<Size>(), path: List<Size> = [0], is_seen = List.filled(blocks.size, false)
  order.reserve(blocks.size)
  path.reserve(blocks.size)
  while path.last() is some(index) {
    is_seen[index] = true
    if blocks[index].target is some(target) and not is_seen[target] {
      path.push(target)
    } else if blocks[index].next is some(next) and not is_seen[next] {
      path.push(next)
    } else {
      order.push(index)
      _ = path.pop()
    }
  }

  order
}

fn Flow.find_live(edit self, code: Code) {
  mentions = find_first_mentions(code, @blocks)
  var pending = Worklist(copy @postorder)
  while pending.next() is some(index) {
    var live = empty
    block = @blocks[index]
    block.each_successor(next => { live = @sets.union(live, @live[next]) })
    for mention in mentions.get(index) {
      local = mention / 2
      live = if mention % 2 == 0 { @sets.adding(live, local) } else { @sets.without(live, local) }
    }

    live = @sets.union(@live[index], live)
    if replace(edit @live[index], live) == live { continue }
    for previous in @predecessors.get(index) { pending.add(previous) }
  }
}

// A block's group has 2n if it reads local n before it sets it, and 2n + 1 if it sets it first.
// Most locals never outlive a block, and those are left out.
fn find_first_mentions(code: Code, blocks: [Block]) -> Groups {
  var mentions = List<Member>(), latest = List.filled(code.local_count, -1)
  var is_needed = List.filled(code.local_count, false)
  mentions.reserve(code.instructions.size)
  for index, block in blocks {
    for instruction in code.instructions[block.start..block.end] {
      instruction.each_read(local => if replace(edit latest[local], index) != index {
        is_needed[local] = true
        mentions.push(Member { group: index, item: 2 * local })
      })

      instruction.each_written(local => if replace(edit latest[local], index) != index {
        mentions.push(Member { group: index, item: 2 * local + 1 })
      })
    }
  }

  mentions.retain(mention => is_needed[mention.item / 2])
  Groups(blocks.size, mentions)
}

fn Flow.find_usage(edit self, code: Code) {
  // While block b is walked backward, a local is marked 2b if it's read further on in the block,
  // and 2b + 1 if it's set first.
  var marks = List.filled(code.local_count, -1), all = List.filled(code.instructions.size, Usage {})
  for index, block in @blocks {
    for at in reverse block.start..block.end {
      edit usage = all[at]
      instruction = code.instructions[at]
      for position, output in instruction.outputs {
        local = output else break
        mark = replace(edit marks[local], 2 * index + 1)
        usage.is_read_later[position] = @is_read_later(index, local, mark)
      }

      for position, input in reverse instruction.inputs {
        :local(local) = input else continue
        mark = replace(edit marks[local], 2 * index)
        usage.is_last_read[position] = not @is_read_later(index, local, mark)
      }
    }
  }

  @usage = all
}

inline fn Flow.is_read_later(self, block: Size, local: Size, mark: Int) -> Bool {
  if mark < 2 * block { @is_live_after(@blocks[block], local) } else { mark == 2 * block }
}
