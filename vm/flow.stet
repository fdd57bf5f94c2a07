// Works out where control can go in a function, and which locals will still be read at each point.
//
// A local holds its value only for as long as it's live. After that its slot is never looked at, so
// the count of a value's holders is exactly the number of places that may still use it.

import ./groups { Groups, Member }
import ./source { Code }

// A run of instructions that's entered only at its start, and left only at its end. `next` and
// `target` are the blocks that it may fall into and jump to.
pub data Block { start: Size, end: Size, next: Size? = none, target: Size? = none }

// For each of an instruction's inputs, whether nothing reads that local's value again, and for each
// of its outputs, whether anything does.
pub data Usage { is_last_read: [Bool; 3] = [false; 3], is_read_later: [Bool; 2] = [false; 2] }

pub type Flow {
  pub readonly blocks: List<Block>,
  pub readonly predecessors: Groups,

  // For each block, the locals that some path from its start reads before it sets them, in order.
  pub readonly live: Groups,
  pub readonly usage: List<Usage>,
}

// No path through the code may reach its end.
pub fn Flow.new(code: Code) -> Flow {
  blocks = find_blocks(code)
  var edges = List<Member>()
  for index, block in blocks {
    block.each_successor(next => edges.push(Member { group: next, item: index }))
  }

  predecessors = Groups(blocks.size, edges)
  live = find_live(code, blocks, predecessors)
  usage = find_usage(code, blocks, live)
  Flow { blocks, predecessors, live, usage }
}

pub inline fn Block.each_successor(self, visit: fn(Size)) {
  if @next is some(next) { visit(next) }
  if @target is some(target) { visit(target) }
}

pub fn Flow.is_live(self, block: Size, local: Size) -> Bool {
  sorted = @live.get(block)
  sorted.get(sorted.partition_point(each => each < local)) == local
}

// Returns the block and the position of the next instruction that's neither a label nor a jump,
// unless there's an endless loop first. The one at `at` has to have just one way on.
pub fn Flow.after(self, code: Code, first_block: Size, at: Size) -> (Size, Size)? {
  var block = first_block, next = at

  // A longer path would be a loop.
  for _ in 0..code.instructions.size {
    next += 1
    if next == @blocks[block].end {
      block = try (@blocks[block].target else @blocks[block].next)
      next = @blocks[block].start
    }

    if code.instructions[next].action is not (:label(_) | :jump(_)) { return (block, next) }
  }

  none
}

// Whether all that's left after an instruction is to return its result.
pub fn Flow.is_tail(self, code: Code, block: Size, at: Size) -> Bool {
  var place = (block, at)
  for _ in 0..code.instructions.size {
    local = code.instructions[place.1].output()
    place = @after(code, place.0, place.1) else return false
    next = code.instructions[place.1]
    if not next.reads(local) { return false }
    if next.action is not :set { return next.action is :return_with }
  }

  false
}

fn find_blocks(code: Code) -> List<Block> {
  var blocks = List<Block>(), label_blocks = List<Size>.filled(code.label_count, 0), start: Size = 0
  for at, instruction in code.instructions {
    if instruction.action is :label(label) {
      if at > start {
        blocks.push(Block { start: replace(edit start, at), end: at })
      }

      label_blocks[label] = blocks.size
    } else if instruction.action is (:jump(_) | :jump_if(_, _) | :return_with) {
      blocks.push(Block { start: replace(edit start, at + 1), end: at + 1 })
    }
  }

  for index, edit block in blocks {
    last = code.instructions[block.end - 1].action
    if last.falls_through() { block.next = index + 1 }
    if last.target() is some(label) { block.target = label_blocks[label] }
  }

  blocks
}

// Walks back from each block that needs a local to the blocks that set it. Taking one local at a
// time keeps the work in proportion to the answer, however many short-lived locals there are.
fn find_live(code: Code, blocks: [Block], predecessors: Groups) -> Groups {
  // A local's group has 2b if block b reads it before it sets it, and 2b + 1 if b sets it.
  var mentions = List<Member>(), latest = List.filled(code.local_count, -1)
  var is_needed = List.filled(code.local_count, false)
  mentions.reserve(code.instructions.size)
  for index, block in blocks {
    for instruction in code.instructions[block.start..block.end] {
      instruction.each_read(local => if latest[local] < 2 * index {
        latest[local] = 2 * index
        is_needed[local] = true
        mentions.push(Member { group: local, item: 2 * index })
      })

      instruction.each_written(local => {
        latest[local] = 2 * index + 1
        mentions.push(Member { group: local, item: 2 * index + 1 })
      })
    }
  }

  mentions.retain(mention => is_needed[mention.group])
  by_local = Groups(code.local_count, mentions)
  var last_set = List.filled(blocks.size, -1), last_live = List.filled(blocks.size, -1)
  var live = List<Member>(), pending = List<Size>()
  for local in 0..code.local_count {
    for mention in by_local.get(local) {
      if mention % 2 == 1 { last_set[mention / 2] = local } else { pending.push(mention / 2) }
    }

    while pending.pop() is some(block) {
      if replace(edit last_live[block], local) == local { continue }
      live.push(Member { group: block, item: local })
      for previous in predecessors.get(block) {
        if last_set[previous] != local { pending.push(previous) }
      }
    }
  }

  Groups(blocks.size, live)
}

fn find_usage(code: Code, blocks: [Block], live: Groups) -> List<Usage> {
  // While a block is being walked, a local is live if it's marked with that block.
  var marks = List.filled(code.local_count, -1), all = List.filled(code.instructions.size, Usage {})
  for index, block in blocks {
    block.each_successor(next => {
      for local in live.get(next) { marks[local] = index }
    })

    for at in reverse block.start..block.end {
      edit usage = all[at]
      instruction = code.instructions[at]
      for position, output in instruction.outputs {
        local = output else break
        usage.is_read_later[position] = replace(edit marks[local], -1) == index
      }

      for position, input in reverse instruction.inputs {
        :local(local) = input else continue
        usage.is_last_read[position] = replace(edit marks[local], index) != index
      }
    }
  }

  all
}
