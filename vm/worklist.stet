// The blocks that an analysis has yet to visit.
//
// It goes through them in rounds, always in the same order. So the changes from a row of loops are
// carried on together, and don't each cost a visit to every block that follows.

pub type Worklist {
  order: List<Size>,
  positions: List<Size>,
  is_pending: List<Bool>,

  // A turn counts positions from the start of the first round, in which every block has one.
  turn: Int = -1,
  later_turns: Heap<Int> = Heap(),
}

// `order` has each block once.
pub fn Worklist.new(take order: List<Size>) -> Worklist {
  var positions = List<Size>.filled(order.size, 0)
  for position, block in order { positions[block] = position }
  Worklist { is_pending: List.filled(order.size, true), positions, order }
}

pub inline fn Worklist.next(edit self) -> Size? {
  @turn = if @turn + 1 < @order.size { @turn + 1 } else { try @later_turns.pop(is_sooner) }
  block = @order[@turn % @order.size]
  @is_pending[block] = false
  block
}

pub inline fn Worklist.rounds_done(self) -> Int { @turn / @order.size }

pub inline fn Worklist.add(edit self, block: Size) {
  if replace(edit @is_pending[block], true) { return }
  wait = (@positions[block] - @turn - 1).floor_mod(@order.size)
  @later_turns.push(@turn + 1 + wait, is_sooner)
}

fn is_sooner(a: Int, b: Int) -> Bool { a < b }

test "a block that's added has its next turn, once" {
  var pending = Worklist([2, 0, 3, 1]), visited = List<Size>()
  while pending.next() is some(block) {
    visited.push(block)
    if visited.size == 3 {
      for again in [3, 0, 0, 1] { pending.add(again) }
    }

    if visited.size == 5 {
      for again in [2, 1] { pending.add(again) }
    }
  }

  expect visited == [2, 0, 3, 1, 0, 3, 1, 2]
}
