// Chooses how large a segment is.
//
// A handler's body starts on a segment that's only as large as it's likely to need, since there may
// be very many of them. A stack that outgrows that doubles, so a deep one has few links.

import ./bytecode { Bytecode }
import ./source { Handler }

// The first classes go up two words at a time, and the rest double. `roomy` is like any other,
// except that a few stacks may borrow one in place of a smaller one (see stack.stet).
pub const class_count = 64
const fine_classes = 32
pub const roomy: SizeClass = 33

// A stack's segments stop doubling at this many words.
const usual_largest = 4096

// The most words that a body starts with for its callees.
const most_spare = 32

pub type SizeClass = u8 where it < class_count

const sizes = all_sizes()

fn all_sizes() -> [Int; class_count] {
  var words = [0; class_count]
  for class in 0..fine_classes { words[class] = 2 * (class + 1) }
  for class in fine_classes..class_count { words[class] = 128 << (class - fine_classes) }
  words
}

pub inline fn size_of(class: SizeClass) -> Int {
  claim result >= 2

  sizes[class]
}

// The smallest class that has room for a frame.
pub fn class_for(extent: Int) -> SizeClass {
  require 1 <= extent <= 1 << 33
  claim extent <= size_of(result)

  u8(
    if extent <= 2 * fine_classes {
      (extent - 1) / 2
    } else {
      fine_classes + ((extent - 1) / 128).bit_width()
    }
  )
}

// The class that's twice as large, up to a limit.
pub fn doubled(class: SizeClass) -> SizeClass { class_for(min(2 * size_of(class), usual_largest)) }

// Gives each routine the class of segment to start on. That has room for the frames that go on top
// of its own, if those call nothing themselves, and otherwise has `most_spare` words for them.
pub fn choose_classes(edit bytecode: Bytecode, handlers: [Handler]) {
  rooms = List.filled_by(bytecode.routines.size, index => {
    is_leaf = bytecode.ops_of(index).all(op => op.visitor() is none)
    if is_leaf { min(Int(bytecode.routines[index].extent), most_spare) } else { most_spare }
  })

  var clause_rooms = List.filled(bytecode.effects.size, 0)
  for handler in handlers {
    for effect, index in handler.clauses {
      if bytecode.routines[index].starts_in_place {
        clause_rooms[effect] = max(clause_rooms[effect], rooms[index])
      }
    }
  }

  for index in 0..bytecode.routines.size {
    var spare = 0
    for op in bytecode.ops_of(index) {
      spare = max(spare, match op.visitor() else continue {
        :callee(callee) => rooms[callee]
        :clause_for(effect) => clause_rooms[effect]
        :any_clause => most_spare
      })
    }

    edit routine = bytecode.routines[index]
    routine.class = class_for(routine.extent + spare)
  }
}
