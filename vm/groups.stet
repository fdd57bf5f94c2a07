// Many short lists of numbers, kept in one.

pub type Groups { starts: List<Size>, items: List<Size> }

pub data Member { group: Size, item: Size }

// Each group's items keep the order that they have in `members`.
pub fn Groups.new(count: Size, members: [Member]) -> Groups {
  var starts = List<Size>.filled(count + 1, 0), items = List<Size>.filled(members.size, 0)
  for member in members { starts[member.group] += 1 }
  for group in 0..count { starts[group + 1] += starts[group] }
  for member in reverse members {
    starts[member.group] -= 1
    items[starts[member.group]] = member.item
  }

  Groups { starts, items }
}

pub inline fn Groups.get(self, group: Size) -> [Size] { @items[@starts[group]..@starts[group + 1]] }

// How many items come before a group. The group may be one past the last.
pub inline fn Groups.offset(self, group: Size) -> Size { @starts[group] }

test "each group has its own members, in order" (pairs: List<(u8, u8)>) {
  members = pairs.map(((group, item)) => Member { group: group % 4, item })
  groups = Groups(4, members)
  for group in 0..4 {
    expect groups.get(group) == members.filter(each => each.group == group).map(each => each.item)
  }
}
