import ./sizes { class_for }

const nowhere = Point { segment: outermost, top: 0 }

fn Stack.room_at(self, point: Point) -> Int { @segments[point.segment].end - point.top }

fn Stack.add(edit self, below: Point, class: SizeClass) -> Point {
  if not @has_vacant(class) { @carve(class) }
  @begin(:segment, below, class, class)
}

fn Stack.extend(edit self, below: Point, extent: u32) -> Point {
  @add(below, @class_to_grow(@class_above(below.segment, extent)))
}

test "segments double in size up to a limit, and each is linked to the last" {
  var stack = Stack(), rooms = List<Int>()
  var point = stack.add(nowhere, class_for(4))
  for _ in 0..9 {
    below = point
    point = stack.extend(below, 4)
    expect stack.segments[point.segment].link() == below
    rooms.push(stack.room_at(point))
  }

  expect rooms == [256, 512, 1024, 2048, 4096, 4096, 4096, 4096, 4096]
}

test "a frame of any size gets a segment that holds it" {
  extent: u32 = each(1, 2, 3, 31, 32, 63, 64, 65, 128, 129, 256, 257, 100_000)
  var stack = Stack()
  first = stack.add(nowhere, class_for(extent))
  second = stack.extend(first, extent)
  expect stack.room_at(first) >= extent and stack.room_at(second) >= extent
}

test "freed segments are reused, each by one stack" {
  var stack = Stack()
  first = stack.add(nowhere, class_for(4))
  points = List.filled_by(3, _ => stack.add(first, class_for(4)))
  for point in points { stack.free(point.segment) }
  expect stack.in_use == 1
  expect List.filled_by(4, _ => stack.add(first, class_for(4)).segment) == [3, 2, 1, 4]
}
