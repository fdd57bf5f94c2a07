const handler: SegmentId = 1
const no_limit = Int.max_value()

// One handler that takes every effect, and some idle ones inside it.
type Nest { routes: Routes, scopes: List<Segment>, table: List<Clause> }

fn Nest.new(effect_count: Size, idle_count: Size) -> Nest {
  var scopes = List.filled(2 + idle_count, Segment { end: 0, class: 0, wanted: 0 })
  for id in 1..scopes.size { scopes[id].parent = u32(id - 1) }
  scopes[handler].row = 1
  table = List.filled(2 + effect_count, Clause { row: 1, entry: 0, extent: 0, start: :in_place })
  Nest { routes: Routes(effect_count), scopes, table }
}

// Makes each request from the innermost scope. Returns whether all of their routes were known.
fn Nest.ask(edit self, effects: [u32]) -> ignorable Bool {
  innermost = u32(@scopes.size - 1)
  var were_known = true
  for effect in effects {
    if @routes.next(@scopes[innermost], effect) != handler { were_known = false }
    expect @routes.search(edit @scopes, @table, innermost, effect, no_limit) == handler
  }

  were_known
}

// Whether making the same requests over and over soon needs no search.
fn Nest.learns(edit self, effects: [u32]) -> Bool {
  for _ in 0..200 {
    if @ask(effects) { return true }
  }

  false
}

test "two effects that were declared 64 apart can take turns, and soon need no search" {
  var nest = Nest(130, 10)
  expect nest.learns([0, 64])
}

test "so can any number of effects, at any distance" (asked: List<u8>, extra: u8) {
  var nest = Nest(256, near + 1 + extra % 8)
  effects = asked.map(effect => u32(effect))
  expect nest.learns(effects)
}

test "so can every effect that a program has" {
  count = each(1, 2, 3, 64, 65, 129, 1000)
  var nest = Nest(count, 5)
  effects = List.filled_by(count, effect => u32(effect))
  expect nest.learns(effects)
}

test "memos grow only when routes keep displacing each other" {
  var nest = Nest(1000, 10)
  nest.ask([0])
  bytes = nest.routes.bytes()
  nest.ask([64, 128, 0])
  for _ in 0..200 { nest.ask([0, 1, 66, 999]) }
  expect nest.routes.bytes() == bytes

  for _ in 0..200 { nest.ask([0, 64]) }
  expect nest.routes.bytes() < 2 * bytes
}

test "the way to the host is remembered, and the way to nothing isn't" {
  var nest = Nest { ..Nest(1, 10), routes: Routes(3, Set.of([u32(1)])) }
  expect nest.routes.search(edit nest.scopes, nest.table, 11, 2, no_limit) == outermost
  expect nest.routes.bytes() == 0

  expect nest.routes.search(edit nest.scopes, nest.table, 11, 1, no_limit) == outermost
  expect nest.scopes.all(scope => nest.routes.next(scope, 1) == outermost)
  expect nest.learns([0])
}
