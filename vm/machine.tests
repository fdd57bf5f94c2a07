// Runs random programs an op at a time, and checks what the machine's claims take as given: that a
// frame goes on inside its segment, that scopes and routes are in order, and that holders are
// counted exactly. A slip in one of those shows here at once, even if the program's result would
// hide it.

import ../tests/building { Shaping }
import ../tests/idioms
import ../tests/scripts
import ./bytecode { Floor }
import ./fusing
import ./lower

// How much there was to check, so that a test can tell that it was enough.
data Tally {
  ops: Int = 0,
  routes: Int = 0,
  counts: Int = 0,
  copies: Int = 0,
  questions: Int = 0,
  detached: Int = 0,
}

// Returns a random program, and the number of its main function.
fn compile(seed: u64, is_hosted: Bool = false) -> (Checked, Size) {
  var script = match seed % 4 {
    0 => idioms.idiomatic_script(seed)
    1 => scripts.careless_script(seed)
    2 if seed % 8 == 2 => scripts.searching_script(seed)
    else => scripts.random_script(seed)
  }

  if is_hosted { scripts.leave_to_host(edit script) }
  shaping = Shaping { seed, wide_share: if seed % 7 == 0 { 0.3 } else { 0.0 } }
  (builder, main) = building.build(script, shaping)
  var bytecode = lower.lower(builder.source)
  fusing.fuse(edit bytecode.ops)
  (Checked.of(bytecode) else panic("compiled code keeps to its frames"), main.index)
}

fn audit(seed: u64, edit tally: Tally, is_hosted: Bool = false) {
  (code, main) = compile(seed, is_hosted)
  rooms = bounds.rooms_of(code.bytecode.value)
  expect code.bytecode.clauses.all(clause => clause.row != no_clauses)

  hosted = if is_hosted { Set.of([u32(0), 1, 2, 3, 4]) } else { Set<u32>() }
  var machine = Machine(code, Memory(code.bytecode, Int.max_value(), hosted))
  var at = machine.enter(main, [])
  for _ in 0..1500 {
    machine.expect_room(at, rooms[at.address])
    machine.expect_bases()
    machine.expect_settled(edit tally)
    machine.expect_counts_at(at, edit tally)
    before = Snapshot(machine, at)
    if machine.run_one(at) is some(next) {
      at = next
    } else {
      question = machine.question else break
      machine = Machine(code, machine.memory)
      at = machine.echo(question)
      tally.questions += 1
    }

    machine.expect_only_changed(before, edit tally)
    tally.ops += 1
  }

  tally.copies += machine.memory.continuations_copied
}

// Answers as a host might, with the first argument.
fn Machine.echo(edit self, question: Question) -> Cursor {
  for position in 1..@bytecode.effects[question.effect].argument_count {
    @memory.release(question.argument_at(@memory, position))
  }

  @take_answer(question, question.argument)
}

// Returns none if the run is over or waits. The tests against the model check how it ended.
fn Machine.run_one(edit self, at: Cursor) -> Cursor? {
  next = @run_op(@bytecode.ops, at) catch Fault(_) { return none }
  if next is not none { return next }
  expect not @could_call_clause(at)
  @run_rare(at.address, at.frame) catch Fault(_) { none }
}

// Whether an op is a request whose clause may answer, and needs neither a search nor a new segment.
// Leaving the loop for one of those would double its cost.
fn Machine.could_call_clause(self, at: Cursor) -> Bool {
  (effect, argument, top) = match @bytecode.ops[at.address] {
    :perform(request)
      | :perform_read(request)
      | :perform_write(request)
      | :perform_pause(request)
      | :perform_pause_with(request)
      | :perform_exit(request) =>
        (request.effect, @value(at, request.argument), at.frame + request.site.frame_size())
    :forward(passed, _, asked) => (asked, @value(at, passed), at.frame)
    else => return false
  }

  Taker { clause, state, .. } = @taker(effect) else return false
  is_passed_on = clause.start is :relay(filter) and match filter {
    :unequal => argument != state
    :indivisible => state != 0 and argument % state != 0
  }

  clause.start.is_in_place() and not is_passed_on and @has_room(top, clause.extent)
}

fn Machine.expect_room(self, at: Cursor, room: Room) {
  segment = @memory.stack.segments[@segment]
  expect @limit == segment.end
  expect segment.start() <= at.frame - room.behind and at.frame + max(room.ahead, 1) <= segment.end
}

// The segments of the running work, innermost first.
fn Machine.running_segments(self) -> List<SegmentId> {
  var ids: List<SegmentId> = [@segment]
  while ids[ids.size - 1] != outermost {
    expect ids.size <= @memory.stack.in_use
    ids.push(@memory.stack.segments[ids[ids.size - 1]].link_segment)
  }

  ids
}

fn Machine.expect_bases(self) {
  var scope = outermost
  for id in reverse @running_segments() {
    segment = @memory.stack.segments[id]

    // The floor of the running segment may have just been given its result.
    if id == @segment {
      expect segment.base == id or segment.base == scope
    } else {
      if @memory.stack.words[segment.start()] == Floor.scope.link().word() { scope = id }
      expect segment.base == scope
    }
  }
}

// The continuation that an op resumes, if it's a resumption.
fn Machine.resumed_at(self, at: Cursor) -> SegmentId? {
  (:resume(resumption, _) | :tail_resume(resumption)) = @bytecode.ops[at.address] else return none
  @continuation(at, resumption.continuation) catch _ { return none }
}

// The machine just before an op.
data Snapshot { memory: Memory, segment: SegmentId, resumed: SegmentId? }

fn Snapshot.new(machine: Machine, at: Cursor) -> Snapshot {
  Snapshot { memory: machine.memory, segment: machine.segment, resumed: machine.resumed_at(at) }
}

// The segments of a continuation, innermost first.
fn segments_of(stack: Stack, id: SegmentId) -> List<SegmentId> {
  var ids: List<SegmentId> = [stack.segments[id].paused_at().segment]
  while ids[ids.size - 1] != id { ids.push(stack.segments[ids[ids.size - 1]].link_segment) }
  ids
}

// An op may write in the segments where it started and ended, and in the copies that it made. One
// that detaches a clause may also write in the continuation that it resumes.
fn Machine.expect_only_changed(self, snapshot: Snapshot, edit tally: Tally) {
  (before, running) = (snapshot.memory.stack.words, @running_segments())
  copied = @memory.segments_copied - snapshot.memory.segments_copied
  detached = @memory.continuations_captured - snapshot.memory.continuations_captured
  var allowed = [snapshot.segment] + running[..max(copied, 1)]
  if snapshot.resumed is some(id) and detached > 0 {
    tally.detached += detached
    allowed.extend(segments_of(snapshot.memory.stack, id))
    allowed.extend(
      if running.find(id) is some(at) { running[..at] } else { segments_of(@memory.stack, id) }
    )
  }

  var start = 0
  for id, segment in @memory.stack.segments {
    expect segment.start() == start
    if segment.end + window <= before.size and not allowed.has(u32(id)) {
      expect @memory.stack.words[start..segment.end] == before[start..segment.end]
    }

    start = segment.end
  }

  expect @memory.stack.words[start..] == [0; window]
}

// This is what `is_settled` says of the running scope, and what follows from it.
fn Machine.expect_settled(self, edit tally: Tally) {
  (scopes, running) = (@memory.stack.segments, @running_segments())
  last = scopes[outermost]
  expect last.memo == no_memo or not @memory.routes.hosted.is_empty()
  expect last.parent == outermost and last.row == no_clauses
  var id = @scope
  while id != outermost {
    scope = scopes[id]
    expect running.find(id) is some(own) and running[own + 1..].has(scope.parent)
    if scope.memo != no_memo {
      expect @memory.routes.are_good_under(scope.memo, scopes[scope.parent].memo)
      for effect in 0..u32(@bytecode.effects.size) {
        next = @memory.routes.next(scope, effect)
        if next == scope.parent { continue }
        expect next == @search_plainly(id, effect)
        tally.routes += 1
      }
    }

    id = scope.parent
  }
}

fn Machine.search_plainly(self, from: SegmentId, effect: u32) -> SegmentId {
  var id = from
  while id != outermost
      and not clauses.has(@clauses, @memory.stack.segments[id].row, column_of(effect)) {
    id = @memory.stack.segments[id].parent
  }

  id
}

// All that the running frame holds is known just as it resumes, which is when the counts decide
// whether to copy.
fn Machine.expect_counts_at(edit self, at: Cursor, edit tally: Tally) {
  (resumption, top) = match @bytecode.ops[at.address] {
    :resume(resumption, site) => (resumption, @wait(at, site))
    :tail_resume(resumption) => (resumption, at.frame)
    else => return
  }

  var census = Census {}
  census.pending.push(@get(at, resumption.continuation))
  census.pending.extend([@value(at, resumption.value), @value(at, resumption.state)])
  census.visit_stack(self, Point { segment: @segment, top }, outermost)
  census.visit_pending(self)
  for value, count in census.holders {
    index = word.index_in(value)
    expect count
      == if Kind.pair.includes(value) {
        @memory.pairs.cells[index].holders
      } else {
        @memory.stack.segments[index].holders()
      }
  }

  expect census.segments.size == @memory.stack.in_use
  expect census.holders.count((value, _) => Kind.pair.includes(value)) == @memory.pairs.in_use
  tally.counts += 1
}

// All that can be reached, and how many holders each pair and continuation really has.
type Census {
  holders: Map<Word, Int> = Map(),
  segments: Set<SegmentId> = Set(),
  pending: List<Word> = [],
}

fn Census.visit_pending(edit self, machine: Machine) {
  while @pending.pop() is some(value) {
    if word.is_number(value) { continue }
    @holders.increment(value)
    if @holders[value] > 1 { continue }
    index = word.index_in(value)
    if Kind.pair.includes(value) {
      pair = machine.memory.pairs.cells[index]
      @pending.extend([pair.first, pair.second])
    } else {
      @visit_stack(machine, machine.memory.stack.segments[index].paused_at(), u32(index))
    }
  }
}

// Goes down every frame from a top to the floor of the `last` segment.
fn Census.visit_stack(edit self, machine: Machine, top: Point, last: SegmentId) {
  words = machine.memory.stack.words
  var point = top
  loop {
    segment = machine.memory.stack.segments[point.segment]
    expect @segments.add(point.segment) and segment.start() <= point.top < segment.end
    var frame = point.top
    while frame > segment.start() {
      link = Link(words[frame])
      large = machine.bytecode.large_frames.get(link.next())
      frame -= large?.size else u32(link.site().frame_size())
      link.each_held(slot => @pending.push(words[frame + slot]))
      if large is not none {
        machine.bytecode.each_far_slot(link, slot => @pending.push(words[frame + slot]))
      }
    }

    expect frame == segment.start()
    if point.segment == last { return }
    @pending.push(segment.state)
    point = segment.link()
  }
}

test "a random program keeps the machine in order at every op" (seed: u64) {
  var tally = Tally {}
  audit(seed, edit tally)
}

test "so do some fixed ones, which remember routes and make copies" {
  set_time_limit(120s)
  var tally = Tally {}
  for seed in u64(0)..600 { audit(seed, edit tally) }
  expect tally.ops > 50_000 and tally.routes > 1000 and tally.counts > 1000 and tally.copies > 1000
  expect tally.detached > 50
}

test "so do some that leave their requests to a host, and go on in a new machine after each" {
  set_time_limit(120s)
  var tally = Tally {}
  for seed in u64(0)..300 { audit(seed, edit tally, is_hosted: true) }
  expect tally.questions > 1000 and tally.routes > 1000 and tally.counts > 500
}

// What a waiting frame goes on with, and the scope whose body it's part of.
data Saved { next: Address, locals: List<Word>, scope: SegmentId }

fn Machine.saved_frames(self, id: SegmentId) -> List<Saved> {
  stack = @memory.stack
  var frames = List<Saved>(), point = stack.segments[id].paused_at()
  loop {
    segment = stack.segments[point.segment]
    while point.top > segment.start() {
      link = Link(stack.words[point.top])
      size = @bytecode.large_frames.get(link.next())?.size else u32(link.site().frame_size())
      locals = stack.words[point.top - size + 1..point.top]
      frames.push(Saved { next: link.next(), locals, scope: segment.base })
      point.top -= size
    }

    if point.segment == id { return frames }
    point = segment.link()
  }
}

// Repacks a continuation. Returns whether that moved its top frame.
fn Machine.repack(edit self, id: SegmentId) -> Bool {
  (frames, top) = (@saved_frames(id), @memory.stack.segments[id].paused_at())
  @memory.repack(id)
  expect @saved_frames(id) == frames and not @memory.stack.segments[id].is_borrowed()
  @memory.stack.segments[id].paused_at() != top
}

// Detaches a continuation's clauses. Returns whether it had any.
fn Machine.detach(edit self, id: SegmentId) -> Bool {
  (frames, captured) = (@saved_frames(id), @memory.continuations_captured)
  @memory.detach_clauses(id)
  expect @take_frames(frames, id).is_empty()
  @memory.continuations_captured > captured
}

// Expects some frames to start with a continuation's, each detached clause being followed by those
// of its requester. Returns the rest.
fn Machine.take_frames(self, frames: [Saved], id: SegmentId) -> List<Saved> {
  var rest = copy frames
  for now in @saved_frames(id) {
    was = rest.remove(0)
    if now.next == was.next {
      expect now.locals == was.locals
    } else {
      requester = Asker.of(was.locals[0]).scope
      expect now.locals == [word.of_continuation(requester)] + was.locals[1..]
      rest = @take_frames(rest, requester)
    }
  }

  rest
}

type Moving = repacking | detaching

test "moving paused frames before every resumption changes no local, holder or result" {
  set_time_limit(120s)
  moving = each(Moving.all)
  var tally = Tally {}, moved = 0, finished = 0
  for seed in u64(0)..600 {
    (code, main) = compile(seed)
    rooms = bounds.rooms_of(code.bytecode.value)
    var machine = Machine(code, Memory(code.bytecode, Int.max_value()))
    var at = machine.enter(main, [])
    for _ in 0..1500 {
      if not machine.memory.stack.has_vacant(sizes.roomy) {
        machine.memory.stack.carve(sizes.roomy)
      }

      if machine.resumed_at(at) is some(id) {
        moved += Int(if moving is :repacking { machine.repack(id) } else { machine.detach(id) })
      }

      machine.expect_room(at, rooms[at.address])
      machine.expect_bases()
      machine.expect_counts_at(at, edit tally)
      at = machine.run_one(at) else break
    }

    if code.bytecode.ops[at.address] is not :halt { continue }
    var plain = Machine(code, Memory(code.bytecode, Int.max_value()))
    :returned(result) = plain.run(main, []) else panic("there is no host")
    if word.is_number(result) { expect machine.get(at, 0) == result }
    expect machine.memory.continuations_copied == plain.memory.continuations_copied
    expect machine.memory.pairs.in_use == plain.memory.pairs.in_use
    finished += 1
  }

  expect moved > 100 and finished > 300
}
