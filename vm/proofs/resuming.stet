// A rule about several of the machine's steps. Only its claims matter, and nothing calls it.

part of machine

// Makes a request that's captured, and resumes it from anywhere. The frame that asked goes on from
// its next op, under the handlers that it had, and all that has changed in it is the request's
// result.
pub fn Machine.capture_and_resume(
  edit self,
  address: Int,
  frame: Int,
  site: Site,
  handler: SegmentId,
  resumed_at: Point,
  value: Word,
) -> (Int, Int) {
  spec words = old @memory.stack.words

  proved require @may_write(frame + site.frame_size(), 1)
  claim result == (address + 1, frame) and @scope == old @scope and @segment == old @segment
  claim @memory.stack.words[frame + site.result_slot()] == value
  claim every position in 0..words.size {
    position == frame + site.result_slot()
      or position == frame + site.frame_size()
      or @memory.stack.words[position] == words[position]
  }

  top = @wait(Cursor { address, frame }, site)
  _ = @capture(top, Asker { scope: handler, requester: @scope })
  @switch_to(resumed_at.segment)
  at = @link(resumed_at.top, handler, value, 0)
  (at.address, at.frame)
}
