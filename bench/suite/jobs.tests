import effects { Program }

test "each job gets its answer at a small size, and leaves nothing allocated" {
  (job, size, answer) = each(
    (Job.counter, 100, 100),
    (Job.counter_saving, 100, 100),
    (Job.counter_helped, 100, 100),
    (Job.fibonacci, 15, 610),
    (Job.queens, 6, 4),
    (Job.generator, 8, 502),
    (Job.tasks, 7, 2100),
    (Job.exits, 100, 4950),
    (Job.sieve, 1000, 76_127),
  )

  var builder = Builder()
  start = job.add_to(edit builder)
  outcome = Program(builder).run(start, [size])
  expect outcome.number() == answer
  expect outcome.statistics.pairs_left == 0 and outcome.statistics.segments_left == 0
}
