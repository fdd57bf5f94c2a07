// A host whose new pairs may not fit in `max_bytes`.

import effects { Builder, Given, Program, Run, number }
import ./helpers { ended, holds_nothing }

const limit = 100_000

fn one_to(last: Size) -> Given { Given.list(List.filled_by(last, at => at + 1)) }

// Main reads lists until it gets 0, and returns the sum of all their items.
fn start_summing(max_bytes: Int = limit) -> Run {
  var builder = Builder()
  input = builder.effect("read", 0)
  main = builder.function("main", 0, (edit f) => {
    (sum, list) = (f.variable(number(0)), f.perform(input, []))
    f.repeat_while(:is_pair(list), (edit step) => {
      (head, tail) = step.split(list)
      step.set(sum, step.add(sum, head))
      step.set(list, tail)
      step.when(:is_number(list), (edit then) => then.set(list, then.perform(input, [])))
    })

    f.return_with(sum)
  })

  Program(builder).start(main, [], [input], max_bytes)
}

test "a second list can be kept once the first is let go" {
  var run = start_summing()
  first = run.keep(one_to(3000))
  expect run.keep(one_to(3000)) fails :too_large
  run.let_go(first)
  second = run.keep(one_to(3000))
  run.answer(:value(second))
  run.answer(:number(0))
  expect ended(run).number() == 4_501_500 and holds_nothing(ended(run))
}
