import effects { Body, Builder, Fault, Operand, number }
import ./helpers { evaluate, holds_nothing, run_main }

// Writes a loop that makes the list 1, 2, ... n.
fn count_to(edit f: Body, n: Operand) -> Operand {
  (list, i) = (f.variable(number(0)), f.variable(n))
  f.repeat_while(:less(number(0), i), (edit step) => {
    step.set(list, step.pair(i, list))
    step.set(i, step.subtract(i, number(1)))
  })

  list
}

test "the host can read a list, or any other pairs" {
  list = run_main(Builder(), [3], (edit f) => f.return_with(count_to(edit f, f.parameter(0))))
  expect list.numbers() == [1, 2, 3] and list.number() is none and list.statistics.pairs_left == 3

  odd = run_main(Builder(), [], (edit f) => f.return_with(f.pair(number(1), number(2))))
  expect odd.numbers() is none
  expect odd.value() is :pair(id) and odd.split(id) == (:number(1), :number(2))
}

test "a list that's walked is still whole for its other holder, and is then freed" {
  outcome = run_main(Builder(), [4], (edit f) => {
    (list, total) = (count_to(edit f, f.parameter(0)), f.variable(number(0)))
    for _ in 0..2 {
      rest = f.variable(list)
      f.repeat_while(:is_pair(rest), (edit step) => {
        (item, next) = step.split(rest)
        step.set(total, step.add(total, item))
        step.set(rest, next)
      })
    }

    f.return_with(total)
  })

  expect outcome.number() == 20 and outcome.statistics.pairs_left == 0
}

test "a pair is freed when it's unused, overwritten, ignored by a callee or left by a branch" {
  var builder = Builder()
  ignore = builder.function("ignore", 2, (edit f) => f.return_with(number(0)))
  outcome = run_main(builder, [each(0, 1)], (edit f) => {
    _ = f.pair(number(1), number(2))
    kept = f.pair(number(3), number(4))
    f.call(ignore, [kept, kept])
    f.set(kept, f.pair(kept, kept))
    f.when(:equal(f.parameter(0), number(0)), (edit then) => then.return_with(number(3)))
    f.when(:equal(f.parameter(0), number(1)), (edit then) => {
      then.return_with(then.split(then.split(kept).1).0)
    })

    f.return_with(kept)
  })

  expect outcome.number() == 3 and outcome.statistics.pairs_left == 0
}

test "a very long list is freed without recursion" {
  outcome = run_main(Builder(), [200_000], (edit f) => {
    f.return_with(f.split(count_to(edit f, f.parameter(0))).0)
  })

  expect outcome.number() == 1 and outcome.statistics.pairs_left == 0
}

test "a value of the wrong kind is a fault" {
  expect evaluate([], (edit f) => f.return_with(f.split(number(1)).0)) fails Fault {
    cause: :not_a_pair,
    ..,
  }

  expect evaluate(
    [],
    (edit f) => f.return_with(f.add(f.pair(number(1), number(2)), number(1))),
  ) fails Fault { cause: :not_a_number, .. }

  expect evaluate([], (edit f) => {
    f.when(:equal(f.pair(number(1), number(2)), number(0)), (edit _) => {})
    f.return_with(number(0))
  }) fails Fault { cause: :not_a_number, .. }
}

test "pairs that are shifted along many variables, among numbers, are each freed once" {
  (length, turns) = (each(2, 30), each(1, 29, 100))
  outcome = run_main(Builder(), [], (edit f) => {
    (line, sum) = (List.filled_by(length, _ => f.variable(number(0))), f.variable(number(0)))
    turn = f.variable(number(0))
    f.repeat_while(:less(turn, number(turns)), (edit step) => {
      step.set(turn, step.add(turn, number(1)))
      for at in 0..length - 1 { step.set(line[at], line[at + 1]) }
      step.set(line[length - 1], step.pair(turn, number(0)))
      step.when(
        :is_pair(line[0]),
        (edit then) => then.set(sum, then.add(sum, then.split(line[0]).0)),
      )
    })

    f.return_with(sum)
  })

  arrived = max(turns - length + 1, 0)
  expect outcome.number() == arrived * (arrived + 1) / 2 and holds_nothing(outcome)
}
