// A constant goes in 8, 16 or 32 bits of an op if it fits. These try the numbers on both sides of
// each limit, in each place that a constant can go.

import effects { Body, Builder, Condition, Fault, Operand, Program, number }
import ../support/programs { keep_from_inlining }
import ./helpers { asker, holds_nothing, run_main, run_under }

const largest = (1 << 62) - 1
const smallest = -(1 << 62)

fn edges() -> List<Int> {
  var all: List<Int> = [0, largest, smallest]
  for bits in [6, 7, 8, 14, 15, 16, 30, 31, 32] {
    for offset in -1..=1 { all.extend([(1 << bits) + offset, offset - (1 << bits)]) }
  }

  all
}

// What's done with a sum straight after it's computed, which decides what it's fused with.
type SumUse = kept | returned | passed | answered

test "a constant is added or subtracted exactly, whatever is then done with the sum" {
  (use, sign) = (each(SumUse.all), each(1, -1))
  for constant in edges() {
    var builder = Builder()
    identity = builder.function("identity", 1, (edit f) => {
      keep_from_inlining(edit f)
      f.return_with(f.parameter(0))
    })

    (ask, handler) = (builder.effect("ask", 0), builder.handler("handler"))
    builder.on(handler, ask, (edit f, request) => {
      sum = stepped(edit f, request.state, sign, constant)
      f.return_with(f.resume(request.continuation, sum, number(0)))
    })

    body = asker(edit builder, ask)
    main = builder.function("main", 1, (edit f) => {
      n = f.parameter(0)
      f.return_with(match use {
        :kept => f.multiply(stepped(edit f, n, sign, constant), number(1))
        :returned => stepped(edit f, n, sign, constant)
        :passed => f.multiply(f.call(identity, [stepped(edit f, n, sign, constant)]), number(1))
        :answered => f.handle(handler, n, body, [])
      })
    })

    program = Program(builder)
    for n in [0, -1, 1000, largest - 64, largest, smallest + 64, smallest] {
      exact = i128(n) + i128(sign * constant)
      if smallest <= exact <= largest {
        expect program.run(main, [n]).number() == Int(exact)
      } else {
        expect program.run(main, [n]) fails Fault { cause: :overflow, .. }
      }
    }
  }
}

fn stepped(edit f: Body, n: Operand, sign: Int, constant: Int) -> Operand {
  if sign == 1 { f.add(n, number(constant)) } else { f.subtract(n, number(constant)) }
}

type Relation = less | at_most | greater | at_least | equal | not_equal

fn Relation.condition(self, a: Operand, b: Operand) -> Condition {
  match self {
    :less => :less(a, b)
    :at_most => :at_most(a, b)
    :greater => :less(b, a)
    :at_least => :at_most(b, a)
    :equal => :equal(a, b)
    :not_equal => :not_equal(a, b)
  }
}

fn Relation.holds(self, a: Int, b: Int) -> Bool {
  match self {
    :less => a < b
    :at_most => a <= b
    :greater => a > b
    :at_least => a >= b
    :equal => a == b
    :not_equal => a != b
  }
}

test "a sum is compared exactly, with a constant or a local" {
  (relation, is_constant) = (each(Relation.all), each(false, true))
  for edge in edges().filter(n => smallest < n < largest) {
    for (step, limit) in [(edge, 5), (5, edge)] {
      var builder = Builder()
      main = builder.function("main", 2, (edit f) => {
        sum = f.add(f.parameter(0), number(step))
        other = if is_constant { number(limit) } else { f.parameter(1) }
        f.when(relation.condition(sum, other), (edit then) => then.return_with(sum))
        f.return_with(number(largest))
      })

      program = Program(builder)
      for sum in limit - 1..=limit + 1 {
        wanted = if relation.holds(sum, limit) { sum } else { largest }
        expect program.run(main, [sum - step, limit]).number() == wanted
      }
    }
  }
}

// How a constant gets from a handler or a request to the program's result.
type Way =
  | first_state
  | argument
  | exit
  | answer
  | answer_to_a_write
  | next_state
  | resumed_value
  | resumed_state
  | first_half
  | second_half

test "a constant comes through a handler unchanged" {
  way = each(Way.all)
  for constant in edges() {
    var builder = Builder()
    given = number(constant)
    (ask, handler) = (builder.effect("ask", 1), builder.handler("handler"))
    builder.on(handler, ask, (edit f, request) => {
      (paused, state, argument) = (request.continuation, request.state, request.arguments[0])
      f.return_with(match way {
        :first_state => state
        :argument => argument
        :exit => given
        :answer => f.resume(paused, given, state)
        :answer_to_a_write => f.resume(paused, given, argument)
        :next_state => f.resume(paused, number(0), given)
        :resumed_value => f.multiply(f.resume(paused, given, state), number(1))
        :resumed_state => f.multiply(f.resume(paused, number(0), given), number(1))
        :first_half => f.pair(given, paused)
        :second_half => f.pair(paused, given)
      })
    })

    builder.on_return(handler, (edit f, state, value) => f.return_with(f.add(state, value)))
    body = builder.function("body", 0, (edit f) => {
      f.return_with(f.perform(ask, [if way == :argument { given } else { number(0) }]))
    })

    outcome = run_main(builder, [], (edit f) => {
      got = f.handle(handler, if way == :first_state { given } else { number(0) }, body, [])
      f.return_with(match way {
        :first_half => f.split(got).0
        :second_half => f.split(got).1
        else => got
      })
    })

    expect outcome.number() == constant and holds_nothing(outcome)
  }
}
