import effects { BuildError, Builder, Condition, Fault, Operand, Program, number }
import ./helpers { evaluate, run_main }

const largest = (1 << 62) - 1

test "arithmetic gives the host's answers" (a: i32, b: i32) {
  (x, y) = (Int(a), Int(b))
  expect evaluate([x], (edit f) => f.return_with(f.add(f.parameter(0), number(y)))) == x + y
  expect evaluate([x], (edit f) => f.return_with(f.subtract(f.parameter(0), number(y)))) == x - y
  expect evaluate([y], (edit f) => f.return_with(f.subtract(number(x), f.parameter(0)))) == x - y
  expect evaluate([], (edit f) => f.return_with(f.multiply(number(x), number(y / 2))))
    == x * (y / 2)
  if y != 0 {
    expect evaluate([], (edit f) => f.return_with(f.divide(number(x), number(y)))) == x / y
    expect evaluate([], (edit f) => f.return_with(f.remainder(number(x), number(y)))) == x % y
  }
}

fn comparisons(a: Operand, b: Operand) -> [Condition; 4] {
  [:less(a, b), :at_most(a, b), :equal(a, b), :not_equal(a, b)]
}

test "each comparison is right, with a local or a constant on either side" {
  base = each(-1, (1 << 30) - 2, -(1 << 30), largest - 2)
  (x, y) = (base + each(0..3), base + each(0..3))
  is_constant = [each(false, true), each(false, true)]
  for which, holds in [x < y, x <= y, x == y, x != y] {
    // The answer's 1 comes from `when`, and its 2 from `jump_if`, which tests the opposite way.
    answer = evaluate([x, y], (edit f) => {
      a = if is_constant[0] { number(x) } else { f.parameter(0) }
      b = if is_constant[1] { number(y) } else { f.parameter(1) }
      total = f.variable(number(0))
      f.when(comparisons(a, b)[which], (edit then) => then.set(total, number(1)))
      taken = f.label()
      f.jump_if(comparisons(a, b)[which], taken)
      f.return_with(total)
      f.place(taken)
      f.return_with(f.add(total, number(2)))
    })

    expect answer == if holds { 3 } else { 0 }
  }
}

test "a loop runs while its condition holds, which may be never" {
  limit = each(0, 1, 10)
  sum = evaluate([limit], (edit f) => {
    (i, total) = (f.variable(number(0)), f.variable(number(0)))
    f.repeat_while(:less(i, f.parameter(0)), (edit step) => {
      step.set(i, step.add(i, number(1)))
      step.set(total, step.add(total, i))
    })

    f.return_with(total)
  })

  expect sum == limit * (limit + 1) / 2
}

test "recursion goes on across many segments, and each frame keeps its locals" {
  var builder = Builder()
  sum = builder.declare("sum", 2)
  builder.define(sum, (edit f) => {
    (n, weight) = (f.parameter(0), f.parameter(1))
    f.when(:equal(n, number(0)), (edit then) => then.return_with(number(0)))
    rest = f.call(sum, [f.subtract(n, number(1)), weight])
    f.return_with(f.add(rest, f.multiply(n, weight)))
  })

  expect Program(builder).run(sum, [20_000, 3]).number() == 3 * 20_000 * 20_001 / 2
}

test "a frame can be larger than any usual segment" {
  var builder = Builder()
  wide = builder.function("wide", 5000, (edit f) => {
    f.return_with(f.subtract(f.parameter(4999), f.parameter(1)))
  })

  arguments = List.filled_by(5000, number)
  expect run_main(builder, [], (edit f) => f.return_with(f.call(wide, arguments))).number() == 4998
}

test "a fault names the function that it was in" {
  var builder = Builder()
  next = builder.function("next", 1, (edit f) => f.return_with(f.add(f.parameter(0), number(1))))
  invert = builder.function("invert", 1, (edit f) => {
    f.return_with(f.divide(number(1), f.call(next, [f.parameter(0)])))
  })

  program = Program(builder)
  expect program.run(invert, [largest]) fails Fault { name: "next", cause: :overflow }
  expect program.run(invert, [-1]) fails Fault { name: "invert", cause: :division_by_zero }
  expect program.run(invert, []) fails Fault { cause: :wrong_argument_count, .. }
  expect program.run(invert, [largest + 1]) fails Fault { cause: :number_out_of_range, .. }
  expect Program(Builder()).run(invert, [1]) fails Fault { cause: :foreign_function, .. }
}

test "a value that's computed for a call can be passed twice" {
  var builder = Builder()
  times = builder.function(
    "times",
    2,
    (edit f) => f.return_with(f.multiply(f.parameter(0), f.parameter(1))),
  )
  outcome = run_main(builder, [6], (edit f) => {
    next = f.add(f.parameter(0), number(1))
    f.return_with(f.call(times, [next, next]))
  })

  expect outcome.number() == 49
}

test "a call that's followed by an endless loop compiles" {
  var builder = Builder()
  stop = builder.function("stop", 0, (edit f) => f.return_with(f.divide(number(1), number(0))))
  expect run_main(builder, [], (edit f) => {
    f.call(stop, [])
    again = f.label()
    f.place(again)
    f.jump(again)
  }) fails Fault { name: "stop", .. }
}

test "a function is refused if it could reach its end, even by a jump that's never taken" {
  expect evaluate([], (edit f) => {
    end = f.label()
    f.jump_if(:at_most(number(1), number(0)), end)
    f.return_with(number(1))
    f.place(end)
  }) fails BuildError { name: "main", mistake: :missing_return }
}

expect "{Fault { name: "main", cause: :unhandled("get") }}"
  == "main performs get, which no enclosing handler takes"
