// A host that reads and prints for its program, which adds up the numbers that it's given.

import effects { Builder, Program, number }
import io

data NotANumber {}

fn main() {
  var builder = Builder()
  (input, print) = (builder.effect("read", 0), builder.effect("print", 1))

  // This prints a running total until it reads 0, and returns the last one.
  add_up = builder.function("add_up", 0, (edit f) => {
    (total, n) = (f.variable(number(0)), f.perform(input, []))
    f.repeat_while(:not_equal(n, number(0)), (edit step) => {
      step.set(total, step.add(total, n))
      step.perform(print, [total])
      step.set(n, step.perform(input, []))
    })

    f.return_with(total)
  })

  var run = Program(builder).start(add_up, [], [input, print])
  while run.request() is some(request) {
    if request.effect == input {
      line = io.read_stdin_line(100) else ['0']
      run.answer(:number(line.to_int() else fail NotANumber {}))
    } else {
      [:number(n)] = request.arguments else fail NotANumber {}
      Console.print("{n}")
      run.answer(:number(0))
    }
  }

  if run.outcome()?.number() is some(total) { Console.print("{total} in all") }
}
