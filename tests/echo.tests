// A program that shows its host whatever the host gives it, for the tests of a host's values.

import effects { Builder, EffectId, FunctionId, Given, Program, Run }

// Main prints its parameter, then prints the answer, and returns the answer to that.
pub data Echo { program: Program, main: FunctionId, print: EffectId }

pub fn Echo.new() -> Echo {
  var builder = Builder()
  print = builder.effect("print", 1)
  main = builder.function("main", 1, (edit f) => {
    f.return_with(f.perform(print, [f.perform(print, [f.parameter(0)])]))
  })

  Echo { program: Program(builder), main, print }
}

pub fn Echo.start(self, take given: Given, max_bytes: Int = Int.max_value()) -> Run {
  @program.start(@main, [given], [@print], max_bytes)
}
