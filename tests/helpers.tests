import effects { Body, BuildError, Builder, Outcome, Program }

// Adds a function called main, and runs it.
pub fn run_main(
  take builder: Builder,
  arguments: [Int],
  write: fn(edit Body) fails BuildError,
) -> Outcome {
  main = builder.function("main", arguments.size, write)
  Program(builder).run(main, arguments)
}

// The result of a program that has only a main, and returns a number.
pub fn evaluate(arguments: [Int], write: fn(edit Body) fails BuildError) -> Int? {
  run_main(Builder(), arguments, write).number()
}
