import ./body { Body, number }
import ./builder { Builder }
import ./source { Action }

fn actions_of(parameter_count: Size, write: fn(edit Body) fails BuildError) -> List<Action> {
  var builder = Builder()
  _ = builder.function("f", parameter_count, write)
  simplified(builder.source.functions[0]).code.instructions.map(each => each.action)
}

test "a copy is dropped, even if its original is still needed or it had another value first" {
  expect actions_of(1, (edit f) => {
    saved = f.variable(number(0))
    f.set(saved, f.parameter(0))
    f.return_with(f.pair(f.variable(saved), f.parameter(0)))
  }) == [:pair, :return_with]
}

test "a copy is kept if its original changes while both are needed" {
  expect actions_of(1, (edit f) => {
    saved = f.variable(f.parameter(0))
    f.set(f.parameter(0), f.add(saved, saved))
    f.return_with(f.pair(saved, f.parameter(0)))
  }) == [:set, :compute(:add), :pair, :return_with]
}

test "two parameters never become one" {
  expect actions_of(2, (edit f) => {
    f.set(f.parameter(0), f.parameter(1))
    f.return_with(f.parameter(0))
  }) == [:set, :return_with]
}
