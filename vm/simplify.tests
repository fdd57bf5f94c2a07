import ./body { Body, number }
import ./builder { Builder }
import ./source { Action }

fn actions_of(parameter_count: Size, write: fn(edit Body) fails BuildError) -> List<Action> {
  var builder = Builder()
  _ = builder.function("f", parameter_count, write)
  var simplifier = Simplifier(builder.source.functions)
  simplifier.simplified(0).code.instructions.map(each => each.action)
}

test "a copy is dropped, even if its original is still needed or it had another value first" {
  expect actions_of(1, (edit f) => {
    saved = f.variable(number(0))
    f.set(saved, f.parameter(0))
    f.return_with(f.pair(f.variable(saved), f.parameter(0)))
  }) == [:pair, :return_with]
}

test "a copy is kept if its original changes while both are needed" {
  expect actions_of(1, (edit f) => {
    saved = f.variable(f.parameter(0))
    f.set(f.parameter(0), f.add(saved, saved))
    f.return_with(f.pair(saved, f.parameter(0)))
  }) == [:set, :compute(:add), :pair, :return_with]
}

test "two parameters never become one" {
  expect actions_of(2, (edit f) => {
    f.set(f.parameter(0), f.parameter(1))
    f.return_with(f.parameter(0))
  }) == [:set, :return_with]
}

test "a loop that's tested at its top is tested at its bottom too, in place of its jump" {
  expect actions_of(1, (edit f) => {
    (top, end, n) = (f.label(), f.label(), f.parameter(0))
    f.place(top)
    f.jump_if(:equal(n, number(0)), end)
    f.set(n, f.subtract(n, number(1)))
    f.jump(top)
    f.place(end)
    f.return_with(n)
  }).map(action => action.name)
    == ["jump_if", "label", "compute", "jump_if", "label", "return_with"]
}

test "a flag that's set just to be tested is replaced by a jump" {
  expect actions_of(1, (edit f) => {
    (flag, check, other) = (f.variable(number(7)), f.label(), f.label())
    f.jump_if(:is_pair(f.parameter(0)), other)
    f.set(flag, number(0))
    f.jump(check)
    f.place(other)
    f.set(flag, number(1))
    f.place(check)
    f.when(:equal(flag, number(0)), (edit then) => then.return_with(number(5)))
    f.return_with(number(6))
  }).map(action => action.name) == ["jump_if", "return_with", "label", "return_with"]
}
