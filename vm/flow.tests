import ./body { Body, number }
import ./builder { Builder }
import ./simplify { Analyzed, checked }
import ./slots { Layout }
import ./source { BuildError, Function }

fn function_of(parameter_count: Size, write: fn(edit Body) fails BuildError) -> Function {
  var builder = Builder()
  _ = builder.function("f", parameter_count, write)
  builder.source.functions[0]
}

test "a local is live until its last read, and all the way round a loop that reads it" {
  Analyzed { flow, .. } = checked(function_of(2, (edit f) => {
    (count, step) = (f.parameter(0), f.parameter(1))
    start = f.label()
    f.place(start)
    f.set(count, f.subtract(count, step))
    f.jump_if(:less(number(0), count), start)
    f.return_with(count)
  }))

  expect flow.blocks.size == 2 and flow.live.get(0) == [0, 1] and flow.live.get(1) == [0]

  // The subtraction replaces the count, and the return uses it up.
  expect flow.usage.map(usage => usage.is_last_read)
    == [[false, false, false], [true, false, false], [false, false, false], [true, false, false]]
}

test "a local that's set on only one path can't be read" {
  function = function_of(1, (edit f) => {
    var maybe = number(0)
    f.when(:equal(f.parameter(0), number(0)), (edit then) => { maybe = then.variable(number(1)) })
    f.return_with(maybe)
  })

  expect checked(function) fails BuildError { name: "f", mistake: :unset_local }
}

test "every path has to return" {
  function = function_of(1, (edit f) => {
    f.when(:equal(f.parameter(0), number(0)), (edit then) => then.return_with(number(1)))
  })

  expect checked(function) fails BuildError { name: "f", mistake: :missing_return }
}

test "instructions that can't be reached are left out" {
  Analyzed { code, .. } = checked(function_of(0, (edit f) => {
    f.return_with(number(1))
    _ = f.add(number(1), number(2))
  }))

  expect code.instructions.size == 1
}

test "a long chain of temporaries shares one slot, and leaves a live parameter's alone" {
  function = function_of(1, (edit f) => {
    var sum = number(0)
    for _ in 0..100 { sum = f.add(sum, f.parameter(0)) }
    f.return_with(f.add(sum, f.parameter(0)))
  })

  Analyzed { code, flow } = checked(function)
  layout = Layout(code, flow)
  expect layout.frame_size == 3 and layout.slots[0] == 1
  expect layout.slots[1..=100].all(slot => slot == 2)
}
