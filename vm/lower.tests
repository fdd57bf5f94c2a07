import ../support/programs { keep_from_inlining }
import ./body { Body, number }
import ./builder { Builder }

// The ops of a program's only function.
fn ops_of(parameter_count: Size, write: fn(edit Body) fails BuildError) -> List<Op> {
  var builder = Builder()
  _ = builder.function("f", parameter_count, write)
  bytecode = lower(builder.source)
  copy bytecode.ops[bytecode.routines[0].entry..]
}

test "a small number goes in its op, and a large one is loaded past the frame" {
  expect ops_of(1, (edit f) => f.return_with(f.subtract(f.parameter(0), number(5))))
    == [:add_small(1, 1, -10), :return_with(1)]

  expect ops_of(1, (edit f) => f.return_with(f.add(f.parameter(0), number(1 << 30))))
    == [:load(4, 1 << 31), :add(1, 1, 4), :return_with(1)]
}

test "a jump goes to its label's address" {
  entry = u32(Bytecode.new(Source {}).ops.size)
  ops = ops_of(1, (edit f) => {
    f.when(:less(number(3), f.parameter(0)), (edit then) => then.return_with(number(1)))
    f.return_with(f.parameter(0))
  })

  expect ops == [:jump_if_below(1, 7, entry + 2), :return_number(2), :return_with(1)]
}

test "a function that's only declared is refused" {
  var builder = Builder()
  _ = builder.declare("later", 0)
  expect lower(builder.source) fails BuildError { name: "later", mistake: :never_defined }
}

test "a result goes straight to the variable or the argument that it's for" {
  var builder = Builder()
  id = builder.declare("f", 1)
  builder.define(id, (edit f) => {
    keep_from_inlining(edit f)
    n = f.parameter(0)
    f.set(n, f.call(id, [f.add(n, number(1))]))
    f.return_with(f.add(n, n))
  })

  bytecode = lower(builder.source)
  Routine { entry, extent, .. } = bytecode.routines[0]
  call = Op.call(Site.new(2, 1), Callee { entry, extent })
  expect bytecode.ops[entry..] == [:add_small(3, 1, 2), call, :add(1, 1, 1), :return_with(1)]
}
