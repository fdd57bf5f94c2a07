import ../support/programs { keep_from_inlining }
import ./body { number }
import ./builder { Builder }
import ./lower

// A function that passes two arguments to itself and a request, and a clause for that.
fn sample() -> Bytecode {
  var builder = Builder()
  (ask, handler) = (builder.effect("ask", 2), builder.handler("handler"))
  main = builder.declare("main", 2)
  builder.define(main, (edit f) => {
    keep_from_inlining(edit f)
    answer = f.perform(ask, [f.parameter(0), f.parameter(1)])
    f.return_with(f.pair(f.call(main, [answer, number(1)]), answer))
  })

  builder.on(handler, ask, (edit f, request) => f.return_with(request.arguments[1]))
  lower.lower(builder.source)
}

// What the compiler might get wrong.
type Slip =
  | short_extent
  | small_segment
  | short_call
  | short_clause
  | write_past_the_frame
  | jump_to_a_larger_frame
  | unfinished_slide

test "compiled code passes, and is refused after any one slip" {
  var bytecode = sample()
  expect Checked.of(bytecode) is not none
  Routine { entry, extent, .. } = bytecode.routines[0]
  match each(Slip.all) {
    :short_extent => bytecode.routines[0].extent -= 1
    :small_segment => bytecode.routines[0].class = sizes.class_for(extent) - 1
    :short_call => for edit op in bytecode.ops {
      if edit op is :call(_, callee) { callee.extent -= 1 }
    }
    :short_clause => bytecode.effects[0].argument_count += 2
    :write_past_the_frame => bytecode.ops[entry] = :load(u8(extent), 0)
    :jump_to_a_larger_frame => bytecode.ops[bytecode.routines[1].entry] = :jump(entry)
    :unfinished_slide => bytecode.ops[entry] = :slide(-1)
  }

  expect Checked.of(bytecode) is none
}
