import ./body { number }
import ./source { Instruction, Mistake }

fn mistake_in(write: fn(edit Body) fails BuildError) -> Mistake? {
  var builder = Builder()
  _ = builder.function("f", 1, write) catch e { return e.mistake }
  none
}

fn recorded(builder: Builder, id: FunctionId) -> List<Instruction> {
  packed = builder.source.functions[id.index].packed else return []
  packed.unpack().instructions
}

test "calls are recorded as instructions, in order" {
  var builder = Builder()
  id = builder.function("f", 1, (edit f) => f.return_with(f.add(f.parameter(0), number(2))))
  expect recorded(builder, id) == [
    Instruction {
      action: :compute(:add),
      inputs: [:local(0), :number(2), :unused],
      outputs: [1, none],
    },
    Instruction { action: :return_with, inputs: [:local(1), :unused, :unused] },
  ]
}

test "a bad operand is refused" {
  expect mistake_in((edit f) => f.return_with(f.parameter(each(-1, 1)))) == :no_such_parameter
  expect mistake_in((edit f) => f.return_with(number(1 << 62))) == :number_out_of_range
  expect mistake_in((edit f) => f.set(number(1), number(2))) == :sets_a_number
}

test "a label that's jumped to is placed exactly once" {
  expect mistake_in((edit f) => f.jump(f.label())) == :label_never_placed
  expect mistake_in((edit f) => {
    label = f.label()
    f.place(label)
    f.place(label)
  }) == :label_placed_twice
}

test "a local can't be used in another function" {
  var builder = Builder(), leaked = number(0)
  _ = builder.function("owner", 1, (edit f) => {
    leaked = f.parameter(0)
    f.return_with(leaked)
  })

  expect builder.function("thief", 1, (edit f) => f.return_with(leaked)) fails BuildError {
    name: "thief",
    mistake: :foreign_name,
  }
}

test "a call has to match a declaration" {
  var builder = Builder()
  callee = builder.declare("callee", 2)
  expect builder.function("f", 0, (edit f) => f.return_with(f.call(callee, [
    number(1),
  ]))) fails BuildError { name: "f", mistake: :wrong_argument_count }

  expect mistake_in((edit f) => f.return_with(f.call(callee, []))) == :foreign_name
}

test "a call that's refused leaves none of its arguments behind" {
  var builder = Builder()
  (callee, ask) = (builder.declare("callee", 2), builder.effect("ask", 2))
  (handler, good, bad) = (builder.handler("handler"), number(1), number(1 << 62))
  id = builder.function("f", 0, (edit f) => {
    expect f.call(callee, [good, bad]) fails BuildError { .. }
    expect f.handle(handler, bad, callee, [good, good]) fails BuildError { .. }
    expect f.perform(ask, [bad, good]) fails BuildError { .. }
    f.return_with(good)
  })

  expect recorded(builder, id).size == 1
}

test "a function is defined once" {
  var builder = Builder()
  id = builder.function("f", 0, (edit f) => f.return_with(number(0)))
  expect builder.define(id, (edit f) => f.return_with(number(1))) fails BuildError {
    name: "f",
    mistake: :defined_twice,
  }
}

test "a handler has one clause for each effect, and one for a return" {
  var builder = Builder()
  (ask, reader) = (builder.effect("ask", 0), builder.handler("reader"))
  builder.on(reader, ask, (edit f, request) => f.return_with(request.state))
  builder.on_return(reader, (edit f, _, value) => f.return_with(value))
  expect builder.on(
    reader,
    ask,
    (edit f, request) => f.return_with(request.state),
  ) fails BuildError { name: "reader.ask", mistake: :defined_twice }

  expect builder.on_return(reader, (edit f, _, value) => f.return_with(value)) fails BuildError {
    name: "reader.return",
    mistake: :defined_twice,
  }
}

test "a request and a handler's body have to match their declarations" {
  var builder = Builder()
  (tell, writer, body) =
    (builder.effect("tell", 1), builder.handler("writer"), builder.declare("body", 1))
  expect builder.function("f", 0, (edit f) => f.return_with(f.perform(tell, []))) fails BuildError {
    mistake: :wrong_argument_count,
    ..,
  }

  expect builder.function(
    "f",
    0,
    (edit f) => f.return_with(f.handle(writer, number(0), body, [])),
  ) fails BuildError { mistake: :wrong_argument_count, .. }

  expect mistake_in((edit f) => f.return_with(f.perform(tell, [number(0)]))) == :foreign_name
}

test "an id that a builder never gave out is refused" {
  var other = Builder(), builder = Builder()
  (function, effect, handler) = (other.declare("f", 0), other.effect("e", 0), other.handler("h"))
  expect builder.define(function, (edit _) => {}) fails BuildError { mistake: :foreign_name, .. }
  expect builder.on(handler, effect, (edit _, _) => {}) fails BuildError {
    mistake: :foreign_name,
    ..,
  }

  expect builder.on_return(handler, (edit _, _, _) => {}) fails BuildError {
    mistake: :foreign_name,
    ..,
  }

  expect mistake_in((edit f) => f.return_with(f.handle(handler, number(0), function, [])))
    == :foreign_name
}

expect "{BuildError { name: "f", mistake: :unset_local }}" == "f can read a local before it's set"
