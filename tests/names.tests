// A local or a label that the host has kept from an earlier writing of a function.

import effects { Body, BuildError, Builder, FunctionId, Label, Operand, Program, number }

data HostError {}

data Names { local: Operand, label: Label }

// Makes a variable and a label, at the start of a function.
fn make_names(edit f: Body, value: Int) -> Names {
  names = Names { local: f.variable(number(value)), label: f.label() }
  f.place(names.label)
  names
}

type Earlier = function | clause | first_try

test "a local or a label from a function that failed is refused in the next" {
  (earlier, uses_label) = (each(Earlier.all), each(false, true))
  var builder = Builder(), saved = List<Names>()
  (ask, handler) = (builder.effect("ask", 0), builder.handler("handler"))
  declared = if earlier is :first_try { some(builder.declare("b", 0)) } else { none }
  {
    match (earlier, declared) {
      (_, some(id)) => builder.define(id, (edit f) => save_and_fail(edit f, edit saved))
      (:clause, _) => builder.on(handler, ask, (edit f, _) => save_and_fail(edit f, edit saved))
      else => _ = builder.function("a", 0, (edit f) => save_and_fail(edit f, edit saved))
    }
  } catch HostError(_) {}

  expect write_b(edit builder, declared, (edit f) => {
    // A clause has two parameters, so its first variable has the number of a function's third.
    for _ in 0..3 { _ = make_names(edit f, 222) }
    if uses_label { f.jump(saved[0].label) } else { f.return_with(saved[0].local) }
  }) fails BuildError { name: "b", mistake: :foreign_name }

  b = write_b(edit builder, declared, (edit f) => f.return_with(make_names(edit f, 222).local))
  expect Program(builder).run(b).number() == 222
}

fn save_and_fail(edit f: Body, edit saved: List<Names>) {
  saved.push(make_names(edit f, 111))
  fail HostError {}
}

fn write_b(
  edit builder: Builder,
  declared: FunctionId?,
  write: fn(edit Body) fails BuildError,
) -> FunctionId {
  id = declared else return builder.function("b", 0, write)
  builder.define(id, write)
  id
}
