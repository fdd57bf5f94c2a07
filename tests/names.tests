// A local or a label that the host has kept from an earlier writing of a function.

import effects { Body, BuildError, Builder, FunctionId, Label, Operand, Program, number }

data HostError {}

data Names { local: Operand, label: Label }

// Makes a variable and a label, at the start of a function.
fn make_names(edit f: Body, value: Int) -> Names {
  names = Names { local: f.variable(number(value)), label: f.label() }
  f.place(names.label)
  names
}

type Earlier = function | clause | first_try

test "a local or a label from a function that failed is refused in the next" {
  (earlier, uses_label) = (each(Earlier.all), each(false, true))
  var builder = Builder(), saved = List<Names>()
  (ask, handler) = (builder.effect("ask", 0), builder.handler("handler"))
  declared = if earlier is :first_try { some(builder.declare("b", 0)) } else { none }
  {
    match (earlier, declared) {
      (_, some(id)) => builder.define(id, (edit f) => save_and_fail(edit f, edit saved))
      (:clause, _) => builder.on(handler, ask, (edit f, _) => save_and_fail(edit f, edit saved))
      else => _ = builder.function("a", 0, (edit f) => save_and_fail(edit f, edit saved))
    }
  } catch HostError(_) {}

  expect write_b(edit builder, declared, (edit f) => {
    // A clause has two parameters, so its first variable has the number of a function's third.
    for _ in 0..3 { _ = make_names(edit f, 222) }
    if uses_label { f.jump(saved[0].label) } else { f.return_with(saved[0].local) }
  }) fails BuildError { name: "b", mistake: :foreign_name }

  b = write_b(edit builder, declared, (edit f) => f.return_with(make_names(edit f, 222).local))
  expect Program(builder).run(b).number() == 222
}

fn save_and_fail(edit f: Body, edit saved: List<Names>) {
  saved.push(make_names(edit f, 111))
  fail HostError {}
}

fn write_b(
  edit builder: Builder,
  declared: FunctionId?,
  write: fn(edit Body) fails BuildError,
) -> FunctionId {
  id = declared else return builder.function("b", 0, write)
  builder.define(id, write)
  id
}

// The ways to write a function. Several writings may be tries at the same one.
type Way = function | define(Bool) | on(Bool) | on_return(Bool)

// One that's `empty` succeeds, but leaves a declared function to be defined again.
type Ending = returns | empty | host_fails | is_refused

// Expects each earlier name to be refused wherever it could be used, and then adds its own.
fn try_names(edit f: Body, ending: Ending, edit earlier: List<Names>) {
  if ending is :empty {
    return earlier.push(Names { local: f.parameter(0), label: f.label() })
  }

  own = List.filled_by(4, value => make_names(edit f, value))
  for names in earlier {
    expect f.return_with(names.local) fails BuildError { mistake: :foreign_name, .. }
    expect f.set(names.local, number(0)) fails BuildError { mistake: :foreign_name, .. }
    expect f.jump(names.label) fails BuildError { mistake: :foreign_name, .. }
    expect f.place(names.label) fails BuildError { mistake: :foreign_name, .. }
  }

  for names in own { f.jump_if(:is_pair(names.local), names.label) }
  earlier.push(own[0])
  if ending is :host_fails { fail HostError {} }
  if ending is :is_refused { f.jump(f.label()) } else { f.return_with(own[0].local) }
}

test "a local or a label works only in the writing that made it" (writings: List<(Way, Ending)>) {
  var builder = Builder(), earlier = List<Names>()
  ask = builder.effect("ask", 0)
  declared = [builder.declare("first", 2), builder.declare("second", 2)]
  handlers = [builder.handler("first"), builder.handler("second")]
  for (way, ending) in writings {
    {
      match way {
        :function =>
          _ = builder.function("f", 2, (edit f) => try_names(edit f, ending, edit earlier))
        :define(is_second) => builder.define(
          declared[Int(is_second)],
          (edit f) => try_names(edit f, ending, edit earlier),
        )
        :on(is_second) => builder.on(
          handlers[Int(is_second)],
          ask,
          (edit f, _) => try_names(edit f, ending, edit earlier),
        )
        :on_return(is_second) => builder.on_return(
          handlers[Int(is_second)],
          (edit f, _, _) => try_names(edit f, ending, edit earlier),
        )
      }
    } catch error {
      expect error is (HostError(_)
        | BuildError { mistake: :defined_twice | :label_never_placed, .. })
    }
  }
}
