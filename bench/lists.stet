// Builds, compiles and runs a function that works out a long list's items from first to last, and
// then pairs them from last to first. It's given a kind of item, or "mixed", and a count. It fails
// if the host takes too much memory. That's measured for the whole process, so a run has one list.

import effects { Body, Builder, EffectId, FunctionId, HandlerId, Operand, Program, number }
import random
import ../support/checks { peak_memory }
import ../support/programs { Descent, add_down }

const most_bytes = 200_000_000

// Item i is `down(i % 3)`, or `if_zero` in place of 0.
table Item       | if_zero: Int {
  call           | 0
  branch         | 3
  if_else        | 3
  kind_test      | 0
  inlined_branch | 3
  loop_of_pairs  | 0
  request        | 0
  handled        | 0
}

type Problem = bad_arguments | wrong_list | too_much_memory

data Callees { down: FunctionId, or_three: FunctionId, echo: EffectId, echoer: HandlerId }

fn add_callees(edit builder: Builder) -> Callees {
  down = add_down(edit builder, Descent {}, (edit _) => number(0))
  or_three = builder.function("or_three", 1, (edit f) => {
    f.when(:equal(f.parameter(0), number(0)), (edit then) => then.return_with(number(3)))
    f.return_with(f.parameter(0))
  })

  (echo, echoer) = (builder.effect("echo", 1), builder.handler("echoer"))
  builder.on(echoer, echo, (edit f, request) => {
    f.return_with(f.resume(request.continuation, request.arguments[0], request.state))
  })

  Callees { down, or_three, echo, echoer }
}

fn Item.write(self, edit f: Body, callees: Callees, index: Int) -> Operand {
  value = f.call(callees.down, [number(index % 3)])
  (zero, three) = (number(0), number(3))
  match self {
    :call => {}
    :branch => f.when(:equal(value, zero), (edit then) => then.set(value, three))
    :if_else => {
      (otherwise, end) = (f.label(), f.label())
      f.jump_if(:not_equal(value, zero), otherwise)
      f.set(value, f.call(callees.down, [three]))
      f.jump(end)
      f.place(otherwise)
      f.set(value, f.call(callees.down, [value]))
      f.place(end)
    }
    :kind_test => f.when(:is_pair(value), (edit then) => then.set(value, then.split(value).0))
    :inlined_branch => return f.call(callees.or_three, [value])
    :loop_of_pairs => {
      (list, n) = (f.variable(zero), f.variable(zero))
      f.repeat_while(:less(n, value), (edit step) => {
        step.set(n, step.add(n, number(1)))
        step.set(list, step.pair(n, list))
      })

      f.when(:is_pair(list), (edit then) => then.set(list, then.split(list).0))
      return list
    }
    :request => return f.perform(callees.echo, [value])
    :handled => return f.handle(callees.echoer, zero, callees.down, [value])
  }

  value
}

fn run(items: [Item]) {
  var builder = Builder()
  callees = add_callees(edit builder)
  function = builder.function("list", 0, (edit f) => {
    values = List.filled_by(items.size, index => items[index].write(edit f, callees, index))
    var list = number(0)
    for value in reverse values { list = f.pair(value, list) }
    f.return_with(list)
  })

  start = builder.function("start", 0, (edit f) => {
    f.return_with(f.handle(callees.echoer, number(0), function, []))
  })

  wanted = List.filled_by(items.size, i => if i % 3 == 0 { items[i].if_zero } else { i % 3 })
  if Program(builder).run(start).numbers() != wanted { fail Problem.wrong_list }
}

fn main() {
  [name, size] = Env.args() else fail Problem.bad_arguments
  count = size.to_int() else fail Problem.bad_arguments
  kinds = Item.all.filter(item => name == item.name or name == "mixed")
  if kinds.is_empty() { fail Problem.bad_arguments }
  var rng = random.new(1)
  start = Clock.monotonic()
  run(List.filled_by(count, _ => kinds[rng.below(kinds.size)]))
  elapsed = Clock.monotonic() - start
  peak = peak_memory()
  Console.print("{count} items, {name}: {peak / 1_000_000} MB, {elapsed.ms()} ms")
  if peak > most_bytes { fail Problem.too_much_memory }
}
