// Builds, compiles and runs a function that works out a long list's items from first to last, and
// then pairs them from last to first. It's given a kind of item and a count, and fails if the host
// takes too much memory. That's measured for the whole process, so a run has only one list.

import effects { Body, Builder, FunctionId, Operand, Program, number }
import unix

const most_bytes = 200_000_000

// Item i is `down(i % 3)`, or `if_zero` in place of 0.
table Item | if_zero: Int {
  call     | 0
  branch   | 3
}

type Problem = bad_arguments | wrong_list | unmeasured | too_much_memory

data Callees { down: FunctionId }

fn add_callees(edit builder: Builder) -> Callees {
  down = builder.declare("down", 1)
  builder.define(down, (edit f) => {
    f.when(:equal(f.parameter(0), number(0)), (edit then) => then.return_with(number(0)))
    f.return_with(f.add(f.call(down, [f.subtract(f.parameter(0), number(1))]), number(1)))
  })

  Callees { down }
}

fn Item.write(self, edit f: Body, callees: Callees, index: Int) -> Operand {
  value = f.call(callees.down, [number(index % 3)])
  (zero, three) = (number(0), number(3))
  match self {
    :call => {}
    :branch => f.when(:equal(value, zero), (edit then) => then.set(value, three))
  }

  value
}

fn run(items: [Item]) {
  var builder = Builder()
  callees = add_callees(edit builder)
  function = builder.function("list", 0, (edit f) => {
    values = List.filled_by(items.size, index => items[index].write(edit f, callees, index))
    var list = number(0)
    for value in reverse values { list = f.pair(value, list) }
    f.return_with(list)
  })

  wanted = List.filled_by(items.size, i => if i % 3 == 0 { items[i].if_zero } else { i % 3 })
  if Program(builder).run(function).numbers() != wanted { fail Problem.wrong_list }
}

fn main() {
  [name, size] = Env.args() else fail Problem.bad_arguments
  count = size.to_int() else fail Problem.bad_arguments
  kinds = Item.all.filter(item => name == item.name)
  if kinds.is_empty() { fail Problem.bad_arguments }
  start = Clock.monotonic()
  run(List.filled(count, kinds[0]))
  elapsed = Clock.monotonic() - start
  :ok(_, _, peak) = Process.resource_usage() else fail Problem.unmeasured
  Console.print("{count} items, {name}: {peak / 1_000_000} MB, {elapsed.ms()} ms")
  if peak > most_bytes { fail Problem.too_much_memory }
}
