import random
import ./body { Body, Operand, number }
import ./builder { Builder }
import ./holding { Holding }
import ./sets { node_count }
import ./simplify { Analyzed, checked }
import ./slots { Layout }
import ./source { BuildError, Function }

fn function_of(parameter_count: Size, write: fn(edit Body) fails BuildError) -> Function {
  var builder = Builder()
  _ = builder.function("f", parameter_count, write)
  builder.source.functions[0]
}

test "a local is live until its last read, and all the way round a loop that reads it" {
  Analyzed { flow, .. } = checked(function_of(2, (edit f) => {
    (count, step) = (f.parameter(0), f.parameter(1))
    start = f.label()
    f.place(start)
    f.set(count, f.subtract(count, step))
    f.jump_if(:less(number(0), count), start)
    f.return_with(count)
  }))

  expect flow.live.map(set => flow.sets.members(set)) == [[0, 1], [0]]

  // The subtraction replaces the count, and the return uses it up.
  expect flow.usage.map(usage => usage.is_last_read)
    == [[false, false, false], [true, false, false], [false, false, false], [true, false, false]]
}

test "a local that's set on only one path can't be read" {
  function = function_of(1, (edit f) => {
    var maybe = number(0)
    f.when(:equal(f.parameter(0), number(0)), (edit then) => { maybe = then.variable(number(1)) })
    f.return_with(maybe)
  })

  expect checked(function) fails BuildError { name: "f", mistake: :unset_local }
}

test "every path has to return" {
  function = function_of(1, (edit f) => {
    f.when(:equal(f.parameter(0), number(0)), (edit then) => then.return_with(number(1)))
  })

  expect checked(function) fails BuildError { name: "f", mistake: :missing_return }
}

test "instructions that can't be reached are left out" {
  Analyzed { code, .. } = checked(function_of(0, (edit f) => {
    f.return_with(number(1))
    _ = f.add(number(1), number(2))
  }))

  expect code.instructions.size == 1
}

test "a long chain of temporaries shares one slot, and leaves a live parameter's alone" {
  function = function_of(1, (edit f) => {
    var sum = number(0)
    for _ in 0..100 { sum = f.add(sum, f.parameter(0)) }
    f.return_with(f.add(sum, f.parameter(0)))
  })

  Analyzed { code, flow } = checked(function)
  layout = Layout(code, flow)
  expect layout.frame_size == 3 and layout.slots[0] == 1
  expect layout.slots[1..=100].all(slot => slot == 2)
}

// A function of 200 parameters that jumps anywhere, so its loops may have several ways in.
fn tangle(seed: u64) -> Function {
  var rng = random.new(seed)
  function_of(200, (edit f) => {
    locals = List.filled_by(12, _ => f.parameter(rng.below(200)))
    labels = List.filled_by(30, _ => f.label())
    for label in labels {
      f.place(label)
      (a, b, target) = (locals[rng.below(12)], locals[rng.below(12)], labels[rng.below(30)])
      match rng.below(16) {
        0 => f.return_with(a)
        1..=2 => f.jump(target)
        3..=5 => f.jump_if(:is_number(a), target)
        6..=7 => f.jump_if(:less(a, b), target)
        8..=10 => f.set(a, f.pair(b, b))
        11..=12 => f.set(a, number(0))
        else => f.set(a, b)
      }
    }

    f.return_with(locals[0])
  })
}

// The locals that are live before each instruction, found without blocks or shared sets.
fn plainly_live(code: Code) -> List<Set<Size>> {
  labels = code.label_positions()
  var live = List.filled(code.instructions.size, Set<Size>()), has_changed = true
  while replace(edit has_changed, false) {
    for at, instruction in reverse code.instructions {
      var locals = Set<Size>()
      if instruction.action.falls_through() { locals.add_all(live[at + 1]) }
      if instruction.action.target() is some(label) { locals.add_all(live[labels[label]]) }
      locals.retain(local => not instruction.writes(local))
      instruction.each_read(local => { locals.add(local) })
      if locals != live[at] { has_changed = true }
      live[at] = locals
    }
  }

  live
}

test "whatever the jumps, just the needed locals are live, and each has its own slot" (seed: u64) {
  Analyzed { code, flow } = checked(tangle(seed))
  (live, slots) = (plainly_live(code), Layout(code, flow).slots)
  for index, block in flow.blocks {
    expect Set.of(flow.sets.members(flow.live[index])) == live[block.start]
  }

  for at, locals in live {
    expect Set.of(locals.map(local => slots[local])).size == locals.size
    code.instructions[at].each_written(written => {
      expect live[at + 1].all(local => local == written or slots[local] != slots[written])
    })
  }
}

fn expect_holders_counted(function: Function) {
  Analyzed { code, flow } = checked(function)
  live = plainly_live(code)
  var holding = Holding(code, flow)
  for index, block in flow.blocks {
    for (successor, is_taken) in [(block.next, false), (block.target, true)] {
      next = successor else continue
      holding.enter(index)
      for at in block.start..block.end { holding.step(code.instructions[at], flow.usage[at]) }
      shown = code.instructions[block.end - 1].number_shown(is_taken)
      held = Set.of(holding.sets.members(holding.locals).filter(local => shown != local))
      needed = live[flow.blocks[next].start]
      expect Set.of(holding.dropped(code, flow, index, next, is_taken)) == held.difference(needed)
      holding.enter(next)
      expect held.intersection(needed).all(local => holding.has(local))
    }
  }
}

test "whatever the jumps, a holder is either released or still needed and counted" (seed: u64) {
  expect_holders_counted(tangle(seed))
}

// A way for a value to get from one local to another.
type Hop = direct | conditional | by_temporary | unless_number | in_own_loop | after_exit

fn Hop.write(self, edit f: Body, to: Operand, from: Operand) {
  (given, zero) = (f.parameter(0), number(0))
  match self {
    :direct => f.set(to, from)
    :conditional => f.when(:equal(given, zero), (edit then) => then.set(to, from))
    :by_temporary => {
      temporary = f.variable(from)
      f.set(from, zero)
      f.set(to, temporary)
    }
    :unless_number => f.when(:is_pair(from), (edit then) => then.set(to, from))
    :in_own_loop => f.repeat_while(:equal(given, zero), (edit step) => step.set(to, from))
    :after_exit => {
      f.when(:equal(given, zero), (edit then) => then.return_with(zero))
      f.set(to, from)
    }
  }
}

// A loop that hands a pair along a chain of locals, which start as numbers. The hops take turns
// among `kinds`, and are written from the end of the chain back to its start, unless they're
// shuffled.
data Chain { first: Hop, kinds: List<Hop>, shuffle_seed: u64? }

fn Chain.function(self, length: Size) -> Function {
  kinds = [@first] + @kinds
  var order = List.filled_by(length - 1, at => at)
  if @shuffle_seed is some(seed) {
    var rng = random.new(seed)
    rng.shuffle(edit order)
  }

  function_of(1, (edit f) => {
    line = List.filled_by(length, _ => f.variable(number(0)))
    f.repeat_while(:is_number(line[0]), (edit step) => {
      for at in order {
        kinds[at % kinds.size].write(edit step, line[at], line[at + 1])
      }

      step.set(line[length - 1], step.pair(number(1), number(0)))
    })

    f.return_with(line[0])
  })
}

test "so it is however many turns of a loop a pair takes to reach a local" (chain: Chain) {
  expect_holders_counted(chain.function(24))
}

test "finding the holders takes memory in proportion to the length of any chain" (chain: Chain) {
  set_time_limit(120s)
  Analyzed { code, flow } = checked(chain.function(1000))
  expect node_count(Holding(code, flow).sets) <= 50 * code.instructions.size
}
