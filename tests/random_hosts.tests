// Runs random programs for a random host, on both the machine and the model.

import effects {
  Builder, EffectId, Fault, Given, HandlerId, HostValue, Program, Refusal, Run, number,
}
import random { Rng }
import ./agreement { are_alike, expect_same_outcome, is_same_fault }
import ./building { Shaping }
import ./helpers { asked, ended, halves, holds_nothing }
import ./idioms
import ./model { Code, Model, Script, Value }
import ./scripts

// How much there was to check, so that a test can tell that it was enough.
pub data Tally {
  answers: Int = 0,
  stale: Int = 0,
  continuations: Int = 0,
  results: Int = 0,
  faults: Int = 0,
}

// `usable` has what the host has seen and may still use, and `opened` is those whose halves it has
// seen.
type Host {
  script: Script,
  rng: Rng,
  run: Run,
  plain: Model,
  usable: Map<Value, HostValue> = Map(),
  opened: Set<Value> = Set(),
  stale: List<HostValue> = [],
  foreign: List<HostValue> = [],
}

// An id names whatever has the same number, so these are also any script's.
fn effect_ids() -> List<EffectId> {
  var builder = Builder()
  List.filled_by(4, _ => builder.effect("", 0))
}

fn last_handler(script: Script) -> HandlerId {
  var builder = Builder()
  script.handlers.map(_ => builder.handler(""))[script.handlers.size - 1]
}

fn script_for(seed: u64) -> Script {
  var script = match seed % 4 {
    0 => idioms.idiomatic_script(seed)
    1 => scripts.careless_script(seed)
    else => scripts.random_script(seed)
  }

  scripts.leave_to_host(edit script)
  script
}

// Returns none if the program goes on too long before it first stops.
fn Host.start(seed: u64) -> Host? {
  var rng = random.new(~seed)
  (script, hosted) = (script_for(seed), [0, 1, 2, 3].filter(_ => rng.chance(0.95)))
  var trial = Model(script, hosted)
  _ = trial.go_on(1000) catch stop {
    if stop is :out_of_fuel { return none }
  }

  (builder, main) = building.build(script, Shaping { seed })
  run = Program(builder).start(main, [], hosted.map(effect => effect_ids()[effect]))
  Host { script, rng, run, plain: Model(script, hosted) }
}

// Runs the model up to where the machine is about to go, since a program may never stop. Returns
// whether both are then waiting.
fn Host.advance(edit self, edit tally: Tally, go: fn(edit Run) fails Refusal) -> Bool {
  result = @plain.go_on(1000) catch stop {
    if stop is :out_of_fuel { return false }
    go(edit @run)
    expect @run.outcome() fails Fault(fault) and is_same_fault(fault, @script, @plain, stop)
    tally.faults += 1
    return false
  }

  go(edit @run)
  wanted = result else return true
  expect_same_outcome(ended(@run), @plain, wanted)
  tally.results += 1
  false
}

fn Host.play(
  edit self,
  edit tally: Tally,
  requests: Int,
  inspect: fn(Run, Given, [HostValue]) fails Refusal,
) {
  for _ in 0..requests {
    (effect, arguments) = copy (@plain.request else panic("the model is waiting"))
    seen = asked(@run, effect_ids()[effect])
    expect seen.size == arguments.size
    for at, argument in arguments { @see(argument, seen[at]) }
    for _ in 0..@rng.below(6) { @act(edit tally) }
    if @rng.chance(0.05) {
      var other = Host { ..self, rng: random.new(@rng.next()) }
      other.play(edit tally, requests / 8, inspect)
      @foreign.extend(other.usable.values() + other.stale.last_items(8))
    }

    @make_mistakes(edit tally)
    if not @answer(edit tally, inspect) { return }
  }
}

fn Host.see(edit self, value: Value, seen: HostValue) {
  if value is :number(n) {
    expect seen == :number(n)
    return
  }

  expect (value, seen) is ((:pair(_), :pair(_)) | (:continuation(_), :continuation(_)))
  expect @usable.get_or_insert(value, seen) == seen
}

fn Host.open(edit self, value: Value) {
  :pair(index) = value else return
  (first, second) = halves(edit @run, @usable[value])
  @see(@plain.pairs[index].0, first)
  @see(@plain.pairs[index].1, second)
  @opened.add(value)
}

fn Host.act(edit self, edit tally: Tally) {
  match @rng.below(4) {
    0 => {
      first_new = @plain.pairs.size
      (value, given) = @invent(edit tally)
      @see(value, @run.keep(given))
      if value is not :number(_) { @plain.kept.push(value) }
      for index in reverse first_new..@plain.pairs.size { @open(:pair(index)) }
    }
    1 => {
      @run.let_go(@stop_keeping() else return)
      @forget_unreachable()
    }
    else => for value in @usable.keys() { @open(value) }
  }
}

fn Host.stop_keeping(edit self) -> HostValue? {
  if @plain.kept.is_empty() { return none }
  @usable[@plain.kept.swap_remove(@rng.below(@plain.kept.size))]
}

fn Host.invent(edit self, edit tally: Tally) -> (Value, Given) {
  if @rng.chance(0.25) {
    (first, second) = (@invent(edit tally), @invent(edit tally))
    return (@plain.pair(first.0, second.0), :pair(first.1, second.1))
  }

  if @rng.chance(0.5) and @rng.choice(@usable.keys()) is some(value) {
    tally.continuations += Int(value is :continuation(_))
    return (value, :value(@usable[value]))
  }

  n = @rng.below(10)
  (:number(n), :number(n))
}

fn Host.make_mistakes(edit self, edit tally: Tally) {
  kept = @plain.kept.map(value => @usable[value])
  for stale in copy @stale.last_items(8) {
    expect @run.answer(:pair(Given.list([1]), :value(stale)), kept) fails :already_let_go
    expect @run.answer(:number(0), kept + [stale]) fails :already_let_go
    tally.stale += 1
  }

  for value in @foreign {
    _ = @run.numbers(value) catch :already_let_go { continue }
    expect @usable.values().has(value)
  }
}

fn Host.answer(
  edit self,
  edit tally: Tally,
  inspect: fn(Run, Given, [HostValue]) fails Refusal,
) -> Bool {
  (value, given) = @invent(edit tally)
  var letting_go = List<HostValue>()
  while @rng.chance(0.3) { letting_go.push(@stop_keeping() else break) }
  inspect(@run, given, letting_go)
  @plain.answer(value)
  @forget_unreachable()
  tally.answers += 1
  @advance(edit tally, (edit run) => run.answer(given, letting_go))
}

fn Host.forget_unreachable(edit self) {
  var pending = copy @plain.kept, reached = Set<Value>()
  if @plain.request is some((_, arguments)) { pending.extend(arguments) }
  while pending.pop() is some(value) {
    if reached.add(value) and @opened.has(value) and value is :pair(index) {
      pending.extend([@plain.pairs[index].0, @plain.pairs[index].1])
    }
  }

  @stale.extend(@usable.filter_map((value, seen) => if reached.has(value) {
    none
  } else {
    some(seen)
  }))

  @usable.retain((value, _) => reached.has(value))
  @opened.retain(value => reached.has(value))
}

// `inspect` is shown each answer, and what's let go with it, before the run is.
pub fn compare(seed: u64, edit tally: Tally, inspect: fn(Run, Given, [HostValue]) fails Refusal) {
  var host = Host.start(seed) else return
  if host.advance(edit tally, (edit _) => {}) { host.play(edit tally, 60, inspect) }
}

test "a random host sees what it would on the model, and can use just what it hasn't let go" (
  seed: u64,
) {
  var tally = Tally {}
  compare(seed, edit tally, (_, _, _) => {})
}

test "so do some fixed ones, which give back continuations and end in both ways" {
  set_time_limit(120s)
  var tally = Tally {}
  for seed in u64(0)..600 {
    compare(seed, edit tally, (_, _, _) => {})
  }

  expect tally.answers > 3000 and tally.stale > 3000 and tally.continuations > 200
  expect tally.results > 300 and tally.faults > 50
}

test "a host gets the same result, captures and copies as an outermost handler with its answers" {
  set_time_limit(120s)
  var compared = 0
  for seed in u64(0)..300 {
    var script = script_for(seed)
    (builder, main) = building.build(script, Shaping { seed })

    // All three answer with the first argument, or else 0. The machine's clauses aren't built from
    // the script, since a shaped one may do more after it resumes, and so make a capture of its
    // own.
    var handling = copy builder
    for effect, count in script.argument_counts {
      handling.on(last_handler(script), effect_ids()[effect], (edit f, request) => {
        answer = request.arguments.first() else number(0)
        f.return_with(f.resume(request.continuation, answer, request.state))
      })

      script.handlers[script.handlers.size - 1].clauses[effect] = script.code.size
      script.code.push(Code {
        parameter_count: 2 + count,
        steps: [:resume(0, [:local(0), :local(2), :local(1)]), :return_with(:local(0))],
      })
    }

    var plain = Model(script)
    wanted = plain.run(3000) catch _ { continue }
    var run = Program(builder).start(main, [], effect_ids())
    while run.request() is some(request) {
      run.answer(:value(request.arguments.first() else :number(0)))
    }

    (outcome, handled) = (ended(run), Program(handling).run(main))
    expect are_alike(outcome, outcome.value(), plain, wanted, 8)
    expect outcome.statistics.continuations_captured == handled.statistics.continuations_captured
    expect outcome.statistics.continuations_copied == handled.statistics.continuations_copied
    compared += 1
  }

  expect compared > 150
}
