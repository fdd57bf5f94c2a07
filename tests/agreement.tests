// Runs random programs on both the machine and the model.

import effects { Cause, Fault, Outcome, Program, Value }
import ./building { Shaping }
import ./helpers { holds_nothing }
import ./idioms
import ./model { Model, Script, Stop }
import ./scripts

fn run_on_machine(script: Script, shaping: Shaping) -> Outcome {
  (builder, main) = building.build(script, shaping)
  Program(builder).run(main)
}

// Pairs may share their halves, so they're compared only so far down.
pub fn are_alike(
  outcome: Outcome,
  got: Value,
  plain: Model,
  wanted: model.Value,
  depth: Int,
) -> Bool {
  match (got, wanted) {
    (:number(a), :number(b)) => a == b
    (:continuation, :continuation(_)) => true
    (:pair(id), :pair(index)) => {
      (halves, wanted_halves) = (outcome.split(id), plain.pairs[index])
      depth == 0
        or (are_alike(outcome, halves.0, plain, wanted_halves.0, depth - 1)
          and are_alike(outcome, halves.1, plain, wanted_halves.1, depth - 1))
    }
    else => false
  }
}

// Returns the machine's outcome, or none if the model found the program too long to compare.
fn compare(seed: u64) -> Outcome? {
  compare_script(scripts.random_script(seed), Shaping { seed }) catch Stop(stop) {
    expect stop == :out_of_fuel
    return none
  }
}

// The name that the machine gives to a piece of the script's code.
fn name_of(script: Script, code: Int) -> Text {
  for index, handler in script.handlers {
    if handler.on_return == code { return "handler {index}.return" }
    if handler.clauses.find(code) is some(effect) { return "handler {index}.effect {effect}" }
  }

  "function {code}"
}

fn stop_for(cause: Cause) -> Stop? {
  match cause {
    :not_a_number | :not_a_pair | :not_a_continuation => :wrong_kind
    :overflow => :overflow
    :division_by_zero => :division_by_zero
    :unhandled(_) => :unhandled
    else => none
  }
}

// Whether the machine stopped for the model's reason, and in the same function.
pub fn is_same_fault(fault: Fault, script: Script, plain: Model, stop: Stop) -> Bool {
  stop_for(fault.cause) == stop and fault.name == name_of(script, plain.running)
}

// Expects the model's result, with no needless copy and no leak.
pub fn expect_same_outcome(outcome: Outcome, plain: Model, wanted: model.Value) {
  expect are_alike(outcome, outcome.value(), plain, wanted, 8)
  expect outcome.statistics.continuations_copied <= plain.resumed_while_held

  // Nothing is left but the result, if that's a number or a pair of numbers.
  if outcome.value() is :number(_) { expect holds_nothing(outcome) }
  if outcome.value() is :pair(id) and outcome.split(id) is (:number(_), :number(_)) {
    expect outcome.statistics.pairs_left == 1 and outcome.statistics.segments_left == 0
  }
}

// If the model stops at a fault, the machine has to as well, in the same function, and then this
// fails with that stop.
fn compare_script(script: Script, shaping: Shaping, fuel: Int = 3000) -> Outcome {
  var plain = Model(script)
  wanted = plain.run(fuel) catch stop {
    if stop != :out_of_fuel {
      expect run_on_machine(script, shaping) fails Fault(fault)
        and is_same_fault(fault, script, plain, stop)
    }

    fail stop
  }

  outcome = run_on_machine(script, shaping)
  expect_same_outcome(outcome, plain, wanted)
  outcome
}

test "a random program gets the model's result, with no needless copy and no leak" (seed: u64) {
  _ = compare(seed)
}

test "so do a thousand fixed ones, most of which finish and many of which make copies" {
  set_time_limit(120s)
  var finished = 0, copying = 0
  for seed in 0..1000 {
    outcome = compare(u64(seed)) else continue
    finished += 1
    copying += Int(outcome.statistics.continuations_copied > 0)
  }

  expect finished > 700 and copying > 200
}

test "a careless program gets the model's result or its fault, and never panics" {
  set_time_limit(120s)
  var stops = List<Stop>()
  for seed in 0..500 {
    _ = compare_script(scripts.careless_script(u64(seed)), Shaping {
      seed: u64(seed),
    }) catch Stop(stop) {
      stops.push(stop)
    }
  }

  expect stops.size < 300
  for fault in [Stop.wrong_kind, :unhandled] { expect stops.count(stop => stop == fault) > 20 }
}

test "a program of short functions and clauses gets the model's result or its fault" (seed: u64) {
  _ = compare_script(idioms.idiomatic_script(seed), Shaping { seed }) catch Stop(_) {}
}

test "so do two thousand fixed ones, which end in every way" {
  set_time_limit(120s)
  var stops = List<Stop>()
  for seed in 0..2000 {
    _ = compare_script(idioms.idiomatic_script(u64(seed)), Shaping {
      seed: u64(seed),
    }) catch Stop(stop) {
      stops.push(stop)
    }
  }

  expect stops.size < 1000
  for fault in [Stop.wrong_kind, :overflow, :division_by_zero] {
    expect stops.count(stop => stop == fault) > 10
  }
}

// The model is slow to find out who holds so many continuations, so these have less fuel.
test "so does a program whose clauses are paused and copied" (seed: u64) {
  _ = compare_script(scripts.searching_script(seed), Shaping { seed }, 600) catch Stop(_) {}
}

test "so do three hundred fixed ones, many of which finish" {
  set_time_limit(120s)
  var finished = 0
  for seed in u64(0)..300 {
    _ = compare_script(scripts.searching_script(seed), Shaping { seed }, 600) catch Stop(_) {
      continue
    }

    finished += 1
  }

  expect finished > 100
}

test "so do programs in which half of the frames are wide" {
  set_time_limit(120s)
  var finished = 0
  for seed in u64(0)..120 {
    script = if seed % 2 == 0 { scripts.random_script(seed) } else { idioms.idiomatic_script(seed) }
    _ = compare_script(script, Shaping { seed, wide_share: 1.0 }) catch Stop(_) { continue }
    finished += 1
  }

  expect finished > 60
}

test "a random program finishes within its own peak_bytes, and is stopped a byte below" (
  seed: u64,
) {
  script = if seed % 2 == 0 { scripts.random_script(seed) } else { scripts.searching_script(seed) }
  outcome = compare_script(script, Shaping { seed }, 600) catch Stop(_) { return }
  statistics = outcome.statistics
  (builder, main) = building.build(script, Shaping { seed })
  (program, peak) = (Program(builder), statistics.peak_bytes)
  expect program.run(main, max_bytes: peak).statistics == statistics
  expect program.run(main, max_bytes: peak - 1) fails Fault { cause: :out_of_memory, .. }
}
