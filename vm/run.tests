// Brings random hosts' runs to their limit, and compares each refusal with what happens if the
// value is simply built.

import ../tests/helpers { padded }
import ../tests/random_hosts { Tally }
import ./memory { leave_spare }

// How many answers freed pairs, and how many of those freed paused work too.
data Freeing { pairs: Int = 0, work: Int = 0 }

fn can_build(take memory: Memory, plan: Plan) -> Bool {
  _ = plan.build(edit memory, _ => {}) catch _ { return false }
  true
}

// Adds a pair at a time to an answer, until it's refused.
fn check_limit(
  take run: Run,
  given: Given,
  letting_go: [HostValue],
  spare: Size,
  edit freeing: Freeing,
) {
  :waiting(limited) = edit run.state else panic("the run is waiting")
  leave_spare(edit limited.memory, spare)
  var waiting = copy limited
  kept = waiting.access.kept_words(letting_go)
  var count: Size = 0
  loop {
    value = padded(count, given)
    plan = Plan(value, waiting.access)
    var keeper = copy run
    if can_build(waiting.memory, plan) {
      keeper.keep(value)
    } else {
      expect keeper.keep(value) fails :too_large
    }

    // An answer that fits isn't given, since the program might then never stop.
    var after = copy waiting
    after.exchange(plan, kept)
    fits = can_build(after.memory, plan)
    expect waiting.makes_room_for(plan, kept) == fits
    if not fits {
      expect run.answer(value, letting_go) fails :too_large
      if after.memory.pairs.in_use < waiting.memory.pairs.in_use {
        freeing.pairs += 1
        freeing.work += Int(after.memory.stack.in_use < waiting.memory.stack.in_use)
      }

      return
    }

    count += 1
  }
}

fn check_host(seed: u64, edit freeing: Freeing) {
  var tally = Tally {}
  random_hosts.compare(seed, edit tally, (run, given, letting_go) => {
    check_limit(run, given, letting_go, Int(seed % 49), edit freeing)
  })
}

test "a random host's value is too large just when building it would pass max_bytes" (seed: u64) {
  var freeing = Freeing {}
  check_host(seed, edit freeing)
}

test "so are some fixed hosts', whose answers free pairs and paused work" {
  set_time_limit(120s)
  var freeing = Freeing {}
  for seed in u64(0)..600 { check_host(seed, edit freeing) }
  expect freeing.pairs > 300 and freeing.work > 30
}
