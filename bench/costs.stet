// Checks what things cost, for test/costs.sh. The costs are only compared with each other, so the
// computer's own speed doesn't matter.

import ./workloads { Workload }

data TooSlow { what: Text, time: F64, yardstick: F64 }

fn check_under_twice(time: F64, yardstick: F64, what: Str) {
  if not time < 2.0 * yardstick { fail TooSlow { what, time, yardstick } }
  Console.print("ok: {what} ({time.to_fixed(1)} ns against {yardstick.to_fixed(1)})")
}

fn main() {
  chosen = [
    Workload.call,
    :answer,
    :distant_answer,
    :keyed_answer,
    :pair_state,
    :resume_once,
    :resume_deep,
  ]

  // Short rounds, and many, so that some go undisturbed on a busy computer.
  [call, answer, distant, keyed, pair, shallow, deep] =
    workloads.best_times(chosen, 500_000, 200) else never
  check_under_twice(answer, call, "an answer costs less than two calls")
  check_under_twice(distant, call, "so does one from past 1,000 other handlers")
  check_under_twice(keyed, call, "so does one by a clause that might have passed it on")
  check_under_twice(pair, call, "so does reading a state that's a pair")
  check_under_twice(deep, shallow, "capturing 100,000 frames costs about as much as capturing one")

  moves = [Workload.move_once, :move_deep, :move_clause, :move_clause_deep]
  [moved, moved_deep, clause, clause_deep] = workloads.best_times(moves, 500_000, 15) else never
  check_under_twice(moved_deep, moved, "so does resuming a million under other handlers")
  check_under_twice(clause_deep, clause, "resuming a clause costs nothing for its requester's work")
}
