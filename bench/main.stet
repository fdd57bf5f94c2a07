// Prints what each of the machine's control operations costs, with the loop around it.

import ./workloads { Workload }

const steps = 2_000_000
const rounds = 9

fn main() {
  for workload in Workload.all {
    compiled = workload.compile()
    var best = F64.infinity()
    for _ in 0..rounds { best = min(best, compiled.time(steps)) }
    Console.print("{best.to_fixed(1).pad_start(7)} ns  {workload.title}")
  }
}
