// Prints what each of the machine's control operations costs, with the loop around it.

import ./workloads { Workload }

const steps = 2_000_000
const rounds = 9

fn main() {
  for index, time in workloads.best_times(Workload.all, steps, rounds) {
    Console.print("{time.to_fixed(1).pad_start(7)} ns  {Workload.all[index].title}")
  }
}
