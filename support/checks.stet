// What the programs that test/ runs use to measure and report.

import unix

pub data Failed { what: Text }

pub fn check(holds: Bool, what: Str) {
  if not holds { fail Failed { what } }
  Console.print("ok: {what}")
}

// The most memory that the whole process has had, in bytes.
pub fn peak_memory() -> Int {
  :ok(_, _, peak) = Process.resource_usage() else fail Failed { what: "measuring the memory" }
  peak
}
