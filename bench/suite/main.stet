// Builds the suite as one large program, and times each of its jobs, or just those that are named.

import effects { Builder, EffectId, FunctionId, Program, number }
import ./jobs { Job }

const function_count = 2000
const effect_count = 40

data Suite { program: Program, mains: List<FunctionId> }

fn build() -> Suite {
  var builder = Builder()
  mains = Job.all.map(job => job.add_to(edit builder))

  // The jobs have about 12 effects and 40 functions of their own.
  effects = List.filled_by(effect_count - 12, index => builder.effect("effect {index}", 1))
  var library = mains[Int(Job.fibonacci)]
  for index in 0..function_count - 40 {
    library = add_library_function(edit builder, index, library, effects[index % effects.size])
  }

  Suite { program: Program(builder), mains }
}

// Adds a function of 50 instructions, which no job calls.
fn add_library_function(
  edit builder: Builder,
  index: Int,
  callee: FunctionId,
  effect: EffectId,
) -> FunctionId {
  builder.function("library {index}", 1, (edit f) => {
    (n, total, list) = (f.parameter(0), f.variable(number(index)), f.variable(number(0)))
    for step in 1..=4 {
      mixed = f.remainder(f.add(f.multiply(total, number(31)), n), number(10_007))
      f.when(:less(mixed, number(1000 * step)), (edit then) => {
        answer = if step == 4 { then.perform(effect, [mixed]) } else { then.call(callee, [mixed]) }
        then.set(list, then.pair(answer, list))
      })

      f.set(total, f.subtract(f.add(total, mixed), number(step)))
    }

    f.when(:is_pair(list), (edit then) => then.return_with(list))
    f.return_with(total)
  })
}

fn report(name: Str, start: MonotonicTime, detail: Str = "") {
  milliseconds = (Clock.monotonic() - start).float_seconds() * 1000.0
  Console.print("{milliseconds.to_fixed(1).pad_start(8)} ms  {name.pad_end(16)}{detail}".trim_end())
}

fn main() {
  names = Env.args()
  start = Clock.monotonic()
  suite = build()
  report("build", start)
  for index, job in Job.all {
    if not names.is_empty() and not names.any(name => name == job.name) { continue }
    job_start = Clock.monotonic()
    outcome = suite.program.run(suite.mains[index], [job.size])
    if outcome.number() != job.answer { panic("each job has a known answer") }
    report(job.name, job_start, "{outcome.statistics.peak_bytes.with_commas().pad_start(12)} bytes")
  }

  report("in all", start)
}
