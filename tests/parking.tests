// A host that holds paused tasks, and gives them back as an event loop would.

import effects { Builder, EffectId, Given, HostValue, Outcome, Program, Run, number }
import ../support/programs { add_keeper }
import ./helpers { asked, deep_asker, ended, holds_nothing, wrap }

data EventLoop { run: Run, print: EffectId, next: EffectId, tasks: List<HostValue> }

// Parks three tasks, and keeps those that are listed. Task i returns i times what it's resumed
// with.
fn EventLoop.new(kept: [Int]) -> EventLoop {
  var builder = Builder()
  (print, next) = (builder.effect("print", 1), builder.effect("next", 0))
  (pause, park) = (builder.effect("pause", 0), builder.effect("park", 1))
  parker = builder.handler("parker")
  builder.on(parker, pause, (edit f, request) => {
    f.perform(park, [request.continuation])
    f.return_with(number(0))
  })

  task = builder.function("task", 1, (edit f) => {
    f.return_with(f.multiply(f.parameter(0), f.perform(pause, [])))
  })

  main = builder.function("main", 0, (edit f) => {
    for i in 1..=3 { f.handle(parker, number(0), task, [number(i)]) }
    ready = f.perform(next, [])
    f.repeat_while(:is_pair(ready), (edit step) => {
      (paused, value) = step.split(ready)
      step.perform(print, [step.resume(paused, value, number(0))])
      step.set(ready, step.perform(next, []))
    })

    f.return_with(number(0))
  })

  var run = Program(builder).start(main, [], [print, park, next]), tasks = List<HostValue>()
  for i in 1..=3 {
    paused = asked(run, park)[0]
    expect paused is :continuation(_)
    tasks.push(paused)
    if kept.has(i) { run.keep(:value(paused)) }
    run.answer(:number(0))
  }

  EventLoop { run, print, next, tasks }
}

fn EventLoop.ready(self, i: Int, n: Int) -> Given { :pair(:value(@tasks[i - 1]), :number(n)) }

// Gives back task i with a number, and returns what's printed.
fn EventLoop.wake(edit self, i: Int, n: Int, keeps: Bool = false) -> Int {
  expect asked(@run, @next).is_empty()
  letting_go: List<HostValue> = if keeps { [] } else { [@tasks[i - 1]] }
  @run.answer(@ready(i, n), letting_go)
  [:number(printed)] = asked(@run, @print) else panic("main prints a number")
  @run.answer(:number(0))
  printed
}

fn EventLoop.finish(edit self) -> Outcome {
  @run.answer(:number(0))
  expect ended(@run).number() == 0 and holds_nothing(ended(@run))
  ended(@run)
}

test "a task that's let go as it's given back isn't copied, and one that's never used is freed" {
  var host = EventLoop([1, 2, 3])
  expect host.wake(3, 10) == 30 and host.wake(1, 20) == 20
  expect host.finish().statistics.continuations_copied == 0
}

test "a task that the host goes on keeping is copied" {
  var host = EventLoop([1, 2, 3])
  expect host.wake(3, 9, keeps: true) == 27
  expect host.wake(3, 10) == 30 and host.wake(1, 20) == 20
  expect host.finish().statistics.continuations_copied == 1
}

test "a refused answer lets go of nothing" {
  var host = EventLoop([1, 3])
  expect host.wake(3, 10) == 30
  expect host.run.answer(host.ready(3, 1)) fails :already_let_go
  expect host.run.answer(host.ready(2, 1)) fails :already_let_go
  expect host.wake(1, 1 << 62) fails :number_out_of_range
  expect host.wake(1, 20) == 20
  expect host.finish().statistics.continuations_copied == 0
}

test "kept tasks work in a run and in its copy" {
  var host = EventLoop([1, 2, 3])
  var other = copy host
  expect host.wake(3, 10) == 30 and other.wake(3, 11) == 33
  expect host.finish().statistics.continuations_copied == 0
  expect other.wake(2, 4) == 8
  expect other.finish().statistics.continuations_copied == 0
}

test "a clause that's parked on top of deep work can be given back twice" {
  var builder = Builder()
  (pick, choose) = (builder.effect("pick", 0), builder.effect("choose", 0))
  (park, next) = (builder.effect("park", 1), builder.effect("next", 0))
  (picker, keeper) = (builder.handler("picker"), add_keeper(edit builder, choose))
  builder.on(picker, pick, (edit f, request) => {
    answer = f.add(f.perform(choose, []), number(1))
    f.return_with(f.resume(request.continuation, answer, request.state))
  })

  body = wrap(edit builder, picker, 0, deep_asker(edit builder, 1000, pick))
  main = builder.function("main", 0, (edit f) => {
    f.perform(park, [f.handle(keeper, number(0), body, [])])
    first = f.resume(f.perform(next, []), number(10), number(0))
    f.return_with(f.add(first, f.resume(f.perform(next, []), number(20), number(0))))
  })

  var run = Program(builder).start(main, [], [park, next])
  task = run.keep(:value(asked(run, park)[0]))
  run.answer(:number(0))
  run.answer(:value(task))
  run.answer(:value(task), letting_go: [task])
  expect ended(run).number() == 1_001_032 and holds_nothing(ended(run))
  counts = ended(run).statistics
  expect counts.continuations_captured == 2 and counts.continuations_copied == 2
}
