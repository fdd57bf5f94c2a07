// A run whose outermost handler is the host.

import ./access { Access, HostValue, PairHandle }
import ./bounds { Checked }
import ./builder { EffectId }
import ./fault { Fault }
import ./given { Given, Plan }
import ./machine { Machine, Question, Stop }
import ./memory { Memory }
import ./outcome { Outcome }
import ./pairs
import ./refusal { Refusal }
import ./word { Word }

pub data HostRequest { effect: EffectId, arguments: List<HostValue> }

// This is an ordinary value. A copy goes on by itself, and dropping a run frees it.
pub type Run { code: Checked, state: State }

// It's `running` only during a call of `answer`.
type State = running | waiting(WaitingRun) | returned(Outcome) | faulted(Fault)

data WaitingRun { memory: Memory, access: Access, question: Question, request: HostRequest }

internal fn Run.new(
  take code: Checked,
  take memory: Memory,
  function: Size,
  arguments: [Given],
) -> Run fails Refusal {
  access = Access()
  plans = arguments.map(argument => Plan(argument, access))
  state = run_until_stop(code, memory, access, (edit machine) => {
    words = plans.map(plan => plan.build(edit machine.memory, _ => {}))
    machine.run(function, words)
  })

  Run { code, state }
}

// What the run is waiting for, or none if it has ended.
pub fn Run.request(self) -> read HostRequest? {
  if @state is :waiting(waiting) { waiting.request } else { none }
}

// What the run returned, or none if it's still waiting. It fails if the run had a fault.
pub fn Run.outcome(self) -> read Outcome? fails Fault {
  match @state {
    :running | :waiting(_) => none
    :returned(outcome) => outcome
    :faulted(fault) => fail fault
  }
}

// Returns a pair's halves. It edits the run only to note that the host may use those too.
pub fn Run.split(edit self, pair: PairHandle) -> (HostValue, HostValue) fails Refusal {
  claim if fails { identical(self, old self) }

  :waiting(waiting) = edit @state else fail :run_ended
  waiting.access.split(waiting.memory.pairs.cells, waiting.access.word_of(:pair(pair)))
}

// Returns a value's items, if it's a list of numbers that ends with 0.
pub fn Run.numbers(self, list: HostValue) -> List<Int>? fails Refusal {
  :waiting(waiting) = @state else fail :run_ended
  pairs.numbers_in(waiting.memory.pairs.cells, waiting.access.word_of(list))
}

// Makes the host a holder of a value, so that it and its parts can be used at later requests.
pub fn Run.keep(edit self, value: Given) -> ignorable HostValue fails Refusal {
  claim if fails { identical(self, old self) }
  claim if fails :too_large { value is :pair(_, _) and Plan.new returned _ }
  claim if old @state is :waiting(_) { @state is :waiting(_) }

  :waiting(waiting) = edit @state else fail :run_ended
  plan = Plan(value, waiting.access)
  if not plan.fits(waiting.memory) { fail :too_large }
  waiting.keep(plan) catch _ { panic("pairs that fit can be built") }
}

// Undoes one `keep`.
pub fn Run.let_go(edit self, value: HostValue) fails Refusal {
  claim if fails { identical(self, old self) }

  :waiting(waiting) = edit @state else fail :run_ended
  waiting.let_go(waiting.access.kept_words([value]))
}

// Goes on until the run returns, has a fault or waits again. The host first lets go of the
// request's arguments, and of the kept values in `letting_go`, though the answer may use any of
// them. Its new pairs may use the room that this frees.
pub fn Run.answer(edit self, answer: Given, letting_go: [HostValue] = []) fails Refusal {
  claim if fails { identical(self, old self) }
  claim if old @state is not :waiting(_) { fails :run_ended }

  // Any other mistake is reported first.
  claim if fails :too_large {
    answer is :pair(_, _) and Plan.new returned _ and Access.kept_words returned _
  }

  :waiting(before) = edit @state else fail :run_ended
  plan = Plan(answer, before.access)
  kept = before.access.kept_words(letting_go)
  if not plan.fits(before.memory) and not before.makes_room_for(plan, kept) { fail :too_large }

  :waiting(waiting) = replace(edit @state, :running) else never
  @state = waiting.answered(@code, plan, kept)
}

fn WaitingRun.keep(edit self, plan: Plan) -> HostValue {
  claim if plan.fits(old @memory) { succeeds }

  var made = List<Word>()
  plan.retain(edit @memory)
  kept = @access.keep(plan.build(edit @memory, pair => made.push(pair)))

  // The host has handles for what it built the pairs from, and those are now parts of a kept value.
  for pair in reverse made { @access.split(@memory.pairs.cells, pair) }
  kept
}

fn WaitingRun.let_go(edit self, kept: [Word]) {
  for value in kept {
    @access.let_go(@memory.pairs.cells, value)
    @memory.release(value)
  }
}

// Whether an answer would fit after `exchange`.
fn WaitingRun.makes_room_for(edit self, plan: Plan, kept: [Word]) -> Bool {
  var retained = List<Word>()
  plan.each_value(value => if not word.is_number(value) { retained.push(value) })
  arguments = List.filled_by(@request.arguments.size, at => @question.argument_at(@memory, at))
  @memory.would_free(plan.pair_count() - @memory.room_for_pairs(), retained, arguments + kept)
}

// Gives up the arguments and some kept values, in exchange for what an answer is made of.
inline fn WaitingRun.exchange(edit self, plan: Plan, kept: [Word]) {
  plan.retain(edit @memory)
  @let_go(kept)
  for position in 0..@request.arguments.size {
    argument = @question.argument_at(@memory, position)
    @access.revoke(@memory.pairs.cells, argument)
    @memory.release(argument)
  }
}

inline fn WaitingRun.answered(take self, code: Checked, plan: Plan, kept: [Word]) -> State {
  @exchange(plan, kept)
  WaitingRun { memory, access, question, .. } = take self
  run_until_stop(code, memory, access, (edit machine) => {
    machine.go_on(question, plan.build(edit machine.memory, _ => {}))
  })
}

inline fn run_until_stop(
  code: Checked,
  take memory: Memory,
  take access: Access,
  run: fn(edit Machine) -> Stop fails Fault,
) -> State {
  var machine = Machine(code, memory)
  stop = run(edit machine) catch fault { return :faulted(fault) }
  match stop {
    :returned(result) => {
      access.each_kept(value => machine.memory.release(value))
      :returned(Outcome(result, take machine.memory))
    }
    :waiting(question) => {
      count = code.bytecode.effects[question.effect].argument_count
      request = HostRequest {
        effect: EffectId { index: question.effect },
        arguments: List.filled_by(
          count,
          at => access.grant(question.argument_at(machine.memory, at)),
        ),
      }

      :waiting(WaitingRun { memory: take machine.memory, access, question, request })
    }
  }
}
