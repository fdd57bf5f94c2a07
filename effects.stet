// A bytecode machine with effect handlers, on linked stack segments.
//
// Write functions with a Builder, compile them with `Program(builder)`, and `run` one. To answer
// its requests yourself, `start` it.

pub module

import ./vm/access
import ./vm/body
import ./vm/builder
import ./vm/fault
import ./vm/given
import ./vm/outcome
import ./vm/program
import ./vm/refusal
import ./vm/run
import ./vm/source

pub type Builder = builder.Builder
pub type FunctionId = builder.FunctionId
pub type EffectId = builder.EffectId
pub type HandlerId = builder.HandlerId
pub type Request = builder.Request
pub type Body = body.Body
pub type Operand = body.Operand
pub type Condition = body.Condition
pub type Label = body.Label
pub type BuildError = source.BuildError
pub type Mistake = source.Mistake

pub type Program = program.Program
pub type Outcome = outcome.Outcome
pub type Value = outcome.Value
pub type PairId = outcome.PairId
pub type Statistics = outcome.Statistics
pub type Fault = fault.Fault
pub type Cause = fault.Cause

pub type Run = run.Run
pub type HostRequest = run.HostRequest
pub type HostValue = access.HostValue
pub type PairHandle = access.PairHandle
pub type ContinuationHandle = access.ContinuationHandle
pub type Given = given.Given
pub type Refusal = refusal.Refusal

// A constant. Numbers are signed, and have 63 bits.
pub fn number(value: Int) -> Operand { body.number(value) }
