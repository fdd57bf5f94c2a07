// A bytecode machine with effect handlers, on linked stack segments.
//
// Write functions with a Builder, compile them with `Program(builder)`, and `run` one.

pub module

import ./vm/body
import ./vm/builder
import ./vm/fault
import ./vm/outcome
import ./vm/program
import ./vm/source

pub type Builder = builder.Builder
pub type FunctionId = builder.FunctionId
pub type EffectId = builder.EffectId
pub type HandlerId = builder.HandlerId
pub type Request = builder.Request
pub type Body = body.Body
pub type Operand = body.Operand
pub type Condition = body.Condition
pub type Label = body.Label
pub type BuildError = source.BuildError
pub type Mistake = source.Mistake

pub type Program = program.Program
pub type Outcome = outcome.Outcome
pub type Value = outcome.Value
pub type PairId = outcome.PairId
pub type Statistics = outcome.Statistics
pub type Fault = fault.Fault
pub type Cause = fault.Cause

// A constant. Numbers are signed, and have 63 bits.
pub fn number(value: Int) -> Operand { body.number(value) }
