import ./source { Input }

// An instruction's unused inputs and outputs come last.
fn well_formed(action: Action, inputs: [Input], outputs: [Size]) -> Instruction {
  var instruction = Instruction { action }
  for position, input in inputs.filter(each => each is not :unused).first_items(3) {
    instruction.inputs[position] = input
  }

  for position, output in outputs.first_items(2) { instruction.outputs[position] = output }
  instruction
}

test "any code is unpacked as it was" (
  counts: [Size; 3],
  parts: List<(Action, List<Input>, List<Size>)>,
) {
  code = Code {
    parameter_count: counts[0],
    local_count: counts[1],
    label_count: counts[2],
    instructions: parts.map(((action, inputs, outputs)) => well_formed(action, inputs, outputs)),
  }

  expect pack(code).unpack() == code
}
