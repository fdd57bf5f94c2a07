// What bounds.stet has checked, a piece at a time, for the proof that writes stay in their segment.

part of machine

spec fn is_checked(bytecode: Bytecode, rooms: [Room]) -> Bool {
  opaque
  rooms.size == bytecode.ops.size and bounds.are_enough(bytecode, rooms)
}

proof fn op_is_checked(machine: Machine, address: Int) {
  claim if 0 <= address < machine.bytecode.ops.size {
    machine.rooms.size == machine.bytecode.ops.size
      and bounds.op_fits(machine.bytecode, machine.rooms, address)
  }

  claim every routine in machine.routines { bounds.routine_fits(machine.rooms, routine) }
}

proof fn clause_is_checked(machine: Machine, id: SegmentId, effect: u32) {
  require machine.memory.stack.segments.get(id) is some(scope)
    and takes(machine.clauses, scope, effect)

  spec index = machine.memory.stack.segments[id].row + 1 + effect
  spec clause = machine.clauses[index]
  claim bounds.starts_with(machine.rooms, clause.entry, clause.extent)
  claim machine.bytecode.effects.get(effect) is some(asked)
    and clause.extent >= argument_slot + max(asked.argument_count, 1)
}

proof fn return_clause_is_checked(machine: Machine, row: Row) {
  require machine.clauses.get(row) is some(found) and found.row == row

  spec clause = machine.clauses[row]
  claim bounds.starts_with(machine.rooms, clause.entry, clause.extent) and clause.extent > 2
}
