// Every handler's clauses, in one table that's indexed by the handler's row plus a column.
//
// Most handlers take few of the effects, so the rows overlap, and each entry says whose it is.

import ./bytecode { Address }
import ./shortcuts { Start }
import ./source { Handler }

pub type Row = u32

// The row of a handler that has no clauses, and of anything that isn't a handler.
pub const no_clauses: Row = 0

// Column 0 is for a return, and the effects follow.
pub const return_column = 0

pub inline fn column_of(effect: u32) -> Int { 1 + Int(effect) }

pub data Clause { row: Row, entry: Address, extent: u32, start: Start }

const vacant = Clause { row: u32.max_value(), entry: 0, extent: 0, start: :captured }

// Gives each handler the first row, after the last handler's, where its clauses don't collide.
pub fn choose_rows(handlers: [Handler]) -> List<Row> {
  var rows = List<Row>(), is_taken = List<Bool>(), row = no_clauses
  for handler in handlers {
    entries = entries_of(handler)
    if entries.is_empty() {
      rows.push(no_clauses)
      continue
    }

    row += 1
    while entries.any(((column, _)) => is_taken.get(row + column) == true) { row += 1 }
    for (column, _) in entries {
      is_taken.grow_to(row + column + 1, false)
      is_taken[row + column] = true
    }

    rows.push(row)
  }

  rows
}

// `clause_of` is given a row, an effect unless the clause is for a return, and a function.
pub fn fill(
  handlers: [Handler],
  rows: [Row],
  clause_of: fn(Row, u32?, Size) -> Clause,
) -> List<Clause> {
  var clauses = List<Clause>()
  for index, handler in handlers {
    row = rows[index]
    for (column, function) in entries_of(handler) {
      clauses.grow_to(row + column + 1, vacant)
      clauses[row + column] = clause_of(row, u32.of(column - column_of(0)), function)
    }
  }

  clauses
}

pub inline fn find(clauses: [Clause], row: Row, column: Int) -> Clause? {
  if row + column < clauses.size and clauses[row + column].row == row {
    clauses[row + column]
  } else {
    none
  }
}

pub inline fn has(clauses: [Clause], row: Row, column: Int) -> Bool {
  find(clauses, row, column) is not none
}

// The column and the function of each of a handler's clauses.
fn entries_of(handler: Handler) -> List<(Int, Int)> {
  var entries = handler.clauses.map((effect, function) => (column_of(u32(effect)), Int(function)))
  if handler.on_return is some(function) { entries.push((return_column, function)) }
  entries
}

test "each handler finds its own clauses, and no others" (taken: List<List<u8>>) {
  var handlers = List<Handler>(), function_count: Size = 0
  for effects in taken {
    var handler = Handler { name: "" }
    for effect in effects {
      handler.clauses[effect % 16] = function_count
      function_count += 1
    }

    handlers.push(handler)
  }

  rows = choose_rows(handlers)
  clauses =
    fill(handlers, rows, (row, _, function) => Clause { ..vacant, row, entry: u32(function) })
  for index, row in rows {
    expect not has(clauses, row, return_column)
    for effect in 0..20 {
      column = column_of(u32(effect))
      wanted = handlers[index].clauses.get(effect)
      expect has(clauses, row, column) == (wanted is not none)
      if wanted is some(function) { expect clauses[row + column].entry == function }
    }
  }
}
