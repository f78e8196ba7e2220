// Lemmas that turn the number of times that a plan gives a row into a sum over its source's rows.
import ../expressions { AnyRow, Expr, Past, passes_all, values_of }
import ../meanings { Database, selected, source_rows, times, yields }
import ../plans { Plan }
import ../values { Row, Value }

pub proof fn sums_add<T: Exact>(
  items: [T],
  both: fn(T) -> Int,
  first: fn(T) -> Int,
  second: fn(T) -> Int,
) {
  require every item in items { both(item) == first(item) + second(item) }
  claim items.sum(both) == items.sum(first) + items.sum(second)
}

pub proof fn count_selected(
  rows: [Row],
  conditions: [Expr],
  outputs: [Expr],
  past: Past,
  wanted: [Value],
) {
  claim selected(rows, conditions, outputs, past).count_of(wanted)
    == rows.sum(row => yields(conditions, outputs, row, past, wanted))
}

// If `both` passes a source's row on, then exactly one of the other two does, in the same way.
pub spec fn goes_to_one(both: Plan, first: Plan, second: Plan, row: [Value], past: Past) -> Bool {
  (in_first, in_second) =
    (passes_all(first.conditions, row, past), passes_all(second.conditions, row, past))
  given = values_of(both.outputs, row, past)
  passes_all(both.conditions, row, past) == (in_first or in_second)
    and not (in_first and in_second)
    and (not in_first or given == values_of(first.outputs, row, past))
    and (not in_second or given == values_of(second.outputs, row, past))
}

pub proof fn divided(both: Plan, first: Plan, second: Plan) {
  require both.source == first.source, both.source == second.source
  require every row: AnyRow, past: Past { goes_to_one(both, first, second, row.cells, past) }
  claim every db: Database, wanted: AnyRow {
    times(both, db, wanted.cells)
      == times(first, db, wanted.cells) + times(second, db, wanted.cells)
  } by {
    rows = source_rows(both.source, db)
    count_selected(rows, both.conditions, both.outputs, db.past, wanted.cells)
    count_selected(rows, first.conditions, first.outputs, db.past, wanted.cells)
    count_selected(rows, second.conditions, second.outputs, db.past, wanted.cells)
    prove every row in rows { goes_to_one(both, first, second, row, db.past) }
    sums_add(
      rows,
      row => yields(both.conditions, both.outputs, row, db.past, wanted.cells),
      row => yields(first.conditions, first.outputs, row, db.past, wanted.cells),
      row => yields(second.conditions, second.outputs, row, db.past, wanted.cells),
    )
  }
}
