// Lemmas that turn the number of times that a plan gives a row into a sum over its source's rows.
import ../expressions { AnyRow, Expr, Past, passes_all, values_of }
import ../meanings { Database, rows_of, selected, source_rows, times, yields }
import ../plans { Plan }
import ../values { Row, Value }

pub proof fn sums_add<T: Exact>(
  items: [T],
  both: fn(T) -> Int,
  first: fn(T) -> Int,
  second: fn(T) -> Int,
) {
  require every item in items { both(item) == first(item) + second(item) }
  claim items.sum(both) == items.sum(first) + items.sum(second)
}

pub proof fn count_selected(
  rows: [Row],
  conditions: [Expr],
  outputs: [Expr],
  past: Past,
  wanted: [Value],
) {
  claim selected(rows, conditions, outputs, past).count_of(wanted)
    == rows.sum(row => yields(conditions, outputs, row, past, wanted))
}

// If `both` passes a source's row on, then exactly one of the other two does, in the same way.
pub spec fn goes_to_one(both: Plan, first: Plan, second: Plan, row: [Value], past: Past) -> Bool {
  (in_first, in_second) =
    (passes_all(first.conditions, row, past), passes_all(second.conditions, row, past))
  given = values_of(both.outputs, row, past)
  passes_all(both.conditions, row, past) == (in_first or in_second)
    and not (in_first and in_second)
    and (not in_first or given == values_of(first.outputs, row, past))
    and (not in_second or given == values_of(second.outputs, row, past))
}

pub proof fn divided(both: Plan, first: Plan, second: Plan) {
  require both.source == first.source, both.source == second.source
  require every row: AnyRow, past: Past { goes_to_one(both, first, second, row.cells, past) }
  claim every db: Database, wanted: AnyRow {
    times(both, db, wanted.cells)
      == times(first, db, wanted.cells) + times(second, db, wanted.cells)
  } by {
    rows = source_rows(both.source, db)
    count_selected(rows, both.conditions, both.outputs, db.past, wanted.cells)
    count_selected(rows, first.conditions, first.outputs, db.past, wanted.cells)
    count_selected(rows, second.conditions, second.outputs, db.past, wanted.cells)
    sums_add(
      rows,
      row => yields(both.conditions, both.outputs, row, db.past, wanted.cells),
      row => yields(first.conditions, first.outputs, row, db.past, wanted.cells),
      row => yields(second.conditions, second.outputs, row, db.past, wanted.cells),
    )
  }
}

pub proof fn sum_flat_map<T: Exact, U: Exact>(
  items: [T],
  expand: fn(T) -> [U],
  inner: fn(U) -> Int,
  outer: fn(T) -> Int,
) {
  require every item in items { outer(item) == expand(item).sum(inner) }
  claim items.flat_map(expand).sum(inner) == items.sum(outer)
}

// A sum over rows that were selected is a sum over the rows that they were selected from.
pub proof fn sum_selected(
  given: [Row],
  rows: [Row],
  conditions: [Expr],
  outputs: [Expr],
  past: Past,
  of_given: fn(Row) -> Int,
  of_row: fn(Row) -> Int,
) {
  require is_permutation(given, selected(rows, conditions, outputs, past))
  require every row in rows {
    of_row(row)
      == if passes_all(conditions, row, past) { of_given(values_of(outputs, row, past)) } else { 0 }
  }

  claim given.sum(of_given) == rows.sum(of_row)
}

pub proof fn every_selected(
  given: [Row],
  rows: [Row],
  conditions: [Expr],
  outputs: [Expr],
  past: Past,
  accepts: fn(Row) -> Bool,
) {
  require is_permutation(given, selected(rows, conditions, outputs, past))
  claim (every row in given { accepts(row) }) == every row in rows {
    not passes_all(conditions, row, past) or accepts(values_of(outputs, row, past))
  }
}

pub proof fn sum_is_zero<T: Exact>(items: [T], amount: fn(T) -> Int) {
  require every item in items { amount(item) >= 0 }
  claim items.sum(amount) >= 0
    and (items.sum(amount) == 0) == every item in items { amount(item) == 0 }
}

pub proof fn rows_are_as_wide(plan: Plan, db: Database) {
  claim every row in rows_of(plan, db) { row.size == plan.outputs.size }
}

// Two plans that give each row equally often have the same rows.
pub proof fn same_times(a: [Row], b: [Row]) {
  require every wanted: AnyRow { a.count_of(wanted.cells) == b.count_of(wanted.cells) }
  claim is_permutation(a, b)
}

pub proof fn subquery_rows(input: Plan, db: Database) {
  claim source_rows(:union([input]), db) == rows_of(input, db)
}

// At most one item is accepted, so either it counts or the lack of one does.
pub proof fn one_or_none(
  items: [Row],
  accepts: fn(Row) -> Bool,
  amount: Int,
  of_item: fn(Row) -> Int,
) {
  require every i, a in items {
    every j, b in items { i == j or not (accepts(a) and accepts(b)) }
  }

  require every item in items {
    of_item(item) == if accepts(item) { amount } else { 0 }
  }

  claim items.sum(of_item) == if every item in items { not accepts(item) } { 0 } else { amount }
}

pub proof fn sum_of_one<T: Exact>(items: [T], only: Int, amount: fn(T) -> Int) {
  require 0 <= only < items.size, every at, item in items { at == only or amount(item) == 0 }
  claim items.sum(amount) == amount(items[only])
}

// Selecting twice is selecting once, if it's so for each row.
pub proof fn selected_twice(
  rows: [Row],
  first_conditions: [Expr],
  first_outputs: [Expr],
  next_conditions: [Expr],
  next_outputs: [Expr],
  conditions: [Expr],
  outputs: [Expr],
  past: Past,
) {
  require every row in rows {
    between = values_of(first_outputs, row, past)
    passes_all(conditions, row, past)
        == (passes_all(first_conditions, row, past) and passes_all(next_conditions, between, past))
      and values_of(outputs, row, past) == values_of(next_outputs, between, past)
  }

  claim selected(
    selected(rows, first_conditions, first_outputs, past),
    next_conditions,
    next_outputs,
    past,
  ) == selected(rows, conditions, outputs, past)
}

pub proof fn sums_match<A: Exact, B: Exact>(
  a: [A],
  b: [B],
  of_a: fn(A) -> Int,
  of_b: fn(B) -> Int,
) {
  require a.size == b.size, every at, item in a { of_a(item) == of_b(b[at]) }
  claim a.sum(of_a) == b.sum(of_b)

  if a.size > 0 { sums_match(a[..a.size - 1], b[..b.size - 1], of_a, of_b) }
}
