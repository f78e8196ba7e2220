// Lemmas about views that read one table, or two in turn.
import ../expressions { AnyRow, Past, passes_all, values_of }
import ../meanings { Database, fits, rows_of, source_rows, table_rows }
import ../plans { Plan }
import ../schemas { Table, positions }
import ../step_meanings { has_table }
import ../values { Row }
import ./selecting { is_whole_row, selected_whole }

pub spec fn has(db: Database, stored: Table) -> Bool { has_table(db, stored.name, stored.columns) }

// Whether the plan reads this table.
pub spec fn is_on(plan: Plan, stored: Table) -> Bool {
  plan.source is :stored(name, key)
    and name == stored.name
    and key == positions(stored.columns, true)
}

pub proof fn keeps_all(plan: Plan, stored: Table) {
  require is_on(plan, stored), plan.conditions.size == 0
  require plan.outputs.size == stored.columns.size, is_whole_row(plan.outputs)
  claim every db: Database {
    if has(db, stored) {
      fits(plan.source, db) and rows_of(plan, db) == table_rows(db, stored.name)
    }
  } by {
    selected_whole(table_rows(db, stored.name), plan.outputs, db.past)
  }
}

pub proof fn maps(plan: Plan, stored: Table, change: fn(Row, Past) -> Row) {
  require is_on(plan, stored), plan.conditions.size == 0
  require every row: AnyRow, past: Past {
    if row.cells.size == stored.columns.size {
      values_of(plan.outputs, row.cells, past) == change(row.cells, past)
    }
  }

  claim every db: Database {
    if has(db, stored) {
      fits(plan.source, db)
        and rows_of(plan, db) == table_rows(db, stored.name).map(row => change(row, db.past))
    }
  }
}

pub proof fn filters(plan: Plan, stored: Table, accepts: fn(Row, Past) -> Bool) {
  require is_on(plan, stored), plan.outputs.size == stored.columns.size, is_whole_row(plan.outputs)
  require every row: AnyRow, past: Past {
    passes_all(plan.conditions, row.cells, past) == accepts(row.cells, past)
  }

  claim every db: Database {
    if has(db, stored) {
      fits(plan.source, db)
        and rows_of(plan, db) == table_rows(db, stored.name).filter(row => accepts(row, db.past))
    }
  } by {
    rows = table_rows(db, stored.name)
    prove every row in rows.filter(row => accepts(row, db.past)) {
      values_of(plan.outputs, row, db.past) == row
    }
  }
}

pub proof fn chains(plan: Plan, first: Plan, second: Plan) {
  require plan.source == :union([first, second]), plan.conditions.size == 0
  require plan.outputs.size == first.outputs.size, is_whole_row(plan.outputs)
  claim every db: Database {
    if first.outputs.size == second.outputs.size
        and fits(first.source, db)
        and fits(second.source, db) {
      fits(plan.source, db) and rows_of(plan, db) == rows_of(first, db) + rows_of(second, db)
    }
  } by {
    prove source_rows(plan.source, db) == rows_of(first, db) + rows_of(second, db)
    selected_whole(source_rows(plan.source, db), plan.outputs, db.past)
  }
}
