// Proves that the marker of a merge by rows is enough to give back the two tables.
import ../expressions { AnyRow, Past, cell, passes_all, values_of }
import ../histories { Merge }
import ../meanings { Database, rows_of, selected, shows, table_rows }
import ../plans { Plan }
import ../schemas { Table }
import ../step_meanings { appended, marker, picked }
import ../values { Comparison, Row, Value }
import ./selecting { is_whole_row }
import ./viewing { has, is_on }

pub spec fn gives_both_back(
  own: Plan,
  part: Plan,
  merge: Merge,
  sources: [Size],
  merged: Table,
) -> Bool {
  every older: Database, db: Database {
    (owns, parts) = (table_rows(older, merge.name), table_rows(older, merge.part))
    if has(db, merged)
        and merge.name != merge.part
        and are_wide(owns, sources.size)
        and are_wide(parts, sources.size)
        and table_rows(db, merged.name) == appended(merge, sources, owns, parts) {
      shows(own, owns, db) and shows(part, parts, db)
    }
  }
}

pub spec fn are_wide(rows: [Row], width: Int) -> Bool {
  every row in rows { row.size == width }
}

pub spec fn is_marked(row: [Value], at: Int, mark: Text) -> Bool {
  Comparison.equal.apply(cell(row, at), :text(mark)) is :bool(true)
}

// A view gives back the rows that it accepts, and none of the others.
proof fn gives_back(
  view: Plan,
  rows: [Row],
  change: fn(Row) -> Row,
  is_accepted: Bool,
  past: Past,
) {
  require every row in rows {
    passes_all(view.conditions, change(row), past) == is_accepted
      and (not is_accepted or values_of(view.outputs, change(row), past) == row)
  }

  claim selected(rows.map(change), view.conditions, view.outputs, past)
    == if is_accepted { rows } else { [] }

  if rows.size > 0 {
    gives_back(view, rows[..rows.size - 1], change, is_accepted, past)
  }
}

pub proof fn by_rows(own: Plan, part: Plan, merge: Merge, sources: [Size], merged: Table) {
  require merge.is_marked, is_on(own, merged), is_on(part, merged)
  require own.outputs.size == sources.size,
    is_whole_row(own.outputs),
    part.outputs.size == sources.size
  require every at, output in part.outputs {
    output is :column(stored) and stored < sources.size and sources[stored] == at
  }

  require every row: AnyRow, past: Past {
    is_part = is_marked(row.cells, sources.size, merge.part)
    passes_all(part.conditions, row.cells, past) == is_part
      and passes_all(own.conditions, row.cells, past) == not is_part
  }

  claim gives_both_back(own, part, merge, sources, merged)

  prove every older: Database, db: Database {
    (owns, parts) = (table_rows(older, merge.name), table_rows(older, merge.part))
    if merge.name != merge.part
        and are_wide(owns, sources.size)
        and are_wide(parts, sources.size)
        and table_rows(db, merged.name) == appended(merge, sources, owns, parts) {
      rows_of(own, db) == owns and rows_of(part, db) == parts
    }
  } by {
    (owns, parts) = (table_rows(older, merge.name), table_rows(older, merge.part))

    gives_back(own, owns, row => row + marker(merge, merge.name), true, db.past)
    gives_back(part, owns, row => row + marker(merge, merge.name), false, db.past)
    gives_back(own, parts, row => picked(row, sources) + marker(merge, merge.part), false, db.past)
    gives_back(part, parts, row => picked(row, sources) + marker(merge, merge.part), true, db.past)
  }
}
