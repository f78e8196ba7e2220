// Proves that pairing the halves of a split by columns gives back the table that was split.
import ../expressions { Past, passes_all, values_of }
import ../histories { Merge }
import ../meanings {
  Database, fits, have_same_key, rows_of, selected, shows, source_rows, table_rows,
}
import ../plans { Plan }
import ../schemas { Column, Table, positions }
import ../step_meanings { ByKey, by_name, is_split, picked }
import ../values { Row, Value }
import ./viewing { has }

// Whether `db` has the two halves of a table that `older` has.
pub spec fn has_halves(
  older: Database,
  db: Database,
  whole: Table,
  own: Table,
  part: Table,
) -> Bool {
  rows = table_rows(older, whole.name)
  has(older, whole)
    and has(db, own)
    and has(db, part)
    and db.broken.size == 0
    and is_split(whole.columns, own.columns, part.columns)
    and table_rows(db, own.name) == rows.map(row => by_name(row, whole.columns, own.columns))
    and table_rows(db, part.name) == rows.map(row => by_name(row, whole.columns, part.columns))
}

pub spec fn gives_back(plan: Plan, whole: Table, own: Table, part: Table) -> Bool {
  every older: Database, db: Database {
    if has_halves(older, db, whole, own, part) { shows(plan, table_rows(older, whole.name), db) }
  }
}

proof fn expands_to_one(rows: [Row], at: Int, expand: fn(Row) -> [Row]) {
  require 0 <= at < rows.size, every other, row in rows { other == at or expand(row).size == 0 }
  claim rows.flat_map(expand) == expand(rows[at])
}

// If each row only matches the one in the same place, merging pairs them in order.
proof fn merged_in_order(by_key: ByKey, owns: [Row], parts: [Row], pairs: [Row]) {
  require not by_key.merge.is_marked, owns.size == parts.size, owns.size == pairs.size
  require every i, own in owns {
    every j, part in parts { by_key.matches(own, part) == (i == j) }
  }

  require every at, pair in pairs {
    pair == owns[at] + picked(parts[at], positions(by_key.part, false))
  }

  claim by_key.merged(owns, parts) == pairs

  prove every at, own in owns {
    parts.flat_map(part => by_key.if_in_both(own, part)) == [pairs[at]]
  } by {
    expands_to_one(parts, at, part => by_key.if_in_both(own, part))
  }

  prove every at, own in owns {
    by_key.matches(own, parts[at]) and by_key.if_only_own(own, parts).size == 0
  }
}

proof fn halves_match(by_key: ByKey, whole: [Column], own: [Value], row: [Value]) {
  require is_split(whole, by_key.own, by_key.part), by_key.partners == positions(by_key.part, true)
  claim by_key.matches(own, by_name(row, whole, by_key.part))
    == have_same_key(own, by_name(row, whole, by_key.own), positions(by_key.own, true))
}

proof fn reordered(plan: Plan, both: Plan, order: [Size], rows: [Row], past: Past) {
  require plan.conditions == both.conditions, plan.outputs.size == order.size
  require every index, at in order {
    at < both.outputs.size and plan.outputs[index] == both.outputs[at]
  }

  claim selected(rows, plan.conditions, plan.outputs, past)
    == selected(rows, both.conditions, both.outputs, past).map(row => picked(row, order))

  prove every row in rows.filter(row => passes_all(plan.conditions, row, past)) {
    values_of(plan.outputs, row, past) == picked(values_of(both.outputs, row, past), order)
  }
}

pub proof fn keeps_rows(
  plan: Plan,
  both: Plan,
  merge: Merge,
  whole: Table,
  own: Table,
  part: Table,
  partners: [Size],
  pairs: [Column],
  order: [Size],
) {
  spec by_key = ByKey { merge, own: own.columns, part: part.columns, partners }
  spec outside = positions(part.columns, false)

  require not merge.is_marked, plan.source == both.source, plan.conditions == both.conditions
  require partners == positions(part.columns, true)
  require every db: Database {
    if has(db, own) and has(db, part) and db.broken.size == 0 {
      fits(both.source, db)
        and rows_of(both, db) == by_key.merged(table_rows(db, own.name), table_rows(db, part.name))
    }
  }

  require pairs.size == own.columns.size + outside.size, pairs[..own.columns.size] == own.columns
  require every index, at in outside { pairs[own.columns.size + index] == part.columns[at] }
  require order.size == whole.columns.size, plan.outputs.size == order.size
  require every index, at in order {
    at < pairs.size
      and pairs[at].name == whole.columns[index].name
      and at < both.outputs.size
      and plan.outputs[index] == both.outputs[at]
  }

  claim gives_back(plan, whole, own, part)

  prove every older: Database, db: Database {
    if has_halves(older, db, whole, own, part) {
      rows_of(plan, db) == table_rows(older, whole.name)
    }
  } by {
    (rows, owns, parts) =
      (table_rows(older, whole.name), table_rows(db, own.name), table_rows(db, part.name))
    prove every i, a in owns {
      every j, b in parts { by_key.matches(a, b) == (i == j) }
    } by {
      halves_match(by_key, whole.columns, a, rows[j])
    }

    prove every row in rows { picked(by_name(row, whole.columns, pairs), order) == row }
    merged_in_order(by_key, owns, parts, rows.map(row => by_name(row, whole.columns, pairs)))
    reordered(plan, both, order, source_rows(plan.source, db), db.past)
  }
}
