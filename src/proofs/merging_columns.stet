// Proves that a full join on two tables' keys gives the rows that merging them by columns does.
import ../expressions { AnyRow, Expr, Past, cell, passes_all, values_of }
import ../histories
import ../meanings {
  Database, fits, have_same_key, if_left_alone, if_paired, if_right_alone, joined, null_row,
  rows_of, table_rows,
}
import ../plans { Join, Plan }
import ../schemas { Table, positions }
import ../step_meanings { ByKey, marker, picked }
import ../values { Row, Value }
import ./selecting { is_whole_row }
import ./viewing { has, is_on }

// The join, and the three parts of its outputs.
pub spec data Work {
  by_key: ByKey,
  join: Join,
  own_outputs: List<Expr>,
  added: List<Expr>,
  marks: List<Expr>,
}

spec fn Work.own_key(self) -> [Int] { positions(@by_key.own, true) }

pub spec fn Work.has_keys(self) -> Bool {
  @own_key().size <= @by_key.partners.size and (@own_key().size > 0 or not @by_key.merge.is_marked)
}

// The first table's row, with the other's key if it has none.
pub spec fn Work.filled_in(self, own: [Value], part: [Value]) -> List<Value> {
  range_list(0, @by_key.own.size).map(at => if cell(own, at) is :null {
    cell(@by_key.key_alone(part), at)
  } else {
    cell(own, at)
  })
}

pub spec fn Work.mark(self, own: [Value], part: [Value]) -> List<Value> {
  merge = @by_key.merge
  if cell(own, @own_key().first() else -1) is :null { return marker(merge, merge.part) }
  if @by_key.partner_cell(part, 0) is :null { return marker(merge, merge.name) }
  marker(merge, histories.in_both)
}

pub spec fn Work.is_right_on(self, own: [Value], part: [Value], past: Past) -> Bool {
  passes_all(@join.on, own + part, past) == @by_key.matches(own, part)
    and values_of(@own_outputs, own + part, past) == @filled_in(own, part)
    and values_of(@added, own + part, past) == picked(part, positions(@by_key.part, false))
    and values_of(@marks, own + part, past) == @mark(own, part)
}

spec fn Work.is_right(self) -> Bool {
  @has_keys()
    and @join.kind is :full
    and @join.left.outputs.size == @by_key.own.size
    and @join.right.outputs.size == @by_key.part.size
    and every a: AnyRow, b: AnyRow, past: Past {
      if a.cells.size == @by_key.own.size { @is_right_on(a.cells, b.cells, past) }
    }
}

spec fn Work.output(self, pair: [Value], past: Past) -> List<Value> {
  values_of(@own_outputs + @added + @marks, pair, past)
}

// Whether it's a row of the first table, whose key isn't null.
spec fn Work.is_own(self, row: [Value]) -> Bool {
  row.size == @by_key.own.size and every at in @own_key() { cell(row, at) is not :null }
}

proof fn outputs_for(work: Work, own: [Value], part: [Value], past: Past) {
  require work.is_right(), own.size == work.by_key.own.size
  claim passes_all(work.join.on, own + part, past) == work.by_key.matches(own, part)
  claim work.output(own + part, past)
    == work.filled_in(own, part)
      + picked(part, positions(work.by_key.part, false))
      + work.mark(own, part)
}

proof fn own_row_stays(work: Work, own: [Value], part: [Value]) {
  require work.is_own(own)
  claim work.filled_in(own, part) == own
}

proof fn in_both(work: Work, own: [Value], part: [Value], past: Past) {
  require work.is_right(), work.is_own(own)
  claim if_paired(work.join, own, part, past).map(pair => work.output(pair, past))
    == work.by_key.if_in_both(own, part)

  outputs_for(work, own, part, past)
  own_row_stays(work, own, part)
  prove if work.by_key.matches(own, part) {
    work.mark(own, part) == marker(work.by_key.merge, histories.in_both)
  }
}

proof fn only_own(work: Work, own: [Value], parts: [Row], past: Past) {
  require work.is_right(), work.is_own(own)
  claim if_left_alone(work.join, own, parts, past).map(pair => work.output(pair, past))
    == work.by_key.if_only_own(own, parts)

  (nulls, outside) = (null_row(work.by_key.part.size), positions(work.by_key.part, false))
  prove every part in parts {
    passes_all(work.join.on, own + part, past) == work.by_key.matches(own, part)
  }

  outputs_for(work, own, nulls, past)
  own_row_stays(work, own, nulls)
}

proof fn only_part(work: Work, owns: [Row], part: [Value], past: Past) {
  require work.is_right(), every own in owns { work.is_own(own) }
  claim if_right_alone(work.join, owns, part, past).map(pair => work.output(pair, past))
    == work.by_key.if_only_part(owns, part)

  nulls = null_row(work.by_key.own.size)
  prove every own in owns {
    passes_all(work.join.on, own + part, past) == work.by_key.matches(own, part)
  }

  outputs_for(work, nulls, part, past)
}

proof fn map_flat_map(
  rows: [Row],
  expand: fn(Row) -> [Row],
  change: fn(Row) -> Row,
  both: fn(Row) -> [Row],
) {
  require every row in rows { expand(row).map(change) == both(row) }
  claim rows.flat_map(expand).map(change) == rows.flat_map(both)
}

proof fn all_rows(work: Work, owns: [Row], parts: [Row], past: Past) {
  require work.is_right(), every own in owns { work.is_own(own) }
  claim joined(work.join, owns, parts, past).map(pair => work.output(pair, past))
    == work.by_key.merged(owns, parts)

  (join, by_key) = (work.join, work.by_key)
  prove every own in owns {
    parts.flat_map(part => if_paired(join, own, part, past)).map(pair => work.output(pair, past))
      == parts.flat_map(part => by_key.if_in_both(own, part))
  } by {
    prove every part in parts {
      if_paired(join, own, part, past).map(pair => work.output(pair, past))
        == by_key.if_in_both(own, part)
    } by {
      in_both(work, own, part, past)
    }

    map_flat_map(
      parts,
      part => if_paired(join, own, part, past),
      pair => work.output(pair, past),
      part => by_key.if_in_both(own, part),
    )
  }

  prove every own in owns {
    if_left_alone(join, own, parts, past).map(pair => work.output(pair, past))
      == by_key.if_only_own(own, parts)
  } by {
    only_own(work, own, parts, past)
  }

  prove every part in parts {
    if_right_alone(join, owns, part, past).map(pair => work.output(pair, past))
      == by_key.if_only_part(owns, part)
  } by {
    only_part(work, owns, part, past)
  }

  map_flat_map(
    owns,
    own => parts.flat_map(part => if_paired(join, own, part, past)),
    pair => work.output(pair, past),
    own => parts.flat_map(part => by_key.if_in_both(own, part)),
  )
  map_flat_map(
    owns,
    own => if_left_alone(join, own, parts, past),
    pair => work.output(pair, past),
    own => by_key.if_only_own(own, parts),
  )
  map_flat_map(
    parts,
    part => if_right_alone(join, owns, part, past),
    pair => work.output(pair, past),
    part => by_key.if_only_part(owns, part),
  )
}

pub proof fn merges(plan: Plan, work: Work, own: Table, part: Table) {
  require work.is_right(), work.by_key.own == own.columns, work.by_key.part == part.columns
  require plan.source == :join(work.join),
    plan.conditions.size == 0,
    plan.outputs == work.own_outputs + work.added + work.marks
  require is_on(work.join.left, own),
    work.join.left.conditions.size == 0,
    is_whole_row(work.join.left.outputs)
  require is_on(work.join.right, part),
    work.join.right.conditions.size == 0,
    is_whole_row(work.join.right.outputs)
  claim every db: Database {
    if has(db, own) and has(db, part) and db.broken.size == 0 {
      fits(plan.source, db)
        and rows_of(plan, db)
          == work.by_key.merged(table_rows(db, own.name), table_rows(db, part.name))
    }
  } by {
    (owns, parts) = (table_rows(db, own.name), table_rows(db, part.name))
    viewing.keeps_all(work.join.left, own)
    viewing.keeps_all(work.join.right, part)
    prove every at, row in owns {
      work.own_key().size == 0 or have_same_key(row, owns[at], work.own_key())
    }

    filter_all(
      joined(work.join, owns, parts, db.past),
      row => passes_all(plan.conditions, row, db.past),
    )
    all_rows(work, owns, parts, db.past)
  }
}
