// Proves that the marker of a merge by columns is enough to give back the two tables.
import ../expressions { AnyRow, Past, passes_all, values_of }
import ../histories { Merge }
import ../meanings { Database, fits, is_key, null_row, rows_of, shows, table_rows, yields }
import ../plans { Plan }
import ../schemas { Table, positions }
import ../step_meanings { ByKey, marker, picked }
import ../values { Row, Value }
import ./counting
import ./selecting { is_whole_row }
import ./unmerging_rows { is_marked }
import ./viewing { has, is_on }

// Whether `db` has the table that these two in `older` are merged into.
pub spec fn has_merged(
  older: Database,
  db: Database,
  merge: Merge,
  own: Table,
  part: Table,
  partners: [Size],
) -> Bool {
  by_key = ByKey { merge, own: own.columns, part: part.columns, partners }
  (owns, parts, merged) =
    (table_rows(older, own.name), table_rows(older, part.name), table_rows(db, own.name))
  has(older, own)
    and has(older, part)
    and by_key.can_be_undone(owns, parts)
    and db.tables.has(own.name)
    and is_key(positions(own.columns, true), merged)
    and is_permutation(merged, by_key.merged(owns, parts))
}

pub spec fn gives_both_back(
  own_view: Plan,
  part_view: Plan,
  merge: Merge,
  own: Table,
  part: Table,
  partners: [Size],
) -> Bool {
  every older: Database, db: Database {
    if has_merged(older, db, merge, own, part, partners) {
      shows(own_view, table_rows(older, own.name), db)
        and shows(part_view, table_rows(older, part.name), db)
    }
  }
}

// The two views, the two tables' rows, and the row that's being counted.
spec data Work {
  by_key: ByKey,
  own_view: Plan,
  part_view: Plan,
  owns: List<Row>,
  parts: List<Row>,
  past: Past,
  wanted: List<Value>,
}

pub spec fn are_views(by_key: ByKey, own_view: Plan, part_view: Plan) -> Bool {
  (own_key, outside) = (positions(by_key.own, true), positions(by_key.part, false))
  width = by_key.own.size
  by_key.merge.is_marked
    and own_view.outputs.size == width
    and is_whole_row(own_view.outputs)
    and part_view.outputs.size == by_key.part.size
    and (every at, output in part_view.outputs {
      output is :column(stored)
        and if stored < width {
          any index, own_at in own_key {
            own_at == stored and by_key.partners.get(index) is some(partner) and partner == at
          }
        } else {
          outside.get(stored - width) == some(at)
        }
    })
    and every row: AnyRow, past: Past {
      passes_all(own_view.conditions, row.cells, past)
          == not is_marked(row.cells, width + outside.size, by_key.merge.part)
        and passes_all(part_view.conditions, row.cells, past)
          == not is_marked(row.cells, width + outside.size, by_key.merge.name)
    }
}

spec fn Work.is_right(self) -> Bool {
  are_views(@by_key, @own_view, @part_view)
    and @by_key.can_be_undone(@owns, @parts)
    and is_key(positions(@by_key.own, true), @owns)
    and is_key(positions(@by_key.part, true), @parts)
    and (every own in @owns { own.size == @by_key.own.size })
    and every part in @parts { part.size == @by_key.part.size }
}

spec fn Work.count(self, view: Plan, rows: [Row]) -> Int {
  rows.sum(row => yields(view.conditions, view.outputs, row, @past, @wanted))
}

spec fn Work.count_pairs(self, view: Plan, own: [Value]) -> Int {
  @parts.sum(part => @count(view, @by_key.if_in_both(own, part)))
}

// What the two views make of a merged row.
proof fn seen(work: Work, own: [Value], rest: [Value], mark: Text, part: [Value]) {
  spec (by_key, row) = (work.by_key, own + rest + marker(work.by_key.merge, mark))

  require are_views(by_key, work.own_view, work.part_view),
    own.size == by_key.own.size,
    rest.size == positions(by_key.part, false).size

  claim work.count(work.own_view, [row]) == Int(mark != by_key.merge.part and own == work.wanted)
  claim if mark == by_key.merge.name { work.count(work.part_view, [row]) == 0 }
  claim if mark != by_key.merge.name
      and part.size == by_key.part.size
      and rest == picked(part, positions(by_key.part, false))
      and picked(own, positions(by_key.own, true)) == picked(part, by_key.partners) {
    work.count(work.part_view, [row]) == Int(part == work.wanted)
  } by {
    prove values_of(work.part_view.outputs, row, work.past) == part
  }
}

proof fn count_merged(work: Work, view: Plan) {
  spec (by_key, owns, parts) = (work.by_key, work.owns, work.parts)
  claim work.count(view, by_key.merged(owns, parts))
    == owns.sum(own => work.count_pairs(view, own))
      + owns.sum(own => work.count(view, by_key.if_only_own(own, parts)))
      + parts.sum(part => work.count(view, by_key.if_only_part(owns, part)))

  prove every own in owns {
    work.count_pairs(view, own)
      == work.count(view, parts.flat_map(part => by_key.if_in_both(own, part)))
  } by {
    counting.sum_flat_map(
      parts,
      part => by_key.if_in_both(own, part),
      row => yields(view.conditions, view.outputs, row, work.past, work.wanted),
      part => work.count(view, by_key.if_in_both(own, part)),
    )
  }

  counting.sum_flat_map(
    owns,
    own => parts.flat_map(part => by_key.if_in_both(own, part)),
    row => yields(view.conditions, view.outputs, row, work.past, work.wanted),
    own => work.count_pairs(view, own),
  )
  counting.sum_flat_map(
    owns,
    own => by_key.if_only_own(own, parts),
    row => yields(view.conditions, view.outputs, row, work.past, work.wanted),
    own => work.count(view, by_key.if_only_own(own, parts)),
  )
  counting.sum_flat_map(
    parts,
    part => by_key.if_only_part(owns, part),
    row => yields(view.conditions, view.outputs, row, work.past, work.wanted),
    part => work.count(view, by_key.if_only_part(owns, part)),
  )
}

proof fn same_values_same_key(rows: [Row], key: [Int], i: Int, j: Int) {
  require is_key(key, rows),
    0 <= i < rows.size,
    0 <= j < rows.size,
    picked(rows[i], key) == picked(rows[j], key)
  claim i == j
}

// Each row of the first table is seen once, with its partner or alone.
proof fn own_once(work: Work, own: [Value]) {
  spec (by_key, outside) = (work.by_key, positions(work.by_key.part, false))

  require work.is_right(), work.owns.has(own)

  claim work.count_pairs(work.own_view, own)
      + work.count(work.own_view, by_key.if_only_own(own, work.parts))
    == Int(own == work.wanted)
  claim work.count(work.part_view, by_key.if_only_own(own, work.parts)) == 0

  seen(work, own, null_row(outside.size), by_key.merge.name, [])
  prove every i, a in work.parts {
    every j, b in work.parts {
      i == j or not (by_key.matches(own, a) and by_key.matches(own, b))
    }
  } by {
    same_values_same_key(work.parts, positions(by_key.part, true), i, j)
  }

  prove every part in work.parts {
    work.count(work.own_view, by_key.if_in_both(own, part))
      == if by_key.matches(own, part) { Int(own == work.wanted) } else { 0 }
  } by {
    seen(work, own, picked(part, outside), histories.in_both, part)
  }
}

proof fn part_once(work: Work, part: [Value]) {
  spec (by_key, outside) = (work.by_key, positions(work.by_key.part, false))

  require work.is_right(), work.parts.has(part)

  claim work.owns.sum(own => work.count(work.part_view, by_key.if_in_both(own, part)))
      + work.count(work.part_view, by_key.if_only_part(work.owns, part))
    == Int(part == work.wanted)
  claim work.count(work.own_view, by_key.if_only_part(work.owns, part)) == 0

  own_key = positions(by_key.own, true)
  prove picked(by_key.key_alone(part), own_key) == picked(part, by_key.partners)
  seen(work, by_key.key_alone(part), picked(part, outside), by_key.merge.part, part)
  prove every i, a in work.owns {
    every j, b in work.owns {
      i == j or not (by_key.matches(a, part) and by_key.matches(b, part))
    }
  }

  prove every own in work.owns {
    work.count(work.part_view, by_key.if_in_both(own, part))
      == if by_key.matches(own, part) { Int(part == work.wanted) } else { 0 }
  } by {
    seen(work, own, picked(part, outside), histories.in_both, part)
  }

  counting.one_or_none(
    work.owns,
    own => by_key.matches(own, part),
    Int(part == work.wanted),
    own => work.count(work.part_view, by_key.if_in_both(own, part)),
  )
}

proof fn count_is_sum(rows: [Row], wanted: [Value]) {
  claim rows.count_of(wanted) == rows.sum(row => Int(row == wanted))
}

proof fn own_counted(work: Work) {
  spec (by_key, owns, parts, view) = (work.by_key, work.owns, work.parts, work.own_view)

  require work.is_right()

  claim work.count(view, by_key.merged(owns, parts)) == owns.count_of(work.wanted)

  prove every own in owns {
    Int(own == work.wanted)
      == work.count_pairs(view, own) + work.count(view, by_key.if_only_own(own, parts))
  } by {
    own_once(work, own)
  }

  prove every part in parts { work.count(view, by_key.if_only_part(owns, part)) == 0 }

  count_merged(work, view)
  counting.sums_add(
    owns,
    own => Int(own == work.wanted),
    own => work.count_pairs(view, own),
    own => work.count(view, by_key.if_only_own(own, parts)),
  )
}

proof fn part_counted(work: Work) {
  spec (by_key, owns, parts, view) = (work.by_key, work.owns, work.parts, work.part_view)

  require work.is_right()

  claim work.count(view, by_key.merged(owns, parts)) == parts.count_of(work.wanted)

  prove every own in owns { work.count(view, by_key.if_only_own(own, parts)) == 0 }

  prove every part in parts {
    Int(part == work.wanted)
      == owns.sum(own => work.count(view, by_key.if_in_both(own, part)))
        + work.count(view, by_key.if_only_part(owns, part))
  } by {
    part_once(work, part)
  }

  count_merged(work, view)
  count_is_sum(parts, work.wanted)
  sum_by_rows_or_columns(
    owns,
    parts,
    (own, part) => work.count(view, by_key.if_in_both(own, part)),
    own => work.count_pairs(view, own),
    part => owns.sum(own => work.count(view, by_key.if_in_both(own, part))),
  )
  counting.sums_add(
    parts,
    part => Int(part == work.wanted),
    part => owns.sum(own => work.count(view, by_key.if_in_both(own, part))),
    part => work.count(view, by_key.if_only_part(owns, part)),
  )
}

pub proof fn keeps_rows(
  own_view: Plan,
  part_view: Plan,
  merge: Merge,
  own: Table,
  part: Table,
  partners: [Size],
) {
  spec by_key = ByKey { merge, own: own.columns, part: part.columns, partners }

  require are_views(by_key, own_view, part_view), is_on(own_view, own), is_on(part_view, own)

  claim gives_both_back(own_view, part_view, merge, own, part, partners)

  prove every older: Database, db: Database {
    if has_merged(older, db, merge, own, part, partners) {
      shows(own_view, table_rows(older, own.name), db)
        and shows(part_view, table_rows(older, part.name), db)
    }
  } by {
    (owns, parts, merged) =
      (table_rows(older, own.name), table_rows(older, part.name), table_rows(db, own.name))
    prove every wanted: AnyRow {
      rows_of(own_view, db).count_of(wanted.cells) == owns.count_of(wanted.cells)
        and rows_of(part_view, db).count_of(wanted.cells) == parts.count_of(wanted.cells)
    } by {
      work = Work { by_key, own_view, part_view, owns, parts, past: db.past, wanted: wanted.cells }
      own_counted(work)
      part_counted(work)
      counting.count_selected(merged, own_view.conditions, own_view.outputs, db.past, wanted.cells)
      counting.count_selected(
        merged, part_view.conditions, part_view.outputs, db.past, wanted.cells,
      )
      permutation_sum(
        merged,
        by_key.merged(owns, parts),
        row => yields(own_view.conditions, own_view.outputs, row, db.past, wanted.cells),
      )
      permutation_sum(
        merged,
        by_key.merged(owns, parts),
        row => yields(part_view.conditions, part_view.outputs, row, db.past, wanted.cells),
      )
    }

    prove fits(own_view.source, db) and fits(part_view.source, db)
  }
}
