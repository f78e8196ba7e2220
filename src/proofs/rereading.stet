// Proves that a join keeps its rows when part of each side's outputs is worked out after it.
import ../expressions { AnyRow, Expr, Past, passes_all, values_of }
import ../meanings { Database, gives, null_row, rows_of, selected, source_rows, times, times_from }
import ../plans { Join, Plan }
import ../values { Value }
import ./counting
import ./joining { Count, Nested, Side }

// Whether reading `stored` in this way gives `outputs`, and leaves a row of nulls as it is.
pub spec fn gives_back(readers: [Expr], stored: [Expr], outputs: [Expr]) -> Bool {
  readers.size == outputs.size
    and stored.size == outputs.size
    and (every row: AnyRow, past: Past {
      values_of(readers, values_of(stored, row.cells, past), past)
        == values_of(outputs, row.cells, past)
    })
    and every past: Past {
      values_of(readers, null_row(readers.size), past) == null_row(readers.size)
    }
}

pub spec fn reads_both(both: [Expr], left: [Expr], right: [Expr]) -> Bool {
  every a: AnyRow, b: AnyRow, past: Past {
    if a.cells.size == left.size and b.cells.size == right.size {
      values_of(both, a.cells + b.cells, past)
        == values_of(left, a.cells, past) + values_of(right, b.cells, past)
    }
  }
}

// All that `with_defaults_lifted` works out.
pub spec data Work {
  join: Join,
  conditions: List<Expr>,
  outputs: List<Expr>,
  lifted: Join,
  plan: Plan,
  left_readers: List<Expr>,
  right_readers: List<Expr>,
  inputs: List<Expr>,
}

pub spec fn is_lifted(lifted: Plan, side: Plan, readers: [Expr]) -> Bool {
  lifted.source == side.source
    and lifted.conditions == side.conditions
    and gives_back(readers, lifted.outputs, side.outputs)
}

pub spec fn Work.is_right_on(self, row: [Value], past: Past) -> Bool {
  as_before = values_of(@inputs, row, past)
  passes_all(@lifted.on, row, past) == passes_all(@join.on, as_before, past)
    and passes_all(@plan.conditions, row, past) == passes_all(@conditions, as_before, past)
    and values_of(@plan.outputs, row, past) == values_of(@outputs, as_before, past)
}

pub spec fn Work.is_right(self) -> Bool {
  @plan.source == :join(@lifted)
    and @lifted.kind == @join.kind
    and is_lifted(@lifted.left, @join.left, @left_readers)
    and is_lifted(@lifted.right, @join.right, @right_readers)
    and reads_both(@inputs, @left_readers, @right_readers)
    and every row: AnyRow, past: Past { @is_right_on(row.cells, past) }
}

spec fn Work.nested(self, past: Past, wanted: [Value]) -> Nested {
  Nested {
    outer: Count {
      join: @lifted,
      conditions: @plan.conditions,
      outputs: @plan.outputs,
      past,
      wanted,
    },
    inner: Count { join: @join, conditions: @conditions, outputs: @outputs, past, wanted },
    left: Side { conditions: [], outputs: @left_readers, past },
    right: Side { conditions: [], outputs: @right_readers, past },
  }
}

proof fn pair_agrees(work: Work, left: [Value], right: [Value], past: Past, wanted: [Value]) {
  require work.is_right(),
    left.size == work.left_readers.size,
    right.size == work.right_readers.size

  spec nested = work.nested(past, wanted)
  claim nested.outer.of(left + right)
    == nested.inner.of(nested.left.of(left) + nested.right.of(right))
  claim nested.agree_on(left, right)
}

proof fn side_is_read_back(lifted: Plan, side: Plan, readers: [Expr], db: Database) {
  require is_lifted(lifted, side, readers)
  claim rows_of(side, db) == selected(rows_of(lifted, db), [], readers, db.past)

  counting.selected_twice(
    source_rows(side.source, db),
    lifted.conditions,
    lifted.outputs,
    [],
    readers,
    side.conditions,
    side.outputs,
    db.past,
  )
}

proof fn times_agree(work: Work, db: Database, wanted: [Value]) {
  require work.is_right()
  claim times(work.plan, db, wanted)
    == times_from(:join(work.join), work.conditions, work.outputs, db, wanted)

  (join, lifted, nested) = (work.join, work.lifted, work.nested(db.past, wanted))
  (lefts, rights) = (rows_of(lifted.left, db), rows_of(lifted.right, db))
  (no_left, no_right) = (null_row(work.left_readers.size), null_row(work.right_readers.size))
  counting.rows_are_as_wide(lifted.right, db)
  prove every left in lefts {
    every right in rights { nested.agree_on(left, right) }
  }

  prove every left in lefts { nested.agree_on_left(left) } by {
    pair_agrees(work, left, no_right, db.past, wanted)
  }

  prove every right in rights { nested.agree_on_right(right) }

  side_is_read_back(lifted.left, join.left, work.left_readers, db)
  joining.totals_agree(nested, lefts, rights, rows_of(join.left, db), rows_of(join.right, db))
  joining.count_joined(nested.outer, db)
  joining.count_joined(nested.inner, db)
}

pub proof fn keeps_rows(work: Work) {
  require work.is_right()
  claim every db: Database {
    gives(work.plan, :join(work.join), work.conditions, work.outputs, db)
  }

  prove every db: Database, wanted: AnyRow {
    times(work.plan, db, wanted.cells)
      == times_from(:join(work.join), work.conditions, work.outputs, db, wanted.cells)
  } by {
    times_agree(work, db, wanted.cells)
  }
}
