// Proves that moving a join's conditions and dropping its columns keeps its rows.
import ../expressions {
  AnyRow, Expr, Past, cell, meaning, only_read_columns_matter, passes_all, reads, values_of,
}
import ../folding { is_inlined }
import ../meanings { Database, null_row, rows_of, times_from }
import ../placing { Kept, Narrowed, Placed }
import ../plans { Join }
import ../values { Value }
import ./counting
import ./joining { Count, Nested, Side }

pub proof fn unread_columns_dont_matter(exprs: [Expr], a: [Value], b: [Value], past: Past) {
  require every expr in exprs {
    every at: Size {
      if reads(expr, at) { cell(a, at) == cell(b, at) }
    }
  }

  claim values_of(exprs, a, past) == values_of(exprs, b, past)
    and passes_all(exprs, a, past) == passes_all(exprs, b, past)

  prove every expr in exprs { meaning(expr, a, past) == meaning(expr, b, past) } by {
    only_read_columns_matter(expr, a, b, past)
  }
}

// Expressions that are moved to the columns that were kept give what they gave.
pub proof fn kept_columns_suffice(
  kept: Kept,
  moved: [Expr],
  readers: [Expr],
  left_width: Size,
  left: [Value],
  right: [Value],
  past: Past,
) {
  require kept.has_all(readers, left_width), is_inlined(moved, readers, kept.moved)
  require left.size == left_width or (right.size == 0 and kept.moved.size == left_width)

  spec narrow = values_of(kept.left, left, past) + values_of(kept.right, right, past)
  claim values_of(moved, narrow, past) == values_of(readers, left + right, past)
  claim passes_all(moved, narrow, past) == passes_all(readers, left + right, past)

  unread_columns_dont_matter(readers, values_of(kept.moved, narrow, past), left + right, past)
}

proof fn nulls_stay_null(columns: [Expr], width: Int, past: Past) {
  require every column in columns { column is :column(_) }
  claim values_of(columns, null_row(width), past) == null_row(columns.size)
}

// All that `Narrowed.of` works out.
pub spec data Work {
  join: Join,
  conditions: List<Expr>,
  outputs: List<Expr>,
  placed: Placed,
  kept: Kept,
  narrowed: Narrowed,
}

pub spec fn Work.is_right(self) -> Bool {
  (left_width, right_width) = (@join.left.outputs.size, @join.right.outputs.size)
  may_be_inner = @join.kind is :left and every row: AnyRow, past: Past {
    row.cells.size != left_width
      or not passes_all(@conditions, row.cells + null_row(right_width), past)
  }

  (@narrowed.kind == @join.kind or (@narrowed.kind is :inner and may_be_inner))
    and @placed.fits_sides(@join, @narrowed.kind)
    and @placed.tests_all(@join, @narrowed.kind, @conditions)
    and @kept.has_all(@placed.on, left_width)
    and @kept.has_all(@placed.after, left_width)
    and @kept.has_all(@outputs, left_width)
    and @narrowed.left.conditions == @placed.left
    and @narrowed.left.outputs == @kept.left
    and @narrowed.right.outputs == @kept.right
    and is_inlined(@narrowed.on, @placed.on, @kept.moved)
    and is_inlined(@narrowed.above.conditions, @placed.after, @kept.moved)
    and is_inlined(@narrowed.above.outputs, @outputs, @kept.moved)
    and every row: AnyRow, past: Past {
      if row.cells.size == right_width {
        passes_all(@narrowed.right.conditions, row.cells, past)
          == passes_all(@placed.right, null_row(left_width) + row.cells, past)
      }
    }
}

spec fn Work.nested(self, narrow: Join, past: Past, wanted: [Value]) -> Nested {
  Nested {
    outer: Count { join: @join, conditions: @conditions, outputs: @outputs, past, wanted },
    inner: Count {
      join: narrow,
      conditions: @narrowed.above.conditions,
      outputs: @narrowed.above.outputs,
      past,
      wanted,
    },
    left: Side { conditions: @narrowed.left.conditions, outputs: @narrowed.left.outputs, past },
    right: Side { conditions: @narrowed.right.conditions, outputs: @narrowed.right.outputs, past },
  }
}

// Each test gives the same result where it has been moved to as it did on the whole joined row.
proof fn tests_move(work: Work, left: [Value], right: [Value], past: Past) {
  require work.is_right(),
    left.size == work.join.left.outputs.size,
    right.size == work.join.right.outputs.size

  spec narrow = values_of(work.kept.left, left, past) + values_of(work.kept.right, right, past)
  claim passes_all(work.placed.left, left, past) == passes_all(work.placed.left, left + right, past)
  claim passes_all(work.narrowed.right.conditions, right, past)
    == passes_all(work.placed.right, left + right, past)
  claim passes_all(work.narrowed.on, narrow, past) == passes_all(work.placed.on, left + right, past)
  claim passes_all(work.narrowed.above.conditions, narrow, past)
    == passes_all(work.placed.after, left + right, past)
  claim values_of(work.narrowed.above.outputs, narrow, past)
    == values_of(work.outputs, left + right, past)
  claim work.placed.tests(
    work.narrowed.kind,
    passes_all(work.join.on, left + right, past),
    passes_all(work.conditions, left + right, past),
    left + right,
    past,
  )

  width = work.join.left.outputs.size
  unread_columns_dont_matter(work.placed.left, left, left + right, past)
  unread_columns_dont_matter(work.placed.right, null_row(width) + right, left + right, past)
  kept_columns_suffice(work.kept, work.narrowed.on, work.placed.on, width, left, right, past)
  kept_columns_suffice(
    work.kept, work.narrowed.above.conditions, work.placed.after, width, left, right, past,
  )
  kept_columns_suffice(
    work.kept, work.narrowed.above.outputs, work.outputs, width, left, right, past,
  )
}

proof fn rows_agree(
  work: Work,
  narrow: Join,
  left: [Value],
  right: [Value],
  past: Past,
  wanted: [Value],
) {
  require work.is_right(), narrow.kind == work.narrowed.kind, narrow.on == work.narrowed.on
  require narrow.left.outputs.size == work.kept.left.size,
    narrow.right.outputs.size == work.kept.right.size
  require left.size == work.join.left.outputs.size, right.size == work.join.right.outputs.size
  claim work.nested(narrow, past, wanted).agree_on(left, right) by {
    tests_move(work, left, right, past)
  }

  claim work.nested(narrow, past, wanted).agree_on_left(left) by {
    tests_move(work, left, null_row(right.size), past)
    nulls_stay_null(work.kept.right, right.size, past)
    row = AnyRow { cells: left }
    prove work.narrowed.kind == work.join.kind
      or not passes_all(work.conditions, row.cells + null_row(right.size), past)
    cases work.join.kind, work.narrowed.kind
  }

  claim work.nested(narrow, past, wanted).agree_on_right(right) by {
    tests_move(work, null_row(left.size), right, past)
    nulls_stay_null(work.kept.left, left.size, past)
  }
}

proof fn times_agree(work: Work, narrow: Join, db: Database, wanted: [Value]) {
  require work.is_right(), work.narrowed.describes(narrow, work.join, db)
  claim times_from(
    :join(narrow),
    work.narrowed.above.conditions,
    work.narrowed.above.outputs,
    db,
    wanted,
  ) == times_from(:join(work.join), work.conditions, work.outputs, db, wanted)

  (join, nested) = (work.join, work.nested(narrow, db.past, wanted))
  (lefts, rights) = (rows_of(join.left, db), rows_of(join.right, db))
  counting.rows_are_as_wide(join.left, db)
  prove every left in lefts {
    every right in rights { nested.agree_on(left, right) }
  } by {
    rows_agree(work, narrow, left, right, db.past, wanted)
  }

  prove every left in lefts { nested.agree_on_left(left) } by {
    rows_agree(work, narrow, left, null_row(join.right.outputs.size), db.past, wanted)
  }

  prove every right in rights { nested.agree_on_right(right) } by {
    rows_agree(work, narrow, null_row(join.left.outputs.size), right, db.past, wanted)
  }

  joining.totals_agree(nested, lefts, rights, rows_of(narrow.left, db), rows_of(narrow.right, db))
  joining.count_joined(nested.outer, db)
  joining.count_joined(nested.inner, db)
}

pub proof fn keeps_rows(work: Work) {
  require work.is_right()
  claim work.narrowed.keeps_rows(work.join, work.conditions, work.outputs)

  prove every narrow: Join, db: Database, wanted: AnyRow {
    if work.narrowed.describes(narrow, work.join, db) {
      times_from(
        :join(narrow),
        work.narrowed.above.conditions,
        work.narrowed.above.outputs,
        db,
        wanted.cells,
      ) == times_from(:join(work.join), work.conditions, work.outputs, db, wanted.cells)
    }
  } by {
    times_agree(work, narrow, db, wanted.cells)
  }
}
