// Decides which of a join's conditions each side can test, and which columns it has to give.
import ./expressions { AnyRow, Expr, Past, passes_all, reads, values_of }
import ./folding { all_inlined, tidied }
import ./plans { Join, JoinKind }
import ./meanings { Database, gives, times_from }
import ./proofs/narrowing
import ./values { Value }

// A plan that reads a join, with as much as possible done by the join's sides.
pub data Narrowed {
  kind: JoinKind,
  left: Selection,  // What to select from the left side.
  right: Selection,
  on: List<Expr>,
  above: Selection,  // What to select from the join of those.
}

pub data Selection { conditions: List<Expr>, outputs: List<Expr> }

pub fn Narrowed.of(join: Join, conditions: [Expr], outputs: [Expr]) -> Narrowed {
  claim result.above.outputs.size == outputs.size
  claim result.keeps_rows(join, conditions, outputs)

  // A left join is an inner one if the conditions would drop every row that it pads with nulls.
  drops_padding = folding.is_contradiction(tidied(all_inlined(conditions, join.left_alone())))
  kind = if join.kind is :left and drops_padding { JoinKind.inner } else { join.kind }
  placed = Placed.of(join, kind, conditions)
  kept = Kept.of(placed.on + placed.after + outputs, join.left.width(), join.right.width())
  spec (all_placed, all_kept) = (placed, kept)
  narrowed = Narrowed {
    kind,
    left: Selection { conditions: placed.left, outputs: kept.left },
    right: Selection {
      conditions: all_inlined(placed.right, join.right_alone()),
      outputs: kept.right,
    },
    on: all_inlined(placed.on, kept.moved),
    above: Selection {
      conditions: all_inlined(placed.after, kept.moved),
      outputs: all_inlined(outputs, kept.moved),
    },
  }

  proof narrowing.keeps_rows(narrowing.Work {
    join,
    conditions,
    outputs,
    placed: all_placed,
    kept: all_kept,
    narrowed,
  })

  narrowed
}

// Whether any join that's built as this says gives the same rows as the first one.
pub spec fn Narrowed.keeps_rows(self, join: Join, conditions: [Expr], outputs: [Expr]) -> Bool {
  every narrow: Join, db: Database, wanted: AnyRow {
    if @describes(narrow, join, db) {
      times_from(:join(narrow), @above.conditions, @above.outputs, db, wanted.cells)
        == times_from(:join(join), conditions, outputs, db, wanted.cells)
    }
  }
}

pub spec fn Narrowed.describes(self, narrow: Join, join: Join, db: Database) -> Bool {
  narrow.kind == @kind
    and narrow.on == @on
    and narrow.left.outputs.size == @left.outputs.size
    and narrow.right.outputs.size == @right.outputs.size
    and gives(narrow.left, :union([join.left]), @left.conditions, @left.outputs, db)
    and gives(narrow.right, :union([join.right]), @right.conditions, @right.outputs, db)
}

// Where each condition of a join is tested: on one side's rows, on each pair, or after the join.
pub data Placed {
  left: List<Expr> = [],
  right: List<Expr> = [],
  on: List<Expr> = [],
  after: List<Expr> = [],
}

// `on` can't drop a row that's kept without a partner, and the other conditions have to see the
// nulls that it's padded with. Those limit what can be tested early.
pub fn Placed.of(join: Join, kind: JoinKind, conditions: [Expr]) -> Placed {
  claim result.fits_sides(join, kind) and result.tests_all(join, kind, conditions)

  var placed = Placed {}
  whole = plans.columns(0, join.width())
  parts = tidied(all_inlined(join.on, whole))
  prove every row: AnyRow, past: Past {
    if row.cells.size == whole.size { values_of(whole, row.cells, past) == row.cells }
  }

  for at, part in parts {
    invariant every row: AnyRow, past: Past {
      placed.tests(kind, passes_all(parts[..at], row.cells, past), true, row.cells, past)
    }

    if join.reads_only_left(part) and not kind.keeps_left {
      placed.left.push(part)
    } else if join.reads_only_right(part) and not kind.keeps_right {
      placed.right.push(part)
    } else {
      placed.on.push(part)
    }
  }

  for part in conditions {
    invariant placed.fits_sides(join, kind)

    if join.reads_only_left(part) and not kind.keeps_right {
      placed.left.push(part)
    } else if kind is not :inner {
      placed.after.push(part)
    } else if join.reads_only_right(part) {
      placed.right.push(part)
    } else {
      placed.on.push(part)
    }
  }

  placed
}

// Each side only tests its own columns, and in a full join, nothing.
pub spec fn Placed.fits_sides(self, join: Join, kind: JoinKind) -> Bool {
  (every part in @left { join.is_of_left(part) })
    and (every part in @right { join.is_of_right(part) })
    and (kind is not :full or @left.size + @right.size == 0)
}

pub spec fn Placed.tests_all(self, join: Join, kind: JoinKind, conditions: [Expr]) -> Bool {
  every row: AnyRow, past: Past {
    if row.cells.size == join.left.outputs.size + join.right.outputs.size {
      @tests(
        kind,
        passes_all(join.on, row.cells, past),
        passes_all(conditions, row.cells, past),
        row.cells,
        past,
      )
    }
  }
}

// Whether these tests decide as the join's `on` and the conditions after it did, for one row.
pub spec fn Placed.tests(
  self,
  kind: JoinKind,
  is_pair: Bool,
  is_wanted: Bool,
  row: [Value],
  past: Past,
) -> Bool {
  new_pair = passes_all(@right, row, past) and passes_all(@on, row, past)
  new_wanted = passes_all(@left, row, past) and passes_all(@after, row, past)
  if kind is :inner {
    (new_pair and new_wanted) == (is_pair and is_wanted)
  } else {
    new_pair == is_pair and new_wanted == is_wanted
  }
}

// The columns that each side of a join still has to give, and where each of the joined row's
// columns has `moved` once the others are gone.
pub data Kept { left: List<Expr>, right: List<Expr>, moved: List<Expr> }

pub fn Kept.of(readers: [Expr], left_width: Size, right_width: Size) -> Kept {
  claim result.moved.size == left_width + right_width and result.has_all(readers, left_width)

  used = expressions.columns_in(readers).sorted()
  var kept = Kept { left: [], right: [], moved: plans.nulls(left_width + right_width) }
  for done, at in used {
    invariant kept.left.size + kept.right.size == done
    invariant kept.right.size == 0 or used[done - 1] >= left_width
    invariant every earlier in used[..done] { kept.has(earlier, left_width) }

    kept.moved[at] = :column(done)
    if at < left_width {
      kept.left.push(:column(at))
    } else {
      kept.right.push(:column(at - left_width))
    }
  }

  kept
}

// The sides give nothing but columns, and those include all that's read.
pub spec fn Kept.has_all(self, readers: [Expr], left_width: Size) -> Bool {
  (every output in @left { output is :column(_) })
    and (every output in @right { output is :column(_) })
    and every reader in readers {
      every at: Size {
        if reads(reader, at) { @has(at, left_width) }
      }
    }
}

// Whether one of the sides gives the joined row's column `at`, where `moved` says that it is.
pub spec fn Kept.has(self, at: Size, left_width: Size) -> Bool {
  some(:column(new_at)) = @moved.get(at) else return false
  if at < left_width {
    new_at < @left.size and @left[new_at] is :column(own) and own == at
  } else {
    @left.size <= new_at < @left.size + @right.size
      and @right[new_at - @left.size] is :column(own)
      and own == at - left_width
  }
}
