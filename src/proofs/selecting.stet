// Lemmas about subqueries and unions, and about joins that have an empty side.
import ../expressions { AnyRow, Expr, Past, passes_all, values_of }
import ../folding { is_inlined }
import ../meanings {
  Database, doubts_all, fits, gives, null_row, rows_of, selected, source_rows, stands_for, times,
  times_from, yields,
}
import ../placing { Kept }
import ../plans { Join, Plan, Source }
import ../values { Row, Value }
import ./counting
import ./joining { Count }
import ./narrowing

pub spec fn total(branches: [Plan], db: Database, wanted: [Value]) -> Int {
  branches.sum(branch => times(branch, db, wanted))
}

pub spec fn all_fit(branches: [Plan], db: Database) -> Bool {
  every branch in branches { fits(branch.source, db) }
}

pub spec fn passes_on(plan: Plan, branches: [Plan]) -> Bool {
  every db: Database, wanted: AnyRow {
    times(plan, db, wanted.cells) == total(branches, db, wanted.cells)
  }
}

// Whether these plans have this width, and none is a union, unless it's a subquery.
pub spec fn are_branches(branches: [Plan], width: Int) -> Bool {
  every branch in branches {
    branch.outputs.size == width
      and if branch.source is :union(inner) { inner.size == 1 } else { true }
  }
}

// A union that has been simplified only passes its branches' rows on, unless it's a subquery.
pub spec fn is_flat(plan: Plan) -> Bool {
  :union(branches) = plan.source else return true
  branches.size == 1 or (are_branches(branches, plan.outputs.size) and passes_on(plan, branches))
}

pub spec fn are_shared_out(conditions: [Expr], some_of_them: [Expr], others: [Expr]) -> Bool {
  every row: AnyRow, past: Past {
    passes_all(conditions, row.cells, past)
      == (passes_all(some_of_them, row.cells, past) and passes_all(others, row.cells, past))
  }
}

pub proof fn count_from(
  source: Source,
  conditions: [Expr],
  outputs: [Expr],
  db: Database,
  wanted: [Value],
) {
  claim times_from(source, conditions, outputs, db, wanted)
    == source_rows(source, db).sum(row => yields(conditions, outputs, row, db.past, wanted))
}

pub proof fn alike(
  source: Source,
  conditions: [Expr],
  outputs: [Expr],
  new_conditions: [Expr],
  new_outputs: [Expr],
) {
  require every row: AnyRow, past: Past {
    passes_all(new_conditions, row.cells, past) == passes_all(conditions, row.cells, past)
      and values_of(new_outputs, row.cells, past) == values_of(outputs, row.cells, past)
  }

  claim every db: Database, wanted: AnyRow {
    times_from(source, new_conditions, new_outputs, db, wanted.cells)
      == times_from(source, conditions, outputs, db, wanted.cells)
  } by {
    count_from(source, conditions, outputs, db, wanted.cells)
    sum_same(
      source_rows(source, db),
      row => yields(conditions, outputs, row, db.past, wanted.cells),
      row => yields(new_conditions, new_outputs, row, db.past, wanted.cells),
    )
  }
}

pub proof fn folds(folded: Plan, input: Plan, conditions: [Expr], outputs: [Expr]) {
  require folded.source == input.source, is_inlined(folded.outputs, outputs, input.outputs)
  require every row: AnyRow, past: Past {
    passes_all(folded.conditions, row.cells, past)
      == (passes_all(input.conditions, row.cells, past)
        and passes_all(conditions, values_of(input.outputs, row.cells, past), past))
  }

  claim every db: Database { fits(:union([input]), db) == fits(folded.source, db) }
  claim every db: Database, wanted: AnyRow {
    times_from(folded.source, folded.conditions, folded.outputs, db, wanted.cells)
      == times_from(:union([input]), conditions, outputs, db, wanted.cells)
  } by {
    counting.selected_twice(
      source_rows(input.source, db),
      input.conditions,
      input.outputs,
      conditions,
      outputs,
      folded.conditions,
      folded.outputs,
      db.past,
    )
  }
}

// Selecting from a union is selecting from each of its branches.
pub proof fn over_branches(
  branches: List<Plan>,
  conditions: [Expr],
  outputs: [Expr],
  db: Database,
  wanted: [Value],
) {
  claim times_from(:union(branches), conditions, outputs, db, wanted)
    == branches.sum(branch => times_from(:union([branch]), conditions, outputs, db, wanted))

  prove every branch in branches {
    times_from(:union([branch]), conditions, outputs, db, wanted)
      == rows_of(branch, db).sum(row => yields(conditions, outputs, row, db.past, wanted))
  } by {
    count_from(:union([branch]), conditions, outputs, db, wanted)
  }

  counting.sum_flat_map(
    branches,
    branch => rows_of(branch, db),
    row => yields(conditions, outputs, row, db.past, wanted),
    branch => times_from(:union([branch]), conditions, outputs, db, wanted),
  )
}

pub proof fn from_each(
  parts: [Plan],
  branches: List<Plan>,
  conditions: [Expr],
  outputs: [Expr],
  doubted: [Text],
) {
  require parts.size == branches.size
  require every at, part in parts {
    stands_for(part, :union([branches[at]]), conditions, outputs, doubted)
  }

  claim every db: Database {
    if doubts_all(doubted, db) and fits(:union(branches), db) {
      all_fit(parts, db) and every wanted: AnyRow {
        total(parts, db, wanted.cells)
          == times_from(:union(branches), conditions, outputs, db, wanted.cells)
      }
    }
  } by {
    prove every wanted: AnyRow {
      total(parts, db, wanted.cells)
        == times_from(:union(branches), conditions, outputs, db, wanted.cells)
    } by {
      over_branches(branches, conditions, outputs, db, wanted.cells)
      counting.sums_match(
        parts,
        branches,
        part => times(part, db, wanted.cells),
        branch => times_from(:union([branch]), conditions, outputs, db, wanted.cells),
      )
    }
  }
}

pub spec fn is_whole_row(outputs: [Expr]) -> Bool {
  every at, output in outputs { output is :column(own) and own == at }
}

// Selecting every column of every row changes nothing.
pub proof fn selected_whole(rows: [Row], outputs: [Expr], past: Past) {
  require is_whole_row(outputs), every row in rows { row.size == outputs.size }
  claim selected(rows, [], outputs, past) == rows

  prove every row in rows { values_of(outputs, row, past) == row }
}

pub proof fn whole_rows(plan: Plan, branches: List<Plan>) {
  require plan.source == :union(branches), plan.conditions.size == 0, is_whole_row(plan.outputs)
  claim if every branch in branches { branch.outputs.size == plan.outputs.size } {
    passes_on(plan, branches)
  } by {
    prove every db: Database, wanted: AnyRow {
      times(plan, db, wanted.cells) == total(branches, db, wanted.cells)
    } by {
      prove every branch in branches {
        times_from(:union([branch]), [], plan.outputs, db, wanted.cells)
          == times(branch, db, wanted.cells)
      } by {
        counting.rows_are_as_wide(branch, db)
        selected_whole(rows_of(branch, db), plan.outputs, db.past)
      }

      over_branches(branches, [], plan.outputs, db, wanted.cells)
    }
  }
}

// A subquery tests the `moving` conditions and gives the kept columns, and `plan` does the rest.
pub proof fn in_two_stages(
  plan: Plan,
  below: Plan,
  source: Source,
  conditions: [Expr],
  outputs: [Expr],
  moving: [Expr],
  staying: [Expr],
  kept: Kept,
  doubted: [Text],
) {
  require plan.source == :union([below]), stands_for(below, source, moving, kept.left, doubted)
  require are_shared_out(conditions, moving, staying)
  require kept.has_all(staying, kept.moved.size),
    kept.has_all(outputs, kept.moved.size),
    kept.right.size == 0
  require is_inlined(plan.conditions, staying, kept.moved),
    is_inlined(plan.outputs, outputs, kept.moved)
  claim stands_for(plan, source, conditions, outputs, doubted)
  claim if below.source is :union([]) {
    every db: Database, wanted: AnyRow { times(plan, db, wanted.cells) == 0 }
  }

  prove every db: Database, wanted: AnyRow {
    if gives(below, source, moving, kept.left, db) {
      times(plan, db, wanted.cells) == times_from(source, conditions, outputs, db, wanted.cells)
    }
  } by {
    rows = source_rows(source, db)
    prove every row in rows {
      narrow = values_of(kept.left, row, db.past)
      passes_all(plan.conditions, narrow, db.past) == passes_all(staying, row, db.past)
        and values_of(plan.outputs, narrow, db.past) == values_of(outputs, row, db.past)
    } by {
      narrowing.kept_columns_suffice(
        kept,
        plan.conditions,
        staying,
        kept.moved.size,
        row,
        [],
        db.past,
      )
      narrowing.kept_columns_suffice(kept, plan.outputs, outputs, kept.moved.size, row, [], db.past)
      prove values_of(kept.left, row, db.past) + values_of(kept.right, [], db.past)
        == values_of(kept.left, row, db.past)
    }

    counting.same_times(rows_of(below, db), selected(rows, moving, kept.left, db.past))
    counting.sum_selected(
      rows_of(below, db),
      rows,
      moving,
      kept.left,
      db.past,
      row => yields(plan.conditions, plan.outputs, row, db.past, wanted.cells),
      row => yields(conditions, outputs, row, db.past, wanted.cells),
    )
    counting.subquery_rows(below, db)
    count_from(plan.source, plan.conditions, plan.outputs, db, wanted.cells)
    count_from(source, conditions, outputs, db, wanted.cells)
  }
}

pub proof fn left_alone(
  join: Join,
  conditions: [Expr],
  outputs: [Expr],
  padded: [Expr],
  own_conditions: [Expr],
  own_outputs: [Expr],
) {
  require join.right.source is :union([]), join.kind.keeps_left
  require is_inlined(own_conditions, conditions, padded), is_inlined(own_outputs, outputs, padded)
  require every row: AnyRow, past: Past {
    if row.cells.size == join.left.outputs.size {
      values_of(padded, row.cells, past) == row.cells + null_row(join.right.outputs.size)
    }
  }

  claim every db: Database {
    if fits(:join(join), db) { fits(:union([join.left]), db) }
  }

  claim every db: Database, wanted: AnyRow {
    times_from(:union([join.left]), own_conditions, own_outputs, db, wanted.cells)
      == times_from(:join(join), conditions, outputs, db, wanted.cells)
  } by {
    (count, lefts) = (
      Count { join, conditions, outputs, past: db.past, wanted: wanted.cells },
      rows_of(join.left, db),
    )
    prove rows_of(join.right, db) == []
    joining.count_joined(count, db)
    counting.rows_are_as_wide(join.left, db)
    counting.subquery_rows(join.left, db)
    count_from(:union([join.left]), own_conditions, own_outputs, db, wanted.cells)
    counting.sum_is_zero(lefts, left => count.of_pairs(left, []))
    prove every left in lefts {
      count.of_left(left, []) == yields(own_conditions, own_outputs, left, db.past, wanted.cells)
    } by {
      row = AnyRow { cells: left }
      prove values_of(padded, row.cells, db.past) == left + null_row(join.right.outputs.size)
    }

    sum_same(
      lefts,
      left => count.of_left(left, []),
      row => yields(own_conditions, own_outputs, row, db.past, wanted.cells),
    )
  }
}

pub proof fn right_alone(
  join: Join,
  conditions: [Expr],
  outputs: [Expr],
  padded: [Expr],
  own_conditions: [Expr],
  own_outputs: [Expr],
) {
  require join.left.source is :union([]), join.kind.keeps_right
  require is_inlined(own_conditions, conditions, padded), is_inlined(own_outputs, outputs, padded)
  require every row: AnyRow, past: Past {
    if row.cells.size == join.right.outputs.size {
      values_of(padded, row.cells, past) == null_row(join.left.outputs.size) + row.cells
    }
  }

  claim every db: Database {
    if fits(:join(join), db) { fits(:union([join.right]), db) }
  }

  claim every db: Database, wanted: AnyRow {
    times_from(:union([join.right]), own_conditions, own_outputs, db, wanted.cells)
      == times_from(:join(join), conditions, outputs, db, wanted.cells)
  } by {
    (count, rights) = (
      Count { join, conditions, outputs, past: db.past, wanted: wanted.cells },
      rows_of(join.right, db),
    )
    prove rows_of(join.left, db) == []
    joining.count_joined(count, db)
    counting.rows_are_as_wide(join.right, db)
    count_from(:union([join.right]), own_conditions, own_outputs, db, wanted.cells)
    prove every right in rights {
      count.of_right([], right) == yields(own_conditions, own_outputs, right, db.past, wanted.cells)
    } by {
      row = AnyRow { cells: right }
      prove values_of(padded, row.cells, db.past) == null_row(join.left.outputs.size) + right
    }

    sum_same(
      rights,
      right => count.of_right([], right),
      row => yields(own_conditions, own_outputs, row, db.past, wanted.cells),
    )
  }
}

pub proof fn nothing_is_joined(join: Join, conditions: [Expr], outputs: [Expr]) {
  require (join.right.source is :union([]) and not join.kind.keeps_left)
    or (join.left.source is :union([]) and not join.kind.keeps_right)
  claim every db: Database, wanted: AnyRow {
    times_from(:join(join), conditions, outputs, db, wanted.cells) == 0
  } by {
    count = Count { join, conditions, outputs, past: db.past, wanted: wanted.cells }
    (lefts, rights) = (rows_of(join.left, db), rows_of(join.right, db))
    joining.count_joined(count, db)
    if join.right.source is :union([]) and not join.kind.keeps_left {
      prove rights == []
      counting.sum_is_zero(lefts, left => count.of_pairs(left, rights))
      counting.sum_is_zero(lefts, left => count.of_left(left, rights))
    } else {
      prove lefts == []
      counting.sum_is_zero(rights, right => count.of_right(lefts, right))
    }
  }
}
