// Simplifies a plan. It folds subqueries into what reads them, tests conditions as early as it can,
// and drops the columns and branches that the answer doesn't depend on.
import ./expressions { Expr }
import ./folding
import ./plans { Join, JoinKind, Plan }

pub fn simplify(plan: Plan) -> Plan {
  conditions = tidied(plan.conditions)
  if folding.is_contradiction(conditions) { return plans.no_rows(plan.width()) }
  match plan.source {
    :stored(_) | :lost(_) => Plan { ..plan, conditions }
    :union(branches) =>
      united(branches.map(branch => select(branch, conditions, plan.outputs)), plan.width())
    :join(join) => simplify_join(join, conditions, plan.outputs)
  }
}

fn tidied(conditions: [Expr]) -> List<Expr> {
  var parts = List<Expr>()
  for condition in conditions {
    folding.add_condition(edit parts, folding.as_condition(condition))
  }

  parts
}

fn all_inlined(exprs: [Expr], inputs: [Expr]) -> List<Expr> {
  exprs.map(expr => folding.inlined(expr, inputs))
}

// The simplified plan that reads `input` as a subquery.
fn select(input: Plan, conditions: [Expr], outputs: [Expr]) -> Plan {
  simplify(Plan {
    source: input.source,
    conditions: input.conditions + all_inlined(conditions, input.outputs),
    outputs: all_inlined(outputs, input.outputs),
  })
}

// The union of plans that are already simplified, so that any union among them only passes rows on.
fn united(take parts: List<Plan>, width: Size) -> Plan {
  var branches = List<Plan>()
  for part in take parts {
    if part.source is :union(inner) { branches.extend(inner) } else { branches.push(part) }
  }

  match branches {
    [] => plans.no_rows(width)
    [only] => only
    else => plans.union(branches)
  }
}

fn simplify_join(join: Join, conditions: [Expr], outputs: [Expr]) -> Plan {
  // A left join is an inner one if the conditions would drop every row that it pads with nulls.
  drops_padding = folding.is_contradiction(tidied(all_inlined(conditions, join.left_alone())))
  kind = if join.kind is :left and drops_padding { JoinKind.inner } else { join.kind }
  placed = Placed.of(join, kind, conditions)

  kept = Kept.of(placed.on + placed.after + outputs, join.left.width(), join.right.width())
  narrow = Join {
    kind,
    left: select(join.left, placed.left, kept.left),
    right: select(join.right, all_inlined(placed.right, join.right_alone()), kept.right),
    on: all_inlined(placed.on, kept.moved),
  }

  finish_join(narrow, all_inlined(placed.after, kept.moved), all_inlined(outputs, kept.moved))
}

// Takes a join whose sides are simplified, and does without it if one of them has no rows.
fn finish_join(join: Join, conditions: [Expr], outputs: [Expr]) -> Plan {
  if join.right.has_no_rows() and join.kind.keeps_left {
    return select(
      join.left,
      all_inlined(conditions, join.left_alone()),
      all_inlined(outputs, join.left_alone()),
    )
  }

  if join.left.has_no_rows() and join.kind.keeps_right {
    return select(
      join.right,
      all_inlined(conditions, join.right_alone()),
      all_inlined(outputs, join.right_alone()),
    )
  }

  if join.left.has_no_rows() or join.right.has_no_rows() { return plans.no_rows(outputs.size) }
  Plan { source: :join(join), conditions, outputs }
}

// Where each condition of a join is tested: on one side's rows, on each pair, or after the join.
data Placed {
  left: List<Expr> = [],
  right: List<Expr> = [],
  on: List<Expr> = [],
  after: List<Expr> = [],
}

// `on` can't drop a row that's kept without a partner, and the other conditions have to see the
// nulls that it's padded with. Those limit what can be tested early.
fn Placed.of(join: Join, kind: JoinKind, conditions: [Expr]) -> Placed {
  var placed = Placed {}
  for part in tidied(all_inlined(join.on, plans.columns(0, join.width()))) {
    if join.reads_only_left(part) and not kind.keeps_left {
      placed.left.push(part)
    } else if join.reads_only_right(part) and not kind.keeps_right {
      placed.right.push(part)
    } else {
      placed.on.push(part)
    }
  }

  for part in conditions {
    if join.reads_only_left(part) and not kind.keeps_right {
      placed.left.push(part)
    } else if kind is not :inner {
      placed.after.push(part)
    } else if join.reads_only_right(part) {
      placed.right.push(part)
    } else {
      placed.on.push(part)
    }
  }

  placed
}

// The columns that each side of a join still has to give, and where each of the joined row's
// columns has `moved` once the others are gone.
data Kept { left: List<Expr>, right: List<Expr>, moved: List<Expr> }

fn Kept.of(readers: [Expr], left_width: Size, right_width: Size) -> Kept {
  var kept = Kept { left: [], right: [], moved: plans.nulls(left_width + right_width) }
  for new_at, at in expressions.columns_in(readers).sorted() {
    kept.moved[at] = :column(new_at)
    if at < left_width {
      kept.left.push(:column(at))
    } else {
      kept.right.push(:column(at - left_width))
    }
  }

  kept
}
