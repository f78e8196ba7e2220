// Simplifies a plan. It folds subqueries into what reads them, tests conditions as early as it can,
// and drops the columns and branches that the answer doesn't depend on.
import ./expressions { Expr }
import ./folding { all_inlined, tidied }
import ./plans { Join, JoinKind, Plan }
import ./recombining

// Moving an expression into a subquery can multiply its size, and a history can do that at every
// step. So one that has more operators and operands than this stays where it is. The limit for a
// union is lower, so that its branches have room to grow and can still be recombined.
fn max_moved_size(branch_count: Size) -> Int {
  if branch_count > 1 { 60 } else { 400 }
}

// It relies on each table's key to be unique and never null, unless the table is `doubted`.
pub fn simplify(plan: Plan, doubted: [Text] = []) -> Plan {
  (conditions, outputs) = (tidied(plan.conditions), trusting_defaults(plan.outputs))
  if folding.is_contradiction(conditions) { return plans.no_rows(plan.width()) }
  match plan.source {
    :stored(_, _) | :lost(_) => Plan { source: plan.source, conditions, outputs }
    :union(branches) => simplify_union(branches, conditions, outputs, doubted)
    :join(join) => simplify_join(join, conditions, outputs, doubted)
  }
}

fn trusting_defaults(outputs: [Expr]) -> List<Expr> {
  outputs.map(output => folding.trusting_defaults(output, false))
}

// The simplified plan that reads `input` as a subquery.
fn select(input: Plan, conditions: [Expr], outputs: [Expr], doubted: [Text]) -> Plan {
  folded = Plan {
    source: input.source,
    conditions: input.conditions + all_inlined(conditions, input.outputs),
    outputs: all_inlined(outputs, input.outputs),
  }

  simplify(folded, doubted)
}

fn simplify_union(branches: [Plan], conditions: [Expr], outputs: [Expr], doubted: [Text]) -> Plan {
  limit = max_moved_size(branches.size)
  moving = conditions.filter(condition => condition.size() <= limit)
  staying = conditions.filter(condition => condition.size() > limit)
  if branches.is_empty() or (staying.is_empty() and outputs.all(output => output.size() <= limit)) {
    return united(branches.map(branch => select(branch, moving, outputs, doubted)), outputs.size)
  }

  kept = Kept.of(staying + outputs, branches[0].width(), 0)
  below = united(branches.map(branch => select(branch, moving, kept.left, doubted)), kept.left.size)
  if below.has_no_rows() { return plans.no_rows(outputs.size) }
  Plan {
    source: :union([below]),
    conditions: all_inlined(staying, kept.moved),
    outputs: all_inlined(outputs, kept.moved),
  }
}

// The union of plans that are already simplified.
fn united(take parts: List<Plan>, width: Size) -> Plan {
  var branches = List<Plan>()
  for part in take parts {
    // Once simplified, a union only passes rows on, unless it's a subquery.
    if part.source is :union(inner) and inner.size != 1 {
      for branch in inner { add_branch(edit branches, branch) }
    } else {
      add_branch(edit branches, part)
    }
  }

  match branches {
    [] => plans.no_rows(width)
    [only] => only
    else => plans.union(branches)
  }
}

fn add_branch(edit branches: List<Plan>, added: Plan) {
  for at in 0..branches.size {
    if recombining.union_as_one(branches[at], added) is some(both) {
      _ = branches.remove(at)
      return add_branch(edit branches, Plan { ..both, outputs: trusting_defaults(both.outputs) })
    }
  }

  branches.push(added)
}

fn simplify_join(join: Join, conditions: [Expr], outputs: [Expr], doubted: [Text]) -> Plan {
  // A left join is an inner one if the conditions would drop every row that it pads with nulls.
  drops_padding = folding.is_contradiction(tidied(all_inlined(conditions, join.left_alone())))
  kind = if join.kind is :left and drops_padding { JoinKind.inner } else { join.kind }
  placed = Placed.of(join, kind, conditions)

  kept = Kept.of(placed.on + placed.after + outputs, join.left.width(), join.right.width())
  narrow = Join {
    kind,
    left: select(join.left, placed.left, kept.left, doubted),
    right: select(join.right, all_inlined(placed.right, join.right_alone()), kept.right, doubted),
    on: all_inlined(placed.on, kept.moved),
    pairs_halves: join.pairs_halves,
  }

  finish_join(
    narrow,
    all_inlined(placed.after, kept.moved),
    all_inlined(outputs, kept.moved),
    doubted,
  )
}

// Takes a join whose sides are simplified, and does without it where it can.
fn finish_join(join: Join, conditions: [Expr], outputs: [Expr], doubted: [Text]) -> Plan {
  if join.right.has_no_rows() and join.kind.keeps_left {
    return select(
      join.left,
      all_inlined(conditions, join.left_alone()),
      all_inlined(outputs, join.left_alone()),
      doubted,
    )
  }

  if join.left.has_no_rows() and join.kind.keeps_right {
    return select(
      join.right,
      all_inlined(conditions, join.right_alone()),
      all_inlined(outputs, join.right_alone()),
      doubted,
    )
  }

  if join.left.has_no_rows() or join.right.has_no_rows() { return plans.no_rows(outputs.size) }
  if recombining.join_as_one(join, conditions, outputs, doubted) is some(single) {
    return simplify(single, doubted)
  }

  with_defaults_lifted(join, conditions, outputs)
}

// Whether a default that was once null matters depends on what reads it, so this moves that doubt
// from the sides of a join to the expressions that read the joined rows.
fn with_defaults_lifted(take join: Join, conditions: [Expr], outputs: [Expr]) -> Plan {
  var inputs = List<Expr>()
  for edit output in join.left.outputs { inputs.push(lift(edit output, inputs.size)) }
  for edit output in join.right.outputs { inputs.push(lift(edit output, inputs.size)) }
  join.on = tidied(all_inlined(join.on, inputs))
  Plan {
    source: :join(join),
    conditions: tidied(all_inlined(conditions, inputs)),
    outputs: trusting_defaults(all_inlined(outputs, inputs)),
  }
}

// Leaves the stored value in `output`, and returns how to read it as the joined row's column `at`.
fn lift(edit output: Expr, at: Size) -> Expr {
  :unfilled(filled, default, loss) = copy output else return :column(at)
  output = filled
  :unfilled(lift(edit output, at), default, loss)
}

// Where each condition of a join is tested: on one side's rows, on each pair, or after the join.
data Placed {
  left: List<Expr> = [],
  right: List<Expr> = [],
  on: List<Expr> = [],
  after: List<Expr> = [],
}

// `on` can't drop a row that's kept without a partner, and the other conditions have to see the
// nulls that it's padded with. Those limit what can be tested early.
fn Placed.of(join: Join, kind: JoinKind, conditions: [Expr]) -> Placed {
  var placed = Placed {}
  for part in tidied(all_inlined(join.on, plans.columns(0, join.width()))) {
    if join.reads_only_left(part) and not kind.keeps_left {
      placed.left.push(part)
    } else if join.reads_only_right(part) and not kind.keeps_right {
      placed.right.push(part)
    } else {
      placed.on.push(part)
    }
  }

  for part in conditions {
    if join.reads_only_left(part) and not kind.keeps_right {
      placed.left.push(part)
    } else if kind is not :inner {
      placed.after.push(part)
    } else if join.reads_only_right(part) {
      placed.right.push(part)
    } else {
      placed.on.push(part)
    }
  }

  placed
}

// The columns that each side of a join still has to give, and where each of the joined row's
// columns has `moved` once the others are gone.
data Kept { left: List<Expr>, right: List<Expr>, moved: List<Expr> }

fn Kept.of(readers: [Expr], left_width: Size, right_width: Size) -> Kept {
  var kept = Kept { left: [], right: [], moved: plans.nulls(left_width + right_width) }
  for new_at, at in expressions.columns_in(readers).sorted() {
    kept.moved[at] = :column(new_at)
    if at < left_width {
      kept.left.push(:column(at))
    } else {
      kept.right.push(:column(at - left_width))
    }
  }

  kept
}
