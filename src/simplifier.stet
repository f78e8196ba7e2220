// Simplifies a plan. It folds subqueries into what reads them, tests conditions as early as it can,
// and drops the columns and branches that the answer doesn't depend on.
import ./expressions { Expr }
import ./folding { all_inlined, tidied, tidied_outputs }
import ./lifting
import ./placing { Kept, Narrowed }
import ./plans { Join, Plan }
import ./recombining

// Moving an expression into a subquery can multiply its size, and a history can do that at every
// step. So one that has more operators and operands than this stays where it is. The limit for a
// union is lower, so that its branches have room to grow and can still be recombined.
fn max_moved_size(branch_count: Size) -> Int {
  if branch_count > 1 { 60 } else { 400 }
}

// It relies on each table's key to be unique and never null, unless the table is `doubted`.
pub fn simplify(plan: Plan, doubted: [Text] = []) -> Plan {
  (conditions, outputs) = (tidied(plan.conditions), tidied_outputs(plan.outputs))
  if folding.is_contradiction(conditions) { return plans.no_rows(plan.width()) }
  match plan.source {
    :stored(_, _) | :lost(_) => Plan { source: plan.source, conditions, outputs }
    :union(branches) => simplify_union(branches, conditions, outputs, doubted)
    :join(join) => simplify_join(join, conditions, outputs, doubted)
  }
}

// The simplified plan that reads `input` as a subquery.
fn select(input: Plan, conditions: [Expr], outputs: [Expr], doubted: [Text]) -> Plan {
  folded = Plan {
    source: input.source,
    conditions: input.conditions + all_inlined(conditions, input.outputs),
    outputs: all_inlined(outputs, input.outputs),
  }

  simplify(folded, doubted)
}

fn simplify_union(branches: [Plan], conditions: [Expr], outputs: [Expr], doubted: [Text]) -> Plan {
  limit = max_moved_size(branches.size)
  moving = conditions.filter(condition => condition.size() <= limit)
  staying = conditions.filter(condition => condition.size() > limit)
  if branches.is_empty() or (staying.is_empty() and outputs.all(output => output.size() <= limit)) {
    return united(branches.map(branch => select(branch, moving, outputs, doubted)), outputs.size)
  }

  kept = Kept.of(staying + outputs, branches[0].width(), 0)
  below = united(branches.map(branch => select(branch, moving, kept.left, doubted)), kept.left.size)
  if below.has_no_rows() { return plans.no_rows(outputs.size) }
  Plan {
    source: :union([below]),
    conditions: all_inlined(staying, kept.moved),
    outputs: all_inlined(outputs, kept.moved),
  }
}

// The union of plans that are already simplified.
fn united(take parts: List<Plan>, width: Size) -> Plan {
  var branches = List<Plan>()
  for part in take parts {
    // Once simplified, a union only passes rows on, unless it's a subquery.
    if part.source is :union(inner) and inner.size != 1 {
      for branch in inner { add_branch(edit branches, branch) }
    } else {
      add_branch(edit branches, part)
    }
  }

  match branches {
    [] => plans.no_rows(width)
    [only] => only
    else => plans.union(branches)
  }
}

fn add_branch(edit branches: List<Plan>, added: Plan) {
  for at in 0..branches.size {
    if recombining.union_as_one(branches[at], added) is some(both) {
      _ = branches.remove(at)
      return add_branch(edit branches, Plan { ..both, outputs: tidied_outputs(both.outputs) })
    }
  }

  branches.push(added)
}

fn simplify_join(join: Join, conditions: [Expr], outputs: [Expr], doubted: [Text]) -> Plan {
  narrowed = Narrowed.of(join, conditions, outputs)
  narrow = Join {
    kind: narrowed.kind,
    left: select(join.left, narrowed.left.conditions, narrowed.left.outputs, doubted),
    right: select(join.right, narrowed.right.conditions, narrowed.right.outputs, doubted),
    on: narrowed.on,
    pairs_halves: join.pairs_halves,
  }

  finish_join(narrow, narrowed.above.conditions, narrowed.above.outputs, doubted)
}

// Takes a join whose sides are simplified, and does without it where it can.
fn finish_join(join: Join, conditions: [Expr], outputs: [Expr], doubted: [Text]) -> Plan {
  if join.right.has_no_rows() and join.kind.keeps_left {
    return select(
      join.left,
      all_inlined(conditions, join.left_alone()),
      all_inlined(outputs, join.left_alone()),
      doubted,
    )
  }

  if join.left.has_no_rows() and join.kind.keeps_right {
    return select(
      join.right,
      all_inlined(conditions, join.right_alone()),
      all_inlined(outputs, join.right_alone()),
      doubted,
    )
  }

  if join.left.has_no_rows() or join.right.has_no_rows() { return plans.no_rows(outputs.size) }
  if recombining.join_as_one(join, conditions, outputs, doubted) is some(single) {
    return simplify(single, doubted)
  }

  lifting.with_defaults_lifted(join, conditions, outputs)
}
