// Simplifies a plan. It folds subqueries into what reads them, tests conditions as early as it can,
// and drops the columns and branches that the answer doesn't depend on.
import ./defaults
import ./expressions { AnyRow, Expr }
import ./folding { all_inlined, tidied, tidied_outputs }
import ./meanings { Database, fits, stands_for, times }
import ./placing { Kept, Narrowed }
import ./plans { Join, Plan }
import ./proofs/selecting { all_fit, are_branches, is_flat, total }
import ./recombining

// Moving an expression into a subquery can multiply its size, and a history can do that at every
// step. So one that has more operators and operands than this stays where it is. The limit for a
// union is lower, so that its branches have room to grow and can still be recombined.
fn max_moved_size(branch_count: Size) -> Int {
  if branch_count > 1 { 60 } else { 400 }
}

// Doing without a join or a union also folds one expression into another, whatever their sizes, and
// there may be a conversion between each two that are nested. So that stops once one is this large.
// It leaves room for an expression that was small enough to move, and has then read a join's key.
const max_computed_size = 1200

fn is_bulky(expr: Expr) -> Bool { expr.size() > max_computed_size and expr.is_computed() }

// Whether an expression may be given these `inputs` in place of its columns.
fn can_fold(expr: Expr, inputs: [Expr]) -> Bool {
  expr is :column(_)
    or not (is_bulky(expr) or expressions.columns_in([expr]).any(at => is_bulky(inputs[at])))
}

fn can_move(expr: Expr, branches: [Plan]) -> Bool {
  expr.size() <= max_moved_size(branches.size)
    and branches.all(branch => can_fold(expr, branch.outputs))
}

// It relies on each table's key to be unique and never null, unless the table is `doubted`.
pub fn simplify(take plan: Plan, doubted: [Text] = []) -> Plan {
  claim stands_for(result, plan.source, plan.conditions, plan.outputs, doubted)
  claim is_flat(result)

  (conditions, outputs) = (tidied(plan.conditions), tidied_outputs(plan.outputs))
  proof selecting.alike(plan.source, plan.conditions, plan.outputs, conditions, outputs)
  if folding.is_contradiction(conditions) { return plans.no_rows(plan.width()) }

  match take plan.source {
    :union(branches) => simplify_union(branches, conditions, outputs, doubted)
    :join(join) => simplify_join(join, conditions, outputs, doubted)
    source => Plan { source, conditions, outputs }
  }
}

// The simplified plan that reads `input` as a subquery.
fn select(take input: Plan, conditions: [Expr], outputs: [Expr], doubted: [Text]) -> Plan {
  claim stands_for(result, :union([input]), conditions, outputs, doubted) and is_flat(result)

  if not (conditions + outputs).all(expr => can_fold(expr, input.outputs)) {
    return simplify_union([input], conditions, outputs, doubted)
  }

  folded = Plan {
    conditions: input.conditions + all_inlined(conditions, input.outputs),
    outputs: all_inlined(outputs, input.outputs),
    source: input.source,
  }

  proof selecting.folds(folded, old input, conditions, outputs)
  simplify(folded, doubted)
}

fn simplify_union(
  take branches: List<Plan>,
  conditions: [Expr],
  outputs: [Expr],
  doubted: [Text],
) -> Plan {
  claim stands_for(result, :union(branches), conditions, outputs, doubted) and is_flat(result)

  var moving = List<Expr>(), staying = List<Expr>()
  for condition in conditions {
    if can_move(condition, branches) { moving.push(condition) } else { staying.push(condition) }
  }

  if branches.is_empty()
      or (staying.is_empty() and outputs.all(output => can_move(output, branches))) {
    proof if staying.is_empty() {
      selecting.alike(:union(branches), conditions, outputs, moving, outputs)
    }

    return select_from_each(branches, moving, outputs, doubted)
  }

  kept = Kept.of(staying + outputs, branches[0].width(), 0)
  below = select_from_each(branches, moving, kept.left, doubted)
  spec subquery = below
  has_no_rows = below.has_no_rows()
  plan = Plan {
    source: :union([below]),
    conditions: all_inlined(staying, kept.moved),
    outputs: all_inlined(outputs, kept.moved),
  }

  proof selecting.in_two_stages(
    plan,
    subquery,
    :union(old branches),
    conditions,
    outputs,
    moving,
    staying,
    kept,
    doubted,
  )
  if has_no_rows { plans.no_rows(outputs.size) } else { plan }
}

fn select_from_each(
  take branches: List<Plan>,
  conditions: [Expr],
  outputs: [Expr],
  doubted: [Text],
) -> Plan {
  claim stands_for(result, :union(branches), conditions, outputs, doubted) and is_flat(result)

  var parts = List<Plan>()
  for branch in take branches { parts.push(select(branch, conditions, outputs, doubted)) }
  proof selecting.from_each(parts, old branches, conditions, outputs, doubted)
  united(parts, outputs.size)
}

// The union of plans that are already simplified.
fn united(take parts: List<Plan>, width: Size) -> Plan {
  proved require every part in parts { part.outputs.size == width and is_flat(part) }
  claim result.outputs.size == width and is_flat(result)
  claim every db: Database {
    if all_fit(parts, db) { fits(result.source, db) }
  }

  claim every db: Database, wanted: AnyRow {
    times(result, db, wanted.cells) == total(parts, db, wanted.cells)
  }

  var branches = List<Plan>()
  for at, part in take parts {
    invariant every db: Database {
      if all_fit(old parts, db) { all_fit(branches, db) }
    }

    invariant every db: Database, wanted: AnyRow {
      total(branches, db, wanted.cells) == total((old parts)[..at], db, wanted.cells)
    }

    // Once simplified, a union only passes rows on, unless it's a subquery.
    if part.source is :union(inner) and inner.size != 1 {
      add_branches(edit branches, inner, proof_only(width))
    } else {
      add_branch(edit branches, part)
    }
  }

  match branches.size {
    0 => plans.no_rows(width)
    1 => branches.remove(0)
    else => plans.union(branches)
  }
}

fn add_branches(edit branches: List<Plan>, added: [Plan], width: ProofOnly<Size>) {
  proved require are_branches(branches, width), are_branches(added, width)
  claim are_branches(branches, width)
  claim every db: Database {
    if all_fit(old branches, db) and all_fit(added, db) { all_fit(branches, db) }
  }

  claim every db: Database, wanted: AnyRow {
    total(branches, db, wanted.cells)
      == total(old branches, db, wanted.cells) + total(added, db, wanted.cells)
  }

  for branch in added { add_branch(edit branches, branch) }
}

fn add_branch(edit branches: List<Plan>, take added: Plan) {
  proved require are_branches(branches, added.outputs.size),
    are_branches([added], added.outputs.size)
  claim are_branches(branches, added.outputs.size)
  claim every db: Database {
    if all_fit(old branches, db) and fits(added.source, db) { all_fit(branches, db) }
  }

  claim every db: Database, wanted: AnyRow {
    total(branches, db, wanted.cells)
      == total(old branches, db, wanted.cells) + times(added, db, wanted.cells)
  }

  for at in 0..branches.size {
    if recombining.union_as_one(branches[at], added) is some(both) {
      _ = branches.remove(at)
      outputs = tidied_outputs(both.outputs)
      proof selecting.alike(both.source, both.conditions, both.outputs, both.conditions, outputs)
      return add_branch(edit branches, Plan { ..both, outputs })
    }
  }

  branches.push(added)
}

fn simplify_join(join: Join, conditions: [Expr], outputs: [Expr], doubted: [Text]) -> Plan {
  claim stands_for(result, :join(join), conditions, outputs, doubted) and is_flat(result)

  narrowed = Narrowed.of(join, conditions, outputs)
  narrow = Join {
    kind: narrowed.kind,
    left: select(join.left, narrowed.left.conditions, narrowed.left.outputs, doubted),
    right: select(join.right, narrowed.right.conditions, narrowed.right.outputs, doubted),
    on: copy narrowed.on,
    purpose: join.purpose,
  }

  finish_join(narrow, narrowed.above.conditions, narrowed.above.outputs, doubted)
}

// Takes a join whose sides are simplified, and does without it where it can.
fn finish_join(join: Join, conditions: [Expr], outputs: [Expr], doubted: [Text]) -> Plan {
  claim stands_for(result, :join(join), conditions, outputs, doubted) and is_flat(result)

  if join.right.has_no_rows() and join.kind.keeps_left {
    padded = join.left_alone()
    (own_conditions, own_outputs) = (all_inlined(conditions, padded), all_inlined(outputs, padded))
    proof selecting.left_alone(join, conditions, outputs, padded, own_conditions, own_outputs)
    return select(join.left, own_conditions, own_outputs, doubted)
  }

  if join.left.has_no_rows() and join.kind.keeps_right {
    padded = join.right_alone()
    (own_conditions, own_outputs) = (all_inlined(conditions, padded), all_inlined(outputs, padded))
    proof selecting.right_alone(join, conditions, outputs, padded, own_conditions, own_outputs)
    return select(join.right, own_conditions, own_outputs, doubted)
  }

  if join.left.has_no_rows() or join.right.has_no_rows() {
    proof selecting.nothing_is_joined(join, conditions, outputs)
    return plans.no_rows(outputs.size)
  }

  inputs = join.left.outputs + join.right.outputs
  if (conditions + outputs).all(expr => can_fold(expr, inputs))
      and recombining.join_as_one(join, conditions, outputs, doubted) is some(single) {
    return simplify(single, doubted)
  }

  defaults.lifted_out_of(join, conditions, outputs)
}
