// Simplifies a plan. It folds subqueries into what reads them, tests conditions as early as it can,
// and drops the columns and branches that the answer doesn't depend on.
import ./expressions { Expr }
import ./folding
import ./plans { Join, Plan }

pub fn simplify(plan: Plan) -> Plan {
  conditions = tidied(plan.conditions)
  if folding.is_contradiction(conditions) { return plans.no_rows(plan.width()) }
  match plan.source {
    :stored(_) | :lost(_) => Plan { ..plan, conditions }
    :union(branches) =>
      united(branches.map(branch => select(branch, conditions, plan.outputs)), plan.width())
    :join(join) => simplify_join(join, conditions, plan.outputs)
  }
}

fn tidied(conditions: [Expr]) -> List<Expr> {
  var parts = List<Expr>()
  for condition in conditions {
    folding.add_condition(edit parts, folding.as_condition(condition))
  }

  parts
}

fn all_inlined(exprs: [Expr], inputs: [Expr]) -> List<Expr> {
  exprs.map(expr => folding.inlined(expr, inputs))
}

// The simplified plan that reads `input` as a subquery.
fn select(input: Plan, conditions: [Expr], outputs: [Expr]) -> Plan {
  simplify(Plan {
    source: input.source,
    conditions: input.conditions + all_inlined(conditions, input.outputs),
    outputs: all_inlined(outputs, input.outputs),
  })
}

// The union of plans that are already simplified, so that any union among them only passes rows on.
fn united(take parts: List<Plan>, width: Size) -> Plan {
  var branches = List<Plan>()
  for part in take parts {
    if part.source is :union(inner) { branches.extend(inner) } else { branches.push(part) }
  }

  match branches {
    [] => plans.no_rows(width)
    [only] => only
    else => plans.union(branches)
  }
}

fn simplify_join(join: Join, conditions: [Expr], outputs: [Expr]) -> Plan {
  // A left join is an inner one if the conditions would drop every row that it pads with nulls.
  keeps_unmatched = join.keeps_unmatched
    and not folding.is_contradiction(tidied(all_inlined(conditions, join.left_alone())))
  given_on = tidied(all_inlined(join.on, plans.columns(0, join.left.width() + join.right.width())))

  // In a left join, `on` can't drop a left row, and the conditions see the padding.
  var on_left = List<Expr>(), on_right = List<Expr>(), on = List<Expr>(), after = List<Expr>()
  if keeps_unmatched {
    for part in conditions {
      if join.reads_only_left(part) { on_left.push(part) } else { after.push(part) }
    }

    for part in given_on {
      if join.reads_only_right(part) { on_right.push(part) } else { on.push(part) }
    }
  } else {
    for part in given_on + conditions {
      if join.reads_only_left(part) {
        on_left.push(part)
      } else if join.reads_only_right(part) {
        on_right.push(part)
      } else {
        on.push(part)
      }
    }
  }

  kept = Kept.of(on + after + outputs, join.left.width(), join.right.width())
  left = select(join.left, on_left, kept.left)
  right = select(join.right, all_inlined(on_right, join.right_alone()), kept.right)
  if left.has_no_rows() or (right.has_no_rows() and not keeps_unmatched) {
    return plans.no_rows(outputs.size)
  }

  narrow = Join { left, right, on: all_inlined(on, kept.moved), keeps_unmatched }
  (remaining, selected) = (all_inlined(after, kept.moved), all_inlined(outputs, kept.moved))
  if narrow.right.has_no_rows() {
    padded = narrow.left_alone()
    return select(narrow.left, all_inlined(remaining, padded), all_inlined(selected, padded))
  }

  Plan { source: :join(narrow), conditions: remaining, outputs: selected }
}

// The columns that each side of a join still has to give, and where each of the joined row's
// columns has `moved` once the others are gone.
data Kept { left: List<Expr>, right: List<Expr>, moved: List<Expr> }

fn Kept.of(readers: [Expr], left_width: Size, right_width: Size) -> Kept {
  var kept = Kept { left: [], right: [], moved: plans.nulls(left_width + right_width) }
  for new_at, at in expressions.columns_in(readers).sorted() {
    kept.moved[at] = :column(new_at)
    if at < left_width {
      kept.left.push(:column(at))
    } else {
      kept.right.push(:column(at - left_width))
    }
  }

  kept
}
