// Takes the mark off a default in an expression that can't tell it from null.
part of defaults

// Reads a column as it's stored, wherever it doesn't matter whether its default was once null.
// That's so in `coalesce(tier, 'basic')`, and in the condition `tier = 'gold'`.
pub fn trusted(expr: Expr, is_condition: Bool) -> Expr {
  claim every row: AnyRow, past: Past { is_equivalent(result, expr, is_condition, row.cells, past) }

  var so_far = expr
  for leaf in Set.of(expressions.leaves([expr])).keys() {
    if with_one_trusted(so_far, leaf, is_condition) is some(simpler) { so_far = simpler }
  }

  so_far
}

fn with_one_trusted(expr: Expr, leaf: Expr, is_condition: Bool) -> Expr? {
  claim every row: AnyRow, past: Past {
    if result is some(simpler) { is_equivalent(simpler, expr, is_condition, row.cells, past) }
  }

  :unfilled(filled, default, _) = leaf else return none
  as_stored = replaced(expr, leaf, filled)
  if_default = replaced(as_stored, filled, :constant(default))
  if_null = replaced(replaced(expr, leaf, :constant(:null)), filled, :constant(default))
  is_same = if is_condition {
    as_condition(if_default) == as_condition(if_null)
  } else {
    if_default == if_null
  }

  if is_same { as_stored } else { none }
}

spec fn is_equivalent(a: Expr, b: Expr, is_condition: Bool, row: [Value], past: Past) -> Bool {
  if is_condition {
    passes(a, row, past) == passes(b, row, past)
  } else {
    meaning(a, row, past) == meaning(b, row, past)
  }
}
