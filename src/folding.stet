// Simplifies expressions. Each function is proved to keep the value that they have on every row,
// whatever that row has lost.
import ./defaults
import ./expressions {
  AnyRow, Binary, Expr, Loss, Past, Unary, meaning, passes, passes_all, values_of,
}
import ./values { Value }

// Simplifies an expression whose columns are themselves the expressions `inputs`.
pub fn inlined(expr: Expr, inputs: [Expr]) -> Expr {
  claim every row: AnyRow, past: Past {
    meaning(result, row.cells, past) == meaning(expr, values_of(inputs, row.cells, past), past)
  }

  match expr {
    :constant(_) | :lost(_) => expr
    :column(at) => inputs[at]
    :unfilled(filled, default, loss) => unfilled(inlined(filled, inputs), default, loss)
    :unary(operator, operand) => unary(operator, inlined(operand, inputs))
    :binary(operator, left, right) =>
      binary(operator, inlined(left, inputs), inlined(right, inputs))
    :choice(condition, if_true, otherwise) =>
      choice(inlined(condition, inputs), inlined(if_true, inputs), inlined(otherwise, inputs))
  }
}

pub fn all_inlined(exprs: [Expr], inputs: [Expr]) -> List<Expr> {
  claim is_inlined(result, exprs, inputs)

  exprs.map(expr => inlined(expr, inputs))
}

// Whether `folded` gives on a row what `exprs` gives on the `inputs` that are worked out from it.
pub spec fn is_inlined(folded: [Expr], exprs: [Expr], inputs: [Expr]) -> Bool {
  folded.size == exprs.size and every row: AnyRow, past: Past {
    values_of(folded, row.cells, past) == values_of(exprs, values_of(inputs, row.cells, past), past)
      and passes_all(folded, row.cells, past)
        == passes_all(exprs, values_of(inputs, row.cells, past), past)
  }
}

fn unfilled(take filled: Expr, default: Value, loss: Loss) -> Expr {
  if filled is :constant(value) and value != default { return filled }
  :unfilled(filled, copy default, loss)
}

pub fn unary(operator: Unary, take operand: Expr) -> Expr {
  claim every row: AnyRow, past: Past {
    meaning(result, row.cells, past) == operator.apply(meaning(old operand, row.cells, past))
  }

  if operand is :constant(value) { return :constant(operator.apply(value)) }
  :unary(copy operator, operand)
}

pub fn binary(operator: Binary, take left: Expr, take right: Expr) -> Expr {
  claim every row: AnyRow, past: Past {
    meaning(result, row.cells, past)
      == operator.apply(meaning(old left, row.cells, past), meaning(old right, row.cells, past))
  }

  if left is :constant(a) and right is :constant(b) { return :constant(operator.apply(a, b)) }
  match operator {
    :conjunction | :disjunction => {
      // One truth value settles the result, and the other leaves it to the other side.
      settling = operator is :disjunction
      if left is :constant(:bool(truth)) {
        return if truth == settling { left } else { right }
      }

      if right is :constant(:bool(truth)) {
        return if truth == settling { right } else { left }
      }
    }
    :coalesce => {
      if left is :constant(:null) { return right }
      if left is :constant(_) or right is :constant(:null) { return left }
    }
    :compare(_) | :arithmetic(_) | :concatenation => if left is :constant(:null)
        or right is :constant(:null) {
      return :constant(:null)
    }
  }

  :binary(operator, left, right)
}

pub fn choice(take condition: Expr, take if_true: Expr, take otherwise: Expr) -> Expr {
  claim every row: AnyRow, past: Past {
    meaning(result, row.cells, past)
      == if passes(old condition, row.cells, past) {
        meaning(old if_true, row.cells, past)
      } else {
        meaning(old otherwise, row.cells, past)
      }
  }

  if condition is :constant(:bool(true)) or if_true == otherwise { return if_true }
  if condition is :constant(_) { return otherwise }
  :choice(condition, if_true, otherwise)
}

// Simplifies an expression of which all that matters is whether it's true, so null may become
// false.
pub fn as_condition(expr: Expr) -> Expr {
  claim every row: AnyRow, past: Past {
    passes(result, row.cells, past) == passes(expr, row.cells, past)
  }

  match expr {
    :constant(value) => :constant(:bool(value is :bool(true)))
    :binary(operator, left, right) if operator is :conjunction | :disjunction =>
      binary(operator, as_condition(left), as_condition(right))
    else => expr
  }
}

// Replaces each `target` in an expression, and simplifies what's around it.
pub fn replaced(expr: Expr, target: Expr, substitute: Expr) -> Expr {
  claim every row: AnyRow, past: Past {
    if meaning(target, row.cells, past) == meaning(substitute, row.cells, past) {
      meaning(result, row.cells, past) == meaning(expr, row.cells, past)
    }
  }

  if expr == target { return copy substitute }
  match expr {
    :constant(_) | :column(_) | :lost(_) => expr
    :unfilled(filled, default, loss) =>
      unfilled(replaced(filled, target, substitute), default, loss)
    :unary(operator, operand) => unary(operator, replaced(operand, target, substitute))
    :binary(operator, left, right) =>
      binary(operator, replaced(left, target, substitute), replaced(right, target, substitute))
    :choice(condition, if_true, otherwise) => choice(
      replaced(condition, target, substitute),
      replaced(if_true, target, substitute),
      replaced(otherwise, target, substitute),
    )
  }
}

// Replaces each target by its substitute, in turn.
pub fn all_replaced(exprs: [Expr], swaps: [(Expr, Expr)]) -> List<Expr> {
  claim result.size == exprs.size
  claim every row: AnyRow, past: Past {
    if are_alike(swaps, row.cells, past) {
      values_of(result, row.cells, past) == values_of(exprs, row.cells, past)
        and passes_all(result, row.cells, past) == passes_all(exprs, row.cells, past)
    }
  }

  exprs.map(expr => each_replaced(expr, swaps))
}

fn each_replaced(expr: Expr, swaps: [(Expr, Expr)]) -> Expr {
  claim every row: AnyRow, past: Past {
    if are_alike(swaps, row.cells, past) {
      meaning(result, row.cells, past) == meaning(expr, row.cells, past)
    }
  }

  var changed = expr
  for (target, substitute) in swaps { changed = replaced(changed, target, substitute) }
  changed
}

pub spec fn are_alike(swaps: [(Expr, Expr)], row: [Value], past: Past) -> Bool {
  every swap in swaps { meaning(swap.0, row, past) == meaning(swap.1, row, past) }
}

// Simplifies a list of conditions that all have to be true.
pub fn tidied(conditions: [Expr]) -> List<Expr> {
  claim every row: AnyRow, past: Past {
    passes_all(result, row.cells, past) == passes_all(conditions, row.cells, past)
  }

  var parts = List<Expr>()
  for condition in conditions {
    add_condition(edit parts, as_condition(defaults.trusted(condition, true)))
  }

  parts
}

pub fn tidied_outputs(outputs: [Expr]) -> List<Expr> {
  claim result.size == outputs.size
  claim every row: AnyRow, past: Past {
    values_of(result, row.cells, past) == values_of(outputs, row.cells, past)
  }

  outputs.map(output => defaults.trusted(output, false))
}

// Adds each part of an `and` to `conditions`, unless it's there already or is always true.
fn add_condition(edit conditions: List<Expr>, added: Expr) {
  claim every row: AnyRow, past: Past {
    passes_all(conditions, row.cells, past)
      == (passes_all(old conditions, row.cells, past) and passes(added, row.cells, past))
  }

  if added is :binary(:conjunction, left, right) {
    add_condition(edit conditions, left)
    add_condition(edit conditions, right)
  } else if added is not :constant(:bool(true)) and not conditions.has(added) {
    conditions.push(added)
  }
}

// Returns true only if no row can pass all of these.
pub fn is_contradiction(conditions: [Expr]) -> Bool {
  claim every row: AnyRow, past: Past { not (result and passes_all(conditions, row.cells, past)) }

  conditions.any(condition => match condition {
    :constant(value) => value is not :bool(true)
    :unary(:is_not_true, denied) => conditions.has(denied)
    else => false
  })
}
