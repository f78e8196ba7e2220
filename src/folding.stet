// Simplifies expressions. Each function is proved to keep the value that they have on every row,
// whatever that row has lost.
import ./expressions { Binary, Expr, Loss, Past, Unary, meaning, passes }
import ./values { Row, Value }

// Simplifies an expression whose columns are themselves the expressions `inputs`.
pub fn inlined(expr: Expr, inputs: [Expr]) -> Expr {
  claim every row: Row, inner: Row, past: Past {
    if inner.size == inputs.size
        and (every at, input in inputs { inner[at] == meaning(input, row, past) }) {
      meaning(result, row, past) == meaning(expr, inner, past)
    }
  }

  match expr {
    :constant(_) | :lost(_) => expr
    :column(at) => inputs[at]
    :unfilled(filled, default, loss) => unfilled(inlined(filled, inputs), default, loss)
    :unary(operator, operand) => unary(operator, inlined(operand, inputs))
    :binary(operator, left, right) =>
      binary(operator, inlined(left, inputs), inlined(right, inputs))
    :choice(condition, if_true, otherwise) =>
      choice(inlined(condition, inputs), inlined(if_true, inputs), inlined(otherwise, inputs))
  }
}

fn unfilled(take filled: Expr, default: Value, loss: Loss) -> Expr {
  if filled is :constant(value) and value != default { return filled }
  :unfilled(filled, default, loss)
}

pub fn unary(operator: Unary, take operand: Expr) -> Expr {
  claim every row: Row, past: Past {
    meaning(result, row, past) == operator.apply(meaning(old operand, row, past))
  }

  if operand is :constant(value) { return :constant(operator.apply(value)) }
  :unary(operator, operand)
}

pub fn binary(operator: Binary, take left: Expr, take right: Expr) -> Expr {
  claim every row: Row, past: Past {
    meaning(result, row, past)
      == operator.apply(meaning(old left, row, past), meaning(old right, row, past))
  }

  if left is :constant(a) and right is :constant(b) { return :constant(operator.apply(a, b)) }
  match operator {
    :conjunction | :disjunction => {
      // One truth value settles the result, and the other leaves it to the other side.
      settling = operator is :disjunction
      if left is :constant(:bool(truth)) {
        return if truth == settling { left } else { right }
      }

      if right is :constant(:bool(truth)) {
        return if truth == settling { right } else { left }
      }
    }
    :coalesce => {
      if left is :constant(:null) { return right }
      if left is :constant(_) or right is :constant(:null) { return left }
    }
    :compare(_) | :arithmetic(_) | :concatenation => if left is :constant(:null)
        or right is :constant(:null) {
      return :constant(:null)
    }
  }

  :binary(operator, left, right)
}

pub fn choice(take condition: Expr, take if_true: Expr, take otherwise: Expr) -> Expr {
  claim every row: Row, past: Past {
    meaning(result, row, past)
      == if passes(old condition, row, past) {
        meaning(old if_true, row, past)
      } else {
        meaning(old otherwise, row, past)
      }
  }

  if condition is :constant(:bool(true)) or if_true == otherwise { return if_true }
  if condition is :constant(_) { return otherwise }
  :choice(condition, if_true, otherwise)
}

// Simplifies an expression of which all that matters is whether it's true, so null may become
// false.
pub fn as_condition(expr: Expr) -> Expr {
  claim every row: Row, past: Past { passes(result, row, past) == passes(expr, row, past) }

  match expr {
    :constant(value) => :constant(:bool(value is :bool(true)))
    :binary(operator, left, right) if operator is :conjunction | :disjunction =>
      binary(operator, as_condition(left), as_condition(right))
    else => expr
  }
}

// Adds each part of an `and` to `conditions`, unless it's there already or is always true.
pub fn add_condition(edit conditions: List<Expr>, added: Expr) {
  claim every row: Row, past: Past {
    passes_all(conditions, row, past)
      == (passes_all(old conditions, row, past) and passes(added, row, past))
  }

  if added is :binary(:conjunction, left, right) {
    add_condition(edit conditions, left)
    add_condition(edit conditions, right)
  } else if added is not :constant(:bool(true)) and not conditions.has(added) {
    conditions.push(added)
  }
}

// Returns true only if no row can pass all of these.
pub fn is_contradiction(conditions: [Expr]) -> Bool {
  claim every row: Row, past: Past { not (result and passes_all(conditions, row, past)) }

  conditions.any(condition => match condition {
    :constant(value) => value is not :bool(true)
    :unary(:is_not_true, denied) => conditions.has(denied)
    else => false
  })
}

spec fn passes_all(conditions: [Expr], row: [Value], past: Past) -> Bool {
  every condition in conditions { passes(condition, row, past) }
}
