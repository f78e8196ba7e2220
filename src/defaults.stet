// Decides whether plans can tell a column's default from the nulls that it replaced.
//
// The simplifier only sees that within one expression. This follows the column up through unions,
// joins and shared tables, to wherever it's used. A column is *blurred* if the default and null may
// have changed places in it.
import ./expressions { AnyRow, Binary, Expr, Past, Unary, meaning }
import ./folding
import ./plans { Plan }
import ./sharing { Staged }
import ./values { Value }

// The blurred columns of each table that has any.
type Blurred = Map<Text, List<Size>>

// Returns true only if the plans give the same rows whichever of the column's defaults were null.
pub fn is_harmless(staged: Staged, table_name: Str, at: Size, default: Value) -> Bool {
  var tables = Blurred()
  tables[table_name] = [at]
  for each in reverse staged.shared {
    columns = blurred_outputs(each.plan, tables, default) else return false
    tables[each.alias.name] = columns
  }

  blurred_outputs(staged.plan, tables, default) is some([])
}

// Returns none if the default may change the plan's rows in any other way.
fn blurred_outputs(plan: Plan, tables: Blurred, default: Value) -> List<Size>? {
  inputs = try blurred_inputs(plan, tables, default)
  if inputs.is_empty() { return [] }
  is_kept = all_of(plan.conditions)
  if not is_blind(is_kept, inputs, default) { return none }

  var blurred = List<Size>()
  for at, output in plan.outputs {
    read = expressions.columns_in([output]).filter(column => inputs.has(column))
    if read.is_empty() { continue }

    // A value doesn't matter in a row that's left out.
    if_kept = Expr.choice(copy is_kept, output, :constant(:null))
    if is_blind(if_kept, read, default) { continue }
    if not is_blind(:binary(:coalesce, if_kept, :constant(copy default)), read, default) {
      return none
    }

    blurred.push(at)
  }

  blurred
}

fn blurred_inputs(plan: Plan, tables: Blurred, default: Value) -> List<Size>? {
  match plan.source {
    :stored(name, _) => tables.get(name) else []
    :lost(_) => []
    :union(branches) => {
      var blurred = Set<Size>()
      for branch in branches { blurred.extend(try blurred_outputs(branch, tables, default)) }
      blurred.keys()
    }
    :join(join) => {
      left = try blurred_outputs(join.left, tables, default)
      right = try blurred_outputs(join.right, tables, default)
      blurred = left + right.map(at => Size(join.left.width() + at))
      if is_blind(all_of(join.on), blurred, default) { blurred } else { none }
    }
  }
}

// It's true for a row that passes every condition, and otherwise false.
fn all_of(conditions: [Expr]) -> Expr {
  var all = Expr.constant(:bool(true))
  for condition in conditions { all = :binary(:conjunction, all, condition) }
  :unary(:negation, :unary(:is_not_true, all))
}

fn is_blind(expr: Expr, columns: [Size], default: Value) -> Bool {
  columns.all(at => is_blind_to(expr, at, default))
}

// Returns true only if the expression has one value whether the column is null or the default.
fn is_blind_to(expr: Expr, at: Size, default: Value) -> Bool {
  claim every row: AnyRow, past: Past {
    if result and at < row.cells.size {
      meaning(expr, row.cells.with_item_at(at, default), past)
        == meaning(expr, row.cells.with_item_at(at, :null), past)
    }
  }

  given(expr, at, default) == given(expr, at, :null)
}

// Simplifies an expression for the rows that have this value in one column. Recombining a table's
// halves leaves its columns inside a `case`, so operators are moved into those to meet the value.
fn given(expr: Expr, at: Size, value: Value) -> Expr {
  claim every row: AnyRow, past: Past {
    if at < row.cells.size {
      meaning(result, row.cells, past) == meaning(expr, row.cells.with_item_at(at, value), past)
    }
  }

  match expr {
    :constant(_) | :lost(_) => expr
    :column(own) => if own == at { :constant(copy value) } else { expr }
    :unfilled(filled, default, loss) => :unfilled(given(filled, at, value), default, loss)
    :unary(operator, operand) => unary(operator, given(operand, at, value))
    :binary(operator, left, right) =>
      binary(operator, given(left, at, value), given(right, at, value))
    :choice(condition, if_true, otherwise) => folding.choice(
      unary(:is_not_true, given(condition, at, value)),
      given(otherwise, at, value),
      given(if_true, at, value),
    )
  }
}

fn unary(operator: Unary, take operand: Expr) -> Expr {
  claim every row: AnyRow, past: Past {
    meaning(result, row.cells, past) == operator.apply(meaning(old operand, row.cells, past))
  }

  match operand {
    :choice(condition, if_true, otherwise) =>
      folding.choice(copy condition, unary(operator, if_true), unary(operator, otherwise))
    :binary(:conjunction, left, right) if operator is :is_not_true =>
      binary(:disjunction, unary(operator, left), unary(operator, right))
    :binary(:disjunction, left, right) if operator is :is_not_true =>
      binary(:conjunction, unary(operator, left), unary(operator, right))
    else => folding.unary(operator, operand)
  }
}

// Only a constant is ever copied into both arms of a `case`, so the result stays small.
fn binary(operator: Binary, take left: Expr, take right: Expr) -> Expr {
  claim every row: AnyRow, past: Past {
    meaning(result, row.cells, past)
      == operator.apply(meaning(old left, row.cells, past), meaning(old right, row.cells, past))
  }

  if left is :choice(condition, a, b) {
    if right is :constant(_) {
      return folding.choice(
        copy condition,
        binary(operator, a, copy right),
        binary(operator, b, right),
      )
    }

    if right is :choice(same, c, d) and same == condition {
      return folding.choice(copy condition, binary(operator, a, c), binary(operator, b, d))
    }
  }

  if left is :constant(_) and right is :choice(condition, c, d) {
    return folding.choice(copy condition, binary(operator, copy left, c), binary(operator, left, d))
  }

  folding.binary(operator, left, right)
}
