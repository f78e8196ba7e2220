// Follows a column up through unions, joins and shared tables, to see whether anything that uses it
// can tell its default from null.
//
// A *blur* is one way in which a row may differ, if a default in it was null. At first that's in
// one column, but a conversion's `back` may make other values of those two, and in other columns.
part of defaults

// What a column has with the default, and with null. That's none if it could be anything.
data Swap { at: Size, if_default: Value?, if_null: Value? }

// The same for a plan's output, before it's known which way each `case` goes.
data Output { at: Size, if_default: Expr, if_null: Expr }

// The columns that differ together. The rest of the row is the same.
type Blur = List<Swap>

// The blurs of each table that has any.
type Blurred = Map<Text, List<Blur>>

// Each `back` that has a `case` can multiply the blurs, so a plan's are only followed up to this
// many.
const max_cases = 1000

// Returns true only if the plans give the same rows whichever of the column's defaults were null.
pub fn is_harmless(staged: Staged, table_name: Str, at: Size, default: Value) -> Bool {
  var tables = Blurred()
  tables[table_name] = [[Swap { at, if_default: default, if_null: Value.null }]]
  for each in reverse staged.shared {
    blurs = blurred_outputs(each.plan, tables) else return false
    tables[each.alias.name] = blurs
  }

  blurred_outputs(staged.plan, tables) is some([])
}

// Returns none if the default may change the plan's rows in any other way.
fn blurred_outputs(plan: Plan, tables: Blurred) -> List<Blur>? {
  inputs = try blurred_inputs(plan, tables)
  if inputs.is_empty() { return [] }
  is_kept = all_of(plan.conditions)
  if not is_blind(is_kept, inputs) { return none }

  unknowns = Unknowns.beyond(plan.conditions + plan.outputs)
  var cases = List<Blur>()
  for blur in inputs {
    (with_default, with_null) = sides(blur, unknowns)
    var outputs = List<Output>()
    for at, output in plan.outputs {
      if not expressions.columns_in([output]).any(column => with_null.has(column)) { continue }

      // A value doesn't matter in a row that's left out.
      if_kept = Expr.choice(copy is_kept, copy output, :constant(:null))
      outputs.push(Output {
        at,
        if_default: given(if_kept, with_default),
        if_null: given(if_kept, with_null),
      })
    }

    if not add_cases(edit cases, outputs, unknowns) { return none }
  }

  Set.of(cases.filter(blur => not blur.is_empty())).keys()
}

// Adds a blur for each way that the `case`s in these may go. Returns false if it can't.
fn add_cases(edit cases: List<Blur>, outputs: [Output], unknowns: Unknowns) -> Bool {
  differing = outputs.filter(each => each.if_default != each.if_null)
  parts = differing.flat_map(each => [each.if_default, each.if_null])
  if parts.filter_map(first_test).first() is some(condition) {
    // `given` leaves no condition that can be null.
    for truth in [true, false] {
      settled = outputs.map(each => Output {
        at: each.at,
        if_default: folding.replaced(each.if_default, condition, :constant(:bool(truth))),
        if_null: folding.replaced(each.if_null, condition, :constant(:bool(truth))),
      })

      if not add_cases(edit cases, settled, unknowns) { return false }
    }

    return true
  }

  // A column that's the same constant either way may be what leaves the row out.
  fixed =
    outputs.filter(each => each.if_default is :constant(_) and each.if_default == each.if_null)
  cases.push((differing + if differing.is_empty() { [] } else { fixed }).map(each => Swap {
    at: each.at,
    if_default: if each.if_default is :constant(value) { some(value) } else { none },
    if_null: if each.if_null is :constant(value) { some(value) } else { none },
  }))

  // A difference that isn't a constant is only followed if it comes from a `back`, here or below.
  cases.size <= max_cases
    and parts.all(part => part is :constant(_) or part.is_computed() or unknowns.are_in(part))
}

// What a `case` tests first. Its condition may be a `case` too.
fn first_test(expr: Expr) -> Expr? {
  :choice(condition, _, _) = expr else return none
  first_test(condition) else copy condition
}

fn blurred_inputs(plan: Plan, tables: Blurred) -> List<Blur>? {
  match plan.source {
    :stored(name, _) => tables.get(name) else []
    :lost(_) => []
    :union(branches) => {
      var blurred = Set<Blur>()
      for branch in branches { blurred.extend(try blurred_outputs(branch, tables)) }
      blurred.keys()
    }
    :join(join) => {
      left = try blurred_outputs(join.left, tables)
      right = try blurred_outputs(join.right, tables)
      blurred =
        left + right.map(blur => blur.map(swap => Swap { ..swap, at: join.left.width() + swap.at }))
      if is_blind(all_of(join.on), blurred) { blurred } else { none }
    }
  }
}

// It's true for a row that passes every condition, and otherwise false.
fn all_of(conditions: [Expr]) -> Expr {
  var all = Expr.constant(:bool(true))
  for condition in conditions { all = :binary(:conjunction, all, condition) }
  :unary(:negation, :unary(:is_not_true, all))
}

// What some of a row's columns have.
type Cells = Map<Size, Expr>

// A value that could be anything is read from a column of its own, as a variable. These are the
// columns from `first` on, which nothing else reads.
data Unknowns { first: Size }

fn Unknowns.beyond(exprs: [Expr]) -> Unknowns {
  Unknowns { first: if expressions.columns_in(exprs).max() is some(last) { last + 1 } else { 0 } }
}

fn Unknowns.are_in(self, expr: Expr) -> Bool {
  expressions.columns_in([expr]).any(at => at >= @first)
}

// The value if it's known, and otherwise the unknown of this number.
fn Unknowns.unless_known(self, value: Value?, number: Size) -> Expr {
  if value is some(known) { :constant(known) } else { :column(@first + number) }
}

// The cells with the default, and with null. No two that are unknown are taken to be the same.
fn sides(blur: Blur, unknowns: Unknowns) -> (Cells, Cells) {
  (
    Map.of(blur, swap => (swap.at, unknowns.unless_known(swap.if_default, 2 * swap.at))),
    Map.of(blur, swap => (swap.at, unknowns.unless_known(swap.if_null, 2 * swap.at + 1))),
  )
}

fn is_blind(expr: Expr, blurs: [Blur]) -> Bool {
  if blurs.is_empty() { return true }
  unknowns = Unknowns.beyond([expr])
  blurs.all(blur => {
    (with_default, with_null) = sides(blur, unknowns)
    is_blind_to(expr, with_default, with_null)
  })
}

// Whether `changed` is the row with these cells in place of its own.
spec fn has_cells(changed: [Value], row: [Value], cells: Cells, past: Past) -> Bool {
  every at: Size {
    cell(changed, at)
      == if cells.get(at) is some(value) { meaning(value, row, past) } else { cell(row, at) }
  }
}

// Returns true only if the expression has one value whichever of these cells a row has.
fn is_blind_to(expr: Expr, first: Cells, second: Cells) -> Bool {
  claim every row: AnyRow, a: AnyRow, b: AnyRow, past: Past {
    if result
        and has_cells(a.cells, row.cells, first, past)
        and has_cells(b.cells, row.cells, second, past) {
      meaning(expr, a.cells, past) == meaning(expr, b.cells, past)
    }
  }

  given(expr, first) == given(expr, second)
}

// Simplifies an expression for the rows that have these cells. Recombining a table's halves leaves
// its columns inside a `case`, so operators are moved into those to meet the values.
fn given(expr: Expr, cells: Cells) -> Expr {
  claim every row: AnyRow, changed: AnyRow, past: Past {
    if has_cells(changed.cells, row.cells, cells, past) {
      meaning(result, row.cells, past) == meaning(expr, changed.cells, past)
    }
  }

  match expr {
    :constant(_) | :lost(_) => expr
    :column(at) => copy (cells.get(at) else expr)
    :unfilled(filled, default, loss) => :unfilled(given(filled, cells), default, loss)
    :unary(operator, operand) => unary_inside(operator, given(operand, cells))
    :binary(operator, left, right) =>
      binary_inside(operator, given(left, cells), given(right, cells))
    :choice(condition, if_true, otherwise) => folding.choice(
      unary_inside(:is_not_true, given(condition, cells)),
      given(otherwise, cells),
      given(if_true, cells),
    )
  }
}

// Applies an operator as `folding.unary` does, but inside each arm of a `case`. It also takes
// `is not true` inside an `and` or an `or`.
fn unary_inside(operator: Unary, take operand: Expr) -> Expr {
  claim every row: AnyRow, past: Past {
    meaning(result, row.cells, past) == operator.apply(meaning(old operand, row.cells, past))
  }

  match operand {
    :choice(condition, if_true, otherwise) => folding.choice(
      copy condition,
      unary_inside(operator, if_true),
      unary_inside(operator, otherwise),
    )
    :binary(:conjunction, left, right) if operator is :is_not_true =>
      binary_inside(:disjunction, unary_inside(operator, left), unary_inside(operator, right))
    :binary(:disjunction, left, right) if operator is :is_not_true =>
      binary_inside(:conjunction, unary_inside(operator, left), unary_inside(operator, right))
    else => folding.unary(operator, operand)
  }
}

// Applies an operator as `folding.binary` does, but inside each arm of a `case`. Only a constant is
// ever copied into both arms, so the result stays small.
fn binary_inside(operator: Binary, take left: Expr, take right: Expr) -> Expr {
  claim every row: AnyRow, past: Past {
    meaning(result, row.cells, past)
      == operator.apply(meaning(old left, row.cells, past), meaning(old right, row.cells, past))
  }

  if left is :choice(condition, a, b) {
    if right is :constant(_) {
      return folding.choice(
        copy condition,
        binary_inside(operator, a, copy right),
        binary_inside(operator, b, right),
      )
    }

    if right is :choice(same, c, d) and same == condition {
      return folding.choice(
        copy condition,
        binary_inside(operator, a, c),
        binary_inside(operator, b, d),
      )
    }
  }

  if left is :constant(_) and right is :choice(condition, c, d) {
    return folding.choice(
      copy condition,
      binary_inside(operator, copy left, c),
      binary_inside(operator, left, d),
    )
  }

  folding.binary(operator, left, right)
}
