// Expressions over one row, whose columns are named by position.
import ./values { Arithmetic, Comparison, Value }

pub type Expr =
  | constant(Value)
  | column(Size)
  | unary(Unary, Expr)
  | binary(Binary, Expr, Expr)
  | choice(condition: Expr, if_true: Expr, otherwise: Expr)
  // The last two stand for what a newer site no longer knows, and can't be evaluated.
  | lost(Loss)
  // Where `filled` is the default, it may have been null.
  | unfilled(filled: Expr, default: Value, Loss)

// Something that a step discarded. A merge by columns loses a row's presence in each of its tables.
pub data Loss { step: Size, what: Text, is_presence: Bool = false }

// One possibility for what a row has lost. An :unfilled default was null if its loss is listed.
pub type Past = Map<Loss, Value>

pub type Unary =
  | negation
  | is_null
  | is_not_true  // It differs from :negation in being true of null.
  | among(List<Value>)
  | as_int
  | as_text
  | computed  // A column's value as a step works it out, which is null if it doesn't fit.

pub type Binary =
  | compare(Comparison)
  | arithmetic(Arithmetic)
  | conjunction
  | disjunction
  | concatenation
  | coalesce

pub fn Unary.apply(self, value: Value) -> Value {
  match self {
    :negation => values.opposite(value)
    :is_null => :bool(value is :null)
    :is_not_true => :bool(value is not :bool(true))
    :among(choices) => values.among(value, choices)
    :as_int => values.as_int(value)
    :as_text => values.as_text(value)
    :computed => values.storable(value)
  }
}

pub fn Binary.apply(self, left: Value, right: Value) -> Value {
  match self {
    :compare(comparison) => comparison.apply(left, right)
    :arithmetic(arithmetic) => arithmetic.apply(left, right)
    :conjunction => values.both(left, right)
    :disjunction => values.either(left, right)
    :concatenation => values.joined(left, right)
    :coalesce => if left is :null { right } else { left }
  }
}

pub fn Binary.symbol(self) -> Text {
  match self {
    :compare(comparison) => comparison.symbol
    :arithmetic(arithmetic) => arithmetic.symbol
    :conjunction => "and"
    :disjunction => "or"
    :concatenation => "||"
    :coalesce => "coalesce"
  }
}

// For claims about every row, however wide.
pub spec data AnyRow { cells: List<Value> }

pub spec fn cell(row: [Value], at: Int) -> Value { row.get(at) else :null }

// What an expression's value is, for claims. A row that was merged by columns was in each table,
// unless its past says otherwise.
pub spec fn meaning(expr: Expr, row: [Value], past: Past) -> Value {
  match expr {
    :constant(value) => value
    :column(at) => cell(row, at)
    :lost(loss) => past.get(loss) else if loss.is_presence { :bool(true) } else { :null }
    :unfilled(filled, default, loss) => {
      value = meaning(filled, row, past)
      if value == default and past.has(loss) { :null } else { value }
    }
    :unary(operator, operand) => operator.apply(meaning(operand, row, past))
    :binary(operator, left, right) =>
      operator.apply(meaning(left, row, past), meaning(right, row, past))
    :choice(condition, if_true, otherwise) => if meaning(condition, row, past) is :bool(true) {
      meaning(if_true, row, past)
    } else {
      meaning(otherwise, row, past)
    }
  }
}

pub spec fn passes(condition: Expr, row: [Value], past: Past) -> Bool {
  meaning(condition, row, past) is :bool(true)
}

pub spec fn passes_all(conditions: [Expr], row: [Value], past: Past) -> Bool {
  every condition in conditions { passes(condition, row, past) }
}

pub spec fn values_of(exprs: [Expr], row: [Value], past: Past) -> List<Value> {
  exprs.map(expr => meaning(expr, row, past))
}

pub spec fn reads(expr: Expr, at: Size) -> Bool {
  match expr {
    :constant(_) | :lost(_) => false
    :column(own) => own == at
    :unary(_, operand) | :unfilled(operand, _, _) => reads(operand, at)
    :binary(_, left, right) => reads(left, at) or reads(right, at)
    :choice(condition, if_true, otherwise) =>
      reads(condition, at) or reads(if_true, at) or reads(otherwise, at)
  }
}

pub proof fn only_read_columns_matter(expr: Expr, a: [Value], b: [Value], past: Past) {
  require every at: Size {
    if reads(expr, at) { cell(a, at) == cell(b, at) }
  }

  claim meaning(expr, a, past) == meaning(expr, b, past)
}

pub fn Expr.evaluate(self, row: [Value]) -> Value {
  claim every past: Past { result == meaning(self, row, past) }

  match self {
    :constant(value) => value
    :column(at) => row[at]
    :lost(_) | :unfilled(_, _, _) => panic("a report that reads what was lost is refused")
    :unary(operator, operand) => operator.apply(operand.evaluate(row))
    :binary(operator, left, right) => operator.apply(left.evaluate(row), right.evaluate(row))
    :choice(condition, if_true, otherwise) => if condition.evaluate(row) is :bool(true) {
      if_true.evaluate(row)
    } else {
      otherwise.evaluate(row)
    }
  }
}

// Whether a row passes a condition. One that's null doesn't.
pub fn Expr.holds(self, row: [Value]) -> Bool { @evaluate(row) is :bool(true) }

// How many operators and operands it has.
pub fn Expr.size(self) -> Int {
  match self {
    :constant(_) | :column(_) | :lost(_) => 1
    :unary(_, operand) | :unfilled(operand, _, _) => 1 + operand.size()
    :binary(_, left, right) => 1 + left.size() + right.size()
    :choice(condition, if_true, otherwise) =>
      1 + condition.size() + if_true.size() + otherwise.size()
  }
}

// Whether any part of it is a step's `using` or `back`.
pub fn Expr.is_computed(self) -> Bool {
  match self {
    :constant(_) | :column(_) | :lost(_) => false
    :unary(:computed, _) => true
    :unary(_, operand) | :unfilled(operand, _, _) => operand.is_computed()
    :binary(_, left, right) => left.is_computed() or right.is_computed()
    :choice(condition, if_true, otherwise) =>
      condition.is_computed() or if_true.is_computed() or otherwise.is_computed()
  }
}

// The columns that any of these expressions reads.
pub fn columns_in(exprs: [Expr]) -> List<Size> {
  claim every at: Size {
    if exprs.any(expr => reads(expr, at)) { result.has(at) }
  }

  Set.of(leaves(exprs).filter_map(leaf => if leaf is :column(at) { some(at) } else { none })).keys()
}

pub fn losses_in(exprs: [Expr]) -> List<Loss> {
  leaves(exprs)
    .filter_map(leaf => if leaf is :lost(loss) | :unfilled(_, _, loss) { some(loss) } else { none })
}

// The parts of these expressions that aren't constants or operators.
pub fn leaves(exprs: [Expr]) -> List<Expr> {
  claim every at: Size {
    if exprs.any(expr => reads(expr, at)) { result.has(:column(at)) }
  }

  var found = List<Expr>()
  for expr in exprs { expr.add_leaves(edit found) }
  found
}

fn Expr.add_leaves(self, edit found: List<Expr>) {
  claim every at: Size {
    if (old found).has(:column(at)) or reads(self, at) { found.has(:column(at)) }
  }

  match self {
    :constant(_) => {}
    :column(_) | :lost(_) => found.push(self)
    :unfilled(filled, _, _) => {
      found.push(self)
      filled.add_leaves(edit found)
    }
    :unary(_, operand) => operand.add_leaves(edit found)
    :binary(_, left, right) => {
      left.add_leaves(edit found)
      right.add_leaves(edit found)
    }
    :choice(condition, if_true, otherwise) => {
      condition.add_leaves(edit found)
      if_true.add_leaves(edit found)
      otherwise.add_leaves(edit found)
    }
  }
}

// Writes the expression as SQL, with these names for its columns.
pub fn Expr.sql(self, names: [Text]) -> Text {
  match self {
    :constant(value) => value.literal()
    :column(at) => names[at]
    :lost(loss) | :unfilled(_, _, loss) => "lost({loss.what})"
    :unary(:negation, operand) => "not {operand.operand_sql(names)}"
    :unary(:is_null, operand) => "{operand.operand_sql(names)} is null"
    :unary(:is_not_true, operand) => "{operand.operand_sql(names)} is not true"
    :unary(:among(choices), operand) =>
      "{operand.operand_sql(names)} in ({choices.map(choice => choice.literal()).join(", ")})"
    :unary(:as_int, operand) => "cast({operand.sql(names)} as int)"
    :unary(:as_text, operand) => "cast({operand.sql(names)} as text)"
    :unary(:computed, operand) => "computed({operand.sql(names)})"
    :binary(:coalesce, left, right) => "coalesce({left.sql(names)}, {right.sql(names)})"
    :binary(operator, left, right) =>
      "{left.operand_sql(names)} {operator.symbol()} {right.operand_sql(names)}"
    :choice(condition, if_true, otherwise) =>
      "case when {condition.sql(names)} then {if_true.sql(names)} else {otherwise.sql(names)} end"
  }
}

// The same, in parentheses if an operator beside it would need them.
pub fn Expr.operand_sql(self, names: [Text]) -> Text {
  needs_parentheses = match self {
    :unary(operator, _) => operator is not (:as_int | :as_text | :computed)
    :binary(operator, _, _) => operator is not :coalesce
    else => false
  }

  if needs_parentheses { "({@sql(names)})" } else { @sql(names) }
}
