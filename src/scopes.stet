// Turns an expression's names into positions, and checks its types.
import ./expressions { Binary, Expr, Unary }
import ./lists
import ./syntax { Aggregate, Syntax }
import ./tokens { Mistake, mistake }
import ./values { Type }

pub data Named { table_name: Text, name: Text, kind: Type }

// What `site()` names, in a scope that allows it.
pub const site_column = Named { table_name: "", name: syntax.site_column, kind: :text }

// The columns of the row that an expression reads.
pub data Scope { columns: List<Named> = [] }

pub data AggregateCall { function: Aggregate, argument: Expr }

// `kind` is none for a null that could be of any type.
data Typed { expr: Expr, kind: Type? }

// Binds an expression that reads one row, and so can't have an aggregate.
pub fn Scope.bind(self, written: Syntax, needed: Type? = none, user: Str = "a condition") -> Expr {
  var calls = List<AggregateCall>()
  expr = @bind_with_aggregates(written, edit calls, needed, user)
  if not calls.is_empty() { fail misplaced_aggregate() }
  expr
}

pub fn Scope.bind_condition(self, written: Syntax) -> Expr { @bind(written, Type.bool) }

// Adds any new aggregates to `calls`. Each is read as a column, numbered after the scope's own.
pub fn Scope.bind_with_aggregates(
  self,
  written: Syntax,
  edit calls: List<AggregateCall>,
  needed: Type? = none,
  user: Str = "a condition",
) -> Expr {
  typed = @typed(written, edit calls) catch TooDeep(_) {
    fail mistake("an expression is nested too deeply")
  }

  _ = common_type(user, needed, typed.kind)
  typed.expr
}

fn misplaced_aggregate() -> Mistake {
  mistake(
    "count, sum, min and max can only be in select, having and order by, and not in each other"
  )
}

fn Scope.typed(self, written: Syntax, edit calls: List<AggregateCall>) -> Typed {
  max_depth syntax.max_nesting

  match written {
    :literal(value) => Typed { expr: :constant(value), kind: value.type_of() }
    :name(table_name, name) => {
      at = @position_of(table_name, name)
      Typed { expr: :column(at), kind: @columns[at].kind }
    }
    :unary(operator, operand) => {
      inner = @typed(operand, edit calls)
      Typed { expr: :unary(operator, inner.expr), kind: unary_type(operator, inner.kind) }
    }
    :binary(operator, left, right) => {
      a = @typed(left, edit calls)
      b = @typed(right, edit calls)
      Typed { expr: :binary(operator, a.expr, b.expr), kind: result_type(operator, a.kind, b.kind) }
    }
    :choice(condition, if_true, otherwise) => {
      asked = @typed(condition, edit calls)
      a = @typed(if_true, edit calls)
      b = @typed(otherwise, edit calls)
      _ = common_type("a condition", Type.bool, asked.kind)
      Typed {
        expr: :choice(asked.expr, a.expr, b.expr),
        kind: common_type("`case`", a.kind, b.kind),
      }
    }
    :aggregate(function, argument) => {
      var nested = List<AggregateCall>()
      inner = @typed(argument, edit nested)
      if not nested.is_empty() { fail misplaced_aggregate() }
      at = lists.intern(edit calls, AggregateCall { function, argument: inner.expr })
      Typed { expr: :column(@columns.size + at), kind: aggregate_type(function, inner.kind) }
    }
  }
}

fn aggregate_type(function: Aggregate, argument: Type?) -> Type? {
  match function {
    :count | :count_distinct => Type.int
    :sum => common_type("`sum`", Type.int, argument)
    :min | :max => argument
  }
}

fn Scope.position_of(self, table_name: Text?, name: Str) -> Size {
  var found: Size? = none
  for at, column in @columns {
    if column.name != name or (table_name is some(wanted) and wanted != column.table_name) {
      continue
    }

    if found is not none { fail mistake("more than one table has a column {name}") }
    found = at
  }

  prefix = if table_name is some(wanted) { "{wanted}." } else { "" }
  found else fail mistake("there is no column {prefix}{name}")
}

fn common_type(user: Str, first: Type?, second: Type?) -> Type? {
  if first is some(a) and second is some(b) and a != b {
    fail mistake("{user} needs {a.name}, but is given {b.name}")
  }

  first else second
}

fn unary_type(operator: Unary, operand: Type?) -> Type? {
  match operator {
    :negation | :is_not_true => _ = common_type("`not`", Type.bool, operand)
    :is_null => {}
    :among(choices) => for choice in choices { _ = common_type("`in`", operand, choice.type_of()) }
    :as_int | :as_text => {
      if operand is some(:bool) { fail mistake("`cast` needs int or text, but is given bool") }
      return if operator is :as_int { Type.int } else { Type.text }
    }
    :computed => return operand
  }

  Type.bool
}

fn result_type(operator: Binary, left: Type?, right: Type?) -> Type? {
  needed: Type? = match operator {
    :compare(_) | :coalesce => none
    :arithmetic(_) => Type.int
    :conjunction | :disjunction => Type.bool
    :concatenation => Type.text
  }

  user = "`{operator.symbol()}`"
  operands = common_type(user, common_type(user, needed, left), right)
  if operator is :compare(_) { Type.bool } else { operands }
}
