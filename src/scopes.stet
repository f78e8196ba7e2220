// Turns an expression's names into positions, and checks its types.
import ./expressions { Binary, Expr, Unary }
import ./syntax { Syntax }
import ./tokens { mistake }
import ./values { Type }

pub data Named { table_name: Text, name: Text, kind: Type }

// The columns of the row that an expression reads.
pub data Scope { columns: List<Named> = [] }

// `kind` is none for a null that could be of any type.
data Typed { expr: Expr, kind: Type? }

pub fn Scope.bind(self, written: Syntax) -> Expr { @checked(written).expr }

pub fn Scope.bind_condition(self, written: Syntax) -> Expr {
  typed = @checked(written)
  _ = common_type("a condition", Type.bool, typed.kind)
  typed.expr
}

fn Scope.checked(self, written: Syntax) -> Typed {
  @typed(written) catch TooDeep(_) { fail mistake("an expression is nested too deeply") }
}

fn Scope.typed(self, written: Syntax) -> Typed {
  max_depth syntax.max_nesting

  match written {
    :literal(value) => Typed { expr: :constant(value), kind: value.type_of() }
    :name(table_name, name) => {
      at = @position_of(table_name, name)
      Typed { expr: :column(at), kind: @columns[at].kind }
    }
    :unary(operator, operand) => {
      inner = @typed(operand)
      check_operand(operator, inner.kind)
      Typed { expr: :unary(operator, inner.expr), kind: Type.bool }
    }
    :binary(operator, left, right) => {
      (a, b) = (@typed(left), @typed(right))
      Typed { expr: :binary(operator, a.expr, b.expr), kind: result_type(operator, a.kind, b.kind) }
    }
    :choice(condition, if_true, otherwise) => {
      (asked, a, b) = (@typed(condition), @typed(if_true), @typed(otherwise))
      _ = common_type("a condition", Type.bool, asked.kind)
      Typed {
        expr: :choice(asked.expr, a.expr, b.expr),
        kind: common_type("`case`", a.kind, b.kind),
      }
    }
  }
}

fn Scope.position_of(self, table_name: Text?, name: Str) -> Size {
  var found: Size? = none
  for at, column in @columns {
    if column.name != name or (table_name is some(wanted) and wanted != column.table_name) {
      continue
    }

    if found is not none { fail mistake("more than one table has a column {name}") }
    found = at
  }

  prefix = if table_name is some(wanted) { "{wanted}." } else { "" }
  found else fail mistake("there is no column {prefix}{name}")
}

fn common_type(user: Str, first: Type?, second: Type?) -> Type? {
  if first is some(a) and second is some(b) and a != b {
    fail mistake("{user} needs {a.name}, but is given {b.name}")
  }

  first else second
}

fn check_operand(operator: Unary, operand: Type?) {
  match operator {
    :negation | :is_not_true => _ = common_type("`not`", Type.bool, operand)
    :is_null => {}
    :among(choices) => for choice in choices { _ = common_type("`in`", operand, choice.type_of()) }
  }
}

fn result_type(operator: Binary, left: Type?, right: Type?) -> Type? {
  needed: Type? = match operator {
    :compare(_) | :coalesce => none
    :arithmetic(_) => Type.int
    :conjunction | :disjunction => Type.bool
    :concatenation => Type.text
  }

  user = "`{operator.symbol()}`"
  operands = common_type(user, common_type(user, needed, left), right)
  if operator is :compare(_) { Type.bool } else { operands }
}
