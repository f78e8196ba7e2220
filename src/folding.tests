import ./scopes { Named, Scope }
import ./syntax
import ./tokens { Tokens }

const names: List<Text> = ["a", "b", "p"]

fn parsed(text: Str) -> Expr {
  var input = Tokens.new(text)
  columns =
    names.map(name => Named { table_name: "t", name, kind: if name == "p" { :bool } else { :int } })
  Scope { columns }.bind(syntax.parse(edit input))
}

// Simplifies an expression in which the column a is known to be `a`.
fn given(a: Str, text: Str) -> Text {
  inlined(parsed(text), [parsed(a), :column(1), :column(2)]).sql(names)
}

expect given("2", "a * 3 + b") == "6 + b"
expect given("b + 1", "a * a") == "(b + 1) * (b + 1)"
expect given("2", "a = 2 and p") == "p"
expect given("2", "p or a in (1, 2)") == "true"
expect given("null", "a < b") == "null"
expect given("null", "coalesce(a, b, a)") == "b"
expect given("2", "case when a is null then b when p then 2 else a end") == "2"

test "conditions are taken apart, and contradictions are seen" {
  conditions = tidied([parsed("(p or null) and true and a = 1"), parsed("p")])
  expect conditions.map(condition => condition.sql(names)) == ["p", "a = 1"]
  expect not is_contradiction(conditions)
  expect is_contradiction(conditions + [Expr.unary(:is_not_true, :column(2))])
  expect is_contradiction([parsed("null")])
}
