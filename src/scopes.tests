import ./tokens { Mistake, Tokens }

// Parses and binds an expression, and writes it back with its grouping shown.
fn bound(text: Str) -> Text {
  scope = Scope {
    columns: [
      Named { table_name: "a", name: "id", kind: :int },
      Named { table_name: "a", name: "city", kind: :text },
      Named { table_name: "b", name: "id", kind: :int },
    ],
  }

  var input = Tokens.new(text)
  written = syntax.parse(edit input)
  expect input.is_at_end()
  scope.bind(written).sql(["x", "city", "y"])
}

expect bound("1 - a.id - 2 * -b.id") == "(1 - x) - (2 * (0 - y))"
expect bound("a.id-1") == "x - 1"

expect bound("not a.id = 1 and true or city || 'x' is not null")
  == "((not (x = 1)) and true) or (not ((city || 'x') is null))"

expect bound("a.id + 1 not in (1, -2, null)") == "not ((x + 1) in (1, -2, null))"
expect bound("coalesce(null, city, '')") == "coalesce(coalesce(null, city), '')"

expect bound("case when a.id < 1 then 1 when a.id < 2 then 2 end")
  == "case when x < 1 then 1 else case when x < 2 then 2 else null end end"

expect bound("CAST(city || '0' AS INT) + 1") == "cast(city || '0' as int) + 1"

expect bound("cast(a.id + 1 as text) || cast(null as text)")
  == "cast(x + 1 as text) || cast(null as text)"

table Wrong | text: Str                            | message: Str {
  ambiguous | "id"                                 | "more than one table has a column id"
  unknown   | "b.city"                             | "there is no column b.city"
  compared  | "city = 1"                           | "`=` needs text, but is given int"
  added     | "city + null"                        | "`+` needs int, but is given text"
  listed    | "city in ('a', 1)"                   | "`in` needs text, but is given int"
  negated   | "not city"                           | "`not` needs bool, but is given text"
  condition | "case when 1 then 1 end"             | "a condition needs bool, but is given int"
  arms      | "case when true then 1 else 'a' end" | "`case` needs int, but is given text"
  cast_bool | "cast(true as int)"                  | "`cast` needs int or text, but is given bool"
  cast_to   | "cast(1 as bool)"                    | "line 1: expected int or text, but found bool"
  cast_type | "cast(null as text) + 1"             | "`+` needs int, but is given text"
  function  | "avg(1)"                             | "line 1: there is no function avg"
  cut_short | "1 +"                                | "line 1: expected an expression, but found the end"
  too_large | "9223372036854775808"                | "line 1: 9223372036854775808 doesn't fit in 64 bits"
}

test "a mistake is explained" {
  wrong = each(Wrong.all)
  expect (bound(wrong.text) catch e { e.message }) == wrong.message
}

test "an expression that would overflow the stack is refused" {
  expect bound("(".repeat(5000)) fails Mistake {
    message: "line 1: the expression is nested too deeply",
  }

  expect bound("1" + "+1".repeat(5000)) fails Mistake {
    message: "an expression is nested too deeply",
  }
}
