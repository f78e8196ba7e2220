fn respelled(text: Str) -> Text {
  var tokens = Tokens.new(text)
  tokens.position = tokens.all.size - 1
  tokens.spelling_since(0)
}

expect respelled("ADD  Column t . c( 'It''s' ,1 ) -- why\n != 2")
  == "add column t.c ('It''s', 1) <> 2"

expect respelled("") == ""
expect respelled("a\n'b") fails Mistake { message: "line 2: a quote isn't closed" }
expect respelled("1st") fails Mistake { message: "line 1: 1st is neither a number nor a name" }
expect respelled("é") fails Mistake { message: "line 1: unexpected character é" }

test "a phrase is consumed whole or not at all" {
  var tokens = Tokens.new("order 'by'")
  expect not tokens.eat("order by") and tokens.position == 0
  expect tokens.name() fails Mistake { message: "line 1: expected a name, but found order" }
}

test "any literal reads back" (number: Int, text: Text) {
  var tokens = Tokens.new("{number} {Value.text(text).literal()}")
  expect tokens.literal() == :int(number) and tokens.literal() == :text(text)
  expect tokens.is_at_end()
}
