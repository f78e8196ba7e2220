const yes = Value.bool(true)
const no = Value.bool(false)

test "and, or and not follow SQL's truth tables" {
  // With false < null < true, `and` is the lesser and `or` is the greater.
  truths = [no, Value.null, yes]
  (a, b) = (each(0..3), each(0..3))
  expect both(truths[a], truths[b]) == truths[min(a, b)]
  expect either(truths[a], truths[b]) == truths[max(a, b)]
  expect opposite(truths[a]) == truths[2 - a]
}

test "arithmetic is exact" (a: Int, b: Int) {
  (x, y) = (Value.int(a), Value.int(b))
  expect Arithmetic.add.apply(x, y).cell_text() == "{i128(a) + i128(b)}"
  expect Arithmetic.subtract.apply(x, y).cell_text() == "{i128(a) - i128(b)}"
  expect Arithmetic.multiply.apply(x, y).cell_text() == "{i128(a) * i128(b)}"
  expect Arithmetic.subtract.apply(Arithmetic.add.apply(x, y), y) == x
  if b != 0 {
    expect Arithmetic.divide.apply(x, y).cell_text() == "{i128(a) / i128(b)}"
    expect Arithmetic.remainder.apply(x, y).cell_text() == "{i128(a) % i128(b)}"
  }
}

test "a comparison agrees with the language's own" (a: Int, b: Int) {
  expected = [a == b, a != b, a < b, a <= b, a > b, a >= b]
  for at, comparison in Comparison.all {
    expect comparison.apply(:int(a), :int(b)) == :bool(expected[at])
    expect comparison.apply(:int(a), :null) == :null
  }
}

expect Arithmetic.divide.apply(:int(1), :int(0)) == :null
expect Arithmetic.remainder.apply(:int(1), :int(0)) == :null
expect order(Arithmetic.add.apply(:int(Int.max_value()), :int(1)), :int(Int.max_value())) == 1
expect order(:null, :int(Int.min_value())) == -1
expect among(:int(1), [:int(2), :null]) == :null
expect among(:int(2), [:int(2), :null]) == yes
expect Value.text("it's").literal() == "'it''s'"

test "a number is cast to the text that a report prints, and back" (a: Int, b: Int) {
  for number in [Value.int(a), Arithmetic.multiply.apply(:int(a), :int(b))] {
    expect as_text(number) == :text(number.cell_text())
    expect as_int(as_text(number)) == number and as_int(number) == number
  }
}

test "only a sign and digits are cast to a number" {
  text = each("", "-", "+", " 1", "1 ", "1\n", "--1", "+-1", "1-", "1.0", "1e3", "0x1", "1_0", "٣")
  expect as_int(:text(text)) == :null
  expect as_int(:text("9".repeat(30) + "x" + text)) == :null
}

test "digits are cast exactly, however many there are" {
  digits = "7".repeat(each(19, 20, 6000))
  expect as_text(as_int(:text("-00" + digits))) == :text("-" + digits)
  expect as_int(:text("+" + "0".repeat(6000) + "5")) == :int(5)
}

expect as_int(:text("02134")) == :int(2134) and as_int(:text("-0")) == :int(0)
expect as_int(:null) == :null and as_text(:null) == :null and as_text(:text("07")) == :text("07")
