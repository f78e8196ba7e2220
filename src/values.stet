// The values in a table's cells, and SQL's operators on them.
//
// No operator can fail: arithmetic is exact, and dividing by zero gives null. So moving or dropping
// part of a report can't add or hide an error.
import big

pub type Type = int | text | bool

// A number is only :big if it doesn't fit in an Int, so equal numbers are equal values.
pub type Value = null | bool(Bool) | int(Int) | big(big.Integer) | text(Text)

pub type Row = List<Value>

pub table Comparison | symbol: Str | if_less: Bool | if_equal: Bool | if_greater: Bool {
  equal              | "="         | false         | true           | false
  not_equal          | "<>"        | true          | false          | true
  less               | "<"         | true          | false          | false
  at_most            | "<="        | true          | true           | false
  greater            | ">"         | false         | false          | true
  at_least           | ">="        | false         | true           | true
}

pub table Arithmetic | symbol: Str {
  add                | "+"
  subtract           | "-"
  multiply           | "*"
  divide             | "/"
  remainder          | "%"
}

// Null has no type of its own, and fits any.
pub fn Value.type_of(self) -> Type? {
  match self {
    :null => none
    :bool(_) => Type.bool
    :int(_) | :big(_) => Type.int
    :text(_) => Type.text
  }
}

// The value as it's printed in a report, where null is left empty.
pub fn Value.cell_text(self) -> Text {
  match self {
    :null => ""
    :bool(truth) => "{truth}"
    :int(number) => "{number}"
    :big(number) => "{number}"
    :text(text) => text
  }
}

// The value as it's written in SQL.
pub fn Value.literal(self) -> Text {
  match self {
    :null => "null"
    :text(text) => "'{text.replace("'", "''")}'"
    else => @cell_text()
  }
}

fn Value.to_big(self) -> big.Integer? {
  match self {
    :int(number) => big.Integer.from_int(number)
    :big(number) => number
    else => none
  }
}

// Returns -1, 0 or 1 for two values of one type. Null comes first, and text goes by its bytes.
pub fn order(left: Value, right: Value) -> Int {
  if left is :int(a) and right is :int(b) { return order_of(a, b) }
  if left is :text(a) and right is :text(b) { return order_of(a, b) }
  if left is :bool(a) and right is :bool(b) { return order_of(a, b) }
  if left.to_big() is some(a) and right.to_big() is some(b) { return a.compare(b) }
  order_of(left is not :null, right is not :null)
}

fn order_of<T: Ordered>(left: T, right: T) -> Int {
  if left < right { -1 } else if left == right { 0 } else { 1 }
}

pub fn Comparison.apply(self, left: Value, right: Value) -> Value {
  if left is :null or right is :null { return :null }
  sign = order(left, right)
  :bool(if sign < 0 { @if_less } else if sign == 0 { @if_equal } else { @if_greater })
}

pub fn Arithmetic.apply(self, left: Value, right: Value) -> Value {
  if left is :int(a) and right is :int(b) and @on_ints(a, b) is some(number) { return :int(number) }
  a = left.to_big() else return :null
  b = right.to_big() else return :null
  exact = @on_big(a, b) else return :null
  number_value(exact)
}

fn number_value(take exact: big.Integer) -> Value {
  if exact.to_int() is some(number) { :int(number) } else { :big(exact) }
}

// Returns none if the result needs more than an Int, or there isn't one.
fn Arithmetic.on_ints(self, a: Int, b: Int) -> Int? {
  match self {
    :add => a.checked_add(b)
    :subtract => a.checked_sub(b)
    :multiply => a.checked_mul(b)
    :divide => a.checked_div(b)
    :remainder => if b > 0 { a % b } else { none }
  }
}

fn Arithmetic.on_big(self, a: big.Integer, b: big.Integer) -> big.Integer? {
  match self {
    :add => a.add(b)
    :subtract => a.sub(b)
    :multiply => a.mul(b)
    :divide => a.div_rem_truncated(b)?.quotient
    :remainder => a.div_rem_truncated(b)?.remainder
  }
}

// SQL's `and`, in which null stands for unknown.
pub fn both(left: Value, right: Value) -> Value {
  if left is :bool(false) or right is :bool(false) { return :bool(false) }
  if left is :bool(true) { right } else if right is :bool(true) { left } else { :null }
}

// SQL's `or`.
pub fn either(left: Value, right: Value) -> Value {
  if left is :bool(true) or right is :bool(true) { return :bool(true) }
  if left is :bool(false) { right } else if right is :bool(false) { left } else { :null }
}

// SQL's `not`.
pub fn opposite(value: Value) -> Value {
  if value is :bool(truth) { :bool(not truth) } else { :null }
}

// SQL's `in`.
pub fn among(value: Value, choices: [Value]) -> Value {
  if value is :null { return :null }
  if choices.has(value) { :bool(true) } else if choices.has(:null) { :null } else { :bool(false) }
}

// SQL's `||`.
pub fn joined(left: Value, right: Value) -> Value {
  if left is :text(a) and right is :text(b) { :text(a + b) } else { :null }
}

// `cast(X as int)`. Text is null unless it's an optional sign and then digits, however many.
pub fn as_int(value: Value) -> Value {
  :text(text) = value else return value
  if text.to_int() is some(number) { return :int(number) }
  exact = big.Integer.parse_decimal(text, max_digits: text.size) else return :null
  number_value(exact)
}

// `cast(X as text)`.
pub fn as_text(value: Value) -> Value {
  if value is :null { :null } else { :text(value.cell_text()) }
}

// The value that a column can hold, which is null for a number that doesn't fit in 64 bits.
pub fn storable(value: Value) -> Value {
  if value is :big(_) { :null } else { value }
}
