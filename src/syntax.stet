// Parses SQL's expressions. Their names are looked up later, in a Scope.
import ./expressions { Binary, Unary }
import ./tokens { Tokens, mistake }
import ./values { Arithmetic, Comparison, Value }

pub type Syntax =
  | literal(Value)
  | name(table_name: Text?, column: Text)
  | unary(Unary, Syntax)
  | binary(Binary, Syntax, Syntax)
  | choice(condition: Syntax, if_true: Syntax, otherwise: Syntax)
  | aggregate(Aggregate, Syntax)

pub type Aggregate = count | count_distinct | sum | min | max

pub const max_nesting = 1000

// `site()` is read as a column of this name, which no table can have.
pub const site_column = "site()"

// How tightly the operators bind, loosest first.
type Level =
  | disjunction
  | conjunction
  | negation
  | comparison
  | concatenation
  | sum
  | product
  | sign

fn level_of(operator: Binary) -> Level {
  match operator {
    :disjunction => :disjunction
    :conjunction => :conjunction
    :compare(_) => :comparison
    :concatenation => :concatenation
    :arithmetic(:add | :subtract) => :sum
    :arithmetic(:multiply | :divide | :remainder) => :product
    :coalesce => panic("coalesce is written as a function")
  }
}

const infix_operators: List<Binary> = [Binary.disjunction, Binary.conjunction, Binary.concatenation]
  + Comparison.all.map(comparison => Binary.compare(comparison))
  + Arithmetic.all.map(arithmetic => Binary.arithmetic(arithmetic))

pub fn parse(edit input: Tokens) -> Syntax {
  parse_from(edit input, 0) catch TooDeep(_) {
    fail mistake("line {input.line()}: the expression is nested too deeply")
  }
}

// Parses an expression whose operators are at the level `loosest` or tighter.
fn parse_from(edit input: Tokens, loosest: Int) -> Syntax {
  max_depth max_nesting

  var left = parse_operand(edit input)
  loop {
    if eat_infix(edit input, loosest) is some(operator) {
      left = :binary(operator, left, parse_from(edit input, Int(level_of(operator)) + 1))
    } else if loosest > Int(Level.comparison) {
      return left
    } else if input.eat("is null") {
      left = :unary(:is_null, left)
    } else if input.eat("is not null") {
      left = :unary(:negation, :unary(:is_null, left))
    } else if input.eat("in") {
      left = :unary(parse_choices(edit input), left)
    } else if input.eat("not in") {
      left = :unary(:negation, :unary(parse_choices(edit input), left))
    } else {
      return left
    }
  }
}

fn eat_infix(edit input: Tokens, loosest: Int) -> Binary? {
  for operator in infix_operators {
    if Int(level_of(operator)) >= loosest and input.eat(operator.symbol()) { return operator }
  }

  none
}

fn parse_choices(edit input: Tokens) -> Unary {
  input.need("(")
  choices = input.list(rest => rest.literal())
  input.need(")")
  :among(choices)
}

fn parse_operand(edit input: Tokens) -> Syntax {
  if input.eat_literal() is some(value) { return :literal(value) }
  if input.eat("not") {
    return :unary(:negation, parse_from(edit input, Int(Level.negation)))
  }

  if input.eat("-") {
    return :binary(
      :arithmetic(:subtract),
      :literal(:int(0)),
      parse_from(edit input, Int(Level.sign)),
    )
  }

  if input.eat("case when") { return parse_case(edit input) }
  if input.eat("(") {
    inner = parse_from(edit input, 0)
    input.need(")")
    return inner
  }

  name = input.eat_name() else fail input.unexpected("an expression")
  if input.eat(".") { return :name(name, input.name()) }
  if not input.eat("(") { return :name(none, name) }
  call = parse_arguments(edit input, name)
  input.need(")")
  call
}

// Parses what follows `case when`.
fn parse_case(edit input: Tokens) -> Syntax {
  var arms = List<(Syntax, Syntax)>()
  loop {
    condition = parse_from(edit input, 0)
    input.need("then")
    arms.push((condition, parse_from(edit input, 0)))
    if not input.eat("when") { break }
  }

  var rest: Syntax = if input.eat("else") { parse_from(edit input, 0) } else { :literal(:null) }
  input.need("end")
  while arms.pop() is some((condition, value)) { rest = :choice(condition, value, rest) }
  rest
}

fn parse_arguments(edit input: Tokens, function: Str) -> Syntax {
  match function {
    "site" => :name(none, site_column)
    "count" if input.eat("*") => :aggregate(:count, :literal(:bool(true)))
    "count" if input.eat("distinct") => :aggregate(:count_distinct, parse_from(edit input, 0))
    "count" => :aggregate(:count, parse_from(edit input, 0))
    "sum" => :aggregate(:sum, parse_from(edit input, 0))
    "min" => :aggregate(:min, parse_from(edit input, 0))
    "max" => :aggregate(:max, parse_from(edit input, 0))
    "coalesce" => {
      var first = parse_from(edit input, 0)
      while input.eat(",") { first = :binary(:coalesce, first, parse_from(edit input, 0)) }
      first
    }
    "cast" => {
      operand = parse_from(edit input, 0)
      input.need("as")
      if input.eat("int") { return :unary(:as_int, operand) }
      if input.eat("text") { return :unary(:as_text, operand) }
      fail input.unexpected("int or text")
    }
    else => fail mistake("line {input.line()}: there is no function {function}")
  }
}
