// Cuts a history or a report into tokens, for the parsers to read in order.
import scan
import ./values { Value }

// Something wrong in what the user wrote or asked for.
pub data Mistake { message: Text }

pub Mistake is Shown {
  fn text(self) -> Text { @message }
}

pub fn mistake(message: Str) -> Mistake { Mistake { message } }

// Words are in lower case, since SQL ignores their case.
type Token = word(Text) | digits(Text) | quoted(Text) | symbol(Text) | end

fn Token.spelling(self) -> Text {
  match self {
    :word(text) | :digits(text) | :symbol(text) => text
    :quoted(text) => Value.text(text).literal()
    :end => "the end"
  }
}

data Located { token: Token, line: Int, follows_space: Bool = false }

// The last token is always :end, and is never passed.
pub type Tokens { all: List<Located>, pub readonly position: Size = 0 }

const digits = ascii_set("0123456789")
const word_bytes = ascii_set_where(c => c is 'a'..='z' | 'A'..='Z' | '0'..='9' | '_')

// A symbol comes before any that it starts with.
const symbols: List<Text> = [
  "<=", ">=", "<>", "!=", "||", "<", ">", "=", "+", "-", "*", "/", "%", "(", ")", ",", ".", ";",
]

// These can't name a table or a column. The last line has joins that would otherwise pass for an
// alias, and so run as a different join.
const reserved: List<Text> = [
  "and", "as", "case", "distinct", "else", "end", "false", "from", "group", "having", "in", "inner",
  "is", "join", "left", "limit", "not", "null", "on", "or", "order", "select", "then", "true",
  "when", "where",
  "cross", "full", "natural", "outer", "right",
]

pub fn Tokens.new(source: Str) -> Tokens {
  text = source.trim_prefix("\u{feff}")
  lines = scan.LineIndex.new(text)
  var input = scan.new(text, scan.Comments { line: "--" }), all = List<Located>()
  loop {
    previous_end = input.offset()
    if input.skip_to_token() is none { break }
    (line, follows_space) = (lines.line_at(input.offset()), input.offset() > previous_end)
    all.push(Located { token: next_token(edit input, line), line, follows_space })
  }

  all.push(Located { token: :end, line: all.last()?.line else 1 })
  Tokens { all }
}

fn next_token(edit input: scan.Scanner, line: Int) -> Token {
  word = input.eat_while(word_bytes)
  if not word.is_empty() {
    if not digits.has(word[0]) { return :word(word.lower_ascii()) }
    if word.bytes.all(byte => digits.has(byte)) { return :digits(word) }
    fail mistake("line {line}: {word} is neither a number nor a name")
  }

  if input.eat("'") {
    var text = ""
    loop {
      text.add(input.eat_until('\''))
      if not input.eat("'") { fail mistake("line {line}: a quote isn't closed") }
      if not input.eat("'") { return :quoted(text) }
      text.add("'")
    }
  }

  for symbol in symbols {
    if input.eat(symbol) {
      return :symbol(if symbol == "!=" { "<>" } else { symbol })
    }
  }

  fail mistake("line {line}: unexpected character {input.peek() else ' '}")
}

pub fn Tokens.line(self) -> Int { @all[@position].line }

pub fn Tokens.is_at_end(self) -> Bool { @all[@position].token is :end }

pub fn Tokens.unexpected(self, wanted: Str) -> Mistake {
  mistake("line {@line()}: expected {wanted}, but found {@all[@position].token.spelling()}")
}

// Consumes a phrase of words and symbols, such as "order by", if all of it comes next.
pub fn Tokens.eat(edit self, phrase: Str) -> Bool {
  var at = @position
  for part in phrase.words() {
    if not (@all[at].token is :word(text) | :symbol(text) and text == part) { return false }
    at += 1
  }

  @position = at
  true
}

pub fn Tokens.need(edit self, phrase: Str) {
  if not @eat(phrase) { fail @unexpected("`{phrase}`") }
}

pub fn Tokens.eat_name(edit self) -> Text? {
  :word(name) = @all[@position].token else return none
  if reserved.has(name) { return none }
  @position += 1
  name
}

pub fn Tokens.name(edit self) -> Text { @eat_name() else fail @unexpected("a name") }

// Consumes a number, which may be negative.
pub fn Tokens.eat_number(edit self) -> Int? {
  is_negative = @all[@position].token == :symbol("-")
  at = if is_negative { @position + 1 } else { @position }
  :digits(text) = @all[at].token else return none
  signed = if is_negative { "-{text}" } else { text }
  number = signed.to_int() else fail mistake("line {@line()}: {signed} doesn't fit in 64 bits")
  @position = at + 1
  number
}

pub fn Tokens.eat_literal(edit self) -> Value? {
  if @eat_number() is some(number) { return Value.int(number) }
  if @eat("null") { return Value.null }
  if @eat("true") { return Value.bool(true) }
  if @eat("false") { return Value.bool(false) }
  :quoted(text) = @all[@position].token else return none
  @position += 1
  Value.text(text)
}

pub fn Tokens.literal(edit self) -> Value { @eat_literal() else fail @unexpected("a value") }

// Reads one or more items with commas between them.
pub fn Tokens.list<T, E>(edit self, item: fn(edit Tokens) -> T fails E) -> List<T> {
  var items: List<T> = [item(edit self)]
  while @eat(",") { items.push(item(edit self)) }
  items
}

// The tokens that were consumed since `start`, on one line, with a space where the user left any.
pub fn Tokens.source_since(self, start: Size) -> Text {
  var text = ""
  for located in @all[start..@position] {
    if located.follows_space and not text.is_empty() { text.add(" ") }
    text.add(located.token.spelling())
  }

  text
}

// The tokens that were consumed since `start`, spelled the same whatever their layout was. Sites
// save steps in this spelling, so it can't change.
pub fn Tokens.spelling_since(self, start: Size) -> Text {
  var text = "", is_attached = true
  for located in @all[start..@position] {
    spelling = located.token.spelling()
    if not (is_attached or spelling is "," | "." | ")") { text.add(" ") }
    text.add(spelling)
    is_attached = spelling is "." | "("
  }

  text
}
