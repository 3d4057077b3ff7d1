// The words and literals that procedures and commands share.
import scan { Scanner }
import ./values { Value }

const word_bytes = ascii_set_where(c => c is 'a'..='z' | 'A'..='Z' | '0'..='9' | '_')

const reserved: List<Text> = [
  "proc", "begin", "step", "commit", "finish", "read", "write", "delete", "abort", "if", "else",
  "and", "or", "not", "nil", "true", "false",
]

pub fn scanner(text: Str) -> Scanner { scan.new(text, scan.Comments { line: "#" }) }

// Skips blanks and comments, and returns the offset of what follows them.
pub fn next_offset(edit input: Scanner) -> Size {
  _ = input.skip_to_token()
  input.offset()
}

pub fn eat_keyword(edit input: Scanner, keyword: Str) -> Bool {
  input.eat_keyword(keyword, word_bytes)
}

pub fn expect_keyword(edit input: Scanner, keyword: Str) {
  start = next_offset(edit input)
  if not eat_keyword(edit input, keyword) { fail input.error_at(start, "expected {keyword}") }
}

// Reads a name. If there's none, the error says that `expected` was.
pub fn name(edit input: Scanner, expected: Str) -> Text {
  start = next_offset(edit input)
  word = input.eat_word(word_bytes)
  if word.is_empty() or word[0].is_digit() { fail input.error_at(start, "expected {expected}") }
  if reserved.any(keyword => keyword == word) {
    fail input.error_at(start, "expected {expected}, but {word} is a reserved word")
  }

  word
}

// Reads a literal, if one comes next.
pub fn eat_literal(edit input: Scanner) -> Value? {
  if eat_number(edit input) is some(number) { return :number(number) }
  if input.peek_byte() == '"' { return Value.of_text(quoted_text(edit input)) }
  if eat_keyword(edit input, "nil") { return some(:nil) }
  if eat_keyword(edit input, "true") { return :truth(true) }
  if eat_keyword(edit input, "false") { return :truth(false) }
  none
}

// Reads a whole number, if one comes next.
pub fn eat_number(edit input: Scanner) -> Int? {
  start = next_offset(edit input)
  if not (try input.rest.trim_prefix("-").get(0)).is_digit() { return none }
  _ = input.eat("-")
  input.skip_while(word_bytes)
  number = input.text_since(start).to_int()
    else fail input.error_at(start, "expected a whole number that fits in 64 bits")

  number
}

// A text has no escapes, quotes or control characters, so it's always safe to print as it is.
fn quoted_text(edit input: Scanner) -> Text {
  input.expect_token("\"")
  text: Text = input.eat_chars_while(c => c != '"' and not c.is_unsafe_to_print())
  if not input.eat("\"") {
    fail input.error("expected a closing quote, since a text can't hold control characters")
  }

  text
}

// Reads `(a, b, …)`, and calls `item` for each.
pub fn parenthesized<E>(edit input: Scanner, item: fn(edit Scanner) fails E | scan.ParseError) {
  input.expect_token("(")
  if input.eat_token(")") { return }
  item(edit input)
  while input.eat_token(",") { item(edit input) }
  input.expect_token(")")
}
