// The serial rule has the interpreter on both sides, so no claim says what a procedure calculates.
// These tests compare it with a model of README.md's expressions, which works on trees.
import random { Rng }
import ./helpers { call_of }
import ./machine
import ./values { Value }

type Expression =
  | literal(Value)
  | negative(Expression)
  | opposite(Expression)
  | binary(Text, Expression, Expression)

table tightness_of(symbol: Str) -> Int {
  "or"                                       => 0
  "and"                                      => 1
  "==" or "!=" or "<" or "<=" or ">" or ">=" => 3
  "++"                                       => 4
  "+" or "-"                                 => 5
  "*" or "/" or "%"                          => 6
  "??"                                       => 7
  else                                       => panic("it isn't an operator")
}

// Spells it with only the parentheses that it needs, in a place that binds this tightly.
fn Expression.spelled(self, place: Int) -> Text {
  (tightness, text) = match self {
    :literal(value) => (8, value.literal())
    :negative(inner) => (8, "- {inner.spelled(8)}")
    :opposite(inner) => (2, "not {inner.spelled(2)}")
    :binary(symbol, left, right) => {
      level = tightness_of(symbol)
      is_chain = level != tightness_of("==")
      first = left.spelled(if is_chain { level } else { level + 1 })
      (level, "{first} {symbol} {right.spelled(level + 1)}")
    }
  }

  if tightness < place { "({text})" } else { text }
}

// Returns none if it aborts.
fn Expression.value(self) -> Value? {
  match self {
    :literal(value) => value
    :negative(inner) => combined("-", :number(0), try inner.value())
    :opposite(inner) => :truth(not (try inner.truth()))
    :binary("or", left, right) => :truth((try left.truth()) or (try right.truth()))
    :binary("and", left, right) => :truth((try left.truth()) and (try right.truth()))
    :binary("??", left, right) => {
      first = try left.value()
      if first is :nil { right.value() } else { first }
    }
    :binary(symbol, left, right) => combined(symbol, try left.value(), try right.value())
  }
}

fn Expression.truth(self) -> Bool? {
  :truth(truth) = try @value() else return none
  truth
}

fn combined(symbol: Str, left: Value, right: Value) -> Value? {
  if symbol is "==" | "!=" { return :truth((left == right) == (symbol == "==")) }
  if symbol == "++" {
    if [left, right].any(side => side is :nil | :truth(_)) { return none }
    return :text((left.literal() + right.literal()).replace("\"", ""))
  }

  (:number(first), :number(second)) = (left, right) else return none
  (a, b) = (i128(first), i128(second))
  if symbol is "/" | "%" and b == 0 { return none }
  match symbol {
    "<" => :truth(a < b)
    "<=" => :truth(a <= b)
    ">" => :truth(a > b)
    ">=" => :truth(a >= b)
    "+" => :number(try Int.of(a + b))
    "-" => :number(try Int.of(a - b))
    "*" => :number(try Int.of(a * b))
    "/" => :number(try Int.of(a / b))
    "%" => :number(try Int.of(a - a / b * b))
    else => panic("it isn't an operator")
  }
}

type Kind = nil | truth | number | text

fn pick<T: Copy>(edit rng: Rng, choices: [T]) -> T { choices[rng.below(choices.size)] }

fn draw_literal(edit rng: Rng, kind: Kind) -> Value {
  match kind {
    :nil => :nil
    :truth => :truth(pick(edit rng, [true, false]))
    :number => :number(pick(edit rng, [Int.min_value(), -7, -1, 0, 1, 2, 3, 10, Int.max_value()]))
    :text => :text(pick(edit rng, ["", "1", "é #"]))
  }
}

// Most operands are of the kind that their operator takes, so that most expressions have a value.
fn draw(edit rng: Rng, wanted: Kind, depth: Int) -> Expression {
  kind = if rng.below(20) == 0 { pick(edit rng, Kind.all) } else { wanted }
  if depth == 0 { return :literal(draw_literal(edit rng, kind)) }
  other = pick(edit rng, Kind.all)
  (symbols, left, right) = match (kind, rng.below(6)) {
    (_, 0) => ("??", pick(edit rng, [Kind.nil, kind]), kind)
    (:number, 1) => return :negative(draw(edit rng, kind, depth - 1))
    (:number, 2..=4) => ("+ - * / %", kind, kind)
    (:truth, 1) => return :opposite(draw(edit rng, kind, depth - 1))
    (:truth, 2) => ("and or", kind, kind)
    (:truth, 3) => ("< <= > >=", Kind.number, Kind.number)
    (:truth, 4) => ("== !=", other, other)
    (:text, 1..=2) => ("++", kind, Kind.number)
    (:text, 3..=4) => ("++", Kind.number, kind)
    else => return :literal(draw_literal(edit rng, kind))
  }

  symbol = pick(edit rng, symbols.words().list())
  first = draw(edit rng, left, depth - 1)
  :binary(symbol, first, draw(edit rng, right, depth - 1))
}

test "any expression has the value that the README gives it" (seed: u64, kind: Kind) {
  var rng = random.new(seed)
  for _ in 0..20 {
    expression = draw(edit rng, kind, 4)
    text = expression.spelled(0)
    request = machine.start(call_of("write(\"k\", {text})")).request
    if expression.value() is some(value) {
      expect (text, request) == (text, :put("k", value))
    } else {
      expect (text, request) is (_, :abort(_))
    }
  }
}
