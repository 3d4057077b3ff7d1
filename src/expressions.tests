// The serial rule has the interpreter on both sides, so no claim says what a procedure calculates.
// These tests compare it with a model of README.md's expressions, which works on trees.
import random { Rng }
import ./helpers { call_of }
import ./machine
import ./values { Value }

type Expression =
  | literal(Value)
  | variable(Size)
  | negative(Expression)
  | opposite(Expression)
  | binary(Text, Expression, Expression)

table tightness_of(symbol: Str) -> Int {
  "or"                                       => 0
  "and"                                      => 1
  "==" or "!=" or "<" or "<=" or ">" or ">=" => 3
  "++"                                       => 4
  "+" or "-"                                 => 5
  "*" or "/" or "%"                          => 6
  "??"                                       => 7
  else                                       => panic("it isn't an operator")
}

// Spells it with only the parentheses that it needs, in a place that binds this tightly.
fn Expression.spelled(self, place: Int) -> Text {
  (tightness, text) = match self {
    :literal(value) => (8, value.literal())
    :variable(number) => (8, "x{number}")
    :negative(inner) => (8, "- {inner.spelled(8)}")
    :opposite(inner) => (2, "not {inner.spelled(2)}")
    :binary(symbol, left, right) => {
      level = tightness_of(symbol)
      is_chain = level != tightness_of("==")
      first = left.spelled(if is_chain { level } else { level + 1 })
      (level, "{first} {symbol} {right.spelled(level + 1)}")
    }
  }

  if tightness < place { "({text})" } else { text }
}

// Returns none if it aborts.
fn Expression.value(self, variables: [Value]) -> Value? {
  match self {
    :literal(value) => value
    :variable(number) => variables[number]
    :negative(inner) => combined("-", :number(0), try inner.value(variables))
    :opposite(inner) => :truth(not (try inner.truth(variables)))
    :binary("or", left, right) =>
      :truth((try left.truth(variables)) or (try right.truth(variables)))
    :binary("and", left, right) =>
      :truth((try left.truth(variables)) and (try right.truth(variables)))
    :binary("??", left, right) => {
      first = try left.value(variables)
      if first is :nil { right.value(variables) } else { first }
    }
    :binary(symbol, left, right) =>
      combined(symbol, try left.value(variables), try right.value(variables))
  }
}

fn Expression.truth(self, variables: [Value]) -> Bool? {
  :truth(truth) = try @value(variables) else return none
  truth
}

fn combined(symbol: Str, left: Value, right: Value) -> Value? {
  if symbol is "==" | "!=" { return :truth((left == right) == (symbol == "==")) }
  if symbol == "++" {
    if [left, right].any(side => side is :nil | :truth(_)) { return none }
    return Value.of_text((left.literal() + right.literal()).replace("\"", ""))
  }

  (:number(first), :number(second)) = (left, right) else return none
  (a, b) = (i128(first), i128(second))
  if symbol is "/" | "%" and b == 0 { return none }
  match symbol {
    "<" => :truth(a < b)
    "<=" => :truth(a <= b)
    ">" => :truth(a > b)
    ">=" => :truth(a >= b)
    "+" => :number(try Int.of(a + b))
    "-" => :number(try Int.of(a - b))
    "*" => :number(try Int.of(a * b))
    "/" => :number(try Int.of(a / b))
    "%" => :number(try Int.of(a - a / b * b))
    else => panic("it isn't an operator")
  }
}

type Kind = nil | truth | number | text

fn pick<T: Copy>(edit rng: Rng, choices: [T]) -> T { choices[rng.below(choices.size)] }

fn draw_literal(edit rng: Rng, kind: Kind) -> Value {
  match kind {
    :nil => :nil
    :truth => :truth(pick(edit rng, [true, false]))
    :number => :number(pick(edit rng, [Int.min_value(), -7, -1, 0, 1, 2, 3, 10, Int.max_value()]))
    :text => Value.of_text(pick(edit rng, ["", "1", "é #"]))
  }
}

// Most operands are of the kind that their operator takes, so that most expressions have a value.
fn draw(edit rng: Rng, wanted: Kind, depth: Int) -> Expression {
  kind = if rng.below(20) == 0 { pick(edit rng, Kind.all) } else { wanted }
  if depth == 0 { return :literal(draw_literal(edit rng, kind)) }
  other = pick(edit rng, Kind.all)
  (symbols, left, right) = match (kind, rng.below(6)) {
    (_, 0) => ("??", pick(edit rng, [Kind.nil, kind]), kind)
    (:number, 1) => return :negative(draw(edit rng, kind, depth - 1))
    (:number, 2..=4) => ("+ - * / %", kind, kind)
    (:truth, 1) => return :opposite(draw(edit rng, kind, depth - 1))
    (:truth, 2) => ("and or", kind, kind)
    (:truth, 3) => ("< <= > >=", Kind.number, Kind.number)
    (:truth, 4) => ("== !=", other, other)
    (:text, 1..=2) => ("++", kind, Kind.number)
    (:text, 3..=4) => ("++", Kind.number, kind)
    else => return :literal(draw_literal(edit rng, kind))
  }

  symbol = pick(edit rng, symbols.words().list())
  first = draw(edit rng, left, depth - 1)
  :binary(symbol, first, draw(edit rng, right, depth - 1))
}

test "any expression has the value that the README gives it" (seed: u64, kind: Kind) {
  var rng = random.new(seed)
  for _ in 0..20 {
    expression = draw(edit rng, kind, 4)
    text = expression.spelled(0)
    request = machine.start(call_of("write(\"k\", {text})")).request
    if expression.value([]) is some(value) {
      expect (text, request) == (text, :put("k", value))
    } else {
      expect (text, request) is (_, :abort(_))
    }
  }
}

// Joins and fallbacks of three variables, which it may name any number of times.
fn draw_join(edit rng: Rng, depth: Int) -> Expression {
  choice = rng.below(if depth == 0 { 3 } else { 7 })
  if choice == 0 {
    return :literal(draw_literal(edit rng, pick(edit rng, [Kind.text, :number])))
  }

  if choice < 3 { return :variable(rng.below(3)) }
  first = draw_join(edit rng, depth - 1)
  :binary(if choice == 3 { "??" } else { "++" }, first, draw_join(edit rng, depth - 1))
}

test "a statement changes just the variable that it sets" (seed: u64) {
  var rng = random.new(seed)
  for _ in 0..20 {
    var variables: List<Value> = [Value.of_text("a"), Value.of_text("b"), :nil]
    var statements = `x0 = "a"  x1 = "b"  x2 = nil`, written = List<Value>()
    for _ in 0..4 {
      (target, expression) = (rng.below(3), draw_join(edit rng, 2))
      value = expression.value(variables) else continue
      variables[target] = value
      statements.add("  x{target} = {expression.spelled(0)}")
      statements.add(`  write("k", x0)  write("k", x1)  write("k", x2)`)
      written.extend(variables)
    }

    var running = machine.start(call_of(statements)), found = List<Value>()
    while running.request is :put(_, value) {
      found.push(value)
      running = machine.resume(running, :nil)
    }

    expect (statements, found) == (statements, written)
  }
}
