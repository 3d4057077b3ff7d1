// The values that records hold, and the operators that procedures calculate with.

const max_joined_bytes = 1 << 20

// A record that doesn't exist reads as nil, and writing nil removes a record. Copies of a
// value share its text.
pub type Value = nil | truth(Bool) | number(Int) | text(Frozen<Text>)

pub fn Value.of_text(take text: Text) -> Value { :text(Frozen.of(text)) }

// A calculation that has no answer. It aborts the transaction.
pub data Fault { reason: Text }

pub table Operator | symbol: Str {
  add              | "+"
  subtract         | "-"
  multiply         | "*"
  divide           | "/"
  remainder        | "%"
  join             | "++"
  equal            | "=="
  unequal          | "!="
  less             | "<"
  at_most          | "<="
  greater          | ">"
  at_least         | ">="
}

// Returns the value as a script would spell it.
pub fn Value.literal(self) -> Text {
  match self {
    :nil => "nil"
    :truth(truth) => "{truth}"
    :number(number) => "{number}"
    :text(text) => "\"{text}\""
  }
}

pub fn Operator.apply(self, take left: Value, right: Value) -> Value {
  // No calculation makes a text of over 1,048,576 bytes, and two texts that fit are always joined.
  claim if succeeds and result is :text(text) { text.size <= 1_048_576 }
  claim if self is :join and old left is :text(a) and right is :text(b) {
    if a.size + b.size <= 1_048_576 {
      succeeds and result is :text(text) and text.bytes == a.bytes + b.bytes
    }
  }

  match self {
    :equal => :truth(left == right)
    :unequal => :truth(left != right)
    :join => :text(joined(joinable(left), joinable(right).value))
    :less => :truth(@on_numbers(left, right, (a, b) => a < b))
    :at_most => :truth(@on_numbers(left, right, (a, b) => a <= b))
    :greater => :truth(@on_numbers(left, right, (a, b) => a > b))
    :at_least => :truth(@on_numbers(left, right, (a, b) => a >= b))
    :add => :number(@on_numbers(left, right, (a, b) => fitting(a.checked_add(b))))
    :subtract => :number(@on_numbers(left, right, (a, b) => fitting(a.checked_sub(b))))
    :multiply => :number(@on_numbers(left, right, (a, b) => fitting(a.checked_mul(b))))
    :divide => :number(@on_numbers(left, right, (a, b) => fitting(a.checked_div(divisor(b)))))
    :remainder => :number(@on_numbers(left, right, (a, b) => Int(i128(a) % i128(divisor(b)))))
  }
}

fn Operator.on_numbers<T>(self, left: Value, right: Value, f: fn(Int, Int) -> T fails Fault) -> T {
  (:number(a), :number(b)) = (left, right) else fail Fault {
    reason: "{@symbol} needs numbers, not {left.literal()} and {right.literal()}",
  }

  f(a, b)
}

fn fitting(answer: Int?) -> Int { answer else fail Fault { reason: "the number is too large" } }

fn divisor(number: Int) -> Int {
  claim if succeeds { result != 0 }

  if number == 0 { fail Fault { reason: "division by zero" } }
  number
}

// It adds to `left` in place, unless something else shares that text.
fn joined(take left: Frozen<Text>, right: Str) -> Frozen<Text> {
  if left.size + right.size > max_joined_bytes { fail Fault { reason: "the text is too long" } }
  left.edit_value(text => text.add(right))
  left
}

fn joinable(take value: Value) -> Frozen<Text> {
  match take value {
    :text(text) => text
    :number(number) => Frozen.of("{number}")
    other => fail Fault { reason: "++ needs texts or numbers, not {other.literal()}" }
  }
}
