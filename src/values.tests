// Returns the answer as a literal, or else the reason that there's none.
fn calculate(left: Int, operator: Operator, right: Int) -> Text {
  operator.apply(:number(left), :number(right)).literal() catch fault { fault.reason }
}

test calculate {
  7, :add, 2        => "9"
  7, :subtract, 9   => "-2"
  7, :multiply, -2  => "-14"
  -7, :divide, 2    => "-3"
  -7, :remainder, 2 => "-1"
  7, :join, 2       => "\"72\""
  7, :divide, 0     => "division by zero"
  7, :remainder, 0  => "division by zero"
}

test "each comparison, below, at and above 2" {
  for (operator, expected) in [
    (Operator.less, "true false false"),
    (Operator.at_most, "true true false"),
    (Operator.greater, "false false true"),
    (Operator.at_least, "false true true"),
    (Operator.equal, "false true false"),
    (Operator.unequal, "true false true"),
  ] {
    expect [1, 2, 3].map(left => calculate(left, operator, 2)).join(" ") == expected
  }
}

test "a number never wraps around" {
  too_large = "the number is too large"
  expect calculate(Int.max_value(), :add, 1) == too_large
  expect calculate(Int.min_value(), :subtract, 1) == too_large
  expect calculate(Int.max_value(), :multiply, 2) == too_large
  expect calculate(Int.min_value(), :divide, -1) == too_large
  expect calculate(Int.min_value(), :remainder, -1) == "0"
}

test "values of different kinds are unequal, and can't be added" {
  expect Operator.equal.apply(:number(0), :nil) == :truth(false)
  expect Operator.add.apply(:nil, Value.of_text("a")) fails Fault {
    reason: "+ needs numbers, not nil and \"a\"",
  }

  expect Operator.join.apply(Value.of_text("a"), :nil) fails Fault {
    reason: "++ needs texts or numbers, not nil",
  }
}

test "any calculation gives an answer or a fault" (operator: Operator, left: Value, right: Value) {
  answer = operator.apply(left, right) catch _ { return }
  expect answer != :nil
}
