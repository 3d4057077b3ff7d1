import ./helpers { call_of }
import ./machine { Row }

// Runs the statements with x = 7, where every record reads as nil, and lists their requests.
// A scan of "a" finds two records, and any other finds none.
fn requests(statements: Str) -> Text {
  call = call_of(statements, [("x", :number(7))]) catch e { return e.message }
  var running = machine.start(call), listed = ""
  loop {
    match running.request {
      :get(key) => listed.add("get {key}; ")
      :put(key, value) => listed.add("put {key} {value.literal()}; ")
      :scan(prefix) => {
        listed.add("scan {prefix}; ")
        found: List<Row> = [
          Row { key: "a1", value: :number(1) },
          Row { key: "a2", value: :number(2) },
        ]
        running = machine.resume_scan(running, if prefix == "a" { found } else { [] })
        continue
      }
      :commit => return listed + "commit"
      :abort(reason) => return listed + "abort {reason}"
    }

    running = machine.resume(running, :nil)
  }
}

fn value_of(expression: Str) -> Text {
  requests(`write("k", ` + expression + ")").trim_prefix("put k ").trim_suffix("; commit")
}

test value_of {
  "1 + 2 * 3"               => "7"
  "(1 + 2) * 3"             => "9"
  "x - 2 - 1"               => "4"
  "x -1"                    => "6"
  "-x * -2 % 4"             => "2"
  "-9223372036854775808"    => "-9223372036854775808"
  `"é#" ++ x + 1 ++ ""`     => `"é#8"`
  "nil ?? nil ?? 2 * 3"     => "6"
  "x ?? 0 + 1"              => "8"
  "x <= 7 and x >= 7"       => "true"
  "x < 7 or x > 7"          => "false"
  "true or false and false" => "true"
  "not x == 7 or x != 7"    => "false"
  "not not x == 7"          => "true"
  "false and 1 / 0 == 0"    => "false"
  "true and 1"              => "abort line 1: a condition must be true or false, not 1"
  "y"                       => "y hasn't been set"
  "9223372036854775808"     => "expected a whole number that fits in 64 bits"
  "1x"                      => "expected a whole number that fits in 64 bits"
  "\"a\tb\""                => "expected a closing quote, since a text can't hold control characters"
}

test requests {
  ""                                     => "commit"
  `write("a", read("b") ?? read("c"))`   => "get b; get c; put a nil; commit"
  `y = 1 ?? read("b")  delete("a" ++ y)` => "put a1 nil; commit"
  `abort("no " ++ x)  delete("a")`       => "abort no 7"
  `if x == 0 { y = 1 }  write("a", y)`   => "put a nil; commit"
  "# a comment\n y = 1\n y = x / 0"      => "abort line 3: division by zero"
  "y = y"                                => "y hasn't been set"
  "step = 1"                             => "expected a statement or a closing brace, but step is a reserved word"
}

fn looping(statements: Str) -> Text { requests(statements).trim_suffix("; commit") }

test looping {
  `for k, v in scan("a") { write(k, v) }`                        => "scan a; put a1 1; put a2 2"
  `for k, v in scan("a") { k = 0  v = 0 }  write("k", k)`        => "scan a; put k 0"
  `for k, x in scan("a") { }  write(k, x)`                       => "scan a; put a2 2"
  `for k, x in scan("b" ++ x) { }  write("k", k)  write("x", x)` => "scan b7; put k nil; put x 7"
  `for k, v in scan("a") { if v == 2 { abort(k) }  delete(k) }`  => "scan a; put a1 nil; abort a2"
  `for k, v in scan("a") { }  for k, v in scan(k) { }`           => "scan a; scan a2"
  `if false { for k, v in scan("a") { } }  write("k", k)`        => "put k nil"
  `for = "a"  for in, scan in scan(for) { }  write(in, scan)`    => "scan a; put a2 2"
  "for # a comment\n = 1  format = for  write(\"k\", format)"    => "put k 1"
  "\nfor k, v\nin scan(\nx) \{ }"                                => "abort line 2: a prefix must be a text, not 7"
  `for k, v in scan(k) { }`                                      => "k hasn't been set"
  `for k, k in scan("a") { }`                                    => "the key and the value need different variables"
  `for k, v of scan("a") { }`                                    => "expected in"
  `for k, v in read("a") { }`                                    => "expected scan"
  `for k, v in scan("a") { for l, w in scan("b") { } }`          => "a loop can't be inside another"
}

test "exactly one branch runs" {
  branches = `if x == 1 { delete("a") } else if x == 2 { delete("b") } else { delete("c") }`
  for (x, key) in [(1, "a"), (2, "b"), (3, "c")] {
    expect requests("x = {x} {branches} delete(\"z\")") == "put {key} nil; put z nil; commit"
  }
}

test "deep nesting is refused, and a long chain isn't" {
  too_deep = "this is nested over 100 levels deep"
  expect value_of(each("(", "-", "read(").repeat(5000)) == too_deep
  expect requests("if true \{".repeat(5000)) == too_deep
  expect value_of("1" + " + 1".repeat(4999)) == "5000"
}
