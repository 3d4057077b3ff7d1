const sample = """
  proc move(from, to) \{  # Moves a record.
    if read(to) != nil and not false \{ abort("é" ++ -(1 + 2)) } else \{ write(to, read(from) ?? 0) }
    delete(from)
    for k, v in scan(from) \{ write(k, v + 1) }
  }
  begin a move("x", -1)
  begin b move(nil, true)
  step b
  step a 12
  commit b
  finish
  """

test "a script's transactions are numbered in the order that they begin" {
  script = parse(sample.bytes)
  expect script.names == ["a", "b"]
  expect script.commands[0] is :begin(call) and call.literal() == `move("x", -1)`
  expect script.commands[2..] == [:step(1, 1), :step(0, 12), :commit(1), :finish]
}

fn mistake_in(second_line: Str) -> Text {
  _ = parse("proc p(x) \{}  begin t p(1)\n{second_line}".bytes) catch e {
    return "{e.line}:{e.column}: {e.message}"
  }

  "no mistake"
}

test mistake_in {
  "# nothing"        => "no mistake"
  "proc p() \{}"     => "2:6: there's already a procedure p"
  "proc q(a, a) \{}" => "2:11: there's already a parameter a"
  "proc q() \{"      => "2:11: expected a statement or a closing brace"
  "begin t p(1)"     => "2:7: there's already a transaction t"
  "begin u q()"      => "2:9: q hasn't been defined"
  "begin u p(1, 2)"  => "2:9: p takes 1 argument, not 2"
  "begin u p(alice)" => "2:11: expected a number, a text in quotes, true, false or nil"
  "step u"           => "2:6: u hasn't begun"
  "step t 0"         => "2:8: the number of steps must be at least 1"
  "commit finish"    => "2:8: expected a transaction, but finish is a reserved word"
  "# note\rstep u"   => "3:6: u hasn't begun"
  "stept"            => "2:1: expected proc, begin, step, commit or finish"
}

test "a byte-order mark is skipped, and bytes that aren't UTF-8 are a mistake" {
  expect parse(concat([byte_order_mark, sample])).names == ["a", "b"]
  expect parse(concat([byte_order_mark, "# é", [0xff]])) fails scan.ParseError {
    line: 1,
    column: 4,
    message: "this isn't UTF-8",
    ..,
  }
}

test "only a script with a loop has scans" {
  expect parse(sample.bytes).has_scans and not parse("proc scan(for) \{ in = for }".bytes).has_scans
}

test "a script with any byte damaged is refused, or else its calls can run" {
  for at in 0..sample.size {
    for byte in " \"()\{}-+?=1x".bytes {
      var damaged = copy sample.bytes
      damaged[at] = byte
      script = parse(damaged) catch e {
        expect e.offset <= damaged.size
        continue
      }

      for command in script.commands {
        :begin(call) = command else continue
        var running = machine.start(call)
        while running.request is not :commit | :abort(_) {
          running = if running.request is :scan(prefix) {
            machine.resume_scan(running, [machine.Row { key: prefix, value: :number(1) }])
          } else {
            machine.resume(running, :nil)
          }
        }
      }
    }
  }
}
