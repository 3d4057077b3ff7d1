// How a script's bytes are read: its byte-order mark, its line ends and its UTF-8.
import server/scenarios { CommandResult, run_command, write_file }
import ../main { refusal, with_tool }

test "one byte-order mark is skipped, and columns count from after it" with scenarios {
  mark: List<u8> = [0xef, 0xbb, 0xbf]
  script = "proc bump() \{ write(\"n\", read(\"n\") ?? 0 + 1) }\nbegin a bump()\n"
  with_tool(() => {
    expect run_command("run db -", input: concat([mark, script])) == CommandResult {
      stdout: """
        a begins bump()
        a reads "n" = nil
        a writes "n" = 1
        a commits as #1
        done: 1 commit, 0 aborts, 0 retries, 0 protected turns

        """,
    }

    expect run_command("run db -", input: concat([mark, "step u"]))
      == refusal(1, "line 1, column 6: u hasn't begun")
    expect run_command("run db -", input: concat([mark, "# é", [0xff]]))
      == refusal(1, "line 1, column 4: this isn't UTF-8")
    expect run_command("run db -", input: concat([mark, mark, script]))
      == refusal(1, "line 1, column 1: expected proc, begin, step, commit or finish")
    expect run_command("run db -", input: concat([" ", mark, script]))
      == refusal(1, "line 1, column 2: expected proc, begin, step, commit or finish")
  })
}

test "a lone CR ends a comment and a line" with scenarios {
  with_tool(() => {
    write_file("pay.occ", "# pay\rproc p() \{ write(\"a\", 1) }\rbegin t p()\r")
    expect run_command("run db pay.occ") == CommandResult {
      stdout: """
        t begins p()
        t writes "a" = 1
        t commits as #1
        done: 1 commit, 0 aborts, 0 retries, 0 protected turns

        """,
    }

    mixed = "# one\r\nproc p(n) \{ # two\r  write(\"a\", # three\n\r    6 / n) }\r\n"
      + "begin t p(0) # six\rbegin u p(2) # seven\r"
    expect run_command("run other - --quiet", input: mixed) == CommandResult {
      stdout: """
        t aborts: line 5: division by zero
        u commits as #1
        done: 1 commit, 1 abort, 0 retries, 0 protected turns

        """,
    }

    expect run_command("run db -", input: "proc p() \{ write(\"a\", 1) }\r# a note\rbegin t q()\r")
      == refusal(1, "line 3, column 9: q hasn't been defined")
  })
}

table LineEnd | spelling: Str {
  lf          | "\n"
  cr          | "\r"
  cr_lf       | "\r\n"
}

// Lines that commit, abort with their number, or have a mistake. `{n}` stands for that number.
table Line     | spelling: Str {
  blank        | ""
  comment      | "# begin no p()"
  commits      | `proc p{n}() { write("k", {n}) }  begin t{n} p{n}()  # é`
  aborts       | `proc p{n}() { x = 1 / 0 }  begin t{n} p{n}()`
  unknown_name | "  step nobody"
  open_quote   | `proc p{n}() { x = "é`
  not_utf8     | "<bad>"
}

fn script_with(lines: [(Line, LineEnd)]) -> List<u8> {
  var script = List<u8>()
  for n, (line, end) in lines {
    // A blank between them keeps one line's CR and the next one's LF from being a single end.
    if line is :blank and end is :lf and script.ends_with("\r") { script.push(' ') }
    script.extend(line.spelling.replace(`{n}`, "{n}") + end.spelling)
  }

  script.replace("<bad>", [0xff])
}

test "any line ends give the same answer as LF" (lines: List<(Line, LineEnd)>) with scenarios {
  with_tool(() => {
    // Any mistake refuses a whole script, so it also tries the lines that have none.
    for chosen in [
      lines,
      lines.filter(((line, _)) => line is :blank | :comment | :commits | :aborts),
    ] {
      plain = chosen.map(((line, _)) => (line, LineEnd.lf))
      expect run_command("run db -", input: script_with(chosen))
        == run_command("run plain -", input: script_with(plain))
    }
  })
}
