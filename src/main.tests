// These tests run the real main on a simulated machine. Here are those of the command line and of
// README.md's examples. The rest are in scenes/, by subject, and share this file's helpers.
import sim
import server/scenarios { CommandResult, read_file_bytes, run_command, start_command }

pub const bump = "proc bump(key) \{ write(key, read(key) ?? 0 + 1) }\n"
pub const put = "proc put(key, value) \{ write(key, value) }\n"

// Lines 2 to 21 each double x, which takes one byte to 1,048,576.
pub fn grow() -> Text {
  "proc grow(x, tail) \{\n{"x = x ++ x\n".repeat(20)}write(\"big\", x ++ tail)\n}\n"
}

// Runs a scene on a machine that has the program, and the scripts `once` and `race`.
pub fn with_tool(scene: fn()) {
  once = bump + `begin t bump("n")`
  race = bump + `begin a bump("n")  begin b bump("n")`
  scenarios.run(main, autostart: false, files: [("once", once), ("race", race)], scene)
}

pub fn refusal(exit_code: Int, message: Str) -> CommandResult {
  CommandResult { exit_code, stderr: "occ: {message}\n" }
}

pub fn log_bytes() -> List<u8> {
  read_file_bytes("db/commits.log") else panic("a run made a log")
}

// No command in these tests makes this many file operations.
const operation_limit = 90

// Repeats the test for each file operation of the command, pausing it just before that one to call
// `meanwhile`. In the last repeats the command has too few operations, so it ends unpaused, and
// there's no result from `meanwhile`.
pub fn pause_anywhere<T>(command: Str, meanwhile: concurrent fn() -> T) -> (CommandResult, T?) {
  operation = each(1..=operation_limit)
  (paused, during) =
    sim.pause_at_file_operation(operation, 1m, () => run_command(command), _ => meanwhile())

  if operation == operation_limit { expect during is none }  // So no operation was left out.
  (paused, during)
}

test "a run goes on from the commits of the run before" with scenarios {
  with_tool(() => {
    expect run_command("run db race -q --turn-after 1").stdout == """
      a commits as #1
      b retries: "n" was changed by a in #1 (loss 1, which earns a protected turn)
      b starts its protected turn
      b commits as #2
      done: 2 commits, 0 aborts, 1 retry, 1 protected turn

      """
    expect run_command("run db -", input: bump + `begin t bump("n")`) == CommandResult {
      stdout: """
        t begins bump("n")
        t reads "n" = 2
        t writes "n" = 3
        t commits as #3
        done: 1 commit, 0 aborts, 0 retries, 0 protected turns

        """,
    }
  })
}

test "a fault in a calculation aborts only its own transaction, and names its line" with scenarios {
  script = """
    proc divide(a, b) \{ write("q", a / b) write("r", a % b) }
    proc less(a, b) \{ write("less", a < b) }
    proc drop(a) \{ if a \{ delete("q") } }
    proc look() \{ x = true or read("never") y = 1 ?? read("never") z = read("r") }
    begin a divide(-7, 2) commit a
    begin b divide(-9223372036854775808, -1) commit b
    begin c less("a", "b") commit c
    begin d drop(nil) commit d
    begin e drop(true) commit e
    begin f look()
    """
  with_tool(() => {
    expect run_command("run db -", input: script) == CommandResult {
      stdout: """
        a begins divide(-7, 2)
        a writes "q" = -3
        a writes "r" = -1
        a commits as #1
        b begins divide(-9223372036854775808, -1)
        b aborts: line 1: the number is too large
        c begins less("a", "b")
        c aborts: line 2: < needs numbers, not "a" and "b"
        d begins drop(nil)
        d aborts: line 3: a condition must be true or false, not nil
        e begins drop(true)
        e deletes "q"
        e commits as #2
        f begins look()
        f reads "r" = -1
        f commits as #3
        done: 3 commits, 3 aborts, 0 retries, 0 protected turns

        """,
    }

    expect run_command("log db").stdout == """
      #1 a divide(-7, 2): "q" = -3, "r" = -1
      #2 e drop(true): "q" = nil
      #3 f look(): no writes

      """
  })
}

test "a bad script or option changes nothing" with scenarios {
  with_tool(() => {
    expect run_command("run db -", input: bump + "begin t bump(\"n\") commit t\nstep u")
      == refusal(1, "line 3, column 6: u hasn't begun")
    expect run_command("run db -", input: concat(["\n# é", [0xff]]))
      == refusal(1, "line 2, column 4: this isn't UTF-8")
    expect run_command("run db absent")
      == refusal(2, `can't read the script: "absent": no such file or folder`)
    expect run_command("run db once --turn-after 0")
      is CommandResult { exit_code: 2, stdout: "", .. }
    expect read_file_bytes("db/commits.log") is none
  })
}

test "a reader that goes away ends the run with 4" with scenarios {
  with_tool(() => {
    process = start_command("run db once")
    process.close_output()
    expect process.wait_for_exit(1m) == 4
  })
}

test "dump prints the records by key, and log prints the winners in order" with scenarios {
  script = """
    proc set(key, value) \{ write(key, value)  write("last", key) }
    proc look() \{ x = read("a") }
    proc refuse() \{ write("a", 0)  abort("no") }
    begin t1 set("z", "é")  begin t2 set("a", -1)  begin t3 set("gone", true)
    commit t2  commit t1  commit t3
    begin t4 refuse()  begin t5 look()  begin t6 set("gone", nil)
    """
  with_tool(() => {
    expect run_command("dump db")
      == refusal(3, `can't use the store: "db/commits.log": no such file or folder`)
    _ = run_command("run db -", input: script)
    expect run_command("dump db").stdout == """
      "a" = -1
      "last" = "gone"
      "z" = "é"

      """
    expect run_command("log db").stdout == """
      #1 t2 set("a", -1): "a" = -1, "last" = "a"
      #2 t1 set("z", "é"): "z" = "é", "last" = "z"
      #3 t3 set("gone", true): "gone" = true, "last" = "gone"
      #4 t5 look(): no writes
      #5 t6 set("gone", nil): "gone" = nil, "last" = "gone"

      """
  })
}

const counter_example: [u8] = embed "../examples/counter.occ"

test "the README's first example" with scenarios {
  with_tool(() => {
    expect run_command("run counter -", input: counter_example).stdout == """
      a begins bump("n")
      b begins bump("n")
      a reads "n" = nil
      b reads "n" = nil
      b writes "n" = 1
      b commits as #1
      a writes "n" = 1
      a retries: "n" was changed by b in #1 (loss 1)
      a reads "n" = 1
      a writes "n" = 2
      a commits as #2
      done: 2 commits, 0 aborts, 1 retry, 0 protected turns

      """
    expect run_command("dump counter").stdout == "\"n\" = 2\n"
  })
}

const bank_example: [u8] = embed "../examples/bank.occ"

test "the README's example of a protected turn and an abort" with scenarios {
  with_tool(() => {
    expect run_command("run bank - --turn-after 1 --quiet", input: bank_example).stdout == """
      opening commits as #1
      tip commits as #2
      rent retries: "ann" was changed by tip in #2 (loss 1, which earns a protected turn)
      rent starts its protected turn
      gift is held back by the protected turn of rent
      rent commits as #3
      gift retries: "ann" was changed by rent in #3 (loss 1, which earns a protected turn)
      gift starts its protected turn
      gift aborts: ann has only 35
      done: 3 commits, 1 abort, 2 retries, 2 protected turns

      """
    expect run_command("dump bank").stdout == "\"ann\" = 35\n\"bob\" = 70\n"
  })
}

const audit_example: [u8] = embed "../examples/audit.occ"

test "the README's example of a scan" with scenarios {
  with_tool(() => {
    expect run_command("run audit - --quiet", input: audit_example).stdout == """
      first commits as #1
      second commits as #2
      check retries: "acct/cy" was changed by second in #2 (loss 1)
      check commits as #3
      done: 3 commits, 0 aborts, 1 retry, 0 protected turns

      """
    expect run_command("dump audit").stdout.ends_with("\n\"total\" = 150\n")
  })
}
