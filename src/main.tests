// These tests run the real main on a simulated machine.
import sim
import server/scenarios {
  CommandResult, HostProcess, check_all_or_nothing, check_concurrent, kill, main_host, power_loss,
  read_file_bytes, remove_file, run_command, start_command, write_file,
}
import ./framing

pub const bump = "proc bump(key) \{ write(key, read(key) ?? 0 + 1) }\n"
pub const put = "proc put(key, value) \{ write(key, value) }\n"

// Lines 2 to 21 each double x, which takes one byte to 1,048,576.
pub fn grow() -> Text {
  "proc grow(x, tail) \{\n{"x = x ++ x\n".repeat(20)}write(\"big\", x ++ tail)\n}\n"
}

// Runs a scene on a machine that has the program, and the scripts `once` and `race`.
pub fn with_tool(scene: fn()) {
  once = bump + `begin t bump("n")`
  race = bump + `begin a bump("n")  begin b bump("n")`
  scenarios.run(main, autostart: false, files: [("once", once), ("race", race)], scene)
}

pub fn refusal(exit_code: Int, message: Str) -> CommandResult {
  CommandResult { exit_code, stderr: "occ: {message}\n" }
}

pub fn log_bytes() -> List<u8> {
  read_file_bytes("db/commits.log") else panic("a run made a log")
}

// No command in these tests makes this many file operations.
const operation_limit = 90

// Repeats the test for each file operation of the command, pausing it just before that one to call
// `meanwhile`. In the last repeats the command has too few operations, so it ends unpaused, and
// there's no result from `meanwhile`.
pub fn pause_anywhere<T>(command: Str, meanwhile: concurrent fn() -> T) -> (CommandResult, T?) {
  operation = each(1..=operation_limit)
  (paused, during) =
    sim.pause_at_file_operation(operation, 1m, () => run_command(command), _ => meanwhile())

  if operation == operation_limit { expect during is none }  // So no operation was left out.
  (paused, during)
}

test "a run goes on from the commits of the run before" with scenarios {
  with_tool(() => {
    expect run_command("run db race -q --turn-after 1").stdout == """
      a commits as #1
      b retries: "n" was changed by a in #1 (loss 1, which earns a protected turn)
      b starts its protected turn
      b commits as #2
      done: 2 commits, 0 aborts, 1 retry, 1 protected turn

      """
    expect run_command("run db -", input: bump + `begin t bump("n")`) == CommandResult {
      stdout: """
        t begins bump("n")
        t reads "n" = 2
        t writes "n" = 3
        t commits as #3
        done: 1 commit, 0 aborts, 0 retries, 0 protected turns

        """,
    }
  })
}

test "a bad script or option changes nothing" with scenarios {
  with_tool(() => {
    expect run_command("run db -", input: bump + "begin t bump(\"n\") commit t\nstep u")
      == refusal(1, "line 3, column 6: u hasn't begun")
    expect run_command("run db -", input: concat(["\n# é", [0xff]]))
      == refusal(1, "line 2, column 4: this isn't UTF-8")
    expect run_command("run db absent")
      == refusal(2, `can't read the script: "absent": no such file or folder`)
    expect run_command("run db once --turn-after 0").exit_code == 2
    expect read_file_bytes("db/commits.log") is none
  })
}

test "a reader that goes away ends the run with 4" with scenarios {
  with_tool(() => {
    process = start_command("run db once")
    process.close_output()
    expect process.wait_for_exit(1m) == 4
  })
}

test "dump prints the records by key, and log prints the winners in order" with scenarios {
  script = """
    proc set(key, value) \{ write(key, value)  write("last", key) }
    proc look() \{ x = read("a") }
    proc refuse() \{ write("a", 0)  abort("no") }
    begin t1 set("z", "é")  begin t2 set("a", -1)  begin t3 set("gone", true)
    commit t2  commit t1  commit t3
    begin t4 refuse()  begin t5 look()  begin t6 set("gone", nil)
    """
  with_tool(() => {
    expect run_command("dump db")
      == refusal(3, `can't use the store: "db/commits.log": no such file or folder`)
    _ = run_command("run db -", input: script)
    expect run_command("dump db").stdout == """
      "a" = -1
      "last" = "gone"
      "z" = "é"

      """
    expect run_command("log db").stdout == """
      #1 t2 set("a", -1): "a" = -1, "last" = "a"
      #2 t1 set("z", "é"): "z" = "é", "last" = "z"
      #3 t3 set("gone", true): "gone" = true, "last" = "gone"
      #4 t5 look(): no writes
      #5 t6 set("gone", nil): "gone" = nil, "last" = "gone"

      """
  })
}

table Concurrent | arguments: Str {
  run_once       | "run db once"
  run_race       | "run db race"
  dump           | "dump db"
  log            | "log db"
}

test "two commands at once act as if one ran after the other" with scenarios {
  set_time_limit(120s)
  first = each(Concurrent.all)
  second = each(Concurrent.all)
  with_tool(() => {
    _ = run_command("run db once")
    check_concurrent(first.arguments, second.arguments, reads: ["log db"])
  })
}

// Starts `second` while `first` is paused. Returns what they printed, and whether `second` waited,
// or none if `first` has ended unpaused.
fn overlap(first: Str, second: Str) -> (Text, Text, Bool)? {
  (paused, during) = pause_anywhere(first, () => {
    process = start_command(second)
    (process, process.wait_for_exit(10s) is none)
  })

  (process, has_waited) = try during
  expect paused.exit_code == 0 and process.wait_for_exit(1m) == 0
  (paused.stdout, process.stdout(), has_waited)
}

test "a listing waits for a run that has the store" with scenarios {
  listing = each("log db", "dump db")
  with_tool(() => {
    _ = run_command("run db once")
    before = run_command(listing).stdout
    (_, shown, has_waited) = overlap("run db race", listing) else return
    expect shown == if has_waited { run_command(listing).stdout } else { before }
  })
}

test "a run waits for a listing that has the store" with scenarios {
  listing = each("log db", "dump db")
  with_tool(() => {
    _ = run_command("run db once")
    before = run_command(listing).stdout
    (shown, _, has_waited) = overlap(listing, "run db race") else return
    expect shown == if has_waited { before } else { run_command(listing).stdout }
  })
}

test "a run doesn't wait for a listing that starts after it" with scenarios {
  with_tool(() => {
    _ = run_command("run db once")
    (_, started) = pause_anywhere("log db", () => {
      _ = start_command("run db once").wait_for_exit(1s)
      late = start_command("dump db")
      _ = late.wait_for_exit(1s)
      late
    })

    late = started else return
    expect late.wait_for_exit(1m) == 0 and late.stdout() == "\"n\" = 2\n"
  })
}

// A command, and how long it is until the next one starts.
data Arrival { command: Concurrent, gap: Gap }
type Arrivals = List<Arrival> where it.size <= 6

table Gap     | length: Duration {
  brief       | 10ms
  long        | 1500ms
  past_notice | 11s
}

fn Concurrent.is_listing(self) -> Bool { self is :dump | :log }

// Starts each command while `holder` is stalled with the store. Only a run, or a command that has
// a run ahead of it, may have to wait.
fn start_behind(holder: Concurrent, arrivals: [Arrival]) -> List<HostProcess> {
  var processes = List<HostProcess>(), has_run = not holder.is_listing()
  for arrival in arrivals {
    process = start_command(arrival.command.arguments)
    has_run = has_run or not arrival.command.is_listing()
    expect (process.wait_for_exit(arrival.gap.length) is none) == has_run
    processes.push(process)
  }

  processes
}

// Every command has to print what it would if they ran one at a time, in the order that they
// started. So none has waited for a later one, and a listing has each commit from before it.
fn check_order(holder: Concurrent, arrivals: [Arrival]) {
  with_tool(() => {
    for store in ["db", "serial"] { _ = run_command("run {store} once") }
    (held, started) = sim.pause_at_file_operation(
      operation_with_store,
      2m,
      () => run_command(holder.arguments),
      _ => start_behind(holder, arrivals),
    )

    expect held == run_command(holder.arguments.replace("db", "serial"))
    for i, process in started else panic("the holder has ended before it could stall") {
      expect process.wait_for_exit(1m) == 0
      expect process.stdout()
        == run_command(arrivals[i].command.arguments.replace("db", "serial")).stdout
    }
  })
}

// By this file operation, any command has the store, and has yet to let go of it.
const operation_with_store = 16

test "commands get the store in the order that they start" (holder: Concurrent, arrivals: Arrivals)
    with scenarios {
  check_order(holder, arrivals)
}

test "a long line keeps its order" with scenarios {
  arrivals =
    List.filled_by(40, i => Arrival { command: Concurrent.all[i * i % 7 % 4], gap: :brief })
  check_order(:log, arrivals)
}

test "a long wait is reported once, and a command that's killed leaves the line" with scenarios {
  with_tool(() => {
    _ = run_command("run db once")
    _ = sim.pause_at_file_operation(
      operation_with_store,
      1m,
      () => run_command("log db"),
      _ => {
        run = start_command("run db once")
        expect run.wait_for_exit(1s) is none
        dump = start_command("dump db")
        expect dump.wait_for_exit(30s) is none
        run.signal(:kill)
        expect dump.wait_for_exit(1s) == 0 and dump.stdout() == "\"n\" = 1\n"
        expect dump.stderr() == "occ: waiting for other commands to finish with the store\n"
      },
    )
  })
}

test "two commands take turns on a log that has to be copied" with scenarios {
  set_time_limit(120s)
  other = each(Concurrent.run_race, :dump)
  with_tool(() => {
    _ = run_command("run db once")
    log = log_bytes()
    write_file("db/commits.log", log[..log.size - framing.header_size])
    check_concurrent("run db once", other.arguments, reads: ["log db"])
  })
}

test "a listing doesn't hold a log that a run has replaced to that run's mark" with scenarios {
  with_tool(() => {
    _ = run_command("run db once")
    write_file("db/commits.log", concat([log_bytes(), "torn"]))
    check_concurrent("dump db", "run db once", reads: ["log db"])
  })
}

test "a listing doesn't take a store that's being created for one that lost its log"
    with scenarios {
  with_tool(() => {
    write_file("db/other", "")
    check_concurrent("dump db", "run db once", reads: ["log db"])
  })
}

test "two runs can create the same store at once" with scenarios {
  with_tool(() => check_concurrent("run db once", "run db race", reads: ["log db"]))
}

const bank_example: [u8] = embed "../examples/bank.occ"

test "the README's example" with scenarios {
  with_tool(() => {
    expect run_command("run bank - --turn-after 1 --quiet", input: bank_example).stdout == """
      opening commits as #1
      tip commits as #2
      rent retries: "ann" was changed by tip in #2 (loss 1, which earns a protected turn)
      rent starts its protected turn
      gift is held back by the protected turn of rent
      rent commits as #3
      gift retries: "ann" was changed by rent in #3 (loss 1, which earns a protected turn)
      gift starts its protected turn
      gift aborts: ann has only 35
      done: 3 commits, 1 abort, 2 retries, 2 protected turns

      """
    expect run_command("dump bank").stdout == "\"ann\" = 35\n\"bob\" = 70\n"
  })
}

const audit_example: [u8] = embed "../examples/audit.occ"

test "the README's example of a scan" with scenarios {
  with_tool(() => {
    expect run_command("run audit - --quiet", input: audit_example).stdout == """
      first commits as #1
      second commits as #2
      check retries: "acct/cy" was changed by second in #2 (loss 1)
      check commits as #3
      done: 3 commits, 0 aborts, 1 retry, 0 protected turns

      """
    expect run_command("dump audit").stdout.ends_with("\n\"total\" = 150\n")
  })
}
