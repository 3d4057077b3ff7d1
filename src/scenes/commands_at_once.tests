// Several commands on one store: that they're kept apart, and then that they go in order.
import sim
import server/scenarios { HostProcess, check_concurrent, run_command, start_command, write_file }
import ../framing
import ../main { log_bytes, pause_anywhere, with_tool }

table Concurrent | arguments: Str {
  run_once       | "run db once"
  run_race       | "run db race"
  dump           | "dump db"
  log            | "log db"
}

test "two commands at once act as if one ran after the other" with scenarios {
  set_time_limit(120s)
  first = each(Concurrent.all)
  second = each(Concurrent.all)
  with_tool(() => {
    _ = run_command("run db once")
    check_concurrent(first.arguments, second.arguments, reads: ["log db"])
  })
}

test "two commands take turns on a log that has to be copied" with scenarios {
  set_time_limit(120s)
  other = each(Concurrent.run_race, :dump)
  with_tool(() => {
    _ = run_command("run db once")
    log = log_bytes()
    write_file("db/commits.log", log[..log.size - framing.header_size])
    check_concurrent("run db once", other.arguments, reads: ["log db"])
  })
}

test "a listing doesn't hold a log that a run has replaced to that run's mark" with scenarios {
  with_tool(() => {
    _ = run_command("run db once")
    write_file("db/commits.log", concat([log_bytes(), "torn"]))
    check_concurrent("dump db", "run db once", reads: ["log db"])
  })
}

test "a listing doesn't take a store that's being created for one that lost its log"
    with scenarios {
  with_tool(() => {
    write_file("db/other", "")
    check_concurrent("dump db", "run db once", reads: ["log db"])
  })
}

test "two runs can create the same store at once" with scenarios {
  with_tool(() => check_concurrent("run db once", "run db race", reads: ["log db"]))
}

// Starts `second` while `first` is paused. Returns what they printed, and whether `second` waited,
// or none if `first` has ended unpaused.
fn overlap(first: Str, second: Str) -> (Text, Text, Bool)? {
  (paused, during) = pause_anywhere(first, () => {
    process = start_command(second)
    (process, process.wait_for_exit(10s) is none)
  })

  (process, has_waited) = try during
  expect paused.exit_code == 0 and process.wait_for_exit(1m) == 0
  (paused.stdout, process.stdout(), has_waited)
}

test "a listing waits for a run that has the store" with scenarios {
  listing = each("log db", "dump db")
  with_tool(() => {
    _ = run_command("run db once")
    before = run_command(listing).stdout
    (_, shown, has_waited) = overlap("run db race", listing) else return
    expect shown == if has_waited { run_command(listing).stdout } else { before }
  })
}

test "a run waits for a listing that has the store" with scenarios {
  listing = each("log db", "dump db")
  with_tool(() => {
    _ = run_command("run db once")
    before = run_command(listing).stdout
    (shown, _, has_waited) = overlap(listing, "run db race") else return
    expect shown == if has_waited { before } else { run_command(listing).stdout }
  })
}

test "a run doesn't wait for a listing that starts after it" with scenarios {
  with_tool(() => {
    _ = run_command("run db once")
    (_, started) = pause_anywhere("log db", () => {
      _ = start_command("run db once").wait_for_exit(1s)
      late = start_command("dump db")
      _ = late.wait_for_exit(1s)
      late
    })

    late = started else return
    expect late.wait_for_exit(1m) == 0 and late.stdout() == "\"n\" = 2\n"
  })
}

// By this file operation, any command has the store, and has yet to let go of it.
const operation_with_store = 16

// A command, and how long it is until the next one starts.
data Arrival { command: Concurrent, gap: Gap }
type Arrivals = List<Arrival> where it.size <= 6

table Gap     | length: Duration {
  brief       | 10ms
  long        | 1500ms
  past_notice | 11s
}

fn Concurrent.is_listing(self) -> Bool { self is :dump | :log }

// Starts each command while `holder` is stalled with the store. Only a run, or a command that has
// a run ahead of it, may have to wait.
fn start_behind(holder: Concurrent, arrivals: [Arrival]) -> List<HostProcess> {
  var processes = List<HostProcess>(), has_run = not holder.is_listing()
  for arrival in arrivals {
    process = start_command(arrival.command.arguments)
    has_run = has_run or not arrival.command.is_listing()
    expect (process.wait_for_exit(arrival.gap.length) is none) == has_run
    processes.push(process)
  }

  processes
}

// Every command has to print what it would if they ran one at a time, in the order that they
// started. So none has waited for a later one, and a listing has each commit from before it.
fn check_order(holder: Concurrent, arrivals: [Arrival]) {
  with_tool(() => {
    for store in ["db", "serial"] { _ = run_command("run {store} once") }
    (held, started) = sim.pause_at_file_operation(
      operation_with_store,
      2m,
      () => run_command(holder.arguments),
      _ => start_behind(holder, arrivals),
    )

    expect held == run_command(holder.arguments.replace("db", "serial"))
    for i, process in started else panic("the holder has ended before it could stall") {
      expect process.wait_for_exit(1m) == 0
      expect process.stdout()
        == run_command(arrivals[i].command.arguments.replace("db", "serial")).stdout
    }
  })
}

test "commands get the store in the order that they start" (holder: Concurrent, arrivals: Arrivals)
    with scenarios {
  check_order(holder, arrivals)
}

test "a long line keeps its order" with scenarios {
  arrivals =
    List.filled_by(40, i => Arrival { command: Concurrent.all[i * i % 7 % 4], gap: :brief })
  check_order(:log, arrivals)
}

test "a long wait is reported once, and a command that's killed leaves the line" with scenarios {
  with_tool(() => {
    _ = run_command("run db once")
    _ = sim.pause_at_file_operation(
      operation_with_store,
      1m,
      () => run_command("log db"),
      _ => {
        run = start_command("run db once")
        expect run.wait_for_exit(1s) is none
        dump = start_command("dump db")
        expect dump.wait_for_exit(30s) is none
        run.signal(:kill)
        expect dump.wait_for_exit(1s) == 0 and dump.stdout() == "\"n\" = 1\n"
        expect dump.stderr() == "occ: waiting for other commands to finish with the store\n"
      },
    )
  })
}
