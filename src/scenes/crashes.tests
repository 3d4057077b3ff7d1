// Runs that meet a kill, a power cut or a failing disk. src/faults.tests has longer histories.
import server/scenarios { check_all_or_nothing, kill, power_loss, run_command, write_file }
import ../main { bump, pause_anywhere, with_tool }

test "whatever fails, a commit is stored whole or not at all" with scenarios {
  with_tool(() => {
    _ = run_command("run db once")
    write_file("set", `proc set() { write("a", 1)  delete("n")  write("b", 2) }  begin t set()`)
    check_all_or_nothing("run db set", reads: ["dump db"], ignored_files: ["db/commits.log"])
  })
}

// Three batches. Each has a commit that spans several sectors, and an abort whose long reason fills
// the batch.
fn batches_script() -> Text {
  var script = bump
    + "proc wide(key) \{ write(key, \"{"w".repeat(5000)}\") }\n"
    + "proc fill() \{ x = \"x\" {"x = x ++ x ".repeat(18)} abort(x) }\n"
  for i in 0..3 {
    script.add("begin a{i} bump(\"n\")  begin b{i} bump(\"n\")  begin w{i} wide(\"w\")  finish\n")
    if i < 2 { script.add("begin f{i} fill()  finish\n") }
  }

  script
}

test "whatever fails, each reported commit is kept, and the store goes on" with scenarios {
  set_time_limit(120s)
  with_tool(() => {
    write_file("batches", batches_script())
    _ = run_command("run whole batches -q")
    whole = run_command("log whole").stdout
    expect whole.lines().size == 9

    interrupted = simulate(() => run_command("run db batches -q"))
    reported = interrupted.stdout.count(" commits as #")
    if each(false, true) { power_loss() }

    next = run_command(`run db -`, input: bump + `begin last bump("other")`)
    expect next.exit_code == 0
    power_loss()

    (kept, some(rest)) = run_command("log db").stdout.cut_last('#') else panic("the log is empty")
    expect whole.starts_with(kept) and kept.lines().size >= reported
    expect rest == "{kept.lines().size + 1} last bump(\"other\"): \"other\" = 1\n"
    if interrupted.exit_code == 0 { expect kept == whole }
  })
}

test "what log or dump has shown of a killed run survives a power cut" with scenarios {
  listing = each("log db", "dump db")
  with_tool(() => {
    _ = run_command("run db once")
    _ = pause_anywhere("run db race", () => kill())

    shown = run_command(listing)
    expect shown.exit_code == 0
    power_loss()
    expect run_command(listing) == shown
  })
}
