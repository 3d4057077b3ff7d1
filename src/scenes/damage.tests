// Stores that are torn, damaged or not yet protected, such as those of the first version.
import codec
import server/scenarios {
  CommandResult, main_host, read_file_bytes, remove_file, run_command, write_file,
}
import ../framing
import ../main { grow, log_bytes, refusal, with_tool }

// Each command has to refuse the store, and change no file.
fn expect_damaged(offset: Int) {
  before = main_host().edit_disk(disk => copy disk.files)
  for command in ["dump db", "run db once", "log db"] {
    expect run_command(command) == refusal(3, "the store's log is damaged at byte {offset}")
    expect main_host().edit_disk(disk => copy disk.files) == before
  }
}

test "a torn end is removed with a warning, and a damaged log is refused" with scenarios {
  with_tool(() => {
    _ = run_command("run db once")
    var log = log_bytes()
    write_file("db/commits.log", concat([log, "torn"]))
    expect run_command("run db once -q") == CommandResult {
      stdout: "t commits as #2\ndone: 1 commit, 0 aborts, 0 retries, 0 protected turns\n",
      stderr: "occ: removed 4 bytes of an unfinished write from the log\n",
    }

    log[30] ^= 1
    write_file("db/commits.log", log)
    for command in ["run db once", "dump db", "log db"] {
      expect run_command(command) == refusal(3, "the store's log is damaged at byte 10")
    }
  })
}

test "a log whose last 7 runs were zeroed is refused, and the first 8 can be saved" with scenarios {
  with_tool(() => {
    for _ in 0..8 { _ = run_command("run db once") }
    kept = log_bytes()
    for _ in 0..7 { _ = run_command("run db once") }
    write_file("db/commits.log", kept + List.filled(log_bytes().size - kept.size, u8(0)))
    expect_damaged(kept.size)

    write_file("rescued/commits.log", log_bytes()[..kept.size])
    expect run_command("dump rescued") == CommandResult { stdout: "\"n\" = 8\n" }
  })
}

test "log shows a long commit from before the damage" with scenarios {
  with_tool(() => {
    _ = run_command("run db - -q", input: grow() + `begin g grow("a", "")`)
    (kept, shown) = (log_bytes(), run_command("log db").stdout)
    _ = run_command("run db once")
    write_file("db/commits.log", kept)
    expect run_command("log db") == CommandResult {
      ..refusal(3, "the store's log is damaged at byte {kept.size}"),
      stdout: shown,
    }
  })
}

test "a run protects a lone log, which is then refused if it's cut or gone" with scenarios {
  with_tool(() => {
    write_file("db/commits.log", "occ log 1\nabc")
    expect run_command("run db once -q") == CommandResult {
      stdout: "t commits as #1\ndone: 1 commit, 0 aborts, 0 retries, 0 protected turns\n",
      stderr: "occ: removed 3 bytes of an unfinished write from the log\n",
    }

    write_file("db/commits.log", "occ log 1\n")
    expect_damaged(10)
    remove_file("db/commits.log")
    expect_damaged(0)
  })
}

test "a store whose mark is damaged is refused, and opens without it" with scenarios {
  with_tool(() => {
    _ = run_command("run db once")
    write_file("db/commits.mark", "")
    for command in ["run db once", "dump db", "log db"] {
      expect run_command(command) == refusal(3, "the store's commits.mark is damaged")
    }

    remove_file("db/commits.mark")
    expect run_command("dump db") == CommandResult { stdout: "\"n\" = 1\n" }
    expect read_file_bytes("db/commits.mark") is none
  })
}

test "a mark that's junk is refused, even beside a log with no commits" with scenarios {
  with_tool(() => {
    write_file("db/commits.log", "occ log 1\n")
    write_file("db/commits.mark", "junk")
    expect run_command("run db once") == refusal(3, "the store's commits.mark is damaged")
  })
}

// Two runs of the first version wrote this. Writer and reader could change together, and only the
// stores that people already have would show it.
const first_version_hex = """
  6f6363206c6f6720310a4e000000000000005a6cc577df87b1578531132a22766bcee129e762416ec1766b392b014161
  0162c1d8f3416ec1766b392b01437365748531132a22766bcee129e7624174c1d8f342c3a941620262c1d8f34174c1d8
  f342c3a9437365740000000000000000000000005ca9e21a4400000000000000dec3b3dfe7852c478531132a22766bce
  e129e762416ec04ff541630362c1d8f3416ec04ff5437365748531132a22766bcee129e7624166c1292d0141640462c1
  d8f34166c1292d0143736574000000000000000000000000252b91ed
  """

fn first_version_log() -> List<u8> {
  codec.from_hex(first_version_hex.replace("\n", "")) else panic("it's hex")
}

test "a log that the first version wrote can still be read" with scenarios {
  with_tool(() => {
    write_file("db/commits.log", first_version_log())
    expect run_command("log db").stdout == """
      #1 a set("n", -300): "n" = -300
      #2 b set("t", "é"): "t" = "é"
      #3 c set("n", nil): "n" = nil
      #4 d set("f", true): "f" = true

      """
    expect run_command("run db once -q").stdout.starts_with("t commits as #5\n")
    expect run_command("dump db").stdout == "\"f\" = true\n\"n\" = 1\n\"t\" = \"é\"\n"
  })
}

test "a run with no commits protects all those of an old store" with scenarios {
  with_tool(() => {
    log = first_version_log()
    write_file("db/commits.log", log)
    expect run_command("run db -", input: "").exit_code == 0
    write_file("db/commits.log", log[..log.size - framing.header_size - 1])
    expect_damaged(120)
  })
}
