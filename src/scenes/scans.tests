// What a loop over a scan finds, and what it loses to.
import server/scenarios { CommandResult, run_command }
import ../main { bump, put, refusal, with_tool }

test "a loop goes in key order, through what was there at its scan" with scenarios {
  audit = """
    proc open() \{
      write("acct/9", 1) write("acct/é", 2) write("acct/10", 4) write("acct/", 8)
      write("acct", 16) write("Acct/x", 32) write("acct/old", 64) delete("acct/old")
    }
    proc audit(prefix) \{
      total = 0
      keys = ""
      for key, value in scan(prefix) \{
        total = total + value
        keys = keys ++ key ++ " "
      }
      write("report", keys ++ "hold " ++ total)
    }
    begin o open()  commit o
    begin a audit("acct/")  commit a
    begin b audit("none")
    """
  shift = """
    proc shift() \{
      write("acct/5", 50)
      delete("acct/é")
      for key, value in scan("acct/") \{
        if key == "acct/" \{ delete("acct/9") }
        write(key ++ "x", value)
      }
      for key, value in scan("none") \{ abort("never") }
      write("last", key ++ "=" ++ value)
      for key, value in scan("") \{ }
    }
    begin s shift()
    """
  with_tool(() => {
    expect run_command("run db -", input: audit) == CommandResult {
      stdout: """
        o begins open()
        o writes "acct/9" = 1
        o writes "acct/é" = 2
        o writes "acct/10" = 4
        o writes "acct/" = 8
        o writes "acct" = 16
        o writes "Acct/x" = 32
        o writes "acct/old" = 64
        o deletes "acct/old"
        o commits as #1
        a begins audit("acct/")
        a scans "acct/": 4 records
        a writes "report" = "acct/ acct/10 acct/9 acct/é hold 15"
        a commits as #2
        b begins audit("none")
        b scans "none": 0 records
        b writes "report" = "hold 0"
        b commits as #3
        done: 3 commits, 0 aborts, 0 retries, 0 protected turns

        """,
    }

    expect run_command("run db -", input: shift) == CommandResult {
      stdout: """
        s begins shift()
        s writes "acct/5" = 50
        s deletes "acct/é"
        s scans "acct/": 4 records
        s deletes "acct/9"
        s writes "acct/x" = 8
        s writes "acct/10x" = 4
        s writes "acct/5x" = 50
        s writes "acct/9x" = 1
        s scans "none": 0 records
        s writes "last" = "acct/9=1"
        s scans "": 11 records
        s commits as #4
        done: 1 commit, 0 aborts, 0 retries, 0 protected turns

        """,
    }
  })
}

test "two bookings can't both take an empty room" with scenarios {
  script = """
    proc book(room, who) \{
      taken = 0
      for key, value in scan(room ++ "/") \{ taken = taken + 1 }
      if taken >= 1 \{ abort(room ++ " is full") }
      write(room ++ "/" ++ who, true)
    }
    begin ann book("r1", "ann")
    begin bob book("r1", "bob")
    begin cy book("r10", "cy")
    """
  with_tool(() => {
    expect run_command("run db -", input: script) == CommandResult {
      stdout: """
        ann begins book("r1", "ann")
        bob begins book("r1", "bob")
        cy begins book("r10", "cy")
        ann scans "r1/": 0 records
        bob scans "r1/": 0 records
        cy scans "r10/": 0 records
        ann writes "r1/ann" = true
        bob writes "r1/bob" = true
        cy writes "r10/cy" = true
        ann commits as #1
        bob retries: "r1/ann" was changed by ann in #1 (loss 1)
        cy commits as #2
        bob scans "r1/": 1 record
        bob aborts: r1 is full
        done: 2 commits, 1 abort, 1 retry, 0 protected turns

        """,
    }
  })
}

test "a scan loses to a change that was undone, but not to one that it didn't read" with scenarios {
  script = put + """
    proc look() \{
      write("q/own", 0)
      for key, value in scan("q/") \{ }
      x = read("z")
    }
    begin t look()  step t
    begin early put("q/m", 1)  commit early  step t 2
    begin z put("z", 1)  commit z
    begin m put("q/m", 2)  commit m
    begin made put("q/b", 1)  commit made
    begin gone put("q/b", nil)  commit gone  commit t  step t 3
    begin blind put("q/own", 9)  commit blind
    begin near put("q", 1)  commit near  commit t
    """
  with_tool(() => {
    expect run_command("run db - --quiet", input: script) == CommandResult {
      stdout: """
        early commits as #1
        z commits as #2
        m commits as #3
        made commits as #4
        gone commits as #5
        t retries: "q/b" was changed by gone in #5 (loss 1)
        blind commits as #6
        near commits as #7
        t commits as #8
        done: 8 commits, 0 aborts, 1 retry, 0 protected turns

        """,
    }
  })
}

test "reads and overlapping scans agree with what was first seen" with scenarios {
  script = put + """
    proc change() \{ write("a/1", 10) write("a/x/2", 20) write("a/3", 30) }
    proc look() \{
      x = read("a/1")
      for key, value in scan("a/x/") \{ }
      x = read("a/x/2")
      total = 0
      for key, value in scan("a/") \{ total = total + value }
      write("total", total)
    }
    begin p put("a/1", 1)  commit p
    begin t look()  step t 2
    begin c change()  commit c  commit t
    """
  with_tool(() => {
    expect run_command("run db -", input: script) == CommandResult {
      stdout: """
        p begins put("a/1", 1)
        p writes "a/1" = 1
        p commits as #1
        t begins look()
        t reads "a/1" = 1
        t scans "a/x/": 0 records
        c begins change()
        c writes "a/1" = 10
        c writes "a/x/2" = 20
        c writes "a/3" = 30
        c commits as #2
        t reads "a/x/2" = nil
        t scans "a/": 2 records
        t writes "total" = 31
        t retries: "a/1" was changed by c in #2 (loss 1)
        t reads "a/1" = 10
        t scans "a/x/": 1 record
        t reads "a/x/2" = 20
        t scans "a/": 3 records
        t writes "total" = 60
        t commits as #3
        done: 3 commits, 0 aborts, 1 retry, 0 protected turns

        """,
    }
  })
}

test "a prefix has to be a text, and the loop's words are still names" with scenarios {
  script = """
    proc odd(scan) \{
      for = scan
      in = 0
      for key, value in scan(for) \{ in = in + 1 }
      write("n", in)
    }
    begin for odd(5)
    begin in odd(nil)
    begin scan odd("n")
    """
  with_tool(() => {
    expect run_command("run db - --quiet", input: script) == CommandResult {
      stdout: """
        for aborts: line 4: a prefix must be a text, not 5
        in aborts: line 4: a prefix must be a text, not nil
        scan commits as #1
        done: 1 commit, 2 aborts, 0 retries, 0 protected turns

        """,
    }
  })
}

test "a loop inside another is a mistake" with scenarios {
  script = """
    proc pairs() \{
      for a, x in scan("a/") \{
        if x > 0 \{ for b, y in scan("b/") \{ write(a ++ b, x + y) } }
      }
    }
    begin t pairs()
    """
  with_tool(() => {
    expect run_command("run db -", input: script)
      == refusal(1, "line 3, column 16: a loop can't be inside another")
  })
}

test "a scan finds the records of earlier runs, and one that only scans isn't held" with scenarios {
  script = bump + """
    proc count() \{ for key, value in scan("") \{ } }
    begin slow bump("n")  step slow  begin fast bump("n")  commit fast  commit slow
    begin c count()  commit c
    """
  with_tool(() => {
    _ = run_command("run db -", input: bump + `begin t bump("old")`)
    expect run_command("run db - --turn-after 1", input: script).stdout.contains("""
      slow starts its protected turn
      c begins count()
      c scans "": 2 records
      c commits as #3
      """)
  })
}
