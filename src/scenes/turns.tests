// How a protected turn is earned, which commits it holds back, and which it lets through.
import server/scenarios { CommandResult, run_command }
import ../main { bump, put, with_tool }

test "three losses earn a turn, if no option says otherwise" with scenarios {
  script = bump + """
    begin slow bump("n")
    step slow
    begin a bump("n") commit a commit slow
    step slow
    begin b bump("n") commit b commit slow
    step slow
    begin c bump("n") commit c commit slow
    step slow 9
    commit slow
    """
  with_tool(() => {
    expect run_command("run db - --quiet", input: script) == CommandResult {
      stdout: """
        a commits as #1
        slow retries: "n" was changed by a in #1 (loss 1)
        b commits as #2
        slow retries: "n" was changed by b in #2 (loss 2)
        c commits as #3
        slow retries: "n" was changed by c in #3 (loss 3, which earns a protected turn)
        slow starts its protected turn
        slow commits as #4
        slow has already ended
        done: 4 commits, 0 aborts, 3 retries, 1 protected turn

        """,
    }
  })
}

test "turns go in the order that they were earned, and an abort ends one" with scenarios {
  script = bump + """
    proc take(key) \{ if read(key) != nil \{ abort(key ++ " is taken") } write(key, 0) }
    begin first bump("n") begin second take("n")
    step first step second
    begin w bump("n") commit w
    commit second commit first
    step first
    finish
    begin last bump("n")
    """
  with_tool(() => {
    expect run_command("run db - --turn-after 1 -q", input: script) == CommandResult {
      stdout: """
        w commits as #1
        second retries: "n" was changed by w in #1 (loss 1, which earns a protected turn)
        second starts its protected turn
        first retries: "n" was changed by w in #1 (loss 1, which earns a protected turn)
        first is still waiting
        second aborts: n is taken
        first starts its protected turn
        first commits as #2
        last commits as #3
        done: 3 commits, 1 abort, 2 retries, 2 protected turns

        """,
    }
  })
}

test "a protected turn keeps new records out of a scan" with scenarios {
  script = put + """
    proc drain() \{
      found = 0
      for key, value in scan("job/") \{
        found = found + 1
        delete(key)
      }
      if found == 0 \{ abort("no jobs") }
    }
    begin d drain()  step d
    begin a put("job/1", "wash")  commit a  commit d  step d
    begin b put("job/2", "dry")  commit b  commit d
    begin e drain()
    """
  with_tool(() => {
    expect run_command("run db - --turn-after 1", input: script) == CommandResult {
      stdout: """
        d begins drain()
        d scans "job/": 0 records
        a begins put("job/1", "wash")
        a writes "job/1" = "wash"
        a commits as #1
        d retries: "job/1" was changed by a in #1 (loss 1, which earns a protected turn)
        d starts its protected turn
        d scans "job/": 1 record
        b begins put("job/2", "dry")
        b writes "job/2" = "dry"
        b is held back by the protected turn of d
        d deletes "job/1"
        d commits as #2
        b commits as #3
        e begins drain()
        e scans "job/": 1 record
        e deletes "job/2"
        e commits as #4
        done: 4 commits, 0 aborts, 1 retry, 1 protected turn

        """,
    }
  })
}

test "unrelated commits go through during a turn, and overtake a held one" with scenarios {
  script = bump + put + """
    begin t bump("a")  step t
    begin first put("a", 10)  commit first  commit t  step t
    begin other bump("b")  commit other
    begin rival put("a", 20)  commit rival
    begin late put("c", 1)  commit late  commit t
    """
  with_tool(() => {
    expect run_command("run db - --turn-after 1", input: script) == CommandResult {
      stdout: """
        t begins bump("a")
        t reads "a" = nil
        first begins put("a", 10)
        first writes "a" = 10
        first commits as #1
        t writes "a" = 1
        t retries: "a" was changed by first in #1 (loss 1, which earns a protected turn)
        t starts its protected turn
        t reads "a" = 10
        other begins bump("b")
        other reads "b" = nil
        other writes "b" = 1
        other commits as #2
        rival begins put("a", 20)
        rival writes "a" = 20
        rival is held back by the protected turn of t
        late begins put("c", 1)
        late writes "c" = 1
        late commits as #3
        t writes "a" = 11
        t commits as #4
        rival commits as #5
        done: 5 commits, 0 aborts, 1 retry, 1 protected turn

        """,
    }
  })
}

test "a turn protects only what has been read on it so far" with scenarios {
  script = put + """
    proc follow() \{
      write("own", 1)
      write("out", read(read("next")) + read("own"))
    }
    proc open() \{ write("next", "a") write("a", 1) write("b", 2) }
    begin o open()  commit o
    begin t follow()  step t 3
    begin move put("next", "b")  commit move  commit t  step t 2
    begin past put("a", 5)  commit past
    begin ahead put("b", 7)  commit ahead  step t 2
    begin blind put("own", 9)  commit blind
    begin behind put("b", nil)  commit behind  commit t
    """
  with_tool(() => {
    expect run_command("run db - --turn-after 1 --quiet", input: script) == CommandResult {
      stdout: """
        o commits as #1
        move commits as #2
        t retries: "next" was changed by move in #2 (loss 1, which earns a protected turn)
        t starts its protected turn
        past commits as #3
        ahead commits as #4
        blind commits as #5
        behind is held back by the protected turn of t
        t commits as #6
        behind commits as #7
        done: 7 commits, 0 aborts, 1 retry, 1 protected turn

        """,
    }

    expect run_command("dump db") == CommandResult {
      stdout: """
        "a" = 5
        "next" = "b"
        "out" = 8
        "own" = 1

        """,
    }
  })
}

test "one record holds a whole commit, which holds nobody else back" with scenarios {
  script = bump + put + """
    proc copy(from, to) \{ write(to, read(from)) }
    proc both() \{ write("b", read("b") ?? 0 + 1) write("a", 0) }
    proc quit() \{ write("a", 0) abort("no") }
    begin t bump("a")  step t
    begin first put("a", 10)  commit first  commit t  step t
    begin reader copy("a", "c")  commit reader
    begin wide both()  commit wide
    begin quitter quit()  commit quitter
    begin passer put("b", 5)  commit passer  step wide  commit t
    """
  with_tool(() => {
    expect run_command("run db - --turn-after 1 --quiet", input: script) == CommandResult {
      stdout: """
        first commits as #1
        t retries: "a" was changed by first in #1 (loss 1, which earns a protected turn)
        t starts its protected turn
        reader commits as #2
        wide is held back by the protected turn of t
        quitter aborts: no
        passer commits as #3
        wide is still waiting
        t commits as #4
        wide retries: "b" was changed by passer in #3 (loss 1, which earns a protected turn)
        wide starts its protected turn
        wide commits as #5
        done: 5 commits, 1 abort, 2 retries, 2 protected turns

        """,
    }
  })
}

test "a commit that's let through may lose, and wait for its own turn" with scenarios {
  script = bump + put + """
    begin t bump("a")  step t
    begin first put("a", 10)  commit first  commit t  step t
    begin u bump("b")  step u
    begin quick put("b", 5)  commit quick  commit u  step u
    begin again put("b", 6)  commit again
    begin rival put("a", 20)  commit rival  commit t
    """
  with_tool(() => {
    expect run_command("run db - --turn-after 1 --quiet", input: script) == CommandResult {
      stdout: """
        first commits as #1
        t retries: "a" was changed by first in #1 (loss 1, which earns a protected turn)
        t starts its protected turn
        quick commits as #2
        u retries: "b" was changed by quick in #2 (loss 1, which earns a protected turn)
        u is still waiting
        again commits as #3
        rival is held back by the protected turn of t
        t commits as #4
        rival commits as #5
        u starts its protected turn
        u commits as #6
        done: 6 commits, 0 aborts, 2 retries, 2 protected turns

        """,
    }
  })
}

test "a note goes through during an audit, but closing an account waits" with scenarios {
  script = put + """
    proc audit() \{
      total = 0
      for key, value in scan("acct/") \{ total = total + value }
      write("total", total)
    }
    begin ann put("acct/ann", 100)  commit ann
    begin bob put("acct/bob", 20)  commit bob
    begin t audit()  step t
    begin pay put("acct/bob", 50)  commit pay  commit t  step t
    begin note put("note/1", "hello")  commit note
    begin close put("acct/ann", nil)  commit close  commit t
    """
  with_tool(() => {
    expect run_command("run db - --turn-after 1", input: script) == CommandResult {
      stdout: """
        ann begins put("acct/ann", 100)
        ann writes "acct/ann" = 100
        ann commits as #1
        bob begins put("acct/bob", 20)
        bob writes "acct/bob" = 20
        bob commits as #2
        t begins audit()
        t scans "acct/": 2 records
        pay begins put("acct/bob", 50)
        pay writes "acct/bob" = 50
        pay commits as #3
        t writes "total" = 120
        t retries: "acct/bob" was changed by pay in #3 (loss 1, which earns a protected turn)
        t starts its protected turn
        t scans "acct/": 2 records
        note begins put("note/1", "hello")
        note writes "note/1" = "hello"
        note commits as #4
        close begins put("acct/ann", nil)
        close deletes "acct/ann"
        close is held back by the protected turn of t
        t writes "total" = 150
        t commits as #5
        close commits as #6
        done: 6 commits, 0 aborts, 1 retry, 1 protected turn

        """,
    }
  })
}
