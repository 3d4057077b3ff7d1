// Joining texts, and the limit on their length.
import server/scenarios { CommandResult, run_command }
import ../main { grow, put, with_tool }

test "a text that's too long aborts only its own transaction" with scenarios {
  script = grow() + """
    begin fits grow("a", "")  begin over grow("a", 7)  begin wide grow("é", "")
    commit over  commit wide  commit fits
    """
  with_tool(() => {
    expect run_command("run db - -q", input: script) == CommandResult {
      stdout: """
        over aborts: line 22: the text is too long
        wide aborts: line 21: the text is too long
        fits commits as #1
        done: 1 commit, 2 aborts, 0 retries, 0 protected turns

        """,
    }
  })
}

test "a text that's too long because of a stale read is a loss, not an abort" with scenarios {
  script = grow() + """
    proc mark() \{ write("big", read("big") ++ "!") }
    proc trim() \{ write("big", "a") }
    begin g grow("a", "")  commit g
    begin first mark()  commit first
    begin m mark()  step m
    begin t trim()  commit t
    """
  with_tool(() => {
    expect run_command("run db - -q", input: script) == CommandResult {
      stdout: """
        g commits as #1
        first aborts: line 24: the text is too long
        t commits as #2
        m retries: "big" was changed by t in #2 (loss 1)
        m commits as #3
        done: 3 commits, 1 abort, 1 retry, 0 protected turns

        """,
    }
  })
}

test "a longer literal can still be written, read and compared" with scenarios {
  long = "w".repeat(1_048_577)
  script = """
    proc keep(text) \{ write("long", text)  write("same", read("long") == text) }
    proc join() \{ x = read("long") ++ "" }
    begin k keep("{long}")  commit k  begin j join()
    """
  with_tool(() => {
    run = run_command("run db - -q", input: script)
    expect run.stdout.starts_with("k commits as #1\nj aborts: line 2: the text is too long\n")
    expect run_command("dump db").stdout == "\"long\" = \"{long}\"\n\"same\" = true\n"
  })
}

test "joining changes no other variable, no record and no rerun's argument" with scenarios {
  script = put + """
    proc open() \{ write("k/a", 1) write("k/b", 2) write("base", "x") }
    proc list(s) \{
      b = read("base")
      for k, v in scan("k/") \{
        before = s
        s = s ++ v
        b = b ++ v
        write("at/" ++ v, s)
      }
      s = s ++ "-" ++ s
      write("out", s ++ " " ++ before ++ " " ++ b ++ " " ++ read("base"))
    }
    begin o open()  commit o
    begin t list("s")  step t 4
    begin r put("k/c", 3)  commit r
    """
  with_tool(() => {
    expect run_command("run db - --quiet", input: script) == CommandResult {
      stdout: """
        o commits as #1
        r commits as #2
        t retries: "k/c" was changed by r in #2 (loss 1)
        t commits as #3
        done: 3 commits, 0 aborts, 1 retry, 0 protected turns

        """,
    }

    expect run_command("log db").stdout == """
      #1 o open(): "k/a" = 1, "k/b" = 2, "base" = "x"
      #2 r put("k/c", 3): "k/c" = 3
      #3 t list("s"): "at/1" = "s1", "at/2" = "s12", "at/3" = "s123", "out" = "s123-s123 s12 x123 x"

      """
  })
}
