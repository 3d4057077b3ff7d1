import ./engine { LossLimit }
import ./helpers { play }

const procedures = """
  proc bump(key) \{ write(key, read(key) ?? 0 + 1) }
  proc drop(key) \{ if read(key) == nil \{ abort("no " ++ key) }  delete(key) }

  """

fn transcript_of(commands: Str, turn_after: LossLimit = 3, is_quiet: Bool = false) -> Text {
  play(procedures + commands, turn_after, is_quiet).output.trim_end()
}

test "what a script leaves open is finished in rounds, and a retry names its record" {
  expect transcript_of(`begin a bump("n")  begin b bump("n")`) == """
    a begins bump("n")
    b begins bump("n")
    a reads "n" = nil
    b reads "n" = nil
    a writes "n" = 1
    b writes "n" = 1
    a commits as #1
    b retries: "n" was changed by a in #1 (loss 1)
    b reads "n" = 1
    b writes "n" = 2
    b commits as #2
    done: 2 commits, 0 aborts, 1 retry, 0 protected turns
    """
}

test "deletes, aborts, and commands that come too late" {
  commands = `begin a bump("n") step a 9223372036854775807 begin b drop("n") finish `
    + `begin c drop("n") commit c step a 2 commit c`
  expect transcript_of(commands) == """
    a begins bump("n")
    a reads "n" = nil
    a writes "n" = 1
    a commits as #1
    b begins drop("n")
    b reads "n" = 1
    b deletes "n"
    b commits as #2
    c begins drop("n")
    c reads "n" = nil
    c aborts: no n
    a has already ended
    c has already ended
    done: 2 commits, 1 abort, 0 retries, 0 protected turns
    """
}

test "a protected turn, told quietly" {
  commands = `begin slow bump("n") step slow begin a bump("n") commit a commit slow `
    + `step slow begin b bump("n") commit b step b commit slow`
  expect transcript_of(commands, 1, is_quiet: true) == """
    a commits as #1
    slow retries: "n" was changed by a in #1 (loss 1, which earns a protected turn)
    slow starts its protected turn
    b is held back by the protected turn of slow
    b is still waiting
    slow commits as #2
    b retries: "n" was changed by slow in #2 (loss 1, which earns a protected turn)
    b starts its protected turn
    b commits as #3
    done: 3 commits, 0 aborts, 2 retries, 2 protected turns
    """
}

test "a scan is one step, and its count is written as in the summary" {
  writes = List.filled_by(1000, i => "write(\"k{i}\", 0)").join(" ")
  commands =
    "proc p() \{ {writes} " + `for k, v in scan("k") {} for k, v in scan("k0") {} } begin t p()`
  expect transcript_of(commands).lines()[1001..1004]
    == [`t scans "k": 1,000 records`, `t scans "k0": 1 record`, "t commits as #1"]
}

expect transcript_of("") == "done: 0 commits, 0 aborts, 0 retries, 0 protected turns"
