// The command line: it reads the arguments and the script, and words each failure.
import cli
import io
import scan
import system
import ./engine { LossLimit }
import ./framing { Damaged }
import ./listings
import ./marks { DamagedMark }
import ./output { OutputLost }
import ./scripts
import ./session

// A durable record store, whose transactions run without locks and retry when they lose.
type Command =
  | run(store: cli.File, script: cli.FileOrDash, RunOptions)  // run a script on a store
  | dump(store: cli.File)                                     // print the records
  | log(store: cli.File)                                      // print the commits, in order

data RunOptions {
  turn_after: LossLimit = 3,  // give a transaction a protected turn after N losses
  is_quiet: Bool,             // leave out the begins, reads, scans and writes
}

Command is cli.Cli
RunOptions is cli.Cli { turn_after as "--turn-after N", is_quiet as "-q --quiet" }

data UnreadableScript { cause: io.Error }

// The whole script is checked before the store is opened, so a mistake in it changes nothing.
fn read_script(file: cli.FileOrDash) -> scripts.Script {
  source = io.reader_or_stdin(file.path()).read_all() catch cause {
    fail UnreadableScript { cause }
  }

  scripts.parse(source)
}

fn perform(command: Command) {
  match command {
    :run(store, script, options) => {
      settings = session.Settings { turn_after: options.turn_after, is_quiet: options.is_quiet }
      session.run(store.path(), read_script(script), settings)
    }
    :dump(store) => listings.print_records(store.path())
    :log(store) => listings.print_commits(store.path())
  }
}

fn report(exit_code: u8, message: Str) -> u8 {
  io.report(exit_code, "occ: {system.unquoted_line(message)}")
}

fn main() -> u8 {
  command = cli.read<Command>("occ") catch e { return cli.report(e) }
  perform(command) catch failure {
    return match failure {
      scan.ParseError(e) => report(1, "line {e.line}, column {e.column}: {e.message}")
      UnreadableScript(e) => report(2, "can't read the script: {e.cause}")
      io.Error(e) => report(3, "can't use the store: {e}")
      Damaged(e) => report(3, "the store's log is damaged at byte {e.offset}")
      DamagedMark(_) => report(3, "the store's {marks.file_name} is damaged")
      OutputLost(e) => report(4, "the output is incomplete: {e.cause}")
    }
  }

  0
}
