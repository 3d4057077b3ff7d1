// Runs a script on a store's files. Commits are synced in batches, and the output is held until the
// commits that it reports are durable.
import io
import ./commit_log { Commit, Recovered, Writer }
import ./engine { Engine, Event, LossLimit }
import ./schedule
import ./scripts { Script }
import ./store { Store }
import ./transcript { Transcript }

// A batch is saved when its commits and output come to this many bytes.
const batch_size = 1 << 18

pub data Settings { turn_after: LossLimit, is_quiet: Bool }

pub data OutputLost { cause: io.Error }

pub fn run(folder: Path, script: Script, settings: Settings) {
  var recovered = Recovered {}
  var log = commit_log.open(folder, commit => recovered.apply(commit))
  if log.discarded_bytes > 0 {
    Log.line("occ: removed {log.discarded_bytes} bytes of an unfinished write from the log")
  }

  var running = Engine.new(Store.new(recovered.values, recovered.last_commit), settings.turn_after)
  var lines = Transcript.new(script.names, settings.is_quiet), output = ""
  schedule.run(script.commands, edit running, report => {
    if report is :happened(Event { id, outcome: :committed(win) }) {
      log.add(Commit {
        number: win.number,
        transaction: script.names[id],
        procedure: win.call.procedure.name,
        arguments: win.call.arguments,
        writes: win.writes,
      })
    }

    lines.add(report, edit output)
    if log.unsaved.size + output.size >= batch_size { save_and_print(edit log, edit output) }
  })

  save_and_print(edit log, edit output)
  log.seal()
  print(lines.summary())
}

fn save_and_print(edit log: Writer, edit output: Text) {
  // Nothing is reported until the log has been saved.
  claim before io.write_stdout(_) { Writer.save returned _ }

  log.save()
  print(output)
  output.clear()
}

pub fn print(text: Str) {
  io.write_stdout(text) catch cause { fail OutputLost { cause } }
}
