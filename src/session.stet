// Runs a script on a store's files. Commits are synced in batches, and the output is held until the
// commits that it reports are durable.
import io
import ./commit_log { Commit, Recovered, Writer }
import ./engine { Engine, Event, LossLimit }
import ./output { Output }
import ./schedule
import ./scripts { Script }
import ./store { Store }
import ./transcript { Transcript }

// A batch is saved when its commits and output come to this many bytes.
const batch_size = 1 << 18

pub data Settings { turn_after: LossLimit, is_quiet: Bool }

pub fn run(folder: Path, script: Script, settings: Settings) {
  claim never uses Stdout except [save_and_print]

  var recovered = Recovered {}
  var log = commit_log.open(folder, commit => recovered.apply(commit))
  if log.discarded_bytes > 0 {
    Log.line("occ: removed {log.discarded_bytes} bytes of an unfinished write from the log")
  }

  var running = Engine.new(Store.new(recovered.values, recovered.last_commit), settings.turn_after)
  var lines = Transcript.new(script.names, settings.is_quiet), out = Output {}
  schedule.run(script.commands, edit running, report => {
    if report is :happened(Event { id, outcome: :committed(win) }) {
      log.add(Commit {
        number: win.number,
        transaction: script.names[id],
        procedure: win.call.procedure.name,
        arguments: win.call.arguments,
        writes: win.writes,
      })
    }

    lines.add(report, edit out.text)
    if log.unsaved.size + out.text.size >= batch_size { save_and_print(edit log, edit out) }
  })

  log.seal()
  out.text.add(lines.summary())
  save_and_print(edit log, edit out)
}

fn save_and_print(edit log: Writer, edit out: Output) {
  // Nothing is reported until the log has been saved.
  claim before io.write_stdout(_) { Writer.save returned _ }

  log.save()
  out.print()
}
