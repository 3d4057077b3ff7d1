// Runs a script on a store's files. Commits are synced in batches, and the output is held until the
// commits that it reports are durable.
import io
import ./commit_log { Commit, Recovered, Writer }
import ./engine { Engine, Event, Id, LossLimit }
import ./output { Output, OutputLost }
import ./schedule { Listener, Report }
import ./scripts { Script }
import ./store { Store }
import ./transcript { Transcript }

// A batch is saved when its commits and output come to this many bytes.
const batch_size = 1 << 18

pub data Settings { turn_after: LossLimit, is_quiet: Bool }

// Where a run's reports go.
type Session { names: List<Text>, log: Writer, lines: Transcript, out: Output = Output {} }

pub fn run(folder: Path, script: Script, settings: Settings) {
  claim never uses Stdout except [Session.save_and_print]

  var recovered = Recovered {}
  log = commit_log.open(folder, commit => recovered.apply(commit))
  if log.discarded_bytes > 0 {
    Log.line("occ: removed {log.discarded_bytes} bytes of an unfinished write from the log")
  }

  var running = Engine.new(Store.new(recovered.values, recovered.last_commit), settings.turn_after)
  var session = Session {
    names: script.names,
    log,
    lines: Transcript.new(script.names, settings.is_quiet),
  }

  schedule.run(script.commands, edit running, edit session)
  session.close(proof_only(running))
}

Session is Listener {
  spec fn is_up_to_date(self, engine: Engine) -> Bool { @has_followed(engine) }

  fn hear(edit self, report: Report, _before: ProofOnly<Engine>, _after: ProofOnly<Engine>)
      fails io.Error | OutputLost {
    if report is :happened(Event { id, outcome: :committed(win) }) {
      @log.add(Commit {
        number: win.number,
        transaction: @names[id],
        procedure: win.call.procedure.name,
        arguments: win.call.arguments,
        writes: win.writes,
      })
    }

    @lines.add(report, edit @out.text)
    if @log.unsaved.size + @out.text.size >= batch_size { @save_and_print() }
  }
}

// The transcript has an ending for just those transactions that have begun and are no longer open.
spec fn Session.has_followed(self, engine: Engine) -> Bool {
  @log.is_sound() and every id: Id {
    @lines.ended.has(id) == (id < engine.standings.size and engine.places(id) == 0)
  }
}

fn Session.close(edit self, engine: ProofOnly<Engine>) {
  // A run only says that it's done once each of its transactions has committed or aborted.
  proved require every id: Id { @lines.ended.has(id) == (id < engine.standings.size) }
  proved require @log.is_sound()

  @log.seal()
  @out.text.add(@lines.summary())
  @save_and_print()
}

fn Session.save_and_print(edit self) {
  proved require @log.is_sound()

  // Nothing is reported until the log has been saved.
  claim before io.write_stdout(_) { Writer.save returned _ }

  @log.save()
  @out.print()
}
