// Runs a script on a store's files. Commits are synced in batches, and the output is held until the
// commits that it reports are durable.
import io
import ./commit_log { Commit, Recovered, Writer, stored_value }
import ./engine { Engine, Event, Id, LossLimit }
import ./output { Output, OutputLost }
import ./schedule { Listener, Report }
import ./scripts { Script }
import ./serial { Completed, run_in_order, value_in }
import ./store { Store }
import ./transcript { Transcript }

// A batch is saved when its commits and output come to this many bytes.
const batch_size = 1 << 18

pub data Settings { turn_after: LossLimit, is_quiet: Bool }

// Where a run's reports go. `found` is what the log had when the run began.
type Session {
  found: ProofOnly<Recovered>,
  log: Writer,
  lines: Transcript,
  out: Output = Output {},
}

pub fn run(folder: Path, script: Script, settings: Settings) {
  claim if succeeds { Session.close returned _ }
  claim never uses Stdout except [Session.print]
  claim never uses Session.print except [Session.save_and_print]
  claim never uses files except [commit_log.open, Writer.write_batch]

  var recovered = Recovered.new()
  log = commit_log.open(folder, commit => recovered.apply(commit))
  if log.discarded_bytes > 0 {
    Log.line("occ: removed {log.discarded_bytes} bytes of an unfinished write from the log")
  }

  opened = Store.new(recovered.values, recovered.last_commit, can_scan: script.has_scans)
  var running = Engine.new(opened, settings.turn_after)
  var session = Session {
    found: proof_only(recovered),
    log,
    lines: Transcript.new(script.names, settings.is_quiet),
  }

  schedule.run(script.commands, edit running, edit session)
  session.close(proof_only(running))
}

Session is Listener {
  spec fn is_up_to_date(self, engine: Engine) -> Bool { @has_followed(engine) }

  fn hear(edit self, report: Report, _before: ProofOnly<Engine>, after: ProofOnly<Engine>)
      fails io.Error | OutputLost {
    if report is :happened(Event { id, outcome: :committed(win) }) {
      @log.add(Commit {
        number: win.number,
        transaction: @lines.names[id],
        procedure: win.call.procedure.name,
        arguments: win.call.arguments,
        writes: win.writes,
      })
    }

    @lines.add(report, edit @out.text)
    if @log.unsaved.size + @out.text.size >= batch_size { @save_and_print(after) }
  }
}

// The log has each of the engine's commits, and the transcript has each commit and each ending.
spec fn Session.has_followed(self, engine: Engine) -> Bool {
  @log.is_sound()
    and records_commits(@log.commits(), @found, engine.store)
    and (every number: Size {
      @lines.winners.has(number) == (@found.last_commit < number <= engine.store.last_commit)
    })
    and every id: Id {
      @lines.ended.has(id) == (id < engine.standings.size and engine.places(id) == 0)
    }
}

// The added commits are those of the store, in order, and the whole log stores the store's records.
spec fn records_commits(added: [Commit], found: Recovered, store: Store) -> Bool {
  identical(store.initial, SpecMap.of(found.values))
    and store.last_commit == found.last_commit + added.size
    and lists_calls(added, found.last_commit, store.committed)
    and every key: Text {
      stored_value(found.commits + added, key) == store.get(key).value
    }
}

// The commits are of just these calls, and their numbers go on from `last_before`.
spec fn lists_calls(commits: [Commit], last_before: Int, calls: [Completed]) -> Bool {
  commits.size == calls.size and every i, commit in commits {
    commit.number == last_before + i + 1
      and commit.procedure == calls[i].call.procedure.name
      and commit.arguments == calls[i].call.arguments
  }
}

fn Session.close(edit self, engine: ProofOnly<Engine>) {
  // A run only says that it's done once each of its transactions has committed or aborted.
  proved require @has_followed(engine) and engine.has_ended_all()

  @log.seal()
  @out.text.add(@lines.summary())
  @save_and_print(engine)
}

fn Session.save_and_print(edit self, engine: ProofOnly<Engine>) {
  proved require @has_followed(engine)
  claim if succeeds { @has_followed(engine) }

  // Nothing is reported until the log has been saved.
  claim before io.write_stdout(_) { Writer.save returned _ }

  @log.save()
  @print(proof_only(engine.store.committed))
}

// SPEC.md's rule, and the promise that a line makes, hold whenever anything is printed.
fn Session.print(edit self, calls: ProofOnly<List<Completed>>) {
  // Each commit that has a line is in the file, which has been synced.
  proved require @log.has_saved(@log.commits())
  proved require every number, _ in @lines.winners {
    @found.last_commit < number <= @found.last_commit + @log.commits().size
  }

  // Running the logged calls one at a time, in commit order, gives exactly the stored records.
  proved require lists_calls(@log.commits(), @found.last_commit, calls)
  proved require run_in_order(calls, SpecMap.of(@found.values)) is some(serial)
    and every key: Text {
      value_in(serial, key) == stored_value(@found.commits + @log.commits(), key)
    }

  @out.print()
}
