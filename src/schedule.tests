import ./engine { LossLimit, Outcome }
import ./helpers { reports_of }
import ./jobs { Job, Jobs, Key, crowd, script_of }
import ./store { Store }
import ./values { Value }

// What an onlooker knows of a transaction. `stale` has the records that others have committed to
// since this attempt read or scanned them. Each scan has its prefix, and what had been written by
// then.
data Watched {
  job: Job,
  read_keys: Set<Text> = Set(),
  scans: List<(Text, Set<Text>)> = [],
  written: Set<Text> = Set(),
  stale: Set<Text> = Set(),
  losses: Int = 0,
  has_ended: Bool = false,
}

fn Watched.has_read(self, key: Str) -> Bool {
  @read_keys.has(key)
    or @scans.any(((prefix, skipped)) => key.starts_with(prefix) and not skipped.has(key))
}

// A model of the spec, which shares no code with the engine.
data Model {
  turn_after: LossLimit,
  watched: List<Watched>,
  records: Map<Text, Int> = Map(),
  commits: Int = 0,
  holder: Id? = none,
}

// True if the transaction has written a key that another has read or scanned on its turn. No job
// aborts after it has written.
fn Model.must_wait(self, id: Id) -> Bool {
  holder = @holder else return false
  holder != id and @watched[id].written.any(key => @watched[holder].has_read(key))
}

fn Model.check(edit self, id: Id, outcome: Outcome) {
  seen = copy @watched[id]
  expect not seen.has_ended
  match outcome {
    :accessed(:got(key, _)) => if not seen.written.has(key) { @watched[id].read_keys.add(key) }
    :accessed(:put(key, _)) => @watched[id].written.add(key)
    :accessed(:scanned(prefix, _)) => @watched[id].scans.push((prefix, seen.written))
    :committed(win) => {
      expect seen.stale.is_empty() and seen.job.run_alone(edit @records) is not none
      expect not @must_wait(id)
      @commits += 1
      expect win.number == @commits and Set.of(win.writes.keys()) == seen.written
      for edit other in @watched {
        other.stale.add_all(other.read_keys.intersection(seen.written))
        for (prefix, skipped) in other.scans {
          other.stale.add_all(
            seen.written.difference(skipped).filter(key => key.starts_with(prefix))
          )
        }
      }
    }
    :aborted(_) => expect seen.stale.is_empty() and seen.job.run_alone(edit @records) is none
    :lost(loss) => {
      expect seen.stale.has(loss.key) and @holder != id and not @must_wait(id)
      expect loss.count == seen.losses + 1 and loss.count <= @turn_after
      @watched[id] = Watched { job: seen.job, losses: loss.count }
    }
    :held_back(holder) => expect @holder == holder and @must_wait(id)
    :began_turn => {
      expect @holder is none and seen.losses == @turn_after
      @holder = id
    }
  }

  if outcome is :committed(_) | :aborted(_) {
    @watched[id].has_ended = true
    if @holder == id { @holder = none }
  }
}

// Runs the jobs in an order that the seed chooses, and checks every event against the model.
fn check_run(jobs: [Job], seed: u64, turn_after: LossLimit) {
  script = scripts.parse(script_of(jobs, seed).bytes)
  var running = Engine.new(Store.new(Map(), 0, script.has_scans), turn_after)
  var model = Model { turn_after, watched: jobs.map(job => Watched { job }) }
  for report in reports_of(script.commands, edit running) {
    if report is :happened(event) { model.check(event.id, event.outcome) }
  }

  expect model.watched.all(seen => seen.has_ended)
  for key in Key.all {
    expected: Value = if model.records.get(key.name) is some(n) { :number(n) } else { :nil }
    expect running.store.get(key.name).value == expected
  }
}

test "any interleaving keeps the rules" (jobs: Jobs, seed: u64) {
  check_run(jobs, seed, each(1..=3))
}

test "a crowd on the same records keeps the rules" (seed: u64) {
  check_run(crowd(), seed, each(1..=3))
}
