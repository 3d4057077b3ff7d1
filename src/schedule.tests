import random
import ./engine { LossLimit, Outcome }
import ./store { Store }
import ./values { Value }

// A model of the spec, which shares no code with the engine. There are only three records, so that
// transactions often collide. The same procedures are here as a script and as plain code.
type Key = a | b | c
type Kind = add | move | guard | peek | mirror
data Job { kind: Kind, first: Key, second: Key }

const procedures = """
  proc add(x, y) \{ write(x, read(x) ?? 0 + read(y) ?? 0 + 1) }
  proc move(x, y) \{ v = read(x)  if v == nil \{ abort("missing") }  delete(x)  write(y, v) }
  proc guard(x, y) \{ if read(x) == nil \{ write(y, 100) } }
  proc peek(x, y) \{ if read(x) != read(y) \{ abort("unequal") } }
  proc mirror(x, y) \{ write(x, 7)  write(y, read(x) + read(y) ?? 0) }

  """

// Runs a job directly on the records. Returns false, and changes nothing, if it aborts.
fn Job.run_alone(self, edit records: Map<Text, Int>) -> Bool {
  (x, y) = (@first.name, @second.name)
  match @kind {
    :add => records[x] = (records.get(x) else 0) + (records.get(y) else 0) + 1
    :move => records[y] = records.swap_remove(x) else return false
    :guard => if not records.has(x) { records[y] = 100 }
    :peek => return records.get(x) == records.get(y)
    :mirror => {
      records[x] = 7
      records[y] = 7 + (records.get(y) else 0)
    }
  }

  true
}

// What an onlooker knows of a transaction. `stale` has the records that others have committed to
// since this attempt read them.
data Watched {
  job: Job,
  read_keys: Set<Text> = Set(),
  written: Set<Text> = Set(),
  stale: Set<Text> = Set(),
  losses: Int = 0,
  has_ended: Bool = false,
}

data Model {
  turn_after: LossLimit,
  watched: List<Watched>,
  records: Map<Text, Int> = Map(),
  commits: Int = 0,
  holder: Id? = none,
}

fn Model.check(edit self, id: Id, outcome: Outcome) {
  seen = copy @watched[id]
  expect not seen.has_ended
  match outcome {
    :accessed(:got(key, _)) => if not seen.written.has(key) { @watched[id].read_keys.add(key) }
    :accessed(:put(key, _)) => @watched[id].written.add(key)
    :committed(win) => {
      expect seen.stale.is_empty() and seen.job.run_alone(edit @records)
      expect @holder is none or @holder == id or seen.written.is_empty()
      @commits += 1
      expect win.number == @commits and Set.of(win.writes.keys()) == seen.written
      for edit other in @watched {
        other.stale.add_all(other.read_keys.intersection(seen.written))
      }
    }
    :aborted(_) => expect seen.stale.is_empty() and not seen.job.run_alone(edit @records)
    :lost(loss) => {
      expect seen.stale.has(loss.key) and @holder != id
      expect loss.count == seen.losses + 1 and loss.count <= @turn_after
      @watched[id] = Watched { job: seen.job, losses: loss.count }
    }
    :held_back(holder) => expect @holder == holder and holder != id and not seen.written.is_empty()
    :began_turn => {
      expect @holder is none and seen.losses == @turn_after
      @holder = id
    }
  }

  if outcome is :committed(_) | :aborted(_) {
    @watched[id].has_ended = true
    if @holder == id { @holder = none }
  }
}

// Runs the jobs in an order that the seed chooses, and checks every event against the model.
fn check_run(jobs: [Job], seed: u64, turn_after: LossLimit) {
  var rng = random.new(seed), text: Text = procedures
  for id, job in jobs {
    text.add("begin t{id} {job.kind.name}(\"{job.first.name}\", \"{job.second.name}\")\n")
    for _ in 0..rng.below(8) {
      verb = if rng.below(4) == 0 { "commit" } else { "step" }
      text.add("{verb} t{max(id - rng.below(6), 0)}\n")
    }
  }

  var running = Engine.new(Store.new(Map(), 0), turn_after)
  var model = Model { turn_after, watched: jobs.map(job => Watched { job }) }
  run(scripts.parse(text).commands, edit running, report => {
    if report is :happened(event) { model.check(event.id, event.outcome) }
  })

  expect model.watched.all(seen => seen.has_ended)
  for key in Key.all {
    expected: Value = if model.records.get(key.name) is some(n) { :number(n) } else { :nil }
    expect running.store.get(key.name).value == expected
  }
}

// The sums can double with each job, so there are few enough that they fit.
type Jobs = List<Job> where it.size <= 50

test "any interleaving keeps the rules" (jobs: Jobs, seed: u64) {
  check_run(jobs, seed, each(1..=3))
}

test "so does a crowd on the same records" (seed: u64) {
  jobs = List.filled_by(30, i => {
    Job { kind: Kind.all[i % 5], first: Key.all[i % 2], second: Key.all[i % 3] }
  })

  check_run(jobs, seed, each(1..=3))
}
