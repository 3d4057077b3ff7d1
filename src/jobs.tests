// Random scripts, and what their calls do when they run alone. This shares no code with the engine.
// Most calls use only three records, so that transactions often collide. The same procedures are
// here as a script and as plain code.
import random

pub type Key = a | b | c
pub type Kind = add | move | guard | peek | mirror | spread | tally | drain | survey
pub data Job { kind: Kind, first: Key, second: Key }

// The sums can double with each job, so there are few enough that they fit.
pub type Jobs = List<Job> where it.size <= 50

// In the order that they were first made. A deletion is none.
pub type Writes = Map<Text, Int?>

const spread_width = 20

const procedures = """
  proc add(x, y) \{ write(x, read(x) ?? 0 + read(y) ?? 0 + 1) }
  proc move(x, y) \{ v = read(x)  if v == nil \{ abort("missing") }  delete(x)  write(y, v) }
  proc guard(x, y) \{ if read(x) == nil \{ write(y, 100) } }
  proc peek(x, y) \{ if read(x) != read(y) \{ abort("unequal") } }
  proc mirror(x, y) \{ write(x, 7)  write(y, read(x) + read(y) ?? 0) }
  proc tally(x, y) \{ n = 0  for k, v in scan(x) \{ n = (n * 3 + v % 1000) % 1000 }  write(y, n) }
  proc drain(x, y) \{
    write(y, 5)  delete(y ++ 1)
    for k, v in scan(x) \{ if v % 2 == 0 \{ delete(k) } }
  }
  proc survey(x, y) \{
    n = 0  first = read(x)
    for k, v in scan(y ++ 1) \{ }
    second = read(y ++ 10)
    for k, v in scan("") \{ n = n + 1 }
    if n % 3 == 0 \{ abort("threes") }
  }

  """

pub fn Job.literal(self) -> Text { "{@kind.name}(\"{@first.name}\", \"{@second.name}\")" }

// Runs a job directly on the records. Returns none, and changes nothing, if it aborts.
pub fn Job.run_alone(self, edit records: Map<Text, Int>) -> Writes? {
  (x, y) = (@first.name, @second.name)
  var writes: Writes = Map()
  match @kind {
    :add => writes[x] = (records.get(x) else 0) + (records.get(y) else 0) + 1
    :move => {
      moved = try records.get(x)
      writes[x] = none
      writes[y] = moved
    }
    :guard => if not records.has(x) { writes[y] = 100 }
    :peek => if records.get(x) != records.get(y) { return none }
    :mirror => {
      writes[x] = 7
      writes[y] = 7 + (if x == y { 7 } else { records.get(y) else 0 })
    }
    :spread => {
      for i in 0..spread_width { writes["{y}{i}"] = records.get(x) }
      writes[y] = records.get(x)
    }
    :tally => {
      var n = 0
      for key in records.keys().sorted() {
        if key.starts_with(x) { n = (n * 3 + records[key] % 1000) % 1000 }
      }

      writes[y] = n
    }
    :drain => {
      writes[y] = 5
      writes["{y}1"] = none
      for key in records.keys().sorted() {
        if key.starts_with(x) and not writes.has(key) and records[key] % 2 == 0 {
          writes[key] = none
        }
      }
    }
    :survey => if records.size % 3 == 0 { return none }
  }

  for key, value in writes {
    if value is some(number) { records[key] = number } else { records.swap_remove(key) }
  }

  writes
}

// Returns a script that interleaves the jobs as the seed chooses. They're named t0, t1 and so on.
pub fn script_of(jobs: [Job], seed: u64) -> Text {
  copies = List.filled_by(spread_width, i => "write(y ++ {i}, read(x))").join("  ")
  var rng = random.new(seed)
  var text = procedures + "proc spread(x, y) \{ {copies}  write(y, read(x)) }\n"
  for id, job in jobs {
    text.add("begin t{id} {job.literal()}\n")
    for _ in 0..rng.below(8) {
      verb = if rng.below(4) == 0 { "commit" } else { "step" }
      text.add("{verb} t{max(id - rng.below(6), 0)}\n")
    }
  }

  text
}

// Returns jobs of every kind, which are sure to collide.
pub fn crowd() -> List<Job> {
  kinds = Kind.all.size
  List.filled_by(6 * kinds, i => {
    Job { kind: Kind.all[i % kinds], first: Key.all[i / kinds % 2], second: Key.all[i / kinds % 3] }
  })
}
