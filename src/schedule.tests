import ./engine { LossLimit }
import ./helpers { play }
import ./jobs { Job, Jobs, Key, crowd, script_of }
import ./onlooker { Onlooker }
import ./values { Value }

fn value_of(number: Int?) -> Value {
  if number is some(n) { :number(n) } else { :nil }
}

// Runs the jobs in an order that the seed chooses. The onlooker checks every event, and says what
// each commit has to write and what the store has to be left with.
fn check_run(jobs: [Job], seed: u64, turn_after: LossLimit) {
  played = play(script_of(jobs, seed), turn_after)
  var watcher = Onlooker.new()
  watcher.watch(jobs, turn_after, played.output)

  for report in played.reports {
    :happened(Event { outcome: :committed(win), .. }) = report else continue
    expected = watcher.commits[win.number - 1].map((key, number) => (copy key, value_of(number)))
    expect win.writes == Map.of_pairs(expected)
  }

  for key in Key.all {
    expect played.store.get(key.name).value == value_of(watcher.records.get(key.name))
  }
}

test "any interleaving keeps the rules" (jobs: Jobs, seed: u64) {
  check_run(jobs, seed, each(1..=3))
}

test "a crowd on the same records keeps the rules" (seed: u64) {
  check_run(crowd(), seed, each(1..=3))
}
