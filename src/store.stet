// The committed records, in memory.
import ./attempts { Attempt }
import ./machine { Call }
import ./serial { Completed, aborts_alone, run_in_order, value_in }
import ./values { Value }

// `version` is the number of the last commit that wrote the record since the store was opened, or
// else 0. A removed record keeps its version, so that creating and removing it counts as a change.
pub data Record { value: Value = :nil, version: Size = 0 }

pub type Store {
  records: Map<Text, Record>,
  pub readonly last_commit: Size,
  pub readonly initial: ProofOnly<SpecMap<Text, Value>>,
  pub readonly committed: ProofOnly<List<Completed>> = proof_only([]),
}
  claim every _, record in @records { record.version <= @last_commit }
  // Running the committed procedures one at a time, in commit order, gives exactly these records.
  claim run_in_order(@committed, @initial) is some(serial) and every key: Text {
    value_in(serial, key) == (@records.get(key) else Record {}).value
  }

// Opens a store on the values that commits 1 to `last_commit` left.
pub fn Store.new(values: Map<Text, Value>, last_commit: Size) -> Store {
  claim result.last_commit == last_commit and result.committed.is_empty()
  claim identical(result.initial, SpecMap.of(values))
  claim every key: Text { result.get(key).value == (values.get(key) else :nil) }

  var records = Map<Text, Record>()
  for key, value in values { records[key] = Record { value } }
  Store { records, last_commit, initial: proof_only(SpecMap.of(values)) }
}

pub fn Store.get(self, key: Str) -> Record { @records.get(key) else Record {} }

// True if the call would abort with this reason, were it run alone after the commits so far.
pub spec fn Store.would_abort(self, call: Call, reason: Text) -> Bool {
  run_in_order(@committed, @initial) is some(records) and aborts_alone(call, records, reason)
}

// This is the only way to change a record.
pub fn Store.commit(edit self, attempt: Attempt) {
  // A transaction commits only if nothing it read has changed since it read it.
  proved require attempt.is_current(self)
  proved require attempt.request() is :commit

  claim @committed == old @committed + [attempt.so_far] and identical(@initial, old @initial)

  // Each record that's written gets a version that it has never had, so no change goes unnoticed.
  claim @last_commit == old @last_commit + 1
  claim every key: Text {
    if attempt.writes.get(key) is some(value) {
      @get(key) == Record { value, version: @last_commit }
        and (old self).get(key).version < @last_commit
    } else {
      @get(key) == (old self).get(key)
    }
  }

  // What the attempt read is what it would have read alone, after all the earlier commits.
  spec before = run_in_order(@committed, @initial) else @initial
  prove attempts.agrees(attempt.reads, before)

  @last_commit += 1
  install(edit @records, attempt.writes, @last_commit)
  @committed = proof_only(@committed + [attempt.so_far])
}

fn install(edit records: Map<Text, Record>, writes: Map<Text, Value>, version: Size) {
  claim every key: Text {
    if writes.get(key) is some(value) {
      records.get(key) == Record { value, version }
    } else {
      records.get(key) == (old records).get(key)
    }
  }

  for key, value in writes { records[key] = Record { value, version } }
}
