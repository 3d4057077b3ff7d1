// The committed records, in memory.
import ./attempts { Attempt }
import ./key_index { KeyIndex, Stamp }
import ./machine { Call }
import ./reads { Reads }
import ./serial { Completed, aborts_alone, run_in_order, value_in }
import ./values { Value }

// `version` is the number of the last commit that wrote the record since the store was opened, or
// else 0. A removed record keeps its version, so that creating and removing it counts as a change.
pub data Record { value: Value = :nil, version: Size = 0 }

fn Record.stamp(self) -> Stamp { Stamp { version: @version, exists: @value is not :nil } }

pub type Store {
  records: Map<Text, Record>,
  index: KeyIndex? = none,  // It slows each write, so only a store that will be scanned has one.
  pub readonly last_commit: Size,
  pub readonly initial: ProofOnly<SpecMap<Text, Value>>,
  pub readonly committed: ProofOnly<List<Completed>> = proof_only([]),
}
  claim every _, record in @records { record.version <= @last_commit }
  claim if @index is some(index) { mirrors(index, @records) }
  // Running the committed procedures one at a time, in commit order, gives exactly these records.
  claim run_in_order(@committed, @initial) is some(serial) and every key: Text {
    value_in(serial, key) == (@records.get(key) else Record {}).value
  }

spec fn mirrors(index: KeyIndex, records: Map<Text, Record>) -> Bool {
  every key: Text { index.get(key) == (records.get(key) else Record {}).stamp() }
}

// Opens a store on the values that commits 1 to `last_commit` left.
pub fn Store.new(values: Map<Text, Value>, last_commit: Size, can_scan: Bool = false) -> Store {
  claim result.last_commit == last_commit and result.committed.is_empty()
  claim identical(result.initial, SpecMap.of(values))
  claim every key: Text { result.get(key).value == (values.get(key) else :nil) }

  var records = Map<Text, Record>()
  for key, value in values { records[key] = Record { value } }
  index: KeyIndex? = if can_scan { index_of(records) } else { none }
  Store { records, index, last_commit, initial: proof_only(SpecMap.of(values)) }
}

fn index_of(records: Map<Text, Record>) -> KeyIndex {
  claim mirrors(result, records)

  var index = KeyIndex.new()
  for key, record in records { index.put(key, record.stamp()) }
  index
}

pub fn Store.get(self, key: Str) -> Record {
  // Values are passed on all the time, so a copy of one mustn't cost the length of its text.
  claim never allocates

  @records.get(key) else Record {}
}

// Returns the keys of the records under the prefix.
pub fn Store.keys_under(self, prefix: Str) -> List<Text> {
  claim every key: Text {
    result.has(key) == (key.starts_with(prefix) and @get(key).value is not :nil)
  }

  @scan_index().existing(prefix)
}

// Returns the first key under the prefix, other than those in `skipped`, that was written after
// commit number `since`.
pub fn Store.first_change(self, prefix: Str, since: Size, skipped: Set<Text>) -> Text? {
  claim if result is some(key) {
    key.starts_with(prefix) and not skipped.has(key) and @get(key).version > since
  }

  claim every key: Text {
    if key.starts_with(prefix) and not skipped.has(key) and @get(key).version > since {
      result is some(first) and first <= key
    }
  }

  @scan_index().first_change(prefix, since, skipped)
}

fn Store.scan_index(self) -> read KeyIndex {
  @index else panic("a script that scans opens its store with `can_scan`")
}

// True if the call would abort with this reason, were it run alone after the commits so far.
pub spec fn Store.would_abort(self, call: Call, reason: Text) -> Bool {
  run_in_order(@committed, @initial) is some(records) and aborts_alone(call, records, reason)
}

// This is the only way to change a record.
pub fn Store.commit(edit self, attempt: Attempt) {
  // A transaction commits only if nothing it read or scanned has changed since it did so.
  proved require attempt.is_current(self) and attempt.reads.are_of(self)
  proved require attempt.request() is :commit

  claim @committed == old @committed + [attempt.so_far] and identical(@initial, old @initial)

  // Each record that's written gets a version that it has never had, so no change goes unnoticed.
  claim @last_commit == old @last_commit + 1
  claim every key: Text {
    if attempt.writes.get(key) is some(value) {
      @get(key) == Record { value, version: @last_commit }
        and (old self).get(key).version < @last_commit
    } else {
      @get(key) == (old self).get(key)
    }
  }

  // So an open transaction can tell from the versions whether what it scanned is still there.
  claim every other: Reads {
    if other.are_of(old self) { other.are_of(self) }
  }

  // A commit makes just those attempts stale that have read or scanned a key that it writes. So a
  // turn can't safely hold back fewer commits, and needn't hold back more.
  claim every other: Reads {
    if other.are_of(old self) and other.are_current(old self) {
      other.are_current(self) == not other.overlap(attempt.writes)
    }
  }

  // What the attempt read is what it would have read alone, after all the earlier commits.
  spec before = run_in_order(@committed, @initial) else @initial
  prove attempts.agrees(attempt.reads, before)

  @last_commit += 1
  install(edit @records, attempt.writes, @last_commit)
  if edit @index is some(index) { note_writes(edit index, attempt.writes, @last_commit) }
  @committed = proof_only(@committed + [attempt.so_far])
}

fn install(edit records: Map<Text, Record>, writes: Map<Text, Value>, version: Size) {
  claim every key: Text {
    if writes.get(key) is some(value) {
      records.get(key) == Record { value, version }
    } else {
      records.get(key) == (old records).get(key)
    }
  }

  for key, value in writes { records[key] = Record { value, version } }
}

fn note_writes(edit index: KeyIndex, writes: Map<Text, Value>, version: Size) {
  claim every key: Text {
    index.get(key)
      == if writes.get(key) is some(value) {
        Record { value, version }.stamp()
      } else {
        (old index).get(key)
      }
  }

  for key, value in writes { index.put(key, Record { value, version }.stamp()) }
}
