// The committed records, in memory.
import ./attempts { Attempt }
import ./values { Value }

// `version` is the number of the last commit that wrote the record since the store was opened, or
// else 0. A removed record keeps its version, so that creating and removing it counts as a change.
pub data Record { value: Value = :nil, version: Size = 0 }

pub type Store { records: Map<Text, Record>, pub readonly last_commit: Size }
  claim every _, record in @records { record.version <= @last_commit }

// Opens a store on the values that commits 1 to `last_commit` left.
pub fn Store.new(values: Map<Text, Value>, last_commit: Size) -> Store {
  claim result.last_commit == last_commit
  claim every key: Text { result.get(key).value == (values.get(key) else :nil) }

  var records = Map<Text, Record>()
  for key, value in values { records[key] = Record { value } }
  Store { records, last_commit }
}

pub fn Store.get(self, key: Str) -> Record { @records.get(key) else Record {} }

// This is the only way to change a record.
pub fn Store.commit(edit self, attempt: Attempt) {
  // A transaction commits only if nothing it read has changed since it read it.
  proved require attempt.is_current(self)
  proved require attempt.request() is :commit

  // Each record that's written gets a version that it has never had, so no change goes unnoticed.
  claim @last_commit == old @last_commit + 1
  claim every key: Text {
    if attempt.writes.get(key) is some(value) {
      @get(key) == Record { value, version: @last_commit }
        and (old self).get(key).version < @last_commit
    } else {
      @get(key) == (old self).get(key)
    }
  }

  @last_commit += 1
  for key, value in attempt.writes { @records[key] = Record { value, version: @last_commit } }
}
