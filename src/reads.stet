// What one attempt has seen of the store, by reading records and by scanning prefixes.
import ./store { Record, Store }
import ./values { Value }

// A scan is a read of every key under its prefix, but for those that its attempt had written.
// `since` is the store's last commit at the time, and `position` is how many records had been read.
pub data Scan { prefix: Text, skipped: Set<Text>, since: Size, position: Size }

pub fn Scan.covers(self, key: Str) -> Bool { key.starts_with(@prefix) and not @skipped.has(key) }

// The records that a scan finds are kept with the rest. So a key that a scan covers and that isn't
// in `records` was seen to have none.
pub type Reads {
  pub readonly records: Map<Text, Record> = Map(),
  pub readonly scans: List<Scan> = [],
}

pub fn Reads.new() -> Reads { Reads {} }

pub fn Reads.is_empty(self) -> Bool { @records.is_empty() and @scans.is_empty() }

// Reads a key. It keeps the value, or the absence, that was first seen there.
pub fn Reads.get(edit self, key: Str, store: Store) -> Value {
  if @scans.any(earlier => earlier.covers(key)) { return @records.get(key)?.value else :nil }
  @records.get_or_insert(key, store.get(key)).value
}

// Reads every key under the prefix, but for those in `skipped`.
pub fn Reads.scan(edit self, prefix: Str, take skipped: Set<Text>, store: Store) {
  position = @records.size
  for key in store.keys_under(prefix) {
    if not skipped.has(key) { _ = @get(key, store) }
  }

  @scans.push(Scan { prefix, skipped, since: store.last_commit, position })
}

// Returns a key that has changed since it was seen. It's from the earliest read or scan that has
// one.
pub fn Reads.first_conflict(self, store: Store) -> Text? {
  stale = @first_stale_record(store)
  for scan in @scans {
    if stale is some((position, _)) and position < scan.position { break }
    if store.first_change(scan.prefix, scan.since, scan.skipped) is some(key) { return key }
  }

  (_, key) = try stale
  key
}

// Returns the position and the key of the first record that has changed.
fn Reads.first_stale_record(self, store: Store) -> (Int, Text)? {
  var position = 0
  for key, seen in @records {
    if store.get(key) != seen { return (position, key) }
    position += 1
  }

  none
}
