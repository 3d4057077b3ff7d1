// What one attempt has seen of the store, by reading records and by scanning prefixes.
import ./store { Record, Store }
import ./values { Value }

// A scan is a read of every key under its prefix, but for those that its attempt had written.
// `since` is the store's last commit at the time, and `position` is how many records had been read.
pub data Scan { prefix: Text, skipped: Set<Text>, since: Size, position: Size }

pub fn Scan.covers(self, key: Str) -> Bool { key.starts_with(@prefix) and not @skipped.has(key) }

// The records that a scan finds are kept with the rest. So a key that a scan covers and that isn't
// in `records` was seen to have none.
pub type Reads {
  pub readonly records: Map<Text, Record> = Map(),
  pub readonly scans: List<Scan> = [],
}

spec fn Reads.has_scanned(self, key: Text) -> Bool {
  any scan in @scans { scan.covers(key) }
}

// The value that was first seen under the key, or none if no read or scan has covered it.
pub spec fn Reads.value_of(self, key: Text) -> Value? {
  if @records.get(key) is some(seen) { return seen.value }
  if @has_scanned(key) { some(:nil) } else { none }
}

// True if a read or a scan has covered one of the keys that are written.
pub spec fn Reads.overlap(self, writes: Map<Text, Value>) -> Bool {
  any key, _ in writes { @value_of(key) is not none }
}

// True if the key was read and no longer has the value and version that were seen, or if it was
// scanned and a later commit has written it.
pub spec fn Reads.is_stale(self, key: Text, store: Store) -> Bool {
  (@records.get(key) is some(seen) and seen != store.get(key))
    or any scan in @scans { scan.covers(key) and store.get(key).version > scan.since }
}

pub spec fn Reads.are_current(self, store: Store) -> Bool {
  every key: Text { not @is_stale(key, store) }
}

// True of reads that were made on this store, now or earlier. Whatever isn't stale is still there.
pub spec fn Reads.are_of(self, store: Store) -> Bool {
  (every scan in @scans { scan.since <= store.last_commit }) and every key: Text {
    if @has_scanned(key) and not @records.has(key) {
      store.get(key).value is :nil or @is_stale(key, store)
    }
  }
}

// True if `after` has all that was seen before, and is no more stale for what it has added.
pub spec fn Reads.leads_to(self, after: Reads, store: Store) -> Bool {
  (every key, seen in @records { after.records.get(key) == seen })
    and @scans.is_prefix_of(after.scans)
    and (not @are_current(store) or after.are_current(store))
    and (not @are_of(store) or after.are_of(store))
}

pub fn Reads.new() -> Reads { Reads {} }

pub fn Reads.is_empty(self) -> Bool { @records.is_empty() and @scans.is_empty() }

// True if the key has been read or scanned, whether or not it had a record.
pub fn Reads.covers(self, key: Text) -> Bool {
  claim result == (@value_of(key) is not none)

  @records.has(key) or @scans.any(scan => scan.covers(key))
}

// Reads a key. It keeps the value, or the absence, that was first seen there.
pub fn Reads.get(edit self, key: Text, store: Store) -> Value {
  claim result == ((old self).value_of(key) else store.get(key).value)
  claim identical(@scans, old @scans) and (old self).leads_to(self, store)
  claim every other: Text {
    @records.get(other)
      == if other == key and (old self).value_of(key) is none {
        some(store.get(key))
      } else {
        (old @records).get(other)
      }
  }

  // A scan has already read this key, and if it's not in `records`, found nothing there. Recording
  // it now would take whatever has been committed since, and the attempt would see the key change.
  if @scans.any(earlier => earlier.covers(key)) { return @records.get(key)?.value else :nil }
  @records.get_or_insert(key, store.get(key)).value
}

// Reads every key under the prefix, but for those in `skipped`.
pub fn Reads.scan(edit self, prefix: Str, take skipped: Set<Text>, store: Store) {
  claim (old self).leads_to(self, store)
  claim @scans.size == (old @scans).size + 1
    and @scans.last() is some(scan)
    and scan.prefix == prefix
    and identical(scan.skipped, old skipped)
    and scan.since == store.last_commit
  claim every key: Text {
    @value_of(key)
      == if (old self).value_of(key) is none
          and key.starts_with(prefix)
          and not (old skipped).has(key) {
            some(store.get(key).value)
          } else {
            (old self).value_of(key)
          }
  }

  position = @records.size
  keys = store.keys_under(prefix)
  for done, key in keys {
    invariant identical(@scans, old @scans)
    invariant every other: Text {
      @records.get(other)
        == if (old self).value_of(other) is none
            and keys[..done].has(other)
            and not skipped.has(other) {
              some(store.get(other))
            } else {
              (old @records).get(other)
            }
    }

    if not skipped.has(key) { _ = @get(key, store) }
  }

  @scans.push(Scan { prefix, skipped, since: store.last_commit, position })
}

// Returns a key that has changed since it was seen. It's from the earliest read or scan that has
// one.
pub fn Reads.first_conflict(self, store: Store) -> Text? {
  claim if result is some(key) { @is_stale(key, store) } else { @are_current(store) }

  stale = @first_stale_record(store)
  for scan in @scans {
    if stale is some((position, _)) and position < scan.position { break }
    if store.first_change(scan.prefix, scan.since, scan.skipped) is some(key) { return key }
  }

  (_, key) = try stale
  key
}

// Returns the position and the key of the first record that has changed.
fn Reads.first_stale_record(self, store: Store) -> (Int, Text)? {
  claim if result is some((_, key)) {
    @records.get(key) is some(seen) and seen != store.get(key)
  } else {
    every key, seen in @records { store.get(key) == seen }
  }

  var position = 0
  for key, seen in @records {
    if store.get(key) != seen { return (position, key) }
    position += 1
  }

  none
}
