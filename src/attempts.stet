// One try at running a transaction. It takes no locks: it remembers what it has read, and keeps its
// writes to itself until it commits.
import ./machine { Call, Machine, Request, Row }
import ./reads { Reads }
import ./serial { Completed, run_alone, value_in }
import ./store { Record, Store }
import ./values { Value }

pub type Access = got(Text, Value) | put(Text, Value) | scanned(Text, count: Size)

pub type Attempt {
  pub readonly call: Call,
  machine: Machine,
  pub readonly reads: Reads = Reads.new(),
  pub readonly writes: Map<Text, Value> = Map(),
  pub readonly so_far: ProofOnly<Completed>,
}
  claim @so_far.call == @call and @so_far.steps >= 0
  // On any records that agree with its reads, it has done just what it would have done alone.
  claim every records: SpecMap<Text, Value> {
    if agrees(@reads, records) { matches_run(@so_far, @machine, @writes, records) }
  }

// True if the records have every value, and every absence, that was seen.
pub spec fn agrees(reads: Reads, records: SpecMap<Text, Value>) -> Bool {
  every key: Text {
    if reads.value_of(key) is some(seen) { value_in(records, key) == seen }
  }
}

pub spec fn matches_run(
  so_far: Completed,
  paused: Machine,
  writes: Map<Text, Value>,
  records: SpecMap<Text, Value>,
) -> Bool {
  run_alone(so_far.call, records, so_far.steps) is some(alone)
    and alone.machine == paused
    and is_overlay(alone.records, writes, records)
}

spec fn is_overlay(
  after: SpecMap<Text, Value>,
  writes: Map<Text, Value>,
  before: SpecMap<Text, Value>,
) -> Bool {
  every key: Text {
    value_in(after, key) == (writes.get(key) else value_in(before, key))
  }
}

pub fn Attempt.new(take call: Call) -> Attempt {
  claim result.call == call and result.reads.is_empty() and result.writes.is_empty()

  Attempt { machine: machine.start(call), so_far: proof_only(Completed { call, steps: 0 }), call }
}

// Returns what the attempt will do next.
pub fn Attempt.request(self) -> read Request { @machine.request }

pub spec fn Attempt.steps_left(self) -> Int { @machine.steps_left() }

// Makes the attempt's next read, write or scan. Returns none if it has reached its commit or an
// abort. An attempt sees its own writes, and a record that it reads twice gives the same value.
pub fn Attempt.step(edit self, store: Store) -> Access? {
  claim @call == old @call
  claim if (old self).is_current(store) { @is_current(store) }
  claim if result is none { @request() is :commit | :abort(_) }
  claim if result is none {
    identical(self, old self)
  } else {
    @steps_left() < (old self).steps_left()
  }

  // Validation sees each record that was read from the store, as it was when it was first read.
  claim if (old self).request() is :get(key) and not (old @writes).has(key) {
    (old @reads).value_of(key) is not none or @reads.records.get(key) == store.get(key)
  }

  // It also sees each scan, which covers every key under its prefix that hadn't been written.
  claim if (old self).request() is :scan(prefix) {
    @reads.scans.last() is some(scan) and scan.since == store.last_commit and every key: Text {
      scan.covers(key) == (key.starts_with(prefix) and not (old @writes).has(key))
    }
  }

  // A key counts as read just when the procedure has asked for it before writing it.
  claim every key: Text {
    (@reads.value_of(key) is not none)
      == ((old @reads).value_of(key) is not none
        or (asks_for((old self).request(), key) and not (old @writes).has(key)))
  }

  // It counts as written just when the procedure has written or deleted it.
  claim every key: Text {
    @writes.has(key)
      == ((old @writes).has(key) or ((old self).request() is :put(written, _) and written == key))
  }

  claim (old @reads).leads_to(@reads, store)

  access: Access = match copy @machine.request {
    :get(key) => {
      value = @writes.get(key) else @reads.get(key, store)
      @machine = machine.resume(@machine, value)
      :got(key, value)
    }
    :put(key, value) => {
      @writes[key] = value
      @machine = machine.resume(@machine, :nil)
      :put(key, value)
    }
    :scan(prefix) => {
      rows = scan_rows(prefix, edit @reads, @writes, store)
      count = rows.size
      @machine = machine.resume_scan(@machine, rows)
      :scanned(prefix, count)
    }
    :commit | :abort(_) => return none
  }

  @so_far = proof_only(Completed { call: @call, steps: @so_far.steps + 1 })
  access
}

spec fn asks_for(request: Request, key: Text) -> Bool {
  match request {
    :get(wanted) => key == wanted
    :scan(prefix) => key.starts_with(prefix)
    :put(_, _) | :commit | :abort(_) => false
  }
}

// Reads all that's under the prefix, and returns the records there as the attempt sees them.
fn scan_rows(prefix: Str, edit seen: Reads, writes: Map<Text, Value>, store: Store) -> List<Row> {
  claim (old seen).leads_to(seen, store)
  claim seen.scans.last() is some(scan) and scan.since == store.last_commit and every key: Text {
    scan.covers(key) == (key.starts_with(prefix) and not writes.has(key))
  }

  claim every key: Text {
    (seen.value_of(key) is not none)
      == ((old seen).value_of(key) is not none or (key.starts_with(prefix) and not writes.has(key)))
  }

  claim every records: SpecMap<Text, Value> {
    if agrees(seen, records) { agrees(old seen, records) }
  }

  claim every records: SpecMap<Text, Value> {
    every alone: SpecMap<Text, Value> {
      if agrees(seen, records) and is_overlay(alone, writes, records) {
        identical(result, serial.rows_under(prefix, alone))
      }
    }
  }

  written = touched_keys(prefix, writes)
  seen.scan(prefix, Set.of(written), store)

  var keys = touched_keys(prefix, seen.records) + written
  keys.sort()
  keys.dedup()
  prove every key: Text {
    keys.has(key) == (key.starts_with(prefix) and (writes.has(key) or seen.records.has(key)))
  }

  rows = rows_at(keys, seen.records, writes)

  prove every records: SpecMap<Text, Value> {
    every alone: SpecMap<Text, Value> {
      if agrees(seen, records) and is_overlay(alone, writes, records) {
        identical(rows, serial.rows_under(prefix, alone))
      }
    }
  } by {
    prove every key: Text {
      if key.starts_with(prefix) { value_in(alone, key) == visible(key, seen.records, writes) }
    }

    serial.only_one_listing(rows, prefix, alone)
  }

  rows
}

spec fn visible(key: Text, records: Map<Text, Record>, writes: Map<Text, Value>) -> Value {
  writes.get(key) else (records.get(key)?.value else :nil)
}

// Each key has to have been read or written. Those that have no record are left out.
fn rows_at(keys: [Text], records: Map<Text, Record>, writes: Map<Text, Value>) -> List<Row> {
  proved require keys.strictly_sorted((a, b) => a < b)
  claim result.strictly_sorted((a, b) => a.key < b.key)
  claim every row in result {
    keys.has(row.key) and row.value is not :nil and row.value == visible(row.key, records, writes)
  }

  claim every key in keys {
    visible(key, records, writes) is :nil or any row in result { row.key == key }
  }

  var rows = List<Row>()
  for done, key in keys {
    invariant every row in rows {
      keys[..done].has(row.key)
        and row.value is not :nil
        and row.value == visible(row.key, records, writes)
    }

    value = writes.get(key) else records[key].value
    if value is not :nil { rows.push(Row { key, value }) }
  }

  rows
}

// Returns the keys under the prefix that are among an attempt's reads, or its writes. That includes
// those that it found missing or has deleted.
fn touched_keys<V>(prefix: Str, map: Map<Text, V>) -> List<Text> {
  claim every key: Text {
    result.has(key) == (map.has(key) and key.starts_with(prefix))
  }

  var keys = List<Text>()
  for key, _ in map {
    if key.starts_with(prefix) { keys.push(key) }
  }

  keys
}

// True if nothing that the attempt has read or scanned has changed since.
pub spec fn Attempt.is_current(self, store: Store) -> Bool { @reads.are_current(store) }

// Validates the attempt. Returns a key that has changed since it was read or scanned.
pub fn Attempt.first_conflict(self, store: Store) -> Text? {
  claim (result is none) == @is_current(store)
  claim if result is some(key) { @reads.is_stale(key, store) }

  @reads.first_conflict(store)
}
