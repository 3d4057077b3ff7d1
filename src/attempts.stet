// One try at running a transaction. It takes no locks: it remembers what it has read, and keeps its
// writes to itself until it commits.
import ./machine { Call, Machine, Request, Row }
import ./reads { Reads }
import ./serial { Completed, run_alone, value_in }
import ./store { Record, Store }
import ./values { Value }

pub type Access = got(Text, Value) | put(Text, Value) | scanned(Text, count: Size)

pub type Attempt {
  pub readonly call: Call,
  machine: Machine,
  pub readonly reads: Reads = Reads.new(),
  pub readonly writes: Map<Text, Value> = Map(),
  pub readonly so_far: ProofOnly<Completed>,
}
  claim @so_far.call == @call and @so_far.steps >= 0
  // On any records that agree with its reads, it has done just what it would have done alone.
  claim every records: SpecMap<Text, Value> {
    if agrees(@reads.records, records) { matches_run(@so_far, @machine, @writes, records) }
  }

pub spec fn agrees(reads: Map<Text, Record>, records: SpecMap<Text, Value>) -> Bool {
  every key, seen in reads { value_in(records, key) == seen.value }
}

pub spec fn matches_run(
  so_far: Completed,
  paused: Machine,
  writes: Map<Text, Value>,
  records: SpecMap<Text, Value>,
) -> Bool {
  run_alone(so_far.call, records, so_far.steps) is some(alone)
    and alone.machine == paused
    and every key: Text {
      value_in(alone.records, key) == (writes.get(key) else value_in(records, key))
    }
}

pub fn Attempt.new(take call: Call) -> Attempt {
  claim result.call == call and result.reads.is_empty() and result.writes.is_empty()

  Attempt { machine: machine.start(call), so_far: proof_only(Completed { call, steps: 0 }), call }
}

// Returns what the attempt will do next.
pub fn Attempt.request(self) -> read Request { @machine.request }

pub spec fn Attempt.steps_left(self) -> Int { @machine.steps_left() }

// Makes the attempt's next read, write or scan. Returns none if it has reached its commit or an
// abort. An attempt sees its own writes, and a record that it reads twice gives the same value.
pub fn Attempt.step(edit self, store: Store) -> Access? {
  claim @call == old @call
  claim if (old self).is_current(store) { @is_current(store) }
  claim if result is none { @request() is :commit | :abort(_) }
  claim if result is none {
    identical(self, old self)
  } else {
    @steps_left() < (old self).steps_left()
  }

  // Validation sees each record that was read from the store, as it was when it was first read.
  claim if (old self).request() is :get(key) and not (old @writes).has(key) {
    @reads.records.get(key) == ((old @reads).records.get(key) else store.get(key))
  }

  claim every key, seen in (old @reads).records { @reads.records.get(key) == seen }

  match copy @machine.request {
    :get(key) => {
      value = @writes.get(key) else @reads.get(key, store)
      @machine = machine.resume(@machine, value)
      @so_far = proof_only(Completed { call: @call, steps: @so_far.steps + 1 })
      :got(key, value)
    }
    :put(key, value) => {
      @writes[key] = value
      @machine = machine.resume(@machine, :nil)
      @so_far = proof_only(Completed { call: @call, steps: @so_far.steps + 1 })
      :put(key, value)
    }
    :scan(prefix) => {
      rows = scan(prefix, edit @reads, @writes, store)
      count = rows.size
      @machine = machine.resume_scan(@machine, rows)
      @so_far = proof_only(Completed { call: @call, steps: @so_far.steps + 1 })
      :scanned(prefix, count)
    }
    :commit | :abort(_) => none
  }
}

// Reads all that's under the prefix, and returns the records there as the attempt sees them.
fn scan(prefix: Str, edit seen: Reads, writes: Map<Text, Value>, store: Store) -> List<Row> {
  written = keys_under(prefix, writes)
  seen.scan(prefix, Set.of(written), store)

  var keys = keys_under(prefix, seen.records) + written
  keys.sort()
  keys.dedup()
  var rows = List<Row>()
  for key in take keys {
    value = writes.get(key) else seen.records[key].value
    if value is not :nil { rows.push(Row { key, value }) }
  }

  rows
}

fn keys_under<V>(prefix: Str, map: Map<Text, V>) -> List<Text> {
  var keys = List<Text>()
  for key, _ in map {
    if key.starts_with(prefix) { keys.push(key) }
  }

  keys
}

// True if every record that the attempt has read still has the value and version that it saw.
pub spec fn Attempt.is_current(self, store: Store) -> Bool {
  every key, seen in @reads.records { store.get(key) == seen }
}

// Validates the attempt. Returns the first record that it read and that has changed since.
pub fn Attempt.first_conflict(self, store: Store) -> Text? {
  claim (result is none) == @is_current(store)
  claim if result is some(key) {
    @reads.records.get(key) is some(seen) and seen != store.get(key)
  }

  @reads.first_conflict(store)
}
