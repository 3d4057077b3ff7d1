// What it means to run procedures one at a time. This is only for claims. It has no versions, no
// private writes and no validation: each read, write and scan goes straight to the records.
import ./machine { Call, Machine, Row }
import ./values { Value }

pub spec data Progress { machine: Machine, records: SpecMap<Text, Value> }

// A call, and the number of steps that it made before it asked to commit or abort.
pub spec data Completed { call: Call, steps: Int }

pub spec fn value_in(records: SpecMap<Text, Value>, key: Text) -> Value {
  records.get(key) else :nil
}

// What a scan finds: the records whose keys start with the prefix, in the order of their keys.
pub spec fn rows_under(prefix: Text, records: SpecMap<Text, Value>) -> [Row] {
  opaque

  claim is_listing(result, prefix, records)

  rows = records.entry_list().map(entry => Row { key: entry.key, value: entry.value })
  sorted_by_key(rows.filter(row => row.key.starts_with(prefix) and row.value is not :nil))
}

pub spec fn is_listing(rows: [Row], prefix: Text, records: SpecMap<Text, Value>) -> Bool {
  rows.strictly_sorted((a, b) => a.key < b.key)
    and (every row in rows {
      row.key.starts_with(prefix)
        and row.value is not :nil
        and row.value == value_in(records, row.key)
    })
    and every key: Text {
      if key.starts_with(prefix) and value_in(records, key) is not :nil {
        any row in rows { row.key == key }
      }
    }
}

spec fn sorted_by_key(rows: [Row]) -> [Row] {
  claim result.strictly_sorted((a, b) => a.key < b.key)
  claim every row in result { rows.has(row) }
  claim every row in rows {
    any kept in result { kept.key == row.key }
  }

  last = rows.last() else return []
  rest = sorted_by_key(rows[..rows.size - 1])
  rest.filter(row => row.key < last.key) + [last] + rest.filter(row => last.key < row.key)
}

pub proof fn only_one_listing(rows: [Row], prefix: Text, records: SpecMap<Text, Value>) {
  require is_listing(rows, prefix, records)
  claim identical(rows, rows_under(prefix, records))

  same_members_sorted(rows, rows_under(prefix, records), (a, b) => a.key < b.key)
}

// Where a call that runs alone has got to after this many steps. It's none if the call
// doesn't make that many.
pub spec fn run_alone(call: Call, records: SpecMap<Text, Value>, steps: Int) -> Progress? {
  if steps <= 0 {
    if not (machine.start(call) returns _) { return none }
    return Progress { machine: machine.start(call), records }
  }

  before = try run_alone(call, records, steps - 1)
  match before.machine.request {
    :get(key) => resumed(before.machine, value_in(before.records, key), before.records)
    :put(key, value) => resumed(before.machine, :nil, before.records.with_entry(key, value))
    :scan(prefix) =>
      resumed_scan(before.machine, rows_under(prefix, before.records), before.records)
    :commit | :abort(_) => none
  }
}

spec fn resumed(paused: Machine, answer: Value, records: SpecMap<Text, Value>) -> Progress? {
  if not (machine.resume(paused, answer) returns _) { return none }
  Progress { machine: machine.resume(paused, answer), records }
}

spec fn resumed_scan(paused: Machine, rows: [Row], records: SpecMap<Text, Value>) -> Progress? {
  if rows.size > Size.max_items() or not (machine.resume_scan(paused, rows) returns _) {
    return none
  }

  Progress { machine: machine.resume_scan(paused, rows), records }
}

// The records after each call has run alone, in order, up to its commit. It's none if one of them
// doesn't get there.
pub spec fn run_in_order(
  calls: [Completed],
  initial: SpecMap<Text, Value>,
) -> SpecMap<Text, Value>? {
  last = calls.last() else return initial
  before = try run_in_order(calls[..calls.size - 1], initial)
  after = try run_alone(last.call, before, last.steps)
  if after.machine.request is :commit { after.records } else { none }
}

// True if the call, running alone on these records, comes to an abort with this reason.
pub spec fn aborts_alone(call: Call, records: SpecMap<Text, Value>, reason: Text) -> Bool {
  any run: Completed {
    run.call == call
      and run_alone(run.call, records, run.steps) is some(alone)
      and alone.machine.request == :abort(reason)
  }
}
