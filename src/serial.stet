// What it means to run procedures one at a time. This is only for claims. It has no versions, no
// private writes and no validation: each read and write goes straight to the records.
import ./machine { Call, Machine }
import ./values { Value }

pub spec data Progress { machine: Machine, records: SpecMap<Text, Value> }

// A call, and the number of reads and writes that it made before it asked to commit or abort.
pub spec data Completed { call: Call, steps: Int }

pub spec fn value_in(records: SpecMap<Text, Value>, key: Text) -> Value {
  records.get(key) else :nil
}

// Where a call that runs alone has got to after this many reads and writes. It's none if the call
// doesn't make that many.
pub spec fn run_alone(call: Call, records: SpecMap<Text, Value>, steps: Int) -> Progress? {
  if steps <= 0 {
    if not (machine.start(call) returns _) { return none }
    return Progress { machine: machine.start(call), records }
  }

  before = try run_alone(call, records, steps - 1)
  match before.machine.request {
    :get(key) => resumed(before.machine, value_in(before.records, key), before.records)
    :put(key, value) => resumed(before.machine, :nil, before.records.with_entry(key, value))
    :scan(_) | :commit | :abort(_) => none
  }
}

spec fn resumed(paused: Machine, answer: Value, records: SpecMap<Text, Value>) -> Progress? {
  if not (machine.resume(paused, answer) returns _) { return none }
  Progress { machine: machine.resume(paused, answer), records }
}

// The records after each call has run alone, in order, up to its commit. It's none if one of them
// doesn't get there.
pub spec fn run_in_order(
  calls: [Completed],
  initial: SpecMap<Text, Value>,
) -> SpecMap<Text, Value>? {
  last = calls.last() else return initial
  before = try run_in_order(calls[..calls.size - 1], initial)
  after = try run_alone(last.call, before, last.steps)
  if after.machine.request is :commit { after.records } else { none }
}

// True if the call, running alone on these records, comes to an abort with this reason.
pub spec fn aborts_alone(call: Call, records: SpecMap<Text, Value>, reason: Text) -> Bool {
  any run: Completed {
    run.call == call
      and run_alone(run.call, records, run.steps) is some(alone)
      and alone.machine.request == :abort(reason)
  }
}
