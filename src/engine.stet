// Runs transactions a step at a time, in whatever order its caller chooses.
import ./attempts { Access, Attempt }
import ./machine { Call }
import ./store { Store }
import ./values { Value }

// Transactions are numbered from 0, in the order that they begin.
pub type Id = Size

// `changed_by` is the number of the last commit that wrote the record.
pub data Loss { key: Text, changed_by: Size, count: Size }

pub data Win { number: Size, call: Call, writes: Map<Text, Value> }

pub type Outcome = accessed(Access) | committed(Win) | aborted(Text) | lost(Loss)

pub data Event { id: Id, outcome: Outcome }

type Transaction { id: Id, attempt: Attempt, losses: Size = 0 }

pub type Engine {
  pub readonly store: Store,
  begun: Size = 0,
  running: Map<Id, Transaction> = Map(),
}

pub fn Engine.new(take store: Store) -> Engine { Engine { store } }

pub fn Engine.begin(edit self, take call: Call) -> Id {
  id = @begun
  @begun += 1
  @running[id] = Transaction { id, attempt: Attempt.new(call) }
  id
}

// Returns the transactions that can take a step, in the order that they began.
pub fn Engine.runnable(self) -> List<Id> { @running.keys().sorted() }

// Has a transaction make one read, one write or its try at committing. Returns none if it can't
// run.
pub fn Engine.step(edit self, id: Id) -> Event? {
  edit stepping = @running.get(id) else return none
  if stepping.attempt.step(@store) is some(access) {
    return Event { id, outcome: :accessed(access) }
  }

  ending = @running.swap_remove(id) else panic("it has just been found")
  Event { id, outcome: @conclude(ending) }
}

// Validates a transaction that has reached its end. An abort is validated too, since it may have
// been caused by reads that no serial run could have made.
fn Engine.conclude(edit self, take transaction: Transaction) -> Outcome {
  proved require transaction.attempt.request() is :commit | :abort(_)

  // It loses only for a record that it read and that has changed, and the loss names that record.
  claim (result is :lost(_)) == not (old transaction).attempt.is_current(old @store)
  claim if result is :lost(loss) {
    (old transaction).attempt.reads.get(loss.key) is some(seen) and seen != @store.get(loss.key)
  }

  claim result is :committed(_) or identical(@store, old @store)

  Transaction { id, attempt, losses } = take transaction
  if attempt.first_conflict(@store) is some(key) {
    @running[id] = Transaction { id, attempt: Attempt.new(attempt.call), losses: losses + 1 }
    return :lost(Loss { changed_by: @store.get(key).version, key, count: losses + 1 })
  }

  if attempt.request() is :abort(reason) { return :aborted(reason) }
  @store.commit(attempt)
  :committed(Win { number: @store.last_commit, call: attempt.call, writes: attempt.writes })
}
