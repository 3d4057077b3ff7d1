// Runs transactions a step at a time, in whatever order its caller chooses.
import ./attempts { Access, Attempt }
import ./machine { Call }
import ./serial
import ./store { Record, Store }
import ./values { Value }

// Transactions are numbered from 0, in the order that they begin.
pub type Id = Size

pub type LossLimit = Int where it >= 1

// `changed_by` is the number of the last commit that wrote the record.
pub data Loss { key: Text, changed_by: Size, count: Size, earns_turn: Bool }

pub data Win { number: Size, call: Call, writes: Map<Text, Value> }

pub type Outcome =
  | accessed(Access)
  | committed(Win)
  | aborted(Text)
  | lost(Loss)
  | held_back(by: Id)
  | began_turn

pub data Event { id: Id, outcome: Outcome }

type Transaction { id: Id, attempt: Attempt, losses: Size = 0 }

// The call that a transaction began with, and the losses that have been reported for it.
pub spec data Standing { call: Call, losses: Int }

// Each transaction that hasn't ended is in one of four places.
pub type Engine {
  pub readonly store: Store,
  pub readonly turn_after: LossLimit,
  begun: Size = 0,
  running: Map<Id, Transaction> = Map(),
  turn: Transaction? = none,  // It's running on its protected turn.
  held: Deque<Transaction> = Deque(),  // They'll try to commit when that turn ends.
  queued: Deque<Transaction> = Deque(),  // They've earned a turn, and will rerun on it.
  pub readonly standings: ProofOnly<List<Standing>> = proof_only([]),  // At their ids.
}
  // No transaction is in two places, and none changes its call or store, or forgets a loss.
  claim @standings.size == @begun and every id: Id { @places(id) <= 1 }
  claim every id, each in @running { each.id == id and each.keeps(@standings, @store) }
  claim if @turn is some(holder) { holder.keeps(@standings, @store) }
  claim every each in @held { each.keeps(@standings, @store) }
  claim every each in @queued { each.keeps(@standings, @store) }

  // Nothing that a protected transaction has read or scanned ever changes.
  claim if @turn is some(holder) { holder.attempt.is_current(@store) }
  claim every waiting in @queued { waiting.attempt.reads.is_empty() }

  // No commit waits for a turn that it's unrelated to.
  claim if @turn is some(holder) {
    every rival in @held { holder.attempt.reads.overlap(rival.attempt.writes) }
  }

  // A turn takes just so many losses, and nobody who has earned one has to run without it.
  claim if @turn is some(holder) { holder.losses == @turn_after }
  claim every waiting in @queued { waiting.losses == @turn_after }
  claim every _, unprotected in @running { unprotected.losses < @turn_after }
  claim every unprotected in @held {
    unprotected.losses < @turn_after and unprotected.attempt.request() is :commit
  }

spec fn Transaction.keeps(self, standings: [Standing], store: Store) -> Bool {
  standings.get(@id) is some(standing)
    and identical(standing.call, @attempt.call)
    and standing.losses == @losses
    and @attempt.reads.are_of(store)
}

// The number of places that hold this transaction.
pub spec fn Engine.places(self, id: Id) -> Int {
  (if @running.has(id) { 1 } else { 0 })
    + (if @turn is some(holder) and holder.id == id { 1 } else { 0 })
    + @held.items().count(each => each.id == id)
    + @queued.items().count(each => each.id == id)
}

// Nobody is left waiting for a turn that isn't being taken.
pub spec fn Engine.is_settled(self) -> Bool {
  @turn is not none or (@held.is_empty() and @queued.is_empty())
}

pub spec fn Engine.has_ended_all(self) -> Bool {
  every id: Id { @places(id) == 0 }
}

// The most tries at committing that the open transactions can still make.
pub spec fn Engine.tries_left(self) -> Int {
  claim result >= 0

  @running.values().sum(each => @turn_after - each.losses + 1)
    + @held.items().sum(each => @turn_after - each.losses + 1)
    + @queued.size
    + (if @turn is none { 0 } else { 1 })
}

// The most events that there can be before the next of those tries.
pub spec fn Engine.steps_left(self) -> Int {
  claim result >= 0

  @running.values().sum(each => each.attempt.steps_left() + 1)
    + @queued.items().sum(each => each.attempt.steps_left() + 1)
    + (if @turn is some(holder) { holder.attempt.steps_left() } else { 0 })
}

// Neither count can be negative, so this can't happen forever.
pub spec fn Engine.is_nearer_end_than(self, before: Engine) -> Bool {
  @tries_left() < before.tries_left()
    or (@tries_left() == before.tries_left() and @steps_left() < before.steps_left())
}

pub spec fn Engine.can_step(self, id: Id) -> Bool { @running.has(id) or @protected() == id }

// True if the transaction isn't on a turn, and its next step is its try at committing or aborting.
pub spec fn Engine.is_at_end(self, id: Id) -> Bool {
  @running.get(id) is some(ending) and ending.attempt.request() is :commit | :abort(_)
}

// True if it's about to commit to a key that the protected transaction has read or scanned.
pub spec fn Engine.is_rival(self, id: Id) -> Bool {
  @turn is some(holder)
    and @running.get(id) is some(ending)
    and ending.attempt.request() is :commit
    and holder.attempt.reads.overlap(ending.attempt.writes)
}

pub spec fn Outcome.is_ending(self) -> Bool { self is :committed(_) | :aborted(_) }

// All that a begin does. It opens a transaction with the next id.
pub spec fn is_begun(id: Id, call: Call, before: Engine, after: Engine) -> Bool {
  id == before.standings.size
    and identical(after.standings, before.standings + [Standing { call, losses: 0 }])
    and identical(after.store, before.store)
    and after.turn_after == before.turn_after
    and after.places(id) == 1
    and every other: Id { other == id or after.places(other) == before.places(other) }
}

// All that an event does. It's about a transaction that's open, and only a commit or an abort
// closes that one. The others stay open or closed, as they were.
pub spec fn accounts_for(id: Id, outcome: Outcome, before: Engine, after: Engine) -> Bool {
  before.places(id) == 1
    and after.places(id) == (if outcome.is_ending() { 0 } else { 1 })
    and (every other: Id { other == id or after.places(other) == before.places(other) })
    and is_noted(id, outcome, before.standings, after.standings)
    and is_applied(outcome, before.store, after.store)
    and after.turn_after == before.turn_after
    and if outcome is :lost(loss) { before.has_stale_read(id, loss) } else { true }
}

// Only a commit changes the store, and it changes it just as its Win says.
pub spec fn is_applied(outcome: Outcome, before: Store, after: Store) -> Bool {
  :committed(win) = outcome else return identical(after, before)
  win.number == before.last_commit + 1
    and after.last_commit == win.number
    and identical(after.initial, before.initial)
    and after.committed.last() is some(completed)
    and after.committed == before.committed + [completed]
    and completed.call == win.call
    and every key: Text {
      after.get(key)
        == if win.writes.get(key) is some(value) {
          Record { value, version: win.number }
        } else {
          before.get(key)
        }
    }
}

spec fn Engine.has_stale_read(self, id: Id, loss: Loss) -> Bool {
  (@running.get(id) is some(loser) and is_cause(loss, loser.attempt, @store))
    or (@held.items().first() is some(loser)
      and loser.id == id
      and is_cause(loss, loser.attempt, @store))
}

// The loss names a key that the attempt read or scanned, and the last commit that has changed it.
spec fn is_cause(loss: Loss, attempt: Attempt, store: Store) -> Bool {
  attempt.reads.is_stale(loss.key, store) and loss.changed_by == store.get(loss.key).version
}

// A commit is of the call that began, and each loss is counted.
spec fn is_noted(id: Id, outcome: Outcome, before: [Standing], after: [Standing]) -> Bool {
  before.get(id) is some(standing) and match outcome {
    :lost(loss) => loss.count == standing.losses + 1
      and identical(after, before.with_item_at(id, Standing { ..standing, losses: loss.count }))
    :committed(win) => identical(win.call, standing.call) and identical(after, before)
    else => identical(after, before)
  }
}

pub fn Engine.new(take store: Store, turn_after: LossLimit) -> Engine {
  claim identical(result.store, store)
    and result.turn_after == turn_after
    and result.standings.is_empty()
    and result.is_settled()

  Engine { store, turn_after }
}

pub fn Engine.begin(edit self, take call: Call) -> Id {
  claim identical(@turn, old @turn) and is_begun(result, old call, old self, self)
  claim @is_settled() == (old self).is_settled()

  id = @begun
  @begun += 1
  @standings = proof_only(@standings + [Standing { call, losses: 0 }])
  @running[id] = Transaction { id, attempt: Attempt.new(call) }
  id
}

// Returns the transaction that's on its protected turn.
pub fn Engine.protected(self) -> Id? { @turn?.id }

// Returns the transactions that can take a step, in the order that they began.
pub fn Engine.runnable(self) -> List<Id> {
  claim if result.is_empty() and @is_settled() { @has_ended_all() }
  claim every id in result { @can_step(id) }

  var ids = @running.keys()
  if @protected() is some(holder) { ids.push(holder) }
  ids.sort()
  ids
}

// Has a transaction make one read, write or scan, or its try at committing. Returns none if it has
// ended or is waiting. After each step, call `wake` until it returns none.
pub fn Engine.step(edit self, id: Id) -> Event? {
  claim if result is some(event) {
    accounts_for(event.id, event.outcome, old self, self)
  } else {
    identical(self, old self)
  }

  claim if result is some(event) { event.id == id and @is_nearer_end_than(old self) }
  claim (result is not none) == (old self).can_step(id)

  // A transaction on its protected turn never waits or loses, and keeps the turn until it ends.
  claim if (old self).protected() == id {
    result is some(event) and match event.outcome {
      :accessed(_) => @protected() == id
      :committed(_) | :aborted(_) => @protected() is none
      :lost(_) | :held_back(_) | :began_turn => false
    }
  } else {
    identical(@turn, old @turn)
  }

  claim if result is some(event) and event.outcome is :lost(loss) { loss.count <= @turn_after }

  // A rival's commit is held back. Any other commit or abort is validated at once.
  claim (result is some(event) and event.outcome is :held_back(_)) == (old self).is_rival(id)
  claim if (old self).is_at_end(id) and not (old self).is_rival(id) {
    result is some(event) and event.outcome is :committed(_) | :aborted(_) | :lost(_)
  }

  // The engine never gives up on a transaction. Only its own procedure can abort it.
  claim if result is some(event) and event.outcome is :aborted(reason) {
    @standings.get(id) is some(standing) and @store.would_abort(standing.call, reason)
  }

  outcome = if @protected() == id { @step_protected() } else { try @step_unprotected(id) }
  Event { id, outcome }
}

fn Engine.step_protected(edit self) -> Outcome {
  var holder = @turn.take() else panic("nobody has the turn")
  access = holder.attempt.step(@store) else return @conclude(holder)
  @turn = holder
  :accessed(access)
}

fn Engine.step_unprotected(edit self, id: Id) -> Outcome? {
  claim if result is some(outcome) {
    accounts_for(id, outcome, old self, self) and @is_nearer_end_than(old self)
  } else {
    identical(self, old self)
  }

  claim if result is some(:aborted(reason)) {
    @standings.get(id) is some(standing) and @store.would_abort(standing.call, reason)
  }

  edit stepping = try @running.get(id)
  if stepping.attempt.step(@store) is some(access) { return :accessed(access) }

  ending = @running.swap_remove(id) else panic("it has just been found")
  if @turn is some(holder) and would_defeat(ending.attempt, holder.attempt) {
    @held.push_back(ending)
    return :held_back(holder.id)
  }

  @conclude(ending)
}

// True if `ending` asks to commit a change that would make `other` stale. That includes one under a
// scanned prefix where the scan found nothing.
fn would_defeat(ending: Attempt, other: Attempt) -> Bool {
  claim result == (ending.request() is :commit and other.reads.overlap(ending.writes))

  ending.request() is :commit and ending.writes.any((key, _) => other.reads.covers(key))
}

// Moves on one transaction that was waiting for a turn to end, or returns none if none can move.
// The commits that a turn held back go before the next turn, so that turns can't starve them.
pub fn Engine.wake(edit self) -> Event? {
  claim if result is some(event) {
    accounts_for(event.id, event.outcome, old self, self)
  } else {
    identical(self, old self)
  }

  claim if result is some(event) { event.outcome is not :aborted(_) }
  claim if old @turn is not none { result is none and identical(self, old self) }
  claim if result is some(event) and event.outcome is :lost(loss) { loss.count <= @turn_after }
  claim if result is some(event) and event.outcome is :began_turn { @protected() == event.id }
  claim if result is none { @is_settled() } else { @is_nearer_end_than(old self) }

  // A turn doesn't protect what was read in earlier attempts.
  claim if old @turn is none and @turn is some(holder) { holder.attempt.reads.is_empty() }

  if @turn is not none { return none }
  if @held.pop_front() is some(released) {
    return Event { id: released.id, outcome: @conclude(released) }
  }

  next = try @queued.pop_front()
  id = next.id
  @turn = next
  Event { id, outcome: :began_turn }
}

// Validates a transaction that has reached its end. An abort is validated too, since it may have
// been caused by reads that no serial run could have made.
fn Engine.conclude(edit self, take transaction: Transaction) -> Outcome {
  proved require transaction.attempt.request() is :commit | :abort(_)
  proved require if @turn is some(holder) { not would_defeat(transaction.attempt, holder.attempt) }
  proved require @places(transaction.id) == 0 and transaction.keeps(@standings, @store)
  proved require transaction.losses < @turn_after
    or (transaction.losses == @turn_after and transaction.attempt.is_current(@store))

  claim is_noted((old transaction).id, result, old @standings, @standings)

  claim @tries_left() <= (old self).tries_left() + @turn_after - (old transaction).losses

  // Only a loser stays open.
  claim every other: Id {
    @places(other)
      == if other == (old transaction).id and not result.is_ending() {
        1
      } else {
        (old self).places(other)
      }
  }

  // It loses only for a key that it read or scanned and that has changed, and the loss names it.
  claim (result is :lost(_)) == not (old transaction).attempt.is_current(old @store)
  claim if result is :lost(loss) {
    is_cause(loss, (old transaction).attempt, @store) and loss.count == (old transaction).losses + 1
  }

  claim if result is :aborted(reason) { @store.would_abort((old transaction).attempt.call, reason) }
  claim is_applied(result, old @store, @store)

  Transaction { id, attempt, losses } = take transaction
  if attempt.first_conflict(@store) is some(key) {
    count = losses + 1
    earns_turn = count >= @turn_after
    @standings =
      proof_only(@standings.with_item_at(id, Standing { call: attempt.call, losses: count }))
    rerun = Transaction { id, attempt: Attempt.new(attempt.call), losses: count }
    if earns_turn { @queued.push_back(rerun) } else { @running[id] = rerun }
    return :lost(Loss { changed_by: @store.get(key).version, key, count, earns_turn })
  }

  if attempt.request() is :abort(reason) {
    // It has been validated, so it read what it would have read alone.
    spec records = serial.run_in_order(@store.committed, @store.initial) else @store.initial
    prove attempts.agrees(attempt.reads, records)
    return :aborted(reason)
  }

  @store.commit(attempt)
  :committed(Win { number: @store.last_commit, call: attempt.call, writes: attempt.writes })
}
