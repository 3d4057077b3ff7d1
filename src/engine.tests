import ./helpers { call_of }

const increment = `write("n", read("n") ?? 0 + 1)`

fn new_engine(turn_after: LossLimit = 3) -> Engine { Engine.new(Store.new(Map(), 0), turn_after) }

fn describe(outcome: Outcome) -> Text {
  match outcome {
    :accessed(_) => "access"
    :committed(win) => "commit {win.number}"
    :aborted(reason) => "abort {reason}"
    :lost(loss) => "loss {loss.count} on {loss.key} to {loss.changed_by}"
    :held_back(holder) => "held by {holder}"
    :began_turn => "turn"
  }
}

// Steps a transaction until it has tried to commit, and says how that went.
fn Engine.try_commit(edit self, id: Id) -> Text {
  while @step(id) is some(event) {
    if event.outcome is not :accessed(_) { return describe(event.outcome) }
  }

  "can't run"
}

fn Engine.wake_all(edit self) -> Text {
  var woken = List<Text>()
  while @wake() is some(event) { woken.push("{event.id}: {describe(event.outcome)}") }
  woken.join(", ")
}

fn Engine.run(edit self, statements: Str) -> Text {
  id = @begin(call_of(statements))
  @try_commit(id)
}

test "the loser of a race reruns, so no update is lost" {
  var engine = new_engine()
  slow = engine.begin(call_of(increment))
  _ = engine.step(slow)
  expect engine.run(increment) == "commit 1"
  expect engine.try_commit(slow) == "loss 1 on n to 1"
  expect engine.runnable() == [slow]
  expect engine.try_commit(slow) == "commit 2"
  expect engine.store.get("n").value == :number(2)
  expect engine.try_commit(slow) == "can't run"
}

test "a commit that comes before the read is no conflict" {
  var engine = new_engine()
  late = engine.begin(call_of(increment))
  expect engine.run(increment) == "commit 1"
  expect engine.try_commit(late) == "commit 2"
}

test "write skew is a conflict" {
  var engine = new_engine()
  first = engine.begin(call_of(`if read("a") == nil { write("b", 1) }`))
  _ = engine.step(first)
  expect engine.run(`if read("b") == nil { write("a", 1) }`) == "commit 1"
  expect engine.try_commit(first) == "loss 1 on a to 1"
  expect engine.try_commit(first) == "commit 2"
  expect engine.store.get("b").value == :nil
}

test "an abort that rests on a stale read is rerun" {
  var engine = new_engine()
  audit = engine.begin(call_of(`if read("a") != read("b") { abort("unequal") }`))
  _ = engine.step(audit)
  expect engine.run(`write("a", 1)  write("b", 1)`) == "commit 1"
  expect engine.try_commit(audit) == "loss 1 on a to 1"
  expect engine.try_commit(audit) == "commit 2"
}

test "an abort writes nothing" {
  var engine = new_engine()
  expect engine.run(`write("a", 1)  abort("no")`) == "abort no"
  expect engine.store.get("a").value == :nil and engine.runnable().is_empty()
}

// Has each of the transactions read n, and then lose to a new one.
fn Engine.defeat(edit self, ids: [Id]) {
  for id in ids { _ = @step(id) }
  _ = @run(increment)
  for id in ids { expect @try_commit(id).starts_with("loss") }
}

test "a turn comes with the last allowed loss, and not before" {
  limit = each(1..=4)
  var engine = new_engine(limit)
  slow = engine.begin(call_of(increment))
  for _ in 0..limit {
    expect engine.wake_all() == ""
    engine.defeat([slow])
  }

  expect engine.wake_all() == "0: turn"
}

test "a turn holds back rival commits, but not unrelated ones, readers or aborts" {
  var engine = new_engine(1)
  slow = engine.begin(call_of(increment))
  engine.defeat([slow])
  expect engine.wake_all() == "0: turn"
  _ = engine.step(slow)

  expect engine.run(increment) == "held by 0"
  expect engine.run(`write("n", 7)`) == "held by 0"
  expect engine.run(`write("other", 1)`) == "commit 2"
  expect engine.run(`x = read("n")`) == "commit 3"
  expect engine.run(`write("n", 9)  abort("no")`) == "abort no"
  expect engine.wake_all() == "" and engine.runnable() == [slow]

  expect engine.try_commit(slow) == "commit 4"
  expect engine.wake_all() == "2: loss 1 on n to 4, 3: commit 5, 2: turn"
}

// Says how a rival's commit goes once a protected transaction has taken some steps of `statements`.
// The store has a record at q/m.
fn during_turn(statements: Str, steps: Int, rival: Str) -> Text {
  var engine = Engine.new(Store.new(Map.of_pairs([("q/m", Value.number(1))]), 0, can_scan: true), 1)
  slow = engine.begin(call_of(`n = read("n")  ` + statements))
  engine.defeat([slow])
  expect engine.wake_all() == "0: turn"
  for _ in 0..=steps { _ = engine.step(slow) }

  outcome = engine.run(rival)
  expect engine.try_commit(slow).starts_with("commit")
  outcome
}

const scan_q = `for k, v in scan("q/") { }  `

test during_turn {
  `x = read("q/m")`, 0, `write("q/m", 2)`                     => "commit 2"
  `x = read("q/m")`, 1, `write("q/m", 1)`                     => "held by 0"
  `x = read("q/m")`, 1, `write("a", 1)  delete("q/m")`        => "held by 0"
  `x = read("q/m")`, 1, `write("q/m2", read("q/m"))`          => "commit 2"
  `x = read("a")`, 1, `write("a", 1)`                         => "held by 0"
  `x = read("a")`, 1, `delete("a")`                           => "held by 0"
  `x = read("a")  write("a", 1)`, 2, `write("a", 2)`          => "held by 0"
  `write("a", 1)  x = read("a")`, 2, `write("a", 2)`          => "commit 2"
  scan_q, 0, `write("q/a", 1)`                                => "commit 2"
  scan_q, 1, `delete("q/m")`                                  => "held by 0"
  scan_q, 1, `write("q/a", 1)`                                => "held by 0"
  scan_q, 1, `delete("q/a")`                                  => "held by 0"
  scan_q, 1, `write("q", 1)  write("q0", 1)`                  => "commit 2"
  scan_q, 1, scan_q + `write("a", 1)`                         => "commit 2"
  `write("q/a", 1)  ` + scan_q, 2, `write("q/a", 2)`          => "commit 2"
  `delete("q/m")  ` + scan_q, 2, `write("q/m", 2)`            => "commit 2"
  scan_q + `write("q/a", 1)  ` + scan_q, 3, `write("q/a", 2)` => "held by 0"
}

test "turns go in the order that they were earned, and an abort ends one" {
  var engine = new_engine(1)
  first = engine.begin(call_of(increment))
  second = engine.begin(call_of(`if read("n") == 1 { abort("taken") }`))
  engine.defeat([second, first])
  expect engine.wake_all() == "1: turn"
  expect engine.try_commit(first) == "can't run"
  expect engine.try_commit(second) == "abort taken"
  expect engine.wake_all() == "0: turn"
  expect engine.try_commit(first) == "commit 2"
}
