import ./helpers { call_of }

const increment = `write("n", read("n") ?? 0 + 1)`

fn new_engine() -> Engine { Engine.new(Store.new(Map(), 0)) }

// Steps a transaction until it has tried to commit, and says how that went.
fn Engine.try_commit(edit self, id: Id) -> Text {
  while @step(id) is some(event) {
    match event.outcome {
      :accessed(_) => {}
      :committed(win) => return "commit {win.number}"
      :aborted(reason) => return "abort {reason}"
      :lost(loss) => return "loss {loss.count} on {loss.key} to {loss.changed_by}"
    }
  }

  "can't run"
}

fn Engine.run(edit self, statements: Str) -> Text {
  id = @begin(call_of(statements))
  @try_commit(id)
}

test "the loser of a race reruns, so no update is lost" {
  var engine = new_engine()
  slow = engine.begin(call_of(increment))
  _ = engine.step(slow)
  expect engine.run(increment) == "commit 1"
  expect engine.try_commit(slow) == "loss 1 on n to 1"
  expect engine.runnable() == [slow]
  expect engine.try_commit(slow) == "commit 2"
  expect engine.store.get("n").value == :number(2)
  expect engine.try_commit(slow) == "can't run"
}

test "a commit that comes before the read is no conflict" {
  var engine = new_engine()
  late = engine.begin(call_of(increment))
  expect engine.run(increment) == "commit 1"
  expect engine.try_commit(late) == "commit 2"
}

test "write skew is a conflict" {
  var engine = new_engine()
  first = engine.begin(call_of(`if read("a") == nil { write("b", 1) }`))
  _ = engine.step(first)
  expect engine.run(`if read("b") == nil { write("a", 1) }`) == "commit 1"
  expect engine.try_commit(first) == "loss 1 on a to 1"
  expect engine.try_commit(first) == "commit 2"
  expect engine.store.get("b").value == :nil
}

test "an abort that rests on a stale read is rerun" {
  var engine = new_engine()
  audit = engine.begin(call_of(`if read("a") != read("b") { abort("unequal") }`))
  _ = engine.step(audit)
  expect engine.run(`write("a", 1)  write("b", 1)`) == "commit 1"
  expect engine.try_commit(audit) == "loss 1 on a to 1"
  expect engine.try_commit(audit) == "commit 2"
}

test "an abort writes nothing" {
  var engine = new_engine()
  expect engine.run(`write("a", 1)  abort("no")`) == "abort no"
  expect engine.store.get("a").value == :nil and engine.runnable().is_empty()
}
