import ./helpers { attempt_at, call_of, commit, store_with }

test "writes are private until the commit, but their writer sees them" {
  var store = store_with(["a"])
  attempt = attempt_at(`write("a", 2)  write("b", read("a") * 10)`, store)
  expect store.get("a").value == :number(1) and store.get("b").value == :nil
  expect attempt.reads.is_empty()

  store.commit(attempt)
  expect store.get("b") == Record { value: :number(20), version: 6 }
}

test "a record that's read twice gives the same value, and the change is still caught" {
  var store = store_with(["a"]), attempt = Attempt.new(call_of(`x = read("a") + read("a")`))
  expect attempt.step(store) == :got("a", :number(1))
  commit(`write("a", 2)`, edit store)
  expect attempt.step(store) == :got("a", :number(1))
  expect attempt.first_conflict(store) == "a"
}

// Returns the conflict of an attempt that read a and the missing b before these commits.
fn conflict_after(first: Str, second: Str) -> Text {
  var store = store_with(["a"])
  attempt = attempt_at(`x = read("a")  y = read("b")  write("c", 1)`, store)
  commit(first, edit store)
  commit(second, edit store)
  attempt.first_conflict(store) else "no conflict"
}

test conflict_after {
  `write("c", 2)`, `x = read("a")` => "no conflict"
  `write("b", 2)`, `write("a", 2)` => "a"
  `delete("a")`, ""                => "a"
  `write("a", 2)`, `write("a", 1)` => "a"
  `write("b", 2)`, `delete("b")`   => "b"
}
