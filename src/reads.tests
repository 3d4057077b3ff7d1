import ./helpers { commit, store_with }

// Returns the conflict of a scan of q/ that skips q/own, with commits before it and after it.
fn conflict_of(before: Str, first: Str, second: Str) -> Text {
  var store = store_with(["q/m"], can_scan: true), reads = Reads.new()
  commit(before, edit store)
  reads.scan("q/", Set.of(["q/own"]), store)
  commit(first, edit store)
  commit(second, edit store)
  reads.first_conflict(store) else "no conflict"
}

test conflict_of {
  `write("q/a", 1)  delete("q/m")`, "", "" => "no conflict"
  "", `write("q", 1)`, `write("q0", 1)`    => "no conflict"
  "", `write("q/own", 1)`, ""              => "no conflict"
  "", `write("q/own", 1)`, `delete("q/z")` => "q/z"
  "", `write("q/", 1)`, ""                 => "q/"
  "", `write("q/m", 1)`, ""                => "q/m"
  "", `delete("q/m")`, ""                  => "q/m"
  "", `write("q/b", 1)`, `delete("q/b")`   => "q/b"
  "", `write("q/m", 2)`, `write("q/b", 1)` => "q/b"
}

test "a conflict is about the earliest stale read or scan" {
  var store = store_with(["b/1", "d/1"], can_scan: true), reads = Reads.new()
  _ = reads.get("e", store)
  reads.scan("d/", Set(), store)
  reads.scan("c/", Set(), store)
  _ = reads.get("b/2", store)
  reads.scan("b/", Set(), store)
  _ = reads.get("a", store)
  for key in ["a", "b/1", "b/0", "b/2", "c/1", "d/1", "e"] {
    commit("write(\"{key}\", 2)", edit store)
    expect reads.first_conflict(store) == key
  }
}

test "a key keeps the value or the absence that was first seen" {
  var store = store_with(["a/1", "a/x/1"], can_scan: true), reads = Reads.new()
  _ = reads.get("a/1", store)
  reads.scan("a/x/", Set(), store)
  commit(`delete("a/1")  write("a/x/1", 2)  write("a/x/2", 2)  write("a/2", 2)`, edit store)
  if each(false, true) { reads.scan("a/", Set(), store) }
  expect reads.get("a/1", store) == :number(1) and reads.get("a/x/1", store) == :number(1)
  expect reads.get("a/x/2", store) == :nil and reads.get("a/2", store) == :number(2)
}
