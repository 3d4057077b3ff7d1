// The commands that print a store without changing it.
import ./commit_log { Commit, Recovered }
import ./output { Output }

// Prints each record, in the order of their keys.
pub fn print_records(folder: Path) {
  var recovered = Recovered.new(), out = Output {}
  commit_log.read(folder, commit => recovered.apply(commit))
  for key in recovered.values.keys().sorted() {
    out.text.add("\"{key}\" = {recovered.values[key].literal()}\n")
    out.print_if_full()
  }

  out.print()
}

// Prints each commit, in order. The lines are kept until it has let go of the store.
pub fn print_commits(folder: Path) {
  var full = List<Output>(), out = Output {}
  commit_log.read(folder, commit => {
    out.text.add(describe(commit))
    if out.is_full() { full.push(replace(edit out, Output {})) }
  }) catch e {
    print_all(full)  // A damaged log may still show some of its commits.
    fail e
  }

  print_all(full)
  out.print()
}

fn print_all(take pieces: List<Output>) {
  for edit piece in pieces { piece.print() }
}

fn describe(commit: Commit) -> Text {
  arguments = commit.arguments.map(argument => argument.literal()).join(", ")
  writes = commit.writes.map((key, value) => "\"{key}\" = {value.literal()}")
  effect = if writes.is_empty() { "no writes" } else { writes.join(", ") }
  "#{commit.number} {commit.transaction} {commit.procedure}({arguments}): {effect}\n"
}
