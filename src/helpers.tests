// What the tests of several modules share.
import bytes
import crc
import scan
import ./attempts { Attempt }
import ./commit_log { Commit }
import ./compiler
import ./engine { Engine, LossLimit }
import ./framing
import ./machine { Call }
import ./schedule { Listener, Report }
import ./scripts
import ./store { Store }
import ./tokens
import ./transcript { Transcript }
import ./values { Value }

// Returns a call of a procedure that has these statements. Each argument comes with its parameter's
// name. It fails if the statements have a mistake.
pub fn call_of(statements: Str, arguments: [(Str, Value)] = []) -> Call {
  text = "({arguments.map(((name, _)) => name).join(", ")}) \{ {statements} }"
  var input = tokens.scanner(text)
  procedure = compiler.compile("p", edit input, scan.LineIndex.new(text))
  Call { procedure: Frozen.of(procedure), arguments: arguments.map(((_, value)) => value) }
}

// Returns a store that has had five commits, and has the number 1 under each key.
pub fn store_with(keys: [Text], can_scan: Bool = false) -> Store {
  Store.new(Map.of(keys, key => (copy key, Value.number(1))), 5, can_scan)
}

// Runs the statements up to their commit.
pub fn attempt_at(statements: Str, store: Store) -> Attempt {
  var attempt = Attempt.new(call_of(statements))
  while attempt.step(store) is not none {}
  attempt
}

pub fn commit(statements: Str, edit store: Store) { store.commit(attempt_at(statements, store)) }

type Recording { reports: List<Report> = [] }

Recording is Listener {
  spec fn is_up_to_date(self, _engine: Engine) -> Bool { true }

  fn hear(edit self, report: Report, _before: ProofOnly<Engine>, _after: ProofOnly<Engine>) {
    @reports.push(report)
  }
}

// What a script reported and printed, and the store that it left.
pub data Played { reports: List<Report>, output: Text, store: Store }

// Runs a script on an empty store, in memory.
pub fn play(text: Str, turn_after: LossLimit, is_quiet: Bool = false) -> Played {
  script = scripts.parse(text.bytes)
  var running = Engine.new(Store.new(Map(), 0, script.has_scans), turn_after)
  var recording = Recording {}
  schedule.run(script.commands, edit running, edit recording)

  var lines = Transcript.new(script.names, is_quiet), output = ""
  for report in recording.reports { lines.add(report, edit output) }
  Played { reports: recording.reports, output: output + lines.summary(), store: running.store }
}

// Gives the commit arguments that spell a frame's header, if its own frame is at `start`.
pub fn spelling_header(take commit: Commit, start: Size) -> Commit {
  // A number this large is stored as its 8 bytes, which leaves just the header's checksum to forge.
  marker = 1 << 56
  commit.arguments = [:number(marker), :number(marker)]
  payload = bytes.encode(commit)
  at = payload.find_bytes(u64(marker).le_bytes()) else panic("it's among the arguments")
  offset = u64(start + framing.header_size + at)
  checksum = crc.crc32c(crc.crc32c(0, offset.le_bytes()), payload[at..at + 12])
  commit.arguments[1] = :number(marker + Int(checksum))
  commit
}
