import scan
import ./compiler
import ./engine { Engine }
import ./machine { Call }
import ./schedule { Listener, Report }
import ./scripts { Command }
import ./tokens

// Returns a call of a procedure that has these statements, and no parameters.
pub fn call_of(statements: Str) -> Call {
  text = "() \{ {statements} }"
  var input = tokens.scanner(text)
  procedure = compiler.compile("p", edit input, scan.LineIndex.new(text)) catch e { panic("{e}") }
  Call { procedure: Frozen.of(procedure), arguments: [] }
}

type Recording { reports: List<Report> = [] }

Recording is Listener {
  spec fn is_up_to_date(self, _engine: Engine) -> Bool { true }

  fn hear(edit self, report: Report, _before: ProofOnly<Engine>, _after: ProofOnly<Engine>) {
    @reports.push(report)
  }
}

// Runs the commands, and returns all that was reported.
pub fn reports_of(commands: [Command], edit running: Engine) -> List<Report> {
  var recording = Recording {}
  schedule.run(commands, edit running, edit recording)
  recording.reports
}
