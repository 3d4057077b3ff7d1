import scan
import ./compiler
import ./machine { Call }
import ./tokens

// Returns a call of a procedure that has these statements, and no parameters.
pub fn call_of(statements: Str) -> Call {
  text = "() \{ {statements} }"
  var input = tokens.scanner(text)
  procedure = compiler.compile("p", edit input, scan.LineIndex.new(text)) catch e { panic("{e}") }
  Call { procedure: Frozen.of(procedure), arguments: [] }
}
