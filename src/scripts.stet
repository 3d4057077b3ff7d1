// Reads a script: its procedures, and the commands that interleave their calls.
import scan { LineIndex, Scanner }
import ./compiler
import ./engine { Id }
import ./machine { Call, Procedure }
import ./tokens
import ./values { Value }

const byte_order_mark: [u8; 3] = [0xef, 0xbb, 0xbf]

pub type Command = begin(Call) | step(Id, count: Int) | commit(Id) | finish

// `names` has the name of each transaction, at its id.
pub data Script { names: List<Text>, commands: List<Command>, has_scans: Bool }

type Parser { procedures: Map<Text, Frozen<Procedure>> = Map(), ids: Map<Text, Id> = Map() }

// Reads a script from the bytes of its file.
pub fn parse(take source: List<u8>) -> Script {
  replace_lone_crs(edit source)
  text = decode(source)
  lines = LineIndex.new(text)
  var input = tokens.scanner(text), parser = Parser {}, commands = List<Command>()
  while input.skip_to_token() is not none {
    if tokens.eat_keyword(edit input, "proc") {
      parser.define(edit input, lines)
    } else {
      commands.push(parser.command(edit input))
    }
  }

  has_scans = parser.procedures.any((_, procedure) => procedure.has_scans())
  Script { names: parser.ids.keys(), commands, has_scans }
}

// A lone CR ends a line too, but the scanner only knows LF and CR LF.
fn replace_lone_crs(edit bytes: [u8]) {
  for at in 0..bytes.size {
    if bytes[at] == '\r' and bytes.get(at + 1) != '\n' { bytes[at] = '\n' }
  }
}

// Returns the text that follows any byte-order mark, so columns count from after it.
fn decode(source: [u8]) -> Str {
  bytes = source.strip_prefix(byte_order_mark) else source
  bytes.utf8() else {
    valid = bytes[..bytes.find_invalid_utf8() else panic("it isn't UTF-8")].utf8_lossy()
    fail scan.new(valid).error_at(valid.size, "this isn't UTF-8")
  }
}

fn Parser.define(edit self, edit input: Scanner, lines: LineIndex) {
  start = tokens.next_offset(edit input)
  name = tokens.name(edit input, "a name for the procedure")
  if @procedures.has(name) {
    fail input.error_at(start, "there's already a procedure {name}")
  }

  @procedures[name] = Frozen.of(compiler.compile(name, edit input, lines))
}

fn Parser.command(edit self, edit input: Scanner) -> Command {
  if tokens.eat_keyword(edit input, "begin") {
    @add_transaction(edit input)
    :begin(@call(edit input))
  } else if tokens.eat_keyword(edit input, "step") {
    id = @transaction(edit input)
    start = tokens.next_offset(edit input)
    count = tokens.eat_number(edit input) else 1
    if count < 1 {
      fail input.error_at(start, "the number of steps must be at least 1")
    }

    :step(id, count)
  } else if tokens.eat_keyword(edit input, "commit") {
    :commit(@transaction(edit input))
  } else if tokens.eat_keyword(edit input, "finish") {
    :finish
  } else {
    fail input.error("expected proc, begin, step, commit or finish")
  }
}

fn Parser.add_transaction(edit self, edit input: Scanner) {
  start = tokens.next_offset(edit input)
  name = tokens.name(edit input, "a name for the transaction")
  if @ids.has(name) {
    fail input.error_at(start, "there's already a transaction {name}")
  }

  id = @ids.size
  @ids[name] = id
}

fn Parser.transaction(self, edit input: Scanner) -> Id {
  start = tokens.next_offset(edit input)
  name = tokens.name(edit input, "a transaction")
  @ids.get(name) else fail input.error_at(start, "{name} hasn't begun")
}

fn Parser.call(self, edit input: Scanner) -> Call {
  start = tokens.next_offset(edit input)
  name = tokens.name(edit input, "a procedure to call")
  procedure = @procedures.get(name) else fail input.error_at(start, "{name} hasn't been defined")
  var arguments = List<Value>()
  tokens.parenthesized(edit input, (edit inside) => {
    argument = tokens.eat_literal(edit inside)
      else fail inside.error("expected a number, a text in quotes, true, false or nil")

    arguments.push(argument)
  })

  if arguments.size != procedure.parameter_count {
    expected = procedure.parameter_count.with_noun("argument", "arguments")
    fail input.error_at(start, "{name} takes {expected}, not {arguments.size}")
  }

  Call { procedure, arguments }
}
