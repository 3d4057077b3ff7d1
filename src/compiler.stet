// Compiles a procedure's text for the machine, in one pass.
import scan { LineIndex, Scanner }
import ./machine { Instruction, Operation, Procedure }
import ./tokens
import ./values { Operator }

// The operators that chain from left to right, the loosest first.
const chains: List<List<Operator>> = [[:join], [:add, :subtract], [:multiply, :divide, :remainder]]

// A symbol comes before any shorter one that it starts with.
const comparisons: List<Operator> = [:equal, :unequal, :at_most, :less, :at_least, :greater]

// This keeps a script from overflowing the stack.
const max_nesting = 100

// `offset` is where in the script the operation comes from.
data Emitted { operation: Operation, offset: Size }

type Compiler {
  variables: Map<Text, Size> = Map(),
  code: List<Emitted> = [],
  nesting: Int = 0,
  is_in_loop: Bool = false,
}

// Compiles `(parameters) { statements }`. `lines` is an index of the scanner's text.
pub fn compile(name: Str, edit input: Scanner, lines: LineIndex) -> Procedure {
  var compiler = Compiler {}
  tokens.parenthesized(edit input, (edit inside) => compiler.parameter(edit inside))
  parameter_count = compiler.variables.size
  compiler.block(edit input)
  code = compiler.code.map(emitted => {
    Instruction { operation: emitted.operation, line: lines.line_at(emitted.offset) }
  })

  Procedure { name, parameter_count, variable_count: compiler.variables.size, code }
}

fn Compiler.parameter(edit self, edit input: Scanner) {
  start = tokens.next_offset(edit input)
  name = tokens.name(edit input, "a parameter")
  if @variables.has(name) {
    fail input.error_at(start, "there's already a parameter {name}")
  }

  _ = @variable(name)
}

fn Compiler.block(edit self, edit input: Scanner) {
  input.expect_token("\{")
  @nest(input)
  while not input.eat_token("}") { @statement(edit input) }
  @nesting -= 1
}

fn Compiler.statement(edit self, edit input: Scanner) {
  start = tokens.next_offset(edit input)
  if tokens.eat_keyword(edit input, "if") {
    @branches(edit input)
  } else if tokens.eat_keyword(edit input, "write") {
    input.expect_token("(")
    @expression(edit input)
    input.expect_token(",")
    @expression(edit input)
    input.expect_token(")")
    @emit(:write_record, start)
  } else if tokens.eat_keyword(edit input, "delete") {
    @parenthesized(edit input)
    @emit(:push(:nil), start)
    @emit(:write_record, start)
  } else if tokens.eat_keyword(edit input, "abort") {
    @parenthesized(edit input)
    @emit(:abort, start)
  } else {
    name = tokens.name(edit input, "a statement or a closing brace")

    // `for` isn't reserved, since older scripts may have a variable of that name.
    if name == "for" and input.skip_to_token() != '=' { return @scan_loop(edit input, start) }
    input.expect_token("=")
    @assignment(edit input, name, start)
  }
}

// Compiles what follows `name =`. The old value is moved out at its last use, so that `s = s ++ v`
// can add to the text in place. An expression only jumps forward, so nothing sees the nil that's
// left.
fn Compiler.assignment(edit self, edit input: Scanner, name: Str, start: Size) {
  first = @code.size
  @expression(edit input)
  variable = @variable(name)
  if @code[first..].find_last_where(each => each.operation == :load(variable)) is some(last_use) {
    @code[first + last_use].operation = :move(variable)
  }

  @emit(:store(variable), start)
}

// Compiles what follows an `if`, with each `else if` and any `else`.
fn Compiler.branches(edit self, edit input: Scanner) {
  var exits = List<Size>()
  loop {
    start = tokens.next_offset(edit input)
    @expression(edit input)
    skip = @emit(:jump_unless(0), start)
    @block(edit input)
    exits.push(@emit(:jump(0), start))
    @land([skip])
    if not tokens.eat_keyword(edit input, "else") { break }
    if not tokens.eat_keyword(edit input, "if") {
      @block(edit input)
      break
    }
  }

  @land(exits)
}

// Compiles what follows the `for` at `start`.
fn Compiler.scan_loop(edit self, edit input: Scanner, start: Size) {
  if @is_in_loop { fail input.error_at(start, "a loop can't be inside another") }

  key = tokens.name(edit input, "a variable for the key")
  input.expect_token(",")
  value_start = tokens.next_offset(edit input)
  value = tokens.name(edit input, "a variable for the value")
  if value == key {
    fail input.error_at(value_start, "the key and the value need different variables")
  }

  tokens.expect_keyword(edit input, "in")
  tokens.expect_keyword(edit input, "scan")
  @parenthesized(edit input)
  skip = @emit(:scan(0), start)
  @emit(:store(@variable(value)), start)
  @emit(:store(@variable(key)), start)
  @is_in_loop = true
  @block(edit input)
  @is_in_loop = false
  @land([skip])
  @emit(:next_pass, start)
}

fn Compiler.expression(edit self, edit input: Scanner) {
  @nest(input)
  @logic(edit input, :any_of)
  @nesting -= 1
}

// `decisive` is the operand that settles the answer, so that the rest aren't calculated.
table Logic | keyword: Str | decisive: Bool {
  any_of    | "or"         | true
  all_of    | "and"        | false
}

fn Compiler.logic(edit self, edit input: Scanner, logic: Logic) {
  var exits = List<Size>(), has_more = true
  while has_more {
    start = tokens.next_offset(edit input)
    if logic is :any_of { @logic(edit input, :all_of) } else { @negation(edit input) }
    has_more = tokens.eat_keyword(edit input, logic.keyword)
    if not has_more and exits.is_empty() { return }
    exits.push(@emit(:jump_if_is(logic.decisive, 0), start))
  }

  @emit(:push(:truth(not logic.decisive)), input.offset())
  @land(exits)
}

fn Compiler.negation(edit self, edit input: Scanner) {
  start = tokens.next_offset(edit input)
  var negations = 0
  while tokens.eat_keyword(edit input, "not") { negations += 1 }
  @chain(edit input, 0)
  if eat_operator(edit input, comparisons) is some(comparison) {
    @chain(edit input, 0)
    @emit(:apply(comparison), start)
  }

  for _ in 0..negations { @emit(:invert, start) }
}

fn Compiler.chain(edit self, edit input: Scanner, level: Size) {
  operators = chains.get(level) else return @fallbacks(edit input)
  @chain(edit input, level + 1)
  while eat_operator(edit input, operators) is some(operator) {
    start = tokens.next_offset(edit input)
    @chain(edit input, level + 1)
    @emit(:apply(operator), start)
  }
}

// Compiles `a ?? b ?? …`, which is the first operand that isn't nil.
fn Compiler.fallbacks(edit self, edit input: Scanner) {
  var exits = List<Size>()
  @operand(edit input)
  while input.eat_token("??") {
    exits.push(@emit(:jump_if_present(0), input.offset()))
    @operand(edit input)
  }

  @land(exits)
}

fn Compiler.operand(edit self, edit input: Scanner) {
  start = tokens.next_offset(edit input)
  if tokens.eat_literal(edit input) is some(value) {
    @emit(:push(value), start)
  } else if input.eat_token("-") {
    @emit(:push(:number(0)), start)
    @nest(input)
    @operand(edit input)
    @nesting -= 1
    @emit(:apply(:subtract), start)
  } else if input.peek_byte() == '(' {
    @parenthesized(edit input)
  } else if tokens.eat_keyword(edit input, "read") {
    @parenthesized(edit input)
    @emit(:read_record, start)
  } else {
    name = tokens.name(edit input, "a value")
    variable = @variables.get(name) else fail input.error_at(start, "{name} hasn't been set")
    @emit(:load(variable), start)
  }
}

fn Compiler.parenthesized(edit self, edit input: Scanner) {
  input.expect_token("(")
  @expression(edit input)
  input.expect_token(")")
}

fn eat_operator(edit input: Scanner, operators: [Operator]) -> Operator? {
  _ = input.skip_to_token()
  for operator in operators {
    if operator is :add and input.rest.starts_with(Operator.join.symbol) { continue }
    if input.eat(operator.symbol) { return operator }
  }

  none
}

fn Compiler.nest(edit self, input: Scanner) {
  if @nesting >= max_nesting {
    fail input.error("this is nested over {max_nesting} levels deep")
  }

  @nesting += 1
}

// Returns a variable's number, and gives it one if it's new.
fn Compiler.variable(edit self, name: Str) -> Size {
  count = @variables.size
  @variables.get_or_insert(name, count)
}

// Adds an instruction, and returns its position.
fn Compiler.emit(edit self, take operation: Operation, offset: Size) -> ignorable Size {
  @code.push(Emitted { operation, offset })
  @code.size - 1
}

// Points the jumps at these positions to the next instruction that will be added.
fn Compiler.land(edit self, jumps: [Size]) {
  here = @code.size
  for position in jumps {
    @code[position].operation = match @code[position].operation {
      :jump(_) => :jump(here)
      :jump_unless(_) => :jump_unless(here)
      :jump_if_present(_) => :jump_if_present(here)
      :jump_if_is(truth, _) => :jump_if_is(truth, here)
      :scan(_) => :scan(here)
      else => panic("only a jump has a target")
    }
  }
}
