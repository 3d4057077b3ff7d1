// Runs a compiled procedure. A machine never touches a record. It calculates until it needs
// something done, and then stops with a request, so what it does depends only on its call and on
// the answers that it's given.
import ./values { Fault, Operator, Value }

// The operations of a stack machine. Every jump goes forward, and only `next_pass` goes back, once
// for each record that the latest scan found. So every procedure ends.
pub type Operation =
  | push(Value)
  | load(Size)
  | move(Size)  // Loads a variable that's about to be set, and leaves it nil.
  | store(Size)
  | apply(Operator)
  | invert
  | jump(Size)
  | jump_unless(Size)       // Pops a truth value, and jumps if it's false.
  | jump_if_present(Size)   // Jumps if the top value isn't nil, and otherwise pops it.
  | jump_if_is(Bool, Size)  // Jumps if the top value is this truth value, and otherwise pops it.
  | read_record
  | write_record
  | abort
  | scan(Size)  // Pops a prefix, and jumps over the loop's block to its `next_pass`.
  | next_pass   // If the scan has a record left, pushes it and goes back to the block.

fn Operation.goes_forward(self, position: Int) -> Bool {
  match self {
    :jump(target) | :jump_unless(target) | :jump_if_present(target) | :jump_if_is(_, target) =>
      target > position
    :scan(target) => target > position
    else => true
  }
}

pub data Instruction { operation: Operation, line: Int }

// The parameters are the first variables, and the others start as nil.
pub data Procedure {
  name: Text,
  parameter_count: Size,
  variable_count: Size,
  code: List<Instruction>,
} where every position, instruction in code { instruction.operation.goes_forward(position) }

pub fn Procedure.has_scans(self) -> Bool { @code.any(each => each.operation is :scan(_)) }

pub data Call { procedure: Frozen<Procedure>, arguments: List<Value> }

pub type Request = get(Text) | put(Text, Value) | scan(Text) | commit | abort(Text)

// A record that a scan found.
pub data Row { key: Text, value: Value }

pub type Machine {
  pub readonly request: Request = :commit,
  procedure: Frozen<Procedure>,
  variables: List<Value>,
  stack: List<Value> = [],
  next: Size = 0,
  block_start: Size = 0,      // Of the latest loop. Loops don't nest.
  rows_left: List<Row> = [],  // The next one is at the end.
}

// It won't make more reads, writes and scans than this.
pub spec fn Machine.steps_left(self) -> Int {
  claim result >= 0

  match @request {
    :get(_) | :put(_, _) => @distance_to_end(@rows_left.size) + 1
    :scan(_) => @distance_to_end(Size.max_items()) + 1 + (Size.max_items() + 2)
    :commit | :abort(_) => 0
  }
}

// A number whose three digits are the code that may still run, the rows left, and the code after
// this point. A digit only rises when one before it falls.
spec fn Machine.distance_to_end(self, rows: Int) -> Int {
  base = Size.max_items() + 2
  size = @procedure.code.size
  (max(size - @passed_for_good(), 0) * base + rows) * base + max(size - @next, 0)
}

// The machine never goes back to the code before this position.
spec fn Machine.passed_for_good(self) -> Int { min(@block_start, @next) }

// Returns the call as a script would spell it.
pub fn Call.literal(self) -> Text {
  "{@procedure.name}({@arguments.map(argument => argument.literal()).join(", ")})"
}

// Returns a machine that has stopped at the call's first request.
pub fn start(call: Call) -> Machine {
  var variables = copy call.arguments
  variables.grow_to(call.procedure.variable_count, :nil)
  var machine = Machine { procedure: call.procedure, variables }
  machine.request = machine.run()
  machine
}

// Goes on to the next request. `answer` is the record's value after a get, and nil after a put.
pub fn resume(take machine: Machine, answer: Value) -> Machine {
  require machine.request is :get(_) | :put(_, _)
  claim result.steps_left() < (old machine).steps_left()

  if machine.request is :get(_) { machine.stack.push(answer) }
  machine.request = machine.run()
  machine
}

// Goes on from a scan to the next request. `rows` is what the scan found, in order.
pub fn resume_scan(take machine: Machine, take rows: List<Row>) -> Machine {
  require machine.request is :scan(_)
  claim result.steps_left() < (old machine).steps_left()

  rows.reverse()
  machine.rows_left = rows
  machine.request = machine.run()
  machine
}

fn Machine.run(edit self) -> Request {
  claim terminates
  claim @procedure == old @procedure
  claim if result is :get(_) | :put(_, _) {
    @distance_to_end(@rows_left.size) < (old self).distance_to_end((old @rows_left).size)
  }

  claim if result is :scan(_) {
    (old self).passed_for_good() < @passed_for_good() <= @procedure.code.size
  }

  procedure = copy @procedure
  while procedure.code.get(@next) is some(instruction) {
    invariant @distance_to_end(@rows_left.size) <= (old self).distance_to_end((old @rows_left).size)
    decreases @distance_to_end(@rows_left.size)

    @next += 1
    request = @execute(instruction.operation) catch fault {
      return :abort("line {instruction.line}: {fault.reason}")
    }

    if request is some(made) { return made }
  }

  :commit
}

fn Machine.execute(edit self, operation: Operation) -> Request? {
  match operation {
    :push(value) => @stack.push(value)
    :load(variable) => @stack.push(@variables[variable])
    :move(variable) => @stack.push(replace(edit @variables[variable], :nil))
    :store(variable) => @variables[variable] = @pop()
    :apply(operator) => {
      right = @pop()
      left = @pop()
      @stack.push(operator.apply(left, right))
    }
    :invert => {
      truth = condition(@pop())
      @stack.push(:truth(not truth))
    }
    :jump(target) => @next = target
    :jump_unless(target) => if not condition(@pop()) { @next = target }
    :jump_if_present(target) => {
      value = @pop()
      if value is not :nil {
        @stack.push(value)
        @next = target
      }
    }
    :jump_if_is(truth, target) => if condition(@pop()) == truth {
      @stack.push(:truth(truth))
      @next = target
    }
    :read_record => return :get(text_for("a key", @pop()))
    :write_record => {
      value = @pop()
      return :put(text_for("a key", @pop()), value)
    }
    :abort => return :abort(text_for("a reason to abort", @pop()))
    :scan(target) => {
      prefix = text_for("a prefix", @pop())
      (@block_start, @next) = (@next, target)
      return :scan(prefix)
    }
    :next_pass => if @rows_left.pop() is some(row) {
      @stack.push(Value.of_text(row.key))
      @stack.push(row.value)
      @next = @block_start
    }
  }

  none
}

fn Machine.pop(edit self) -> Value {
  @stack.pop() else panic("compiled code pushes each operand before it's used")
}

fn condition(value: Value) -> Bool {
  :truth(truth) = value
    else fail Fault { reason: "a condition must be true or false, not {value.literal()}" }

  truth
}

fn text_for(purpose: Str, take value: Value) -> Text {
  :text(text) = value else fail Fault { reason: "{purpose} must be a text, not {value.literal()}" }
  text.into_owned()
}
