// Makes a call with one argument and one more variable. Each operation has a line of its own.
fn assemble(argument: Value, operations: [Operation]) -> Call {
  code = List.filled_by(operations.size, i => Instruction { operation: operations[i], line: i + 1 })
  procedure = Procedure { name: "p", parameter_count: 1, variable_count: 2, code }
  Call { procedure: Frozen.of(procedure), arguments: [argument] }
}

test "a machine stops at each read and write, and then asks to commit" {
  var machine = start(assemble(Value.of_text("k"), [
    :load(0),
    :read_record,
    :store(1),
    :load(0),
    :load(1),
    :push(:number(1)),
    :apply(:subtract),
    :write_record,
  ]))
  expect machine.request == :get("k")
  machine = resume(machine, :number(5))
  expect machine.request == :put("k", :number(4))
  expect resume(machine, :nil).request == :commit
}

test "a condition chooses a branch, and has to be true or false" {
  code: List<Operation> = [:load(0), :jump_unless(4), :push(Value.of_text("yes")), :abort]
  expect start(assemble(:truth(true), code)).request == :abort("yes")
  expect start(assemble(:truth(false), code)).request == :commit
  expect start(assemble(:number(1), code)).request
    == :abort("line 2: a condition must be true or false, not 1")
}

test "only nil is replaced by a fallback" {
  code: List<Operation> = [
    :load(0),
    :jump_if_present(3),
    :push(Value.of_text("other")),
    :read_record,
  ]
  expect start(assemble(:nil, code)).request == :get("other")
  expect start(assemble(Value.of_text(""), code)).request == :get("")
  expect start(assemble(:truth(false), code)).request
    == :abort("line 4: a key must be a text, not false")
}

expect assemble(Value.of_text("k"), []).literal() == `p("k")`
