// Carries out a script's commands on an engine.
import ./engine { Engine, Event, Id }
import ./machine { Call }
import ./scripts { Command }

// A transaction is `idle` if a command names it when it's waiting or has ended.
pub type Report = began(Id, Call) | happened(Event) | idle(Id)

// Runs the commands, and then finishes whatever they've left open. The engine has to be new, so
// that it numbers the transactions as the script does.
pub fn run<E>(commands: [Command], edit engine: Engine, report: fn(Report) fails E) {
  for command in commands {
    match command {
      :begin(call) => report(:began(engine.begin(call), call))
      :step(id, count) => {
        if step(edit engine, id, report) is :cannot_run { report(:idle(id)) }
        for _ in 1..count {
          if step(edit engine, id, report) is :cannot_run { break }
        }
      }
      :commit(id) => {
        var stepped = step(edit engine, id, report)
        if stepped is :cannot_run { report(:idle(id)) }
        while stepped is :accessed { stepped = step(edit engine, id, report) }
      }
      :finish => finish(edit engine, report)
    }
  }

  finish(edit engine, report)
}

// In each round, every transaction that can run takes one step, until all have ended.
fn finish<E>(edit engine: Engine, report: fn(Report) fails E) {
  loop {
    round = engine.runnable()
    if round.is_empty() { return }
    for id in round { _ = step(edit engine, id, report) }
  }
}

type Stepped = accessed | tried_to_end | cannot_run

// Takes one step, and wakes the transactions that it lets go on.
fn step<E>(edit engine: Engine, id: Id, report: fn(Report) fails E) -> Stepped {
  event = engine.step(id) else return :cannot_run
  stepped: Stepped = if event.outcome is :accessed(_) { :accessed } else { :tried_to_end }
  report(:happened(event))
  while engine.wake() is some(woken) { report(:happened(woken)) }
  stepped
}
