// Carries out a script's commands on an engine.
import ./engine { Engine, Event, Id, accounts_for, is_begun }
import ./machine { Call }
import ./scripts { Command }

// A transaction is `idle` if a command names it when it's waiting or has ended.
pub type Report = began(Id, Call) | happened(Event) | idle(Id)

// True if the report tells all that the engine did between these two states.
pub spec fn Report.tells(self, before: Engine, after: Engine) -> Bool {
  match self {
    :began(id, call) => is_begun(id, call, before, after)
    :happened(event) => accounts_for(event.id, event.outcome, before, after)
    :idle(_) => identical(after, before)
  }
}

// Hears of each change to an engine, once and in order. It's a trait, and not a closure, so that
// claims can say how what it keeps stands to the engine.
pub trait Listener {
  type Failure
  spec is_up_to_date(self, engine: Engine) -> Bool

  hear(edit self, report: Report, before: ProofOnly<Engine>, after: ProofOnly<Engine>)
    fails Self.Failure
    proved require @is_up_to_date(before) and report.tells(before, after)
    claim if succeeds { @is_up_to_date(after) }
}

// What holds between any two steps.
pub spec fn is_at_rest<L: Listener>(engine: Engine, listener: L) -> Bool {
  engine.is_settled() and listener.is_up_to_date(engine)
}

// Runs the commands, and then finishes whatever they've left open. The engine has to be new, so
// that it numbers the transactions as the script does.
pub fn run<L: Listener>(commands: [Command], edit engine: Engine, edit listener: L)
    fails L.Failure {
  proved require is_at_rest(engine, listener)

  // Every transaction has committed or aborted, and the listener has missed nothing.
  claim if succeeds { engine.has_ended_all() and listener.is_up_to_date(engine) }

  for command in commands { perform(command, edit engine, edit listener) }

  finish(edit engine, edit listener)
}

fn perform<L: Listener>(command: Command, edit engine: Engine, edit listener: L) fails L.Failure {
  proved require is_at_rest(engine, listener)
  claim if succeeds { is_at_rest(engine, listener) }

  match command {
    :begin(call) => {
      spec before = engine
      id = engine.begin(call)
      listener.hear(:began(id, call), proof_only(before), proof_only(engine))
    }
    :step(id, count) => {
      if step(edit engine, id, edit listener) is :cannot_run {
        report_idle(id, engine, edit listener)
      }

      for _ in 1..count {
        if step(edit engine, id, edit listener) is :cannot_run { break }
      }
    }
    :commit(id) => {
      var stepped = step(edit engine, id, edit listener)
      if stepped is :cannot_run { report_idle(id, engine, edit listener) }
      while stepped is :accessed {
        decreases (
          engine.tries_left(),
          engine.steps_left(),
          if stepped is :accessed { 1 } else { 0 },
        )

        stepped = step(edit engine, id, edit listener)
      }
    }
    :finish => finish(edit engine, edit listener)
  }
}

fn report_idle<L: Listener>(id: Id, engine: Engine, edit listener: L) fails L.Failure {
  proved require listener.is_up_to_date(engine)

  listener.hear(:idle(id), proof_only(engine), proof_only(engine))
}

// In each round, every transaction that can run takes one step, until all have ended.
fn finish<L: Listener>(edit engine: Engine, edit listener: L) fails L.Failure {
  proved require is_at_rest(engine, listener)
  claim if succeeds { is_at_rest(engine, listener) and engine.has_ended_all() }

  loop {
    decreases (engine.tries_left(), engine.steps_left())

    round = engine.runnable()
    if round.is_empty() { return }
    spec before = engine
    for done, id in round {
      invariant if done == 0 {
        identical(engine, before)
      } else {
        engine.is_nearer_end_than(before)
      }

      _ = step(edit engine, id, edit listener)
    }
  }
}

type Stepped = accessed | tried_to_end | cannot_run

// Takes one step, and wakes the transactions that it lets go on.
fn step<L: Listener>(edit engine: Engine, id: Id, edit listener: L) -> Stepped fails L.Failure {
  proved require is_at_rest(engine, listener)
  claim if succeeds { is_at_rest(engine, listener) }
  claim if succeeds { (result is :cannot_run) == not (old engine).can_step(id) }
  claim if succeeds and result is :cannot_run { identical(engine, old engine) }
  claim if succeeds and result is not :cannot_run { engine.is_nearer_end_than(old engine) }

  spec first = engine
  event = engine.step(id) else return :cannot_run
  stepped: Stepped = if event.outcome is :accessed(_) { :accessed } else { :tried_to_end }
  listener.hear(:happened(event), proof_only(first), proof_only(engine))
  loop {
    decreases (engine.tries_left(), engine.steps_left())

    spec before = engine
    woken = engine.wake() else return stepped
    listener.hear(:happened(woken), proof_only(before), proof_only(engine))
  }
}
