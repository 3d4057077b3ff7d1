// Words what happens in a run, a line for each thing.
import ./engine { Event, Id, Outcome }
import ./schedule { Report }

pub type Transcript {
  pub readonly names: List<Text>,
  is_quiet: Bool,
  pub readonly winners: Map<Size, Id> = Map(),  // By the numbers of their commits.
  pub readonly ended: Set<Id> = Set(),
  retries: Int = 0,
  turns: Int = 0,
}

// A quiet transcript leaves out the begins, reads, scans and writes.
pub fn Transcript.new(take names: List<Text>, is_quiet: Bool) -> Transcript {
  Transcript { names, is_quiet }
}

// Adds the report's line to `out`.
pub fn Transcript.add(edit self, report: Report, edit out: Text) {
  claim every number: Size {
    @winners.has(number)
      == ((old @winners).has(number)
        or (report is :happened(Event { outcome: :committed(win), .. }) and win.number == number))
  }

  claim every id: Id {
    @ended.has(id)
      == ((old @ended).has(id)
        or (report is :happened(event) and event.id == id and event.outcome.is_ending()))
  }

  match report {
    :began(id, call) => if not @is_quiet { out.add("{@names[id]} begins {call.literal()}\n") }
    :idle(id) => {
      state = if @ended.has(id) { "has already ended" } else { "is still waiting" }
      out.add("{@names[id]} {state}\n")
    }
    :happened(event) => {
      @count(event.id, event.outcome)
      if not (@is_quiet and event.outcome is :accessed(_)) {
        out.add("{@names[event.id]} {@describe(event.outcome)}\n")
      }
    }
  }
}

pub fn Transcript.summary(self) -> Text {
  counts = [
    @winners.size.with_noun("commit", "commits"),
    (@ended.size - @winners.size).with_noun("abort", "aborts"),
    @retries.with_noun("retry", "retries"),
    @turns.with_noun("protected turn", "protected turns"),
  ]

  "done: {counts.join(", ")}\n"
}

fn Transcript.count(edit self, id: Id, outcome: Outcome) {
  match outcome {
    :committed(win) => {
      @winners[win.number] = id
      @ended.add(id)
    }
    :aborted(_) => @ended.add(id)
    :lost(_) => @retries += 1
    :began_turn => @turns += 1
    :accessed(_) | :held_back(_) => {}
  }
}

fn Transcript.describe(self, outcome: Outcome) -> Text {
  match outcome {
    :accessed(:got(key, value)) => "reads \"{key}\" = {value.literal()}"
    :accessed(:put(key, :nil)) => "deletes \"{key}\""
    :accessed(:put(key, value)) => "writes \"{key}\" = {value.literal()}"
    :accessed(:scanned(prefix, count)) =>
      "scans \"{prefix}\": {count.with_noun("record", "records")}"
    :committed(win) => "commits as #{win.number}"
    :aborted(reason) => "aborts: {reason}"
    :lost(loss) => {
      rival = @winners.get(loss.changed_by) else panic("only this run's commits cause conflicts")
      cause = "\"{loss.key}\" was changed by {@names[rival]} in #{loss.changed_by}"
      reward = if loss.earns_turn { ", which earns a protected turn" } else { "" }
      "retries: {cause} (loss {loss.count}{reward})"
    }
    :held_back(holder) => "is held back by the protected turn of {@names[holder]}"
    :began_turn => "starts its protected turn"
  }
}
