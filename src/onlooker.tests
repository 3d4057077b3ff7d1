// Checks the rules from outside. It reads only what a run prints, runs each winner alone, and so
// knows what `log` and `dump` have to print afterward.
import ./jobs { Job, Writes }

// A commit, as a retry would name it.
data Change { transaction: Text, number: Int }

// `reads` has the records that this attempt has read, and how many commits came before each read.
data Watched {
  job: Job,
  reads: Map<Text, Int> = Map(),
  written: Set<Text> = Set(),
  losses: Int = 0,
}

pub type Onlooker {
  records: Map<Text, Int> = Map(),
  last_changes: Map<Text, Change> = Map(),
  log_lines: List<Text> = [],
  open: Map<Text, Watched> = Map(),
  holder: Text? = none,
}

pub fn Onlooker.new() -> Onlooker { Onlooker {} }

pub fn Onlooker.log(self) -> Text { @log_lines.join("") }

pub fn Onlooker.dump(self) -> Text {
  @records.keys().sorted().map(key => "\"{key}\" = {@records[key]}\n").join("")
}

// Follows a whole run of the jobs' script, which mustn't be a quiet one.
pub fn Onlooker.watch(edit self, jobs: [Job], turn_after: Int, output: Str) {
  for id, job in jobs { @open["t{id}"] = Watched { job } }
  for line in output.lines() {
    (name, some(news)) = line.cut(' ') else panic("each line starts with a name")
    if name == "done:" { continue }
    expect @open.has(name) == (news != "has already ended")
    if @open.has(name) { @follow(name, news, turn_after) }
  }

  expect @open.is_empty() and @holder is none
}

fn Onlooker.follow(edit self, name: Str, news: Str, turn_after: Int) {
  seen = copy @open[name]
  words = news.words().list()
  match words[0] {
    "begins" => expect news == "begins {seen.job.literal()}"
    "reads" => {
      key = words[1].trim_chars("\"")
      if not seen.written.has(key) and not seen.reads.has(key) {
        expect words[3] == literal(@records.get(key))
        @open[name].reads[key] = @log_lines.size
      }
    }
    "writes" | "deletes" => @open[name].written.add(words[1].trim_chars("\""))
    "commits" => {
      expect @first_stale(seen) is none and news == "commits as #{@log_lines.size + 1}"
      expect @holder is none or @holder == name or seen.written.is_empty()
      @record(name, seen.job, seen.job.run_alone(edit @records) else panic("alone, it aborts"))
      @end(name)
    }
    "aborts:" => {
      expect @first_stale(seen) is none and seen.job.run_alone(edit @records) is none
      @end(name)
    }
    "retries:" => {
      key = @first_stale(seen) else panic("nothing that it read has changed")
      rival = "{@last_changes[key].transaction} in #{@last_changes[key].number}"
      losses = seen.losses + 1
      reward = if losses == turn_after { ", which earns a protected turn" } else { "" }
      expect news == "retries: \"{key}\" was changed by {rival} (loss {losses}{reward})"
      expect @holder != name and losses <= turn_after
      @open[name] = Watched { job: seen.job, losses }
    }
    "starts" => {
      expect @holder is none and seen.losses == turn_after
      @holder = name
    }
    else => {
      holder = copy @holder else panic("nobody waits unless there's a turn")
      expect holder != name
      expect news == "is still waiting" or news == "is held back by the protected turn of {holder}"
    }
  }
}

fn Onlooker.first_stale(self, seen: Watched) -> Text? {
  for key, commits_before in seen.reads {
    if @last_changes.get(key) is some(change) and change.number > commits_before { return key }
  }

  none
}

fn Onlooker.record(edit self, name: Str, job: Job, writes: Writes) {
  number = @log_lines.size + 1
  for key, _ in writes { @last_changes[key] = Change { transaction: name, number } }
  listed = writes.map((key, value) => "\"{key}\" = {literal(value)}").join(", ")
  effect = if writes.is_empty() { "no writes" } else { listed }
  @log_lines.push("#{number} {name} {job.literal()}: {effect}\n")
}

fn Onlooker.end(edit self, name: Str) {
  @open.swap_remove(name)
  if @holder == name { @holder = none }
}

fn literal(value: Int?) -> Text {
  if value is some(number) { "{number}" } else { "nil" }
}
