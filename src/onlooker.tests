// The tests' model of the rules, which shares no code with the engine. It reads only what a run
// prints, runs each winner alone, and so knows what has to be stored afterward.
//
// schedule.tests holds the engine's own commits and records to it. scenes/interleavings.tests does
// the same for what `log` and `dump` print, after two runs and power cuts.
import ./jobs { Job, Writes }

// A commit, as a retry would name it.
data Change { transaction: Text, number: Int }

// A read of a key or a scan of a prefix, with the store and the attempt's writes as they were then.
data Look {
  target: Text,
  is_scan: Bool,
  records: Map<Text, Int>,
  commits_before: Int,
  written: Writes,
}

fn Look.has_read(self, key: Str) -> Bool {
  not @written.has(key) and if @is_scan { key.starts_with(@target) } else { key == @target }
}

data Watched { job: Job, looks: List<Look> = [], written: Writes = Map(), losses: Int = 0 }

// What the attempt has to find under a key that it has written, read or scanned.
fn Watched.value_of(self, key: Str) -> Int? {
  if @written.get(key) is some(value) { return value }
  first = @looks.first_where(look => look.has_read(key)) else panic("it hasn't looked there")
  first.records.get(key)
}

fn Watched.count_under(self, prefix: Str) -> Int {
  var keys = Set.of(@written.keys())
  for look in @looks { keys.extend(look.records.keys()) }
  keys.count(key => key.starts_with(prefix) and @value_of(key) is not none)
}

pub type Onlooker {
  pub readonly records: Map<Text, Int> = Map(),
  pub readonly commits: List<Writes> = [],
  last_changes: Map<Text, Change> = Map(),
  log_lines: List<Text> = [],
  open: Map<Text, Watched> = Map(),
  holder: Text? = none,
}

pub fn Onlooker.new() -> Onlooker { Onlooker {} }

pub fn Onlooker.log(self) -> Text { @log_lines.join("") }

pub fn Onlooker.dump(self) -> Text {
  @records.keys().sorted().map(key => "\"{key}\" = {@records[key]}\n").join("")
}

// Follows a whole run of the jobs' script, which mustn't be a quiet one.
pub fn Onlooker.watch(edit self, jobs: [Job], turn_after: Int, output: Str) {
  for id, job in jobs { @open["t{id}"] = Watched { job } }
  for line in output.lines() {
    (name, some(news)) = line.cut(' ') else panic("each line starts with a name")
    if name == "done:" { continue }
    expect @open.has(name) == (news != "has already ended")
    if @open.has(name) { @follow(name, news, turn_after) }
  }

  expect @open.is_empty() and @holder is none
}

fn Onlooker.follow(edit self, name: Str, news: Str, turn_after: Int) {
  (job, losses) = (@open[name].job, @open[name].losses)
  words = news.words().list()
  match words[0] {
    "begins" => expect news == "begins {job.literal()}"
    "reads" => {
      key = words[1].trim_chars("\"")
      @look(name, key, is_scan: false)
      expect words[3] == literal(@open[name].value_of(key))
    }
    "scans" => {
      prefix = words[1].trim_suffix(":").trim_chars("\"")
      @look(name, prefix, is_scan: true)
      count = @open[name].count_under(prefix)
      expect news == "scans \"{prefix}\": {count} {if count == 1 { "record" } else { "records" }}"
    }
    "writes" => @open[name].written[words[1].trim_chars("\"")] = words[3].to_int()
    "deletes" => @open[name].written[words[1].trim_chars("\"")] = none
    "commits" => {
      expect @first_stale(name) is none and news == "commits as #{@commits.size + 1}"
      expect not @must_wait(name)
      writes = job.run_alone(edit @records) else panic("alone, it aborts")
      expect writes == @open[name].written
      @record(name, job, writes)
      @end(name)
    }
    "aborts:" => {
      expect @first_stale(name) is none and job.run_alone(edit @records) is none
      @end(name)
    }
    "retries:" => {
      key = @first_stale(name) else panic("nothing that it read has changed")
      rival = "{@last_changes[key].transaction} in #{@last_changes[key].number}"
      count = losses + 1
      reward = if count == turn_after { ", which earns a protected turn" } else { "" }
      expect news == "retries: \"{key}\" was changed by {rival} (loss {count}{reward})"
      expect @holder != name and count <= turn_after and not @must_wait(name)
      @open[name] = Watched { job, losses: count }
    }
    "starts" => {
      expect @holder is none and losses == turn_after
      @holder = name
    }
    else => {
      holder = copy @holder else panic("nobody waits unless there's a turn")
      expect holder != name
      if news != "is still waiting" {
        expect news == "is held back by the protected turn of {holder}" and @must_wait(name)
      }
    }
  }
}

// True if the transaction has written a key that another has read or scanned on its turn. No job
// aborts after it has written.
fn Onlooker.must_wait(self, name: Str) -> Bool {
  holder = @holder else return false
  holder != name
    and @open[name].written.any((key, _) => @open[holder].looks.any(look => look.has_read(key)))
}

fn Onlooker.look(edit self, name: Str, target: Str, is_scan: Bool) {
  edit seen = @open[name]
  commits_before = @commits.size
  seen.looks.push(Look {
    target,
    is_scan,
    records: @records,
    commits_before,
    written: seen.written,
  })
}

fn Onlooker.first_stale(self, name: Str) -> Text? {
  for look in @open[name].looks {
    changed = @last_changes.filter((key, change) => {
      change.number > look.commits_before and look.has_read(key)
    })

    if changed.keys().sorted().first() is some(key) { return key }
  }

  none
}

fn Onlooker.record(edit self, name: Str, job: Job, writes: Writes) {
  @commits.push(writes)
  number = @commits.size
  for key, _ in writes { @last_changes[key] = Change { transaction: name, number } }
  listed = writes.map((key, value) => "\"{key}\" = {literal(value)}").join(", ")
  effect = if writes.is_empty() { "no writes" } else { listed }
  @log_lines.push("#{number} {name} {job.literal()}: {effect}\n")
}

fn Onlooker.end(edit self, name: Str) {
  @open.swap_remove(name)
  if @holder == name { @holder = none }
}

fn literal(value: Int?) -> Text {
  if value is some(number) { "{number}" } else { "nil" }
}
