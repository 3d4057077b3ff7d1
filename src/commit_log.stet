// The file that keeps a store: every commit, in order. After a signature it has a frame for each
// batch of commits that were synced together. Once a batch is synced, the store's mark covers it.
part opening, replaying, replaying_proofs

import bytes { Bytes }
import crc
import io
import ./framing { Damaged }
import ./marks { Mark, MarkFile }
import ./values { Value }
import ./waiting_line { Place, Purpose }

const file_name = "commits.log"
const signature = "occ log 1\n"

// The name is interpolated, since only then is a link that leads out of the folder refused.
fn log_path(folder: Path) -> Path { "{folder}/{file_name}" }

// A nil among the writes removes that record.
pub data Commit {
  number: Size,
  transaction: Text,
  procedure: Text,
  arguments: List<Value>,
  writes: Map<Text, Value>,
}

Commit is Bytes { is_saved = true }

// The payload of a batch's frame.
pub spec fn payload_of(batch: [Commit]) -> [u8] {
  last = batch.last() else return []
  payload_of(batch[..batch.size - 1]) + bytes.written(last)
}

// The bytes of these batches, in a log that has the first of them at `start`.
pub spec fn frames_of(start: Int, batches: [List<Commit>]) -> [u8] {
  last = batches.last() else return []
  before = frames_of(start, batches[..batches.size - 1])
  before + framing.frame_of(start + before.size, payload_of(last))
}

// What a run adds goes on from what it found, so the reader's claims cover a log of many runs.
pub proof fn runs_join(start: Int, found: [List<Commit>], added: [List<Commit>]) {
  claim frames_of(start, found + added)
    == frames_of(start, found) + frames_of(start + frames_of(start, found).size, added)
  decreases added.size

  if not added.is_empty() { runs_join(start, found, added[..added.size - 1]) }
}

pub spec fn commits_in(batches: [List<Commit>]) -> [Commit] {
  last = batches.last() else return []
  commits_in(batches[..batches.size - 1]) + last
}

// The bytes that a mark of these batches covers.
pub spec fn payloads_of(batches: [List<Commit>]) -> [u8] {
  last = batches.last() else return []
  payloads_of(batches[..batches.size - 1]) + payload_of(last)
}

// What a log of these commits stores under a key: the last value that one of them wrote there.
pub spec fn stored_value(commits: [Commit], key: Text) -> Value {
  last = commits.last() else return :nil
  last.writes.get(key) else stored_value(commits[..commits.size - 1], key)
}

// What the commits so far have left.
pub type Recovered {
  pub readonly values: Map<Text, Value> = Map(),
  pub readonly last_commit: Size = 0,
  pub readonly commits: ProofOnly<List<Commit>> = proof_only([]),
}
  claim every key: Text { (@values.get(key) else :nil) == stored_value(@commits, key) }
  claim every _, value in @values { value is not :nil }
  claim @last_commit == (@commits.last()?.number else 0)

pub fn Recovered.new() -> Recovered { Recovered {} }

pub fn Recovered.apply(edit self, commit: Commit) {
  claim identical(@commits, old @commits + [commit])

  overwrite(edit @values, commit.writes)
  @last_commit = commit.number
  @commits = proof_only(@commits + [commit])
}

fn overwrite(edit values: Map<Text, Value>, writes: Map<Text, Value>) {
  claim every key: Text {
    if writes.get(key) is some(value) {
      if value is :nil { not values.has(key) } else { values.get(key) == some(value) }
    } else {
      values.get(key) == (old values).get(key)
    }
  }

  for key, value in writes {
    if value is :nil { values.swap_remove(key) } else { values[key] = value }
  }
}

// The log, open for adding. Other runs and readers wait until it's dropped.
pub program_only unique type Writer {
  file: io.Appender,
  mark_file: MarkFile,
  place: Place,  // It's only here to be held.
  first_mark: ProofOnly<Mark>,
  pub readonly unsaved: List<u8> = [],
  pub readonly discarded_bytes: Size,  // The size of the torn end that was cut off.
  pub readonly saved: ProofOnly<List<List<Commit>>> = proof_only([]),  // By this writer.
  pub readonly batch: ProofOnly<List<Commit>> = proof_only([]),
}
  claim @unsaved == payload_of(@batch)

// The file has gained just the saved batches and has been synced, and the mark covers them. It's
// true unless a call fails.
pub spec fn Writer.is_sound(self) -> Bool {
  @file.added == frames_of(@file.size - @file.added.size, @saved)
    and @file.synced_size == @file.size
    and @mark_file.mark.follows(@first_mark, payloads_of(@saved))
}

// Every commit that has been added, in order.
pub spec fn Writer.commits(self) -> [Commit] { commits_in(@saved) + @batch }

// These commits are in the file and synced, and there are no others.
pub spec fn Writer.has_saved(self, commits: [Commit]) -> Bool {
  @is_sound()
    and identical(commits_in(@saved), commits)
    and @batch.is_empty()
    and @unsaved.is_empty()
}

// Adds a commit to the batch that `save` will write.
pub fn Writer.add(edit self, commit: Commit) {
  claim identical(@commits(), (old self).commits() + [commit])
    and @is_sound() == (old self).is_sound()

  bytes.encode_to(commit, edit @unsaved)
  @batch = proof_only(@batch + [commit])
}

// Makes the commits that have been added durable, all or none.
pub fn Writer.save(edit self) {
  proved require @is_sound()
  claim if succeeds { @has_saved((old self).commits()) }
  claim if succeeds and not (old @unsaved).is_empty() { io.Appender.sync returned _ }

  if not @unsaved.is_empty() { @write_batch() }
}

// Saves the last batch, and then a seal, which is the frame of a batch with no commits.
pub fn Writer.seal(edit self) {
  proved require @is_sound()
  claim if succeeds { @has_saved((old self).commits()) }

  @save()
  @write_batch()
}

fn Writer.write_batch(edit self) {
  // No frame is written until the one before it has been synced.
  proved require @is_sound()
  claim if succeeds {
    @has_saved((old self).commits()) and io.Appender.sync returned _
  }

  // The mark never gets ahead of the log, or a crash could leave a store that's refused.
  claim before MarkFile.advance(_, _) {
    after io.Appender.add(_, _) returned _ { io.Appender.sync returned _ }
  }

  claim before MarkFile.advance(_, _) { io.Appender.add returned _ }

  @file.add(framing.encode(@file.size, @unsaved))
  @file.sync()
  if not @unsaved.is_empty() { @mark_file.advance(@unsaved) }
  @unsaved.clear()
  (@saved, @batch) = (proof_only(@saved + [@batch]), proof_only([]))
}
