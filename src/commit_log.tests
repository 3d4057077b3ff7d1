import file_details
import system { FakeDisk }
import ./helpers { spelling_header }

with Fs, Disk, FileInfo, FileControl = FakeDisk.new()

const path = "db/commits.log"

fn commit_of(number: Size, key: Text = "k", value: Value = :number(1)) -> Commit {
  writes = Map.of_pairs([(key, value)])
  Commit { number, transaction: "t", procedure: "p", arguments: [value], writes }
}

fn save_batch(commits: [Commit], is_sealed: Bool = false) {
  var log = open("db", _ => {})
  for commit in commits { log.add(commit) }
  log.save()
  if is_sealed { log.seal() }
}

fn commits_in_log() -> List<Commit> {
  var commits = List<Commit>()
  read("db", commit => commits.push(commit))
  commits
}

test "commits read back in order, across runs" (key: Text, value: Value) {
  commits = [commit_of(1, key, value), commit_of(2), commit_of(3, key, value)]
  save_batch(commits[..2], is_sealed: true)
  save_batch(commits[2..])
  expect commits_in_log() == commits
}

test "recovery keeps the last write of each record, and drops those that were removed" {
  var recovered = Recovered {}
  recovered.apply(commit_of(1, "a", :number(1)))
  recovered.apply(commit_of(2, "b", :number(2)))
  recovered.apply(commit_of(3, "b", Value.of_text("")))
  recovered.apply(commit_of(4, "a", :nil))
  expect recovered.values == Map.of_pairs([("b", Value.of_text(""))]) and recovered.last_commit == 4
}

test "a torn batch is dropped whole, and the next one takes its place" {
  save_batch([commit_of(1)])
  payload = bytes.encode(commit_of(2)) + bytes.encode(commit_of(3))
  frame = framing.encode(Fs.files[path].size, payload)
  torn = frame.size - 1
  Fs.files[path].extend(frame[..torn])
  expect commits_in_log() == [commit_of(1)]
  expect open("db", _ => {}).discarded_bytes == torn

  save_batch([commit_of(2, "other")])
  expect commits_in_log() == [commit_of(1), commit_of(2, "other")]
}

test "a killed run, another run and then a power cut leave a log that can be read" {
  wide = Value.of_text("w".repeat(2000))  // It spans several sectors, which can be lost one by one.
  save_batch([commit_of(1)], is_sealed: true)
  (killed_after, cut_after) = (each(0..20), each(0..24))
  Disk.snapshot_at = killed_after
  save_batch([commit_of(2, "killed", wide)])
  if killed_after == 19 { expect not Disk.has_snapshot() }  // So no change was left out.

  with Fs, Disk, FileInfo, FileControl = Disk.at_snapshot() {
    // This doesn't use `read`, whose own sync would do the next run's job.
    var expected = List<Commit>()
    _ = replay(io.open(path), marks.read("db"), commit => expected.push(commit))
    expected.push(commit_of(expected.size + 1, "next", wide))

    var is_saved = true
    Disk.power_loss_after = cut_after
    save_batch(expected.last_items(1)) catch _ { is_saved = false }
    if cut_after == 23 { expect is_saved }
    Disk.restart(each(0..12))

    kept = commits_in_log()
    expect kept.size >= 1 and kept == expected.first_items(kept.size)
    if is_saved { expect kept == expected }
  }
}

test "damage to any byte before the seal is refused, and the file is left as it is" {
  save_batch([commit_of(1)], is_sealed: true)
  whole = copy Fs.files[path]
  for at in 0..whole.size - 16 {
    var damaged = copy whole
    damaged[at] ^= 1
    Fs.files[path] = damaged
    expect open("db", _ => {}) fails Damaged { .. }
    expect Fs.files[path] == damaged
  }
}

test "a file that links out of the store's folder is refused" {
  name = each("commits.log", "commits.mark")
  save_batch([commit_of(1)], is_sealed: true)
  io.rename("db/{name}", "outside")
  file_details.make_symlink("../outside", "db/{name}")
  expect commits_in_log() fails io.Error { reason: :denied, .. }
  expect open("db", _ => {}) fails io.Error { reason: :denied, .. }
}

test "a gap in the commits' numbers is damage" {
  save_batch([commit_of(1), commit_of(3)])
  expect commits_in_log() fails Damaged { offset: 10 }
}

test "a whole frame that doesn't hold commits is damage, and isn't cut off" {
  log = concat([signature, framing.encode(signature.size, bytes.encode(commit_of(1)) + [0xff])])
  Fs.files[path] = log
  expect open("db", _ => {}) fails Damaged { offset: 10 }
  expect Fs.files[path] == log
}

test "reading needs a sync unless the log is sealed" {
  save_batch([commit_of(1)], is_sealed: true)
  Disk.syncs_before_failure = 0
  expect commits_in_log() == [commit_of(1)]

  Disk.syncs_before_failure = none
  save_batch([commit_of(2)])
  Disk.syncs_before_failure = 0
  expect commits_in_log() fails io.Error { .. }
}

test "a run doesn't build on bytes that a failed sync left in the file" {
  wide = Value.of_text("w".repeat(5000))  // It reaches a new block of the disk.
  save_batch([commit_of(1)], is_sealed: true)

  // A run is killed between a write and its sync, and then a listing's sync fails.
  unsynced = framing.encode(Fs.files[path].size, bytes.encode(commit_of(2, "killed", wide)))
  io.open_to_write(path).add(unsynced)
  Disk.failing_syncs = 1
  expect commits_in_log() fails io.Error { .. }

  save_batch([commit_of(3)], is_sealed: true)
  Disk.restart(0)
  expect commits_in_log() == [commit_of(1), commit_of(2, "killed", wide), commit_of(3)]
}

test "what's read from a killed run's copy of the log survives a power cut" {
  save_batch([commit_of(1)], is_sealed: true)
  io.open_to_write(path).add(framing.encode(Fs.files[path].size, bytes.encode(commit_of(2))))
  killed_after = each(0..20)
  Disk.snapshot_at = killed_after
  _ = open("db", _ => {})
  if killed_after == 19 { expect not Disk.has_snapshot() }  // So no change was left out.

  with Fs, Disk, FileInfo, FileControl = Disk.at_snapshot() {
    expect commits_in_log() == [commit_of(1), commit_of(2)]
    Disk.restart(0)
    expect commits_in_log() == [commit_of(1), commit_of(2)]
  }
}

test "a log with no room for its copy can be read, and a run leaves it as it is" {
  save_batch([commit_of(1, "wide", Value.of_text("w".repeat(20_000)))])
  before = copy Fs.files
  Fs.free_bytes = 10_000
  expect open("db", _ => {}) fails io.Error { reason: :full, .. }
  expect Fs.files == before and commits_in_log().size == 1
}

test "a zeroed last sector is damage, when the batch before it was sealed" {
  save_batch([commit_of(1, "wide", Value.of_text("w".repeat(2000)))], is_sealed: true)
  var log = copy Fs.files[path]
  for at in log.size / 512 * 512..log.size { log[at] = 0 }
  Fs.files[path] = log
  expect commits_in_log() fails Damaged { offset: 10 }
  expect open("db", _ => {}) fails Damaged { offset: 10 }
  expect Fs.files[path] == log
}

test "a changed byte in the last batch of a run that didn't finish is damage" {
  save_batch([commit_of(1)])
  Fs.files[path][30] ^= 1
  expect commits_in_log() fails Damaged { offset: 10 }

  Fs.free_bytes = 0  // So it isn't copied either.
  expect open("db", _ => {}) fails Damaged { offset: 10 }
}

test "a batch that a kill cut short is dropped, even if its values spell a header" {
  save_batch([])
  frame =
    framing.encode(signature.size, bytes.encode(spelling_header(commit_of(1), signature.size)))
  Fs.files[path].extend(frame[..frame.size - 1])
  expect commits_in_log().is_empty()
}

test "a batch that a power cut left without its header is dropped, even if its values spell one" {
  save_batch([])
  payload = bytes.encode(spelling_header(commit_of(1), signature.size))
  Fs.files[path].append(List.filled(framing.header_size, u8(0)) + payload)
  expect commits_in_log().is_empty()
  expect open("db", _ => {}).discarded_bytes == framing.header_size + payload.size
}
