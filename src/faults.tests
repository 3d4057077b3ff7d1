// Takes one store through a whole history of faults, since each can leave a trap for a later run.
import bytes
import io
import system { FakeDisk }
import ./commit_log { Commit }
import ./framing { Damaged }
import ./helpers { spelling_header }
import ./marks { DamagedMark }

const path = "db/commits.log"
const signature = "occ log 1\n"
const block_size = 4096
const max_changes = 32

type Small = Int where 0 <= it < 16
type Changes = Int where 0 <= it < max_changes

// An old store has only its log, with one commit.
type Origin = new | old_sealed | old_unsealed | old_torn

// Where a batch ends decides which of the disk's blocks a failed sync loses.
type Ending = soon | in_next_block | just_before_block(Small) | spelling_header

// A run saves a batch and then its seal. A fault comes after that many changes to the disk.
type Step =
  | run(Ending)
  | killed_run(Ending, Changes)
  | failing_run(Ending, Changes)
  | run_on_dead_disk(Ending, Changes)
  | run_losing_power(Ending, Changes, seed: Small)
  | failing_listing
  | cache_drop
  | power_cut(Small)

type Steps = List<Step> where it.size <= 8

// `reported` has each commit that a run could have printed. A run protects the store that it opens.
type History {
  disk: FakeDisk,
  runs: Int = 0,
  reported: List<Commit> = [],
  is_protected: Bool = false,
}

fn History.new(origin: Origin, steps: [Step]) -> History {
  var history = History { disk: FakeDisk.new() }
  history.disk.garbles_torn_writes = true
  if origin is not :new {
    commit = commit_for(1, 0, :soon, signature.size)
    var log = concat([signature, framing.encode(signature.size, bytes.encode(commit))])
    if origin is not :old_unsealed { log.append(framing.encode(log.size, [])) }
    if origin is :old_torn { log.extend("torn") }
    history.disk.write_file(path, log)
    history.reported.push(commit)
  }

  for step in steps { history.take_step(step) }
  history
}

fn commit_for(number: Size, run: Int, ending: Ending, offset: Size) -> Commit {
  plain = Commit { number, transaction: "t{run}", procedure: "", arguments: [], writes: Map() }
  wide = Commit { ..plain, procedure: "w".repeat(block_size) }
  end = offset + framing.header_size + bytes.encode(wide).size
  match ending {
    :soon => plain
    :in_next_block => wide
    :spelling_header =>
      spelling_header(Commit { ..plain, transaction: "t{run}".pad_end(600) }, offset)
    :just_before_block(gap) => Commit {
      ..plain,
      procedure: "w".repeat(2 * block_size - (end + gap) % block_size),
    }
  }
}

fn has_all(found: [Commit], reported: [Commit]) -> Bool {
  reported.all(commit => found.get(commit.number - 1) == commit)
}

// A run may fail for its disk, but it never finds the log damaged or a reported commit missing.
fn History.run(edit self, ending: Ending) {
  @runs += 1
  with Fs, Disk, FileInfo, FileControl = edit @disk {
    {
      var found = List<Commit>()
      var log = commit_log.open("db", commit => found.push(commit))
      expect has_all(found, @reported)
      if not Disk.has_snapshot() { @is_protected = true }

      commit = commit_for(found.size + 1, @runs, ending, Fs.files[path].size)
      log.add(commit)
      log.save()
      if not Disk.has_snapshot() { @reported.push(commit) }
      log.seal()
    } catch io.Error(_) {}
  }
}

fn History.take_step(edit self, step: Step) {
  match step {
    :run(ending) => {
      (before, changes) = (@reported.size, @disk.changes_tried)
      @run(ending)
      expect @reported.size == before + 1
      expect @disk.changes_tried - changes < max_changes  // So no change is spared a fault.
    }
    :killed_run(ending, changes) => {
      @disk.snapshot_at = changes
      @run(ending)
      @disk = @disk.at_snapshot()
    }
    :failing_run(ending, changes) => {
      @disk.failing_changes = [changes]
      @run(ending)
    }
    :run_on_dead_disk(ending, changes) => {
      @disk.failing_changes = [changes] + List.filled(20, 0)
      @run(ending)
    }
    :run_losing_power(ending, changes, seed) => {
      @disk.power_loss_after = changes
      @run(ending)
      @disk.restart(seed)
    }
    :failing_listing => {
      @disk.failing_syncs = 1
      with Fs, Disk, FileInfo, FileControl = edit @disk {
        commit_log.read("db", _ => {}) catch io.Error(_) {}
      }
    }
    :cache_drop => @disk.drop_cache()
    :power_cut(seed) => @disk.restart(seed)
  }

  (@disk.snapshot_at, @disk.failing_changes, @disk.failing_syncs) = (-1, [], 0)
}

fn check(origin: Origin, steps: [Step]) {
  var history = History.new(origin, steps)
  for step in [Step.run(:soon), :power_cut(0), :run(:soon)] { history.take_step(step) }
}

test "no history of faults loses a commit that a run reported" (origin: Origin, steps: Steps) {
  check(origin, steps)
}

test "no reported commit is lost to a kill at any point, and a disk that then fails at any point" {
  ending = each(Ending.soon, :in_next_block, :just_before_block(0), :just_before_block(8))
  failure = if each(true, false) {
    Step.failing_listing
  } else {
    :failing_run(:soon, each(0..max_changes))
  }

  check(:new, [:run(:soon), :killed_run(ending, each(0..max_changes)), failure])
}

test "no reported commit is lost to a power cut in a store's first run, or the one that protects it" {
  check(each(Origin.all), [:run_losing_power(:spelling_header, each(0..max_changes), each(0..16))])
}

// A place is counted back from the file's end, and wraps around.
type Damage =
  | flip(place: u16)
  | zero_from(place: u16)
  | cut(place: u16)
  | overwrite(place: u16, List<u8>)
  | swap_for_other_store(Steps)
  | loss

fn History.damage(edit self, name: Str, damage: Damage) {
  var contents = copy @disk.files[name]
  size = contents.size
  match damage {
    :flip(place) => contents[size - 1 - place % size] ^= 1
    :zero_from(place) => for at in size - 1 - place % size..size { contents[at] = 0 }
    :cut(place) => contents.truncate(size - 1 - place % size)
    :overwrite(place, junk) => for i, byte in junk {
      contents[size - 1 - (place + i) % size] = byte
    }
    :swap_for_other_store(steps) => {
      other = History.new(:new, [Step.run(:soon)] + steps)
      contents = other.disk.files[name]
    }
    :loss => {
      with Fs, Disk, FileInfo, FileControl = edit @disk {
        io.remove("db/{name.trim_prefix("db/")}")
      }

      return
    }
  }

  @disk.write_file(name, contents)
}

// The fake disk also lists a replaced file, which has no name, until its folder is synced.
fn in_store(take files: Map<Text, List<u8>>) -> Map<Text, List<u8>> {
  files.retain((name, _) => name.starts_with("db/"))
  files
}

// Damages one of a protected store's files. A listing and a run then each find every reported
// commit, or else call the store damaged and leave it as it is.
fn check_damage(origin: Origin, steps: [Step], file: Size, damage: Damage) {
  var history = History.new(origin, steps)
  if not history.is_protected { history.take_step(:run(:soon)) }
  names = in_store(history.disk.files).keys().filter(name => not name.starts_with("db/.")).sorted()
  history.damage(names[file % names.size], damage)

  with Fs, Disk, FileInfo, FileControl = edit history.disk {
    before = in_store(Fs.files)
    for is_run in [false, true] {
      var found = List<Commit>()
      {
        if is_run {
          _ = commit_log.open("db", commit => found.push(commit))
        } else {
          commit_log.read("db", commit => found.push(commit))
        }

        expect has_all(found, history.reported)
      } catch e {
        expect e is Damaged(_) | DamagedMark(_) and in_store(Fs.files) == before
      }
    }
  }
}

test "no damage to one file hides a commit" (
  origin: Origin,
  steps: Steps,
  file: u8,
  damage: Damage,
) {
  check_damage(origin, steps, file, damage)
}

test "a cut in the last commit is refused, after a run that lost power at any point" {
  lost_power = Step.run_losing_power(:soon, each(0..max_changes), each(0..8))
  var history = History.new(:new, [:run(:soon), :run(:soon)])
  cut = copy history.disk.files[path][..history.disk.files[path].size - framing.header_size - 1]
  history.take_step(lost_power)
  history.disk.write_file(path, cut)
  with Fs, Disk, FileInfo, FileControl = edit history.disk {
    expect commit_log.read("db", _ => {}) fails Damaged { .. }
  }
}

test "damage to a log whose folder hasn't been synced hides no commit" {
  steps: List<Step> = [:failing_run(:soon, 14), :failing_run(:in_next_block, 6)]
  check_damage(:old_unsealed, steps, 0, :zero_from(0))
}
