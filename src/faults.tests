// Takes one store through a whole history of faults, since each can leave a trap for a later run.
import bytes
import io
import system { FakeDisk }
import ./commit_log { Commit }
import ./framing

const path = "db/commits.log"
const block_size = 4096

type Small = Int where 0 <= it < 16

// Where a batch ends decides which of the disk's blocks a failed sync loses.
type Ending = soon | in_next_block | just_before_block(Small)

// A run saves a batch and then its seal. A fault comes after that many changes to the disk.
type Step =
  | run(Ending)
  | killed_run(Ending, Small)
  | failing_run(Ending, Small)
  | run_on_dead_disk(Ending, Small)
  | failing_listing
  | cache_drop
  | power_cut(Small)

type Steps = List<Step> where it.size <= 8

// `reported` has each commit that a run could have printed.
type History { disk: FakeDisk, runs: Int = 0, reported: List<Commit> = [] }

fn commit_for(number: Size, run: Int, ending: Ending, offset: Size) -> Commit {
  plain = Commit { number, transaction: "t{run}", procedure: "", arguments: [], writes: Map() }
  wide = Commit { ..plain, procedure: "w".repeat(block_size) }
  end = offset + framing.header_size + bytes.encode(wide).size
  match ending {
    :soon => plain
    :in_next_block => wide
    :just_before_block(gap) => Commit {
      ..plain,
      procedure: "w".repeat(2 * block_size - (end + gap) % block_size),
    }
  }
}

// A run may fail for its disk, but it never finds the log damaged or a reported commit missing.
fn History.run(edit self, ending: Ending) {
  @runs += 1
  with Fs, Disk, FileInfo, FileControl = edit @disk {
    {
      var found = List<Commit>()
      var log = commit_log.open("db", commit => found.push(commit))
      expect @reported.all(commit => found.get(commit.number - 1) == commit)

      commit = commit_for(found.size + 1, @runs, ending, Fs.files[path].size)
      log.add(commit)
      log.save()
      if not Disk.has_snapshot() { @reported.push(commit) }
      log.seal()
    } catch io.Error(_) {}
  }
}

fn History.take_step(edit self, step: Step) {
  match step {
    :run(ending) => {
      before = @reported.size
      @run(ending)
      expect @reported.size == before + 1
    }
    :killed_run(ending, changes) => {
      @disk.snapshot_at = changes
      @run(ending)
      @disk = @disk.at_snapshot()
    }
    :failing_run(ending, changes) => {
      @disk.failing_changes = [changes]
      @run(ending)
    }
    :run_on_dead_disk(ending, changes) => {
      @disk.failing_changes = [changes] + List.filled(20, 0)
      @run(ending)
    }
    :failing_listing => {
      @disk.failing_syncs = 1
      with Fs, Disk, FileInfo, FileControl = edit @disk {
        commit_log.read("db", _ => {}) catch io.Error(_) {}
      }
    }
    :cache_drop => @disk.drop_cache()
    :power_cut(seed) => @disk.restart(seed)
  }

  (@disk.snapshot_at, @disk.failing_changes, @disk.failing_syncs) = (-1, [], 0)
}

fn check(steps: [Step]) {
  var history = History { disk: FakeDisk.new() }
  for step in steps { history.take_step(step) }
  for step in [Step.run(:soon), :power_cut(0), :run(:soon)] { history.take_step(step) }
}

test "no history of faults loses a commit that a run reported" (steps: Steps) { check(steps) }

test "nor does a kill at any point, with a disk that then fails at any point" {
  ending = each(Ending.soon, :in_next_block, :just_before_block(0), :just_before_block(8))
  failure = if each(true, false) { Step.failing_listing } else { :failing_run(:soon, each(0..16)) }
  check([:run(:soon), :killed_run(ending, each(0..16)), failure])
}
