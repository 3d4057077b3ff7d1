// Random scripts, whose lines and listings an Onlooker checks.
import server/scenarios { CommandResult, power_loss, run_command }
import ../jobs { Job, Jobs, crowd, script_of }
import ../main { with_tool }
import ../onlooker { Onlooker }

// Splits the jobs between two runs on one store, with a power cut after each.
fn check_stored(jobs: [Job], seed: u64, turn_after: Int) {
  with_tool(() => {
    var watcher = Onlooker.new()
    for share in [jobs[..jobs.size / 2], jobs[jobs.size / 2..]] {
      run = run_command("run db - --turn-after {turn_after}", input: script_of(share, seed))
      expect run.exit_code == 0 and run.stderr == ""
      watcher.watch(share, turn_after, run.stdout)

      power_loss()
      expect run_command("log db") == CommandResult { stdout: watcher.log() }
      expect run_command("dump db") == CommandResult { stdout: watcher.dump() }
    }
  })
}

test "any interleaving stores what its winners leave alone" (jobs: Jobs, seed: u64) with scenarios {
  check_stored(jobs, seed, each(1..=3))
}

test "a crowd on the same records stores what its winners leave alone" (seed: u64) with scenarios {
  check_stored(crowd(), seed, each(1..=3))
}
