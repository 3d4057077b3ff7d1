# Notes

## Open questions
None.

## Rules that must always hold
1. A transaction commits only if nothing it read has changed since it read it, and no record has appeared,
   changed or vanished among the keys that it scanned since it scanned them.
2. Running the committed procedures one at a time, in commit order, gives exactly the stored records.
3. A transaction on its protected turn never loses to a conflict, whatever it reads or scans.
4. Nobody starves: every transaction ends, after no more losses than it takes to earn a turn.
5. A commit that was reported, by a run, `log` or `dump`, survives a kill or a power cut, and no commit
   survives in part. One exception: after a failed sync, and until the next run, `log` and `dump` may
   show a last batch that no run reported, and that a power cut takes back.
6. Every retry names a key that the loser read or scanned, and that someone else then changed.
7. A transaction aborts only if its call, run alone after the commits so far, aborts with that reason.
8. A text that's too long aborts only its own transaction.
9. Once a store is protected, no damage to one file's bytes, and no loss of commits.log, lets a command
   succeed without a commit that a run reported.
10. Kills, power cuts and failed writes or syncs, at any point and in any order, never lose such a commit
    or leave a store that's refused as damaged. That includes a store's first run, and the run that first
    protects an old one.
11. A commit that's unrelated to the protected transaction doesn't wait for its turn to end. It's unrelated
    if it writes and deletes no key that the protected transaction has read or scanned so far on its turn.
12. A command never waits for one that asked for the store after it, so none is shut out.
13. `dump` and `log` show the store as it was at one moment, with every commit reported before they started.
14. No `dump` or `log` keeps a run waiting for longer than it takes to read the store, however many follow it
    and however slowly its output is read.
15. Joining onto a text never changes another variable, a record or a rerun's arguments.

## Other rules that a user would notice
- A commit that lands before a transaction reads the record is no conflict, even if it lands after the
  transaction began.
- Any committed write is a change, even of the same value, or one that's later undone. So is creating a
  record that was read as missing, or deleting one that wasn't there.
- A scan counts as a read of every key under its prefix, with a record or not, except those that the
  transaction had written or deleted before that scan.
- Writing a record without reading it never causes its writer to lose. The later commit's value stays.
- A transaction sees its own writes. Until it writes a key, the key keeps the value or the absence that
  the attempt first saw there, across reads and scans in any order.
- If several of its reads and scans are stale, a retry is about the earliest. For a scan it names the first
  changed key in `dump`'s order. It also names the last commit that wrote the key.
- An abort is validated like a commit. If its reads are stale, it counts as a loss and reruns.
- Overflow, division by zero or a value of the wrong kind aborts the transaction, and names the line.
  Division rounds toward zero, and only numbers can be ordered.
- Writing nil deletes a record. A variable that was set only in a branch that didn't run is nil.
- Procedures have no calls, and their only loop goes through what one scan found, so every turn ends.
  Blocks and expressions nest at most 100 deep.
- A loop inside another, or one whose two variables have the same name, is a mistake in the script.
  Its variables count as set from its block on, and are nil if nothing has set them.
- `for`, `in` and `scan` aren't reserved. A statement that starts with `for =` sets a variable.
- Scanning a few records, and validating that, stays cheap whatever else the store holds or once held.
- A text has no escapes, and can't hold a quote or a control character.
- Three losses earn a turn, unless `--turn-after` says otherwise.
- A protected turn holds back a whole commit if it writes or deletes one key that the protected transaction
  has read or scanned so far on that turn, with a record or not. A key that the protected transaction wrote
  before it looked there doesn't count, and nor does what the committing one only read. An abort isn't held.
- A commit that's let through is validated at once. It may lose, and if that earns it a turn, it waits for it.
- A held commit holds nobody else back, so later commits may overtake it, and make it lose.
- There's one turn at a time, in the order that they were earned, and a transaction takes no steps
  while it waits for its own. When a turn ends, the commits that it held are validated in the order
  that they arrived, before the next turn starts.
- A command for a transaction that's waiting or has ended says so, and does nothing.
- A transaction that only reads gets a commit number and a place in the log. An abort gets neither.
- One byte-order mark at the very start of a script is skipped, and columns count from after it.
- A script is checked whole before it runs, so one with a mistake changes nothing.
- A run that's stopped, even by a closed output pipe, keeps a prefix of its commits. That may go past
  the last one that it printed. Transactions that were open are forgotten.
- A run asks for the store once it has read and checked its script. Two commands that ask at the same
  moment may go in either order.
- A command that has waited for 10 seconds says so, once, on standard error.
- An older version of the program is kept apart from the other commands, but doesn't wait in line.
- `dump` and `log` never change the store, so they work on a full or read-only disk. The price is rule
  5's exception.
- `dump` and `log` first sync a log whose last run didn't finish, and exit with 3 if they can't.
- A run first replaces such a log with a copy, and exits with 3 if there's no room for one, or if
  commits.log is a symbolic link. The store's folder may be a link.
- Every run replaces commits.mark as it starts, so it has to be able to write in the store's folder.
- A run ends the log with 16 bytes that hold no commit. Damage to just those counts as a torn write.
- Only each `++` is limited, and not a run's memory as a whole.
- The log is never shortened. Each command replays all of it, and the records have to fit in memory.
