# Notes

## Rules that must always hold
1. A transaction commits only if nothing it read has changed since it read it, and no record has appeared,
   changed or vanished among the keys that it scanned since it scanned them.
2. Running the committed procedures one at a time, in commit order, gives exactly the stored records.
3. A transaction on its protected turn never loses to a conflict, whatever it reads or scans.
4. A commit that's unrelated to the protected transaction doesn't wait for its turn to end. It's unrelated
   if it writes and deletes no key that the protected transaction has read or scanned so far on its turn.
5. Nobody starves: every transaction ends, after no more losses than it takes to earn a turn.
6. Every retry names a key that the loser read or scanned, and that someone else then changed.
7. A transaction aborts only if its call, run alone after the commits so far, aborts with that reason. So a
   text that's too long aborts only its own transaction.
8. Joining onto a text never changes another variable, a record or a rerun's arguments.
9. Kills, power cuts and failed writes or syncs, at any point and in any order, never lose a commit that a run,
   `log` or `dump` reported, keep part of a commit, or leave a store that's refused as damaged. That includes a
   store's first run, and the run that first protects an old one. One exception: after a failed sync, and until
   the next run, `log` and `dump` may show a last batch that no run reported, and that a power cut takes back.
10. Once a store is protected, no damage to one file's bytes, and no loss of commits.log, lets a command
    succeed without a commit that a run reported.
11. `dump` and `log` show the store as it was at one moment, with every commit reported before they started.
12. No command is shut out. It never waits for one that asked for the store after it, and no `dump` or `log`
    keeps a run waiting for longer than it takes to read the store, however slowly its output is read.

## Other rules that a user would notice

### Transactions
- Creating a record that was read as missing is a change. So is deleting one that wasn't there, or a write
  that's later undone.
- Writing a record without reading it never causes its writer to lose. The later commit's value stays.
- A transaction sees its own writes. Until it writes a key, the key keeps the value or the absence that
  the attempt first saw there, across reads and scans in any order.
- An abort whose reads are stale counts as a loss, and reruns.
- Turns go in the order that they were earned, and a transaction takes no steps while it waits for its own.
  The commits that one turn held are validated before the next starts.
- A command for a transaction that's waiting or has ended says so, and does nothing.
- A transaction that only reads gets a commit number and a place in the log. An abort gets neither.

### Scripts
- A script is checked whole before the run asks for the store, so one with a mistake changes nothing.
- One byte-order mark at the very start of a script is skipped, and columns count from after it.
- A text has no escapes, and can't hold a quote or a control character.
- Overflow, division by zero or a value of the wrong kind aborts the transaction, and names the line.
  Division rounds toward zero, and only numbers can be ordered.
- Writing nil deletes a record.
- A variable is nil if only a branch or a loop that didn't run sets it. A loop's two variables need different
  names, and count as set from its block on.
- Procedures can't call each other. Blocks and expressions nest at most 100 deep.
- `for`, `in` and `scan` aren't reserved. A statement that starts with `for =` sets a variable.

### The store
- A run that's stopped, even by a closed output pipe, keeps a prefix of its commits. That may go past
  the last one that it printed. Transactions that were open are forgotten.
- Two commands that ask for the store at the same moment may go in either order. An older version of the
  program is kept apart from the other commands, but doesn't wait in line.
- A command that has waited for 10 seconds says so, once, on standard error.
- `dump` and `log` never change the store, so they work on a full or read-only disk. The price is rule
  9's exception.
- If a log's last run didn't finish, `dump` and `log` first sync it, and exit with 3 if they can't. A run first
  replaces it with a copy, and exits with 3 if there's no room for one, or if commits.log is a symbolic link.
- Every run replaces commits.mark as it starts, so it has to be able to write in the store's folder.
- A run ends the log with a seal, which is 16 bytes that hold no commit. Damage to just those counts as a
  torn write.
