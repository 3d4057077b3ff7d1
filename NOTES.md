# Notes

## Open questions
- **Does a commit that lands after a transaction begins, but before it reads the record, defeat it?**
  SPEC.md checks a commit "against everything committed since its procedure began", but its rule is
  that nothing "has changed since it read it". We follow the rule: the transaction read the new
  value, so it wins. Only a write that comes after the read is a conflict.
- **Who is a rival during a protected turn?** We hold back every other commit that writes, whatever
  records it writes. A transaction that only reads, or that aborts, can't hurt the turn and isn't held.
- **How often is "too often"?** Three losses, unless `--turn-after` says otherwise.
- **May `log` and `dump` rewrite the store?** They never do, so they work on a full or read-only disk.
  The price is rule 5's exception: once a sync has failed, only a copy of the log makes its bytes safe.
- **Must all damage to the log's end be noticed?** SPEC.md asks only that the log survive a kill. Three
  kinds of damage look like a torn end: a log that has lost its end, damage to the last batch of a killed
  run, and damage to a batch's header along with every header after it, as a zeroed last sector can be.
  `log` and `dump` then silently leave out reported commits, and the next run removes them. The other way
  round, a log is refused if a power cut loses the header of a batch whose values were chosen to spell
  one. Keeping the synced length in a second file would settle them all, for one more sync in each batch.

## Rules that must always hold
1. A transaction commits only if nothing it read has changed since it read it.
2. Running the committed procedures one at a time, in commit order, gives exactly the stored records.
3. A transaction on its protected turn never loses to a conflict.
4. Nobody starves: every transaction ends, after no more losses than it takes to earn a turn.
5. A commit that was reported, by a run, `log` or `dump`, survives a kill or a power cut, and no commit
   survives in part. One exception: after a failed sync, and until the next run, `log` and `dump` may
   show a last batch that no run reported, and that a power cut takes back.
6. Every retry names a record that the loser read and that someone else then changed.
7. A transaction aborts only if its call, run alone after the commits so far, aborts with that reason.
8. A text that's too long aborts only its own transaction.

## Other rules that a user would notice
- Any committed write is a change, even of the same value, or one that's later undone. So is creating a
  record that was read as missing.
- Writing a record without reading it never causes its writer to lose. The later commit's value stays.
- A transaction sees its own writes, and gets the same value if it reads a record twice.
- If several of its reads are stale, a retry names the earliest, and the last commit that wrote it.
- An abort is validated like a commit. If its reads are stale, it counts as a loss and reruns.
- Overflow, division by zero or a value of the wrong kind aborts the transaction, and names the line.
  Division rounds toward zero, and only numbers can be ordered.
- Writing nil deletes a record. A variable that was set only in a branch that didn't run is nil.
- Procedures have no loops or calls, so every turn ends. Blocks and expressions nest at most 100 deep.
- A text has no escapes, and can't hold a quote or a control character.
- There's one turn at a time, in the order that they were earned, and a transaction takes no steps
  while it waits for its own. When a turn ends, the commits that it held are validated in the order
  that they arrived, before the next turn starts.
- A command for a transaction that's waiting or has ended says so, and does nothing.
- A transaction that only reads gets a commit number and a place in the log. An abort gets neither.
- One byte-order mark at the very start of a script is skipped, and columns count from after it.
- A script is checked whole before it runs, so one with a mistake changes nothing.
- A run that's stopped, even by a closed output pipe, keeps a prefix of its commits. That may go past
  the last one that it printed. Transactions that were open are forgotten.
- A run has the store to itself. Other runs, `dump` and `log` wait for it, and it waits for them.
- `dump` and `log` first sync a log whose last run didn't finish, and exit with 3 if they can't.
- A run first replaces such a log with a copy, and exits with 3 if there's no room for one, or if
  commits.log is a symbolic link. The store's folder may be a link.
- A run removes a torn end from the log, with a warning. Damage before that is refused, and no byte is
  changed.
- The log is never shortened. Each command replays all of it, and the records have to fit in memory.
