# Notes

## Open questions
- **Does a commit that lands after a transaction begins, but before it reads the record, defeat it?**
  SPEC.md checks a commit "against everything committed since its procedure began", but its rule is
  that nothing "has changed since it read it". We follow the rule: the transaction read the new
  value, so it wins. Only a write that comes after the read is a conflict.
- **Who is a rival during a protected turn?** We hold back every other commit that writes, whatever
  records it writes. A transaction that only reads, or that aborts, can't hurt the turn and isn't held.
- **How often is "too often"?** Three losses, unless `--turn-after` says otherwise.

## Rules that must always hold
1. A transaction commits only if nothing it read has changed since it read it.
2. Running the committed procedures one at a time, in commit order, gives exactly the stored records.
3. A transaction on its protected turn never loses to a conflict.
4. Nobody starves: every transaction ends, after no more losses than it takes to earn a turn.
5. A commit that was reported survives a kill or a power cut, and no commit survives in part.
6. Every retry names a record that the loser read and that someone else then changed.
