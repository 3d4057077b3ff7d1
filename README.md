# occ

A durable record store with optimistic transactions. A script interleaves calls of small procedures,
which take no locks and write in private. At its commit, a transaction loses if a record that it read
has changed, and then reruns. After three losses it gets a protected turn, during which commits that
would change what it has read are held back. The winners go into a log that survives a kill or a power cut.

    $ stet build -o tmp/occ
    $ tmp/occ run tmp/bank examples/bank.occ --turn-after 1 --quiet
    opening commits as #1
    tip commits as #2
    rent retries: "ann" was changed by tip in #2 (loss 1, which earns a protected turn)
    rent starts its protected turn
    gift is held back by the protected turn of rent
    rent commits as #3
    gift retries: "ann" was changed by rent in #3 (loss 1, which earns a protected turn)
    gift starts its protected turn
    gift aborts: ann has only 35
    done: 3 commits, 1 abort, 2 retries, 2 protected turns
    $ tmp/occ dump tmp/bank
    "ann" = 35
    "bob" = 70

| Command | What it does |
|-|-|
| `run STORE SCRIPT` | Runs a script, or standard input for `-`. STORE is a folder, and is created if need be. `--turn-after N` sets the losses that earn a turn, and `--quiet` leaves out the begins, reads, scans and writes. |
| `dump STORE` | Prints the records, by key. |
| `log STORE` | Prints each commit in order, with its call and its writes. |

The exit code is 1 for a mistake in the script, 2 for a bad command line or an unreadable script, 3
for a store that's damaged or can't be used, and 4 if output was lost. An abort isn't an error.

## Scripts

    proc bump(key) { write(key, read(key) ?? 0 + 1) }  # A comment.
    begin a bump("n")
    begin b bump("n")
    step a
    commit b

| Command | What it does |
|-|-|
| `proc NAME(PARAMETERS) { … }` | Defines a procedure. |
| `begin T NAME(LITERALS)` | Begins a transaction, with the new name T. |
| `step T`, `step T N` | Has T take one step, or N. A step is a read, a scan, a write, or the try at committing or aborting. |
| `commit T` | Has T take steps until it has made that try. A loser starts again, and its later steps belong to the rerun. |
| `finish` | Steps all open transactions in rounds, oldest first, until they've ended. Every script ends this way. |

A key is a text. A value is a 64-bit whole number, a `"text"`, `true`, `false` or `nil`, which is what
a missing record reads as. The statements are `x = VALUE`, `write(KEY, VALUE)`, `delete(KEY)`,
`abort(REASON)`, `if … { … } else if … { … } else { … }` and the loop below, and `read(KEY)` is an expression.
From loosest to tightest, the operators are `or`, `and`, `not`, the comparisons `== != < <= > >=`, `++`
(which joins texts and numbers), `+ -`, `* / %`, `??` (the first that isn't nil), and a leading `-`.

A `++` whose result would have more than 1,048,576 bytes of UTF-8 aborts its transaction, with the reason
`line N: the text is too long`. A longer literal or stored text can still be read, compared and written.

## Scans

`for KEY, VALUE in scan(PREFIX) { … }` runs its block once for each record whose key starts with the text
PREFIX, in `dump`'s order. The prefix `""` matches every record. A loop can't be inside another.

    proc audit() {
      total = 0
      for account, balance in scan("acct/") { total = total + balance }
      write("total", total)
    }

A scan is one step, and prints a line like `check scans "acct/": 2 records`. It sees its transaction's earlier
writes and deletes, and nothing that the block does changes what it found. It counts as a read of every key
under the prefix that the transaction hadn't written, even one with no record. So this audit loses to a
deposit that opens an account after its scan, and its rerun finds all 150:

    $ tmp/occ run tmp/audit examples/audit.occ --quiet
    first commits as #1
    second commits as #2
    check retries: "acct/cy" was changed by second in #2 (loss 1)
    check commits as #3
    done: 3 commits, 0 aborts, 1 retry, 0 protected turns

## Which commits wait

During a protected turn, a commit is held back if it writes or deletes a key that the protected transaction
has read or scanned so far on that turn. One such key holds the whole commit. The key needn't have a record,
so during an audit of `acct/`, opening an account waits too, or the audit's total would be wrong.

Every other commit is validated at once, and may win or lose as usual. These never hold a commit back:
- what the committing transaction only read
- what the protected transaction read in earlier attempts, or has yet to read
- a key that the protected transaction wrote before it read or scanned there, even if it then reads that back
- other held commits, which later ones may overtake.

Aborts, and transactions that write nothing, are never held. When the turn ends, the held commits are validated
in the order that they arrived. There's one turn at a time, so a loser that earns one has to wait for it.

## Damage, backups and rescue

A store has two files. commits.log has the commits, and commits.mark protects them, by recording how much
of the log a run may have reported. If a reported commit is damaged or missing, or commits.log is gone,
`run`, `dump` and `log` say "damaged", exit with 3 and change no file. `log` may first print some commits.
If only commits.mark is damaged, the store either opens with all its commits or is refused in the same way.
A write that a crash tore was never reported, and the next run removes it with a warning.

**A folder with only commits.log isn't protected,** whether an older version made it or its mark was removed.
It opens, but if its log was cut short or damaged near the end, those commits can go missing unnoticed.
And a torn write that lost its header is refused if its values spell one. The next run, even of an empty
script, protects all the commits that it finds.

**To back a store up,** copy the whole folder while no run is using it, and restore both files together.
If a run may be going, copy commits.mark first, since a mark that's newer than its log is refused.

**To get the surviving commits out of a refused store,** leave it as it is, and copy the good part of its
log to a new folder. If the message is "the store's log is damaged at byte 522":

    $ mkdir rescued
    $ head -c 522 db/commits.log > rescued/commits.log
    $ tmp/occ log rescued

That store has the commits from before the damage. It lacks all later ones, and will give out their numbers
again. If the message is about commits.mark, copy the whole log, and nothing is lost. At byte 0, either the
log is gone and you need a backup, or its first line is damaged. Then copy it with
`{ echo 'occ log 1'; tail -c +11 db/commits.log; } > rescued/commits.log`.

## What's proved, and what's tested

Proved of transactions, for any procedures and any interleaving:
- A transaction commits only if each record that it read still has the value and the version that it
  saw, and every write gives a record a version that it hasn't had in that run.
- It also commits only if no commit since one of its scans has written a key that the scan covers. That's
  every key under the prefix, with a record or not, that the transaction hadn't written by then.
- While its reads and scans aren't stale, a scan finds just the records that it would find if its call ran
  alone, in the order of their keys.
- A transaction on its protected turn never loses or waits, and keeps the turn until it commits or aborts.
- A commit is held back just when it writes or deletes a key that the protected transaction has read or
  scanned on its turn, before writing it. Those are exactly the commits that would make the protected
  transaction stale if they were stored. Any other commit, and any abort, is validated at once.
- A transaction loses only to a change under a key that it read or scanned. The engine's answer names that key,
  and the number of the last commit that wrote it.
- A transaction aborts only if its call, run alone after the commits so far, aborts with that reason.
- No operator makes a text of more than 1,048,576 bytes, and `++` joins any two texts that fit.
- A transaction that has begun stays open until it commits or aborts, and does that once. What it
  commits is the call that it began with.
- Every transaction ends, after no more losses than it takes to earn a turn, and a run succeeds only
  once they all have. That's unless the run is stopped, as by a failing disk or a lack of memory. It
  rests on a procedure's jumps all going forward, which is checked at run time, as it's compiled. A loop
  goes back too, but only once for each record that its scan found.

Proved of the log:
- Whenever a run prints to standard output, each of its commits so far is in the log and synced, and
  it has added no others. The mark has been moved past them and synced too. No batch is written until all
  before it has been synced, and the mark only moves past a batch once that has been.
- At those times, running the calls that it has logged one at a time, in commit order, on the records
  that it began with, gives exactly the records that the log stores.
- If a log begins with batches that were saved whole, recovery reads their commits back in order,
  whatever follows them. It either fails, or has read them all and cuts off none. A log that's intact, or
  whose last write was only cut short, gives no other commits, and is never called damaged if it has its
  own mark or none. Recovery fails if the whole batches have fewer bytes than the mark covers. A batch with
  a good header and anything after it is never taken for a torn end. All of this supposes that the file
  doesn't change as it's read.
- The records that recovery builds from some commits have the last value written to each key.

Where the proofs stop:
- The serial rule uses the same interpreter on both sides, so what a statement calculates, and that
  a loop's block gets each record in turn, are only tested. So is reading a script, and that each of its
  commands is carried out. Random expressions are compared with a separate model.
- That a retry is about the earliest stale read or scan, and names a scan's first changed key, is only tested.
  So is what a stale attempt's scans find before it loses, and that scans, and deciding which commits wait, are quick.
- They're about the bytes that are written and read, and not about what a crash does to a disk. That a
  reported commit survives, that a torn batch is dropped whole, and that damage is refused are only
  tested. The tests try kills, power cuts and failing disks, alone and one after another, as well as
  damaged bytes, and kill the built program. That a run's copy of a log has its bytes is only tested too,
  as are that a mark reads back as it was written, and that a log that's gone or another store's is refused.
- `dump` and `log` are proved to take a lock before they replay the log. That commands wait for each
  other is only tested, by pausing one at each file operation.
- The words of the output, the names of transactions in the log, the order of turns, and the last step
  from recovery to a run's first records or to a listing are only tested. Random interleavings go through
  the real command and its files, and a separate model checks the lines of the run, `log` and `dump`.

A million transfers, 32 at a time, take about 3 seconds and 330 MB, and add 80 MB to the log. A million
that are all open at once on two records take 9 seconds and up to 1.8 GB.

A script that has a loop indexes the store's keys as it starts, which takes about 0.7 seconds and 100 MB for a
million. With that many, each of these runs takes 2 to 3 seconds: 100,000 scans of ten records, one scan that
rewrites them all, and a queue that's drained 100,000 times. A scan also looks through all that its own attempt
has read and written, so one procedure with 10,000 loops that each rewrite ten records takes 10 seconds.

Deciding whether a commit waits takes, for each key that it writes, one lookup and a comparison with each prefix
that the protected transaction has scanned. A run that writes a million records, scans them on a turn and makes
100,000 small commits during that turn takes 3 seconds. After 10,000 separate scans, such commits take 2 seconds.
