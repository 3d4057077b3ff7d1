# occ

occ is a durable record store, for transactions that should seldom have to wait. You give it a script, which
defines small procedures and interleaves calls of them. Each call is a transaction, which takes no locks and
writes in private. At its commit, it loses if a record that it read has changed, and then reruns. After three
losses it gets a protected turn, during which commits that would change what it has read are held back. The
winners go into a log that survives a kill or a power cut.

The rules of transactions are proved, and what the program does on a failing disk is mostly tested. See
[What's proved, and what's tested](#whats-proved-and-whats-tested), [Time and memory](#time-and-memory) and
[Limits](#limits).

## Running a script

In this script, two transactions add 1 to the same record, and neither addition is lost:

    $ cat examples/counter.occ
    proc bump(key) { write(key, read(key) ?? 0 + 1) }

    begin a bump("n")
    begin b bump("n")
    step a    # a reads n,
    commit b  # then b changes it,
    commit a  # so a loses and starts again.

Build the program, run the script on a new store, and print that store's records:

    $ stet build -o tmp/occ
    $ tmp/occ run tmp/counter examples/counter.occ
    a begins bump("n")
    b begins bump("n")
    a reads "n" = nil
    b reads "n" = nil
    b writes "n" = 1
    b commits as #1
    a writes "n" = 1
    a retries: "n" was changed by b in #1 (loss 1)
    a reads "n" = 1
    a writes "n" = 2
    a commits as #2
    done: 2 commits, 0 aborts, 1 retry, 0 protected turns
    $ tmp/occ dump tmp/counter
    "n" = 2

To see a protected turn and an abort, run examples/bank.occ with `--turn-after 1`.

| Command | What it does |
|-|-|
| `run STORE SCRIPT` | Runs a script, or standard input for `-`. STORE is a folder, and is created if need be. `--turn-after N` sets the losses that earn a turn, and `--quiet` leaves out the begins, reads, scans and writes. |
| `dump STORE` | Prints the records, by key. |
| `log STORE` | Prints each commit in order, with its call and its writes. |

The exit code is 1 for a mistake in the script, 2 for a bad command line or an unreadable script, 3
for a store that's damaged or can't be used, and 4 if output was lost. An abort isn't an error.

## Scripts

A script is a list of these commands, which are carried out in order.

| Command | What it does |
|-|-|
| `proc NAME(PARAMETERS) { … }` | Defines a procedure. |
| `begin T NAME(LITERALS)` | Begins a transaction, with the new name T. |
| `step T`, `step T N` | Has T take one step, or N. A step is a read, a scan, a write, or the try at committing or aborting. |
| `commit T` | Has T take steps until it has made that try. A loser starts again, and its later steps belong to the rerun. |
| `finish` | Steps all open transactions in rounds, oldest first, until they've ended. Every script ends this way. |

A line ends with LF, CR LF or a lone CR, and a comment runs from `#` to the end of its line.

A key is a text. A value is a 64-bit whole number, a `"text"`, `true`, `false` or `nil`, which is what
a missing record reads as. The statements are `x = VALUE`, `write(KEY, VALUE)`, `delete(KEY)`,
`abort(REASON)`, `if … { … } else if … { … } else { … }` and the loop below, and `read(KEY)` is an expression.
From loosest to tightest, the operators are `or`, `and`, `not`, the comparisons `== != < <= > >=`, `++`
(which joins texts and numbers), `+ -`, `* / %`, `??` (the first that isn't nil), and a leading `-`.

A `++` whose result would have more than 1,048,576 bytes of UTF-8 aborts its transaction, with the reason
`line N: the text is too long`. A longer literal or stored text can still be read, compared and written.

## Scans

`for KEY, VALUE in scan(PREFIX) { … }` runs its block once for each record whose key starts with the text
PREFIX, in `dump`'s order. The prefix `""` matches every record. A loop can't be inside another.

A scan is one step, and prints a line like `check scans "acct/": 2 records`. It sees its transaction's earlier
writes and deletes, and nothing that the block does changes what it found. It counts as a read of every key
under the prefix that the transaction hadn't written, even one with no record. So this audit loses to a
deposit that opens an account after its scan, and its rerun finds all 150:

    $ cat examples/audit.occ
    proc deposit(account, amount) {
      write(account, read(account) ?? 0 + amount)
    }

    proc audit() {
      total = 0
      for account, balance in scan("acct/") { total = total + balance }
      write("total", total)
    }

    begin first deposit("acct/ann", 120)
    commit first

    begin check audit()
    step check                    # It scans the accounts,
    begin second deposit("acct/cy", 30)
    commit second                 # and this opens another,
    commit check                  # so it loses and starts again.
    $ tmp/occ run tmp/audit examples/audit.occ --quiet
    first commits as #1
    second commits as #2
    check retries: "acct/cy" was changed by second in #2 (loss 1)
    check commits as #3
    done: 3 commits, 0 aborts, 1 retry, 0 protected turns

## Which commits wait

During a protected turn, a commit is held back if it writes or deletes a key that the protected transaction
has read or scanned so far on that turn. One such key holds the whole commit. The key needn't have a record,
so during an audit of `acct/`, opening an account waits too, or the audit's total would be wrong.

Every other commit is validated at once, and may win or lose as usual. These never hold a commit back:
- what the committing transaction only read
- what the protected transaction read in earlier attempts, or has yet to read
- a key that the protected transaction wrote before it read or scanned there, even if it then reads that back
- other held commits, which later ones may overtake.

Aborts, and transactions that write nothing, are never held. When the turn ends, the held commits are validated
in the order that they arrived. There's one turn at a time, so a loser that earns one has to wait for it.

## Commands at the same time

Commands get a store in the order that they ask for it. A run has it to itself, so it waits for the commands that
were already using it or waiting for it. `dump` and `log` overlap each other, and wait only for earlier runs.
A command that's suspended, as by Ctrl-Z, keeps the store or its place in line.

`dump` and `log` read the whole store and let go of it before they print, so they can be left in a pager, or piped
into a run. For that, `log` keeps its output in memory.
**A run whose own output goes unread still keeps the store,** so don't pipe a run into commands on the same store.

## Damage, backups and rescue

A store has two files. commits.log has the commits, and commits.mark protects them, by recording how much
of the log a run may have reported. If a commit that a run reported is damaged or missing, or commits.log is
gone, `run`, `dump` and `log` say "damaged", exit with 3 and change no file. `log` may first print some commits.
If only commits.mark is damaged, the store either opens with all its commits or is refused in the same way.
A write that a crash tore was never reported, and the next run removes it with a warning.

**A folder with only commits.log isn't protected,** whether an older version made it or its mark was removed.
It opens, but if its log was cut short or damaged near the end, those commits can go missing unnoticed.
And a torn write that lost its header is refused if its values spell one. The next run, even of an empty
script, protects all the commits that it finds.

**To back a store up,** copy the whole folder while no run is using it, and restore both files together.
If a run may be going, copy commits.mark first, since a mark that's newer than its log is refused.

**To get the surviving commits out of a refused store,** leave it as it is, and copy the good part of its
log to a new folder. If the message is "the store's log is damaged at byte 522":

    $ mkdir rescued
    $ head -c 522 db/commits.log > rescued/commits.log
    $ tmp/occ log rescued

That store has the commits from before the damage. It lacks all later ones, and will give out their numbers
again. If the message is about commits.mark, copy the whole log, and nothing is lost. At byte 0, either the
log is gone and you need a backup, or its first line is damaged. Then copy it with
`{ echo 'occ log 1'; tail -c +11 db/commits.log; } > rescued/commits.log`.

## Limits

- A commit that only `log` or `dump` has shown, as after a killed run, isn't protected from later damage until
  the next run. If the log's end is damaged before then, that commit can go missing unnoticed.
- A copy made with hard links, as by `cp -al`, isn't a backup, since a run on either folder adds its commits to both.
- A STORE that ends in `/.` is refused, and so is a commits.log or commits.mark that links out of its folder.
  The folder itself may be a link.
- The log is never shortened. Each command replays all of it, and the records have to fit in memory.
- Each `++` is limited, but a run's memory as a whole isn't.

## Time and memory

A million transfers, 32 at a time, take about 3 seconds and 340 MB, and add 80 MB to the log. A million
that are all open at once on two records take 9 seconds and up to 1.8 GB. For a million small commits, `log` prints
50 MB and takes 80 MB.

A script that has a loop indexes the store's keys as it starts, which takes about 0.7 seconds and 100 MB for a
million. With that many, each of these runs takes 2 to 3 seconds: 100,000 scans of ten records, one scan that
rewrites them all, and a queue that's drained 100,000 times. Scanning a few records, and validating that, stays
cheap whatever else the store holds or once held.

A scan does look through all that its own attempt has read and written, so one procedure with 10,000 loops that
each rewrite ten records takes 10 seconds. **Many small scans in the same procedure as one very large scan are
slow, whichever comes first.** With 10,000 scans of ten records and one of a million, it takes 30 to 40 seconds.

A text isn't copied when it's read, assigned or written, and adding to the end of a variable's text, as in
`s = s ++ k ++ ","`, takes about as long as adding numbers. A loop that does those a million times takes 2 seconds.
These do cost a text's whole length each time, which can be a minute for a million passes:
- any other join, such as `s = k ++ s`, `t = s ++ k` or `read("list") ++ k`, or one that names `s` twice
- the first addition to a text after it has been put in another variable or a record, which keeps the old one
- using it as a key, or comparing it with a separate text of the same length that starts the same way.

Deciding whether a commit waits takes, for each key that it writes, one lookup and a comparison with each prefix
that the protected transaction has scanned. A run that writes a million records, scans them on a turn and makes
100,000 small commits during that turn takes 3 seconds. After 10,000 separate scans, such commits take 2 seconds.

## What's proved, and what's tested

`stet prove` checks the proofs, and `stet test --scripts` runs the tests.

These rules of transactions are proved, for any procedures and any interleaving. A transaction is *stale* once a
commit has written or deleted a key that it had read or scanned, even if the value stays the same. A scan counts
for every key under its prefix, with a record or not, that the transaction hadn't written by then.
- A stale transaction never commits.
- Only a stale transaction loses. The loss names a key that made it stale, and the last commit that wrote there.
- Until a transaction is stale, its scans find just the records that they would find if it ran alone, in the
  order of their keys.
- A transaction on its protected turn never loses or waits, and keeps the turn until it commits or aborts.
- A commit is held back just when it would make the protected transaction stale. That's when it writes or
  deletes a key that the protected transaction has read or scanned on its turn, and hadn't written first.
  Any other commit, and any abort, is validated at once.
- A transaction aborts only if its call, run alone after the commits so far, aborts with that reason.
- No operator makes a text of more than 1,048,576 bytes, and `++` joins any two texts that fit.
- A transaction that has begun stays open until it commits or aborts, and does that once. What it
  commits is the call that it began with.
- Every transaction ends, after no more losses than it takes to earn a turn, and a run succeeds only
  once they all have. That's unless the run is stopped, as by a failing disk, a lack of memory or a crash.
  It rests on a check, made as each procedure is compiled, that only a loop can jump back.

These rules of the log are proved. A run writes its commits in *batches*, and *recovery* is reading the log as a
command starts.
- Whenever a run prints to standard output, each of its commits so far is in the log and synced, and
  it has added no others.
- At those times, running the calls that it has logged one at a time, in commit order, on the records
  that it began with, gives exactly the records that the log stores.
- A batch is written only after all before it have been synced. The run updates commits.mark for a batch
  after that batch is synced, and before it prints. What it writes in commits.mark is only tested.
- Recovery reads back, in order, the whole batches that a log begins with, whatever follows them. It either
  fails, or has read them all and cuts off none.
- A log that's intact, or whose last write was only cut short, gives no other commits. It's never called
  damaged if it has its own mark or none.
- Recovery fails if the whole batches have fewer bytes than the mark covers. A batch with a good header and
  anything after it is never dropped as a torn write.
- The records that recovery builds from some commits have the last value written to each key.
- `dump` and `log` take a lock before recovery. The rules about recovery suppose that the file doesn't change
  as it's read.

The rest is only tested.
- **Scripts and options.** Tests check that a script and `--turn-after` are read and obeyed, what a statement
  calculates, and that a loop's block gets each record in turn. The proofs use the program's own interpreter to
  say what a call does alone, so they'd share its mistakes. Random expressions and assignments are compared with
  a separate model, which shows that a join changes no other variable and nothing that was written.
- **Order.** Tests check the order of turns, and of held commits when a turn ends. They also check that a retry
  is about the earliest stale read or scan, and names a scan's first changed key, in `dump`'s order.
- **Kills, power cuts and damage.** Tests check that a reported commit survives, that a torn batch is dropped
  whole, and that a log is refused if it's damaged, gone or another store's. They try these faults alone and one
  after another, and kill the built program. The proofs cover the bytes that are written to the log and read from
  it, but not what a disk does with them, a run's copy of the log, or the bytes of commits.mark.
- **Commands at the same time.** Tests pause a command at each file operation, to check that others wait for it.
  Random lines of commands, and loops of the built program, check that they go in order. Another test leaves a
  listing's output unread.
- **What you see.** Tests check the words of the output, the names of transactions in the log, what a stale
  transaction's scans find before it loses, and that a run or a listing gets just what recovery read. Random
  interleavings go through the real command and its files, and a separate model checks the lines of the run,
  `log` and `dump`.
- **Crashes and speed.** Tests check that damaged scripts don't crash the program, and that scans, loops with
  long texts, and deciding which commits wait, are quick.
