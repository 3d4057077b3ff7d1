# Reviews

## 2027-01-07, at 0a9072c
There are two bugs, both about time. I found no lost commit, wrong answer or panic.

### Bugs
Both use this store of a million records:

    awk 'BEGIN { print "proc put(k) { write(k, 1) }"
      for (i = 0; i < 1000000; i++) printf "begin t%d put(\"r/%07d\") commit t%d\n", i, i, i
    }' | tmp/main run db - --quiet > /dev/null

**1. Readers that overlap keep a run waiting for as long as they keep coming.**

    for j in 1 2 3; do timeout 240 sh -c 'while :; do tmp/main log db > /dev/null; done' & sleep 0.1; done
    sleep 2
    echo 'proc p() { write("a", 1) } begin t p()' | time tmp/main run db - --quiet

- Right: the run commits within seconds. A `log` takes 0.3 s here, and the run alone takes 0.5 s. NOTES.md
  has a run wait for readers, but commands that only read, and that start after it, shouldn't be able to
  stop all writing to a store whose point is to seldom wait.
- Seen: the run took 238 s, and only got in when the readers stopped. About 2,100 `log`s went ahead of it.
  With three to six loops of `dump` in their place, it took 21 to 28 s. Meanwhile it prints "waiting for the
  lock on db/: end the run that has it", though no run has it.

**2. Building a text in a loop takes time that grows with the square of the number of records.**

    echo 'proc p() { s = "" for k, v in scan("r/") { s = s ++ v } write("s", s) } begin t p()' |
      time tmp/main run db - --quiet

- Right: a few seconds. The text has 1,000,000 bytes, which is within the limit, and the same loop with
  `s = 0` and `s = s + v` takes 1.5 s. README.md's costs don't mention this.
- Seen: 83 s and 94 s in two tries, with no retry. Listing keys with `s = s ++ k ++ ","` takes 0.5 s on a
  store of 25,000 such records, 2.2 s on 50,000 and 13 s on 100,000.

### Known gaps, for the owner to decide
- **A turn holds more than the ticket says.** During the turn of an audit of `acct/`, a commit that opens
  `acct/b` is held, though the scan didn't find it. That's NOTES.md's open question, and I agree that
  SPEC.md needs it. Deleting the missing `acct/zz` is held too, though that can't change the total.
- **A store without commits.mark loses commits silently.** After three runs, I removed the mark and cut 20
  bytes off the log. `log` showed two commits and exited with 0. The next run warned of "an unfinished
  write", and gave out #3 again. Should a command warn that a store has no mark?
- **Nothing limits a run's memory.** One loop that writes a 1 MiB text to each of 500 records took 2 GB,
  and added 500 MB to a log that's never shortened. At that rate, 10,000 records would need 40 GB.

### Smaller things
- A STORE that ends in `/.`, such as `db/.`, is refused as an invalid path. `.` and `db/./` work.
- If commits.log or commits.mark is a link that leads out of the store's folder, a run exits with 3 even after
  a clean finish, and gives advice about package.stet. NOTES.md only rules out a linked log that needs a copy.
- In a script whose lines end in a lone CR, the first comment swallows the rest, and the run succeeds.

### What held
- 3,000 random scripts with scans, deletes, aborts, 6,015 turns and 1,657 held commits, three runs to a store.
  Each line before the summary matched a model of my own, and each `dump` matched a serial run.
- 1,105 cuts, zeroed ends, and flipped, dropped or repeated bytes in either file. The store kept every commit
  or was refused unchanged, and wherever the log was refused past byte 0, README.md's rescue gave one that opens.
- 1,590 kills, I/O errors and full disks, one at a time at each file call of a run, on new, finished, unfinished,
  torn and unprotected stores. The next run always worked, with every reported commit. I tried no power cuts.
- The log, the mark or the folder removed or replaced during a run (each exits with 3), a linked folder, a store
  inside another, the files' modes and owners, closed and full outputs, and `dump` piped into `run`.
- The edges of 64-bit numbers, precedence, nesting, 300,000 terms in one expression, odd Unicode, CR LF, the
  loop's words as names, and deleting a million records in one commit.

## 2027-01-07, second review, at bf57794
I looked where the review above didn't, and found one more bug, which is also about time. I found no wrong
answer or panic, and no commit that a run reported was lost. The code hasn't changed since that review.

### Bug
**A loop that only looks at a long text pays for the text's whole length on every pass.** On the store of a
million records above, save one text of 1 MiB, and count the records that are equal to it:

    awk 'BEGIN { s = "a"; for (i = 0; i < 20; i++) s = s s
      print "proc d() { write(\"doc\", \"" s "\") } begin t d()" }' | tmp/main run db - --quiet
    echo 'proc p() { n = 0 for k, v in scan("r/") { if v == read("doc") { n = n + 1 } } write("n", n) }
      begin t p()' | time tmp/main run db - --quiet

- Right: a second or two. Each `v` is a number, so no comparison needs the text's bytes, and with `v == "a"`
  the loop takes 1.3 s. README.md lets long texts be read and compared, and its costs don't mention this.
- Seen: 202 s and 204 s, with no retry. With `d = read("doc")` before the loop and `v == d` inside it, 35 s.
  A text of 64 KiB takes 7 s. The loop has no `++`, so check it separately from bug 2 above.

### Known gaps, for the owner to decide
- **`log` piped into commands on the same store hangs for good, once the store has grown.**
  `tmp/main log db | { read line; tmp/main run db s.occ; cat > /dev/null; }` works with 2,000 small commits.
  With 3,000, `log` waits for the pipe and the run waits for `log`. With `dump` in place of `log`, it works.
  A long run piped into a loop that calls `dump` hangs too. NOTES.md does say that commands wait for each
  other, but should one keep the store while its output goes unread?
- **A commit that only `log` has shown can vanish unnoticed.** I killed a run between its sync of the log and
  its write to commits.mark, and `log` then showed its commit, #2. After I cut one byte off the log, `log`
  showed just #1 and exited with 0. The next run warned of "an unfinished write", and gave out #2 again.
  Rule 9 allows this. But rule 5 calls that commit reported, and README.md says that damage to a reported
  commit is refused.
- **Many small scans beside one large scan are slow, in either order.** One procedure with 10,000 loops of
  ten records and one of a million takes 31 s if the large one is first, and 40 s if it's last. README.md's
  costs explain only the first.

### Smaller things
- A copy of a store made with hard links (`cp -al`) isn't a backup. A run on either folder adds its commits to both.
- `-read("z") ?? 0` on a missing record aborts with "- needs numbers, not 0 and nil", about a 0 that the
  minus sign was never given.

### What held
- 8,481 simulated power cuts, in 240 histories of five commands with kills and earlier cuts among them. I traced
  the built program's file calls, and then dropped, tore or garbled what it hadn't synced. The next run always
  worked, with every reported commit and no partial one. Ignoring the log's syncs made this check fail, as it should.
- 40,000 mutated scripts, of which about half ran. The rest were refused with a line number and no output.
- Single commits of 2.2 GB and 4.4 GB, which read back and took a further commit.
- Each in under 4 s: a million held commits, a turn that rewrites a million records, a million `finish`es,
  100,000 rivals for ten places, and 300,000 procedures, variables, arguments or `else if`s.
- 200 runs at once on one counter, and a `dump` or a run among three loops of runs, which took at most 3 s.
- 57 backups taken during a run as README.md says, and one store used in turn by two older versions and this one.
- SIGINT, SIGTERM and SIGHUP while busy or waiting, a limit on file size, and kills during the log's copy,
  whose leftover file the next run removed.
- Odd store names and paths, scripts from pipes and links, a non-blocking output, and `#` inside a text.
