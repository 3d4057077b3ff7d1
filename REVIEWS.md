# Reviews

## 2027-01-07, at 0a9072c
There are two bugs, both about time. I found no lost commit, wrong answer or panic.

### Bugs
Both use this store of a million records:

    awk 'BEGIN { print "proc put(k) { write(k, 1) }"
      for (i = 0; i < 1000000; i++) printf "begin t%d put(\"r/%07d\") commit t%d\n", i, i, i
    }' | tmp/main run db - --quiet > /dev/null

**1. Readers that overlap keep a run waiting for as long as they keep coming.**

    for j in 1 2 3; do timeout 240 sh -c 'while :; do tmp/main log db > /dev/null; done' & sleep 0.1; done
    sleep 2
    echo 'proc p() { write("a", 1) } begin t p()' | time tmp/main run db - --quiet

- Right: the run commits within seconds. A `log` takes 0.3 s here, and the run alone takes 0.5 s. NOTES.md
  has a run wait for readers, but commands that only read, and that start after it, shouldn't be able to
  stop all writing to a store whose point is to seldom wait.
- Seen: the run took 238 s, and only got in when the readers stopped. About 2,100 `log`s went ahead of it.
  With three to six loops of `dump` in their place, it took 21 to 28 s. Meanwhile it prints "waiting for the
  lock on db/: end the run that has it", though no run has it.

**2. Building a text in a loop takes time that grows with the square of the number of records.**

    echo 'proc p() { s = "" for k, v in scan("r/") { s = s ++ v } write("s", s) } begin t p()' |
      time tmp/main run db - --quiet

- Right: a few seconds. The text has 1,000,000 bytes, which is within the limit, and the same loop with
  `s = 0` and `s = s + v` takes 1.5 s. README.md's costs don't mention this.
- Seen: 83 s and 94 s in two tries, with no retry. Listing keys with `s = s ++ k ++ ","` takes 0.5 s on a
  store of 25,000 such records, 2.2 s on 50,000 and 13 s on 100,000.

### Known gaps, for the owner to decide
- **A turn holds more than the ticket says.** During the turn of an audit of `acct/`, a commit that opens
  `acct/b` is held, though the scan didn't find it. That's NOTES.md's open question, and I agree that
  SPEC.md needs it. Deleting the missing `acct/zz` is held too, though that can't change the total.
- **A store without commits.mark loses commits silently.** After three runs, I removed the mark and cut 20
  bytes off the log. `log` showed two commits and exited with 0. The next run warned of "an unfinished
  write", and gave out #3 again. Should a command warn that a store has no mark?
- **Nothing limits a run's memory.** One loop that writes a 1 MiB text to each of 500 records took 2 GB,
  and added 500 MB to a log that's never shortened. At that rate, 10,000 records would need 40 GB.

### Smaller things
- A STORE that ends in `/.`, such as `db/.`, is refused as an invalid path. `.` and `db/./` work.
- If commits.log or commits.mark is a link that leads out of the store's folder, a run exits with 3 even after
  a clean finish, and gives advice about package.stet. NOTES.md only rules out a linked log that needs a copy.
- In a script whose lines end in a lone CR, the first comment swallows the rest, and the run succeeds.

### What held
- 3,000 random scripts with scans, deletes, aborts, 6,015 turns and 1,657 held commits, three runs to a store.
  Each line before the summary matched a model of my own, and each `dump` matched a serial run.
- 1,105 cuts, zeroed ends, and flipped, dropped or repeated bytes in either file. The store kept every commit
  or was refused unchanged, and wherever the log was refused past byte 0, README.md's rescue gave one that opens.
- 1,590 kills, I/O errors and full disks, one at a time at each file call of a run, on new, finished, unfinished,
  torn and unprotected stores. The next run always worked, with every reported commit. I tried no power cuts.
- The log, the mark or the folder removed or replaced during a run (each exits with 3), a linked folder, a store
  inside another, the files' modes and owners, closed and full outputs, and `dump` piped into `run`.
- The edges of 64-bit numbers, precedence, nesting, 300,000 terms in one expression, odd Unicode, CR LF, the
  loop's words as names, and deleting a million records in one commit.
