#!/bin/sh
# Scans at full size, on one store. Each run takes a few seconds, and would take many minutes if a
# scan or its validation went through records, removed keys or commits that it has no need of.
set -eu
. "$(dirname "$0")/helpers.sh"

# Runs the script on standard input, and checks the counts in its last line.
run() {
  timeout 120 "$PROGRAM" run db - --quiet > out
  test "$(tail -n 1 out)" = "done: $1, 0 protected turns"
}

million_records r/ | run "100,000 commits, 0 aborts, 0 retries"

# One transaction rewrites a million records.
echo 'proc raise() { for key, value in scan("r/") { write(key, value + 1) } } begin t raise()' |
  run "1 commit, 0 aborts, 0 retries"

# These are all open at once, so each is validated against the commits of those before it.
awk 'BEGIN {
  print "proc sum(group) {"
  print "  total = 0"
  print "  for key, value in scan(\"r/\" ++ group ++ \"/\") { total = total + value }"
  print "  write(\"sum/\" ++ group, total)"
  print "}"
  for (i = 0; i < 100000; i++) print "begin t" i " sum(" i ")"
}' | run "100,000 commits, 0 aborts, 0 retries"

# A queue is drained 100,000 times. After each time, one more scan of it is left open, to be
# validated at the end against all the jobs that have come and gone. All but the last of those lose.
awk 'BEGIN {
  print "proc add(n) { write(\"job/\" ++ n, n) }"
  print "proc drain() { for key, value in scan(\"job/\") { delete(key) } }"
  for (i = 100000; i < 200000; i++) {
    print "begin a" i " add(" i ") commit a" i " begin d" i " drain() commit d" i
    print "begin late" i " drain() step late" i
  }
}' | run "300,000 commits, 0 aborts, 99,999 retries"
grep -qx 'late150000 retries: "job/150001" was changed by d150001 in #300005 (loss 1)' out

"$PROGRAM" dump db > records
test "$(grep -c '^"r/.* = 2$' records)" = 1000000
test "$(grep -c '^"sum/.* = 20$' records)" = 100000
test "$(wc -l < records)" -eq 1100000
