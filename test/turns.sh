#!/bin/sh
# 100,000 small commits, during the turn of an audit that has scanned a million records. This takes
# seconds, and would take many minutes if each commit went through what the audit has read.
set -eu
. "$(dirname "$0")/helpers.sh"

million_records acct/ > script

# Of each ten commits, one changes an account, one opens an account, and eight write a note.
awk 'BEGIN {
  print "proc put(key, value) { write(key, value) }"
  print "proc audit() {"
  print "  total = 0"
  print "  for key, value in scan(\"acct/\") { total = total + value }"
  print "  write(\"total\", total)"
  print "}"
  print "begin t audit() step t begin pay put(\"acct/0/0\", 2) commit pay commit t step t"
  for (i = 0; i < 100000; i++) {
    name = (i % 10 < 2 ? "rival" : "note") i
    key = i % 10 == 0 ? "acct/" i "/5" : i % 10 == 1 ? "acct/new/" i : "note/" i
    print "begin " name " put(\"" key "\", 7) commit " name
  }
}' >> script

timeout 120 "$PROGRAM" run db script --turn-after 1 --quiet > out
test "$(tail -n 1 out)" = "done: 200,002 commits, 0 aborts, 1 retry, 1 protected turn"
test "$(grep -c '^rival.* is held back' out)" = 20000
test "$(grep -c '^note.* is held back' out)" = 0
grep -qx 't commits as #180002' out

"$PROGRAM" dump db > records
grep -qx '"total" = 1000001' records
test "$(grep -c ' = 7$' records)" = 100000
