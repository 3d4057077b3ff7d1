#!/bin/sh
# A listing whose output goes unread mustn't keep a run out, or show that run's commit.
set -eu

awk 'BEGIN {
  print "proc put(key) { write(key, 1) }"
  for (i = 0; i < 20000; i++) printf "begin t%d put(\"r/%07d\") commit t%d\n", i, i, i
}' | "$PROGRAM" run db - --quiet > /dev/null

for listing in dump log; do
  "$PROGRAM" $listing db > expected
  echo "proc one() { write(\"z/$listing\", 1) } begin t one()" > one.occ
  "$PROGRAM" $listing db | {
    read -r line
    timeout 30 "$PROGRAM" run db one.occ --quiet > out
    echo "$line"
    cat
  } > shown
  grep -q '^t commits' out
  cmp expected shown
done
