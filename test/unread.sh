#!/bin/sh
# A listing whose output goes unread mustn't keep a run out, or show that run's commit.
set -eu
. "$(dirname "$0")/helpers.sh"

make_commits 20000

for listing in dump log; do
  "$PROGRAM" $listing db > expected
  echo "proc one() { write(\"z/$listing\", 1) } begin t one()" > one.occ
  "$PROGRAM" $listing db | {
    read -r line
    timeout 30 "$PROGRAM" run db one.occ --quiet > out
    echo "$line"
    cat
  } > shown
  grep -q '^t commits' out
  cmp expected shown
done
