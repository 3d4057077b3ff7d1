#!/bin/sh
# Real commands at once, on one store. None may be kept out by others that keep coming.
set -eu
. "$(dirname "$0")/helpers.sh"

make_commits 200000
echo 'proc one() { write("a", 1) } begin t one()' > one.occ

# Runs the second command five times, among four loops of the first. Each time, a loop can end the
# command that it had begun, and start one more before the second has asked for the store. The
# limit is twice that, since a busy machine may be slow to start it.
check_among() {
  rm -f stop
  : > ended
  for loop in 1 2 3 4; do
    timeout 100 sh -c 'until test -e stop; do "$PROGRAM" $0 > /dev/null; echo >> ended; done' "$1" &
  done

  overtakers=0
  for round in 1 2 3 4 5; do
    sleep 0.3
    before=$(wc -l < ended)
    "$PROGRAM" $2 > /dev/null
    overtakers=$((overtakers + $(wc -l < ended) - before))
  done

  touch stop
  wait
  echo "$2: $overtakers of $1 ended meanwhile"
  test $overtakers -le 80
}

trap 'touch stop' EXIT
check_among "log db" "run db one.occ"
check_among "run db one.occ" "log db"
