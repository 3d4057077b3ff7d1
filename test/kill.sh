#!/bin/sh
# Kills real runs partway, on one store. Every reported commit has to be in the log, the records have
# to be those of the logged calls run in order, and the store has to go on.
set -eu

for round in 1 2 3; do
  awk -v round=$round 'BEGIN {
    print "proc move(from, to, n) { write(from, read(from) ?? 0 - n)  write(to, read(to) ?? 0 + n) }"
    for (i = 0; i < 100000; i++) {
      printf "begin r%d_%d move(\"k%d\", \"k%d\", %d)\n", round, i, i % 7, i % 11, i % 100
      if (i % 8 == 7) print "finish"
    }
  }' > script

  # The run can't end before it's killed, since the pipe isn't emptied until then.
  mkfifo pipe
  "$PROGRAM" run db script --quiet > pipe &
  run=$!
  { head -c $((round * 400000)); kill -9 $run; cat; } < pipe > out
  code=0
  wait $run || code=$?
  rm pipe
  test $code = 137

  # The last line may have been cut short.
  sed '$d' out | awk '$2 == "commits" { print $4, $1 }' | sort > reported
  test -s reported
  "$PROGRAM" log db > log
  awk '{ print $1, $2 }' log | sort > logged
  test -z "$(comm -23 reported logged)"

  awk -F '[(,)] *' '
    { records[$2] -= $4; records[$3] += $4 }
    END { for (key in records) print key, "=", records[key] }
  ' log | sort > expected
  "$PROGRAM" dump db > records
  sort records | diff expected -
done
