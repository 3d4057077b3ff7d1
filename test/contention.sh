#!/bin/sh
# Opens 200,000 transactions at once on one record, which is the worst case for retries and turns.
set -eu

awk 'BEGIN {
  print "proc bump() { write(\"n\", read(\"n\") ?? 0 + 1) }"
  for (i = 0; i < 200000; i++) print "begin t" i " bump()"
}' > script

"$PROGRAM" run db script --quiet > out
tail -n 1 out | grep -q '^done: 200,000 commits, 0 aborts,'
grep -q '(loss 3, which earns a protected turn)' out
test "$(grep -c '(loss 4' out)" = 0
test "$("$PROGRAM" dump db)" = '"n" = 200000'
test "$("$PROGRAM" log db | wc -l)" -eq 200000
