#!/bin/sh
# Loops with texts, on a million records. Each takes about as long as one with numbers, and would
# take 20 times that or more if each pass paid for the whole of a long text.
set -eu
. "$(dirname "$0")/helpers.sh"

million_records r/ | "$PROGRAM" run db - --quiet > /dev/null

# Runs a procedure that has these statements, and has to abort with this reason. A third word is
# the text that it gets as `given`.
check() {
  echo "proc p(given) { $1 } begin t p(\"${3-}\")" | timeout "$limit" "$PROGRAM" run db - --quiet > out ||
    { echo "too slow, or failed: $1" | cut -c 1-200; exit 1; }
  test "$(head -n 1 out)" = "t aborts: $2"
}

# The limit goes by the machine's speed, and leaves room for its load to change.
limit=120
started=$(date +%s)
check 's = 0 for k, v in scan("r/") { s = s + v } abort("" ++ s)' 1000000
limit=$((5 * ($(date +%s) - started + 1)))

ones=$(head -c 1000000 /dev/zero | tr '\0' 1)

# However a variable got its text, and however a statement spells adding to its end.
for start in 's = ""' 't = "" s = t' 'write("w", "") s = read("w")'; do
  check "$start"' for k, v in scan("r/") { s = s ++ v } abort(s)' "$ones"
done

for addition in \
  's = s ++ "" ++ v ++ ""' \
  's = (s ++ v) ++ ""' \
  's = s ++ ("" ++ v)' \
  's = s ?? "" ++ v' \
  's = s ++ read(k)' \
  's = s ++ v  t = t ++ v' \
  'if v == 0 { s = "" } else { s = s ++ v }'
do
  check 's = "" t = "" for k, v in scan("r/") { '"$addition"' } abort(s)' "$ones"
done

long=$(head -c 1048576 /dev/zero | tr '\0' a)
echo "proc p() { write(\"doc\", \"$long\") } begin t p()" | "$PROGRAM" run db - --quiet > out

# Wherever a long text comes from, a loop can compare it, pass it on and write it at no cost.
for source in 'read("doc")' d given "\"$long\"" 'read("own")' scanned joined; do
  check '
    d = read("doc")  write("own", d)  joined = d ++ ""  n = 0
    for name, scanned in scan("doc") { }
    for k, v in scan("r/") {
      x = '"$source"'
      y = nil ?? x ?? 0
      write("copy", y)
      if v == x or x == "a" or k == y or x != y { n = n + 1 }
    }
    abort("" ++ n)' 0 "$long"
done

check 'n = 0 for k, v in scan("r/") { if v == read("doc") { n = n + 1 } } abort("" ++ n)' 0

# So a loop can also look at the text that it's building.
check 's = "" for k, v in scan("r/") { if s == "" { s = "" ++ v } else { s = s ++ v } } abort(s)' \
  "$ones"

# On a new store of 100,000 records, a list of the keys is right, and is still limited.
rm -r db
awk 'BEGIN {
  print "proc seed() { write(\"r/\", 0) }"
  printf "proc grow() { for k, v in scan(\"r/\") { delete(k)"
  for (i = 0; i < 10; i++) printf " write(k ++ %d, v * 10 + %d)", i, i
  print " } }"
  print "begin g0 seed() commit g0"
  for (i = 1; i <= 5; i++) print "begin g" i " grow() commit g" i
  print "proc list() { s = \"\" for k, v in scan(\"r/\") { s = s ++ k ++ \",\" } write(\"list\", s) }"
  print "begin t list()"
}' | timeout "$limit" "$PROGRAM" run db - --quiet > out
test "$(tail -n 1 out)" = "done: 7 commits, 0 aborts, 0 retries, 0 protected turns"

check 'abort(read("list"))' "$(awk 'BEGIN { for (i = 0; i < 100000; i++) printf "r/%05d,", i }')"
check 'low = "" high = ""
  for k, v in scan("r/") { if v < 50000 { low = low ++ k ++ "," } else { high = high ++ k ++ "," } }
  if low ++ high == read("list") { abort("the same") }' "the same"
check 's = ""
  for k, v in scan("r/") { s = s ++ k ++ " -- " }' "line 2: the text is too long"

# One record is equal to the long text, and another starts like it.
echo "proc p(s) { write(\"doc\", s) write(\"r/00007\", s) write(\"r/00008\", \"a\") }
  begin t p(\"$long\")" | "$PROGRAM" run db - --quiet > out
check 'n = 0 m = 0 d = read("doc")
  for k, v in scan("r/") { if v == read("doc") { n = n + 1 } if v != d { m = m + 1 } }
  abort(n ++ " equal, " ++ m ++ " not")' "1 equal, 99999 not"
