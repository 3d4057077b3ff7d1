# What the scripts here share. It has no #! line, so it isn't run as a test.

# Prints a script that writes 1 to a million records, in 100,000 commits. With the prefix r/, their
# keys go from r/0/0 to r/99999/9.
million_records() {
  awk -v prefix="$1" 'BEGIN {
    printf "proc fill(group) {"
    for (i = 0; i < 10; i++) printf " write(\"%s\" ++ group ++ \"/%d\", 1)", prefix, i
    print " }"
    for (i = 0; i < 100000; i++) print "begin f" i " fill(" i ") commit f" i
  }'
}

# Makes this many commits in the store db, each of one new record.
make_commits() {
  awk -v count="$1" 'BEGIN {
    print "proc put(key) { write(key, 1) }"
    for (i = 0; i < count; i++) printf "begin t%d put(\"r/%07d\") commit t%d\n", i, i, i
  }' | "$PROGRAM" run db - --quiet > /dev/null
}
