#!/bin/sh
# Runs the built program, $PROGRAM, in an empty folder.
set -eu

cat > script <<'END'
proc bump(key) { write(key, read(key) ?? 0 + 1) }
begin t bump("n")
END
"$PROGRAM" run db script > out
grep -qx 't commits as #1' out
"$PROGRAM" run db - < script > out
grep -qx 't writes "n" = 2' out
