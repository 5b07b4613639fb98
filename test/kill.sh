#!/bin/sh
# Kills the built program, $PROGRAM, while it commits. It starts in an empty folder.
set -eu
. "$(dirname "$0")/helpers.sh"

cat > count <<'END'
session counter {
  for i in 1 to 5000000 { write a = i; write b = i; print i; commit }
}
END
start_run db count --quiet
await_line 'counter: 50'

# A second run is turned away.
code=0
"$PROGRAM" run db - < /dev/null 2> err || code=$?
[ "$code" = 3 ]
grep -qF 'another run is using the database' err

kill_run

# Every commit that was reported is there, and perhaps the one that was under way.
reported=$(wc -l < out)
"$PROGRAM" run db - < /dev/null
"$PROGRAM" show db > shown
saved=$(sed -n 's/^a = //p' shown)
[ "$saved" -eq "$reported" ] || [ "$saved" -eq $((reported + 1)) ]
grep -qx "b = $saved" shown
