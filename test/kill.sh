#!/bin/sh
# Kills the built program, $PROGRAM, while it commits. It starts in an empty folder.
set -eu

cat > count <<'END'
session counter {
  for i in 1 to 5000000 { write a = i; write b = i; print i; commit }
}
END
"$PROGRAM" run db count --quiet > out &
runner=$!
trap 'kill -9 "$runner" 2> /dev/null || true' EXIT

tries=0
until grep -qx 'counter: 50' out; do
  tries=$((tries + 1))
  [ "$tries" -lt 600 ] || { echo 'the run made no progress'; exit 1; }
  sleep 0.1
done

# A second run is turned away.
code=0
"$PROGRAM" run db - < /dev/null 2> err || code=$?
[ "$code" = 3 ]
grep -qF 'another run is using the database' err

kill -9 "$runner"
wait "$runner" || true
trap - EXIT

# Every commit that was reported is there, and perhaps the one that was under way.
reported=$(wc -l < out)
"$PROGRAM" run db - < /dev/null
"$PROGRAM" show db > shown
saved=$(sed -n 's/^a = //p' shown)
[ "$saved" -eq "$reported" ] || [ "$saved" -eq $((reported + 1)) ]
grep -qx "b = $saved" shown
