#!/bin/sh
# Runs long queues for one key through the built program, $PROGRAM. It starts in an empty folder.
set -eu
. "$(dirname "$0")/jobs.sh"

"$PROGRAM" run db - < /dev/null

# Runs 3,000 sessions with each of these bodies, which never deadlock. That takes seconds, and would
# take minutes if the time grew with the cube of their number.
queue() {
  printf '%s\n' "$@" | awk '{
    for (i = 0; i < 3000; i++) { id++; printf "session s%d { id = %d; %s }\n", id, id, $0 }
  }' > script
  timeout 90 "$PROGRAM" run db script --quiet > out || { echo "too slow, or failed: $*"; exit 1; }
  grep -qF " 0 deadlocks: $((3 * $#)),000 committed" out
}

reader='read n = k'
writer='read n = k exclusive'  # This locks as a write does, and needs no sync.
queue "$reader" "$writer" "$reader"

# These all hold another lock as they wait, so none of their searches could be left out.
own='read n = own[id] exclusive'
queue "$own; $reader" "$own; if id % 2 { $reader } else { $writer }" "$own; x = 0; $reader"

# A plain queue for one key would take minutes if the time grew with the square of its length.
till_queue 200000 |
  timeout 90 "$PROGRAM" run db - --quiet --group 500 > out || { echo "too slow: till"; exit 1; }
[ "$("$PROGRAM" show db)" = 'till = 200000' ]

# One writer in a crowd of 9,000 sessions.
echo 'session open { for i in 1 to 100 { write account[i] = 100 } }' | "$PROGRAM" run bank -
crowd 3000 100 10 'for n of account { read b = account[n] }' \
  'n = N % 10 + 1; read b = account[n] exclusive; write account[n] = b - f' '' |
  timeout 90 "$PROGRAM" run bank - --quiet --group 500 > out || { echo "too slow: fee"; exit 1; }
grep -qxF '1,284,112 steps, 0 deadlocks: 9,001 committed, 0 aborted, 0 failed' out
