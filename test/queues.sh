#!/bin/sh
# Runs long queues for one key through the built program, $PROGRAM. It starts in an empty folder.
set -eu

"$PROGRAM" run db - < /dev/null

# Runs 3,000 sessions with each of these bodies, which never deadlock. That takes seconds, and would
# take minutes if the time grew with the cube of their number.
queue() {
  printf '%s\n' "$@" | awk '{
    for (i = 0; i < 3000; i++) { id++; printf "session s%d { id = %d; %s }\n", id, id, $0 }
  }' > script
  timeout 90 "$PROGRAM" run db script --quiet > out || { echo "too slow, or failed: $*"; exit 1; }
  grep -qF " 0 deadlocks: $((3 * $#)),000 committed" out
}

reader='read n = k'
writer='read n = k exclusive'  # This locks as a write does, and needs no sync.
queue "$reader" "$writer" "$reader"

# These all hold another lock as they wait, so none of their searches could be left out.
own='read n = own[id] exclusive'
queue "$own; $reader" "$own; if id % 2 { $reader } else { $writer }" "$own; x = 0; $reader"

# A plain queue for one key would take minutes if the time grew with the square of its length.
awk 'BEGIN {
  for (i = 1; i <= 200000; i++) print "session s" i " { read t = till exclusive; write till = t + 1 }"
}' | timeout 90 "$PROGRAM" run db - --quiet --group 500 > out || { echo "too slow: till"; exit 1; }
[ "$("$PROGRAM" show db)" = 'till = 200000' ]

# Reports sweep the accounts that tellers wait for. The tellers have read a fee that one writer waits
# for, and more readers queue behind that writer.
echo 'session open { for i in 1 to 100 { write account[i] = 100 } }' | "$PROGRAM" run bank -
awk -v n=3000 'BEGIN {
  for (i = 1; i <= n; i++) print "session r" i " { for n of account { read b = account[n] } }"
  for (i = 1; i <= n; i++) print "session t" i " { read f = fee; for j in 1 to 100 {}",
    "n = " i " % 10 + 1; read b = account[n] exclusive; write account[n] = b - f }"
  print "session boss { for j in 1 to 110 {} write fee = 3 }"
  for (i = 1; i <= n; i++) print "session q" i " { for j in 1 to 120 {} read f = fee }"
}' | timeout 90 "$PROGRAM" run bank - --quiet --group 500 > out || { echo "too slow: fee"; exit 1; }
grep -qxF '1,284,112 steps, 0 deadlocks: 9,001 committed, 0 aborted, 0 failed' out
