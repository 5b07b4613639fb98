#!/bin/sh
# Runs large scripts through the built program, $PROGRAM. It starts in an empty folder.
set -eu
. "$(dirname "$0")/helpers.sh"

expect_text() {
  grep -qF -- "$2" "$1" || { echo "expected '$2' in $1, but got: $(tail -n 5 "$1")"; exit 1; }
}

# Two transactions cover a million keys from opposite ends. Their commits force a checkpoint.
cat > sweep <<'END'
session up { for i in 1 to 600000 { read n = k[i]; write k[i] = n + 1 } }
session down { for i in 0 to 599999 { read n = k[1000000 - i]; write k[1000000 - i] = n + 1 } }
END
"$PROGRAM" run swept sweep > out
expect_text out '1,127,836 steps saved'
[ "$(census swept)" = '1000000 1200000' ]
"$PROGRAM" compare swept sweep > out
expect_text out '1,127,836 steps saved'

# One circle of 5,000 sessions.
awk 'BEGIN {
  for (i = 0; i < 5000; i++) {
    printf "session s%d { write k[%d] = 1; write k[%d] = 2 }\n", i, i, (i + 1) % 5000
  }
}' > ring
"$PROGRAM" run ringed ring --quiet > out
expect_text out '1 deadlock: 5,000 committed'

# A hundred sessions add 1 to keys that they pick at random, and none of that is lost.
awk 'BEGIN {
  for (i = 1; i <= 100; i++) {
    printf "session s%d { r = %d; for t in 1 to 20 { for j in 1 to 20 {\n", i, i
    print "r = r * 48271 % 2147483647; read n = k[r % 1000]; write k[r % 1000] = n + 1 } commit } }"
  }
}' > crowd
"$PROGRAM" run crowded crowd --quiet --seed 1 --savepoints 4 > out
[ "$(census crowded)" = '1000 40000' ]
