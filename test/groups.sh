#!/bin/sh
# Runs the built program, $PROGRAM, with commits in groups. It starts in an empty folder.
set -eu
. "$(dirname "$0")/helpers.sh"

# A commit for each of 200,000 accounts, in groups that compact the log and in one that never fills.
echo 'session setup { for i in 1 to 200000 { write account[i] = 500 } }' > setup
cat > fees <<'END'
session fees {
  for n of account exclusive { read b = account[n]; write account[n] = b - 2; print n; commit }
}
END
"$PROGRAM" run bank setup --quiet
"$PROGRAM" run bank fees --group 500 > in_groups
"$PROGRAM" run bank fees --group 1000000000 > at_once
cmp in_groups at_once
[ "$(wc -l < at_once)" -eq 400002 ]
[ "$("$PROGRAM" show bank | grep -c ' = 496$')" -eq 200000 ]

# A long run reports each group as it's saved, and is then killed.
cat > count <<'END'
session counter {
  for i in 1 to 500000000 { write a = i; write b = i; print i; commit }
}
END
start_run db count --quiet --group 70
await_line 'counter: 700'
kill_run

# Only whole groups are there: each that was reported, and perhaps the one that was under way.
reported=$(wc -l < out)
"$PROGRAM" run db - < /dev/null
"$PROGRAM" show db > shown
saved=$(sed -n 's/^a = //p' shown)
[ $((saved % 70)) -eq 0 ]
[ "$saved" -ge "$reported" ]
[ "$saved" -le $((reported + 70)) ]
grep -qx "b = $saved" shown
