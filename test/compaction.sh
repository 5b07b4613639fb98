#!/bin/sh
# Reads a database while the built program, $PROGRAM, keeps compacting its log, and then kills the
# program. It starts in an empty folder.
set -eu
. "$(dirname "$0")/helpers.sh"

# Each commit sets 200 keys to one number. Their long name makes about every tenth one compact.
name=$(printf '%02000d' 0 | tr 0 k)
cat > churn <<END
session churn {
  for round in 1 to 3000 {
    read n = $name[1] exclusive
    for i in 1 to 200 { write $name[i] = n + 1 }
    print n + 1
    commit
  }
}
END

reported() { sed -n 's/^churn: //p' out | tail -n 1; }

# Prints the number that the keys hold, and fails unless all of them are there and agree.
saved() {
  "$PROGRAM" show db > shown || return 1
  awk 'NR == 1 { n = $3 } $3 == n { agreeing++ } END { print n; exit agreeing != 200 }' shown
}

echo "session a { for i in 1 to 200 { write $name[i] = 0 } }" | "$PROGRAM" run db - --quiet
seen=0
for _ in 1 2 3 4 5 6 7 8 9 10; do
  echo "churn: $seen" > out
  start_run db churn --quiet

  # Each `show` sees one whole commit, which is no older than the last that was reported.
  goal=$((seen + 30))
  while [ "$seen" -lt "$goal" ]; do
    kill -0 "$runner"
    last=$(reported)
    seen=$(saved)
    [ "$seen" -ge "$last" ]
  done

  kill_run

  # Every commit that was reported is there, and perhaps the one that was under way.
  last=$(reported)
  seen=$(saved)
  [ "$seen" -eq "$last" ] || [ "$seen" -eq $((last + 1)) ]
done
