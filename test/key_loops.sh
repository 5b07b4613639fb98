#!/bin/sh
# Runs large loops over keys through the built program, $PROGRAM. It starts in an empty folder.
set -eu
. "$(dirname "$0")/helpers.sh"
. "$(dirname "$0")/jobs.sh"

# Runs a script with any options, and checks that it prints this line. Each takes seconds, and would
# take minutes or hours if its time went by the gaps, or by the square of the keys.
check() {
  database=$1 line=$2
  shift 2
  timeout 120 "$PROGRAM" run "$database" - --quiet "$@" > out ||
    { echo "too slow, or failed: $line $*"; exit 1; }
  grep -qxF -- "$line" out || { echo "expected '$line', but got: $(tail -n 5 out)"; exit 1; }
}

check bank 'setup: 1000000' <<'END'
session setup { for i in 1 to 1000000 { write account[1000000000 + i * 8999] = 100 } print i }
END

# Twenty tellers close accounts and open them again far away, as the interest passes. Each account
# has to get its interest just once. Half of the tellers begin as the older.
awk 'BEGIN {
  for (t = 1; t <= 20; t++) {
    if (t == 11) {
      print "session interest { count = 0; for n of account exclusive {"
      print "read b = account[n]; write account[n] = b + 1; count = count + 1 } print count }"
    }
    printf "session t%d { t = %d; for i in 1 to 20 {\n", t, t
    print "old = 1000000000 + (t * 49000 + i) * 8999; read b = account[old]; delete account[old]"
    print "if i == 1 { for j in 1 to t * 30000 {} }"
    print "write account[1000000001 + (t * 1000 + i) * 8999] = b; commit } }"
  }
}' | check bank 'interest: 1000000'
grep -qF 'rewinds lost' out
[ "$(census bank)" = '1000000 101000000' ]

check ledger 'total: 600000' <<'END'
session total {
  for i in 1 to 100000 {
    write account[i * 99991] = 0
    for day in 1 to 3 { write entry[i * 99991][20270100 + day] = day }
  }
  commit
  sum = 0
  for n of account { for day of entry[n] { read e = entry[n][day]; sum = sum + e } }
  print sum
}
END

# A loop isn't slowed by the keys that its own transaction has deleted.
for loop in 'of job' 'of job exclusive' 'in 1 to i of job'; do
  check jobs 'worker: 100000' <<END
session worker {
  count = 0
  for i in 1 to 100000 { write job[i] = 1; for n $loop { delete job[n]; count = count + 1 } }
  print count
}
END
done

# Nor by the missing keys that somebody else has read.
check jobs 'poller: 100000' <<'END'
session reader { for i in 1 to 100000 { read x = job[i] } for i in 1 to 1000000 {} }
session poller after 200000 { for i in 1 to 100000 { for n of job {} commit } print i }
END

# Nor by the separate spans that it has locked before, whatever its limit on savepoints is.
for limit in 0 1 16; do
  check "diary$limit" '1,000,001 steps, 0 deadlocks: 1 committed, 0 aborted, 0 failed' \
    --savepoints "$limit" <<'END'
session s { for d in 1 to 200000 {
  taken = 0
  for t in d*10000+900 to d*10000+1000 of booking { taken = 1 }
  if not taken { write booking[d*10000+930] = 1 }
} }
END
done

# Nor by the number of loops in its session's text.
check entries 'open: 200000' <<'END'
session open { for i in 1 to 200000 { for d in 1 to 3 { write entry[i][d] = 1 } } print i }
END
purge 200000 commit |
  check entries '1,600,000 steps, 0 deadlocks: 200,000 committed, 0 aborted, 0 failed' --group 500
[ -z "$("$PROGRAM" show entries)" ]
