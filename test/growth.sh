#!/bin/sh
# Checks that twice the job takes about twice as long, for jobs of many shapes. The built program is
# $PROGRAM, and this starts in an empty folder.
set -eu

status=0

# An awk function that prints a line for each number up to n, with the number in place of each N.
numbered='function numbered(line,  parts, count, text, i, at) {
  count = split(line, parts, "N")
  for (i = 1; i <= n; i++) {
    text = parts[1]
    for (at = 2; at <= count; at++) text = text i parts[at]
    print text
  }
}'

# Takes a job's name, a size and any options, and reads awk statements that print its script for a
# size n. The job is run at that size and at 16 times it, which may take 48 times the processor's
# time and 2 s more, up to 30 s. Time that grew with the square would be 256 times as long.
grows() {
  name=$1 size=$2
  shift 2
  job="$numbered BEGIN { $(cat) }"
  awk -v n="$size" "$job" > small
  awk -v n="$((size * 16))" "$job" > large
  rm -rf small.db large.db
  ("$PROGRAM" run small.db small --quiet --group 500 "$@" > out 2>&1; times > used)
  limit=$(awk -F '[ms ]+' 'END { print int(48 * (60 * ($1 + $3) + $2 + $4)) + 2 }' used)
  [ "$limit" -le 30 ] || limit=30
  (ulimit -t "$limit"; "$PROGRAM" run large.db large --quiet --group 500 "$@" > out 2>&1) ||
    { echo "$name${1:+ with $*}: failed, or took over $limit s"; status=1; }
}

for limit in 1 16; do
  grows 'separate stretches' 5000 --savepoints "$limit" <<'END'
print "session s { for d in 1 to " n " { for t in d * 10 to d * 10 + 5 of slot {} } }"
END
done

grows "commits beside another's stretches" 2000 <<'END'
print "session audit { for d in 1 to " n " { for t in d * 10 to d * 10 + 5 of slot {} } }"
print "session clerk { for d in 1 to " n " { for t in 0 to 5 of slot {} commit } }"
END

# Scripts have no lists, so a job for given accounts has a line for each.
for line in 'for d of entry[N] exclusive { delete entry[N][d] }' \
  'for d in 1 to 3 { write entry[N][d] = d }' 'read bN = account[N]; write account[N] = bN + 1'; do
  for ending in '' commit; do
    grows "lines like \`$line $ending\`" 5000 <<END
print "session s {"; numbered("$line $ending"); print "}"
END
  done
done

for order in '' '--seed 1'; do
  grows 'a queue of writers' 5000 $order <<'END'
numbered("session sN { read t = till exclusive; write till = t + 1 }")
END
  grows 'a queue of readers' 5000 $order <<'END'
print "session writer { write till = 1; for i in 1 to 50 {} }"
numbered("session sN after 1 { read t = till }")
END
done

grows 'loops that queue for a key' 5000 <<'END'
print "session open { write till[1] = 0 }"
numbered("session sN { for k in 1 to 1 of till exclusive { read t = till[k]; write till[k] = t + 1 } }")
END

grows 'loops that share a stretch' 2000 <<'END'
print "session open { for i in 1 to 10 { write account[i] = 100 } }"
numbered("session rN after 1000 { for k of account { read b = account[k] } }")
END

# Tellers wait for reports, a writer for the tellers, and readers for the writer. The readers may
# hold locks of their own.
for report in 'for k of account {}' 'for k in 1 to 10 { read b = account[k] }'; do
  for own in '' 'write own[N] = 1' 'for k of own[N] {}'; do
    grows "a writer in a crowd, with \`$report\` and \`$own\`" 1000 <<END
print "session open { for i in 1 to 10 { write account[i] = 100 } }"
numbered("session rN after 1000 { $report for j in 1 to 40 {} }")
numbered("session tN after 1000 { read f = fee; for j in 1 to 35 {} write account[N % 10 + 1] = f }")
print "session boss after 1000 { for j in 1 to 40 {} write fee = 3 }"
numbered("session qN after 1000 { $own for j in 1 to 45 {} read f = fee }")
END
  done
done

grows 'readers behind a queue of writers' 2000 <<'END'
numbered("session wN { write till = N } session rN { write own[N] = 1; read t = till }")
END

grows 'a chain of waits' 2000 <<'END'
numbered("session sN { write k[N] = 1; write k[N - 1] = 2 }")
END

grows 'a long transaction that waits at each key' 2000 <<'END'
print "session leader { for i in 1 to " n " { write k[i] = 1; write k[i + 1] = 1; commit } }"
print "session follower { for i in 1 to " n " { read x = k[i] } }"
END

exit $status
