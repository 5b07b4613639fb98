#!/bin/sh
# Checks that twice the job takes about twice as long, for jobs of many shapes. The built program is
# $PROGRAM, and this starts in an empty folder.
set -eu

status=0

# An awk function that prints a line for each number up to n, with the number in place of each N.
numbered='function numbered(line,  parts, count, text, i, at) {
  count = split(line, parts, "N")
  for (i = 1; i <= n; i++) {
    text = parts[1]
    for (at = 2; at <= count; at++) text = text i parts[at]
    print text
  }
}'

# Takes a job's name, a size and any options, and reads awk statements that print its script for a
# size n. The job is run at that size and at 16 times it, which may take 48 times the processor's time
# and a second more. Time that grew with the square would be 256 times as long.
grows() {
  name=$1 size=$2
  shift 2
  job="$numbered BEGIN { $(cat) }"
  awk -v n="$size" "$job" > small
  awk -v n="$((size * 16))" "$job" > large
  rm -rf small.db large.db
  ("$PROGRAM" run small.db small --quiet --group 500 "$@" > out 2>&1; times > used)
  limit=$(awk -F '[ms ]+' 'END { print int(48 * (60 * ($1 + $3) + $2 + $4)) + 2 }' used)
  (ulimit -t "$limit"; "$PROGRAM" run large.db large --quiet --group 500 "$@" > out 2>&1) ||
    { echo "$name${1:+ with $*}: failed, or took over $limit s"; status=1; }
}

for limit in 1 16; do
  grows 'separate stretches' 5000 --savepoints "$limit" <<'END'
print "session s { for d in 1 to " n " { for t in d * 10 to d * 10 + 5 of slot {} } }"
END
done

grows "commits beside another's stretches" 2000 <<'END'
print "session audit { for d in 1 to " n " { for t in d * 10 to d * 10 + 5 of slot {} } }"
print "session clerk { for d in 1 to " n " { for t in 0 to 5 of slot {} commit } }"
END

# Scripts have no lists, so a job for given accounts has a line for each.
for line in 'for d of entry[N] exclusive { delete entry[N][d] }' \
  'for d in 1 to 3 { write entry[N][d] = d }' 'read bN = account[N]; write account[N] = bN + 1'; do
  for ending in '' commit; do
    grows "lines like \`$line $ending\`" 5000 <<END
print "session s {"; numbered("$line $ending"); print "}"
END
  done
done

for order in '' '--seed 1'; do
  grows 'a queue of writers' 5000 $order <<'END'
numbered("session sN { read t = till exclusive; write till = t + 1 }")
END
  grows 'a queue of readers' 5000 $order <<'END'
print "session writer { write till = 1; for i in 1 to 50 {} }"
numbered("session sN after 1 { read t = till }")
END
done

grows 'loops that queue for a key' 5000 <<'END'
print "session open { write till[1] = 0 }"
numbered("session sN { for k in 1 to 1 of till exclusive { read t = till[k]; write till[k] = t + 1 } }")
END

exit $status
