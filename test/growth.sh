#!/bin/sh
# Checks that twice the job takes about twice as long, for jobs of many shapes. The built program is
# $PROGRAM, and this starts in an empty folder.
set -eu
. "$(dirname "$0")/jobs.sh"

status=0

# Takes a job's name, a size and any options, and reads commands that print its script for a size $n.
# The job is run at that size and at 16 times it, which may take 48 times the processor's time and
# 2 s more, up to 30 s. Time that grew with the square would be 256 times as long.
grows() {
  name=$1 size=$2
  shift 2
  job=$(cat)
  (n=$size; eval "$job") > small
  (n=$((size * 16)); eval "$job") > large
  rm -rf small.db large.db
  ("$PROGRAM" run small.db small --quiet --group 500 "$@" > out 2>&1; times > used)
  limit=$(awk -F '[ms ]+' 'END { print int(48 * (60 * ($1 + $3) + $2 + $4)) + 2 }' used)
  [ "$limit" -le 30 ] || limit=30
  (ulimit -t "$limit"; "$PROGRAM" run large.db large --quiet --group 500 "$@" > out 2>&1) ||
    { echo "$name${1:+ with $*}: failed, or took over $limit s"; status=1; }
}

for limit in 1 16; do
  grows 'separate spans' 5000 --savepoints "$limit" <<'END'
echo "session s { for d in 1 to $n { for t in d * 10 to d * 10 + 5 of slot {} } }"
END
done

grows "commits beside another's spans" 2000 <<'END'
echo "session audit { for d in 1 to $n { for t in d * 10 to d * 10 + 5 of slot {} } }"
echo "session clerk { for d in 1 to $n { for t in 0 to 5 of slot {} commit } }"
END

for ending in '' commit; do
  grows "a purge with \`$ending\`" 5000 <<'END'
purge $n "$ending"
END
  for line in 'for d in 1 to 3 { write entry[N][d] = d }' \
    'read bN = account[N]; write account[N] = bN + 1'; do
    grows "lines like \`$line $ending\`" 5000 <<'END'
long_session $n "$line $ending"
END
  done
done

for order in '' '--seed 1'; do
  grows 'a queue of writers' 5000 $order <<'END'
till_queue $n
END
  grows 'a queue of readers' 5000 $order <<'END'
echo 'session writer { write till = 1; for i in 1 to 50 {} }'
numbered $n 'session sN after 1 { read t = till }'
END
done

grows 'loops that queue for a key' 5000 <<'END'
echo 'session open { write till[1] = 0 }'
numbered $n 'session sN { for k in 1 to 1 of till exclusive { read t = till[k]; write till[k] = t + 1 } }'
END

grows 'loops that share a span' 2000 <<'END'
echo 'session open { for i in 1 to 10 { write account[i] = 100 } }'
numbered $n 'session rN after 1000 { for k of account { read b = account[k] } }'
END

# The readers behind the writer may hold locks of their own.
for report in 'for k of account {}' 'for k in 1 to 10 { read b = account[k] }'; do
  for own in '' 'write own[N] = 1' 'for k of own[N] {}'; do
    grows "a writer in a crowd, with \`$report\` and \`$own\`" 1000 <<'END'
echo 'session open { for i in 1 to 10 { write account[i] = 100 } }'
crowd $n 35 5 "$report for j in 1 to 40 {}" 'write account[N % 10 + 1] = f' "$own"
END
  done
done

grows 'readers behind a queue of writers' 2000 <<'END'
numbered $n 'session wN { write till = N } session rN { write own[N] = 1; read t = till }'
END

grows 'a chain of waits' 2000 <<'END'
numbered $n 'session sN { write k[N] = 1; write k[N - 1] = 2 }'
END

grows 'a long transaction that waits at each key' 2000 <<'END'
echo "session leader { for i in 1 to $n { write k[i] = 1; write k[i + 1] = 1; commit } }"
echo "session follower { for i in 1 to $n { read x = k[i] } }"
END

exit $status
