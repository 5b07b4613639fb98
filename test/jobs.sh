# Prints scripts of any size for the tests here. Each function takes the size first.

# Prints a line for each number up to the size, with the number in place of each N.
numbered() {
  awk -v size="$1" -v line="$2" 'BEGIN {
    count = split(line, parts, "N")
    for (i = 1; i <= size; i++) {
      text = parts[1]
      for (at = 2; at <= count; at++) text = text i parts[at]
      print text
    }
  }'
}

# Scripts have no lists, so a job for given accounts is one session with a line for each.
long_session() {
  echo 'session s {'
  numbered "$1" "$2"
  echo '}'
}

# Deletes each account's entries, and then runs the given statement, which may be empty.
purge() { long_session "$1" "for d of entry[N] exclusive { delete entry[N][d] } $2"; }

till_queue() { numbered "$1" 'session sN { read t = till exclusive; write till = t + 1 }'; }

# Tellers wait for reports on the accounts, a writer of the fee waits for the tellers, and readers
# queue behind that writer. The tellers idle for `pause` rounds, the writer for `gap` more, and the
# readers for `gap` more again. The other arguments are statements: a report, a teller's update, and
# what a reader does first.
crowd() (
  size=$1 pause=$2 gap=$3 report=$4 update=$5 own=$6
  numbered "$size" "session rN after 1000 { $report }"
  numbered "$size" "session tN after 1000 { read f = fee; for j in 1 to $pause {} $update }"
  echo "session boss after 1000 { for j in 1 to $((pause + gap)) {} write fee = 3 }"
  numbered "$size" "session qN after 1000 { $own for j in 1 to $((pause + 2 * gap)) {} read f = fee }"
)
