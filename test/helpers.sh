# What the scripts here share. It has no #! line, so it isn't run as a test.

# Prints how many keys a database has, and their sum.
census() { "$PROGRAM" show "$1" | awk '{ sum += $3 } END { print NR, sum }'; }

# Starts a run in the background with these arguments, and adds its lines to the file `out`.
start_run() {
  "$PROGRAM" run "$@" >> out &
  runner=$!
  trap 'kill -9 "$runner" 2> /dev/null || true' EXIT
}

# Waits up to a minute for that run to print a line.
await_line() {
  tries=0
  until grep -qx "$1" out; do
    tries=$((tries + 1))
    [ "$tries" -lt 600 ] || { echo 'the run made no progress'; exit 1; }
    sleep 0.1
  done
}

kill_run() {
  kill -9 "$runner"
  wait "$runner" || true
  trap - EXIT
}
