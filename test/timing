# Helpers for the scripts that compare one run's time with another's. They count processor time, which
# other load on the machine hardly changes. Every node has to catch up in both runs.

# Plays the file `scenario`, and allows later runs three times as long, and a second to spare.
set_pace() {
  ("$PROGRAM" scenario --brief > out && times > times)
  limit=$(awk -F '[ms ]+' 'NR == 2 { print int(($1 * 60 + $2 + $3 * 60 + $4) * 3) + 2 }' times)
}

# Plays the file `scenario` within that time, and leaves its report in `out`.
keep_pace() {
  (ulimit -t "$limit" && exec "$PROGRAM" scenario --brief > out) && return
  echo "this failed, or took over $limit seconds:"
  head -12 scenario
  exit 1
}
