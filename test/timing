# Helpers for the scripts that time a run. They count processor time, which other load on the machine
# hardly changes. Each plays the file `scenario`, in which every node has to catch up, and leaves its
# report in `out`.

# Plays it within $1 seconds.
play_within() {
  (ulimit -t "$1" && exec "$PROGRAM" scenario --brief > out) && return
  echo "this failed, or took over $1 seconds:"
  head -12 scenario
  exit 1
}

# Plays it, and allows later runs $1 times as long, and a second to spare.
set_pace() {
  ("$PROGRAM" scenario --brief > out && times > times)
  pace=$(awk -F '[ms ]+' -v factor="$1" 'NR == 2 { print int(($1 * 60 + $2) * factor) + 2 }' times)
}

# Plays it within the time that `set_pace` allowed.
keep_pace() { play_within "$pace"; }
