#!/bin/sh
# Tests the output and exit codes of the built program, $PROGRAM. It runs in an empty folder.
set -eu

# Runs a command, saves what it prints in the files out and err, and checks its exit code.
expect_exit() {
  expected_code=$1
  shift
  code=0
  "$@" > out 2> err || code=$?
  if [ "$code" != "$expected_code" ]; then
    echo "$*: expected exit code $expected_code, but got $code: $(cat err)"
    exit 1
  fi
}

expect_text() {
  grep -qF -- "$2" "$1" || { echo "expected '$2' in $1, but got: $(head -40 "$1")"; exit 1; }
}

printf 'put tea 450 12 Green tea\n' > scenario
expect_exit 0 "$PROGRAM" scenario
expect_text out 'tea   4.50     12  Green tea'

printf 'crash 2\nput tea 450 12 Green tea\n' > scenario
expect_exit 1 "$PROGRAM" < scenario
expect_text out 'Catalog of node 2 (down): 0 products at position 0, 1 write behind'

printf 'put \377\n' > scenario
expect_exit 2 "$PROGRAM" scenario
expect_text err "isn't UTF-8"

expect_exit 2 "$PROGRAM" --seed many
expect_text err 'seed'

if [ -e /dev/full ]; then
  expect_exit 3 sh -c '"$PROGRAM" < /dev/null > /dev/full'
  expect_text err 'the output is incomplete'
fi

expect_exit 0 "$PROGRAM" --help
expect_text out usage
