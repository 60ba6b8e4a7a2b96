#!/bin/sh
# Tests the output and exit codes of the built program, $PROGRAM.
set -eu

readme=$(cd "$(dirname "$0")/.." && pwd)/README.md
scratch=$(mktemp -d)
trap 'rm -rf "$scratch"' EXIT
cd "$scratch"

# Runs a command, saves what it prints in the files out and err, and checks its exit code.
expect_exit() {
  expected_code=$1
  shift
  code=0
  "$@" > out 2> err || code=$?
  if [ "$code" != "$expected_code" ]; then
    echo "$*: expected exit code $expected_code, but got $code: $(cat err)"
    exit 1
  fi
}

expect_text() {
  grep -qF -- "$2" "$1" || { echo "expected '$2' in $1, but got: $(cat "$1")"; exit 1; }
}

echo '{"hall": 100, "meals": {"booked": 10, "price": 20, "deadlines": []}}' > contract
echo '{"attended": 7}' > event
expect_exit 0 "$PROGRAM" contract event
expect_text out '3 x 20.00'

expect_exit 0 "$PROGRAM" --json contract event
expect_text out '"total": 300.00'

expect_exit 1 "$PROGRAM" event contract
expect_text err "event: line 1: the name at column 2 isn't allowed here"

expect_exit 2 "$PROGRAM" contract missing
expect_text err 'no such file or folder'

without_output() { "$@" >&-; }
expect_exit 3 without_output "$PROGRAM" contract event
expect_text err 'the output is incomplete'

expect_exit 0 "$PROGRAM" --help
expect_text out usage

# The README's first three fenced blocks are a contract, an event and the bill that they give.
readme_block() { awk -v n="$1" '/^```/ { fences++; next } fences == 2 * n - 1' "$readme"; }
readme_block 1 > contract
readme_block 2 > event
expect_exit 0 "$PROGRAM" contract event
readme_block 3 | diff - out
