#!/bin/sh
# Tests the output and exit codes of the built program, $PROGRAM. It runs in an empty folder.
set -eu

# Runs a command, saves what it prints in the files out and err, and checks its exit code.
expect_exit() {
  expected_code=$1
  shift
  code=0
  "$@" > out 2> err || code=$?
  if [ "$code" != "$expected_code" ]; then
    echo "$*: expected exit code $expected_code, but got $code: $(cat err)"
    exit 1
  fi
}

expect_text() {
  grep -qF -- "$2" "$1" || { echo "expected '$2' in $1, but got: $(cat "$1")"; exit 1; }
}

cp "$(dirname "$0")/../example.txt" pool.txt
expect_exit 0 "$PROGRAM" odds pool.txt
expect_text out 'Owls          100%  76.0%  48.7%'

expect_exit 0 "$PROGRAM" meetings pool.txt
expect_text out 'Against'

expect_exit 0 "$PROGRAM" picks pool.txt
expect_text out 'Champion: Owls'

expect_exit 1 "$PROGRAM" result pool.txt Owls Foxes
expect_text err 'can only meet in Final'

expect_exit 0 "$PROGRAM" result pool.txt Otters Hares
expect_text pool.txt 'Otters, beat, Hares'

# A result that's saved but can't be shown mustn't look as if it has to be entered again.
if [ -w /dev/full ]; then
  expect_exit 3 sh -c '"$PROGRAM" result pool.txt Owls Otters > /dev/full'
  expect_text err 'the result was saved'
  expect_text pool.txt 'Owls, beat, Otters'
fi

# Nor must one that's stopped while it works out the odds, which here would take minutes:
# the series are long, and no two chances have the same bottom.
{
  echo '[bracket]'
  seq -f 'T%g' 128
  echo '[rounds]'
  seq -f 'Round %g, best of 99' 7
  echo '[chances]'
  echo "vs,$(seq -s , -f 'T%g' 128)"
  for team in $(seq 2 128); do
    echo "T$team,$(seq -s , -f "1/${team}000000%g" $((team - 1)))"
  done
} > slow.txt
: > out
"$PROGRAM" result slow.txt T1 T2 > out &
running=$!
for _ in $(seq 200); do
  if [ -s out ]; then break; fi
  sleep 0.1
done
kill "$running"
wait "$running" || true
expect_text slow.txt 'T1, beat, T2'
expect_text out 'Round 1: T1 beat T2, which makes it 1-0.'
if grep -q Title out; then echo "the odds came before the run was stopped"; exit 1; fi

expect_exit 2 "$PROGRAM" odds missing
expect_text err 'no such file or folder'

expect_exit 0 "$PROGRAM" --help
expect_text out usage
