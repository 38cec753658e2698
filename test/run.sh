#!/bin/sh
# Tests the output and exit codes of the built program, $PROGRAM. It runs in an empty folder.
set -eu

# Runs a command, saves what it prints in the files out and err, and checks its exit code.
expect_exit() {
  expected_code=$1
  shift
  code=0
  "$@" > out 2> err || code=$?
  if [ "$code" != "$expected_code" ]; then
    echo "$*: expected exit code $expected_code, but got $code: $(cat err)"
    exit 1
  fi
}

expect_text() {
  grep -qF -- "$2" "$1" || { echo "expected '$2' in $1, but got: $(cat "$1")"; exit 1; }
}

printf 'sample,tag,volume_ul,target_reads\noak,AAAAAA,20,1000\n' > samples.csv
expect_exit 0 "$PROGRAM" init --run-reads 4000
expect_exit 0 "$PROGRAM" samples samples.csv
expect_exit 1 "$PROGRAM" samples samples.csv
expect_exit 0 "$PROGRAM" status
expect_text out oak

mkdir elsewhere
expect_exit 0 "$PROGRAM" --state elsewhere/b.json init --run-reads 4000
expect_exit 0 "$PROGRAM" --state elsewhere/b.json samples samples.csv

expect_exit 2 "$PROGRAM" samples missing.csv
expect_text err 'no such file or folder'

expect_exit 0 "$PROGRAM" --help
expect_text out usage

# A change whose report can't be printed is still saved, and the exit code says so.
if [ -w /dev/full ]; then
  printf 'sample,volume_ul\noak,2\n' > pool.csv
  expect_exit 3 sh -c '"$PROGRAM" mix run1 pool.csv > /dev/full'
  expect_exit 0 "$PROGRAM" status
  expect_text out 'wait for run1'
fi
