#!/bin/sh
# Tests the output and exit codes of the built program, $PROGRAM. It runs in an empty folder.
set -eu

# Runs a command, saves what it prints in the files out and err, and checks its exit code.
expect_exit() {
  expected_code=$1
  shift
  code=0
  "$@" > out 2> err || code=$?
  if [ "$code" != "$expected_code" ]; then
    echo "$*: expected exit code $expected_code, but got $code: $(cat err)"
    exit 1
  fi
}

expect_text() {
  grep -qF -- "$2" "$1" || { echo "expected '$2' in $1, but got: $(cat "$1")"; exit 1; }
}

printf 'id,sex,sire,dam\nToro,M,Viejo,Mora\nLuna,F,Viejo,Negra\nCria,F,Toro,Luna\n' > herd.csv
expect_exit 0 "$PROGRAM" inbreeding herd.csv
expect_text out '12.500%  1/8'

# A loop is shown to its end, however long it is.
awk 'BEGIN { print "id,sex,sire,dam"; for (i = 0; i < 5000; i++) print "B" i ",M,B" (i + 1) % 5000 "," }' > loop.csv
expect_exit 1 "$PROGRAM" inbreeding loop.csv
expect_text err 'B0 is its own ancestor: B0 -> sire B1 -> sire B2'
expect_text err 'sire B4999 -> sire B0'

expect_exit 2 "$PROGRAM" inbreeding missing
expect_text err 'no such file or folder'

expect_exit 0 "$PROGRAM" --help
expect_text out usage

expect_exit 0 "$PROGRAM" plan --help
expect_text out 'an optional column bull'
