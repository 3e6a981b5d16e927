#!/bin/sh
# Runs the built program, $PROGRAM, on the examples, and checks each exit code.
set -eu
examples=$(dirname "$0")/../examples

# Takes an exit code, a text that has to be printed, and the arguments after the bank's file.
expect() {
  expected_code=$1
  expected_text=$2
  shift 2
  code=0
  "$PROGRAM" "$examples/bank.json" "$@" > out 2>&1 || code=$?
  if [ "$code" != "$expected_code" ] || ! grep -qF -- "$expected_text" out; then
    echo "$*: expected exit code $expected_code and '$expected_text', but got $code: $(cat out)"
    exit 1
  fi
}

expect 1 '500.00 to 12,931.03' "$examples/application.json"
expect 0 '"verdict": "suitable"' "$examples/application.json" --amount 12000 --json
expect 0 '0.01 to 20,000.00' "$examples/switch.json"
expect 2 'no such file or folder' missing.json

sed 's/adventurous/cautious/' "$examples/application.json" > cautious.json
expect 3 'You call yourself cautious, but are investing for growth.' cautious.json --amount 12000
