#!/bin/sh
# Tests the output and exit codes of the built program, $PROGRAM. It runs in an empty folder.
set -eu

# Runs a command, saves what it prints in the files out and err, and checks its exit code.
expect_exit() {
  expected_code=$1
  shift
  code=0
  "$@" > out 2> err || code=$?
  if [ "$code" != "$expected_code" ]; then
    echo "$*: expected exit code $expected_code, but got $code: $(cat err)"
    exit 1
  fi
}

expect_text() {
  grep -qF -- "$2" "$1" || { echo "expected '$2' in $1, but got: $(cat "$1")"; exit 1; }
}

printf 'allergens: milk, egg\nproduct butter: contains milk\nrecipe roux: butter\n' > kitchen
echo 'no equipment used' >> kitchen
echo 'menu roux: free of egg' > true-menu
expect_exit 0 "$PROGRAM" kitchen true-menu
expect_text out '1 supported, 0 unsupported'

echo 'menu roux: free of milk' > false-menu
expect_exit 1 "$PROGRAM" kitchen false-menu
expect_text out 'butter is declared: contains milk (kitchen:2)'

printf 'product cr\350me: contains milk\n' > latin1
expect_exit 2 "$PROGRAM" kitchen true-menu latin1
expect_text err 'UTF-8'

if [ -w /dev/full ]; then
  expect_exit 3 sh -c '"$PROGRAM" kitchen true-menu > /dev/full'
fi

expect_exit 2 "$PROGRAM" missing
expect_text err 'no such file or folder'

expect_exit 0 "$PROGRAM" --help
expect_text out usage
