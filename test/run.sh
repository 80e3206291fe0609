#!/bin/sh
# Tests the output and exit codes of the built program, $PROGRAM. It runs in an empty folder.
set -eu
. "$(dirname "$0")/helpers.sh"

expect_text() {
  grep -qF -- "$2" "$1" || { echo "expected '$2' in $1, but got: $(cat "$1")"; exit 1; }
}

printf 'canvas 10 shape a circle 1 red\nshow a for 50ms\n' > flash.vt
expect_exit 0 "$PROGRAM" flash.vt --refresh 60 --memory 1MB
expect_text out 'show picture 0 from slot 0'

expect_exit 1 "$PROGRAM" flash.vt --refresh 75 --memory 1MB
expect_text err 'flash.vt:2:1: show a: 50 ms would last 53.333 ms'
test ! -s out

expect_exit 2 "$PROGRAM" missing --refresh 60 --memory 1MB
expect_text err 'no such file or folder'

expect_exit 0 "$PROGRAM" --help
expect_text out usage
