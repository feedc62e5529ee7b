#!/bin/sh
# Tests the output and exit codes of the built program, $PROGRAM. It runs in an empty folder.
set -eu
. "$(dirname "$0")/common.sh"

echo '0.1::cut. a :- cut. b :- cut. flood :- a, b. query flood.' > model
expect_result 0 'flood: 10% (1/10)'

echo 'observe a. observe not b.' | expect_exit 3 "$PROGRAM" model -
expect_text err 'impossible together'

expect_exit 2 "$PROGRAM" missing
expect_text err 'no such file or folder'

expect_exit 0 "$PROGRAM" --help
expect_text out usage

# A warning that can't be written costs neither the answer nor the exit code.
echo '0.1::pump. pmup. query pump.' > model
expect_exit 0 "$PROGRAM" model
expect_text err 'chances: model:1: warning: pmup is written only here. Did you mean pump?'
expect_exit 0 sh -c '"$PROGRAM" model 2>&-'
expect_text out 'pump: 10% (1/10)'

# Here standard error is a pipe whose reader has gone.
mkfifo pipe
expect_exit 0 sh -c 'exec 3<> pipe 4> pipe 3<&-; "$PROGRAM" model 2>&4'
expect_text out 'pump: 10% (1/10)'
