#!/bin/sh
# Runs the built program, $PROGRAM, on the largest river and tree that README.md says will fit, and
# on some sizes at which the layout changes. slow/every_size.sh tries the rest.
set -eu
. "$(dirname "$0")/common.sh"

for gates in 20 40 41 300; do check_river $gates; done
for tributaries in 70 150 1000; do check_tree $tributaries; done
