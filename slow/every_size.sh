#!/bin/sh
# Runs the built program on the river and the tree at every size, with a second for each run. It
# takes about a quarter of an hour: slow/every_size.sh tmp/main
set -eu
. "$(dirname "$0")/../test/common.sh"

built=$(realpath "$1")
within_a_second() { timeout 1 "$built" "$@"; }
PROGRAM=within_a_second

folder=$(mktemp -d)
trap 'rm -r "$folder"' EXIT
cd "$folder"

for gates in $(seq 300); do check_river "$gates"; done
for tributaries in $(seq 1000); do check_tree "$tributaries"; done
echo 'every size was answered in time'
