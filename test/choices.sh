#!/bin/sh
# Runs the built program, $PROGRAM, on the largest models with choices.
set -eu
. "$(dirname "$0")/common.sh"

# Writes a model with $1 gates in a row, each with a choice of three states.
gates_with_states() {
  awk -v n="$1" 'BEGIN { for (i = 0; i < n; i++) {
    gate = "(" i ", " i + 1 ")"
    print "1/2::gate" gate "; 1/4::leaks" gate "; 1/4::shut" gate "."
  } }'
  echo "gate(X, Y) :- leaks(X, Y). $spreading query wet($1)."
}

# The chance is (3/4)^200.
gates_with_states 200 > model
expect_result 0 'wet(200): about 1.029e-23% (265613988875874769338781322035779626829233452653394495'

# A choice of three counts as two uncertain facts, and these take each recursion to its full depth.
gates_with_states 5000 > model
expect_result 0 'chance:     about 7.08e-1504% (1/'
gates_with_states 5001 > model
expect_result 4 'answering wet(5001) involves more than 10,000 uncertain facts'

# Writes a model with a choice of $1 river levels, and a wall that breaks more often at each.
river_levels() {
  awk -v n="$1" 'BEGIN {
    for (i = 1; i <= n; i++) print "1/" n "::level(" i ")" (i < n ? ";" : ".")
    for (i = 1; i <= n; i++) print i "/" n + 1 "::breaks(" i ")."
  }'
}

for count in 100 1000; do
  { river_levels $count; echo 'flood :- level(L), breaks(L). query flood.'; } > model
  expect_result 0 'flood: 50% (1/2)'
  expect_result 0 "1. breaks($count), level($count)"
  expect_result 0 "(1/$((count + 1)))"
done

advice='A higher --limit may be enough. The chances alone fit: use --explanations 0 --facts 0.'

# This is the longest choice that an answer can depend on.
{ river_levels 10001; echo 'query level(9999).'; } > model
expect_result 0 'level(9999): about 0.009999% (1/10001)' --explanations 0 --facts 0
expect_result 4 "explaining level(9999), which --explanations 0 skips. $advice"
{ river_levels 10002; echo 'query level(1).'; } > model
expect_result 4 'answering level(1) involves more than 10,000 uncertain facts'
