#!/bin/sh
# Runs the built program, $PROGRAM, on models at and past its limits.
set -eu

# Solves the file `model` with any further options, and checks the exit code and some of the text.
expect_result() {
  expected_code=$1
  expected_text=$2
  shift 2
  code=0
  "$PROGRAM" model "$@" > out 2>&1 || code=$?
  if [ "$code" != "$expected_code" ] || ! grep -qF -- "$expected_text" out; then
    echo "expected $expected_code and '$expected_text', but got $code: $(head -c 300 out)"
    exit 1
  fi
}

spreading='wet(0). wet(Y) :- wet(X), gate(X, Y).'

# Writes a model with $1 gates in a row, each of which opens with the chance $2.
chain() {
  awk -v n="$1" -v p="$2" 'BEGIN { for (i = 0; i < n; i++) print p "::gate(" i ", " i + 1 ")." }'
  echo "$spreading query wet($1)."
}

# The most facts that one answer can depend on take each recursion to its full depth.
chain 10000 0.5 > model
expect_result 0 'wet(10000): about 5.012e-3009% (1/19950631168807583848'
echo 'observe wet(9999).' >> model
expect_result 0 'wet(10000): 50% (1/2)'

chain 10001 0.5 > model
expect_result 4 'answering wet(10001) involves more than 10,000 uncertain facts'

# Long fractions use up the steps too, and the message says what to leave out.
chain 10000 0.999 > model
advice='A higher --limit may be enough. The chances alone fit: use --explanations 0 --facts 0.'
expect_result 4 "explaining wet(10000), which --explanations 0 skips. $advice"
expect_result 4 "ranking the facts for wet(10000), which --facts 0 skips. $advice" --explanations 0
expect_result 0 'wet(10000): about 0.004517% (' --explanations 0 --facts 0

# Writes a model with a $1 by $1 grid of canals, and the further rules $2.
grid() {
  awk -v n="$1" 'BEGIN { for (i = 0; i < n * n; i++) {
    if (i % n < n - 1) print "0.9::canal(" i ", " i + 1 ")."
    if (i < n * n - n) print "0.9::canal(" i ", " i + n ")."
  } }'
  echo "gate(X, Y) :- canal(X, Y). $2 $spreading query wet($(($1 * $1 - 1)))."
}

# The chance is the known one for joining the corners of such a grid.
backflow='gate(X, Y) :- canal(Y, X).'
grid 5 "$backflow" > model
expect_result 0 'wet(24): about 97.56% ('

# These are the largest grids that README.md says will fit.
grid 6 "$backflow" > model
expect_result 0 'wet(35): about 97.56% ('
grid 12 '' > model
expect_result 0 'wet(143): about 97.'

# Thirty places that are all linked to each other are out of reach.
awk 'BEGIN { for (i = 0; i < 900; i++) print "0.5::gate(" i % 30 ", " int(i / 30) ")." }' > model
echo "$spreading query wet(5)." >> model
expect_result 4 'it ran out of steps while answering wet(5)' --limit 2

# A river of 300 districts whose gates share 20 power supplies uses up the default limit. It's among
# the slowest ways to do so, and README.md's figures for time and memory come from such models.
awk 'BEGIN {
  for (i = 0; i < 20; i++) print "0.01::power_cut(" i ")."
  for (i = 0; i < 300; i++) print "0.02::gate(" i ", " i + 1 ")."
  for (i = 0; i < 300; i++) print "feeds(" i % 20 ", " i ", " i + 1 ")."
}' > model
echo "gate(X, Y) :- feeds(S, X, Y), power_cut(S). $spreading query wet(300)." >> model
expect_result 4 'it ran out of steps while answering wet(300)'

# Writes a model with $1 gates in a row, each with a choice of three states.
gates_with_states() {
  awk -v n="$1" 'BEGIN { for (i = 0; i < n; i++) {
    gate = "(" i ", " i + 1 ")"
    print "1/2::gate" gate "; 1/4::leaks" gate "; 1/4::shut" gate "."
  } }'
  echo "gate(X, Y) :- leaks(X, Y). $spreading query wet($1)."
}

# The chance is (3/4)^200.
gates_with_states 200 > model
expect_result 0 'wet(200): about 1.029e-23% (265613988875874769338781322035779626829233452653394495'

# A choice of three counts as two uncertain facts, and these take each recursion to its full depth.
gates_with_states 5000 > model
expect_result 0 'chance:     about 7.08e-1504% (1/'
gates_with_states 5001 > model
expect_result 4 'answering wet(5001) involves more than 10,000 uncertain facts'

# Writes a model with a choice of $1 river levels, and a wall that breaks more often at each.
river_levels() {
  awk -v n="$1" 'BEGIN {
    for (i = 1; i <= n; i++) print "1/" n "::level(" i ")" (i < n ? ";" : ".")
    for (i = 1; i <= n; i++) print i "/" n + 1 "::breaks(" i ")."
  }'
}

for count in 100 1000; do
  { river_levels $count; echo 'flood :- level(L), breaks(L). query flood.'; } > model
  expect_result 0 'flood: 50% (1/2)'
  expect_result 0 "1. breaks($count), level($count)"
  expect_result 0 "(1/$((count + 1)))"
done

# This is the longest choice that an answer can depend on.
{ river_levels 10001; echo 'query level(9999).'; } > model
expect_result 0 'level(9999): about 0.009999% (1/10001)' --explanations 0 --facts 0
expect_result 4 "explaining level(9999), which --explanations 0 skips. $advice"
{ river_levels 10002; echo 'query level(1).'; } > model
expect_result 4 'answering level(1) involves more than 10,000 uncertain facts'

# Each of these 100,000 names is one slip from dozens of others. Trying every pair would take minutes.
awk 'BEGIN { for (i = 0; i < 100000; i++) {
  printf "0.5::gate(north_%c%c%c%c).\n", 97 + int(i / 17576), 97 + int(i / 676) % 26, 97 + int(i / 26) % 26, 97 + i % 26
} }' > model
echo 'query gate(north_aaaa).' >> model
started=$(date +%s)
expect_result 0 'model:100000: warning: north_fryd is written only here. Did you mean north_aryd?'
[ "$(grep -c warning out)" = 99999 ] || { echo 'expected 99,999 warnings'; exit 1; }
[ $(($(date +%s) - started)) -le 10 ] || { echo 'looking for typos took too long'; exit 1; }
