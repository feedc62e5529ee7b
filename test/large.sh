#!/bin/sh
# Runs the built program, $PROGRAM, on models at and past its limits.
set -eu
. "$(dirname "$0")/common.sh"

# Writes a model with $1 gates in a row, each of which opens with the chance $2.
chain() {
  awk -v n="$1" -v p="$2" 'BEGIN { for (i = 0; i < n; i++) print p "::gate(" i ", " i + 1 ")." }'
  echo "$spreading query wet($1)."
}

# The most facts that one answer can depend on take each recursion to its full depth.
chain 10000 0.5 > model
expect_result 0 'wet(10000): about 5.012e-3009% (1/19950631168807583848'
echo 'observe wet(9999).' >> model
expect_result 0 'wet(10000): 50% (1/2)'

chain 10001 0.5 > model
expect_result 4 'answering wet(10001) involves more than 10,000 uncertain facts'

# Long fractions use up the steps too, and the message says what to leave out.
chain 10000 0.999 > model
advice='A higher --limit may be enough. The chances alone fit: use --explanations 0 --facts 0.'
expect_result 4 "explaining wet(10000), which --explanations 0 skips. $advice"
expect_result 4 "ranking the facts for wet(10000), which --facts 0 skips. $advice" --explanations 0
expect_result 0 'wet(10000): about 0.004517% (' --explanations 0 --facts 0

# Writes a model with a $1 by $1 grid of canals, and the further rules $2.
grid() {
  awk -v n="$1" 'BEGIN { for (i = 0; i < n * n; i++) {
    if (i % n < n - 1) print "0.9::canal(" i ", " i + 1 ")."
    if (i < n * n - n) print "0.9::canal(" i ", " i + n ")."
  } }'
  echo "gate(X, Y) :- canal(X, Y). $2 $spreading query wet($(($1 * $1 - 1)))."
}

# The chance is the known one for joining the corners of such a grid.
backflow='gate(X, Y) :- canal(Y, X).'
grid 5 "$backflow" > model
expect_result 0 'wet(24): about 97.56% ('

# These are the largest grids that README.md says will fit.
grid 6 "$backflow" > model
expect_result 0 'wet(35): about 97.56% ('
grid 12 '' > model
expect_result 0 'wet(143): about 97.'

# Thirty places that are all linked to each other are out of reach.
awk 'BEGIN { for (i = 0; i < 900; i++) print "0.5::gate(" i % 30 ", " int(i / 30) ")." }' > model
echo "$spreading query wet(5)." >> model
expect_result 4 'it ran out of steps while answering wet(5)' --limit 2

# A river of 300 districts whose gates share 20 power supplies uses up the default limit. It's among
# the slowest ways to do so, and README.md's figures for time and memory come from such models.
awk 'BEGIN {
  for (i = 0; i < 20; i++) print "0.01::power_cut(" i ")."
  for (i = 0; i < 300; i++) print "0.02::gate(" i ", " i + 1 ")."
  for (i = 0; i < 300; i++) print "feeds(" i % 20 ", " i ", " i + 1 ")."
}' > model
echo "gate(X, Y) :- feeds(S, X, Y), power_cut(S). $spreading query wet(300)." >> model
expect_result 4 'it ran out of steps while answering wet(300)'

# Writes a model with $1 gates, each with a sensor that's observed, and asks about every gate.
observed_gates() {
  seq "$1" | sed 's/.*/2%::jammed(&). 95%::works(&). 1%::glitch(&). observe not alarm(&)./'
  echo 'alarm(G) :- jammed(G), works(G). alarm(G) :- glitch(G). query jammed(G).'
}

# Each answer pays for every observation, and these are README.md's figures for that.
observed_gates 100 > model
expect_result 0 'jammed(100): about 0.1019% (1/981)'
observed_gates 200 > model
expect_result 4 "$advice"
expect_result 0 'jammed(200): about 0.1019% (1/981)' -e 0 -f 0
observed_gates 1000 > model
expect_result 4 'it ran out of steps while answering jammed(' -e 0 -f 0

# Each of these 100,000 names is one slip from dozens of others. Trying every pair would take minutes.
awk 'BEGIN { for (i = 0; i < 100000; i++) {
  printf "0.5::gate(north_%c%c%c%c).\n", 97 + int(i / 17576), 97 + int(i / 676) % 26, 97 + int(i / 26) % 26, 97 + i % 26
} }' > model
echo 'query gate(north_aaaa).' >> model
started=$(date +%s)
expect_exit 0 "$PROGRAM" model
expect_text err 'model:100000: warning: north_fryd is written only here. Did you mean north_aryd?'
[ "$(grep -c warning err)" = 99999 ] || { echo 'expected 99,999 warnings'; exit 1; }
[ $(($(date +%s) - started)) -le 10 ] || { echo 'looking for typos took too long'; exit 1; }

# A plain contradiction takes no diagram, even in a choice that's too long for one.
awk 'BEGIN { for (i = 1; i <= 50000; i++) print "1/50000::level(" i ")" (i < 50000 ? ";" : ".")
  for (i = 1; i <= 50000; i++) print "observe not level(" i ")." }' > model
expect_result 3 'model:100000: observe not level(50000).'
[ "$(grep -c 'observe not' err)" = 50000 ] || { echo 'expected every level to be named'; exit 1; }

# Each gate has a rule of its own, and all of those share their first argument or their last.
for state in 'state(g&, broken)' 'state(broken, g&)'; do
  { seq 50000 | sed "s/.*/1\/2::$state. fails(g&) :- $state./"; echo 'query fails(g1).'; } > model
  expect_result 0 'fails(g1): 50% (1/2)'
done
