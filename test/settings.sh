#!/bin/sh
# Runs the built program, $PROGRAM, on the largest models with a setting for every chance.
set -euf
. "$(dirname "$0")/common.sh"

# No gate opens as it's written, and 10,000 are the most that one answer can depend on.
awk 'BEGIN { for (i = 0; i < 10000; i++) print "0::gate(" i ", " i + 1 ")." }' > model
echo "$spreading dry :- not wet(10000). query wet(10000)." >> model
settings=$(awk 'BEGIN { for (i = 0; i < 10000; i++) print "--set=gate(" i "," i + 1 ")=50%" }')
expect_result 0 'wet(10000): about 5.012e-3009% (1/19950631168807583848' $settings
[ "$(grep -c '^Set: gate(.*) to 50% (1/2), from 0% (0)$' out)" = 10000 ] || {
  echo 'expected a line for each of 10,000 settings'
  exit 1
}

# This is the longest choice that an answer can depend on, and each alternative gets another chance.
awk 'BEGIN { for (i = 1; i <= 10001; i++) print "1/10001::level(" i ")" (i < 10001 ? ";" : ".") }' > model
echo 'query level(9999).' >> model
settings=$(awk 'BEGIN { for (i = 1; i <= 10001; i++) print "--set=level(" i ")=" i "/50015001" }')
expect_result 0 'level(9999): about 0.01999% (3333/16671667)' -e 0 -f 0 $settings
expect_result 2 'would add up to 10000/10001, and not to 1' --set 'level(1)=0'

# As it's written, this uses up the default limit before its loop can be looked for.
{ seq -f 'n(%g).' 0 999; echo '0.5::storm. pair(X, Y) :- storm, n(X), n(Y). query flood.'; } > pairs
{ cat pairs; echo 'flood :- storm, not flood.'; } > model
expect_result 4 "filling in the rules' variables" --set storm=0
expect_result 1 'flood depends on itself' --set storm=0 --limit 100
{ cat pairs; echo 'flood :- not flood. 0::spare.'; } > model
expect_result 4 "filling in the rules' variables" --set storm=0 --set spare=1
{ cat pairs; echo '0.2::burst_main. flood :- burst_main, not storm.'; } > model
expect_result 0 'flood: 20% (1/5)' --set storm=0
