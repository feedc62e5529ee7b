# What the scripts share.

# Runs a command, saves what it prints in the files out and err, and checks its exit code.
expect_exit() {
  expected_code=$1
  shift
  code=0
  "$@" > out 2> err || code=$?
  if [ "$code" != "$expected_code" ]; then
    echo "expected exit code $expected_code, but got $code: $(cat err out | head -c 300)"
    exit 1
  fi
}

# Checks that the file $1 has the text $2.
expect_text() {
  grep -qF -- "$2" "$1" || { echo "expected '$2' in $1, but got: $(head -c 300 "$1")"; exit 1; }
}

# Solves the file `model` with any further options, and checks the exit code $1. The text $2 has to
# be in the report, or in the message if the run fails.
expect_result() {
  result_code=$1
  result_text=$2
  shift 2
  expect_exit "$result_code" "$PROGRAM" model "$@"
  if [ "$result_code" = 0 ]; then stream=out; else stream=err; fi
  expect_text $stream "$result_text"
}

spreading='wet(0). wet(Y) :- wet(X), gate(X, Y).'

# Writes a river of $1 gates with sensors, five to a siren, and the rules $2 about their silence.
river() {
  awk -v n="$1" 'BEGIN { for (i = 1; i <= n; i++) {
    print "2%::jammed(" i "). 95%::works(" i "). 1%::rain(" i ")."
    print "next(" i ", " i + 1 "). zone(" i ", " int((i - 1) / 5) ")."
  } }'
  echo 'wet(X) :- rain(X). wet(Y) :- wet(X), next(X, Y), jammed(X).'
  echo "alarm(G) :- jammed(G), works(G). $2 query wet($(($1 + 1)))."
}

# Checks that each way to say that none of $1 alarms has sounded gives the same answer.
check_river() {
  river "$1" 'warned :- alarm(_). observe not warned.' > model
  expect_result 0 'Facts that matter most'
  answer=$(grep '^wet' out)
  for silence in \
    'siren(Z) :- zone(G, Z), alarm(G). warned :- siren(_). observe not warned.' \
    "quiet :- $(seq -s ', ' -f 'not alarm(%g)' "$1"). observe quiet." \
    "heard(Y) :- next(X, Y), alarm(X). heard(Y) :- heard(X), next(X, Y). observe not heard($(($1 + 1)))."
  do
    river "$1" "$silence" > model
    expect_result 0 "$answer"
  done
}

# Writes a tree of $1 tributaries, where $2 makes a longer path.
tree() {
  awk -v n="$1" 'BEGIN {
    for (i = 1; i <= n; i++) print "1%::rain(" i "). 90%::open(" i ", " int(i / 2) ")."
  }'
  echo "reach(X, Y) :- open(X, Y). reach(X, Z) :- $2. flood :- rain(X), reach(X, 0). query flood."
}

# Checks that each way to write the paths of $1 tributaries gives the same answer.
check_tree() {
  tree "$1" 'open(X, Y), reach(Y, Z)' > model
  expect_result 0 'Facts that matter most'
  answer=$(grep '^flood' out)
  for path in 'reach(X, Y), open(Y, Z)' 'reach(X, Y), reach(Y, Z)'; do
    tree "$1" "$path" > model
    expect_result 0 "$answer"
  done
}
