# What the scripts share.

# Solves the file `model` with any further options, and checks the exit code and some of the text.
expect_result() {
  expected_code=$1
  expected_text=$2
  shift 2
  code=0
  "$PROGRAM" model "$@" > out 2>&1 || code=$?
  if [ "$code" != "$expected_code" ] || ! grep -qF -- "$expected_text" out; then
    echo "expected $expected_code and '$expected_text', but got $code: $(head -c 300 out)"
    exit 1
  fi
}

spreading='wet(0). wet(Y) :- wet(X), gate(X, Y).'

# Writes a river of $1 gates with sensors, five to a siren, and the rules $2 about their silence.
river() {
  awk -v n="$1" 'BEGIN { for (i = 1; i <= n; i++) {
    print "2%::jammed(" i "). 95%::works(" i "). 1%::rain(" i ")."
    print "next(" i ", " i + 1 "). zone(" i ", " int((i - 1) / 5) ")."
  } }'
  echo 'wet(X) :- rain(X). wet(Y) :- wet(X), next(X, Y), jammed(X).'
  echo "alarm(G) :- jammed(G), works(G). $2 query wet($(($1 + 1)))."
}

# Checks that each way to say that none of $1 alarms has sounded gives the same answer.
check_river() {
  river "$1" 'warned :- alarm(_). observe not warned.' > model
  expect_result 0 'Facts that matter most'
  answer=$(grep '^wet' out)
  for silence in \
    'siren(Z) :- zone(G, Z), alarm(G). warned :- siren(_). observe not warned.' \
    "quiet :- $(seq -s ', ' -f 'not alarm(%g)' "$1"). observe quiet." \
    "heard(Y) :- next(X, Y), alarm(X). heard(Y) :- heard(X), next(X, Y). observe not heard($(($1 + 1)))."
  do
    river "$1" "$silence" > model
    expect_result 0 "$answer"
  done
}

# Writes a tree of $1 tributaries, where $2 makes a longer path.
tree() {
  awk -v n="$1" 'BEGIN {
    for (i = 1; i <= n; i++) print "1%::rain(" i "). 90%::open(" i ", " int(i / 2) ")."
  }'
  echo "reach(X, Y) :- open(X, Y). reach(X, Z) :- $2. flood :- rain(X), reach(X, 0). query flood."
}

# Checks that each way to write the paths of $1 tributaries gives the same answer.
check_tree() {
  tree "$1" 'open(X, Y), reach(Y, Z)' > model
  expect_result 0 'Facts that matter most'
  answer=$(grep '^flood' out)
  for path in 'reach(X, Y), open(Y, Z)' 'reach(X, Y), reach(Y, Z)'; do
    tree "$1" "$path" > model
    expect_result 0 "$answer"
  done
}
