# What large.sh, choices.sh and settings.sh share.

# Solves the file `model` with any further options, and checks the exit code and some of the text.
expect_result() {
  expected_code=$1
  expected_text=$2
  shift 2
  code=0
  "$PROGRAM" model "$@" > out 2>&1 || code=$?
  if [ "$code" != "$expected_code" ] || ! grep -qF -- "$expected_text" out; then
    echo "expected $expected_code and '$expected_text', but got $code: $(head -c 300 out)"
    exit 1
  fi
}

spreading='wet(0). wet(Y) :- wet(X), gate(X, Y).'
