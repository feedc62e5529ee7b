import ./helpers

fn mistake_in(text: Str) -> Text {
  _ = helpers.checked(text) catch mistake { return mistake.text() }
  "no mistake"
}

test "a fact can be repeated, but only with the same chance" {
  expect mistake_in("0.5::a. 1/2::a. b. 1::b.") == "no mistake"
  expect mistake_in("0.5::a(x).\n0.2::a( x ).")
    == "m:2: a(x) has the chance 1/5 here, but 1/2 at m:1"
  expect mistake_in("0.5::a.\na.") == "m:2: a has the chance 1 here, but 1/2 at m:1"
}

test "facts and observations have no variables" {
  expect mistake_in("0.5::a(Gate).") == "m:1: a fact can't have a variable, but Gate is one"
  expect mistake_in("a(x). observe a(_).")
    == "m:1: an observation can't have a variable, but _ is one"
}

test "a variable gets its value from a needed condition" {
  rule = each("b(X) :- a(Y).", "b :- not a(X).", "b :- a(Y), X != Y.", "b :- a(Y), Y != X.")
  expect mistake_in("a(x). {rule}").starts_with("m:1: X needs a value")
  expect mistake_in("a(x). b :- a(_), not a(_).").starts_with("m:1: _ needs a value")
  expect mistake_in("a(x). b(X) :- not a(X), X != x, a(X).") == "no mistake"
}

test "a misspelled predicate is refused" {
  statement = each("b :- opne(x).", "b :- not opne(x).", "query opne(X).", "observe not opne(x).")
  expect mistake_in("open(x).\n{statement}") == "m:2: no fact or rule defines opne with 1 argument"
  expect mistake_in("open(x). query open.") == "m:1: no fact or rule defines open with 0 arguments"
}

test "a misspelled constant is refused" {
  statement = each("b :- a(y).", "b :- a(X), X != y.", "query a(y).", "observe not a(y).")
  expect mistake_in("a(x).\n{statement}") == "m:2: y isn't in any fact, or in the head of any rule"
  expect mistake_in("a(x). 0::a(y). {statement}") == "no mistake"
}
