import ./helpers

fn mistake_in(text: Str) -> Text {
  _ = helpers.checked(text) catch mistake { return mistake.text() }
  "no mistake"
}

test "a fact can be repeated, but only with the same chance" {
  expect mistake_in("0.5::a. 1/2::a. b. 1::b.") == "no mistake"
  expect mistake_in("0.5::a(x).\n0.2::a( x ).")
    == "m:2: a(x) has the chance 1/5 here, but 1/2 at m:1"
  expect mistake_in("0.5::a.\na.") == "m:2: a has the chance 1 here, but 1/2 at m:1"
}

test "facts and observations have no variables" {
  expect mistake_in("0.5::a(Gate).") == "m:1: a fact can't have a variable, but Gate is one"
  expect mistake_in("a(x). observe a(_).")
    == "m:1: an observation can't have a variable, but _ is one"
}

test "a variable gets its value from a needed condition" {
  rule = each("b(X) :- a(Y).", "b :- not a(X).", "b :- a(Y), X != Y.", "b :- a(Y), Y != X.")
  expect mistake_in("a(x). {rule}").starts_with("m:1: X needs a value")
  expect mistake_in("a(x). b :- a(_), not a(_).").starts_with("m:1: _ needs a value")
  expect mistake_in("a(x). b(X) :- not a(X), X != x, a(X).") == "no mistake"
}

test "a misspelled predicate is refused" {
  statement = each("b :- opne(x).", "b :- not opne(x).", "query opne(X).", "observe not opne(x).")
  expect mistake_in("open(x).\n{statement}") == "m:2: no fact or rule defines opne with 1 argument"
  expect mistake_in("open(x). query open.") == "m:1: no fact or rule defines open with 0 arguments"
}

test "a misspelled constant is refused" {
  statement = each("b :- a(y).", "b :- a(X), X != y.", "query a(y).", "observe not a(y).")
  expect mistake_in("a(x).\n{statement}") == "m:2: y isn't in any fact, or in the head of any rule"
  expect mistake_in("a(x). 0::a(y). {statement}") == "no mistake"
}

test "a choice's chances add up to exactly 1" {
  expect mistake_in(each("1/3::a; 2/3::b.", "1::a; 0::b.", "10%::a; 0.2::b; 7/10::c."))
    == "no mistake"
  (choice, total) = each(
    ("0.25::a;\n0.25::b.", "1/2"),
    ("0.333::a; 0.333::b; 1/3::c.", "1499/1500"),
    ("1::a; 1::b.", "2"),
    ("0::a; 0::b.", "0"),
    ("1::a; 0.{"0".repeat(29)}1::b.", "1{"0".repeat(29)}1/1{"0".repeat(30)}"),
  )
  expect mistake_in("z.\n{choice}")
    == "m:2: the chances of this choice add up to {total}, and not to 1"
}

test "an alternative has no variable" {
  expect mistake_in("0.5::a(x);\n0.5::a({each("Y", "_")}).")
    .starts_with("m:2: an alternative can't have a variable, but")
}

test "an alternative is written once in its choice" {
  expect mistake_in(each("0.5::a(x);\n0.5::a( x ).", "0::a(x); 1::b;\n0::a(x)."))
    == "m:2: a(x) is written twice in its choice: here, and at m:1"
}

test "an alternative isn't also a fact by itself" {
  fact = each("0.5::a.", "0.1::a.", "a.", "0::a.")
  expect mistake_in("0.5::b; 0.5::a.\n{fact}")
    == "m:2: a is a fact by itself here, but an alternative at m:1"
  expect mistake_in("{fact}\n1::b; 0::a.")
    == "m:1: a is a fact by itself here, but an alternative at m:2"
}

test "a choice can be repeated, but only with the same alternatives and chances" {
  choice = "0.25::a; 0.75::b; 0::c."
  expect mistake_in("{choice} 0%::c; 6/8::b; 25%::a. {choice}") == "no mistake"
  other = each(
    "0.75::a; 0.25::b; 0::c.",
    "0.25::a; 0.75::b.",
    "0.25::a; 0.75::b; 0::c; 0::d.",
    "0.75::d; 0.25::a; 0::c.",
  )
  expect mistake_in("{choice}\n{choice}\n{other}")
    == "m:3: a is also an alternative at m:1, in a choice with other alternatives or chances"
}

test "an alternative defines its names, and may be the head of a rule" {
  expect mistake_in("1::a(x); 0::b(y). a(x) :- b(y). query b(y). observe a(x).") == "no mistake"
}
