import ./parser

fn typos_in(parts: [Str]) -> List<Text> {
  var model = Model {}
  for at, part in parts { parser.read_into(edit model, "m{at}", part) }
  find(model).map(typo => "{typo.place.text()} {typo.name} {typo.suggestion}")
}

test "a name counts wherever it's written, as a predicate or a constant" {
  statement = each(
    "pmup.",
    "0.5::a(x, pmup).",
    "0.5::pmup; 0.5::b.",
    "0.5::b; 0.5::a(x, pmup).",
    "pmup :- a.",
    "a(pmup) :- b.",
    "a :- pmup.",
    "a :- not b(pmup).",
    "a :- b(X), pmup != X.",
    "a :- b(X), X != pmup.",
    "query pmup(X).",
    "observe not a(pmup).",
  )
  expect typos_in(["pump. a(pump).\n{statement}"]) == ["m0:2 pmup pump"]
  expect typos_in(["pump. a(pump). a(pmup).", statement]).is_empty()
}

test "comments, variables, keywords and chances aren't names" {
  expect typos_in(["a(pump, pump). a(pmup). # pmup pmap"]) == ["m0:1 pmup pump"]
  expect typos_in(["a(pump) :- b(Pump, _pump). # pmup"]).is_empty()
  expect typos_in(["query a(quer). observe not observed. 1000/2000::a(1000a)."]).is_empty()
}

test "typos come in the order in which they're written, each with its own line" {
  known = "gate. gate. pump. pump. wall. wall."
  expect typos_in(["\nwlal :-\n not pmup,\r\n gaet != x, a(gates).", "{known} pmp."]) == [
    "m0:2 wlal wall",
    "m0:3 pmup pump",
    "m0:4 gaet gate",
    "m0:4 gates gate",
    "m1:1 pmp pmup",
  ]
}

test "two names that are each written once suggest each other" {
  expect typos_in(["a(pump). a(bump)."]) == ["m0:1 pump bump", "m0:1 bump pump"]
}
