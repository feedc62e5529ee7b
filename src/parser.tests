import tasks

fn parsed(text: Str) -> Model {
  var model = Model {}
  read_into(edit model, "m", text)
  model
}

fn mistake_in(text: Str) -> Text {
  _ = parsed(text) catch mistake { return mistake.text() }
  "no mistake"
}

const every_part = """
  # A comment.
  2%::storm. link(a, 2).
  wet(Y) :-
    wet(X), link(X, Y),  # Another.
    not shut(Y), X != Y, notice(_).
  observe not storm.
  query wet(Where).
  """

test "each kind of statement is read, with its line" {
  model = parsed(every_part)
  expect model.facts.map(fact => (fact.atom.text(), fact.chance.exact_text(), fact.place.line))
    == [("storm", "1/50", 2), ("link(a, 2)", "1", 2)]
  expect model.rules is [rule]
    and rule.head == Atom { name: "wet", terms: [:variable("Y")] }
    and rule.needed.map(atom => atom.text()) == ["wet(X)", "link(X, Y)", "notice(_)"]
    and rule.denied.map(atom => atom.text()) == ["shut(Y)"]
    and rule.distinct == [(Term.variable("X"), Term.variable("Y"))]
    and rule.place.line == 3
  expect model.observations.map(seen => seen.text()) == ["not storm"]
  expect model.queries.map(query => query.atom.text()) == ["wet(Where)"]
}

const choice_text = "90%::stage(low); 0.09::stage(high);  # A comment.\n  1/100::surge\n  ; 0::ice."

test "a choice is read, with the line of each alternative" {
  model = parsed("a.\n{choice_text}")
  expect model.facts.size == 1 and model.choices.map(choice => choice.place.line) == [2]
  expect model.choices[0].alternatives.map(
    fact => "{fact.place.line} {fact.chance.exact_text()} {fact.atom.text()}"
  ) == ["2 9/10 stage(low)", "2 9/100 stage(high)", "3 1/100 surge", "4 0 ice"]
}

test "each alternative needs a chance, and a choice has no conditions" {
  expect mistake_in(each("\na; 1::b.", "1::a;\nb.", "\na; b.", "\n1::a;.", "0::a; 1::b;\nc; 0::d."))
    == "m:2: each alternative of a choice needs a chance, as in 0.9::dry; 0.1::wet"
  expect mistake_in("0.5::a;\n0.5::b :- c.")
    == "m:2: a choice can't have \":-\": make its alternatives conditions of a rule"
  expect mistake_in("0.5::a :- c; 0.5::b.").contains("a rule can't have a chance")
  expect mistake_in(each("a :- b; c.", "query a; b.", "0.5::a; 0.5::b"))
    == "m:1: expected \".\" at the end of the statement"
}

test "a file from Windows is read" { expect parsed("\u{feff}a.\r\nb.\r\n").facts.size == 2 }

table LineEnd | written: Str {
  unix        | "\n"
  windows     | "\r\n"
  old_mac     | "\r"
}

test "a model and its line numbers are the same however each line ends" (ends: [LineEnd; 7]) {
  var text = ""
  for at, line in every_part.lines() { text.add("{line}{ends[at].written}") }
  expect parsed(text) == parsed(every_part)
}

test "a missing full stop is reported on its own line" {
  expect mistake_in(each("a.\nb\n\nc.", "a.\nb :- a\n\nc.", "a.\n0.5::b(x)\n# c\n"))
    == "m:2: expected \".\" at the end of the statement"
}

test "a chance has to be a number from 0 to 1" {
  expect mistake_in("1.5::a.") == "m:1: a chance can't be more than 1, but this one is 1.5"
  expect mistake_in(each("1/0::a.", "0.5 a.", "1e-3::a.", "0,5::a."))
    == "m:1: expected a chance and \"::\", as in 0.02::, 1/50:: or 2%::"
  expect mistake_in("0.{"1".repeat(4998)}::a.") == "no mistake"
  expect mistake_in("0.{"1".repeat(4999)}::a.") == "m:1: a chance can have at most 5000 characters"
}

test "other mistakes say what was expected" {
  expect mistake_in("0.5::a :- b.").contains("a rule can't have a chance")
  expect mistake_in(each("Storm.", "-1::a.", "a :- .", "query(a).", "é."))
    .contains("expected a name")
  expect mistake_in("not a.") == "m:1: \"not\" can't be used as a name"
  expect mistake_in("evidence(a, true).").contains("write an observation as")
  expect mistake_in("a().") == "m:1: expected a constant or a variable"
  expect mistake_in("a(b(c)).") == "m:1: expected \",\" or \")\""
}

test "damaged text is read or refused" (position: u16, new_byte: u8?) {
  var text = copy each(every_part, choice_text).bytes
  index = Int(position) % text.size
  if new_byte is some(byte) { text[index] = byte } else { text.truncate(index) }
  _ = tasks.isolated(
    limits: tasks.Limits { cpu: :total(1s), memory: 1 << 28 },
    () => mistake_in(text.utf8_lossy()),
  )
}

// Returns the setting written out again, or else what's wrong with it.
fn setting(text: Str) -> Text {
  (atom, chance) = read_setting(text) catch error { return error.message }
  "{atom.text()} {chance.exact_text()}"
}

test "a setting is read, with any spaces around its parts" {
  fact = each("link(a,2)", " link ( a , 2 ) ", "\tlink(a,\n2)")
  chance = each("0.25", "25%", "2/8", " 0.250 ", " 25 % ", " 1 / 4 ")
  expect setting("{fact}={chance}") == "link(a, 2) 1/4"
}

test "a setting is a fact, \"=\" and a chance, and nothing more" {
  expect setting(each("", "=1", "Storm=1", "0.5::a=1", "# a=1")).starts_with("expected a name")
  expect setting(each("a", "a 0.5", "a b=1", "a.=1", "a, b=1", "a :- b=1"))
    == "expected \"=\" and a chance after the fact"
  chance =
    each("", "=1", "-1", "1/0", "1e-3", "0,5", "1 0%", "0. 5", "1/2%", "1.", "1 b=0", "1 # b=0")
  expect setting("a={chance}") == "expected just a chance after \"=\", as in 0.02, 1/50 or 2%"
}

test "a setting's chance has the limits of one in a model" {
  expect setting("a=101%") == "a chance can't be more than 1, but this one is 101%"
  expect setting("a=0.{"0".repeat(4998)}") == "a 0"
  expect setting("a=0.{"0".repeat(4999)}") == "a chance can have at most 5000 characters"
}

test "a setting takes just the chances that a model does" (picks: [u8; 5], size: u8) {
  chance = picks[..size % 6].map(pick => ["0", "1", "5", ".", "/", "%"][pick % 6]).join("")
  model = parsed("{chance}::a.") catch _ {
    expect read_setting("a={chance}") fails scan.ParseError { .. }
    return
  }

  expect read_setting("a={chance}") == (model.facts[0].atom, model.facts[0].chance)
}
