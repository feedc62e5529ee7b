import ./helpers

fn solved(text: Str, steps: Steps = 1_000_000) -> Solution {
  solve(helpers.checked(text), Settings { steps })
}

fn chances(text: Str) -> List<Text> {
  solved(text).answers.map(answer => "{answer.name} {answer.chance.exact_text()}")
}

fn conflict(text: Str, steps: Steps = 1_000_000) -> List<Text> {
  _ = solved(text, steps) catch Impossible(found) {
    return found.observations.map(seen => seen.text())
  }

  []
}

const two_pumps = """
  0.1::power_cut. 0.2::broken(a). 0.3::broken(b).
  pump(a). pump(b).
  stopped(P) :- pump(P), power_cut.
  stopped(P) :- broken(P).
  flood :- stopped(a), stopped(b).
  """

test "pumps on one power supply don't fail independently" {
  // That's 0.1 + 0.9 * 0.2 * 0.3, and not 0.28 * 0.37.
  expect chances("{two_pumps} query flood. query stopped(_). query stopped(a).")
    == ["flood 77/500", "stopped(a) 7/25", "stopped(b) 37/100"]
}

test "observations change the chances" {
  expect chances("{two_pumps} observe flood. query power_cut.") == ["power_cut 50/77"]
  expect chances("{two_pumps} observe not stopped(a). query stopped(P).")
    == ["stopped(a) 0", "stopped(b) 3/10"]
  expect solved("{two_pumps} observe flood.").observed_chance == Fraction.of(77, 500)
}

test "a query that nothing can satisfy has a chance of 0" {
  expect chances("0.5::a(x). b(X) :- a(X), not a(X). query b(X). query b(x).")
    == ["b(X) 0", "b(x) 0"]
}

test "impossible observations are narrowed down to a conflict" {
  expect conflict(
    "{two_pumps} observe broken(b). observe power_cut. observe pump(a). observe not flood."
  ) == ["power_cut", "not flood"]
  expect conflict("0::a. b. observe b. observe a.") == ["a"]
  expect conflict("1::a. observe not a.") == ["not a"]
}

test "very unlikely observations aren't impossible" {
  expect chances("0.{"0".repeat(400)}1::a. 0.5::b. observe a. query b.") == ["b 1/2"]
}

test "a query that's too large doesn't hide impossible observations" {
  facts = List.filled_by(20, i => "0.5::a({i}). 0.5::b({i}).").join(" ")

  // The first query puts every a above every b, which is the worst order for the second.
  large = "{facts} some_a :- a(_). pair :- a(X), b(X). query some_a. query pair."
  expect solved(large, 50_000) fails TooLarge { limit: :steps, task: :answering("pair") }
  expect conflict("{large} observe a(1). observe not some_a.", 50_000) == ["a(1)", "not some_a"]
}

test "with any limit, the answer is exact or the model is refused" {
  model = "{two_pumps} observe stopped(a). query flood."
  expected = solved(model)
  var refusals = 0
  for steps in 0..1500 {
    solution = solved(model, steps) catch TooLarge(_) {
      refusals += 1
      continue
    }

    expect solution == expected
  }

  expect 0 < refusals < 1500
}
