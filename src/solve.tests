// What the answers have to be, by hand and by brute force. Retries are tested in attempts.tests.
import big { Nat }
import random
import ./fraction { Fraction }
import ./helpers { can_all_hold, conflict, expect_exact_chances, is_smallest_conflict, solved }
import ./models { stages, two_pumps }
import ./results { Answer }
import ./samples { Numbers, Sample, ratio_text }

fn chances(text: Str) -> List<Text> {
  solved(text).answers.map(answer => "{answer.name} {answer.chance.exact_text()}")
}

test "pumps on one power supply don't fail independently" {
  // That's 0.1 + 0.9 * 0.2 * 0.3, and not 0.28 * 0.37.
  expect chances("{two_pumps} query flood. query stopped(_). query stopped(a).")
    == ["flood 77/500", "stopped(a) 7/25", "stopped(b) 37/100"]
}

test "observations change the chances" {
  expect chances("{two_pumps} observe flood. query power_cut.") == ["power_cut 50/77"]
  expect chances("{two_pumps} observe not stopped(a). query stopped(P).")
    == ["stopped(a) 0", "stopped(b) 3/10"]
  expect solved("{two_pumps} observe flood.").observed_chance == Fraction.of(77, 500)
}

test "exactly one alternative happens, with its own chance" {
  rules = "two :- stage(A), stage(B), A != B. one :- stage(_)."
  expect chances("{stages} {rules} query stage(_). query two. query one.")
    == ["stage(extreme) 1/100", "stage(high) 9/100", "stage(low) 9/10", "two 0", "one 1"]
  expect chances("1::a; 0::b. 0::c; 1/3::d; 2/3::e. query a. query b. query c. query e.")
    == ["a 1", "b 0", "c 0", "e 2/3"]
}

test "ruling out an alternative leaves the others in proportion" {
  expect chances("{stages} observe not stage(low). query stage(_).")
    == ["stage(extreme) 1/10", "stage(high) 9/10", "stage(low) 0"]
}

test "a rule can make an alternative's atom hold beside another's" {
  model = "{stages} 0.5::breach. stage(extreme) :- breach."
  expect chances("{model} observe stage(low). observe stage(extreme). query breach.")
    == ["breach 1"]
}

test "a river of 300 gates on three shared supplies has the chance that algebra gives" {
  gates = List.filled_by(300, i => "0.97::jam({i}). next({i}, {i + 1}). supply({i}, {i % 3}).")
  river = """
    0.01::cut(0). 0.01::cut(1). 0.01::cut(2). wet(0). {gates.join(" ")}
    open(X) :- jam(X).
    open(X) :- supply(X, S), cut(S).
    wet(Y) :- wet(X), next(X, Y), open(X).
    query wet(300).
    """

  // For each supply, either it's cut or all of its 100 gates jam.
  hundred = Nat.from_u64(100)
  each_supply = hundred.pow(100).add(Nat.from_u64(99).mul(Nat.from_u64(97).pow(100)))
  expect chances(river) == ["wet(300) {ratio_text(each_supply.pow(3), hundred.pow(303))}"]
}

test "a query that nothing can satisfy has a chance of 0" {
  expect chances("0.5::a(x). b(X) :- a(X), not a(X). query b(X). query b(x).")
    == ["b(X) 0", "b(x) 0"]
}

test "impossible observations are narrowed down to a conflict" {
  expect conflict(
    "{two_pumps} observe broken(b). observe power_cut. observe pump(a). observe not flood."
  ) == ["power_cut", "not flood"]
  expect conflict("0::a. b. observe b. observe a.") == ["a"]
  expect conflict("1::a. observe not a.") == ["not a"]
}

test "very unlikely observations aren't impossible" {
  expect chances("0.{"0".repeat(400)}1::a. 0.5::b. observe a. query b.") == ["b 1/2"]
}

test "repeating a rule doesn't make a model too large" {
  repeats = List.filled_by(1000, i => "stopped(P{i}) :- broken(P{i}).").join(" ")
  expect solved("{two_pumps} {repeats} query flood.", 1500)
    == solved("{two_pumps} query flood.", 1500)
}

test "with any limit, the answer is exact or the model is refused" {
  model = "{two_pumps} observe stopped(a). query flood."
  expected = solved(model)
  var refusals = 0
  for steps in 0..1500 {
    solution = solved(model, steps) catch TooLarge(_) {
      refusals += 1
      continue
    }

    expect solution == expected
  }

  expect 0 < refusals < 1500
}

test "every chance is the sum over all the ways that things can turn out" (
  seed: u64,
  numbers: Numbers,
) {
  set_time_limit(120s)
  sample = Sample(seed, numbers)
  worlds = sample.worlds()
  for asked in [sample, sample.with_few_queries()] {
    expect_exact_chances(helpers.checked(asked.text()), asked, worlds)
  }
}

test "with choices too, every chance is the sum over all the ways that things can turn out" (
  seed: u64,
  numbers: Numbers,
) {
  set_time_limit(120s)
  sample = Sample.with_choices(seed, numbers)
  worlds = sample.worlds()
  for asked in [sample, sample.with_few_queries()] {
    expect_exact_chances(helpers.checked(asked.text()), asked, worlds)
  }
}

test "repeating rules, anywhere and with other variables, changes no answer" (seed: u64) {
  set_time_limit(120s)
  sample = Sample(seed)
  var repeats = sample.rule_texts(), rng = random.new(seed)
  repeats += repeats.map(rule => rule.replace("X", "Other"))
  rng.shuffle(edit repeats)
  half = repeats.size / 2
  repeated = "{repeats[..half].join(" ")} {sample.text()} {repeats[half..].join(" ")}"
  once = solved(sample.text()) catch Impossible(found) {
    expect conflict(repeated) == found.observations.map(seen => seen.text())
    return
  }

  expect solved(repeated) == once
}

test "a fact that's written twice is one event" (seed: u64, numbers: Numbers) {
  set_time_limit(120s)
  text = Sample(seed, numbers).text()
  once = solved(text) catch Impossible(_) { return }
  respelled = text.lines()
    .filter(line => line.contains("::"))
    .map(fact => fact.replace("/", "0/").replace("::", "0::"))

  expect solved("{text} {respelled.join(" ")}") == once
}

test "a choice that's written again, in any order, is one event" (seed: u64, numbers: Numbers) {
  set_time_limit(120s)
  var rng = random.new(seed)
  text = Sample.with_choices(seed, numbers).text()
  once = solved(text) catch Impossible(_) { return }
  respelled = text.lines().filter(line => line.contains(";")).reversed().map(choice => {
    var facts = choice.trim_suffix(".")
      .replace("/", "0/")
      .replace("::", "0::")
      .split(';')
      .map(fact => "{fact}")
    rng.shuffle(edit facts)
    "{facts.join(";")}."
  })

  expect solved("{respelled.join(" ")} {text} {respelled.join(" ")}") == once
}

test "many of the samples have uncertain answers, with observations too" {
  var uncertain = 0, impossible = 0
  for seed in 0..100 {
    solution = solved(Sample(u64(seed)).text()) catch Impossible(_) {
      impossible += 1
      continue
    }

    if solution.observed_chance.is_one() { continue }
    uncertain += solution.answers.count(
      answer => not answer.chance.is_zero() and not answer.chance.is_one()
    )
  }

  expect uncertain >= 100 and 10 <= impossible <= 50
}

test "many of the long samples have numbers of several machine words in each part of an answer" {
  var answers = List<Answer>()
  for seed in 0..100 {
    answers += solved(Sample(u64(seed), :long).text()).answers catch Impossible(_) { continue }
  }

  expect answers.count(answer => answer.chance.numerator.limbs.size > 2) >= 20
  explanations = answers.flat_map(answer => answer.explanations)
  expect explanations.count(each => each.chance.numerator.limbs.size > 2) >= 20
  influences = answers.flat_map(answer => answer.influences)
  expect influences.count(each => each is :fact(_, with_it, _) and with_it.numerator.limbs.size > 2)
    >= 20
}
