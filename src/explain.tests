import big { Nat }
import ./helpers { solved }
import ./results { Impossible }
import ./samples { Numbers, Sample, World, observed_cases, ratio_text }

fn Explanation.text(self) -> Text { "{@parts.join(", ")}: {@chance.exact_text()}" }

fn explanations(text: Str) -> List<Text> {
  solved(text, explanations: 9, facts: 0).answers[0].explanations.map(each => each.text())
}

const town = """
  0.1::storm. 0.01::breach. 0.9::wall.
  flood :- storm, not wall.
  flood :- breach, storm.
  flood :- breach.
  0.02::wall_cracked. alarm :- breach. alarm :- wall_cracked.
  query flood.
  """

test "an explanation has nothing to spare, and can say what doesn't happen" {
  expect explanations(town).sorted() == ["breach: 1/100", "storm, not wall: 1/100"]
}

test "observations reorder the explanations, and rule some out" {
  expect explanations("{town} observe alarm.") == ["breach: 50/149", "storm, not wall: 1/100"]
  expect explanations("{town} observe not alarm.") == ["storm, not wall: 1/100"]
}

test "what always or never holds has no explanation" {
  expect explanations("0.5::a. q :- a. q :- not a. query q.").is_empty()
  expect explanations("0.5::a. q :- a, not a. query q.").is_empty()
}

const river = "0.6::stage(low); 0.3::stage(high); 0.1::stage(extreme); 0::stage(biblical)."

test "an explanation names an alternative that happens, and never one that doesn't" {
  expect explanations("{river} 0.5::wall. q :- not stage(extreme), not wall. query q.")
    == ["stage(low), not wall: 3/10", "stage(high), not wall: 3/20"]
  expect explanations("0.25::a; 0.75::b. 0.5::c. q :- not a, c. query q.") == ["b, c: 3/8"]
}

test "what's enough at every stage that can happen is one explanation, with no stage in it" {
  model = "{river} 0.5::jam. q :- stage(S), S != biblical, jam. query q."
  expect explanations(model) == ["jam: 1/2"]
  expect explanations("1::a; 0::b. 0.5::jam. q :- a, jam. query q.") == ["jam: 1/2"]
}

test "ruling out a stage doesn't take the others out of the explanations" {
  model = "{river} 0.5::jam. q :- not stage(low), jam. query q. observe not stage(low)."
  expect explanations(model) == ["jam, stage(high): 3/8", "jam, stage(extreme): 1/8"]
}

test "a few of 2^40 equal explanations are found quickly" {
  stages = List.filled_by(40, i => "0.5::a({i}). 0.5::b({i}). next({i}, {i + 1}).").join(" ")
  rules = "at(0). at(J) :- at(I), next(I, J), a(I). at(J) :- at(I), next(I, J), b(I)."
  found =
    solved("{stages} {rules} query at(40).", explanations: 3, facts: 0).answers[0].explanations
  expect found.size == 3 and found.all(each => each.chance == Fraction.of(1, 1 << 40))
}

// A cause as a list of facts, each with whether it happens.
type Cause = List<(Text, Bool)>

fn fits(world: World, cause: Cause) -> Bool {
  cause.all(((fact, happens)) => world.happened.has(fact) == happens)
}

// Tries every cause, and returns the cases and the text of each minimal one.
fn expected_explanations(sample: Sample, worlds: [World], query: Str) -> List<(Nat, Text)> {
  dry = worlds.filter(world => not world.holding.has(query))
  if dry.size == 0 or dry.size == worlds.size { return [] }

  // A cause comes after all those that it contains.
  var all: List<Cause> = [[]], minimal = List<Cause>()
  for fact in sample.fact_names() {
    all += all.flat_map(cause => [cause + [(fact, true)], cause + [(fact, false)]])
  }

  for choice in sample.choice_names() {
    all += all.flat_map(cause => choice.map(alternative => cause + [(alternative, true)]))
  }

  for cause in all {
    if minimal.any(smaller => smaller.all(part => cause.has(part))) { continue }
    if not dry.any(world => fits(world, cause)) { minimal.push(cause) }
  }

  minimal.filter_map(cause => {
    cases = observed_cases(worlds, world => fits(world, cause))
    if cases.is_zero() { return none }
    parts = cause
      .sorted_by(((fact, happens)) => (not happens, fact[..]))
      .map(((fact, happens)) => if happens { fact } else { "not {fact}" })
    (cases, "{parts.join(", ")}: {ratio_text(cases, observed_cases(worlds, _ => true))}")
  })
}

test "the leading explanations are those that brute force finds" (
  seed: u64,
  numbers: Numbers,
  few: Bool,
) {
  set_time_limit(120s)
  expect_leading(Sample(seed, numbers), if few { 2 } else { 9999 })
}

test "with choices too, the leading explanations are those that brute force finds" (
  seed: u64,
  numbers: Numbers,
  few: Bool,
) {
  set_time_limit(120s)
  expect_leading(Sample.with_choices(seed, numbers), if few { 2 } else { 9999 })
}

fn expect_leading(sample: Sample, count: Size) {
  solution = solved(sample.text(), explanations: count, facts: 0) catch Impossible(_) { return }
  worlds = sample.worlds()
  for answer in solution.answers {
    var expected = expected_explanations(sample, worlds, answer.name)
    expected.sort_with((a, b) => a.0.compare(b.0) > 0)
    found = answer.explanations.map(each => each.text())
    cases = found.filter_map(text => expected.first_where(each => each.1 == text)?.0)

    // Equally likely ones may come in any order.
    expect cases == expected.map(each => each.0).first_items(count)
    expect Set.of(found).size == cases.size and found.size == cases.size
  }
}

test "a basin with five stages is explained, whatever the calm one is called" {
  calm = each("calm", "s25", "zero")
  links = List.filled_by(24, i => (i / 2, i / 2 + 1 + i % 2))
  gates = links.map(((from, to)) => {
    breaks = List.filled_by(4, s => "0.0{s + 1}::breaks({from}, {to}, s{s + 1}).")
    "0.05::jammed({from}, {to}). {breaks.join(" ")}"
  })

  model = """
    0.6::stage({calm}); 0.2::stage(s1); 0.1::stage(s2); 0.06::stage(s3); 0.04::stage(s4).
    {gates.join(" ")} 0.1::wet(0).
    fails(X, Y) :- jammed(X, Y).
    fails(X, Y) :- stage(S), breaks(X, Y, S).
    wet(Y) :- wet(X), fails(X, Y).
    query wet(12).
    """
  solution = solved(model, 60_000, explanations: 1, facts: 0)
  expect solution.answers[0].explanations[0].chance == Fraction.of(1, 640_000_000)
}
