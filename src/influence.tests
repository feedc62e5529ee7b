import big { Nat }
import ./helpers { solved }
import ./results { Impossible }
import ./samples { Numbers, Sample, World, difference, observed_cases, ratio_text }

fn Influence.text(self) -> Text {
  match self {
    :fact(name, with_it, without_it) => "{name} {with_it.exact_text()} {without_it.exact_text()}"
    :choice(lines) => lines.map(line => "{line.alternative} {line.answer.exact_text()}").join("; ")
  }
}

fn influences(text: Str) -> List<Text> {
  solved(text, explanations: 0, facts: 9).answers[0].influences.map(each => each.text())
}

test "a fact that protects can matter most" {
  expect influences("0.5::rain. 0.9::wall. flood :- rain, not wall. query flood.")
    == ["wall 0 1/2", "rain 1/10 0"]
}

test "a fact that's settled or makes no difference is left out" {
  expect influences("0.5::a. 0.5::b. 0.5::c. q :- a, b. q :- a, b, c. observe a. query q.")
    == ["b 1 0"]
}

test "a fact can matter through the observations alone" {
  expect influences("0.5::a. 0.5::b. wet :- a. wet :- b. observe wet. query a.")
    == ["a 1 0", "b 1/2 1"]
}

test "a choice has a line for each alternative that can happen, even if no rule uses it" {
  model = "0.1::d; 0.2::c; 0.3::b; 0.4::a; 0::e. query a."
  expect influences(model) == ["a 1; b 0; c 0; d 0"]
  expect influences("{model} observe not c.") == ["a 1; b 0; d 0"]
  expect influences("{model} observe {each("not a", "a")}.").is_empty()
}

test "among equal gaps, a choice is placed by its first line" {
  expect influences("0.5::a; 0.5::z. 0.5::m. q :- {each("z", "not a")}, m. query q.")
    == ["m 1/2 0", "z 1/2; a 0"]
  expect influences("0.5::a; 0.5::z. 0.5::m. q :- a, m. query q.") == ["a 1/2; z 0", "m 1/2 0"]
}

// The gap is `gap` over `unit`.
data Expected { gap: Nat, unit: Nat, name: Text, text: Text }

fn expected_of_choice(alternatives: [Text], worlds: [World], query: Str) -> Expected? {
  var lines = alternatives.map(
    name => (
      name,
      observed_cases(worlds, world => world.happened.has(name) and world.holding.has(query)),
      observed_cases(worlds, world => world.happened.has(name)),
    )
  )
  lines.retain(line => not line.2.is_zero())
  lines.sort_with((a, b) => a.1.mul(b.2).compare(b.1.mul(a.2)) > 0)
  (high, low) = (lines[0], lines[lines.size - 1])
  gap = difference(high.1.mul(low.2), low.1.mul(high.2))
  if gap.is_zero() { return none }
  text = lines.map(line => "{line.0} {ratio_text(line.1, line.2)}").join("; ")
  Expected { gap, unit: high.2.mul(low.2), name: high.0, text }
}

fn expected_influences(sample: Sample, worlds: [World], query: Str) -> List<Text> {
  var found = sample.choice_names().filter_map(choice => expected_of_choice(choice, worlds, query))
  for fact in sample.fact_names() {
    with_it = observed_cases(worlds, world => world.happened.has(fact))
    without_it = observed_cases(worlds, world => not world.happened.has(fact))
    high = observed_cases(worlds, world => world.happened.has(fact) and world.holding.has(query))
    low = observed_cases(worlds, world => not world.happened.has(fact) and world.holding.has(query))
    gap = difference(high.mul(without_it), low.mul(with_it))
    if gap.is_zero() { continue }
    text = "{fact} {ratio_text(high, with_it)} {ratio_text(low, without_it)}"
    found.push(Expected { gap, unit: with_it.mul(without_it), name: fact, text })
  }

  found.sort_by(each => each.name[..])
  found.sort_with((a, b) => a.gap.mul(b.unit).compare(b.gap.mul(a.unit)) > 0)
  found.map(each => each.text)
}

test "the facts that matter most are those that brute force finds" (
  seed: u64,
  numbers: Numbers,
  few: Bool,
) {
  set_time_limit(120s)
  expect_leading(Sample(seed, numbers), if few { 2 } else { 99 })
}

test "the choices and facts that matter most are those that brute force finds" (
  seed: u64,
  numbers: Numbers,
  few: Bool,
) {
  set_time_limit(120s)
  expect_leading(Sample.with_choices(seed, numbers), if few { 2 } else { 99 })
}

fn expect_leading(sample: Sample, count: Size) {
  solution = solved(sample.text(), explanations: 0, facts: count) catch Impossible(_) { return }
  worlds = sample.worlds()
  for answer in solution.answers {
    expect answer.influences.map(each => each.text())
      == expected_influences(sample, worlds, answer.name).first_items(count)
  }
}

test "many of the samples have a choice of three or more that matters, given observations" {
  var count = 0
  for seed in 0..100 {
    solution = solved(
      Sample.with_choices(u64(seed)).text(),
      explanations: 0,
      facts: 9,
    ) catch Impossible(_) {
      continue
    }

    if solution.observed_chance.is_one() { continue }
    all = solution.answers.flat_map(answer => answer.influences)
    count += all.count(each => each is :choice(lines) and lines.size >= 3)
  }

  expect count >= 50
}
