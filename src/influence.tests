import big { Nat }
import ./helpers
import ./samples { Numbers, Sample, World, difference, observed_cases, ratio_text }
import ./solve { Impossible, Settings, Solution }

fn solved(text: Str, facts: Size) -> Solution {
  solve.solve(helpers.checked(text), Settings { steps: 1_000_000, explanations: 0, facts })
}

fn Influence.text(self) -> Text { "{@fact} {@with_it.exact_text()} {@without_it.exact_text()}" }

fn influences(text: Str) -> List<Text> {
  solved(text, 9).answers[0].influences.map(each => each.text())
}

test "a fact that protects can matter most" {
  expect influences("0.5::rain. 0.9::wall. flood :- rain, not wall. query flood.")
    == ["wall 0 1/2", "rain 1/10 0"]
}

test "a fact that's settled or makes no difference is left out" {
  expect influences("0.5::a. 0.5::b. 0.5::c. q :- a, b. q :- a, b, c. observe a. query q.")
    == ["b 1 0"]
}

test "a fact can matter through the observations alone" {
  expect influences("0.5::a. 0.5::b. wet :- a. wet :- b. observe wet. query a.")
    == ["a 1 0", "b 1/2 1"]
}

fn expected_influences(facts: [Text], worlds: [World], query: Str) -> List<Text> {
  var found = List<(Nat, Nat, Text)>()
  for fact in facts {
    with_it = observed_cases(worlds, world => world.happened.has(fact))
    without_it = observed_cases(worlds, world => not world.happened.has(fact))
    high = observed_cases(worlds, world => world.happened.has(fact) and world.holding.has(query))
    low = observed_cases(worlds, world => not world.happened.has(fact) and world.holding.has(query))
    gap = difference(high.mul(without_it), low.mul(with_it))
    if gap.is_zero() { continue }
    found.push(
      (
        gap,
        with_it.mul(without_it),
        "{fact} {ratio_text(high, with_it)} {ratio_text(low, without_it)}",
      )
    )
  }

  found.sort_with((a, b) => a.0.mul(b.1).compare(b.0.mul(a.1)) > 0)
  found.map(each => each.2)
}

test "the facts that matter most are those that brute force finds" (
  seed: u64,
  numbers: Numbers,
  few: Bool,
) {
  set_time_limit(120s)
  sample = Sample(seed, numbers)
  count = if few { 2 } else { 99 }
  solution = solved(sample.text(), count) catch Impossible(_) { return }
  worlds = sample.worlds()
  for answer in solution.answers {
    expect answer.influences.map(each => each.text())
      == expected_influences(sample.fact_names(), worlds, answer.name).first_items(count)
  }
}
