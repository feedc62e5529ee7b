// Short ways to call the program, and the checks that the tests of several modules make.
import ./budget { Budget, Steps }
import ./checks { Checked }
import ./ground { Program }
import ./model { Model, Observation }
import ./parser
import ./results { Impossible, Request, Solution }
import ./samples { Sample, World, cases_where, observed_cases, ratio_text }
import ./settings { Settings }
import ./solve

pub fn checked(text: Str) -> Checked {
  var model = Model {}
  parser.read_into(edit model, "m", text)
  checks.check(model)
}

pub fn program(text: Str) -> Program {
  var budget = Budget(1_000_000)
  ground.ground(checked(text), edit budget).program() else panic("the queries fit")
}

// Solves the model with no settings.
pub fn solution(model: Checked, request: Request) -> Solution {
  solve.solve(model, Settings(), request).1
}

pub fn solved(
  text: Str,
  steps: Steps = 1_000_000,
  explanations: Size = 3,
  facts: Size = 3,
) -> Solution {
  solution(checked(text), Request { steps, explanations, facts })
}

pub fn can_all_hold(worlds: [World], observations: [Observation]) -> Bool {
  worlds.any(world => observations.all(seen => world.holding.has(seen.atom.text()) == seen.holds))
}

// The observations can't all be true, but could if any one were left out.
pub fn is_smallest_conflict(worlds: [World], observations: [Observation]) -> Bool {
  not can_all_hold(worlds, observations) and every at in 0..observations.size {
    can_all_hold(worlds, observations[..at] + observations[at + 1..])
  }
}

// Solves a model that means the same as the sample, and compares that with adding up its worlds.
pub fn expect_exact_chances(model: Checked, sample: Sample, worlds: [World]) {
  observed = observed_cases(worlds, _ => true)
  asked = Request { steps: 1_000_000, explanations: 3, facts: 3 }
  found = solution(model, asked) catch Impossible(named) {
    expect observed.is_zero() and is_smallest_conflict(worlds, named.observations)
    return
  }

  expect not observed.is_zero()
  expect found.answers.map(answer => answer.name) == sample.answer_names(worlds)
  expect found.observed_chance.exact_text() == ratio_text(observed, cases_where(worlds, _ => true))
  for answer in found.answers {
    holding = observed_cases(worlds, world => world.holding.has(answer.name))
    expect answer.chance.exact_text() == ratio_text(holding, observed)
  }
}

// Returns the observations that are named as impossible, if there are any.
pub fn conflict(text: Str, steps: Steps = 1_000_000) -> List<Text> {
  _ = solved(text, steps) catch Impossible(found) {
    return found.observations.map(seen => seen.text())
  }

  []
}
