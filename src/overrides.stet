// Gives facts other chances for one run. Each override is what a user calls a setting: one --set.
import ./budget { Budget, OutOfSteps, Steps }
import ./checks { Checked }
import ./fraction { Fraction }
import ./ground
import ./model { Atom, Choice, Fact, Mistake, Model }
import ./parser
import ./solve { TooLarge }

// `typed` is the whole setting, as it was given.
pub data Override { typed: Text, chance: Fraction }

// By fact, in the order in which they were given.
pub type Overrides = Map<Atom, Override>

// These settings, as they were typed, can't be used.
pub data Unusable { settings: List<Text>, reason: Text }

// What an override does to the model.
pub data Change { typed: Text, fact: Atom, before: Fraction, after: Fraction }

pub fn read(settings: [Text]) -> Overrides {
  // No setting is dropped, or replaced by a later one.
  claim if succeeds { result.values().map(override => override.typed) == settings }

  var overrides = Overrides()
  for typed in settings {
    (fact, chance) = parser.read_setting(typed) catch error {
      fail Unusable { settings: [typed], reason: error.message }
    }

    if fact.terms.first_where(term => term is not :constant(_)) is some(variable) {
      fail Unusable {
        settings: [typed],
        reason: "a fact can't have a variable, but {variable.text()} is one",
      }
    }

    if overrides.get(fact) is some(earlier) {
      fail Unusable { settings: [earlier.typed, typed], reason: "{fact.text()} is set twice" }
    }

    overrides[fact] = Override { typed, chance }
  }

  overrides
}

// The facts are the same, and each has its override's chance, or else the one that's written.
spec fn are_overridden(facts: [Fact], written: [Fact], overrides: Overrides) -> Bool {
  facts.size == written.size and every at, fact in facts {
    fact.atom == written[at].atom
      and fact.chance == (overrides.get(fact.atom)?.chance else written[at].chance)
  }
}

spec fn is_overridden(model: Model, written: Model, overrides: Overrides) -> Bool {
  identical(model, Model { ..written, facts: model.facts, choices: model.choices })
    and are_overridden(model.facts, written.facts, overrides)
    and model.choices.size == written.choices.size
    and every at, choice in model.choices {
      are_overridden(choice.alternatives, written.choices[at].alternatives, overrides)
    }
}

spec fn states(model: Model, atom: Atom, chance: Fraction) -> Bool {
  (any fact in model.facts { fact.atom == atom and fact.chance == chance })
    or any choice in model.choices {
      any fact in choice.alternatives { fact.atom == atom and fact.chance == chance }
    }
}

// Each override has its change, in order, from a chance that the model gives its fact.
spec fn are_changes(changes: [Change], written: Model, overrides: Overrides) -> Bool {
  changes.map(change => change.fact) == overrides.keys() and every change in changes {
    overrides.get(change.fact)?.chance == change.after
      and states(written, change.fact, change.before)
  }
}

// Returns the model as if the chances had been edited in it, and what each override changed.
pub fn apply(overrides: Overrides, take written: Checked, steps: Steps) -> (Checked, List<Change>) {
  claim if succeeds {
    is_overridden(result.0.model, (old written).model, overrides)
  }

  claim if succeeds { are_changes(result.1, (old written).model, overrides) }
  claim if overrides.is_empty() { succeeds and identical(result.0, old written) }

  claim if not overrides.is_empty()
      and any rule in (old written).model.rules { checks.has_lone_variable(rule) } {
    fails Mistake(_)
  }

  // Settings are only applied once the model as it's written is found to have no loop through
  // "not".
  claim if succeeds and not overrides.is_empty() {
    last ground.look_for_denial_loop(given, _) returned _ and identical(given, old written)
  }

  // Settings are only refused here if one of them isn't for a fact that's stated by itself.
  claim if fails Unusable(_) {
    (any atom, _ in overrides {
      not any fact in (old written).model.facts { fact.atom == atom }
    })
      or any choice in (old written).model.choices {
        any fact in choice.alternatives { overrides.has(fact.atom) }
      }
  }

  if overrides.is_empty() { return (written, []) }

  check_rules(written, steps)
  changes = changes_to(written.model, overrides)
  var model = copy written.model
  set_chances(edit model.facts, overrides)
  for edit choice in model.choices {
    set_chances(edit choice.alternatives, overrides)
    check_total(choice, overrides)
  }

  (checks.check(model) catch _ { panic("new chances make no mistake") }, changes)
}

// The solver only finds a loop through "not" among the facts that can happen, so a chance of 0
// could hide one from it. This finds the mistakes that it would in the model as it's written.
fn check_rules(written: Checked, steps: Steps) {
  var budget = Budget(steps)
  ground.look_for_denial_loop(written, edit budget) catch OutOfSteps(_) {
    // There may be a loop, so this fails as the solver would without the settings.
    checks.check_lone_variables(written.model.rules)
    fail TooLarge { limit: :steps, task: :grounding }
  }

  checks.check_lone_variables(written.model.rules)
}

// Given a mistake that the solver found with the new chances, returns the settings to blame, if
// any. Only one that lets a fact happen can make a new loop.
pub fn blame(changes: [Change], mistake: Mistake) -> Unusable? {
  raised = changes.filter(change => change.before.is_zero() and not change.after.is_zero())
  if raised.is_empty() { return none }
  Unusable {
    settings: raised.map(change => change.typed),
    reason: "that would make a mistake at {mistake.text()}",
  }
}

fn changes_to(model: Model, overrides: Overrides) -> List<Change> {
  claim if succeeds { are_changes(result, model, overrides) }
  claim if fails {
    any atom, _ in overrides {
      not any fact in model.facts { fact.atom == atom }
    }
  }

  var stated = Map<Atom, Fraction>()
  facts = model.facts + model.choices.flat_map(choice => choice.alternatives)
  for at, fact in facts {
    invariant every atom, chance in stated { states(model, atom, chance) }
    invariant every done in facts[..at] {
      if overrides.has(done.atom) { stated.has(done.atom) }
    }

    if overrides.has(fact.atom) { stated[fact.atom] = fact.chance }
  }

  var changes = List<Change>()
  for fact, override in overrides {
    before = stated.get(fact) else fail Unusable {
      settings: [override.typed],
      reason: "the model doesn't state {fact.text()} as a fact or an alternative",
    }

    changes.push(Change { typed: override.typed, fact, before, after: override.chance })
  }

  changes
}

// A fact or a choice can be written many times, and each of them gets the new chance.
fn set_chances(edit facts: List<Fact>, overrides: Overrides) {
  claim are_overridden(facts, old facts, overrides)

  for edit fact in facts {
    if overrides.get(fact.atom) is some(override) { fact.chance = override.chance }
  }
}

// The other alternatives stay as they're written, so the overrides have to balance each other.
fn check_total(choice: Choice, overrides: Overrides) {
  settings = choice.alternatives.filter_map(fact => overrides.get(fact.atom)?.typed)
  if settings.is_empty() { return }

  total = choice.total()
  if total.is_one() { return }
  fail Unusable {
    settings,
    reason: "the chances of the choice at {choice.place.text()} would add up to "
      + "{total.reduced().exact_text()}, and not to 1. Set its alternatives so that they do",
  }
}
