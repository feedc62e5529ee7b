// Gives facts other chances for one run. Each override is what a user calls a setting: one --set.
import ./budget { Budget, OutOfSteps, Steps }
import ./checks { Checked }
import ./fraction { Fraction }
import ./ground
import ./model { Atom, Choice, Fact, Mistake, Model }
import ./parser

// `typed` is the whole setting, as it was given.
pub data Override { typed: Text, chance: Fraction }

// By fact, in the order in which they were given.
pub type Overrides = Map<Atom, Override>

// These settings, as they were typed, can't be used.
pub data Unusable { settings: List<Text>, reason: Text }

// What an override does to the model.
pub data Change { typed: Text, fact: Atom, before: Fraction, after: Fraction }

pub fn read(settings: [Text]) -> Overrides {
  var overrides = Overrides()
  for typed in settings {
    (fact, chance) = parser.read_setting(typed) catch error {
      fail Unusable { settings: [typed], reason: error.message }
    }

    if fact.terms.first_where(term => term is not :constant(_)) is some(variable) {
      fail Unusable {
        settings: [typed],
        reason: "a fact can't have a variable, but {variable.text()} is one",
      }
    }

    if overrides.get(fact) is some(earlier) {
      fail Unusable { settings: [earlier.typed, typed], reason: "{fact.text()} is set twice" }
    }

    overrides[fact] = Override { typed, chance }
  }

  overrides
}

// Returns the model as if the chances had been edited in it, and what each override changed.
pub fn apply(overrides: Overrides, take written: Checked, steps: Steps) -> (Checked, List<Change>) {
  if overrides.is_empty() { return (written, []) }

  check_rules(written, steps)
  changes = changes_to(written.model, overrides)
  var model = copy written.model
  set_chances(edit model.facts, overrides)
  for edit choice in model.choices {
    set_chances(edit choice.alternatives, overrides)
    check_total(choice, overrides)
  }

  (checks.check(model) catch _ { panic("new chances make no mistake") }, changes)
}

// The solver only finds a loop through "not" among the facts that can happen, so a chance of 0
// could hide one from it. This finds the mistakes that it would in the model as it's written.
fn check_rules(written: Checked, steps: Steps) {
  if written.model.rules.any(rule => not rule.denied.is_empty()) {
    var budget = Budget(steps)

    // Being too large isn't a mistake, and the new chances may fit.
    _ = ground.ground(written, edit budget) catch OutOfSteps(_) {}
  }

  checks.check_lone_variables(written.model.rules)
}

// Given a mistake that the solver found with the new chances, returns the settings to blame, if
// any. Only one that lets a fact happen can make a new loop.
pub fn blame(changes: [Change], mistake: Mistake) -> Unusable? {
  raised = changes.filter(change => change.before.is_zero() and not change.after.is_zero())
  if raised.is_empty() { return none }
  Unusable {
    settings: raised.map(change => change.typed),
    reason: "that would make a mistake at {mistake.text()}",
  }
}

fn changes_to(model: Model, overrides: Overrides) -> List<Change> {
  var stated = Map<Atom, Fraction>()
  for fact in model.facts + model.choices.flat_map(choice => choice.alternatives) {
    if overrides.has(fact.atom) { stated[fact.atom] = fact.chance }
  }

  var changes = List<Change>()
  for fact, override in overrides {
    before = stated.get(fact) else fail Unusable {
      settings: [override.typed],
      reason: "the model doesn't state {fact.text()} as a fact or an alternative",
    }

    changes.push(Change { typed: override.typed, fact, before, after: override.chance })
  }

  changes
}

// A fact or a choice can be written many times, and each of them gets the new chance.
fn set_chances(edit facts: List<Fact>, overrides: Overrides) {
  for edit fact in facts {
    if overrides.get(fact.atom) is some(override) { fact.chance = override.chance }
  }
}

// The other alternatives stay as they're written, so the overrides have to balance each other.
fn check_total(choice: Choice, overrides: Overrides) {
  settings = choice.alternatives.filter_map(fact => overrides.get(fact.atom)?.typed)
  if settings.is_empty() { return }

  total = choice.total()
  if total.is_one() { return }
  fail Unusable {
    settings,
    reason: "the chances of the choice at {choice.place.text()} would add up to "
      + "{total.reduced().exact_text()}, and not to 1. Set its alternatives so that they do",
  }
}
