// Gives facts other chances for one run. Each setting is one --set.
import ./budget { Steps }
import ./checks { Checked }
import ./fraction { Fraction }
import ./ground
import ./model { Atom, Choice, Fact, Mistake, Model }
import ./parser

// `typed` is the whole setting, as it was given.
pub data Setting { typed: Text, chance: Fraction }

// By fact, in the order in which they were given.
pub type Settings = Map<Atom, Setting>

// These settings, as they were typed, can't be used.
pub data Unusable { typed: List<Text>, reason: Text }

// What a setting does to the model.
pub data Change { typed: Text, fact: Atom, before: Fraction, after: Fraction }

pub fn read(all_typed: [Text]) -> Settings {
  // No setting is dropped, or replaced by a later one.
  claim if succeeds { result.values().map(setting => setting.typed) == all_typed }

  var settings = Settings()
  for typed in all_typed {
    (fact, chance) = parser.read_setting(typed) catch error {
      fail Unusable { typed: [typed], reason: error.message }
    }

    if checks.objection_to_variable("a fact", fact) is some(reason) {
      fail Unusable { typed: [typed], reason }
    }

    if settings.get(fact) is some(earlier) {
      fail Unusable { typed: [earlier.typed, typed], reason: "{fact.text()} is set twice" }
    }

    settings[fact] = Setting { typed, chance }
  }

  settings
}

// The facts are the same, and each has its setting's chance, or else the one that's written.
spec fn are_set(facts: [Fact], written: [Fact], settings: Settings) -> Bool {
  facts.size == written.size and every at, fact in facts {
    fact.atom == written[at].atom
      and fact.chance == (settings.get(fact.atom)?.chance else written[at].chance)
  }
}

spec fn is_set(model: Model, written: Model, settings: Settings) -> Bool {
  identical(model, Model { ..written, facts: model.facts, choices: model.choices })
    and are_set(model.facts, written.facts, settings)
    and model.choices.size == written.choices.size
    and every at, choice in model.choices {
      are_set(choice.alternatives, written.choices[at].alternatives, settings)
    }
}

spec fn states(model: Model, atom: Atom, chance: Fraction) -> Bool {
  (any fact in model.facts { fact.atom == atom and fact.chance == chance })
    or any choice in model.choices {
      any fact in choice.alternatives { fact.atom == atom and fact.chance == chance }
    }
}

// Each setting has its change, in order, from a chance that the model gives its fact.
spec fn are_changes(changes: [Change], written: Model, settings: Settings) -> Bool {
  changes.map(change => change.fact) == settings.keys() and every change in changes {
    settings.get(change.fact)?.chance == change.after
      and states(written, change.fact, change.before)
  }
}

// Returns the model as if the chances had been edited in it, and what each setting changed.
pub fn apply(settings: Settings, take written: Checked, steps: Steps) -> (Checked, List<Change>) {
  claim if succeeds { is_set(result.0.model, (old written).model, settings) }

  claim if succeeds { are_changes(result.1, (old written).model, settings) }
  claim if settings.is_empty() { succeeds and identical(result.0, old written) }

  // Settings are only applied once the model as it's written is found to have no loop through
  // "not".
  claim if succeeds and not settings.is_empty() {
    last ground.look_for_denial_loop(given, _) returned _ and identical(given, old written)
  }

  // Settings are only refused here if one of them isn't for a fact that's stated by itself.
  claim if fails Unusable(_) {
    (any atom, _ in settings {
      not any fact in (old written).model.facts { fact.atom == atom }
    })
      or any choice in (old written).model.choices {
        any fact in choice.alternatives { settings.has(fact.atom) }
      }
  }

  if settings.is_empty() { return (written, []) }

  // Only a loop among the facts that can happen counts, so a setting of 0 could hide one later.
  ground.look_for_denial_loop(written, steps)
  changes = changes_to(written.model, settings)
  var model = copy written.model
  set_chances(edit model.facts, settings)
  for edit choice in model.choices {
    set_chances(edit choice.alternatives, settings)
    check_total(choice, settings)
  }

  (checks.check(model) catch _ { panic("new chances make no mistake") }, changes)
}

// Given a mistake that's found with the new chances, returns the settings to blame, if
// any. Only one that lets a fact happen can make a new loop.
pub fn blame(changes: [Change], mistake: Mistake) -> Unusable? {
  raised = changes.filter(change => change.before.is_zero() and not change.after.is_zero())
  if raised.is_empty() { return none }
  Unusable {
    typed: raised.map(change => change.typed),
    reason: "that would make a mistake at {mistake.text()}",
  }
}

fn changes_to(model: Model, settings: Settings) -> List<Change> {
  claim if succeeds { are_changes(result, model, settings) }
  claim if fails {
    any atom, _ in settings {
      not any fact in model.facts { fact.atom == atom }
    }
  }

  var stated = Map<Atom, Fraction>()
  facts = model.facts + model.choices.flat_map(choice => choice.alternatives)
  for at, fact in facts {
    invariant every atom, chance in stated { states(model, atom, chance) }
    invariant every done in facts[..at] {
      if settings.has(done.atom) { stated.has(done.atom) }
    }

    if settings.has(fact.atom) { stated[fact.atom] = fact.chance }
  }

  var changes = List<Change>()
  for fact, setting in settings {
    before = stated.get(fact) else fail Unusable {
      typed: [setting.typed],
      reason: "the model doesn't state {fact.text()} as a fact or an alternative",
    }

    changes.push(Change { typed: setting.typed, fact, before, after: setting.chance })
  }

  changes
}

// A fact or a choice can be written many times, and each of them gets the new chance.
fn set_chances(edit facts: List<Fact>, settings: Settings) {
  claim are_set(facts, old facts, settings)

  for edit fact in facts {
    if settings.get(fact.atom) is some(setting) { fact.chance = setting.chance }
  }
}

// The other alternatives stay as they're written, so the settings have to balance each other.
fn check_total(choice: Choice, settings: Settings) {
  typed = choice.alternatives.filter_map(fact => settings.get(fact.atom)?.typed)
  if typed.is_empty() { return }

  total = choice.total()
  if total.is_one() { return }
  fail Unusable {
    typed,
    reason: "the chances of the choice at {choice.place.text()} would add up to "
      + "{total.reduced().exact_text()}, and not to 1. Set its alternatives so that they do",
  }
}
