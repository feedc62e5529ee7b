// Finds the mistakes in a model that parsing can't. A misspelled name would otherwise just never
// hold, and a district would look safer than it is.
import ./fraction { Fraction }
import ./model { Atom, Choice, Fact, Mistake, Model, Place, Rule, Term }

// A model that has passed the checks.
pub type Checked { pub readonly model: Model }

pub fn check(take model: Model) -> Checked {
  claim if succeeds { identical(result.model, old model) }

  check_facts(model.facts)
  for choice in model.choices { check_choice(choice) }
  check_overlaps(model.choices, model.facts)
  names = Names.defined_in(model)
  for rule in model.rules {
    check_variables(rule)
    for atom in rule.needed + rule.denied { names.check_atom(atom, rule.place) }
    for (left, right) in rule.distinct { names.check_terms([left, right], rule.place) }
  }

  for query in model.queries { names.check_atom(query.atom, query.place) }
  for observation in model.observations {
    check_has_no_variable("an observation", observation.atom, observation.place)
    names.check_atom(observation.atom, observation.place)
  }

  Checked { model }
}

fn check_facts(facts: [Fact]) {
  var first_places = Map<Text, (Fraction, Place)>()
  for fact in facts {
    check_has_no_variable("a fact", fact.atom, fact.place)
    name = fact.atom.text()
    (chance, place) = first_places.get_or_insert(name, (fact.chance, fact.place))
    if chance.compare(fact.chance) != 0 {
      fail Mistake {
        place: fact.place,
        message: "{name} has the chance {fact.chance.exact_text()} here, "
          + "but {chance.exact_text()} at {place.text()}",
      }
    }
  }
}

fn check_choice(choice: Choice) {
  var places = Map<Atom, Place>()
  for Fact { atom, place, .. } in choice.alternatives {
    check_has_no_variable("an alternative", atom, place)
    if places.get(atom) is some(earlier) {
      fail Mistake {
        place,
        message: "{atom.text()} is written twice in its choice: here, and at {earlier.text()}",
      }
    }

    places[atom] = place
  }

  total = choice.total()
  if not total.is_one() {
    fail Mistake {
      place: choice.place,
      message: "the chances of this choice add up to {total.reduced().exact_text()}, and not to 1",
    }
  }
}

// Two choices are the same event if these are equal. A chance is read in its lowest terms.
fn chances_in(choice: Choice) -> Map<Atom, Fraction> {
  Map.of(choice.alternatives, fact => (fact.atom, fact.chance))
}

// An alternative belongs to one event, though that may be written many times.
fn check_overlaps(choices: [Choice], facts: [Fact]) {
  var first_uses = Map<Atom, (Int, Place)>()
  for at, choice in choices {
    for Fact { atom, place, .. } in choice.alternatives {
      (first, earlier) = first_uses.get_or_insert(atom, (at, place))
      if first == at { continue }
      if chances_in(choices[first]) == chances_in(choice) { break }
      fail Mistake {
        place,
        message: "{atom.text()} is also an alternative at {earlier.text()}, "
          + "in a choice with other alternatives or chances",
      }
    }
  }

  for Fact { atom, place, .. } in facts {
    (_, other) = first_uses.get(atom) else continue
    fail Mistake {
      place,
      message: "{atom.text()} is a fact by itself here, but an alternative at {other.text()}",
    }
  }
}

fn check_has_no_variable(what: Str, atom: Atom, place: Place) {
  if objection_to_variable(what, atom) is some(message) { fail Mistake { place, message } }
}

// Says what's wrong if an atom that can't have a variable has one. `what` is its kind, as "a fact".
pub fn objection_to_variable(what: Str, atom: Atom) -> Text? {
  variable = try atom.terms.first_where(term => term is not :constant(_))
  "{what} can't have a variable, but {variable.text()} is one"
}

// Only the needed atoms give a variable its values.
fn check_variables(rule: Rule) {
  bound = Set.of(rule.needed.flat_map(atom => atom.terms))
  used = rule.head.terms
    + rule.denied.flat_map(atom => atom.terms)
    + rule.distinct.flat_map(((left, right)) => [left, right])
  for term in used {
    if term is :anything or (term is :variable(_) and not bound.has(term)) {
      fail Mistake {
        place: rule.place,
        message: "{term.text()} needs a value from a condition that has no \"not\" or \"!=\"",
      }
    }
  }
}

// Such a variable matches anything, which is seldom meant unless its name starts with _.
pub spec fn is_lone_variable(term: Term, terms: [Term]) -> Bool {
  term is :variable(name) and not name.starts_with("_") and terms.count(each => each == term) == 1
}

pub spec fn has_lone_variable(rule: Rule) -> Bool {
  any term in rule.terms() { is_lone_variable(term, rule.terms()) }
}

// This isn't part of `check`, since a loop through "not" comes first, and only grounding finds one.
pub fn check_lone_variables(rules: [Rule]) {
  claim fails == any rule in rules { has_lone_variable(rule) }

  for rule in rules {
    names = lone_variables(rule.terms()).map(term => term.text())
    last = names.last() else continue
    subject = if names.size == 1 {
      "{last} is"
    } else {
      "{names[..names.size - 1].join(", ")} and {last} are each"
    }

    fail Mistake {
      place: rule.place,
      message: "{subject} written only once in this rule: write _ if any value will do",
    }
  }
}

fn lone_variables(terms: [Term]) -> List<Term> {
  claim every term in result { terms.has(term) and is_lone_variable(term, terms) }
  claim every term in terms {
    if is_lone_variable(term, terms) { result.has(term) }
  }

  var counts = Map<Term, Int>()
  for at, term in terms {
    invariant every other: Term {
      (counts.get(other) else 0) == terms[..at].count(each => each == other)
    }

    counts.increment(term)
  }

  terms.filter(
    term => term is :variable(name) and not name.starts_with("_") and counts.get(term) == 1
  )
}

// What the facts, the alternatives and the heads of the rules speak of.
type Names { predicates: Set<Text> = Set(), terms: Set<Term> = Set() }

fn Names.defined_in(model: Model) -> Names {
  var names = Names {}
  defined = model.facts.map(fact => fact.atom)
    + model.choices.flat_map(choice => choice.alternatives.map(fact => fact.atom))
    + model.rules.map(rule => rule.head)
  for atom in defined {
    names.predicates.add(atom.predicate())
    names.terms.extend(atom.terms)
  }

  names
}

fn Names.check_atom(self, atom: Atom, place: Place) {
  if not @predicates.has(atom.predicate()) {
    arguments = atom.terms.size.with_noun("argument", "arguments")
    fail Mistake { place, message: "no fact or rule defines {atom.name} with {arguments}" }
  }

  @check_terms(atom.terms, place)
}

fn Names.check_terms(self, terms: [Term], place: Place) {
  for term in terms {
    if term is :constant(name) and not @terms.has(term) {
      fail Mistake { place, message: "{name} isn't in any fact, or in the head of any rule" }
    }
  }
}
