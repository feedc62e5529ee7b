// A model, as its author wrote it.
import ./fraction { Fraction }

pub data Place { source: Text, line: Int }

// Something wrong with a model, and where its author should look.
pub data Mistake { place: Place, message: Text }

pub fn Mistake.text(self) -> Text { "{@place.text()}: {@message}" }

pub fn Place.text(self) -> Text { "{@source}:{@line}" }

// `anything` is written as _, and is a new variable each time.
pub type Term = constant(Text) | variable(Text) | anything

pub fn Term.text(self) -> Text {
  match self {
    :constant(name) | :variable(name) => name
    :anything => "_"
  }
}

// A statement about some things, such as open(gate1) or feeds(X, Y).
pub data Atom { name: Text, terms: List<Term> }

pub fn Atom.text(self) -> Text { atom_text(@name, @terms.map(term => term.text())) }

pub fn Atom.has_variable(self) -> Bool { @terms.any(term => term is not :constant(_)) }

pub fn atom_text(name: Str, arguments: [Text]) -> Text {
  if arguments.is_empty() { name } else { "{name}({arguments.join(", ")})" }
}

// Atoms belong to the same predicate if they have the same name and number of terms.
pub fn Atom.predicate(self) -> Text { "{@name}/{@terms.size}" }

// A fact that's written without a chance has a chance of 1.
pub data Fact { atom: Atom, chance: Fraction, place: Place }

// Exactly one of the alternatives happens. Each has the place where it's written itself.
pub data Choice { alternatives: List<Fact>, place: Place }

// Adds up the alternatives' chances.
pub fn Choice.total(self) -> Fraction {
  var total = Fraction.of(0, 1)
  for fact in @alternatives { total = total.add(fact.chance) }
  total
}

// The head holds if all that's `needed` does, nothing that's `denied` does, and the two terms of
// each `distinct` pair differ.
pub data Rule {
  head: Atom,
  needed: List<Atom> = [],
  denied: List<Atom> = [],
  distinct: List<(Term, Term)> = [],
  place: Place,
}

// The terms of the head and of all the conditions, as often as each is written.
pub fn Rule.terms(self) -> List<Term> {
  @head.terms
    + @needed.flat_map(atom => atom.terms)
    + @denied.flat_map(atom => atom.terms)
    + @distinct.flat_map(((left, right)) => [left, right])
}

pub data Query { atom: Atom, place: Place }

pub data Observation { atom: Atom, holds: Bool, place: Place }

pub fn Observation.text(self) -> Text { signed_text(@atom.text(), @holds) }

pub fn signed_text(atom: Str, holds: Bool) -> Text {
  if holds { atom } else { "not {atom}" }
}

pub type Written = once(Place) | repeatedly

pub data Model {
  facts: List<Fact> = [],
  choices: List<Choice> = [],
  rules: List<Rule> = [],
  queries: List<Query> = [],
  observations: List<Observation> = [],
  // Of predicates and constants, in the order of their first use.
  names: Map<Text, Written> = Map(),
}
