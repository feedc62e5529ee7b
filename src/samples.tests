// Small random models, and their meaning by brute force. Nothing here calls the program's code.
import random

const constants = ["a", "b", "c"]
const variables = ["X", "Y", "Z"]

// Rules only deny predicates of a lower layer, so the layers can be worked out in turn.
table Predicate | arity: Size | layer: Int {
  link          | 2           | 0
  spill         | 1           | 0
  cut           | 0           | 0
  wet           | 1           | 1
  path          | 2           | 1
  safe          | 1           | 2
  alarm         | 0           | 2
}

// Terms 0 to 2 are the constants, and 3 to 5 are the variables.
data Atom { predicate: Predicate, terms: List<Int> }

data Rule { head: Atom, needed: List<Atom>, denied: List<Atom>, distinct: List<(Int, Int)> }

// The fact happens in `happens` out of `total` cases.
data Fact { atom: Atom, happens: Int, total: Int }

pub type Sample { facts: List<Fact>, rules: List<Rule>, observations: List<(Atom, Bool)> }

fn term_text(term: Int) -> Text {
  if term < 3 { constants[term] } else { variables[term - 3] }
}

fn Atom.text(self) -> Text {
  name = @predicate.name
  if @terms.is_empty() { name } else { "{name}({@terms.map(term => term_text(term)).join(", ")})" }
}

fn Rule.text(self) -> Text {
  conditions = @needed.map(atom => atom.text())
    + @denied.map(atom => "not {atom.text()}")
    + @distinct.map(((left, right)) => "{term_text(left)} != {term_text(right)}")
  "{@head.text()} :- {conditions.join(", ")}."
}

fn pick<T: Copy>(edit rng: random.Rng, choices: [T]) -> T { choices[rng.below(choices.size)] }

fn random_atom(edit rng: random.Rng, predicates: [Predicate], terms: [Int]) -> Atom {
  predicate = pick(edit rng, predicates)
  Atom { predicate, terms: List.filled_by(predicate.arity, _ => pick(edit rng, terms)) }
}

fn random_rule(edit rng: random.Rng) -> Rule {
  predicate = pick(edit rng, Predicate.all.filter(each => each.layer > 0))
  below = Predicate.all.filter(each => each.layer < predicate.layer)
  usable = Predicate.all.filter(each => each.layer <= predicate.layer)
  needed = List.filled_by(1 + rng.below(2), _ => random_atom(edit rng, usable, [0, 3, 3, 4, 4, 5]))
  bound = needed.flat_map(atom => atom.terms) + [rng.below(3)]
  Rule {
    head: random_atom(edit rng, [predicate], bound),
    needed,
    denied: List.filled_by(rng.below(2), _ => random_atom(edit rng, below, bound)),
    distinct: List.filled_by(rng.below(4) / 3, _ => (pick(edit rng, bound), pick(edit rng, bound))),
  }
}

// Random rules seldom spread water, so every sample has these too.
fn spreading_rules() -> List<Rule> {
  (from, to) = (Atom { predicate: :wet, terms: [3] }, Atom { predicate: :wet, terms: [4] })
  [
    Rule { head: from, needed: [Atom { predicate: :spill, terms: [3] }], denied: [], distinct: [] },
    Rule {
      head: to,
      needed: [from, Atom { predicate: :link, terms: [3, 4] }],
      denied: [],
      distinct: [],
    },
  ]
}

pub fn Sample.new(seed: u64) -> Sample {
  var rng = random.new(seed), facts = List<Fact>()
  for _ in 0..7 {
    atom = random_atom(edit rng, [:link, :link, :link, :spill, :spill, :cut, :wet], [0, 1, 2])
    total = 2 + rng.below(6)
    happens = if rng.below(8) == 0 { total * rng.below(2) } else { 1 + rng.below(total - 1) }
    if not facts.any(fact => fact.atom == atom) { facts.push(Fact { atom, happens, total }) }
  }

  rules = spreading_rules() + List.filled_by(rng.below(9), _ => random_rule(edit rng))
  observations = List.filled_by(
    rng.below(4),
    _ => (
      random_atom(edit rng, [:wet, :wet, :wet, :safe, :alarm, :cut], [0, 1, 2]),
      rng.below(2) == 0,
    ),
  )

  Sample { facts, rules, observations }
}

fn ground_atoms() -> List<Atom> {
  Predicate.all.flat_map(predicate => List.filled_by(3.pow(predicate.arity), n => {
    Atom { predicate, terms: copy [n % 3, n / 3][..predicate.arity] }
  }))
}

pub fn Sample.rule_texts(self) -> List<Text> { @rules.map(rule => rule.text()) }

pub fn Sample.fact_names(self) -> List<Text> { @facts.map(fact => fact.atom.text()).sorted() }

// Every atom is queried. The first lines define each name, without making anything hold.
pub fn Sample.text(self) -> Text {
  lines = ground_atoms().map(atom => "{atom.text()} :- {atom.text()}. query {atom.text()}.")
    + @facts.map(fact => "{fact.happens}/{fact.total}::{fact.atom.text()}.")
    + @rule_texts()
    + @observations.map(
      ((atom, holds)) => "observe {if holds { "" } else { "not " }}{atom.text()}."
    )
  lines.join("\n")
}

// One way that the facts can turn out.
pub data World {
  cases: Int,           // Its chance, over a denominator that all the worlds share.
  happened: Set<Text>,  // The facts that happened.
  holding: Set<Text>,   // All that follows from them.
  is_observed: Bool,    // Whether the observations are true in it.
}

// Lists the worlds whose chance isn't 0.
pub fn Sample.worlds(self) -> List<World> {
  var worlds = List<World>()
  for bits in 0..(1 << @facts.size) {
    var cases = 1, happened = List<Atom>()
    for at, fact in @facts {
      happens = ((bits >> at) & 1) == 1
      cases *= if happens { fact.happens } else { fact.total - fact.happens }
      if happens { happened.push(fact.atom) }
    }

    if cases == 0 { continue }
    holds = consequences(happened, @rules)
    worlds.push(World {
      cases,
      happened: Set.of(happened.map(atom => atom.text())),
      holding: Set.of(ground_atoms().filter(atom => holds[atom.key([])]).map(atom => atom.text())),
      is_observed: @observations.all(((atom, seen)) => holds[atom.key([])] == seen),
    })
  }

  worlds
}

fn value_of(term: Int, values: [Int]) -> Int {
  if term < 3 { term } else { values[term - 3] }
}

// Numbers the atom that results when the variables have these values.
fn Atom.key(self, values: [Int]) -> Int {
  var key = 0
  for term in @terms { key = key * 3 + value_of(term, values) }
  Int(@predicate) * 9 + key
}

// Tries every rule with every value of its variables, a layer at a time, until nothing is new.
fn consequences(facts: [Atom], rules: [Rule]) -> List<Bool> {
  var holds = List.filled(Predicate.all.size * 9, false)
  for fact in facts { holds[fact.key([])] = true }
  for layer in 1..=2 {
    var has_grown = true
    while has_grown {
      has_grown = false
      for rule in rules {
        if rule.head.predicate.layer != layer { continue }
        for n in 0..27 {
          values = [n % 3, n / 3 % 3, n / 9]
          if not holds[rule.head.key(values)] and rule.applies(values, holds) {
            holds[rule.head.key(values)] = true
            has_grown = true
          }
        }
      }
    }
  }

  holds
}

fn Rule.applies(self, values: [Int], holds: [Bool]) -> Bool {
  @needed.all(atom => holds[atom.key(values)])
    and not @denied.any(atom => holds[atom.key(values)])
    and @distinct.all(((left, right)) => value_of(left, values) != value_of(right, values))
}

// Adds up the worlds that fit the observations and pass the test.
pub fn observed_cases(worlds: [World], passes: fn(World) -> Bool) -> Int {
  worlds.sum(world => if world.is_observed and passes(world) { world.cases } else { 0 })
}

pub fn ratio_text(above: Int, below: Int) -> Text {
  common = above.gcd(below)
  if below == common { "{above / common}" } else { "{above / common}/{below / common}" }
}
