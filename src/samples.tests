// Small random models, and their meaning by brute force. Nothing here calls the program's code.
import big { Nat }
import random

// Terms 0 to 2 are the constants, and 3 to 5 are the variables.
const term_texts = ["a", "b", "c", "X", "Y", "Z", "_"]
const anything = 6

// A rule only uses predicates of its head's layer or a lower one.
table Predicate | arity: Size | layer: Int {
  link          | 2           | 0
  spill         | 1           | 0
  cut           | 0           | 0
  wet           | 1           | 1
  path          | 2           | 1
  safe          | 1           | 2
  alarm         | 0           | 2
}

data Atom { predicate: Predicate, terms: List<Int> }

data Rule { head: Atom, needed: List<Atom>, denied: List<Atom>, distinct: List<(Int, Int)> }

// The fact happens in `happens` out of `total` cases.
data Fact { atom: Atom, happens: Nat, total: Nat }

pub type Sample {
  facts: List<Fact>,
  choices: List<List<Fact>> = [],  // The alternatives of each have one total.
  rules: List<Rule>,
  observations: List<(Atom, Bool)>,
  queries: List<Atom>,
}

fn term_text(term: Int) -> Text { term_texts[term] }

// The variables in `marked` are written with a _ in front.
fn Atom.text(self, marked: [Int] = []) -> Text {
  name = @predicate.name
  terms = @terms.map(term => if marked.has(term) { "_{term_text(term)}" } else { term_text(term) })
  if terms.is_empty() { name } else { "{name}({terms.join(", ")})" }
}

fn Fact.text(self) -> Text { "{@happens}/{@total}::{@atom.text()}" }

// Only a needed atom can have one, since every other variable comes from those.
fn Rule.lone_variables(self) -> List<Int> {
  terms = ([@head] + @needed + @denied).flat_map(atom => atom.terms)
    + @distinct.flat_map(((left, right)) => [left, right])
  terms.filter(term => 3 <= term <= 5 and terms.count(each => each == term) == 1)
}

fn Rule.text(self) -> Text {
  conditions = @needed.map(atom => atom.text(@lone_variables()))
    + @denied.map(atom => "not {atom.text()}")
    + @distinct.map(((left, right)) => "{term_text(left)} != {term_text(right)}")
  "{@head.text()} :- {conditions.join(", ")}."
}

fn pick<T: Copy>(edit rng: random.Rng, options: [T]) -> T { options[rng.below(options.size)] }

fn random_atom(edit rng: random.Rng, predicates: [Predicate], terms: [Int]) -> Atom {
  predicate = pick(edit rng, predicates)
  Atom { predicate, terms: List.filled_by(predicate.arity, _ => pick(edit rng, terms)) }
}

fn random_rule(edit rng: random.Rng) -> Rule {
  predicate = pick(edit rng, Predicate.all.filter(each => each.layer > 0))
  below = Predicate.all.filter(each => each.layer < predicate.layer)
  usable = Predicate.all.filter(each => each.layer <= predicate.layer)
  needed = List.filled_by(
    pick(edit rng, [0, 1, 1, 2, 2, 3, 3]),
    _ => random_atom(edit rng, usable, [0, 3, 3, 4, 4, 5, anything]),
  )

  bound = needed.flat_map(atom => atom.terms).filter(term => term != anything) + [rng.below(3)]
  Rule {
    head: random_atom(edit rng, [predicate], bound),
    needed,
    denied: List.filled_by(
      if needed.is_empty() { 1 } else { pick(edit rng, [0, 0, 1, 1, 2]) },
      _ => random_atom(edit rng, below + [predicate, predicate], bound),
    ),
    distinct: List.filled_by(rng.below(4) / 3, _ => (pick(edit rng, bound), pick(edit rng, bound))),
  }
}

// Random rules seldom spread water, so every sample has these too.
fn spreading_rules() -> List<Rule> {
  (from, to) = (Atom { predicate: :wet, terms: [3] }, Atom { predicate: :wet, terms: [4] })
  [
    Rule { head: from, needed: [Atom { predicate: :spill, terms: [3] }], denied: [], distinct: [] },
    Rule {
      head: to,
      needed: [from, Atom { predicate: :link, terms: [3, 4] }],
      denied: [],
      distinct: [],
    },
  ]
}

// Most random rules that deny their own predicate make a loop. This only does if the links do.
fn standby_rule() -> Rule {
  Rule {
    head: Atom { predicate: :safe, terms: [4] },
    needed: [Atom { predicate: :link, terms: [3, 4] }],
    denied: [Atom { predicate: :safe, terms: [3] }],
    distinct: [(3, 4)],
  }
}

// Short numbers often tie, and long ones outgrow a machine word.
pub type Numbers = short | long

fn random_chance(edit rng: random.Rng, numbers: Numbers) -> (Nat, Nat) {
  total = 2 + rng.below(6)
  happens = if rng.below(8) == 0 { total * rng.below(2) } else { 1 + rng.below(total - 1) }
  (above, below) = (Nat.from_u64(u64(happens)), Nat.from_u64(u64(total)))
  if numbers == :short or happens % total == 0 { return (above, below) }

  one = Nat.from_u64(1)
  digits = List.filled_by(pick(edit rng, [3, 18, 19, 20, 45]), _ => "{1 + rng.below(9)}").join("")
  long = Nat.parse_decimal(digits) else panic("those are digits")
  words = one.shl(64 * (1 + rng.below(2)))
  pick(edit rng, [
    (long.mul(above), long.mul(below).add(one)),    // Only the last digits break a tie.
    (words.mul(above).add(one), words.mul(below)),  // Whole words are zero.
    (long, Nat.from_u64(10).pow(digits.size)),      // It's a long decimal.
    (one, long),                                    // It almost never happens.
    (long, long.add(one)),                          // It almost always does.
  ])
}

// Returns a sample in which nothing depends on itself through a "not".
pub fn Sample.new(seed: u64, numbers: Numbers = :short) -> Sample {
  Sample.unchecked(seed, numbers).without_denial_loops()
}

fn Sample.without_denial_loops(self) -> Sample {
  var sample = Sample { ..self, rules: [] }
  for rule in @rules {
    sample.rules.push(rule)
    if sample.has_denial_loop() { _ = sample.rules.pop() }
  }

  sample
}

pub fn Sample.unchecked(seed: u64, numbers: Numbers = :short) -> Sample {
  var rng = random.new(seed), facts = List<Fact>()
  for _ in 0..7 {
    atom = random_atom(edit rng, [:link, :link, :link, :spill, :spill, :cut, :wet], [0, 1, 2])
    (happens, total) = random_chance(edit rng, numbers)
    if not facts.any(fact => fact.atom == atom) { facts.push(Fact { atom, happens, total }) }
  }

  rules = spreading_rules()
    + List.filled(rng.below(2), standby_rule())
    + List.filled_by(rng.below(12), _ => random_rule(edit rng))
  observations = List.filled_by(
    rng.below(4),
    _ => (
      random_atom(edit rng, [:wet, :wet, :wet, :safe, :alarm, :cut], [0, 1, 2]),
      rng.below(2) == 0,
    ),
  )

  queries = List.filled_by(3, _ => random_atom(edit rng, Predicate.all, [0, 1, 3, 3, 4, anything]))
  Sample { facts, rules, observations, queries: queries + ground_atoms() }
}

// Returns the sample with one or two choices. Most alternatives were facts of their own before.
pub fn Sample.with_choices(seed: u64, numbers: Numbers = :short) -> Sample {
  var sample = Sample.unchecked(seed, numbers), rng = random.new(~seed)
  for _ in 0..=rng.below(2) {
    var atoms = List<Atom>()
    for _ in 0..pick(edit rng, [2, 3, 3, 4, 5]) {
      fresh = random_atom(edit rng, [:link, :spill, :cut, :wet, :safe], [0, 1, 2])
      atom = if rng.below(4) == 0 { fresh } else { sample.facts.pop()?.atom else fresh }
      if not sample.all_facts().any(fact => fact.atom == atom) { atoms.push_unique(atom) }
    }

    var shares = atoms.map(_ => random_chance(edit rng, numbers).0), total = Nat.zero()
    for share in shares { total = total.add(share) }
    if atoms.size < 2 or total.is_zero() { continue }
    sample.choices.push(List.filled_by(atoms.size, at => Fact {
      atom: atoms[at],
      happens: shares[at],
      total,
    }))
  }

  sample.without_denial_loops()
}

// Returns the sample with other chances for some of its facts and alternatives, and the settings
// that ask for them.
pub fn Sample.with_other_chances(self, seed: u64, numbers: Numbers) -> (Sample, List<Text>) {
  var sample = copy self, rng = random.new(seed ^ 1), changed = List<Fact>()
  for edit fact in sample.facts {
    if not fact.happens.is_zero() and rng.below(2) == 0 { continue }
    (fact.happens, fact.total) = random_chance(edit rng, numbers)
    if rng.below(4) == 0 { fact.happens = Nat.zero() }
    changed.push(fact)
  }

  // One alternative takes over all of its neighbor's share, or they swap.
  for edit choice in sample.choices {
    if rng.below(4) == 0 { continue }
    at = rng.below(choice.size - 1)
    (first, second) = (copy choice[at].happens, copy choice[at + 1].happens)
    (choice[at].happens, choice[at + 1].happens) =
      pick(edit rng, [(first.add(second), Nat.zero()), (second, first)])
    changed.extend(choice[at..at + 2])
  }

  rng.shuffle(edit changed)
  (sample, changed.map(fact => "{fact.atom.text()}={fact.happens}/{fact.total}"))
}

fn Sample.all_facts(self) -> List<Fact> { @facts + @choices.flat_map(choice => choice) }

fn ground_atoms() -> List<Atom> {
  Predicate.all.flat_map(predicate => List.filled_by(3.pow(predicate.arity), n => {
    Atom { predicate, terms: copy [n % 3, n / 3][..predicate.arity] }
  }))
}

pub fn Sample.rule_texts(self) -> List<Text> { @rules.map(rule => rule.text()) }

pub fn Sample.fact_names(self) -> List<Text> { @facts.map(fact => fact.atom.text()).sorted() }

pub fn Sample.choice_names(self) -> List<List<Text>> {
  @choices.map(choice => choice.map(fact => fact.atom.text()).sorted())
}

// A sample queries every atom. Without that, the solver can leave some facts and rules out.
pub fn Sample.with_few_queries(self) -> Sample { Sample { ..self, queries: copy @queries[..3] } }

// The first lines define each name, without making anything hold.
pub fn Sample.text(self) -> Text {
  lines = ground_atoms().map(atom => "{atom.text()} :- {atom.text()}.")
    + @queries.map(atom => "query {atom.text()}.")
    + @facts.map(fact => "{fact.text()}.")
    + @choices.map(choice => "{choice.map(fact => fact.text()).join("; ")}.")
    + @rule_texts()
    + @observations.map(
      ((atom, holds)) => "observe {if holds { "" } else { "not " }}{atom.text()}."
    )
  lines.join("\n")
}

// One way that the facts can turn out.
pub data World {
  cases: Nat,           // Its chance, over a denominator that all the worlds share.
  happened: Set<Text>,  // The facts that happened.
  holding: Set<Text>,   // All that follows from them.
  is_observed: Bool,    // Whether the observations are true in it.
}

// Lists the worlds whose chance isn't 0.
pub fn Sample.worlds(self) -> List<World> {
  var worlds = List<World>()
  uses = @uses()
  names = ground_atoms().map(atom => (atom.bit(), atom.text()))
  var ways: List<(Nat, List<Atom>)> = [(Nat.from_u64(1), [])]
  for fact in @facts {
    ways = ways.flat_map(((cases, happened)) => [
      (cases.mul(difference(fact.total, fact.happens)), happened),
      (cases.mul(fact.happens), happened + [fact.atom]),
    ])
  }

  for choice in @choices {
    ways = ways.flat_map(
      ((cases, happened)) => choice.map(fact => (cases.mul(fact.happens), happened + [fact.atom]))
    )
  }

  for (cases, happened) in ways {
    if cases.is_zero() { continue }
    holds = consequences(set_of(happened), uses)
    worlds.push(World {
      cases,
      happened: Set.of(happened.map(atom => atom.text())),
      holding: Set.of(names.filter(each => includes(holds, each.0)).map(each => each.1)),
      is_observed: @observations.all(((atom, seen)) => includes(holds, atom.bit()) == seen),
    })
  }

  worlds
}

// Lists the names that the queries should be answered under, in order.
pub fn Sample.answer_names(self, worlds: [World]) -> List<Text> {
  names = @queries.flat_map(query => {
    instances = assignments().flat_map(values => query.instances(values)).map(atom => atom.text())
    possible = Set.of(instances).keys().filter(name => worlds.any(world => world.holding.has(name)))
    if possible.is_empty() { [query.text()] } else { possible.sorted() }
  })

  Set.of(names).keys()
}

// A set of atoms without variables, with a bit for each.
type Atoms = u64

fn Atom.bit(self) -> Atoms {
  var number = 0
  for term in @terms { number = number * 3 + term }
  u64(1) << (Int(@predicate) * 9 + number)
}

fn set_of(atoms: [Atom]) -> Atoms {
  var set: Atoms = 0
  for atom in atoms { set |= atom.bit() }
  set
}

fn includes(set: Atoms, part: Atoms) -> Bool { (set & part) == part }

// Lists every way to give the variables values. Each is by term, so a constant is its own value.
fn assignments() -> List<List<Int>> { List.filled_by(27, n => [0, 1, 2, n % 3, n / 3 % 3, n / 9]) }

// Fills in the variables with these values, and each _ with every constant in turn.
fn Atom.instances(self, values: [Int]) -> List<Atom> {
  var found: List<List<Int>> = [[]]
  for term in @terms {
    constants: List<Int> = if term == anything { [0, 1, 2] } else { [values[term]] }
    found = found.flat_map(start => constants.map(constant => start + [constant]))
  }

  found.map(terms => Atom { predicate: @predicate, terms })
}

// A rule with values for its variables.
data Use { head: Atoms, needed: Atoms, denied: Atoms }

fn Rule.uses(self, values: [Int]) -> List<Use> {
  if @distinct.any(((left, right)) => values[left] == values[right]) { return [] }
  head = set_of(@head.instances(values))
  denied = set_of(@denied.flat_map(atom => atom.instances(values)))
  var found: List<Use> = [Use { head, needed: 0, denied }]
  for atom in @needed {
    instances = atom.instances(values)
    found =
      found.flat_map(use => instances.map(each => Use { ..use, needed: use.needed | each.bit() }))
  }

  found
}

// Lists the uses of the rules that could apply, if every fact that can happen did and every "not"
// held.
fn Sample.uses(self) -> List<Use> {
  all = @rules.flat_map(rule => assignments().flat_map(values => rule.uses(values)))
  facts = set_of(@all_facts().filter(fact => not fact.happens.is_zero()).map(fact => fact.atom))
  possible = derived(facts, all, 0)
  Set.of(all.filter(use => includes(possible, use.needed))).keys()
}

// Applies the rules until nothing is new, and judges each "not" by `supposed`.
fn derived(facts: Atoms, uses: [Use], supposed: Atoms) -> Atoms {
  var holds = facts
  loop {
    before = holds
    for use in uses {
      if includes(holds, use.needed) and (supposed & use.denied) == 0 { holds |= use.head }
    }

    if holds == before { return holds }
  }
}

// Supposing too little derives too much, and the other way around, so this closes in from both
// sides. They meet unless there's a loop through "not".
fn consequences(facts: Atoms, uses: [Use]) -> Atoms {
  var at_least: Atoms = 0
  loop {
    at_most = derived(facts, uses, at_least)
    if at_most == at_least { return at_least }
    more = derived(facts, uses, at_most)
    if more == at_least { panic("the sample has no loop through \"not\"") }
    at_least = more
  }
}

pub fn Sample.has_denial_loop(self) -> Bool {
  uses = @uses()
  uses.any(denial => {
    var reached = denial.denied, before: Atoms = 0
    while reached != before {
      before = reached
      for use in uses {
        if includes(reached, use.head) { reached |= use.needed | use.denied }
      }
    }

    includes(reached, denial.head)
  })
}

// Goes by the rules as they're written, whatever their arguments and the facts are.
pub fn Sample.has_predicate_that_denies_itself(self) -> Bool {
  @rules.any(denying => {
    var reached = Set.of(denying.denied.map(atom => atom.predicate))
    for _ in Predicate.all {
      for rule in @rules {
        if not reached.has(rule.head.predicate) { continue }
        reached.extend((rule.needed + rule.denied).map(atom => atom.predicate))
      }
    }

    reached.has(denying.head.predicate)
  })
}

pub fn cases_where(worlds: [World], passes: fn(World) -> Bool) -> Nat {
  var total = Nat.zero()
  for world in worlds {
    if passes(world) { total = total.add(world.cases) }
  }

  total
}

// Adds up the worlds that fit the observations and pass the test.
pub fn observed_cases(worlds: [World], passes: fn(World) -> Bool) -> Nat {
  cases_where(worlds, world => world.is_observed and passes(world))
}

pub fn difference(a: Nat, b: Nat) -> Nat { a.to_integer().sub(b.to_integer()).magnitude }

fn divided(number: Nat, divisor: Nat) -> big.NatDivision {
  number.long_div_rem(divisor) else panic("the divisor isn't zero")
}

// This has its own Euclid's algorithm, since the program relies on the library's unproved one.
pub fn ratio_text(above: Nat, below: Nat) -> Text {
  var common = copy below, rest = copy above
  while not rest.is_zero() { (common, rest) = (rest, divided(common, rest).remainder) }
  (top, bottom) = (divided(above, common).quotient, divided(below, common).quotient)
  if below == common { "{top}" } else { "{top}/{bottom}" }
}

// Whether leaving out the rules that pass the test changes what holds in some world.
fn Sample.relies_on(self, passes: fn(Rule) -> Bool) -> Bool {
  others = Sample { ..self, rules: @rules.filter(rule => not passes(rule)) }
  others.rules != @rules and others.worlds() != @worlds()
}

test "each form of rule makes a difference in many of the samples" {
  set_time_limit(120s)
  samples = List.filled_by(100, seed => Sample(u64(seed)))
  form = each("_", "three conditions", "denying its own predicate")
  relying = samples.count(sample => sample.relies_on(rule => match form {
    "_" => rule.needed.any(atom => atom.terms.has(anything))
    "three conditions" => rule.needed.size == 3
    else => rule.denied.any(atom => atom.predicate == rule.head.predicate)
  }))

  expect relying >= 10
}
