// Replaces the variables in a model's rules with every value for which a rule might apply.
import big { Nat }
import graph
import ./budget { Budget, OutOfSteps, Steps }
import ./checks { Checked }
import ./fraction { Fraction }
import ./model { Atom, Choice, Mistake, Model, Observation, Rule }
import ./patterns { Argument, Bindings, Catalog, Index, Instance, Pattern, Symbols }
import ./weights { product_steps }
import ./worklist { Worklist }

// One way to prove an atom. The numbers are positions in a Program's atoms.
pub data Body { needed: List<Int>, denied: List<Int> }

pub Body is Ordered

// An atom holds if its own fact happens, or if any of its bodies holds.
pub data GroundAtom {
  name: Text,
  predicate: Int,
  chance: Fraction = Fraction.of(0, 1),  // This is 0 if no fact states it.
  choice: Int? = none,  // If its fact is an uncertain alternative, the choice's number.
  bodies: List<Body> = [],
}

// Both are alternatives of one choice.
pub spec fn are_rivals(atoms: [GroundAtom], a: Int, b: Int) -> Bool {
  0 <= a < atoms.size
    and 0 <= b < atoms.size
    and atoms[a].choice is not none
    and atoms[a].choice == atoms[b].choice
}

pub fn GroundAtom.is_uncertain_fact(self) -> Bool {
  claim result == (not @chance.equals(0, 1) and not @chance.equals(1, 1))

  not @chance.is_zero() and not @chance.is_one()
}

// The atoms that the bodies mention, which may repeat.
pub fn GroundAtom.conditions(self) -> List<Int> {
  @bodies.flat_map(body => body.needed + body.denied)
}

pub data GroundQuery { name: Text, atoms: List<Int> }

pub data GroundObservation { observation: Observation, atom: Int }

// A model without variables. The atoms and their bodies are sorted and have no repeats, so nothing
// that's worked out from them depends on how often or in what order the rules were written.
pub data Program {
  atoms: List<GroundAtom>,
  queries: List<GroundQuery>,
  observations: List<GroundObservation>,
}

// What filling in has found. If the steps ran out while finding the queries' instances, that isn't
// a whole program, but it's enough to judge the observations by.
pub data Grounded {
  atoms: List<GroundAtom>,
  queries: List<GroundQuery>?,
  observations: List<GroundObservation>,
}

pub fn Grounded.program(take self) -> Program? {
  Grounded { atoms, queries, observations } = take self
  Program { atoms, queries: try queries, observations }
}

pub spec fn Grounded.without_queries(self) -> Program {
  Program { atoms: @atoms, queries: [], observations: @observations }
}

// These are all the choice's alternatives, in order.
pub spec fn lists_choice(alternatives: [Int], choice: Int, atoms: [GroundAtom]) -> Bool {
  (every j in 0..alternatives.size {
    every i in 0..j { alternatives[i] < alternatives[j] }
  })
    and every atom: Int {
      alternatives.has(atom) == (0 <= atom < atoms.size and atoms[atom].choice == choice)
    }
}

pub fn alternatives_by_choice(atoms: [GroundAtom]) -> Map<Int, List<Int>> {
  claim every choice, alternatives in result { lists_choice(alternatives, choice, atoms) }

  var choices = Map<Int, List<Int>>()
  for at, atom in atoms {
    invariant every choice, alternatives in choices {
      lists_choice(alternatives, choice, atoms[..at])
    }

    invariant every done in 0..at {
      if atoms[done].choice is some(choice) { choices.has(choice) }
    }

    if atom.choice is some(choice) { choices.get_or_insert(choice, []).push(at) }
  }

  choices
}

// A graph in which each atom leads to its conditions.
pub fn dependencies(atoms: [GroundAtom]) -> graph.Graph {
  graph.Graph.of(atoms, (edges, atom) => edges.add_all(atom.conditions()))
}

// An atom only needs those in its own layer or a lower one, and only denies those in a lower one.
pub fn is_layered(atoms: [GroundAtom], layers: [u32]) -> Bool {
  layers.size == atoms.size and every at, atom in atoms {
    atom.bodies.all(body => {
      (body.needed.all(needed => layers.get(needed) is some(layer) and layer <= layers[at]))
        and body.denied.all(denied => layers.get(denied) is some(layer) and layer < layers[at])
    })
  }
}

pub fn ground(checked: Checked, edit budget: Budget) -> Grounded {
  written = checked.model
  var grounder = Grounder {}
  index = grounder.fill_in(written, edit budget)
  observations = written.observations.map(observation => GroundObservation {
    observation,
    atom: grounder.number_atom(observation.atom, edit budget),
  })

  queries: List<GroundQuery>? = written.queries.map(query => GroundQuery {
    name: query.atom.text(),
    atoms: grounder.instances_of(query.atom, index, edit budget),
  }) catch OutOfSteps(_) {
    none
  }

  in_order(take grounder.atoms, queries, observations)
}

// Fails as `ground` would for a loop through "not". It takes no steps if the rules can't make one.
pub fn look_for_denial_loop(checked: Checked, steps: Steps) {
  if not has_predicate_that_denies_itself(checked.model.rules) { return }
  var grounder = Grounder {}, budget = Budget(steps)
  _ = grounder.fill_in(checked.model, edit budget)
}

fn has_predicate_that_denies_itself(written: [Rule]) -> Bool {
  var symbols = Symbols()
  rules = distinct_rules(written, edit symbols)
  edges = rules.flat_map(rule => {
    (rule.needed + rule.denied).map(condition => (rule.head.predicate, condition.predicate))
  })

  uses = graph.Graph.from_edges(symbols.count(), edges) else panic("each predicate is a symbol")
  loops = uses.strongly_connected_components().labels
  rules.any(rule => rule.denied.any(each => loops[each.predicate] == loops[rule.head.predicate]))
}

type NumberedRule {
  position: Int = 0,  // Among the model's rules.
  head: Pattern,
  needed: List<Pattern>,
  denied: List<Pattern>,
  distinct: List<(Argument, Argument)>,
  unbound: Bindings,
}

fn NumberedRule.of(rule: Rule, edit symbols: Symbols) -> NumberedRule {
  var variables = Symbols()
  NumberedRule {
    head: symbols.pattern(rule.head, edit variables),
    needed: rule.needed.map(atom => symbols.pattern(atom, edit variables)),
    denied: rule.denied.map(atom => symbols.pattern(atom, edit variables)),
    distinct: rule.distinct.map(
      ((left, right)) => (
        symbols.argument(left, edit variables),
        symbols.argument(right, edit variables),
      )
    ),
    unbound: variables.unbound(),
  }
}

// Drops repeats, even with other names for their variables, so that they don't use up steps.
fn distinct_rules(rules: [Rule], edit symbols: Symbols) -> List<NumberedRule> {
  var first_positions = Map<NumberedRule, Int>()
  for position, rule in rules {
    _ = first_positions.get_or_insert(NumberedRule.of(rule, edit symbols), position)
  }

  first_positions.map((rule, position) => NumberedRule { ..rule, position })
}

// A use of "not", by the rule at a position.
type Denial { head: Int, denied: Int, rule: Int }

type Grounder {
  symbols: Symbols = Symbols(),
  numbers: Map<Instance, Int> = Map(),
  instances: List<Instance> = [],
  atoms: List<GroundAtom> = [],
  denials: List<Denial> = [],
  possible: Worklist = Worklist(),  // The atoms that could hold if every "not" did.
}

// The steps that an atom and a body are charged for their memory, apart from their contents.
const atom_steps = 24
const body_steps = 6

// Adds the facts and all that the rules make of them, and returns an index of what's possible.
fn Grounder.fill_in(edit self, written: Model, edit budget: Budget) -> Index {
  for fact in written.facts { _ = @add_fact(fact.atom, fact.chance, edit budget) }
  for number, choice in written.choices { @add_choice(choice, number, edit budget) }

  rules = distinct_rules(written.rules, edit @symbols)
  index = @apply_all(rules, edit budget)
  @check_denials(written.rules)
  index
}

fn Grounder.number(edit self, take instance: Instance, edit budget: Budget) -> Int {
  budget.spend(1 + instance.constants.size)
  if @numbers.get(instance) is some(atom) { return atom }

  name = @symbols.text(instance)
  budget.spend(atom_steps + 4 * instance.constants.size + name.size / 16)
  @atoms.push(GroundAtom { name, predicate: instance.predicate })
  @numbers[instance] = @instances.size
  @instances.push(instance)
  @instances.size - 1
}

// The atom mustn't have a variable.
fn Grounder.number_atom(edit self, atom: Atom, edit budget: Budget) -> Int {
  var variables = Symbols()
  @number(@symbols.pattern(atom, edit variables).instance([]), edit budget)
}

fn Grounder.add_fact(edit self, written: Atom, chance: Fraction, edit budget: Budget) -> Int {
  atom = @number_atom(written, edit budget)
  @atoms[atom].chance = chance
  if not chance.is_zero() { @possible.add(atom) }
  atom
}

// Puts the chances over one denominator. A repeat of a choice just gives it another number.
fn Grounder.add_choice(edit self, choice: Choice, number: Int, edit budget: Budget) {
  var denominator = Nat.from_u64(1)
  for fact in choice.alternatives {
    budget.spend(4 * product_steps(denominator, fact.chance.denominator))
    denominator = fraction.common_multiple(denominator, fact.chance.denominator)
  }

  for fact in choice.alternatives {
    budget.spend(8 * product_steps(denominator, fact.chance.denominator))
    atom = @add_fact(fact.atom, fact.chance.over(denominator), edit budget)
    if @atoms[atom].is_uncertain_fact() { @atoms[atom].choice = number }
  }
}

// Applies the rules until nothing new is possible, and returns an index of all that is. Each atom
// is joined with those before it, so each use of a rule is found when its last condition is.
fn Grounder.apply_all(edit self, rules: [NumberedRule], edit budget: Budget) -> Index {
  var index = Index(), waiting = Catalog()
  for number, rule in rules {
    if rule.needed.is_empty() { @apply(rule, rule.unbound, edit budget) }
    for position, pattern in rule.needed { waiting.add(pattern, rule.unbound, (number, position)) }
  }

  while @possible.next() is some(atom) {
    instance = copy @instances[atom]
    index.add(copy instance)
    for (number, position) in waiting.find(instance, edit budget) {
      rule = rules[number]
      budget.spend(1 + rule.unbound.size)
      start = rule.needed[position].unify(instance, copy rule.unbound) else continue
      for bindings in index.join(rule.needed, start, edit budget) {
        @apply(rule, bindings, edit budget)
      }
    }
  }

  index
}

fn Grounder.apply(edit self, rule: NumberedRule, bindings: Bindings, edit budget: Budget) {
  budget.spend(body_steps + rule.distinct.size)
  if rule.distinct.any(((left, right)) => left.value(bindings) == right.value(bindings)) { return }

  head = @number(rule.head.instance(bindings), edit budget)
  needed = rule.needed.map(pattern => @number(pattern.instance(bindings), edit budget))
  denied = rule.denied.map(pattern => @number(pattern.instance(bindings), edit budget))
  for atom in denied {
    @denials.push(Denial { head, denied: atom, rule: rule.position })
  }

  @atoms[head].bodies.push(Body { needed, denied })
  @possible.add(head)
}

// A loop through "not" can have no meaning, or several.
fn Grounder.check_denials(self, rules: [Rule]) {
  loops = dependencies(@atoms).strongly_connected_components().labels
  denial = @denials.first_where(each => loops[each.head] == loops[each.denied]) else return
  (head, denied) = (@atoms[denial.head].name, @atoms[denial.denied].name)
  fail Mistake {
    place: rules[denial.rule].place,
    message: "{head} depends on itself through \"not {denied}\"",
  }
}

// An atom with no variables is its own instance, even if it isn't possible.
fn Grounder.instances_of(edit self, atom: Atom, index: Index, edit budget: Budget) -> List<Int> {
  if not atom.has_variable() { return [@number_atom(atom, edit budget)] }

  var variables = Symbols()
  pattern = @symbols.pattern(atom, edit variables)
  found = index.join([pattern], variables.unbound(), edit budget)
  found.map(bindings => @number(pattern.instance(bindings), edit budget))
}

fn in_order(
  take atoms: List<GroundAtom>,
  take queries: List<GroundQuery>?,
  take observations: List<GroundObservation>,
) -> Grounded {
  var by_name = List.filled_by(atoms.size, atom => atom), positions = List.filled(atoms.size, 0)
  by_name.sort_by(atom => atoms[atom].name[..])
  for position, atom in by_name { positions[atom] = position }

  atoms.sort_by(atom => atom.name[..])
  for edit atom in atoms {
    for edit body in atom.bodies {
      renumber(edit body.needed, positions)
      renumber(edit body.denied, positions)
    }

    atom.bodies.sort()
    atom.bodies.dedup()
  }

  if edit queries is some(found) {
    for edit query in found { renumber(edit query.atoms, positions) }
  }

  for edit observation in observations { observation.atom = positions[observation.atom] }

  Grounded { atoms, queries, observations }
}

fn renumber(edit atoms: List<Int>, positions: [Int]) {
  for edit atom in atoms { atom = positions[atom] }
  atoms.sort()
  atoms.dedup()
}
