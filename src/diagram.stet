// A reduced, ordered binary decision diagram. Each id stands for a condition on the uncertain
// facts, and equal conditions have the same id. No path asks about a fact twice, which is what
// makes a fact one event however many proofs use it.
import ./budget { Budget }

pub type Id = u32

// An uncertain fact's place in the order in which the diagram asks about them.
pub type Level = u32

pub const no: Id = 0
pub const yes: Id = 1

// The level of `no` and `yes`, which is below every fact's.
pub const bottom: Level = 0xffff_ffff

// The most uncertain facts that one answer may depend on. It keeps recursions within the stack.
pub const max_facts = 10_000

pub data TooManyFacts {}

// The condition is `high` if the fact at `level` happens, and `low` if it doesn't.
pub data Node { level: Level, low: Id, high: Id }

pub type Diagram {
  pub readonly nodes: List<Node>,
  ids: Map<Node, Id> = Map(),
  choices: Map<(Id, Id, Id), Id> = Map(),
  remainders: Map<(Id, Level, Bool), Id> = Map(),
}

pub fn Diagram.new() -> Diagram {
  Diagram {
    nodes: [Node { level: bottom, low: no, high: no }, Node { level: bottom, low: yes, high: yes }],
  }
}

pub fn Diagram.level(self, id: Id) -> Level { @nodes[id].level }

// Returns what's left of a condition if the fact at `level` doesn't happen, and if it does. The
// condition mustn't ask about any fact above that one.
pub fn Diagram.branches(self, id: Id, level: Level) -> (Id, Id) {
  node = @nodes[id]
  if node.level == level { (node.low, node.high) } else { (id, id) }
}

fn Diagram.node(edit self, node: Node) -> Id {
  if node.low == node.high { return node.low }
  if @ids.get(node) is some(id) { return id }

  id = u32(@nodes.size)
  @nodes.push(node)
  @ids[node] = id
  id
}

// Returns the condition that the fact at `level` happens.
pub fn Diagram.fact(edit self, level: Level) -> Id {
  require level < bottom

  @node(Node { level, low: no, high: yes })
}

// Returns the condition that is `then` where `test` holds, and `otherwise` where it doesn't.
pub fn Diagram.choose(
  edit self,
  test: Id,
  then: Id,
  otherwise: Id,
  edit budget: Budget,
  depth: Size = 0,
) -> Id {
  if test == yes or then == otherwise { return then }
  if test == no { return otherwise }
  if then == yes and otherwise == no { return test }
  if @choices.get((test, then, otherwise)) is some(id) { return id }

  if depth >= max_facts { fail TooManyFacts {} }
  budget.spend(1)
  level = min(@level(test), min(@level(then), @level(otherwise)))
  (test_low, test_high) = @branches(test, level)
  (then_low, then_high) = @branches(then, level)
  (otherwise_low, otherwise_high) = @branches(otherwise, level)
  low = @choose(test_low, then_low, otherwise_low, edit budget, depth + 1)
  high = @choose(test_high, then_high, otherwise_high, edit budget, depth + 1)
  id = @node(Node { level, low, high })
  @choices[(test, then, otherwise)] = id
  id
}

// This and `either` put their operands in order, so that both orders share one saved choice.
pub fn Diagram.both(edit self, a: Id, b: Id, edit budget: Budget) -> Id {
  if a == b { a } else { @choose(min(a, b), max(a, b), no, edit budget) }
}

pub fn Diagram.either(edit self, a: Id, b: Id, edit budget: Budget) -> Id {
  if a == b { a } else { @choose(min(a, b), yes, max(a, b), edit budget) }
}

pub fn Diagram.opposite(edit self, id: Id, edit budget: Budget) -> Id {
  @choose(id, no, yes, edit budget)
}

// This and `any_of` start with the lowest conditions, because putting a condition on top of another
// is quick, and putting it underneath rebuilds the other.
pub fn Diagram.all_of(edit self, ids: [Id], edit budget: Budget) -> Id {
  var all = yes
  for id in @lowest_first(ids) { all = @both(id, all, edit budget) }
  all
}

pub fn Diagram.any_of(edit self, ids: [Id], edit budget: Budget) -> Id {
  var so_far = no
  for id in @lowest_first(ids) { so_far = @either(id, so_far, edit budget) }
  so_far
}

fn Diagram.lowest_first(self, ids: [Id]) -> List<Id> { ids.sorted_by(id => -Int(@level(id))) }

// Returns what's left of a condition once it's known whether the fact at `level` happens.
pub fn Diagram.given(edit self, id: Id, level: Level, happens: Bool, edit budget: Budget) -> Id {
  require level < bottom

  node = @nodes[id]
  if node.level > level { return id }
  if node.level == level {
    return if happens { node.high } else { node.low }
  }

  if @remainders.get((id, level, happens)) is some(remainder) { return remainder }

  budget.spend(1)
  low = @given(node.low, level, happens, edit budget)
  high = @given(node.high, level, happens, edit budget)
  remainder = @node(Node { level: node.level, low, high })
  @remainders[(id, level, happens)] = remainder
  remainder
}

// Lists the nodes that ask about a fact and can be reached from the roots, each before those that
// it leads to.
pub fn Diagram.reachable(self, roots: [Id], edit budget: Budget) -> List<Id> {
  var seen = Set<Id>(), pending = copy roots
  while pending.pop() is some(id) {
    if id == no or id == yes or seen.has(id) { continue }
    budget.spend(1)
    seen.add(id)
    pending.extend([@nodes[id].low, @nodes[id].high])
  }

  seen.keys().sorted().reversed()
}
