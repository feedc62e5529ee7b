// A reduced, ordered binary decision diagram. Each id stands for a condition on the uncertain
// facts, and equal conditions have the same id. No path asks about a fact twice, which is what
// makes a fact one event however many proofs use it.
import ./budget { Budget }
import ./lemmas
import ./meaning { Tree, agree_given, happens_in, holds, is_if_then_else, is_ordered, never_asks }

pub type Id = u32

// An uncertain fact's place in the order in which the diagram asks about them.
pub type Level = u32

pub const no: Id = 0
pub const yes: Id = 1

// The level of `no` and `yes`, which is below every fact's.
pub const bottom: Level = 0xffff_ffff

// The most uncertain facts that one answer may depend on. It keeps recursions within the stack.
pub const max_facts = 10_000

pub data TooManyFacts {}

// The condition is `high` if the fact at `level` happens, and `low` if it doesn't.
pub data Node { level: Level, low: Id, high: Id }

pub type Diagram {
  pub readonly nodes: List<Node>,
  ids: Map<Node, Id> = Map(),
  combined: Map<(Id, Id, Id), Id> = Map(),  // What `if_then_else` has returned.
  remainders: Map<(Id, Level, Bool), Id> = Map(),
  pub readonly trees: ProofOnly<List<Tree>> = proof_only([:leaf(false), :leaf(true)]),  // By id.
}
  claim @nodes.size >= 2 and @trees.size == @nodes.size
  claim @trees[no] == :leaf(false) and @nodes[no].level == bottom
  claim @trees[yes] == :leaf(true) and @nodes[yes].level == bottom
  // A node leads to two different older ones, which ask about later facts.
  claim every id in 2..@nodes.size {
    @nodes[id].low < id
      and @nodes[id].high < id
      and @nodes[id].low != @nodes[id].high
      and @nodes[id].level < @nodes[@nodes[id].low].level
      and @nodes[id].level < @nodes[@nodes[id].high].level
      and @trees[id] == :ask(@nodes[id].level, @trees[@nodes[id].low], @trees[@nodes[id].high])
  }
  claim every id in 0..@nodes.size { is_ordered(@trees[id], @nodes[id].level) }
  // What's saved is never stale.
  claim every node, id in @ids { 2 <= id < @nodes.size and @nodes[id] == node }
  claim every key, id in @combined {
    id < @nodes.size
      and key.0 < @nodes.size
      and key.1 < @nodes.size
      and key.2 < @nodes.size
      and is_if_then_else(@trees[id], @trees[key.0], @trees[key.1], @trees[key.2])
      and @nodes[id].level
        >= min(@nodes[key.0].level, min(@nodes[key.1].level, @nodes[key.2].level))
  }
  claim every key, id in @remainders {
    id < @nodes.size
      and key.0 < @nodes.size
      and @nodes[id].level >= @nodes[key.0].level
      and agree_given(@trees[id], @trees[key.0], key.1, key.2)
      and never_asks(@trees[id], key.1)
  }
  // An id keeps its meaning.
  claim every method {
    (old @nodes).is_prefix_of(@nodes) and (old @trees).is_prefix_of(@trees)
  }

pub fn Diagram.new() -> Diagram {
  Diagram {
    nodes: [Node { level: bottom, low: no, high: no }, Node { level: bottom, low: yes, high: yes }],
  }
}

// Every id of the earlier diagram means the same in this one.
pub spec fn Diagram.extends(self, earlier: Diagram) -> Bool {
  earlier.nodes.is_prefix_of(@nodes) and earlier.trees.is_prefix_of(@trees)
}

pub spec fn Diagram.has_all(self, ids: Map<Int, Id>) -> Bool {
  every _, id in ids { id < @nodes.size }
}

pub spec fn Diagram.is_true(self, id: Id, world: [Bool]) -> Bool {
  id < @trees.size and holds(@trees[id], world)
}

pub fn Diagram.level(self, id: Id) -> Level { @nodes[id].level }

// Returns what's left of a condition if the fact at `level` doesn't happen, and if it does. The
// condition mustn't ask about any fact above that one.
pub fn Diagram.branches(self, id: Id, level: Level) -> (Id, Id) {
  node = @nodes[id]
  if node.level == level { (node.low, node.high) } else { (id, id) }
}

fn Diagram.node(edit self, node: Node) -> Id {
  proved require node.low < @nodes.size and node.high < @nodes.size
  proved require node.level < @level(node.low) and node.level < @level(node.high)
  claim result < @nodes.size and @level(result) >= node.level
  claim every world: [Bool] {
    holds(@trees[result], world)
      == holds(@trees[if happens_in(world, node.level) { node.high } else { node.low }], world)
  }

  claim every level: Level {
    if never_asks(:ask(node.level, @trees[node.low], @trees[node.high]), level) {
      never_asks(@trees[result], level)
    }
  }

  if node.low == node.high { return node.low }
  if @ids.get(node) is some(id) { return id }

  id = u32(@nodes.size)
  @nodes.push(node)
  @trees = proof_only(@trees + [:ask(node.level, @trees[node.low], @trees[node.high])])
  @ids[node] = id
  id
}

// Returns the condition that the fact at `level` happens.
pub fn Diagram.fact(edit self, level: Level) -> Id {
  require level < bottom
  claim result < @nodes.size
  claim every world: [Bool] { holds(@trees[result], world) == happens_in(world, level) }

  @node(Node { level, low: no, high: yes })
}

// Returns the condition that is `then` where `test` holds, and `otherwise` where it doesn't.
pub fn Diagram.if_then_else(
  edit self,
  test: Id,
  then: Id,
  otherwise: Id,
  edit budget: Budget,
  depth: Size = 0,
) -> Id {
  require test < @nodes.size and then < @nodes.size and otherwise < @nodes.size
  claim if succeeds {
    result < @nodes.size
      and is_if_then_else(@trees[result], @trees[test], @trees[then], @trees[otherwise])
      and @level(result) >= min(@level(test), min(@level(then), @level(otherwise)))
  }

  if test == yes or then == otherwise { return then }
  if test == no { return otherwise }
  if then == yes and otherwise == no { return test }
  if @combined.get((test, then, otherwise)) is some(id) { return id }

  if depth >= max_facts { fail TooManyFacts {} }
  budget.spend(1)
  level = min(@level(test), min(@level(then), @level(otherwise)))
  (test_low, test_high) = @branches(test, level)
  (then_low, then_high) = @branches(then, level)
  (otherwise_low, otherwise_high) = @branches(otherwise, level)
  low = @if_then_else(test_low, then_low, otherwise_low, edit budget, depth + 1)
  high = @if_then_else(test_high, then_high, otherwise_high, edit budget, depth + 1)
  id = @node(Node { level, low, high })
  @combined[(test, then, otherwise)] = id
  id
}

// This and `either` put their operands in order, so that both orders share one saved result.
pub fn Diagram.both(edit self, a: Id, b: Id, edit budget: Budget) -> Id {
  require a < @nodes.size and b < @nodes.size
  claim if succeeds {
    result < @nodes.size and every world: [Bool] {
      holds(@trees[result], world) == (holds(@trees[a], world) and holds(@trees[b], world))
    }
  }

  claim if succeeds { @level(result) >= min(@level(a), @level(b)) }

  if a == b { a } else { @if_then_else(min(a, b), max(a, b), no, edit budget) }
}

pub fn Diagram.either(edit self, a: Id, b: Id, edit budget: Budget) -> Id {
  require a < @nodes.size and b < @nodes.size
  claim if succeeds {
    result < @nodes.size and every world: [Bool] {
      holds(@trees[result], world) == (holds(@trees[a], world) or holds(@trees[b], world))
    }
  }

  if a == b { a } else { @if_then_else(min(a, b), yes, max(a, b), edit budget) }
}

pub fn Diagram.opposite(edit self, id: Id, edit budget: Budget) -> Id {
  claim if succeeds {
    result < @nodes.size
      and every world: [Bool] { holds(@trees[result], world) != holds(@trees[id], world) }
  }

  @if_then_else(id, no, yes, edit budget)
}

// This and `any_of` start with the lowest conditions, because putting a condition on top of another
// is quick, and putting it underneath rebuilds the other.
pub fn Diagram.all_of(edit self, ids: [Id], edit budget: Budget) -> Id {
  proved require ids.all(id => id < @nodes.size)
  claim if succeeds {
    result < @nodes.size and every world: [Bool] {
      holds(@trees[result], world) == every id in ids { holds(@trees[id], world) }
    }
  }

  @all_in_turn(@lowest_first(ids), edit budget)
}

// Does the same, but takes the conditions in the order that's given.
pub fn Diagram.all_in_turn(edit self, ids: [Id], edit budget: Budget) -> Id {
  proved require ids.all(id => id < @nodes.size)
  claim if succeeds {
    result < @nodes.size and every world: [Bool] {
      holds(@trees[result], world) == every id in ids { holds(@trees[id], world) }
    }
  }

  claim if succeeds {
    every level: Level {
      if level < bottom and every id in ids { @level(id) > level } { @level(result) > level }
    }
  }

  var all = yes
  for at, id in ids {
    invariant all < @nodes.size and @extends(old self)
    invariant every world: [Bool] {
      holds(@trees[all], world) == every done in ids[..at] { holds((old @trees)[done], world) }
    }

    all = @both(id, all, edit budget)
  }

  all
}

pub fn Diagram.any_of(edit self, ids: [Id], edit budget: Budget) -> Id {
  require ids.all(id => id < @nodes.size)
  claim if succeeds {
    result < @nodes.size and every world: [Bool] {
      holds(@trees[result], world) == any id in ids { holds(@trees[id], world) }
    }
  }

  var so_far = no
  sorted = @lowest_first(ids)
  for at, id in sorted {
    invariant so_far < @nodes.size and (old @trees).is_prefix_of(@trees)
    invariant every world: [Bool] {
      holds(@trees[so_far], world) == any done in sorted[..at] { holds((old @trees)[done], world) }
    }

    so_far = @either(id, so_far, edit budget)
  }

  so_far
}

fn Diagram.lowest_first(self, ids: [Id]) -> List<Id> {
  claim every id in ids { result.has(id) }
  claim every id in result { ids.has(id) }

  ids.sorted_by(id => -Int(@level(id)))
}

// Returns what's left of a condition once it's known whether the fact at `level` happens.
pub fn Diagram.given(edit self, id: Id, level: Level, happens: Bool, edit budget: Budget) -> Id {
  require level < bottom and id < @nodes.size
  claim if succeeds {
    result < @nodes.size
      and @level(result) >= @level(id)
      and agree_given(@trees[result], @trees[id], level, happens)
      and never_asks(@trees[result], level)
  }

  node = @nodes[id]
  proof skips_earlier_levels(self, id, level)
  if node.level > level { return id }
  if node.level == level {
    return if happens { node.high } else { node.low }
  }

  if @remainders.get((id, level, happens)) is some(remainder) { return remainder }

  budget.spend(1)
  low = @given(node.low, level, happens, edit budget)
  high = @given(node.high, level, happens, edit budget)
  remainder = @node(Node { level: node.level, low, high })
  @remainders[(id, level, happens)] = remainder
  remainder
}

proof fn skips_earlier_levels(diagram: Diagram, id: Id, level: Level) {
  require id < diagram.nodes.size and level < bottom
  claim if diagram.nodes[id].level > level { never_asks(diagram.trees[id], level) }
  claim if diagram.nodes[id].level == level {
    never_asks(diagram.trees[diagram.nodes[id].low], level)
      and never_asks(diagram.trees[diagram.nodes[id].high], level)
  }

  spec node = diagram.nodes[id]
  if node.level > level {
    lemmas.never_asks_above(diagram.trees[id], node.level, level)
  }
}

// Lists the nodes that ask about a fact and can be reached from the roots, each before those that
// it leads to.
pub fn Diagram.reachable(self, roots: [Id], edit budget: Budget) -> List<Id> {
  claim if succeeds {
    @is_closed(result) and every root in roots { root <= yes or result.has(root) }
  }

  claim if succeeds {
    every j in 0..result.size {
      every i in 0..j { result[i] > result[j] }
    }
  }

  var seen = Set<Id>(), pending = copy roots
  loop {
    invariant every root in roots { root <= yes or seen.has(root) or pending.has(root) }
    invariant every id in seen {
      yes < id < @nodes.size
        and (@nodes[id].low <= yes or seen.has(@nodes[id].low) or pending.has(@nodes[id].low))
        and (@nodes[id].high <= yes or seen.has(@nodes[id].high) or pending.has(@nodes[id].high))
    }

    id = pending.pop() else break
    if id == no or id == yes or seen.has(id) { continue }
    budget.spend(1)
    seen.add(id)
    pending.extend([@nodes[id].low, @nodes[id].high])
  }

  newest_first(seen)
}

// The ids are of nodes that ask about a fact, and include each such node that they lead to.
pub spec fn Diagram.is_closed(self, ids: [Id]) -> Bool {
  every id in ids {
    yes < id < @nodes.size
      and (@nodes[id].low <= yes or ids.has(@nodes[id].low))
      and (@nodes[id].high <= yes or ids.has(@nodes[id].high))
  }
}

fn newest_first(ids: Set<Id>) -> List<Id> {
  claim every id: Id { result.has(id) == ids.has(id) }
  claim every j in 0..result.size {
    every i in 0..j { result[i] > result[j] }
  }

  ids.keys().sorted().reversed()
}
