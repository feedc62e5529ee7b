// Why one pass over the diagram finds every fact's slope.
part of slopes

// What's left of a condition once it's known whether the fact at `level` happens.
spec fn fixed(tree: Tree, level: Int, happens: Bool) -> Tree {
  claim never_asks(result, level) and agree_given(result, tree, level, happens)
  claim if never_asks(tree, level) { result == tree }

  match tree {
    :leaf(_) => tree
    :ask(asked, low, high) => if asked != level {
      :ask(asked, fixed(low, level, happens), fixed(high, level, happens))
    } else if happens {
      fixed(high, level, happens)
    } else {
      fixed(low, level, happens)
    }
  }
}

proof fn fixing_asks_nothing_new(tree: Tree, level: Int, happens: Bool, other: Int) {
  require never_asks(tree, other)
  claim never_asks(fixed(tree, level, happens), other)

  if tree is :ask(_, low, high) {
    fixing_asks_nothing_new(low, level, happens, other)
    fixing_asks_nothing_new(high, level, happens, other)
  }
}

spec fn true_slope(tree: Tree, level: Int, odds: [Odds]) -> Int {
  opaque

  claim if tree is :leaf(_) { result == 0 }

  cases(fixed(tree, level, true), odds, []) - cases(fixed(tree, level, false), odds, [])
}

spec fn slope_of(id: Id, level: Level, diagram: Diagram, odds: [Odds]) -> Int {
  true_slope(diagram.trees.get(id) else :leaf(false), level, odds)
}

spec fn slope_at(slopes: Map<Level, Integer>, level: Level) -> Int {
  if slopes.get(level) is some(slope) { slope.value() } else { 0 }
}

// What the nodes that have yet to be visited will add to a fact's slope.
spec fn pending(arriving: Map<Id, Nat>, level: Level, diagram: Diagram, odds: [Odds]) -> Int {
  opaque
  arriving.entry_list()
    .sum(entry => entry.value.value() * slope_of(entry.key, level, diagram, odds))
}

// What's been added to a fact's slope, and what's pending. Visiting a node doesn't change it.
spec fn balance(
  slopes: Map<Level, Integer>,
  arriving: Map<Id, Nat>,
  level: Level,
  whole: Int,
  diagram: Diagram,
  odds: [Odds],
) -> Int {
  slope_at(slopes, level) * cases(:leaf(true), odds, [])
    + whole * pending(arriving, level, diagram, odds)
}

proof fn passing_on(
  asked: Level,
  low: Tree,
  high: Tree,
  level: Level,
  here: Int,
  to_low: Int,
  to_high: Int,
  odds: [Odds],
) {
  require asked < odds.size and is_ordered(low, asked + 1) and is_ordered(high, asked + 1)
  require to_low * odds[asked].total.value() == here * odds[asked].misses.value()
  require to_high * odds[asked].total.value() == here * odds[asked].happens.value()
  claim here * true_slope(:ask(asked, low, high), level, odds)
    == to_low * true_slope(low, level, odds)
      + to_high * true_slope(high, level, odds)
      + if level == asked { here * (cases(high, odds, []) - cases(low, odds, [])) } else { 0 }

  lemmas.never_asks_above(low, asked + 1, asked)
  lemmas.never_asks_above(high, asked + 1, asked)
  spec slope = true_slope(:ask(asked, low, high), level, odds)
  if level != asked {
    // With this fact fixed either way, neither branch asks about the node's own.
    fixing_asks_nothing_new(low, level, true, asked)
    fixing_asks_nothing_new(low, level, false, asked)
    fixing_asks_nothing_new(high, level, true, asked)
    fixing_asks_nothing_new(high, level, false, asked)
    lemmas.cases_of_a_question(asked, fixed(low, level, true), fixed(high, level, true), odds, [])
    lemmas.cases_of_a_question(asked, fixed(low, level, false), fixed(high, level, false), odds, [])
    spec total = odds[asked].total.value()
    prove total * slope
      == odds[asked].misses.value() * true_slope(low, level, odds)
        + odds[asked].happens.value() * true_slope(high, level, odds)
  }
}

// What arrived at a node, what went on to its branches, and what those weigh.
spec data Amounts { here: Int, to_low: Int, to_high: Int, low: Int, high: Int }

proof fn visiting_keeps_balance(
  id: Id,
  amounts: Amounts,
  arrived: Map<Id, Nat>,
  arriving: Map<Id, Nat>,
  before: Map<Level, Integer>,
  after: Map<Level, Integer>,
  whole: Int,
  diagram: Diagram,
  odds: [Odds],
) {
  require yes < id < diagram.nodes.size and diagram.nodes[id].level < odds.size

  spec node = diagram.nodes[id]

  require is_chance(amounts.low, whole, diagram.trees[node.low], odds)
    and is_chance(amounts.high, whole, diagram.trees[node.high], odds)
  require amounts.to_low * odds[node.level].total.value()
    == amounts.here * odds[node.level].misses.value()
  require amounts.to_high * odds[node.level].total.value()
    == amounts.here * odds[node.level].happens.value()
  require every level: Level {
    pending(arriving, level, diagram, odds)
      == pending(arrived, level, diagram, odds)
        - amounts.here * slope_of(id, level, diagram, odds)
        + amounts.to_low * slope_of(node.low, level, diagram, odds)
        + amounts.to_high * slope_of(node.high, level, diagram, odds)
  }

  require every level: Level {
    slope_at(after, level)
      == slope_at(before, level)
        + if level == node.level { amounts.here * (amounts.high - amounts.low) } else { 0 }
  }

  claim every level: Level {
    balance(after, arriving, level, whole, diagram, odds)
      == balance(before, arrived, level, whole, diagram, odds)
  }

  spec low = diagram.trees[node.low]
  spec high = diagram.trees[node.high]
  prove every level: Level {
    balance(after, arriving, level, whole, diagram, odds)
      == balance(before, arrived, level, whole, diagram, odds)
  } by {
    spec was = pending(arrived, level, diagram, odds)
    spec now = pending(arriving, level, diagram, odds)
    spec gain = if level == node.level { cases(high, odds, []) - cases(low, odds, []) } else { 0 }
    passing_on(node.level, low, high, level, amounts.here, amounts.to_low, amounts.to_high, odds)
    prove slope_of(id, level, diagram, odds) == true_slope(:ask(node.level, low, high), level, odds)
    prove was == now + amounts.here * gain
  }
}
