// Why one pass over the diagram finds every fact's slope.
part of slopes

// What's left of a condition once it's known whether the fact at `level` happens.
spec fn fixed(tree: Tree, level: Int, happens: Bool) -> Tree {
  claim never_asks(result, level) and agree_given(result, tree, level, happens)
  claim if never_asks(tree, level) { result == tree }

  match tree {
    :leaf(_) => tree
    :ask(asked, low, high) => if asked != level {
      :ask(asked, fixed(low, level, happens), fixed(high, level, happens))
    } else if happens {
      fixed(high, level, happens)
    } else {
      fixed(low, level, happens)
    }
  }
}

proof fn fixing_asks_nothing_new(tree: Tree, level: Int, happens: Bool, other: Int) {
  require never_asks(tree, other)
  claim never_asks(fixed(tree, level, happens), other)

  if tree is :ask(_, low, high) {
    fixing_asks_nothing_new(low, level, happens, other)
    fixing_asks_nothing_new(high, level, happens, other)
  }
}

spec fn true_slope(tree: Tree, level: Int, odds: [Odds]) -> Int {
  opaque

  claim if tree is :leaf(_) { result == 0 }

  cases(fixed(tree, level, true), odds, []) - cases(fixed(tree, level, false), odds, [])
}

spec fn slope_of(id: Id, level: Level, diagram: Diagram, odds: [Odds]) -> Int {
  true_slope(diagram.trees.get(id) else :leaf(false), level, odds)
}

spec fn slope_at(slopes: Map<Level, Integer>, level: Level) -> Int {
  if slopes.get(level) is some(slope) { slope.value() } else { 0 }
}

// What the nodes that have yet to be visited will add to a fact's slope.
spec fn pending(arriving: Map<Id, Nat>, level: Level, diagram: Diagram, odds: [Odds]) -> Int {
  opaque
  arriving.entry_list()
    .sum(entry => entry.value.value() * slope_of(entry.key, level, diagram, odds))
}

// What's been added to a fact's slope, and what's pending. Visiting a node doesn't change it.
spec fn balance(
  slopes: Map<Level, Integer>,
  arriving: Map<Id, Nat>,
  level: Level,
  whole: Int,
  diagram: Diagram,
  odds: [Odds],
) -> Int {
  slope_at(slopes, level) * cases(:leaf(true), odds, [])
    + whole * pending(arriving, level, diagram, odds)
}

proof fn passing_on(
  asked: Level,
  low: Tree,
  high: Tree,
  level: Level,
  here: Int,
  to_low: Int,
  to_high: Int,
  odds: [Odds],
) {
  require asked < odds.size and is_ordered(low, asked + 1) and is_ordered(high, asked + 1)
  require to_low * odds[asked].total.value() == here * odds[asked].misses.value()
  require to_high * odds[asked].total.value() == here * odds[asked].happens.value()
  claim here * true_slope(:ask(asked, low, high), level, odds)
    == to_low * true_slope(low, level, odds)
      + to_high * true_slope(high, level, odds)
      + if level == asked { here * (cases(high, odds, []) - cases(low, odds, [])) } else { 0 }

  lemmas.never_asks_above(low, asked + 1, asked)
  lemmas.never_asks_above(high, asked + 1, asked)
  spec slope = true_slope(:ask(asked, low, high), level, odds)
  if level != asked {
    // With this fact fixed either way, neither branch asks about the node's own.
    fixing_asks_nothing_new(low, level, true, asked)
    fixing_asks_nothing_new(low, level, false, asked)

    // The same goes for the branch where the node's fact happens.
    fixing_asks_nothing_new(high, level, true, asked)
    fixing_asks_nothing_new(high, level, false, asked)
    lemmas.cases_of_a_question(asked, fixed(low, level, true), fixed(high, level, true), odds, [])
    lemmas.cases_of_a_question(asked, fixed(low, level, false), fixed(high, level, false), odds, [])
    spec total = odds[asked].total.value()
    prove total * slope
      == odds[asked].misses.value() * true_slope(low, level, odds)
        + odds[asked].happens.value() * true_slope(high, level, odds)
  }
}

// `weight` in `whole` is the condition's chance, given that the level is reached.
spec fn is_chance_at(
  weight: Int,
  whole: Int,
  tree: Tree,
  level: Level,
  events: Events,
  odds: [Odds],
) -> Bool {
  level < odds.size
    and weight * (odds[level].total.value() * cases(:leaf(true), odds, []))
      == (whole * odds[events.first(level)].total.value())
        * cases_with(events.lead_up(level), tree, odds)
}

proof fn first_level_is_reached(weight: Int, tree: Tree, level: Level, whole: Int, facts: Facts) {
  require level < facts.odds.size
    and facts.events.is_first(level)
    and is_chance(weight, whole, tree, facts.odds)
  claim is_chance_at(weight, whole, tree, level, facts.events, facts.odds)
}

proof fn missing_reaches_the_next(
  before: Split,
  tree: Tree,
  level: Level,
  whole: Int,
  facts: Facts,
) {
  require 0 < level < facts.odds.size and not facts.events.is_first(level)
  require before.is_of(tree, level - 1, whole, facts.events, facts.odds)
  claim is_chance_at(before.without_it.value(), whole, tree, level, facts.events, facts.odds)

  spec miss = Part { level: level - 1, happens: false }
  prove is_chance_when(before.without_it.value(), whole, tree, miss, facts.events, facts.odds)
}

proof fn unreached_level_is_ignored(tree: Tree, level: Level, events: Events, world: [Bool]) {
  require events.suit(tree) and not events.reaches(world, level)
  claim holds(fixed(tree, level, true), world) == holds(fixed(tree, level, false), world)

  spec with_it = lemmas.changed(world, level, true)
  spec without_it = lemmas.changed(world, level, false)
  prove every part: Part {
    events.picks(with_it, part) == events.picks(without_it, part)
  } by {
    if events.first(part.level) <= level <= part.level {
      prove events.first(part.level) == events.first(level)
      prove not events.reaches(with_it, part.level) and not events.reaches(without_it, part.level)
    }
  }

  prove holds(tree, with_it) == holds(tree, without_it)
  lemmas.holds_ignores(fixed(tree, level, true), level, world, with_it)
  lemmas.holds_ignores(fixed(tree, level, false), level, world, without_it)
}

proof fn same_differences_have_same_cases(
  a: Tree,
  b: Tree,
  c: Tree,
  d: Tree,
  odds: [Odds],
  start: [Bool],
) {
  require start.size <= odds.size <= Size.max_items()
  require every world: [Bool] {
    Int(holds(a, world)) - Int(holds(b, world)) == Int(holds(c, world)) - Int(holds(d, world))
  }

  decreases odds.size - start.size
  claim cases(a, odds, start) - cases(b, odds, start)
    == cases(c, odds, start) - cases(d, odds, start)

  if start.size < odds.size {
    same_differences_have_same_cases(a, b, c, d, odds, start + [false])
    same_differences_have_same_cases(a, b, c, d, odds, start + [true])
  }
}

// All of a level's slope comes from the cases that reach it.
proof fn slope_is_where_reached(tree: Tree, level: Level, events: Events, odds: [Odds]) {
  require events.suit(tree) and odds.size <= Size.max_items()
  claim true_slope(tree, level, odds)
    == cases_with(events.lead_up(level), fixed(tree, level, true), odds)
      - cases_with(events.lead_up(level), fixed(tree, level, false), odds)

  spec lead = events.lead_up(level)
  spec low = fixed(tree, level, false)
  spec high = fixed(tree, level, true)
  lemmas.assuming_adds_the_cause(lead, low, level)
  lemmas.assuming_adds_the_cause(lead, high, level)
  prove every world: [Bool] {
    events.reaches(world, level) or holds(high, world) == holds(low, world)
  } by {
    if not events.reaches(world, level) { unreached_level_is_ignored(tree, level, events, world) }
  }

  same_differences_have_same_cases(high, low, assuming(lead, high), assuming(lead, low), odds, [])
}

// A weight that's in proportion to a branch's cases is the chance given that branch's part.
proof fn branch_gives_its_weight(
  weight: Int,
  tree: Tree,
  part: Part,
  whole: Int,
  events: Events,
  odds: [Odds],
) {
  require part.level < odds.size <= Size.max_items()
  require is_chance_at(
    weight,
    whole,
    fixed(tree, part.level, part.happens),
    part.level,
    events,
    odds,
  )
  claim is_chance_when(weight, whole, tree, part, events, odds)

  spec lead = events.lead_up(part.level)
  spec branch = fixed(tree, part.level, part.happens)
  lemmas.cases_of_a_first_part([part] + lead, tree, branch, odds)
  in_the_same_share(
    weight,
    cases(:leaf(true), odds, []),
    whole * odds[events.first(part.level)].total.value(),
    odds[part.level].share(part.happens),
    odds[part.level].total.value(),
    cases_with(lead, branch, odds),
    events.cases_when(tree, part, odds),
  )
}

proof fn in_the_same_share(
  weight: Int,
  all: Int,
  unit: Int,
  share: Int,
  total: Int,
  count: Int,
  part: Int,
) {
  require total > 0 and weight * (total * all) == unit * count and total * part == share * count
  claim weight * (share * all) == unit * part
}

proof fn mix_and_gap_give_both(
  with_it: Int,
  without_it: Int,
  mix: Int,
  gap: Int,
  low: Int,
  high: Int,
  mixed: Int,
  unit: Int,
  size: Int,
  odds: Odds,
) {
  require with_it == without_it + gap
    and (mix - without_it) * odds.total.value() == gap * odds.happens.value()
  require odds.total.value() * mixed == odds.misses.value() * low + odds.happens.value() * high
  require mix * size == unit * mixed and gap * size == unit * (high - low)
  claim without_it * size == unit * low and with_it * size == unit * high
}

proof fn slope_gives_both_weights(
  split: Split,
  reached: Int,
  slope: Int,
  steeper: Int,
  tree: Tree,
  level: Level,
  whole: Int,
  events: Events,
  odds: [Odds],
) {
  require level < odds.size <= Size.max_items() and whole > 0 and events.suit(tree)
  require is_chance_at(reached, whole, tree, level, events, odds)
  require slope * whole * cases(:leaf(true), odds, [])
    == whole * (whole * true_slope(tree, level, odds))
  require steeper * odds[level].total.value() == slope * odds[events.first(level)].total.value()
  require split.with_it.value() == split.without_it.value() + steeper
  require (reached - split.without_it.value()) * odds[level].total.value()
    == steeper * odds[level].happens.value()
  claim split.is_of(tree, level, whole, events, odds)

  spec lead = events.lead_up(level)
  spec all = cases(:leaf(true), odds, [])
  spec size = odds[level].total.value() * all
  spec unit = whole * odds[events.first(level)].total.value()
  spec low = cases_with(lead, fixed(tree, level, false), odds)
  spec high = cases_with(lead, fixed(tree, level, true), odds)
  slope_is_where_reached(tree, level, events, odds)
  lemmas.cases_of_a_silent_cause(
    lead,
    level,
    tree,
    fixed(tree, level, false),
    fixed(tree, level, true),
    odds,
  )
  prove slope * all == whole * (high - low)
  mix_and_gap_give_both(
    split.with_it.value(),
    split.without_it.value(),
    reached,
    steeper,
    low,
    high,
    cases_with(lead, tree, odds),
    unit,
    size,
    odds[level],
  )
  branch_gives_its_weight(
    split.with_it.value(),
    tree,
    Part { level, happens: true },
    whole,
    events,
    odds,
  )
  branch_gives_its_weight(
    split.without_it.value(),
    tree,
    Part { level, happens: false },
    whole,
    events,
    odds,
  )
}

// What arrived at a node, what went on to its branches, and what those weigh.
spec data Amounts { here: Int, to_low: Int, to_high: Int, low: Int, high: Int }

proof fn visiting_keeps_balance(
  id: Id,
  amounts: Amounts,
  arrived: Map<Id, Nat>,
  arriving: Map<Id, Nat>,
  before: Map<Level, Integer>,
  after: Map<Level, Integer>,
  whole: Int,
  diagram: Diagram,
  odds: [Odds],
) {
  require yes < id < diagram.nodes.size and diagram.nodes[id].level < odds.size

  spec node = diagram.nodes[id]

  require is_chance(amounts.low, whole, diagram.trees[node.low], odds)
    and is_chance(amounts.high, whole, diagram.trees[node.high], odds)
  require amounts.to_low * odds[node.level].total.value()
    == amounts.here * odds[node.level].misses.value()
  require amounts.to_high * odds[node.level].total.value()
    == amounts.here * odds[node.level].happens.value()
  require every level: Level {
    pending(arriving, level, diagram, odds)
      == pending(arrived, level, diagram, odds)
        - amounts.here * slope_of(id, level, diagram, odds)
        + amounts.to_low * slope_of(node.low, level, diagram, odds)
        + amounts.to_high * slope_of(node.high, level, diagram, odds)
  }

  require every level: Level {
    slope_at(after, level)
      == slope_at(before, level)
        + if level == node.level { amounts.here * (amounts.high - amounts.low) } else { 0 }
  }

  claim every level: Level {
    balance(after, arriving, level, whole, diagram, odds)
      == balance(before, arrived, level, whole, diagram, odds)
  }

  spec low = diagram.trees[node.low]
  spec high = diagram.trees[node.high]
  prove every level: Level {
    balance(after, arriving, level, whole, diagram, odds)
      == balance(before, arrived, level, whole, diagram, odds)
  } by {
    spec was = pending(arrived, level, diagram, odds)
    spec now = pending(arriving, level, diagram, odds)
    spec gain = if level == node.level { cases(high, odds, []) - cases(low, odds, []) } else { 0 }
    passing_on(node.level, low, high, level, amounts.here, amounts.to_low, amounts.to_high, odds)
    prove slope_of(id, level, diagram, odds) == true_slope(:ask(node.level, low, high), level, odds)
    prove was == now + amounts.here * gain
  }
}
