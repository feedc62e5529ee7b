// Weighs a condition as if each fact in turn were known, in one pass over the diagram.
import big { Integer, Nat }
import ./budget { Budget }
import ./causes { Part }
import ./diagram { Diagram, Id, Level, yes }
import ./events { Events }
import ./facts { Facts }
import ./fraction { divide_exactly }
import ./lemmas
import ./meaning {
  Tree, agree_given, assuming, cases, cases_with, happens_in, holds, is_chance, is_ordered,
  never_asks,
}
import ./weights { Odds, Weights, product_steps }

part lemmas/slopes

// At a choice's level, both suppose that none of its earlier levels happens.
pub data Split { with_it: Nat, without_it: Nat }

pub fn Split.weight(self, happens: Bool) -> read Nat {
  if happens { @with_it } else { @without_it }
}

// `weight` in `whole` is the condition's chance, given that the part is picked.
pub spec fn is_chance_when(
  weight: Int,
  whole: Int,
  tree: Tree,
  part: Part,
  events: Events,
  odds: [Odds],
) -> Bool {
  part.level < odds.size
    and weight * (odds[part.level].share(part.happens) * cases(:leaf(true), odds, []))
      == (whole * odds[events.first(part.level)].total.value())
        * events.cases_when(tree, part, odds)
}

pub spec fn Split.is_of(
  self,
  tree: Tree,
  level: Level,
  whole: Int,
  events: Events,
  odds: [Odds],
) -> Bool {
  opaque
  is_chance_when(@with_it.value(), whole, tree, Part { level, happens: true }, events, odds)
    and is_chance_when(
      @without_it.value(),
      whole,
      tree,
      Part { level, happens: false },
      events,
      odds,
    )
}

// For each of the scale's levels, weighs the condition as if that level were known each way.
pub fn given_each_fact(
  diagram: Diagram,
  facts: Facts,
  edit scale: Weights,
  root: Id,
  edit budget: Budget,
) -> Map<Level, Split> {
  proved require scale.is_sound(diagram, facts.odds) and root < diagram.nodes.size
  proved require facts.events.suit(diagram.trees[root])
  claim scale.is_like(old scale)
  claim if succeeds {
    scale.is_sound(diagram, facts.odds) and every level, split in result {
      split.is_of(diagram.trees[root], level, scale.whole.value(), facts.events, facts.odds)
    }
  }

  odds = facts.odds
  weight = scale.weigh(diagram, odds, root, edit budget).to_integer()
  slopes = slopes_of(diagram, odds, edit scale, root, edit budget)
  var splits = Map<Level, Split>()
  splits.reserve(scale.levels.size)
  spec tree = diagram.trees[root]
  spec whole = scale.whole.value()
  for level in scale.levels {
    invariant every done, split in splits { split.is_of(tree, done, whole, facts.events, odds) }

    budget.spend(2 * product_steps(scale.whole, odds[level].total))
    var slope = Integer.from_int(0)
    if slopes.get(level) is some(product) {
      // Each term is a product of two weights, so it has one `whole` too many.
      budget.spend(2 * product_steps(scale.whole, scale.whole))
      slope = Integer.from_sign_and_magnitude(
        product.negative,
        divide_exactly(product.magnitude, scale.whole),
      )
    }

    prove slope.value() * whole == slope_at(slopes, level)
    prove slope.value() * whole * cases(:leaf(true), odds, [])
      == whole * (whole * true_slope(tree, level, odds))
    first = facts.events.first(level)
    spec flat = slope.value()
    spec var start = weight.value()
    split = if first == level {
      proof first_level_is_reached(start, tree, level, whole, facts)
      Split.of(weight, slope, odds[level], edit budget)
    } else {
      reached = splits[level - 1].without_it.to_integer()
      spec start = reached.value()
      proof missing_reaches_the_next(splits[level - 1], tree, level, whole, facts)
      slope = once_reached(slope, odds[first], odds[level], edit budget)
      Split.of(reached, slope, odds[level], edit budget)
    }

    proof slope_gives_both_weights(
      split,
      start,
      flat,
      slope.value(),
      tree,
      level,
      whole,
      facts.events,
      odds,
    )
    splits[level] = split
  }

  splits
}

// A choice's later level only makes a difference in the cases that reach it. Returns its slope
// among those cases alone.
fn once_reached(slope: Integer, first: Odds, later: Odds, edit budget: Budget) -> Integer {
  claim if succeeds {
    result.value() * later.total.value() == slope.value() * first.total.value()
  }

  budget.spend(2 * product_steps(slope.magnitude, first.total))
  magnitude = divide_exactly(slope.magnitude.mul(first.total), later.total)
  Integer.from_sign_and_magnitude(slope.negative, magnitude)
}

fn Split.of(weight: Integer, slope: Integer, odds: Odds, edit budget: Budget) -> Split {
  claim if succeeds {
    result.with_it.value() == result.without_it.value() + slope.value()
      and (weight.value() - result.without_it.value()) * odds.total.value()
        == slope.value() * odds.happens.value()
  }

  // The weight is `without_it`, plus the part of the slope in which the fact happens.
  gained = odds.part(slope.magnitude, true, edit budget)
  without_it = weight.sub(Integer.from_sign_and_magnitude(slope.negative, gained))
  Split { with_it: as_weight(without_it.add(slope)), without_it: as_weight(without_it) }
}

fn as_weight(take number: Integer) -> Nat {
  claim result.value() == number.value()

  if number.negative { panic("a weight isn't negative") }
  take number.magnitude
}

// A fact's slope is the condition's weight with the fact, less its weight without. One pass finds
// them all: each node adds the chance of arriving at it, times the difference between its branches.
// They're returned multiplied by the scale's `whole`.
fn slopes_of(
  diagram: Diagram,
  odds: [Odds],
  edit scale: Weights,
  root: Id,
  edit budget: Budget,
) -> Map<Level, Integer> {
  proved require scale.is_sound(diagram, odds) and root < diagram.nodes.size
  claim scale.is_like(old scale)
  claim if succeeds { scale.is_sound(diagram, odds) }
  claim if succeeds {
    every level: Level {
      slope_at(result, level) * cases(:leaf(true), odds, [])
        == scale.whole.value()
          * (scale.whole.value() * true_slope(diagram.trees[root], level, odds))
    }
  }

  var arriving = Map<Id, Nat>(), slopes = Map<Level, Integer>()
  arrive(edit arriving, root, scale.whole)
  ids = diagram.reachable([root], edit budget)
  spec whole = scale.whole.value()
  for at, id in ids {
    invariant scale.is_sound(diagram, odds) and scale.is_like(old scale)
    invariant every next, _ in arriving { next <= yes or ids[at..].has(next) }
    invariant every level: Level {
      balance(slopes, arriving, level, whole, diagram, odds)
        == whole * (whole * true_slope(diagram.trees[root], level, odds))
    }

    visit(id, edit arriving, edit slopes, diagram, odds, edit scale, edit budget)
  }

  prove every level: Level { pending(arriving, level, diagram, odds) == 0 }
  slopes
}

// Passes what has arrived at a node on to its branches, and adds to the slope of its fact.
fn visit(
  id: Id,
  edit arriving: Map<Id, Nat>,
  edit slopes: Map<Level, Integer>,
  diagram: Diagram,
  odds: [Odds],
  edit scale: Weights,
  edit budget: Budget,
) {
  proved require scale.is_sound(diagram, odds) and yes < id < diagram.nodes.size
  claim scale.is_like(old scale)
  claim if succeeds {
    scale.is_sound(diagram, odds) and every next, _ in arriving {
      next == diagram.nodes[id].low
        or next == diagram.nodes[id].high
        or (next != id and (old arriving).has(next))
    }
  }

  claim if succeeds {
    every level: Level {
      balance(slopes, arriving, level, scale.whole.value(), diagram, odds)
        == balance(old slopes, old arriving, level, scale.whole.value(), diagram, odds)
    }
  }

  node = diagram.nodes[id]
  here = leave(edit arriving, id)
  low = scale.weigh(diagram, odds, node.low, edit budget).to_integer()
  high = scale.weigh(diagram, odds, node.high, edit budget).to_integer()
  to_low = odds[node.level].part(here, false, edit budget)
  to_high = odds[node.level].part(here, true, edit budget)
  arrive(edit arriving, node.low, to_low)
  arrive(edit arriving, node.high, to_high)

  spec amounts = Amounts {
    here: here.value(),
    to_low: to_low.value(),
    to_high: to_high.value(),
    low: low.value(),
    high: high.value(),
  }

  budget.spend(product_steps(here, scale.whole))
  add_slope(edit slopes, node.level, here.to_integer().mul(high.sub(low)))
  proof visiting_keeps_balance(
    id,
    amounts,
    old arriving,
    arriving,
    old slopes,
    slopes,
    scale.whole.value(),
    diagram,
    odds,
  )
}

fn add_slope(edit slopes: Map<Level, Integer>, level: Level, more: Integer) {
  claim every other: Level {
    slope_at(slopes, other)
      == slope_at(old slopes, other) + if other == level { more.value() } else { 0 }
  }

  edit slope = slopes.get_or_insert(level, Integer.from_int(0))
  slope = slope.add(more)
}

fn arrive(edit arriving: Map<Id, Nat>, id: Id, weight: Nat) {
  claim every other: Id {
    arriving.has(other) == (other == id or (old arriving).has(other))
  }

  claim every level: Level {
    every diagram: Diagram {
      every odds: [Odds] {
        pending(arriving, level, diagram, odds)
          == pending(old arriving, level, diagram, odds)
            + weight.value() * slope_of(id, level, diagram, odds)
      }
    }
  }

  edit total = arriving.get_or_insert(id, Nat.zero())
  total = total.add(weight)
}

fn leave(edit arriving: Map<Id, Nat>, id: Id) -> Nat {
  claim every other: Id {
    arriving.has(other) == (other != id and (old arriving).has(other))
  }

  claim every level: Level {
    every diagram: Diagram {
      every odds: [Odds] {
        pending(arriving, level, diagram, odds)
          == pending(old arriving, level, diagram, odds)
            - result.value() * slope_of(id, level, diagram, odds)
      }
    }
  }

  arriving.swap_remove(id) else panic("a node comes after those that lead to it")
}
