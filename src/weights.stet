// Works out the chances of conditions in a diagram, in whole numbers.
//
// A weight is a chance multiplied by `whole`, which is the product of the denominators of the facts
// involved. That makes every weight a whole number, so nothing has to be reduced along the way.
import big { Nat }
import ./budget { Budget }
import ./diagram { Diagram, Id, Level, TooManyFacts, max_facts, no, yes }
import ./events { Events }
import ./fraction { Fraction, divide_exactly }
import ./lemmas
import ./meaning { Tree, cases, holds, is_chance, is_share, never_asks }

// A fact happens in `happens` out of every `total` cases, and doesn't in the other `misses`.
pub type Odds { pub readonly happens: Nat, pub readonly misses: Nat, pub readonly total: Nat }
  claim @happens.value() > 0 and @misses.value() > 0
  claim @total.value() == @happens.value() + @misses.value()

pub fn Odds.of(chance: Fraction) -> Odds {
  require not chance.is_zero() and chance.numerator.compare(chance.denominator) < 0
  claim result.happens == chance.numerator and result.total == chance.denominator

  misses = chance.denominator.checked_sub(chance.numerator) else panic("the chance is less than 1")
  Odds { happens: chance.numerator, misses, total: chance.denominator }
}

pub spec fn Odds.share(self, happens: Bool) -> Int {
  if happens { @happens.value() } else { @misses.value() }
}

// Returns the part of a weight in which the fact happens, or doesn't. The weight has to be that of
// something which doesn't depend on the fact.
pub fn Odds.part(self, weight: Nat, happens: Bool, edit budget: Budget) -> Nat {
  claim if succeeds {
    result.value() * @total.value() == weight.value() * @share(happens)
  }

  budget.spend(product_steps(weight, @total))
  divide_exactly(if happens { weight.mul(@happens) } else { weight.mul(@misses) }, @total)
}

// Returns the weight of something that weighs `low` without the fact, and `high` with it.
pub fn Odds.mix(self, low: Nat, high: Nat, edit budget: Budget) -> Nat {
  claim if succeeds {
    result.value() * @total.value()
      == low.value() * @misses.value() + high.value() * @happens.value()
  }

  budget.spend(product_steps(low, @total) + product_steps(high, @total))
  divide_exactly(low.mul(@misses).add(high.mul(@happens)), @total)
}

// The steps that are charged for multiplying or dividing two numbers, and for keeping the result.
pub fn product_steps(a: Nat, b: Nat) -> Size {
  1 + (a.limbs.size + b.limbs.size) / 8 + a.limbs.size * b.limbs.size / 256
}

pub type Weights {
  pub readonly levels: List<Level>,  // The facts involved, in order.
  pub readonly whole: Nat,
  known: Map<Id, Nat> = Map(),
}
  claim @whole.value() > 0
  claim every j in 0..@levels.size {
    every i in 0..j { @levels[i] != @levels[j] }
  }
  claim every method { @is_like(old self) }

// Only the saved weights differ.
pub spec fn Weights.is_like(self, other: Weights) -> Bool {
  @whole == other.whole and @levels == other.levels
}

// Every saved weight is right.
pub spec fn Weights.is_sound(self, diagram: Diagram, odds: [Odds]) -> Bool {
  every id, weight in @known {
    id < diagram.nodes.size
      and weight.value() > 0
      and is_chance(weight.value(), @whole.value(), diagram.trees[id], odds)
  }
}

pub proof fn Weights.stays_sound(self, before: Diagram, after: Diagram, odds: [Odds]) {
  about @is_sound(before, odds), after.extends(before)

  require @is_sound(before, odds) and after.extends(before)

  claim @is_sound(after, odds)
}

// The condition asks about no events but those that begin at these levels.
pub spec fn covers(levels: [Level], tree: Tree, events: Events) -> Bool {
  every level: Level { levels.has(events.first(level)) or never_asks(tree, level) }
}

proof fn reachable_levels_cover(
  diagram: Diagram,
  events: Events,
  ids: [Id],
  levels: [Level],
  id: Id,
) {
  require diagram.is_closed(ids) and (id <= yes or ids.has(id))
  require every each in ids { levels.has(events.first(diagram.nodes[each].level)) }
  decreases id
  claim covers(levels, diagram.trees[id], events)

  if id > yes {
    reachable_levels_cover(diagram, events, ids, levels, diagram.nodes[id].low)
    reachable_levels_cover(diagram, events, ids, levels, diagram.nodes[id].high)
  }
}

fn levels_of(diagram: Diagram, events: Events, ids: [Id]) -> List<Level> {
  claim every id in ids {
    id < diagram.nodes.size and result.has(events.first(diagram.nodes[id].level))
  }

  claim every j in 0..result.size {
    every i in 0..j { result[i] != result[j] }
  }

  events.all_levels(ids.map(id => diagram.level(id)))
}

// Prepares to weigh conditions that only ask about events that the roots do. `odds` is by level.
pub fn Weights.new(
  diagram: Diagram,
  events: Events,
  odds: [Odds],
  roots: [Id],
  edit budget: Budget,
) -> Weights {
  claim if succeeds { result.is_sound(diagram, odds) }
  claim if succeeds {
    every root in roots {
      root < diagram.nodes.size and covers(result.levels, diagram.trees[root], events)
    }
  }

  ids = diagram.reachable(roots, edit budget)
  levels = levels_of(diagram, events, ids)
  prove every root in roots { covers(levels, diagram.trees[root], events) } by {
    reachable_levels_cover(diagram, events, ids, levels, root)
  }

  if levels.size > max_facts { fail TooManyFacts {} }

  var whole = Nat.from_u64(1)
  for level in levels {
    budget.spend(product_steps(whole, odds[level].total))
    whole = whole.mul(odds[level].total)
  }

  Weights { levels, whole }
}

pub fn Weights.weigh(
  edit self,
  diagram: Diagram,
  odds: [Odds],
  id: Id,
  edit budget: Budget,
) -> Nat {
  claim if succeeds and (old self).is_sound(diagram, odds) {
    @is_sound(diagram, odds)
      and id < diagram.nodes.size
      and is_chance(result.value(), @whole.value(), diagram.trees[id], odds)
      and (result.value() == 0) == (id == no)
  }

  proof lemmas.nothing_has_no_cases(odds, [])
  if id == no { return Nat.zero() }
  if id == yes { return @whole }
  if @known.get(id) is some(weight) { return weight }

  node = diagram.nodes[id]
  low = @weigh(diagram, odds, node.low, edit budget)
  high = @weigh(diagram, odds, node.high, edit budget)
  weight = odds[node.level].mix(low, high, edit budget)
  proof lemmas.mixing_gives_the_chance(
    node.level,
    diagram.trees[node.low],
    diagram.trees[node.high],
    odds,
    @whole.value(),
    low.value(),
    high.value(),
    weight.value(),
  )
  @known[id] = weight
  weight
}

pub fn Weights.least_likely_first(
  edit self,
  diagram: Diagram,
  odds: [Odds],
  ids: [Id],
  edit budget: Budget,
) -> List<Id> {
  proved require @is_sound(diagram, odds)
  claim if succeeds { @is_sound(diagram, odds) and is_permutation(result, ids) }

  var weights = Map<Id, Nat>()
  for id in ids { weights[id] = @weigh(diagram, odds, id, edit budget) }

  var sorted = copy ids
  sorted.sort_with((a, b) => weights[a].compare(weights[b]) < 0)
  sorted
}

pub fn reduce(chance: Fraction, edit budget: Budget) -> Fraction {
  claim if succeeds {
    result.equals(chance.numerator.value(), chance.denominator.value())
  }

  budget.spend(4 * product_steps(chance.denominator, chance.denominator))
  chance.reduced()
}

// Returns one weight over another in its lowest terms.
pub fn ratio(take part: Nat, take whole: Nat, edit budget: Budget) -> Fraction {
  reduce(Fraction { numerator: part, denominator: whole }, edit budget)
}

// Works out the chance of a condition when nothing has been observed.
pub fn chance_beforehand(
  diagram: Diagram,
  events: Events,
  odds: [Odds],
  id: Id,
  edit budget: Budget,
) -> Fraction {
  claim if succeeds {
    id < diagram.nodes.size and is_share(result, diagram.trees[id], :leaf(true), odds)
  }

  claim if succeeds and id != no { cases(diagram.trees[id], odds, []) > 0 }

  var scale = Weights(diagram, events, odds, [id], edit budget)
  weight = scale.weigh(diagram, odds, id, edit budget)
  proof lemmas.everything_has_cases(odds, [])
  ratio(weight, scale.whole, edit budget)
}

pub data Weighed {
  chance: Fraction,
  joint: Id,       // The condition that both the query and the observations hold.
  scale: Weights,  // It covers the facts of both.
}

// Works out the chance of a condition, given that `observed` holds.
pub fn weigh_given(
  edit diagram: Diagram,
  events: Events,
  odds: [Odds],
  condition: Id,
  observed: Id,
  edit budget: Budget,
) -> Weighed {
  require observed != no
  claim diagram.extends(old diagram)
  claim if succeeds {
    result.scale.is_sound(diagram, odds)
      and covers(result.scale.levels, diagram.trees[condition], events)
      and covers(result.scale.levels, diagram.trees[observed], events)
  }

  claim if succeeds {
    result.joint < diagram.nodes.size and every world: [Bool] {
      holds(diagram.trees[result.joint], world)
        == (holds(diagram.trees[condition], world) and holds(diagram.trees[observed], world))
    }
  }

  // Observations that aren't `no` are possible, and the chance is the share of their cases.
  claim if succeeds { cases(diagram.trees[observed], odds, []) > 0 }
  claim if succeeds {
    result.chance.equals(
      cases(diagram.trees[result.joint], odds, []),
      cases(diagram.trees[observed], odds, []),
    )
  }

  joint = diagram.both(condition, observed, edit budget)
  var scale = Weights(diagram, events, odds, [condition, observed], edit budget)
  joint_weight = scale.weigh(diagram, odds, joint, edit budget)
  observed_weight = scale.weigh(diagram, odds, observed, edit budget)
  chance = reduce(Fraction { numerator: joint_weight, denominator: observed_weight }, edit budget)
  proof lemmas.everything_has_cases(odds, [])
  Weighed { chance, joint, scale }
}
