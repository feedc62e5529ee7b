// Finds the uncertain facts that make the most difference to an answer.
import big { Integer, Nat }
import ./budget { Budget }
import ./diagram { Diagram, Id, Level, yes }
import ./facts { Facts }
import ./fraction { Fraction, divide_exactly }
import ./weights { Weights, product_steps }

// What the answer would be if the fact were known to happen, and if it were known not to.
pub data Influence { fact: Text, with_it: Fraction, without_it: Fraction }

type Ranked { gap: Fraction, influence: Influence }

fn Ranked.is_before(self, other: Ranked) -> Bool {
  order = @gap.compare(other.gap)
  order > 0 or (order == 0 and @influence.fact < other.influence.fact)
}

// Returns at most `count` facts, widest gap first. It leaves out those that make no difference, and
// those that the observations settle. `joint` is the condition that the query and `observed` hold.
pub fn leading(
  diagram: Diagram,
  facts: Facts,
  edit scale: Weights,
  joint: Id,
  observed: Id,
  count: Size,
  edit budget: Budget,
) -> List<Influence> {
  if count == 0 { return [] }
  joint_weights = given_each_fact(diagram, facts, edit scale, joint, edit budget)
  observed_weights = given_each_fact(diagram, facts, edit scale, observed, edit budget)
  var best = List<Ranked>()
  for at, level in scale.levels {
    (part, whole) = (joint_weights[at], observed_weights[at])
    if whole.with_it.is_zero() or whole.without_it.is_zero() { continue }

    // Without observations, all the denominators are the same and nothing has to be multiplied.
    if observed != yes { budget.spend(16 * product_steps(scale.whole, scale.whole)) }
    with_it = Fraction { numerator: part.with_it, denominator: whole.with_it }
    without_it = Fraction { numerator: part.without_it, denominator: whole.without_it }
    ranked = Ranked {
      gap: with_it.distance(without_it),
      influence: Influence { fact: facts.names[level], with_it, without_it },
    }

    if ranked.gap.is_zero() { continue }

    best.insert(best.partition_point(other => other.is_before(ranked)), ranked)
    best.truncate(count)
  }

  best.map(ranked => Influence {
    fact: ranked.influence.fact,
    with_it: weights.reduce(ranked.influence.with_it, edit budget),
    without_it: weights.reduce(ranked.influence.without_it, edit budget),
  })
}

type Split { with_it: Nat, without_it: Nat }

// For each of the scale's facts, weighs the condition as if that fact were known each way.
fn given_each_fact(
  diagram: Diagram,
  facts: Facts,
  edit scale: Weights,
  root: Id,
  edit budget: Budget,
) -> List<Split> {
  weight = scale.weigh(diagram, facts.odds, root, edit budget).to_integer()
  slopes = slopes_of(diagram, facts, edit scale, root, edit budget)
  scale.levels.map(level => {
    budget.spend(2 * product_steps(scale.whole, facts.odds[level].total))
    slope = slopes.get(level) else Integer.from_int(0)

    // The weight is `without_it`, plus the part of the slope in which the fact happens.
    gained = facts.odds[level].part(slope.magnitude, true, edit budget)
    without_it = weight.sub(Integer.from_sign_and_magnitude(slope.negative, gained))
    Split { with_it: as_weight(without_it.add(slope)), without_it: as_weight(without_it) }
  })
}

fn as_weight(take number: Integer) -> Nat {
  if number.negative { panic("a weight isn't negative") }
  take number.magnitude
}

// A fact's slope is the condition's weight with the fact, less its weight without. One pass finds
// them all: each node adds the chance of arriving at it, times the difference between its branches.
fn slopes_of(
  diagram: Diagram,
  facts: Facts,
  edit scale: Weights,
  root: Id,
  edit budget: Budget,
) -> Map<Level, Integer> {
  var arriving = Map.of_pairs([(root, scale.whole)]), slopes = Map<Level, Integer>()
  for id in diagram.reachable([root], edit budget) {
    node = diagram.nodes[id]
    here = arriving.swap_remove(id) else panic("a node comes after those that lead to it")
    low = scale.weigh(diagram, facts.odds, node.low, edit budget).to_integer()
    high = scale.weigh(diagram, facts.odds, node.high, edit budget).to_integer()
    for (branch, happens) in [(node.low, false), (node.high, true)] {
      edit total = arriving.get_or_insert(branch, Nat.zero())
      total = total.add(facts.odds[node.level].part(here, happens, edit budget))
    }

    budget.spend(product_steps(here, scale.whole))
    edit slope = slopes.get_or_insert(node.level, Integer.from_int(0))
    slope = slope.add(here.to_integer().mul(high.sub(low)))
  }

  // Each term is a product of two weights, so it has one `whole` too many.
  for _, edit slope in slopes {
    budget.spend(2 * product_steps(scale.whole, scale.whole))
    slope =
      Integer.from_sign_and_magnitude(slope.negative, divide_exactly(slope.magnitude, scale.whole))
  }

  slopes
}
