// Finds the uncertain facts that make the most difference to an answer.
import ./budget { Budget }
import ./diagram { Diagram, Id, Level, yes }
import ./facts { Facts }
import ./fraction { Fraction }
import ./slopes
import ./weights { Weights, product_steps }

// What the answer would be if the fact were known to happen, and if it were known not to.
pub data Influence { fact: Text, with_it: Fraction, without_it: Fraction }

type Ranked { gap: Fraction, influence: Influence }

fn Ranked.is_before(self, other: Ranked) -> Bool {
  order = @gap.compare(other.gap)
  order > 0 or (order == 0 and @influence.fact < other.influence.fact)
}

// Returns at most `count` facts, widest gap first. It leaves out those that make no difference, and
// those that the observations settle. `joint` is the condition that the query and `observed` hold.
pub fn leading(
  diagram: Diagram,
  facts: Facts,
  edit scale: Weights,
  joint: Id,
  observed: Id,
  count: Size,
  edit budget: Budget,
) -> List<Influence> {
  proved require joint < diagram.nodes.size
    and observed < diagram.nodes.size
    and scale.is_sound(diagram, facts.odds)

  if count == 0 { return [] }
  joint_weights = slopes.given_each_fact(diagram, facts.odds, edit scale, joint, edit budget)
  observed_weights = slopes.given_each_fact(diagram, facts.odds, edit scale, observed, edit budget)
  var best = List<Ranked>()
  for at, level in scale.levels {
    (part, whole) = (joint_weights[at], observed_weights[at])
    if whole.with_it.is_zero() or whole.without_it.is_zero() { continue }

    // Without observations, all the denominators are the same and nothing has to be multiplied.
    if observed != yes { budget.spend(16 * product_steps(scale.whole, scale.whole)) }
    with_it = Fraction { numerator: part.with_it, denominator: whole.with_it }
    without_it = Fraction { numerator: part.without_it, denominator: whole.without_it }
    ranked = Ranked {
      gap: with_it.distance(without_it),
      influence: Influence { fact: facts.names[level], with_it, without_it },
    }

    if ranked.gap.is_zero() { continue }

    best.insert(best.partition_point(other => other.is_before(ranked)), ranked)
    best.truncate(count)
  }

  best.map(ranked => Influence {
    fact: ranked.influence.fact,
    with_it: weights.reduce(ranked.influence.with_it, edit budget),
    without_it: weights.reduce(ranked.influence.without_it, edit budget),
  })
}
