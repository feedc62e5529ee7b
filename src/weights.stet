// Works out the chances of conditions in a diagram, in whole numbers.
//
// A weight is a chance multiplied by `whole`, which is the product of the denominators of the facts
// involved. That makes every weight a whole number, so nothing has to be reduced along the way.
import big { Nat }
import ./budget { Budget }
import ./diagram { Diagram, Id, Level, TooManyFacts, max_facts, no, yes }
import ./fraction { Fraction, divide_exactly }

// A fact happens in `happens` out of every `total` cases, and doesn't in the other `misses`.
pub data Odds { happens: Nat, misses: Nat, total: Nat }

pub fn Odds.of(chance: Fraction) -> Odds {
  misses = chance.denominator.checked_sub(chance.numerator) else panic("a chance is at most 1")
  Odds { happens: chance.numerator, misses, total: chance.denominator }
}

pub fn Odds.cases(self, happens: Bool) -> read Nat {
  if happens { @happens } else { @misses }
}

// Returns the part of a weight in which the fact happens, or doesn't. The weight has to be that of
// something which doesn't depend on the fact.
pub fn Odds.part(self, weight: Nat, happens: Bool, edit budget: Budget) -> Nat {
  budget.spend(product_steps(weight, @total))
  divide_exactly(weight.mul(@cases(happens)), @total)
}

// Returns the weight of something that weighs `low` without the fact, and `high` with it.
pub fn Odds.mix(self, low: Nat, high: Nat, edit budget: Budget) -> Nat {
  budget.spend(product_steps(low, @total) + product_steps(high, @total))
  divide_exactly(low.mul(@misses).add(high.mul(@happens)), @total)
}

// The steps that are charged for multiplying or dividing two numbers, and for keeping the result.
pub fn product_steps(a: Nat, b: Nat) -> Size {
  1 + (a.limbs.size + b.limbs.size) / 8 + a.limbs.size * b.limbs.size / 256
}

pub type Weights {
  pub readonly levels: List<Level>,  // The facts involved, in order.
  pub readonly whole: Nat,
  known: Map<Id, Nat> = Map(),
}

// Prepares to weigh conditions that only ask about facts that the roots do. `odds` is by level.
pub fn Weights.new(diagram: Diagram, odds: [Odds], roots: [Id], edit budget: Budget) -> Weights {
  levels =
    Set.of(diagram.reachable(roots, edit budget).map(id => diagram.level(id))).keys().sorted()
  if levels.size > max_facts { fail TooManyFacts {} }

  var whole = Nat.from_u64(1)
  for level in levels {
    budget.spend(product_steps(whole, odds[level].total))
    whole = whole.mul(odds[level].total)
  }

  Weights { levels, whole }
}

pub fn Weights.weigh(
  edit self,
  diagram: Diagram,
  odds: [Odds],
  id: Id,
  edit budget: Budget,
) -> Nat {
  if id == no { return Nat.zero() }
  if id == yes { return @whole }
  if @known.get(id) is some(weight) { return weight }

  node = diagram.nodes[id]
  low = @weigh(diagram, odds, node.low, edit budget)
  high = @weigh(diagram, odds, node.high, edit budget)
  weight = odds[node.level].mix(low, high, edit budget)
  @known[id] = weight
  weight
}

pub fn reduce(chance: Fraction, edit budget: Budget) -> Fraction {
  budget.spend(4 * product_steps(chance.denominator, chance.denominator))
  chance.reduced()
}

// Returns one weight over another in its lowest terms.
pub fn ratio(take part: Nat, take whole: Nat, edit budget: Budget) -> Fraction {
  reduce(Fraction { numerator: part, denominator: whole }, edit budget)
}
