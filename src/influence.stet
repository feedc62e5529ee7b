// Finds the uncertain facts that make the most difference to an answer.
import ./budget { Budget }
import ./causes { Part }
import ./diagram { Diagram, Id, Level, yes }
import ./facts { Facts }
import ./fraction { Fraction }
import ./lemmas
import ./meaning { Tree, assuming, cases, holds, never_asks }
import ./slopes { Split, cases_when }
import ./weights { Odds, Weights, product_steps }

part lemmas/influence

// What the answer would be if the fact were known to happen, and if it were known not to.
pub data Influence { fact: Text, with_it: Fraction, without_it: Fraction }

// The answer is the chance of `joint`, which is the query and the observations, given `observed`.
pub spec data Question { joint: Tree, observed: Tree, odds: List<Odds> }

// The answer, if the fact at `level` went the given way, is `part` over `whole`.
pub spec fn Question.part(self, level: Level, happens: Bool) -> Int {
  cases_when(@joint, level, happens, @odds)
}

pub spec fn Question.whole(self, level: Level, happens: Bool) -> Int {
  cases_when(@observed, level, happens, @odds)
}

// The gap between the answers with a fact and without it is `gap` over `unit`.
pub spec fn Question.gap(self, level: Level) -> Int {
  opaque
  (@part(level, true) * @whole(level, false) - @part(level, false) * @whole(level, true)).abs()
}

pub spec fn Question.unit(self, level: Level) -> Int { @whole(level, true) * @whole(level, false) }

// The observations don't settle the fact, and it makes a difference.
pub spec fn Question.matters(self, level: Level) -> Bool {
  level < @odds.size and @whole(level, true) > 0 and @whole(level, false) > 0 and @gap(level) > 0
}

pub spec fn Question.is_wider(self, level: Level, other: Level) -> Bool {
  opaque
  @gap(level) * @unit(other) > @gap(other) * @unit(level)
}

pub spec fn Influence.describes(
  self,
  level: Level,
  question: Question,
  names: Map<Part, Text>,
) -> Bool {
  opaque
  names.get(Part { level, happens: true }) == @fact
    and @with_it.equals(question.part(level, true), question.whole(level, true))
    and @without_it.equals(question.part(level, false), question.whole(level, false))
}

// Each fact matters, comes once, and comes after every fact with a wider gap. If there are fewer
// than `count`, then no other fact matters.
pub spec fn are_widest(levels: [Level], count: Int, question: Question) -> Bool {
  opaque
  levels.size <= count
    and (every at, level in levels {
      question.matters(level) and not levels[..at].has(level) and every other: Level {
        if question.matters(other) and question.is_wider(other, level) { levels[..at].has(other) }
      }
    })
    and (levels.size == count or every level: Level {
      if question.matters(level) { levels.has(level) }
    })
}

pub spec fn are_leading(
  found: [Influence],
  count: Int,
  question: Question,
  names: Map<Part, Text>,
) -> Bool {
  opaque
  any levels: [Level] {
    are_widest(levels, count, question)
      and found.size == levels.size
      and every at, influence in found { influence.describes(levels[at], question, names) }
  }
}

type Ranked { level: Level, gap: Fraction, influence: Influence }

fn Ranked.is_before(self, other: Ranked) -> Bool {
  claim if result { is_at_least(@gap, other.gap) } else { is_at_least(other.gap, @gap) }

  order = @gap.compare(other.gap)
  order > 0 or (order == 0 and @influence.fact < other.influence.fact)
}

// Returns at most `count` facts, widest gap first. It leaves out those that make no difference, and
// those that the observations settle. `joint` is the condition that the query and `observed` hold.
pub fn leading(
  diagram: Diagram,
  facts: Facts,
  edit scale: Weights,
  joint: Id,
  observed: Id,
  count: Size,
  edit budget: Budget,
  question: ProofOnly<Question>,
) -> List<Influence> {
  proved require joint < diagram.nodes.size
    and observed < diagram.nodes.size
    and scale.is_sound(diagram, facts.odds)
  proved require question.observed == diagram.trees[observed] and question.odds == facts.odds
  proved require every world: [Bool] {
    holds(question.joint, world) == holds(diagram.trees[joint], world)
  }

  proved require weights.covers(scale.levels, question.joint)
    and weights.covers(scale.levels, question.observed)
  claim if succeeds { are_leading(result, count, question, facts.names) }

  if count == 0 { return [] }

  joint_weights = slopes.given_each_fact(diagram, facts.odds, edit scale, joint, edit budget)
  observed_weights = slopes.given_each_fact(diagram, facts.odds, edit scale, observed, edit budget)
  var best = List<Ranked>()
  spec var seen: List<Ranked> = []
  for at, level in scale.levels {
    // `seen` has each fact so far that matters, and `best` has the widest of those.
    invariant is_best_of(best, seen, count)
    invariant every done in scale.levels[..at] {
      if question.matters(done) {
        any ranked in seen { ranked.level == done }
      }
    }

    invariant every ranked in seen {
      ranked.is_right(question, facts.names) and scale.levels[..at].has(ranked.level)
    }

    (part, whole) = (joint_weights[at], observed_weights[at])
    proof same_worlds_split_alike(
      part,
      diagram.trees[joint],
      question.joint,
      level,
      scale.whole.value(),
      facts.odds,
    )
    proof weights_give_answers(part, whole, level, scale.whole.value(), question)
    if whole.with_it.is_zero() or whole.without_it.is_zero() { continue }

    // Without observations, all the denominators are the same and nothing has to be multiplied.
    if observed != yes { budget.spend(16 * product_steps(scale.whole, scale.whole)) }
    with_it = Fraction { numerator: part.with_it, denominator: whole.with_it }
    without_it = Fraction { numerator: part.without_it, denominator: whole.without_it }
    gap = with_it.distance(without_it)
    proof distance_is_the_gap(gap, with_it, without_it, level, question)
    if gap.is_zero() { continue }

    ranked = Ranked {
      level,
      gap,
      influence: Influence {
        fact: facts.names[Part { level, happens: true }],
        with_it,
        without_it,
      },
    }

    spec earlier = seen
    spec seen = seen + [ranked]
    keep_best(edit best, ranked, count, proof_only(earlier))
  }

  proof best_are_widest(best, seen, count, scale.levels, question, facts.names)
  var found = List<Influence>()
  for at, ranked in best {
    invariant found.size == at
      and every i, influence in found { influence.describes(best[i].level, question, facts.names) }

    with_it = weights.reduce(ranked.influence.with_it, edit budget)
    without_it = weights.reduce(ranked.influence.without_it, edit budget)
    proof with_it.equals_too(
      ranked.influence.with_it,
      question.part(ranked.level, true),
      question.whole(ranked.level, true),
    )
    proof without_it.equals_too(
      ranked.influence.without_it,
      question.part(ranked.level, false),
      question.whole(ranked.level, false),
    )
    found.push(Influence { fact: ranked.influence.fact, with_it, without_it })
  }

  found
}

fn keep_best(
  edit best: List<Ranked>,
  take ranked: Ranked,
  count: Size,
  seen: ProofOnly<List<Ranked>>,
) {
  proved require is_best_of(best, seen, count) and every each in seen { each.level != ranked.level }
  claim is_best_of(best, seen + [old ranked], count)

  at = best.partition_point(other => other.is_before(ranked))
  proof inserting_keeps_order(best, at, ranked)
  best.insert(at, ranked)
  best.truncate(count)
}
