// Finds the uncertain facts and the choices that make the most difference to an answer.
import ./budget { Budget }
import ./causes { Part }
import ./diagram { Diagram, Id, Level, yes }
import ./events { Events }
import ./facts { Facts }
import ./fraction { Fraction }
import ./lemmas
import ./meaning { Tree, assuming, cases, holds, never_asks }
import ./slopes { Split }
import ./weights { Odds, Weights, product_steps }

part lemmas/influence

// What the answer would be if a fact were known to happen, and if it were known not to. Or what it
// would be with each alternative of a choice that can happen, highest first.
pub type Influence = fact(name: Text, with_it: Fraction, without_it: Fraction) | choice(List<Line>)

pub data Line { alternative: Text, answer: Fraction }

// The answer is the chance of `joint`, which is the query and the observations, given `observed`.
pub spec data Question { joint: Tree, observed: Tree, events: Events, odds: List<Odds> }

pub spec fn Question.is_about(self, facts: Facts) -> Bool {
  @events == facts.events and @odds == facts.odds
}

// The answer, if an event went this way, is `part` over `whole`.
pub spec fn Question.part(self, way: Part) -> Int { @events.cases_when(@joint, way, @odds) }

pub spec fn Question.whole(self, way: Part) -> Int { @events.cases_when(@observed, way, @odds) }

// The event can go this way, given the observations.
pub spec fn Question.allows(self, event: Level, way: Part) -> Bool {
  way.level < @odds.size
    and @events.first(way.level) == event
    and @events.is_final(way)
    and @whole(way) > 0
}

// Two ways for an event to go: with a fact and without it, or with two alternatives.
pub data Contrast { event: Level, one: Part, other: Part }

// The gap between the two answers is `gap` over `unit`.
pub spec fn Question.gap(self, contrast: Contrast) -> Int {
  opaque
  (
    @part(contrast.one) * @whole(contrast.other) - @part(contrast.other) * @whole(contrast.one)
  ).abs()
}

pub spec fn Question.unit(self, contrast: Contrast) -> Int {
  @whole(contrast.one) * @whole(contrast.other)
}

// The observations allow both ways, and it makes a difference.
pub spec fn Question.matters(self, contrast: Contrast) -> Bool {
  @allows(contrast.event, contrast.one)
    and @allows(contrast.event, contrast.other)
    and @gap(contrast) > 0
}

pub spec fn Question.is_wider(self, contrast: Contrast, other: Contrast) -> Bool {
  opaque
  @gap(contrast) * @unit(other) > @gap(other) * @unit(contrast)
}

pub spec fn Question.gives(self, way: Part, answer: Fraction) -> Bool {
  answer.equals(@part(way), @whole(way))
}

// There's one line for each alternative that can happen, with its name and its answer.
pub spec fn are_lines_of(
  lines: [Line],
  ways: [Part],
  event: Level,
  question: Question,
  facts: Facts,
) -> Bool {
  lines.size == ways.size
    and (every way: Part { ways.has(way) == question.allows(event, way) })
    and every at, way in ways {
      not ways[..at].has(way)
        and facts.names.get(way) == lines[at].alternative
        and question.gives(way, lines[at].answer)
    }
}

pub spec fn Influence.describes(self, event: Level, question: Question, facts: Facts) -> Bool {
  opaque
  match self {
    :fact(name, with_it, without_it) => not facts.is_choice(event)
      and facts.names.get(Part { level: event, happens: true }) == name
      and question.gives(Part { level: event, happens: true }, with_it)
      and question.gives(Part { level: event, happens: false }, without_it)
    :choice(lines) => facts.is_choice(event)
      and any ways: [Part] { are_lines_of(lines, ways, event, question, facts) }
  }
}

pub spec fn has_event(contrasts: [Contrast], event: Level) -> Bool {
  any contrast in contrasts { contrast.event == event }
}

// Each event matters, comes once, and comes after every event with a wider gap. So it has no wider
// gap itself. If there are fewer than `count`, then no other event matters.
pub spec fn are_widest(listed: [Contrast], count: Int, question: Question) -> Bool {
  opaque
  listed.size <= count
    and (every at, contrast in listed {
      question.matters(contrast)
        and not has_event(listed[..at], contrast.event)
        and every other: Contrast {
          if question.matters(other) and question.is_wider(other, contrast) {
            has_event(listed[..at], other.event)
          }
        }
    })
    and (listed.size == count or every contrast: Contrast {
      if question.matters(contrast) { has_event(listed, contrast.event) }
    })
}

pub spec fn are_leading(found: [Influence], count: Int, question: Question, facts: Facts) -> Bool {
  opaque
  any listed: [Contrast] {
    are_widest(listed, count, question)
      and found.size == listed.size
      and every at, influence in found { influence.describes(listed[at].event, question, facts) }
  }
}

// A way that an event can go, and what the answer would then be.
type Way { part: Part, answer: Fraction }

// The gap is between the first way and the last, and the name is that of the first.
type Ranked { event: Level, name: Text, gap: Fraction, ways: List<Way> }

fn Ranked.is_before(self, other: Ranked) -> Bool {
  claim if result { is_at_least(@gap, other.gap) } else { is_at_least(other.gap, @gap) }

  order = @gap.compare(other.gap)
  order > 0 or (order == 0 and @name < other.name)
}

// Returns at most `count` events, widest gap first. It leaves out those that make no difference,
// and those that the observations settle. `joint` is the condition that the query and `observed`
// hold.
pub fn leading(
  diagram: Diagram,
  facts: Facts,
  edit scale: Weights,
  joint: Id,
  observed: Id,
  count: Size,
  edit budget: Budget,
  question: ProofOnly<Question>,
) -> List<Influence> {
  proved require joint < diagram.nodes.size
    and observed < diagram.nodes.size
    and scale.is_sound(diagram, facts.odds)
  proved require question.observed == diagram.trees[observed] and question.is_about(facts)
  proved require facts.events.suit(question.joint) and facts.events.suit(question.observed)
  proved require every world: [Bool] {
    holds(question.joint, world) == holds(diagram.trees[joint], world)
  }

  proved require weights.covers(scale.levels, question.joint, facts.events)
    and weights.covers(scale.levels, question.observed, facts.events)
  claim if succeeds { are_leading(result, count, question, facts) }

  if count == 0 { return [] }

  joint_weights = slopes.given_each_fact(diagram, facts, edit scale, joint, edit budget)
  observed_weights = slopes.given_each_fact(diagram, facts, edit scale, observed, edit budget)
  proof weights_give_answers(
    joint_weights,
    observed_weights,
    diagram.trees[joint],
    scale.whole.value(),
    question,
  )
  var best = List<Ranked>()
  spec var seen: List<Ranked> = []
  for at, event in scale.levels {
    // `seen` has each event so far that matters, and `best` has the widest of those.
    invariant is_best_of(best, seen, count)
    invariant every done in scale.levels[..at] {
      question.ignores(done) or any ranked in seen { ranked.event == done }
    }

    invariant every ranked in seen {
      ranked.is_right(question, facts)
        and question.matters(ranked.contrast())
        and scale.levels[..at].has(ranked.event)
    }

    if not facts.events.is_first(event) { continue }
    ways = ways_of(event, facts.events, joint_weights, observed_weights, question)
    proof one_way_does_not_matter(ways, event, question)
    if ways.size < 2 { continue }

    // Without observations, all the denominators are the same and nothing has to be multiplied.
    if observed != yes {
      budget.spend(16 * (ways.size - 1) * product_steps(scale.whole, scale.whole))
    }

    ranked = Ranked.of(event, ways, facts, question)
    proof gap_says_if_it_matters(ranked, question, facts)
    if ranked.gap.is_zero() { continue }

    spec earlier = seen
    spec seen = seen + [ranked]
    keep_best(edit best, ranked, count, proof_only(earlier))
  }

  proof best_are_widest(best, seen, count, scale.levels, question, facts)
  var found = List<Influence>()
  for at, ranked in best {
    invariant found.size == at
      and every i, influence in found { influence.describes(best[i].event, question, facts) }

    found.push(ranked.influence(facts, edit budget, question))
  }

  found
}

// Lists the ways that the observations allow. A fact happens in the first, and doesn't in the last.
fn ways_of(
  event: Level,
  events: Events,
  joint: Map<Level, Split>,
  observed: Map<Level, Split>,
  question: ProofOnly<Question>,
) -> List<Way> {
  proved require question.events == events
    and events.is_first(event)
    and are_weights_of(joint, observed, question)
  claim are_ways_of(result, event, question)
  claim every at in 1..result.size { result[at - 1].part.happens }

  var ways = List<Way>(), part = Part { level: event, happens: true }
  loop {
    invariant events.first(part.level) == event and events.is_final(part)
    invariant every way in ways {
      way.is_right(event, question) and way.part.happens and comes_before(way.part, part)
    }

    invariant are_distinct(ways)
    invariant every done: Part {
      if question.allows(event, done) and comes_before(done, part) {
        any way in ways { way.part == done }
      }
    }

    denominator = observed[part.level].weight(part.happens)
    numerator = joint[part.level].weight(part.happens)
    prove question.is_weighed(part, numerator.value(), denominator.value())
    if not denominator.is_zero() {
      ways.push(Way { part, answer: Fraction { numerator, denominator } })
    }

    if not part.happens { return ways }
    if events.is_last(part.level) { part.happens = false } else { part.level += 1 }
  }
}

fn Ranked.of(
  event: Level,
  take ways: List<Way>,
  facts: Facts,
  question: ProofOnly<Question>,
) -> Ranked {
  proved require question.is_about(facts) and ways.size >= 2 and are_ways_of(ways, event, question)
  proved require every at in 1..ways.size { ways[at - 1].part.happens }
  claim result.event == event and result.is_right(question, facts)

  spec given = ways
  if facts.is_choice(event) {
    ways = sorted_by_answer(ways.sorted_by(way => facts.names[way.part][..]))
    proof any_order_has_the_ways(given, ways, event, question)
  } else {
    proof a_fact_has_two_ways(ways, event, question)
  }

  gap = ways[0].answer.distance(ways[ways.size - 1].answer)
  proof ends_give_the_gap(gap, ways, event, question)
  Ranked { event, name: facts.names[ways[0].part], gap, ways }
}

// The highest goes first, and ties keep their order.
fn sorted_by_answer(ways: [Way]) -> List<Way> {
  claim is_permutation(result, ways) and result.size == ways.size and is_falling(result)

  var sorted = List<Way>()
  for way in ways { sorted.insert(place_among(sorted, way), way) }

  sorted
}

fn place_among(sorted: [Way], way: Way) -> Int {
  claim 0 <= result <= sorted.size
  claim result == 0 or is_at_least(sorted[result - 1].answer, way.answer)
  claim result == sorted.size or is_at_least(way.answer, sorted[result].answer)

  sorted.partition_point(other => other.is_as_high(way))
}

fn Way.is_as_high(self, other: Way) -> Bool {
  claim if result { is_at_least(@answer, other.answer) } else { is_at_least(other.answer, @answer) }

  @answer.compare(other.answer) >= 0
}

fn Ranked.influence(
  self,
  facts: Facts,
  edit budget: Budget,
  question: ProofOnly<Question>,
) -> Influence {
  proved require @is_right(question, facts)
  claim if succeeds { result.describes(@event, question, facts) }

  var answers = List<Fraction>()
  for at, way in @ways {
    invariant answers.size == at
      and every i, answer in answers { question.gives(@ways[i].part, answer) }

    answer = weights.reduce(way.answer, edit budget)
    proof answer.equals_too(way.answer, question.part(way.part), question.whole(way.part))
    answers.push(answer)
  }

  if not facts.is_choice(@event) { return :fact(@name, answers[0], answers[1]) }
  lines = List.filled_by(answers.size, at => Line {
    alternative: facts.names[@ways[at].part],
    answer: answers[at],
  })

  prove are_lines_of(lines, @ways.map(way => way.part), @event, question, facts)
  :choice(lines)
}

fn keep_best(
  edit best: List<Ranked>,
  take ranked: Ranked,
  count: Size,
  seen: ProofOnly<List<Ranked>>,
) {
  proved require is_best_of(best, seen, count) and every each in seen { each.event != ranked.event }
  claim is_best_of(best, seen + [old ranked], count)

  at = best.partition_point(other => other.is_before(ranked))
  proof inserting_keeps_order(best, at, ranked)
  best.insert(at, ranked)
  best.truncate(count)
}
