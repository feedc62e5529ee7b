// Why the facts that are kept are those with the widest gaps.
part of influence

spec fn is_at_least(a: Fraction, b: Fraction) -> Bool {
  opaque
  a.surplus(b) >= 0
}

proof fn at_least_is_transitive(a: Fraction, b: Fraction, c: Fraction) {
  about is_at_least(a, b), is_at_least(b, c)

  require is_at_least(a, b) and is_at_least(b, c)

  claim is_at_least(a, c)

  prove a.surplus(b) * c.denominator.value() >= 0 and b.surplus(c) * a.denominator.value() >= 0
}

spec fn is_in_order(best: [Ranked]) -> Bool {
  every j in 0..best.size {
    every i in 0..j {
      is_at_least(best[i].gap, best[j].gap) and best[i].event != best[j].event
    }
  }
}

// Whatever has been seen and dropped is no wider than any of the best.
spec fn is_best_of(best: [Ranked], seen: [Ranked], count: Int) -> Bool {
  opaque
  best.size <= count
    and is_in_order(best)
    and (every kept in best { seen.has(kept) })
    and every ranked in seen {
      best.has(ranked)
        or (best.size == count and every kept in best { is_at_least(kept.gap, ranked.gap) })
    }
}

proof fn inserting_keeps_order(best: [Ranked], at: Int, ranked: Ranked) {
  require is_in_order(best)
    and 0 <= at <= best.size
    and every kept in best { kept.event != ranked.event }
  require at == 0 or is_at_least(best[at - 1].gap, ranked.gap)
  require at == best.size or is_at_least(ranked.gap, best[at].gap)
  claim is_in_order(best[..at] + [ranked] + best[at..])
}

// Nothing about the event matters.
spec fn Question.ignores(self, event: Level) -> Bool {
  opaque
  every contrast: Contrast {
    if contrast.event == event { not @matters(contrast) }
  }
}

// The two weights are in the same proportion as the answer's cases, if the event goes this way.
spec fn Question.is_weighed(self, way: Part, part: Int, whole: Int) -> Bool {
  way.level < @odds.size
    and part * @whole(way) == whole * @part(way)
    and (whole > 0) == (@whole(way) > 0)
}

spec fn are_weights_of(
  joint: Map<Level, Split>,
  observed: Map<Level, Split>,
  question: Question,
) -> Bool {
  opaque
  every way: Part {
    if joint.get(way.level) is some(part) and observed.get(way.level) is some(whole) {
      question.is_weighed(way, part.weight(way.happens).value(), whole.weight(way.happens).value())
    }
  }
}

spec fn comes_before(a: Part, b: Part) -> Bool {
  a.level < b.level or (a.level == b.level and a.happens and not b.happens)
}

spec fn Way.is_right(self, event: Level, question: Question) -> Bool {
  question.allows(event, @part) and question.gives(@part, @answer)
}

spec fn are_distinct(ways: [Way]) -> Bool {
  every j in 0..ways.size {
    every i in 0..j { ways[i].part != ways[j].part }
  }
}

spec fn are_ways_of(ways: [Way], event: Level, question: Question) -> Bool {
  are_distinct(ways)
    and (every way in ways { way.is_right(event, question) })
    and every part: Part {
      if question.allows(event, part) {
        any way in ways { way.part == part }
      }
    }
}

spec fn is_falling(ways: [Way]) -> Bool {
  every j in 0..ways.size {
    every i in 0..=j { is_at_least(ways[i].answer, ways[j].answer) }
  }
}

spec fn ends_of(ways: [Way], event: Level) -> Contrast {
  spec nothing = Part { level: event, happens: true }
  Contrast { event, one: ways.first()?.part else nothing, other: ways.last()?.part else nothing }
}

spec fn Ranked.contrast(self) -> Contrast {
  opaque

  claim result.event == @event

  ends_of(@ways, @event)
}

// No other two ways of the same event are further apart.
spec fn is_widest(contrast: Contrast, question: Question) -> Bool {
  opaque
  question.allows(contrast.event, contrast.one)
    and question.allows(contrast.event, contrast.other)
    and every other: Contrast {
      if other.event == contrast.event and question.matters(other) {
        not question.is_wider(other, contrast)
      }
    }
}

spec fn is_with_and_without(ways: [Way], event: Level) -> Bool {
  ways.size == 2
    and ways[0].part == Part { level: event, happens: true }
    and ways[1].part == Part { level: event, happens: false }
}

spec fn Ranked.is_right(self, question: Question, facts: Facts) -> Bool {
  opaque
  are_ways_of(@ways, @event, question)
    and is_gap(@gap, @contrast(), question)
    and is_widest(@contrast(), question)
    and (facts.is_choice(@event)
      or (is_with_and_without(@ways, @event) and facts.names.get(@ways[0].part) == @name))
}

spec fn is_gap(gap: Fraction, contrast: Contrast, question: Question) -> Bool {
  opaque
  gap.equals(question.gap(contrast), question.unit(contrast))
}

proof fn in_proportion(
  part: Int,
  whole: Int,
  part_cases: Int,
  whole_cases: Int,
  left: Int,
  right: Int,
) {
  require left > 0
    and right > 0
    and part * left == right * part_cases
    and whole * left == right * whole_cases
  claim part * whole_cases == whole * part_cases and (whole > 0) == (whole_cases > 0)
}

proof fn weights_give_an_answer(
  part: Int,
  whole: Int,
  way: Part,
  joint: Tree,
  scale: Int,
  question: Question,
) {
  require scale > 0 and question.odds.size <= Size.max_items()
  require every world: [Bool] { holds(question.joint, world) == holds(joint, world) }
  require slopes.is_chance_when(part, scale, joint, way, question.events, question.odds)
  require slopes.is_chance_when(
    whole, scale, question.observed, way, question.events, question.odds,
  )
  claim question.is_weighed(way, part, whole)

  spec odds = question.odds
  spec cause = [way] + question.events.lead_up(way.level)
  lemmas.assuming_adds_the_cause(cause, joint, 0)
  lemmas.assuming_adds_the_cause(cause, question.joint, 0)
  lemmas.same_worlds_have_same_cases(
    assuming(cause, joint),
    assuming(cause, question.joint),
    odds,
    [],
  )
  lemmas.everything_has_cases(odds, [])
  in_proportion(
    part,
    whole,
    question.part(way),
    question.whole(way),
    odds[way.level].share(way.happens) * cases(:leaf(true), odds, []),
    scale * odds[question.events.first(way.level)].total.value(),
  )
}

proof fn weights_give_answers(
  parts: Map<Level, Split>,
  wholes: Map<Level, Split>,
  joint: Tree,
  scale: Int,
  question: Question,
) {
  require scale > 0 and question.odds.size <= Size.max_items()
  require every world: [Bool] { holds(question.joint, world) == holds(joint, world) }
  require every level, split in parts {
    split.is_of(joint, level, scale, question.events, question.odds)
  }

  require every level, split in wholes {
    split.is_of(question.observed, level, scale, question.events, question.odds)
  }

  claim are_weights_of(parts, wholes, question)

  prove every way: Part {
    if parts.get(way.level) is some(part) and wholes.get(way.level) is some(whole) {
      question.is_weighed(way, part.weight(way.happens).value(), whole.weight(way.happens).value())
    }
  } by {
    weights_give_an_answer(
      parts[way.level].weight(way.happens).value(),
      wholes[way.level].weight(way.happens).value(),
      way,
      joint,
      scale,
      question,
    )
  }
}

proof fn one_way_does_not_matter(ways: [Way], event: Level, question: Question) {
  require are_ways_of(ways, event, question)
  claim ways.size >= 2 or question.ignores(event)
}

proof fn a_fact_has_two_ways(ways: [Way], event: Level, question: Question) {
  require question.events.is_last(event) and ways.size >= 2 and are_ways_of(ways, event, question)
  require every at in 1..ways.size { ways[at - 1].part.happens }
  claim is_with_and_without(ways, event)

  prove ways[0].part.happens and not ways[1].part.happens
}

proof fn any_order_has_the_ways(ways: [Way], sorted: [Way], event: Level, question: Question) {
  require are_ways_of(ways, event, question) and is_permutation(sorted, ways)
  claim are_ways_of(sorted, event, question)
}

// The first answer less the second, in units of both denominators.
spec fn Question.surplus(self, a: Part, b: Part) -> Int {
  @part(a) * @whole(b) - @part(b) * @whole(a)
}

proof fn answers_compare_alike(a: Way, b: Way, event: Level, question: Question) {
  require a.is_right(event, question) and b.is_right(event, question)
  claim is_at_least(a.answer, b.answer) == (question.surplus(a.part, b.part) >= 0)
  claim a.answer.surplus(b.answer) * (question.whole(a.part) * question.whole(b.part))
    == (a.answer.denominator.value() * b.answer.denominator.value())
      * question.surplus(a.part, b.part)

  spec below = a.answer.denominator.value() * b.answer.denominator.value()
  spec unit = question.whole(a.part) * question.whole(b.part)
  prove below > 0 and unit > 0
  prove a.answer.surplus(b.answer) * unit == below * question.surplus(a.part, b.part)
}

proof fn distance_is_the_gap(gap: Fraction, a: Way, b: Way, event: Level, question: Question) {
  require a.is_right(event, question) and b.is_right(event, question)
  require gap.equals(
    a.answer.surplus(b.answer).abs(),
    a.answer.denominator.value() * b.answer.denominator.value(),
  )
  claim is_gap(gap, Contrast { event, one: a.part, other: b.part }, question)

  spec contrast = Contrast { event, one: a.part, other: b.part }
  spec below = a.answer.denominator.value() * b.answer.denominator.value()
  spec unit = question.unit(contrast)
  answers_compare_alike(a, b, event, question)
  prove below > 0 and unit > 0
  prove a.answer.surplus(b.answer).abs() * unit == below * question.gap(contrast)
  prove below * (gap.numerator.value() * unit)
    == below * (gap.denominator.value() * question.gap(contrast))
}

proof fn nested_gap_is_narrower(high: Part, a: Part, b: Part, low: Part, question: Question) {
  require question.whole(high) > 0
    and question.whole(a) > 0
    and question.whole(b) > 0
    and question.whole(low) > 0
  require question.surplus(high, a) >= 0 and question.surplus(b, low) >= 0
  claim question.surplus(a, b) * (question.whole(high) * question.whole(low))
    <= question.surplus(high, low) * (question.whole(a) * question.whole(b))

  spec above = question.surplus(high, a) * (question.whole(b) * question.whole(low))
  spec beneath = question.surplus(b, low) * (question.whole(a) * question.whole(high))
  prove question.surplus(high, low) * (question.whole(a) * question.whole(b))
    == question.surplus(a, b) * (question.whole(high) * question.whole(low)) + above + beneath
}

// Every answer is between the two.
spec fn are_between(ways: [Way], high: Way, low: Way) -> Bool {
  every way in ways {
    is_at_least(high.answer, way.answer) and is_at_least(way.answer, low.answer)
  }
}

proof fn extremes_are_widest(
  ways: [Way],
  high: Way,
  low: Way,
  contrast: Contrast,
  question: Question,
) {
  require are_ways_of(ways, contrast.event, question)
    and ways.has(high)
    and ways.has(low)
    and are_between(ways, high, low)
  require (contrast.one == high.part and contrast.other == low.part)
    or (contrast.one == low.part and contrast.other == high.part)
  claim is_widest(contrast, question)

  prove every way in ways {
    question.surplus(high.part, way.part) >= 0 and question.surplus(way.part, low.part) >= 0
  } by {
    answers_compare_alike(high, way, contrast.event, question)
    answers_compare_alike(way, low, contrast.event, question)
  }

  prove question.gap(contrast) == question.surplus(high.part, low.part)
  prove question.unit(contrast) == question.whole(high.part) * question.whole(low.part)
  prove every other: Contrast {
    if other.event == contrast.event and question.matters(other) {
      not question.is_wider(other, contrast)
    }
  } by {
    nested_gap_is_narrower(high.part, other.one, other.other, low.part, question)
    nested_gap_is_narrower(high.part, other.other, other.one, low.part, question)
    prove question.gap(other) == question.surplus(other.one, other.other)
      or question.gap(other) == question.surplus(other.other, other.one)
    prove question.gap(other) * question.unit(contrast)
      <= question.gap(contrast) * question.unit(other)
  }
}

proof fn ends_give_the_gap(gap: Fraction, ways: [Way], event: Level, question: Question) {
  require ways.size >= 2 and are_ways_of(ways, event, question)

  spec first = ways[0]
  spec last = ways[ways.size - 1]

  require ways.size == 2 or are_between(ways, first, last)
  require gap.equals(
    first.answer.surplus(last.answer).abs(),
    first.answer.denominator.value() * last.answer.denominator.value(),
  )

  claim is_gap(gap, ends_of(ways, event), question) and is_widest(ends_of(ways, event), question)

  distance_is_the_gap(gap, first, last, event, question)
  if is_at_least(first.answer, last.answer) {
    extremes_are_widest(ways, first, last, ends_of(ways, event), question)
  } else {
    extremes_are_widest(ways, last, first, ends_of(ways, event), question)
  }
}

proof fn gap_says_if_it_matters(ranked: Ranked, question: Question, facts: Facts) {
  require ranked.is_right(question, facts)
  claim if ranked.gap.equals(0, 1) {
    question.ignores(ranked.event)
  } else {
    question.matters(ranked.contrast())
  }

  spec contrast = ranked.contrast()
  prove question.unit(contrast) > 0 and question.gap(contrast) >= 0
  prove ranked.gap.equals(0, 1) == (question.gap(contrast) == 0)
  prove every other: Contrast {
    if question.gap(contrast) == 0 and question.matters(other) {
      question.is_wider(other, contrast)
    }
  }
}

proof fn gaps_compare_alike(
  a: Fraction,
  b: Fraction,
  one: Contrast,
  other: Contrast,
  question: Question,
) {
  require question.matters(one)
    and question.matters(other)
    and is_gap(a, one, question)
    and is_gap(b, other, question)
  claim is_at_least(a, b) == not question.is_wider(other, one)

  spec units = question.unit(one) * question.unit(other)
  spec below = a.denominator.value() * b.denominator.value()
  spec lead = question.gap(one) * question.unit(other) - question.gap(other) * question.unit(one)
  prove units > 0 and below > 0
  prove a.surplus(b) * units == below * lead
}

proof fn wider_is_transitive(a: Contrast, b: Contrast, c: Contrast, question: Question) {
  require question.matters(a) and question.matters(b) and question.matters(c)
  require not question.is_wider(b, a) and question.is_wider(b, c)
  claim question.is_wider(a, c)
}

proof fn unasked_event_does_not_matter(contrast: Contrast, question: Question, facts: Facts) {
  require question.is_about(facts)
  require every level: Level {
    if facts.events.first(level) == contrast.event {
      never_asks(question.joint, level) and never_asks(question.observed, level)
    }
  }

  claim not question.matters(contrast)

  if question.allows(contrast.event, contrast.one)
      and question.allows(contrast.event, contrast.other) {
    facts.pick_by_shares(contrast.one, question.joint)
    facts.pick_by_shares(contrast.one, question.observed)
    facts.pick_by_shares(contrast.other, question.joint)
    facts.pick_by_shares(contrast.other, question.observed)
    same_shares_have_no_surplus(
      facts.odds[contrast.event].total.value(),
      facts.odds[contrast.one.level].share(contrast.one.happens),
      facts.odds[contrast.other.level].share(contrast.other.happens),
      contrast,
      question,
    )
  }
}

proof fn same_shares_have_no_surplus(
  total: Int,
  one: Int,
  other: Int,
  contrast: Contrast,
  question: Question,
) {
  spec joint = cases(question.joint, question.odds, [])
  spec observed = cases(question.observed, question.odds, [])

  require total > 0
  require total * question.part(contrast.one) == one * joint
    and total * question.whole(contrast.one) == one * observed
  require total * question.part(contrast.other) == other * joint
    and total * question.whole(contrast.other) == other * observed

  claim question.surplus(contrast.one, contrast.other) == 0

  prove (total * question.part(contrast.one)) * (total * question.whole(contrast.other))
    == (one * joint) * (other * observed)
  prove (total * question.part(contrast.other)) * (total * question.whole(contrast.one))
    == (other * joint) * (one * observed)
}

proof fn best_are_widest(
  best: [Ranked],
  seen: [Ranked],
  count: Int,
  levels: [Level],
  question: Question,
  facts: Facts,
) {
  require is_best_of(best, seen, count) and question.is_about(facts)
  require every ranked in seen {
    ranked.is_right(question, facts) and question.matters(ranked.contrast())
  }

  require every level in levels {
    question.ignores(level) or any ranked in seen { ranked.event == level }
  }

  require weights.covers(levels, question.joint, facts.events)
    and weights.covers(levels, question.observed, facts.events)
  claim are_widest(best.map(ranked => ranked.contrast()), count, question)
  claim every ranked in best { ranked.is_right(question, facts) }

  spec listed = best.map(ranked => ranked.contrast())
  prove every contrast: Contrast {
    if question.matters(contrast) {
      any ranked in seen { ranked.event == contrast.event }
    }
  } by {
    if not levels.has(contrast.event) { unasked_event_does_not_matter(contrast, question, facts) }
  }

  prove every at, kept in best {
    every other: Contrast {
      every ranked in seen {
        if ranked.event == other.event
            and question.matters(other)
            and question.is_wider(other, kept.contrast()) {
          has_event(listed[..at], other.event)
        }
      }
    }
  } by {
    prove seen.has(kept)
    wider_is_transitive(ranked.contrast(), other, kept.contrast(), question)
    gaps_compare_alike(kept.gap, ranked.gap, kept.contrast(), ranked.contrast(), question)
    prove not is_at_least(kept.gap, ranked.gap) and best.has(ranked)
  }
}
