// Why the facts that are kept are those with the widest gaps.
part of influence

spec fn is_at_least(a: Fraction, b: Fraction) -> Bool {
  opaque
  a.surplus(b) >= 0
}

proof fn at_least_is_transitive(a: Fraction, b: Fraction, c: Fraction) {
  about is_at_least(a, b), is_at_least(b, c)

  require is_at_least(a, b) and is_at_least(b, c)

  claim is_at_least(a, c)

  prove a.surplus(b) * c.denominator.value() >= 0 and b.surplus(c) * a.denominator.value() >= 0
}

spec fn is_in_order(best: [Ranked]) -> Bool {
  every j in 0..best.size {
    every i in 0..j {
      is_at_least(best[i].gap, best[j].gap) and best[i].level != best[j].level
    }
  }
}

// Whatever has been seen and dropped is no wider than any of the best.
spec fn is_best_of(best: [Ranked], seen: [Ranked], count: Int) -> Bool {
  opaque
  best.size <= count
    and is_in_order(best)
    and (every kept in best { seen.has(kept) })
    and every ranked in seen {
      best.has(ranked)
        or (best.size == count and every kept in best { is_at_least(kept.gap, ranked.gap) })
    }
}

proof fn inserting_keeps_order(best: [Ranked], at: Int, ranked: Ranked) {
  require is_in_order(best)
    and 0 <= at <= best.size
    and every kept in best { kept.level != ranked.level }
  require at == 0 or is_at_least(best[at - 1].gap, ranked.gap)
  require at == best.size or is_at_least(ranked.gap, best[at].gap)
  claim is_in_order(best[..at] + [ranked] + best[at..])
}

spec fn Ranked.is_right(self, question: Question, names: Map<Part, Text>) -> Bool {
  question.matters(@level)
    and is_gap(@gap, @level, question)
    and @influence.describes(@level, question, names)
}

spec fn is_gap(gap: Fraction, level: Level, question: Question) -> Bool {
  opaque
  gap.equals(question.gap(level), question.unit(level))
}

proof fn same_worlds_split_alike(
  split: Split,
  tree: Tree,
  same: Tree,
  level: Level,
  whole: Int,
  odds: [Odds],
) {
  require odds.size <= Size.max_items() and split.is_of(tree, level, whole, odds)
  require every world: [Bool] { holds(same, world) == holds(tree, world) }
  claim split.is_of(same, level, whole, odds)

  prove every happens: Bool {
    cases_when(tree, level, happens, odds) == cases_when(same, level, happens, odds)
  } by {
    spec cause = [Part { level, happens }][..]
    lemmas.same_worlds_have_same_cases(assuming(cause, tree), assuming(cause, same), odds, [])
  }
}

proof fn in_proportion(
  part: Int,
  whole: Int,
  part_cases: Int,
  whole_cases: Int,
  left: Int,
  right: Int,
) {
  require left > 0
    and right > 0
    and part * left == right * part_cases
    and whole * left == right * whole_cases
  claim part * whole_cases == whole * part_cases and (whole > 0) == (whole_cases > 0)
}

proof fn weights_give_answers(
  part: Split,
  whole: Split,
  level: Level,
  scale: Int,
  question: Question,
) {
  require scale > 0
    and part.is_of(question.joint, level, scale, question.odds)
    and whole.is_of(question.observed, level, scale, question.odds)
  claim level < question.odds.size
  claim part.with_it.value() * question.whole(level, true)
    == whole.with_it.value() * question.part(level, true)
  claim part.without_it.value() * question.whole(level, false)
    == whole.without_it.value() * question.part(level, false)
  claim (whole.with_it.value() > 0) == (question.whole(level, true) > 0)
  claim (whole.without_it.value() > 0) == (question.whole(level, false) > 0)

  spec odds = question.odds[level]
  spec all = cases(:leaf(true), question.odds, [])
  lemmas.everything_has_cases(question.odds, [])
  in_proportion(
    part.with_it.value(),
    whole.with_it.value(),
    question.part(level, true),
    question.whole(level, true),
    odds.share(true) * all,
    scale * odds.total.value(),
  )
  in_proportion(
    part.without_it.value(),
    whole.without_it.value(),
    question.part(level, false),
    question.whole(level, false),
    odds.share(false) * all,
    scale * odds.total.value(),
  )
}

proof fn distance_is_the_gap(
  gap: Fraction,
  with_it: Fraction,
  without_it: Fraction,
  level: Level,
  question: Question,
) {
  require question.whole(level, true) > 0 and question.whole(level, false) > 0
  require with_it.equals(question.part(level, true), question.whole(level, true))
  require without_it.equals(question.part(level, false), question.whole(level, false))
  require gap.equals(
    with_it.surplus(without_it).abs(),
    with_it.denominator.value() * without_it.denominator.value(),
  )
  claim is_gap(gap, level, question) and (gap.numerator.value() > 0) == (question.gap(level) > 0)

  spec below = with_it.denominator.value() * without_it.denominator.value()
  spec unit = question.unit(level)
  spec signed = question.part(level, true) * question.whole(level, false)
    - question.part(level, false) * question.whole(level, true)
  prove below > 0 and unit > 0
  prove with_it.surplus(without_it) * unit == below * signed
  prove (with_it.surplus(without_it) >= 0) == (signed >= 0)
  prove with_it.surplus(without_it).abs() * unit == below * question.gap(level)
  prove below * (gap.numerator.value() * unit)
    == below * (gap.denominator.value() * question.gap(level))
  prove gap.numerator.value() * unit == gap.denominator.value() * question.gap(level)
}

proof fn gaps_compare_alike(a: Ranked, b: Ranked, question: Question) {
  require question.matters(a.level)
    and question.matters(b.level)
    and is_gap(a.gap, a.level, question)
    and is_gap(b.gap, b.level, question)
  claim is_at_least(a.gap, b.gap) == not question.is_wider(b.level, a.level)

  spec units = question.unit(a.level) * question.unit(b.level)
  spec below = a.gap.denominator.value() * b.gap.denominator.value()
  spec lead =
    question.gap(a.level) * question.unit(b.level) - question.gap(b.level) * question.unit(a.level)
  prove units > 0 and below > 0
  prove a.gap.surplus(b.gap) * units == below * lead
}

proof fn unasked_fact_does_not_matter(level: Level, question: Question) {
  require never_asks(question.joint, level)
    and never_asks(question.observed, level)
    and question.odds.size <= Size.max_items()
  claim not question.matters(level)

  if level < question.odds.size {
    spec odds = question.odds[level]
    prove every happens: Bool {
      odds.total.value() * question.part(level, happens)
          == odds.share(happens) * cases(question.joint, question.odds, [])
        and odds.total.value() * question.whole(level, happens)
          == odds.share(happens) * cases(question.observed, question.odds, [])
    } by {
      lemmas.cases_of_a_first_part(
        [Part { level, happens }],
        question.joint,
        question.joint,
        question.odds,
      )
      lemmas.cases_of_a_first_part(
        [Part { level, happens }],
        question.observed,
        question.observed,
        question.odds,
      )
    }

    spec joint = cases(question.joint, question.odds, [])
    spec observed = cases(question.observed, question.odds, [])
    shares_of_one(question.part(level, true), question.part(level, false), joint, odds)
    shares_of_one(question.whole(level, true), question.whole(level, false), observed, odds)
  }
}

proof fn shares_of_one(with_it: Int, without_it: Int, count: Int, odds: Odds) {
  require odds.total.value() * with_it == odds.share(true) * count
    and odds.total.value() * without_it == odds.share(false) * count
  claim with_it * odds.share(false) == odds.share(true) * without_it
}

proof fn best_are_widest(
  best: [Ranked],
  seen: [Ranked],
  count: Int,
  levels: [Level],
  question: Question,
  names: Map<Part, Text>,
) {
  require is_best_of(best, seen, count) and question.odds.size <= Size.max_items()
  require every ranked in seen { ranked.is_right(question, names) }
  require every level in levels {
    if question.matters(level) {
      any ranked in seen { ranked.level == level }
    }
  }

  require weights.covers(levels, question.joint) and weights.covers(levels, question.observed)
  claim are_widest(best.map(ranked => ranked.level), count, question)
  claim every ranked in best { ranked.influence.describes(ranked.level, question, names) }

  spec listed = best.map(ranked => ranked.level)
  prove every level: Level {
    if not levels.has(level) { not question.matters(level) }
  } by {
    unasked_fact_does_not_matter(level, question)
  }

  prove every kept in best {
    every ranked in seen {
      is_at_least(kept.gap, ranked.gap) == not question.is_wider(ranked.level, kept.level)
    }
  } by {
    gaps_compare_alike(kept, ranked, question)
  }

  prove every at, kept in best {
    every ranked in seen {
      if question.is_wider(ranked.level, kept.level) { listed[..at].has(ranked.level) }
    }
  } by {
    prove not is_at_least(kept.gap, ranked.gap) and best.has(ranked)
  }
}
