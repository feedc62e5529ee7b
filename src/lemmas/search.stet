// What the search's candidates stand for, and why it hands out the likeliest cause first.
part of search

// Following the links back from `last` gives these parts.
spec fn spells(links: [Link], last: Int?, chosen: [Part]) -> Bool {
  if last is some(at) {
    0 <= at < links.size and links[at].chosen == chosen
  } else {
    chosen.size == 0
  }
}

// The cause is one of the ways to complete these parts.
spec fn Partial.covers(self, cause: [Part]) -> Bool {
  opaque
  @chosen.is_prefix_of(cause) and @rest.has(cause[@chosen.size..])
}

// A cause's chance is that of the parts so far, times that of the rest.
spec fn Partial.weighs(self, weight: Int, goal: Goal) -> Bool {
  opaque
  every cause: [Part] {
    if @covers(cause) {
      goal.cases(cause) * goal.whole
        == weight * cases_with(cause[@chosen.size..], @observed, goal.odds)
    }
  }
}

spec fn Partial.is_within(self, bound: Int, goal: Goal) -> Bool {
  opaque
  (every cause: [Part] {
    if @covers(cause) {
      goal.cases(cause) * (goal.whole * goal.whole) <= bound * cases(:leaf(true), goal.odds, [])
    }
  }) and if @rest == :empty_cause { goal.weighs(@chosen, bound) }
}

spec fn Candidate.is_right(
  self,
  links: [Link],
  causes: Causes,
  diagram: Diagram,
  goal: Goal,
) -> Bool {
  spells(links, @last_link, @meaning.chosen)
    and @rest < causes.splits.size
    and @meaning.rest == causes.families[@rest]
    and @observed < diagram.nodes.size
    and @meaning.observed == diagram.trees[@observed]
    and @weight.value() > 0
    and @meaning.weighs(@weight.value(), goal)
}

// The cause goes on with this part, and then with one of the family.
spec fn Partial.covers_with(self, part: Part, family: Family, cause: [Part]) -> Bool {
  @chosen.is_prefix_of(cause)
    and cause.size > @chosen.size
    and cause[@chosen.size] == part
    and family.has(cause[@chosen.size + 1..])
}

spec fn Partial.can_take(self, part: Part, family: Family) -> Bool {
  opaque
  starts_at(family, part.level + 1) and every cause: [Part] {
    if @covers_with(part, family, cause) { @covers(cause) }
  }
}

proof fn Partial.splits_three_ways(
  self,
  level: Level,
  silent: Family,
  misses: Family,
  happens: Family,
  weight: Int,
  goal: Goal,
) {
  require @rest == :split(level, silent, misses, happens) and @weighs(weight, goal)
  require starts_at(silent, level + 1)
    and starts_at(misses, level + 1)
    and starts_at(happens, level + 1)
  claim every cause: [Part] {
    Int(@covers(cause))
      == Int(Partial { ..self, rest: silent }.covers(cause))
        + Int(@covers_with(Part { level, happens: false }, misses, cause))
        + Int(@covers_with(Part { level, happens: true }, happens, cause))
  }

  claim Partial { ..self, rest: silent }.weighs(weight, goal)
  claim @can_take(Part { level, happens: false }, misses)
    and @can_take(Part { level, happens: true }, happens)
}

proof fn Partial.taking_a_part(
  self,
  part: Part,
  child: Partial,
  weight: Int,
  child_weight: Int,
  goal: Goal,
) {
  require @weighs(weight, goal) and @can_take(part, child.rest) and child.chosen == @chosen + [part]
  require part.level < goal.odds.size <= Size.max_items()
  require agree_given(child.observed, @observed, part.level, part.happens)
    and never_asks(child.observed, part.level)
  require child_weight * goal.odds[part.level].total.value()
    == weight * goal.odds[part.level].share(part.happens)
  claim every cause: [Part] { child.covers(cause) == @covers_with(part, child.rest, cause) }
  claim child.weighs(child_weight, goal)

  prove every cause: [Part] { child.covers(cause) == @covers_with(part, child.rest, cause) }
  prove every cause: [Part] {
    if child.covers(cause) {
      goal.cases(cause) * goal.whole
        == child_weight * cases_with(cause[child.chosen.size..], child.observed, goal.odds)
    }
  } by {
    spec tail = cause[@chosen.size..]
    lemmas.cases_of_a_first_part(tail, @observed, child.observed, goal.odds)
    moving_a_share(
      goal.odds[part.level].share(part.happens),
      goal.odds[part.level].total.value(),
      weight,
      child_weight,
      cases_with(tail, @observed, goal.odds),
      cases_with(tail[1..], child.observed, goal.odds),
    )
  }
}

proof fn moving_a_share(
  share: Int,
  total: Int,
  weight: Int,
  child_weight: Int,
  count: Int,
  child_count: Int,
) {
  require total > 0
    and child_weight * total == weight * share
    and total * count == share * child_count
  claim weight * count == child_weight * child_count
}

proof fn Partial.bounding(self, weight: Int, rest_bound: Int, goal: Goal) {
  require @weighs(weight, goal)
    and weight > 0
    and goal.whole > 0
    and @chosen.size <= Size.max_items()
  require is_bound(rest_bound, goal.whole, @rest, @observed, goal.odds)
  require if @rest == :empty_cause { is_chance(rest_bound, goal.whole, @observed, goal.odds) }
  claim @is_within(weight * rest_bound, goal)
  claim if rest_bound == 0 {
    every cause: [Part] {
      if @covers(cause) { goal.cases(cause) <= 0 }
    }
  }

  spec all = cases(:leaf(true), goal.odds, [])
  prove every cause: [Part] {
    if @covers(cause) {
      goal.cases(cause) * (goal.whole * goal.whole) <= weight * rest_bound * all
    }
  }

  if @rest == :empty_cause {
    prove @covers(@chosen)
    prove goal.cases(@chosen) * goal.whole == weight * cases(@observed, goal.odds, [])
  }
}

proof fn whole_cause_leads(best: Partial, bound: Int, goal: Goal) {
  require best.rest == :empty_cause and best.is_within(bound, goal) and bound > 0 and goal.whole > 0
  claim goal.cases(best.chosen) > 0 and goal.weighs(best.chosen, bound)
  claim every cause: [Part] { best.covers(cause) == (cause == best.chosen) }

  lemmas.everything_has_cases(goal.odds, [])
}

proof fn Search.none_waits_above(self, found: [Part], bound: Int) {
  require @goal.whole > 0 and @goal.weighs(found, bound)
  require every queued in @queue.items() {
    queued.bound.value() <= bound
      and queued.candidate.meaning.is_within(queued.bound.value(), @goal)
  }

  claim every cause: [Part] {
    @waiting(cause) == 0 or @goal.cases(cause) <= @goal.cases(found)
  }

  spec all = cases(:leaf(true), @goal.odds, [])
  spec square = @goal.whole * @goal.whole
  lemmas.everything_has_cases(@goal.odds, [])
  prove every cause: [Part] {
    @waiting(cause) == 0 or @goal.cases(cause) <= @goal.cases(found)
  } by {
    if @queue.items().first_where(each => each.candidate.meaning.covers(cause)) is some(queued) {
      prove @goal.cases(cause) * square <= queued.bound.value() * all
    }
  }
}
