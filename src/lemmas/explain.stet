// Why the causes that the search hands out are the leading explanations.
part of explain

proof fn weights_give_the_chance(
  chance: Fraction,
  cause: [Part],
  weight: Int,
  observed_weight: Int,
  goal: Goal,
) {
  require goal.whole > 0 and goal.cases(cause) > 0 and goal.weighs(cause, weight)
  require is_chance(observed_weight, goal.whole, goal.observed, goal.odds)
  require chance.equals(weight, goal.whole * observed_weight)
  claim chance.equals(goal.cases(cause), cases(goal.observed, goal.odds, []))

  spec square = goal.whole * goal.whole
  spec above = chance.numerator.value()
  spec below = chance.denominator.value()
  prove square > 0
    and square * (above * cases(goal.observed, goal.odds, []))
      == square * (below * goal.cases(cause))
}

proof fn the_next_is_likeliest(
  listed: [List<Part>],
  next: [Part],
  condition: Tree,
  observed: Tree,
  facts: Facts,
) {
  require are_likeliest(listed, condition, observed, facts)
  require is_minimal_cause(next, condition, facts.events)
    and cases_with(next, observed, facts.odds) > 0
    and not listed.has(next)
  require every other: [Part] {
    if is_minimal_cause(other, condition, facts.events)
        and cases_with(other, observed, facts.odds) > cases_with(next, observed, facts.odds) {
      listed.has(other)
    }
  }

  claim are_likeliest(listed + [next], condition, observed, facts)
}

proof fn whole_cause_fits(cause: [Part], events: Events, due: Int?, world: [Bool]) {
  require is_whole(cause, events, due)
  decreases cause.size
  claim picks_all(world, cause, events)
    == (meaning.fits(world, cause) and (cause.size == 0 or events.reaches(world, cause[0].level)))

  if cause.size > 0 {
    spec rest = cause[1..]
    whole_cause_fits(
      rest,
      events,
      if events.is_final(cause[0]) { none } else { cause[0].level + 1 },
      world,
    )
  }
}

proof fn whole_cause_decides_once(cause: [Part], events: Events, from: Int, due: Int?) {
  require is_rising(cause, from) and is_whole(cause, events, due)
  decreases cause.size
  claim has_one_name_each(cause, events)

  if cause.size > 0 {
    spec level = cause[0].level
    whole_cause_decides_once(
      cause[1..],
      events,
      level + 1,
      if events.is_final(cause[0]) { none } else { level + 1 },
    )
  }
}
