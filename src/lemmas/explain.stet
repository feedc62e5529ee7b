// Why the causes that the search hands out are the leading explanations.
part of explain

proof fn weights_give_the_chance(
  chance: Fraction,
  cause: [Part],
  weight: Int,
  observed_weight: Int,
  goal: Goal,
) {
  require goal.whole > 0 and goal.cases(cause) > 0 and goal.weighs(cause, weight)
  require is_chance(observed_weight, goal.whole, goal.observed, goal.odds)
  require chance.equals(weight, goal.whole * observed_weight)
  claim chance.equals(goal.cases(cause), cases(goal.observed, goal.odds, []))

  spec square = goal.whole * goal.whole
  spec above = chance.numerator.value()
  spec below = chance.denominator.value()
  prove square > 0
    and square * (above * cases(goal.observed, goal.odds, []))
      == square * (below * goal.cases(cause))
}

proof fn the_next_is_likeliest(
  listed: [List<Part>],
  next: [Part],
  condition: Tree,
  observed: Tree,
  facts: Facts,
) {
  require are_likeliest(listed, condition, observed, facts)
  require is_minimal_cause(next, condition, facts.events)
    and cases_with(next, observed, facts.odds) > 0
    and not listed.has(next)
  require every other: [Part] {
    if is_minimal_cause(other, condition, facts.events)
        and cases_with(other, observed, facts.odds) > cases_with(next, observed, facts.odds) {
      listed.has(other)
    }
  }

  claim are_likeliest(listed + [next], condition, observed, facts)
}
