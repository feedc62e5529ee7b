fn chance_of(diagram: Diagram, odds: [Odds], id: Id) -> Text {
  var budget = Budget(100_000_000), weights = Weights(diagram, Events(), odds, [id], edit budget)
  ratio(weights.weigh(diagram, odds, id, edit budget), weights.whole, edit budget).exact_text()
}

test "two routes that share a cause aren't independent" {
  var diagram = Diagram(), budget = Budget(100)
  odds = [Fraction.of(1, 10), Fraction.of(1, 2), Fraction.of(1, 3)].map(chance => Odds.of(chance))
  (power_cut, north, south) = (diagram.fact(0), diagram.fact(1), diagram.fact(2))
  by_north = diagram.both(power_cut, north, edit budget)
  by_south = diagram.both(power_cut, south, edit budget)
  flood = diagram.either(by_north, by_south, edit budget)
  expect chance_of(diagram, odds, by_south) == "1/30"
  expect chance_of(diagram, odds, flood) == "1/15"
  expect chance_of(diagram, odds, no) == "0" and chance_of(diagram, odds, yes) == "1"
}

test "a condition can depend on the most facts that are allowed, and no more" {
  var diagram = Diagram(), budget = Budget(1_000_000), all = yes
  odds = List.filled(max_facts + 1, Odds.of(Fraction.of(1, 2)))
  for level in reverse 1..=max_facts {
    all = diagram.both(diagram.fact(u32(level)), all, edit budget)
  }

  expect chance_of(diagram, odds, all) == "1/{Nat.from_u64(1).shl(max_facts)}"
  deeper = diagram.both(diagram.fact(0), all, edit budget)
  expect chance_of(diagram, odds, deeper) fails TooManyFacts {}
}
