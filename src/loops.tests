// Evaluates untangled equations, which only works if each depends on later ones alone.
fn values_of(equations: [Equation], edit diagram: Diagram, edit budget: Budget) -> Map<Int, Id> {
  var values = Map<Int, Id>()
  for equation in reverse equations {
    values[equation.atom] = equation.evaluate(values, edit diagram, edit budget)
  }

  values
}

type Few = Int where 0 <= it < 5

// Each link has a fact, and comes from another atom or from outside the loop.
test "eliminating and iterating find the same solution" (links: List<(Few, Few?, Few)>) {
  var diagram = Diagram(), budget = Budget(10_000_000)
  var equations = List.filled_by(5, atom => Equation { atom, ways: [] })
  for (atom, source, level) in links {
    unknowns: List<Int> = if source is some(other) { [other] } else { [] }
    equations[atom].ways.push(Way { condition: diagram.fact(u32(level)), unknowns })
  }

  eliminated = eliminate(equations, edit diagram, edit budget)
  iterated = iterate(equations, edit diagram, edit budget)
  expect values_of(eliminated, edit diagram, edit budget)
    == values_of(iterated, edit diagram, edit budget)
}
