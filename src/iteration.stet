// Solves any loop, though more slowly than elimination does.
part of loops

// The conditions start as `no` and grow until none changes.
fn iterate(equations: [Equation], edit diagram: Diagram, edit budget: Budget) -> List<Equation> {
  proved require all_in(equations, diagram)
  claim diagram.extends(old diagram)
  claim if succeeds { follow_from(result, diagram, equations, old diagram) }

  users = users_of(equations)
  var positions = Map<Int, Int>(), values = Map<Int, Id>(), stale = Worklist()
  for at, equation in equations {
    invariant stale.is_fresh()
    invariant every atom, position in positions {
      0 <= position < at and equations[position].atom == atom and stale.remembers(atom)
    }

    invariant every atom, id in values { id == no and positions.has(atom) }

    positions[equation.atom] = at
    values[equation.atom] = no
    stale.add(equation.atom)
  }

  loop {
    invariant diagram.extends(old diagram) and diagram.has_all(values) and stale.is_fresh()
    invariant every atom, _ in values { positions.has(atom) }
    invariant every outcome: Outcome {
      if all_fit(equations, old diagram, outcome) { is_modest(values, diagram, outcome) }
    }

    invariant every atom, at in positions {
      stale.remembers(atom) or equations[at].is_settled(values, diagram)
    }

    atom = stale.next_and_forget() else break
    spec before = diagram
    spec earlier = values
    equation = equations[positions[atom]]
    value = equation.evaluate(values, edit diagram, edit budget)
    prove every outcome: Outcome {
      if all_fit(equations, old diagram, outcome) and diagram.is_true(value, outcome.world) {
        outcome.has(atom)
      }
    } by {
      equation.opens_only_if_it_holds(values, before, outcome)
    }

    if value != values[atom] {
      values[atom] = value
      if users.get(atom) is some(affected) {
        budget.spend(affected.size)
        stale.add_all(affected)
      }
    }

    prove every other, at in positions {
      if not stale.remembers(other) { equations[at].is_settled(values, diagram) }
    } by {
      if other == atom {
        equation.becomes_settled(earlier, values, before, diagram)
      } else {
        equations[at].stays_settled(earlier, values, before, diagram)
      }
    }
  }

  prove every outcome: Outcome {
    every atom, id in values {
      if all_fit(equations, old diagram, outcome) {
        diagram.is_true(id, outcome.world) == outcome.has(atom)
      }
    }
  } by {
    settled_values_miss_nothing(equations, values, diagram, outcome, outcome.stage(atom))
  }

  equations.map(equation => Equation {
    atom: equation.atom,
    ways: [Way { condition: values[equation.atom], unknowns: [] }],
  })
}
