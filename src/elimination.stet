// Solves a loop in which no way has two unknowns.
part of loops

// The condition that goes with each unknown of an equation, or with none.
type Row = Map<Int?, Id>

fn row_of(equation: Equation, edit diagram: Diagram, edit budget: Budget) -> Row {
  proved require equation.is_in(diagram) and equation.ways.all(way => way.unknowns.size <= 1)
  claim diagram.extends(old diagram)
  claim if succeeds { row_is_in(result, diagram) }
  claim if succeeds {
    every outcome: Outcome {
      row_fits(result, equation.atom, diagram, outcome) == equation.fits(old diagram, outcome)
    }
  }

  var grouped = Map<Int?, List<Id>>(), row = Row()
  for at, way in equation.ways {
    invariant every done in equation.ways[..at] {
      grouped.get(done.unknowns.first()) is some(ids) and ids.has(done.condition)
    }

    invariant every unknown, ids in grouped {
      every id in ids {
        any done in equation.ways { done.unknowns.first() == unknown and done.condition == id }
      }
    }

    grouped.get_or_insert(way.unknowns.first(), []).push(way.condition)
  }

  for unknown, conditions in grouped {
    invariant diagram.extends(old diagram) and row_is_in(row, diagram)
    invariant every key: Int? { row.has(key) == (grouped.has(key) and not _rest.has(key)) }
    invariant every key, id in row {
      every world: [Bool] {
        diagram.is_true(id, world)
          == any each in grouped[key] { (old diagram).is_true(each, world) }
      }
    }

    row[unknown] = diagram.any_of(conditions, edit budget)
  }

  prove every way in equation.ways {
    every world: [Bool] {
      if (old diagram).is_true(way.condition, world) {
        leads(row, way.unknowns.first(), diagram, world)
      }
    }
  }

  prove every unknown: Int? {
    every world: [Bool] {
      if leads(row, unknown, diagram, world) {
        any way in equation.ways {
          way.unknowns.first() == unknown and (old diagram).is_true(way.condition, world)
        }
      }
    }
  }

  prove every outcome: Outcome {
    row_fits(row, equation.atom, diagram, outcome) == equation.fits(old diagram, outcome)
  } by {
    same_ways_fit_alike(equation, old diagram, row, diagram, outcome)
  }

  row
}

// Adds a way to `later` for each in `row`, which also needs `factor`.
fn add_ways(edit later: Row, row: Row, factor: Id, edit diagram: Diagram, edit budget: Budget) {
  proved require row_is_in(later, diagram)
    and row_is_in(row, diagram)
    and factor < diagram.nodes.size
  claim diagram.extends(old diagram)
  claim if succeeds { row_is_in(later, diagram) }
  claim if succeeds {
    every unknown: Int? {
      every world: [Bool] {
        leads(later, unknown, diagram, world)
          == (leads(old later, unknown, old diagram, world)
            or ((old diagram).is_true(factor, world) and leads(row, unknown, old diagram, world)))
      }
    }
  }

  for unknown, condition in row {
    invariant diagram.extends(old diagram) and row_is_in(later, diagram)
    invariant every key: Int? {
      every world: [Bool] {
        leads(later, key, diagram, world)
          == (leads(old later, key, old diagram, world)
            or (not _rest.has(key)
              and (old diagram).is_true(factor, world)
              and leads(row, key, old diagram, world)))
      }
    }

    budget.spend(2)
    added = diagram.both(factor, condition, edit budget)
    edit total = later.get_or_insert(unknown, no)
    total = diagram.either(total, added, edit budget)
  }
}

// Puts an atom's row in place of that atom in the row of one of its users.
fn substitute(edit later: Row, atom: Int, row: Row, edit diagram: Diagram, edit budget: Budget) {
  proved require row_is_in(later, diagram) and row_is_in(row, diagram)
  claim diagram.extends(old diagram)
  claim if succeeds { row_is_in(later, diagram) }
  claim if succeeds {
    every user: Int {
      every outcome: Outcome {
        if row_fits(row, atom, old diagram, outcome)
            and row_fits(old later, user, old diagram, outcome) {
          row_fits(later, user, diagram, outcome)
        }
      }
    }
  }

  factor = later.swap_remove(atom) else return
  add_ways(edit later, row, factor, edit diagram, edit budget)
  prove every user: Int {
    every outcome: Outcome {
      if row_fits(row, atom, old diagram, outcome)
          and row_fits(old later, user, old diagram, outcome) {
        row_fits(later, user, diagram, outcome)
      }
    }
  } by {
    substituting_keeps_fit(old later, later, user, row, atom, old diagram, diagram, outcome)
  }
}

fn equation_of(atom: Int, row: Row) -> Equation {
  claim every diagram: Diagram {
    if row_is_in(row, diagram) { result.is_in(diagram) }
  }

  claim every diagram: Diagram {
    every outcome: Outcome {
      result.fits(diagram, outcome) == row_fits(row, atom, diagram, outcome)
    }
  }

  ways = row.map((unknown, condition) => Way {
    condition,
    unknowns: if unknown is some(other) { [other] } else { [] },
  })

  Equation { atom, ways }
}

// Gaussian elimination, for ways that have at most one unknown. It substitutes each equation into
// the later ones. That's far cheaper than iterating, whose half-finished conditions can be huge.
fn eliminate(equations: [Equation], edit diagram: Diagram, edit budget: Budget) -> List<Equation> {
  proved require all_in(equations, diagram)
  proved require equations.all(equation => equation.ways.all(way => way.unknowns.size <= 1))
  claim diagram.extends(old diagram)
  claim if succeeds { follow_from(result, diagram, equations, old diagram) }

  var rows = Map<Int, Row>(), users = users_of(equations), solved = List<Equation>()
  for equation in equations {
    invariant diagram.extends(old diagram)
      and rows_follow_from(rows, diagram, equations, old diagram)

    rows[equation.atom] = row_of(equation, edit diagram, edit budget)
  }

  for equation in equations {
    invariant diagram.extends(old diagram)
      and rows_follow_from(rows, diagram, equations, old diagram)
    invariant follow_from(solved, diagram, equations, old diagram)

    atom = equation.atom
    var row = rows.swap_remove(atom) else panic("each atom has one equation")
    drop_own_way(edit row, atom)
    for user in users.swap_remove(atom) else [] {
      invariant diagram.extends(old diagram)
        and rows_follow_from(rows, diagram, equations, old diagram)
      invariant follow_from(solved, diagram, equations, old diagram)
      invariant row_follows_from(row, atom, diagram, equations, old diagram)

      edit later = rows.get(user) else continue
      if not later.has(atom) { continue }
      for unknown, _ in row {
        if unknown is some(other) and not later.has(unknown) {
          users.get_or_insert(other, []).push(user)
        }
      }

      substitute(edit later, atom, row, edit diagram, edit budget)
    }

    solved.push(equation_of(atom, row))
  }

  solved
}

// A way that needs the atom itself adds nothing.
fn drop_own_way(edit row: Row, atom: Int) {
  claim every diagram: Diagram {
    if row_is_in(old row, diagram) { row_is_in(row, diagram) }
  }

  claim every diagram: Diagram {
    every outcome: Outcome {
      row_fits(row, atom, diagram, outcome) == row_fits(old row, atom, diagram, outcome)
    }
  }

  _ = row.swap_remove(atom)
}
