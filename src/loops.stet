// Solves the equations of atoms that depend on each other, as when water can flow both ways. It
// finds the least solution, so a loop proves nothing by itself.
import ./budget { Budget }
import ./diagram { Diagram, Id, no }
import ./worklist { Worklist }

// One way for an atom to hold: the condition does, and so do all the unknowns, which are atoms.
pub data Way { condition: Id, unknowns: List<Int> }

// The atom holds if any of the ways does.
pub data Equation { atom: Int, ways: List<Way> }

pub fn Equation.unknowns(self) -> List<Int> { @ways.flat_map(way => way.unknowns) }

pub fn Equation.evaluate(
  self,
  value_of: fn(Int) -> Id,
  edit diagram: Diagram,
  edit budget: Budget,
) -> Id {
  conditions = @ways.map(way => {
    budget.spend(1 + way.unknowns.size)
    diagram.all_of(way.unknowns.map(atom => value_of(atom)) + [way.condition], edit budget)
  })

  diagram.any_of(conditions, edit budget)
}

// Returns equations with the same least solution, in which an atom only depends on later ones. So
// the last atoms are the cheapest to evaluate, and should be those that are nearest the queries.
pub fn untangle(
  equations: [Equation],
  edit diagram: Diagram,
  edit budget: Budget,
) -> List<Equation> {
  if equations.all(equation => equation.ways.all(way => way.unknowns.size <= 1)) {
    eliminate(equations, edit diagram, edit budget)
  } else {
    iterate(equations, edit diagram, edit budget)
  }
}

// The condition that goes with each unknown of an equation, or with none.
type Row = Map<Int?, Id>

fn row_of(equation: Equation, edit diagram: Diagram, edit budget: Budget) -> Row {
  var grouped = Map<Int?, List<Id>>(), row = Row()
  for way in equation.ways {
    grouped.get_or_insert(way.unknowns.first(), []).push(way.condition)
  }

  for unknown, conditions in grouped { row[unknown] = diagram.any_of(conditions, edit budget) }
  row
}

// Gaussian elimination, for ways that have at most one unknown. It substitutes each equation into
// the later ones. That's far cheaper than iterating, whose half-finished conditions can be huge.
fn eliminate(equations: [Equation], edit diagram: Diagram, edit budget: Budget) -> List<Equation> {
  var rows = Map<Int, Row>(), users = users_of(equations), solved = List<Equation>()
  for equation in equations {
    rows[equation.atom] = row_of(equation, edit diagram, edit budget)
  }

  for equation in equations {
    atom = equation.atom
    var row = rows.swap_remove(atom) else panic("each atom has one equation")
    _ = row.swap_remove(atom)  // A way that needs the atom itself adds nothing.
    for user in users.swap_remove(atom) else [] {
      edit later = rows.get(user) else continue
      factor = later.swap_remove(atom) else continue
      for unknown, condition in row {
        budget.spend(2)
        if unknown is some(other) and not later.has(unknown) {
          users.get_or_insert(other, []).push(user)
        }

        edit total = later.get_or_insert(unknown, no)
        total = diagram.either(total, diagram.both(factor, condition, edit budget), edit budget)
      }
    }

    ways = row.map((unknown, condition) => Way {
      condition,
      unknowns: if unknown is some(other) { [other] } else { [] },
    })

    solved.push(Equation { atom, ways })
  }

  solved
}

// The conditions start as `no` and grow until none changes.
fn iterate(equations: [Equation], edit diagram: Diagram, edit budget: Budget) -> List<Equation> {
  users = users_of(equations)
  positions = Map.of_pairs(List.filled_by(equations.size, at => (equations[at].atom, at)))
  var values = List.filled(equations.size, no), stale = Worklist()
  for equation in equations { stale.add(equation.atom) }
  while stale.next() is some(atom) {
    stale.forget(atom)
    at = positions[atom]
    value = equations[at].evaluate(unknown => values[positions[unknown]], edit diagram, edit budget)
    if value == values[at] { continue }

    values[at] = value
    affected = users.get(atom) else continue
    budget.spend(affected.size)
    for user in affected { stale.add(user) }
  }

  List.filled_by(equations.size, at => Equation {
    atom: equations[at].atom,
    ways: [Way { condition: values[at], unknowns: [] }],
  })
}

// For each unknown, lists the atoms whose equations mention it.
fn users_of(equations: [Equation]) -> Map<Int, List<Int>> {
  var users = Map<Int, List<Int>>()
  for equation in equations {
    for unknown in equation.unknowns() { users.get_or_insert(unknown, []).push(equation.atom) }
  }

  users
}
