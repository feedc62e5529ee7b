// Solves the equations of atoms that depend on each other, as when water can flow both ways. It
// finds the least solution, so a loop proves nothing by itself.
import ./budget { Budget }
import ./diagram { Diagram, Id, no }
import ./outcomes { Outcome }
import ./worklist { Worklist }

part elimination, iteration, lemmas/loops

// One way for an atom to hold: the condition does, and so do all the unknowns, which are atoms.
pub data Way { condition: Id, unknowns: List<Int> }

// The atom holds if any of the ways does.
pub data Equation { atom: Int, ways: List<Way> }

pub fn Equation.unknowns(self) -> List<Int> { @ways.flat_map(way => way.unknowns) }

pub spec fn Equation.is_in(self, diagram: Diagram) -> Bool {
  every way in @ways { way.condition < diagram.nodes.size }
}

// The atom holds just if one of its ways did before it, so a loop can't hold itself up.
pub spec fn Equation.fits(self, diagram: Diagram, outcome: Outcome) -> Bool {
  opaque
  outcome.has(@atom) == any way in @ways { way.leads_to(@atom, diagram, outcome) }
}

pub spec fn Way.leads_to(self, atom: Int, diagram: Diagram, outcome: Outcome) -> Bool {
  diagram.is_true(@condition, outcome.world)
    and every unknown in @unknowns { outcome.precedes(unknown, atom) }
}

// The way holds in this world, if its unknowns have these values.
pub spec fn Way.is_open(self, values: Map<Int, Id>, diagram: Diagram, world: [Bool]) -> Bool {
  opaque
  diagram.is_true(@condition, world) and every unknown in @unknowns {
    values.get(unknown) is some(id) and diagram.is_true(id, world)
  }
}

fn Way.evaluate(self, values: Map<Int, Id>, edit diagram: Diagram, edit budget: Budget) -> Id {
  proved require @condition < diagram.nodes.size and diagram.has_all(values)
  claim diagram.extends(old diagram)
  claim if succeeds {
    result < diagram.nodes.size and @unknowns.all(atom => values.has(atom))
  }

  claim if succeeds {
    every world: [Bool] {
      diagram.is_true(result, world) == @is_open(values, old diagram, world)
    }
  }

  budget.spend(1 + @unknowns.size)
  parts = @unknowns.map(atom => values[atom]) + [@condition]
  prove every at, atom in @unknowns { values.get(atom) == parts[at] }
  diagram.all_of(parts, edit budget)
}

pub fn Equation.evaluate(
  self,
  values: Map<Int, Id>,
  edit diagram: Diagram,
  edit budget: Budget,
) -> Id {
  proved require @is_in(diagram) and diagram.has_all(values)
  claim diagram.extends(old diagram)
  claim if succeeds { result < diagram.nodes.size and @is_known(values) }
  claim if succeeds {
    every world: [Bool] {
      diagram.is_true(result, world) == @is_open(values, old diagram, world)
    }
  }

  var conditions = List<Id>()
  for at, way in @ways {
    invariant diagram.extends(old diagram) and conditions.size == at
    invariant every i in 0..at { conditions[i] < diagram.nodes.size }
    invariant every i in 0..at { @ways[i].unknowns.all(atom => values.has(atom)) }
    invariant every i in 0..at {
      every world: [Bool] {
        diagram.is_true(conditions[i], world) == @ways[i].is_open(values, old diagram, world)
      }
    }

    proof way.stays_open(values, old diagram, diagram)
    conditions.push(way.evaluate(values, edit diagram, edit budget))
  }

  diagram.any_of(conditions, edit budget)
}

pub spec fn Equation.is_open(self, values: Map<Int, Id>, diagram: Diagram, world: [Bool]) -> Bool {
  any way in @ways { way.is_open(values, diagram, world) }
}

pub spec fn Equation.is_known(self, values: Map<Int, Id>) -> Bool {
  every way in @ways { way.unknowns.all(atom => values.has(atom)) }
}

pub spec fn all_in(equations: [Equation], diagram: Diagram) -> Bool {
  every equation in equations { equation.is_in(diagram) }
}

pub spec fn all_fit(equations: [Equation], diagram: Diagram, outcome: Outcome) -> Bool {
  every equation in equations { equation.fits(diagram, outcome) }
}

// Every outcome that fits the given equations fits these too.
pub spec fn follow_from(
  equations: [Equation],
  diagram: Diagram,
  given: [Equation],
  earlier: Diagram,
) -> Bool {
  all_in(equations, diagram) and every outcome: Outcome {
    if all_fit(given, earlier, outcome) { all_fit(equations, diagram, outcome) }
  }
}

// Returns equations with the same least solution, in which an atom only depends on later ones. So
// the last atoms are the cheapest to evaluate, and should be those that are nearest the queries.
pub fn untangle(
  equations: [Equation],
  edit diagram: Diagram,
  edit budget: Budget,
) -> List<Equation> {
  proved require all_in(equations, diagram)
  claim diagram.extends(old diagram)
  claim if succeeds { follow_from(result, diagram, equations, old diagram) }

  if equations.all(equation => equation.ways.all(way => way.unknowns.size <= 1)) {
    eliminate(equations, edit diagram, edit budget)
  } else {
    iterate(equations, edit diagram, edit budget)
  }
}

// For each unknown, lists the atoms whose equations mention it.
fn users_of(equations: [Equation]) -> Map<Int, List<Int>> {
  claim every equation in equations { equation.is_listed_in(result) }

  var users = Map<Int, List<Int>>()
  for at, equation in equations {
    invariant every done in equations[..at] { done.is_listed_in(users) }

    unknowns = equation.unknowns()
    for i, unknown in unknowns {
      invariant every done in equations[..at] { done.is_listed_in(users) }
      invariant every done in unknowns[..i] {
        users.get(done) is some(atoms) and atoms.has(equation.atom)
      }

      users.get_or_insert(unknown, []).push(equation.atom)
    }
  }

  users
}
