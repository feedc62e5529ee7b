// Why the equations of a program's atoms mean what its rules do.
part of proofs

spec fn is_right(equation: Equation, diagram: Diagram, atoms: [GroundAtom], facts: Facts) -> Bool {
  equation.is_in(diagram) and every outcome: Outcome {
    if outcome.is_of(atoms, facts) { equation.fits(diagram, outcome) }
  }
}

pub proof fn Proofs.stays_sound(self, before: Diagram, after: Diagram) {
  about @is_sound(before), after.extends(before)

  require @is_sound(before) and after.extends(before)

  claim @is_sound(after)
}

proof fn ways_fit(
  equation: Equation,
  own: Way,
  ways: [Way],
  diagram: Diagram,
  atoms: [GroundAtom],
  outcome: Outcome,
) {
  require 0 <= equation.atom < atoms.size and outcome.obeys(atoms)
  require equation.ways == [own] + ways and ways.size == atoms[equation.atom].bodies.size
  require own.leads_to(equation.atom, diagram, outcome) == outcome.states(atoms, equation.atom)
  require every i, way in ways {
    is_way_of(way, atoms[equation.atom].bodies[i], equation.atom, diagram, outcome)
  }

  claim equation.fits(diagram, outcome)
}

// The way doesn't ask that what's outside the loop holds before the head, so it can be weaker.
spec fn is_way_of(way: Way, body: Body, head: Int, diagram: Diagram, outcome: Outcome) -> Bool {
  if outcome.meets(body, head) {
    way.leads_to(head, diagram, outcome)
  } else {
    outcome.has(head) or not way.leads_to(head, diagram, outcome)
  }
}

spec fn Proofs.stands_for(self, way: Way, body: Body, head: Int, diagram: Diagram) -> Bool {
  way.condition < diagram.nodes.size and every outcome: Outcome {
    if outcome.is_of(@atoms, @facts) { is_way_of(way, body, head, diagram, outcome) }
  }
}
