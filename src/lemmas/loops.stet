// Why eliminating and iterating keep the meaning of the equations.
part of loops

pub proof fn Equation.still_fits(self, before: Diagram, after: Diagram, outcome: Outcome) {
  about @fits(before, outcome), after.extends(before)

  require after.extends(before) and @is_in(before)

  claim @fits(after, outcome) == @fits(before, outcome)
}

proof fn Way.stays_open(self, values: Map<Int, Id>, before: Diagram, after: Diagram) {
  require after.extends(before) and @condition < before.nodes.size and before.has_all(values)
  claim every world: [Bool] {
    @is_open(values, after, world) == @is_open(values, before, world)
  }
}

spec fn row_is_in(row: Row, diagram: Diagram) -> Bool {
  every _, id in row { id < diagram.nodes.size }
}

spec fn leads(row: Row, unknown: Int?, diagram: Diagram, world: [Bool]) -> Bool {
  row.get(unknown) is some(id) and diagram.is_true(id, world)
}

// This is `Equation.fits`, for a row.
spec fn row_fits(row: Row, atom: Int, diagram: Diagram, outcome: Outcome) -> Bool {
  opaque
  outcome.has(atom) == any unknown: Int? {
    leads(row, unknown, diagram, outcome.world) and is_ready(unknown, atom, outcome)
  }
}

proof fn row_still_fits(row: Row, atom: Int, before: Diagram, after: Diagram, outcome: Outcome) {
  about row_fits(row, atom, before, outcome), after.extends(before)

  require after.extends(before) and row_is_in(row, before)

  claim row_fits(row, atom, after, outcome) == row_fits(row, atom, before, outcome)
}

proof fn same_ways_fit_alike(
  equation: Equation,
  earlier: Diagram,
  row: Row,
  diagram: Diagram,
  outcome: Outcome,
) {
  require every way in equation.ways { way.unknowns.size <= 1 }
  require every way in equation.ways {
    if earlier.is_true(way.condition, outcome.world) {
      leads(row, way.unknowns.first(), diagram, outcome.world)
    }
  }

  require every unknown: Int? {
    if leads(row, unknown, diagram, outcome.world) {
      any way in equation.ways {
        way.unknowns.first() == unknown and earlier.is_true(way.condition, outcome.world)
      }
    }
  }

  claim row_fits(row, equation.atom, diagram, outcome) == equation.fits(earlier, outcome)
}

spec fn is_ready(unknown: Int?, atom: Int, outcome: Outcome) -> Bool {
  if unknown is some(other) { outcome.precedes(other, atom) }
}

proof fn substituting_keeps_fit(
  before: Row,
  after: Row,
  user: Int,
  row: Row,
  atom: Int,
  earlier: Diagram,
  diagram: Diagram,
  outcome: Outcome,
) {
  require row_fits(row, atom, earlier, outcome) and row_fits(before, user, earlier, outcome)
  require every unknown: Int? {
    leads(after, unknown, diagram, outcome.world)
      == ((unknown != atom and leads(before, unknown, earlier, outcome.world))
        or (leads(before, atom, earlier, outcome.world)
          and leads(row, unknown, earlier, outcome.world)))
  }

  claim row_fits(after, user, diagram, outcome)
}

spec fn row_follows_from(
  row: Row,
  atom: Int,
  diagram: Diagram,
  given: [Equation],
  earlier: Diagram,
) -> Bool {
  row_is_in(row, diagram) and every outcome: Outcome {
    if all_fit(given, earlier, outcome) { row_fits(row, atom, diagram, outcome) }
  }
}

spec fn rows_follow_from(
  rows: Map<Int, Row>,
  diagram: Diagram,
  given: [Equation],
  earlier: Diagram,
) -> Bool {
  every atom, row in rows { row_follows_from(row, atom, diagram, given, earlier) }
}

spec fn Equation.is_listed_in(self, users: Map<Int, List<Int>>) -> Bool {
  every way in @ways {
    every unknown in way.unknowns { users.get(unknown) is some(atoms) and atoms.has(@atom) }
  }
}

// No value is true unless its atom holds.
spec fn is_modest(values: Map<Int, Id>, diagram: Diagram, outcome: Outcome) -> Bool {
  every atom, id in values {
    if diagram.is_true(id, outcome.world) { outcome.has(atom) }
  }
}

// Evaluating the equation again would add nothing to its atom's value.
spec fn Equation.is_settled(self, values: Map<Int, Id>, diagram: Diagram) -> Bool {
  opaque
  @is_known(values) and values.get(@atom) is some(id) and every world: [Bool] {
    if @is_open(values, diagram, world) { diagram.is_true(id, world) }
  }
}

proof fn Equation.stays_settled(
  self,
  values: Map<Int, Id>,
  later: Map<Int, Id>,
  before: Diagram,
  after: Diagram,
) {
  require after.extends(before) and @is_in(before) and before.has_all(values)
  require @is_settled(values, before) and later.get(@atom) == values.get(@atom)
  require every way in @ways {
    every unknown in way.unknowns { later.get(unknown) == values.get(unknown) }
  }

  claim @is_settled(later, after)
}

proof fn Equation.becomes_settled(
  self,
  values: Map<Int, Id>,
  later: Map<Int, Id>,
  before: Diagram,
  after: Diagram,
) {
  require after.extends(before) and @is_in(before) and before.has_all(values) and @is_known(values)
  require later.get(@atom) is some(id)
    and every world: [Bool] { after.is_true(id, world) == @is_open(values, before, world) }
  require every way in @ways {
    every unknown in way.unknowns { later.get(unknown) == values.get(unknown) }
  }

  claim @is_settled(later, after)
}

proof fn Equation.opens_only_if_it_holds(
  self,
  values: Map<Int, Id>,
  diagram: Diagram,
  outcome: Outcome,
) {
  require @fits(diagram, outcome) and is_modest(values, diagram, outcome)
  claim if @is_open(values, diagram, outcome.world) { outcome.has(@atom) }
}

// By induction on when the atom comes to hold.
proof fn settled_values_miss_nothing(
  equations: [Equation],
  values: Map<Int, Id>,
  diagram: Diagram,
  outcome: Outcome,
  stage: Int,
) {
  require all_fit(equations, diagram, outcome)
  require every atom, _ in values {
    any equation in equations {
      equation.atom == atom and equation.is_settled(values, diagram)
    }
  }

  decreases stage
  claim every atom, id in values {
    if 0 < outcome.stage(atom) <= stage { diagram.is_true(id, outcome.world) }
  }

  if stage > 0 {
    settled_values_miss_nothing(equations, values, diagram, outcome, stage - 1)
  }
}

pub proof fn Equation.opens_if_it_holds(
  self,
  values: Map<Int, Id>,
  diagram: Diagram,
  outcome: Outcome,
) {
  require @fits(diagram, outcome) and @is_known(values)
  require every atom, id in values { diagram.is_true(id, outcome.world) == outcome.has(atom) }
  claim @is_open(values, diagram, outcome.world) == outcome.has(@atom)
}
