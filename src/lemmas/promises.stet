// Why the observations' condition is `no` just when they're impossible.
part of promises

// Each level of an outcome's world can be filled in from what happened.
proof fn has_a_world(outcome: Outcome, program: [GroundAtom], order: [Int]) {
  require outcome.obeys(program) and order.size <= Size.max_items()
  claim any other: Outcome {
    other.is_of(program, order) and other.stages == outcome.stages
  }

  spec other = Outcome {
    ..outcome,
    world: order.map(atom => meaning.happens_in(outcome.happened, atom)),
  }

  prove every atom in 0..program.size {
    other.has_reason(program, atom) == outcome.has_reason(program, atom)
  }

  prove other.is_of(program, order)
}

pub proof fn conflict_holds_for_any_order(impossible: Impossible, program: Program, order: [Int]) {
  require order.size <= Size.max_items()
  require every outcome: Outcome {
    if outcome.is_of(program.atoms, order) {
      any seen in program.observations {
        impossible.observations.has(seen.observation) and not shows(outcome, seen)
      }
    }
  }

  claim is_conflict(impossible, program) and not is_possible(program)

  prove every outcome: Outcome {
    if outcome.obeys(program.atoms) {
      any seen in program.observations {
        impossible.observations.has(seen.observation) and not shows(outcome, seen)
      }
    }
  } by {
    has_a_world(outcome, program.atoms, order)
  }
}

pub proof fn cases_make_it_possible(observed: Tree, program: Program, facts: Facts) {
  require covers_every_world(program.atoms, facts.atoms)
    and means_observed(observed, program, facts.atoms)
  require cases(observed, facts.odds, []) > 0
  claim is_possible(program)

  lemmas.cases_come_from_a_world(observed, facts.odds, [])
}
