// Why the observations' condition is `no` just when they're impossible.
part of promises

// Each level of an outcome's world can be filled in from what happened.
proof fn has_a_world(outcome: Outcome, program: [GroundAtom], facts: Facts) {
  require outcome.obeys(program) and facts.belong_to(program)
  claim any other: Outcome {
    other.is_of(program, facts) and other.stages == outcome.stages
  }

  spec other = Outcome { ..outcome, world: [] }

  prove every atom in 0..program.size {
    other.has_reason(program, atom) == outcome.has_reason(program, atom)
  }

  prove other.is_of(program, facts)
}

pub proof fn conflict_holds_for_any_order(impossible: Impossible, program: Program, facts: Facts) {
  require facts.belong_to(program.atoms)
  require every outcome: Outcome {
    if outcome.is_of(program.atoms, facts) {
      any seen in program.observations {
        impossible.observations.has(seen.observation) and not shows(outcome, seen)
      }
    }
  }

  claim is_conflict(impossible, program) and not is_possible(program)

  prove every outcome: Outcome {
    if outcome.obeys(program.atoms) {
      any seen in program.observations {
        impossible.observations.has(seen.observation) and not shows(outcome, seen)
      }
    }
  } by {
    has_a_world(outcome, program.atoms, facts)
  }
}

pub proof fn cases_make_it_possible(observed: Tree, program: Program, facts: Facts) {
  require covers_every_world(program.atoms, facts) and means_observed(observed, program, facts)
  require cases(observed, facts.odds, []) > 0
  claim is_possible(program)

  lemmas.cases_come_from_a_world(observed, facts.odds, [])
}
