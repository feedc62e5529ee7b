// Why the observations' condition is `no` just when they're impossible.
part of promises

// Each level happens just if its own atom does.
spec fn has_levels_of(world: [Bool], happened: [Bool], facts: Facts) -> Bool {
  every atom, part in facts.parts {
    if part.happens { happens_in(world, part.level) == happens_in(happened, atom) }
  }
}

proof fn what_happened_is_picked(
  atom: Int,
  part: Part,
  happened: [Bool],
  world: [Bool],
  atoms: [GroundAtom],
  facts: Facts,
) {
  require facts.belong_to(atoms)
    and has_one_of_each(happened, atoms)
    and has_levels_of(world, happened, facts)
  require facts.parts.get(atom) == part and happens_in(happened, atom)
  claim facts.events.picks(world, part)

  prove every level: Level {
    if facts.events.first(part.level) <= level <= part.level
        and Part { level, happens: true } != part {
      not happens_in(world, level)
    }
  } by {
    spec earlier = Part { level, happens: true }
    prove facts.is_used(earlier) and facts.names.has(earlier)

    // That level is a rival alternative's, which didn't happen.
    prove every other, its_part in facts.parts {
      if its_part == earlier { not happens_in(happened, other) }
    }
  }
}

proof fn levels_pick_what_happened(
  happened: [Bool],
  world: [Bool],
  atoms: [GroundAtom],
  facts: Facts,
) {
  require facts.belong_to(atoms)
    and has_one_of_each(happened, atoms)
    and has_levels_of(world, happened, facts)
  claim every atom, part in facts.parts {
    facts.events.picks(world, part) == happens_in(happened, atom)
  }

  prove every atom, part in facts.parts {
    facts.events.picks(world, part) == happens_in(happened, atom)
  } by {
    if happens_in(happened, atom) {
      what_happened_is_picked(atom, part, happened, world, atoms, facts)
    } else if atoms[atom].choice is not none and facts.events.picks(world, part) {
      prove every picked in 0..atoms.size {
        if are_rivals(atoms, atom, picked) and happens_in(happened, picked) { picked == atom }
      }
    }
  }
}

// Each level of an outcome's world can be filled in from what happened.
proof fn has_a_world(outcome: Outcome, atoms: [GroundAtom], facts: Facts) {
  require outcome.obeys(atoms) and facts.belong_to(atoms)
  claim any other: Outcome { other.is_of(atoms, facts) and other.stages == outcome.stages }

  spec world = range_list(0, facts.odds.size).map(level => {
    any atom, part in facts.parts {
      part.level == level and part.happens and happens_in(outcome.happened, atom)
    }
  })

  levels_pick_what_happened(outcome.happened, world, atoms, facts)
  spec other = Outcome { ..outcome, world }

  prove other.is_of(atoms, facts)
}

pub proof fn conflict_holds_for_any_order(impossible: Impossible, program: Program, facts: Facts) {
  require facts.belong_to(program.atoms)
  require every outcome: Outcome {
    if outcome.is_of(program.atoms, facts) {
      any seen in program.observations {
        impossible.observations.has(seen.observation) and not shows(outcome, seen)
      }
    }
  }

  claim is_conflict(impossible, program) and not is_possible(program)

  prove every outcome: Outcome {
    if outcome.obeys(program.atoms) {
      any seen in program.observations {
        impossible.observations.has(seen.observation) and not shows(outcome, seen)
      }
    }
  } by {
    has_a_world(outcome, program.atoms, facts)
  }
}

pub proof fn cases_make_it_possible(observed: Tree, program: Program, facts: Facts) {
  require covers_every_world(program.atoms, facts) and means_observed(observed, program, facts)
  require cases(observed, facts.odds, []) > 0
  claim is_possible(program)

  lemmas.cases_come_from_a_world(observed, facts.odds, [])
}

// The levels that come after a choice has been decided aren't part of how things turn out.
proof fn alike_world_will_do(outcome: Outcome, world: [Bool], atoms: [GroundAtom], facts: Facts) {
  require outcome.is_of(atoms, facts)
  require every part: Part {
    facts.events.picks(outcome.world, part) == facts.events.picks(world, part)
  }

  claim Outcome { ..outcome, world }.is_of(atoms, facts)
}

// The condition only depends on which atoms hold.
spec fn is_about_atoms(tree: Tree, atoms: [GroundAtom], facts: Facts) -> Bool {
  every a: Outcome {
    every b: Outcome {
      if a.is_of(atoms, facts) and b.is_of(atoms, facts) and a.stages == b.stages {
        holds(tree, a.world) == holds(tree, b.world)
      }
    }
  }
}

proof fn conditions_of_atoms_suit(tree: Tree, atoms: [GroundAtom], facts: Facts) {
  require covers_every_world(atoms, facts) and is_about_atoms(tree, atoms, facts)
  claim facts.events.suit(tree)

  prove every outcome: Outcome {
    every world: [Bool] {
      if outcome.is_of(atoms, facts) and every part: Part {
        facts.events.picks(outcome.world, part) == facts.events.picks(world, part)
      } {
        holds(tree, outcome.world) == holds(tree, world)
      }
    }
  } by {
    alike_world_will_do(outcome, world, atoms, facts)
  }
}

pub proof fn observations_suit(observed: Tree, program: Program, facts: Facts) {
  require covers_every_world(program.atoms, facts) and means_observed(observed, program, facts)
  claim facts.events.suit(observed)

  conditions_of_atoms_suit(observed, program.atoms, facts)
}

pub proof fn instances_suit(
  name: Str,
  condition: Tree,
  query: GroundQuery,
  atoms: [GroundAtom],
  facts: Facts,
) {
  require covers_every_world(atoms, facts) and is_instance(name, condition, query, atoms, facts)
  claim facts.events.suit(condition)

  conditions_of_atoms_suit(condition, atoms, facts)
}
