// Finds the observations that plainly can't all be true. It needs no diagram and takes no steps, so
// it doesn't matter how hard the others are.
import ./ground { GroundAtom, GroundObservation, Program }
import ./outcomes { Outcome }
import ./promises { shows }

// These are positions among the observations. However things turn out, one of those is false.
pub spec fn clash(culprits: [Int], program: Program) -> Bool {
  (every at in culprits { 0 <= at < program.observations.size }) and every outcome: Outcome {
    if outcome.obeys(program.atoms) {
      any at in culprits { not shows(outcome, program.observations[at]) }
    }
  }
}

// By atom and by whether it's said to hold, the first observation that says so.
type Firsts = Map<(Int, Bool), Int>

spec fn are_firsts(firsts: Firsts, observations: [GroundObservation]) -> Bool {
  (every (atom, holds), at in firsts {
    observations.get(at) is some(seen) and seen.atom == atom and seen.observation.holds == holds
  }) and every seen in observations { firsts.has((seen.atom, seen.observation.holds)) }
}

fn firsts_of(observations: [GroundObservation]) -> Firsts {
  claim are_firsts(result, observations)

  var firsts = Firsts()
  for at, seen in observations {
    invariant are_firsts(firsts, observations[..at])

    _ = firsts.get_or_insert((seen.atom, seen.observation.holds), at)
  }

  firsts
}

// No rule can make the atom hold, so it holds just if its own fact happens.
fn is_plain(atom: Int, atoms: [GroundAtom]) -> Bool {
  claim if result {
    every outcome: Outcome {
      if outcome.obeys(atoms) { outcome.has(atom) == outcome.states(atoms, atom) }
    }
  }

  atoms[atom].bodies.all(body => body.needed.has(atom))
}

// Returns the positions of some observations of plain atoms that can't all be true, if there are
// any. The single ones are ruled out first, so that what follows has none to spare.
pub fn among_facts(program: Program) -> List<Int>? {
  claim if result is some(culprits) { clash(culprits, program) }

  atoms = program.atoms
  plain = firsts_of(program.observations).filter(((atom, _), _) => is_plain(atom, atoms))
  for (atom, holds), at in plain {
    chance = atoms[atom].chance
    if (if holds { chance.is_zero() } else { chance.is_one() }) { return [at] }
  }

  if opposites(plain) is some(pair) { return pair }

  for _, alternatives in ground.alternatives_by_choice(atoms) {
    picked = alternatives.filter_map(atom => plain.get((atom, true)))
    if picked.size > 1 { return copy picked.sorted()[..2] }
    denied = alternatives.filter_map(atom => plain.get((atom, false)))
    if denied.size == alternatives.size { return denied.sorted() }
  }

  none
}

pub spec fn has_both_ways(observations: [GroundObservation]) -> Bool {
  any a in observations {
    any b in observations {
      a.atom == b.atom and a.observation.holds != b.observation.holds
    }
  }
}

// Returns the positions of two observations that say opposite things of one atom, if there are any.
// One of them may be impossible by itself.
pub fn both_ways(program: Program) -> List<Int>? {
  claim (result is not none) == has_both_ways(program.observations)
  claim if result is some(culprits) { clash(culprits, program) }

  opposites(firsts_of(program.observations))
}

fn opposites(firsts: Firsts) -> List<Int>? {
  for (atom, holds), at in firsts {
    if firsts.get((atom, not holds)) is some(other) { return [at, other] }
  }

  none
}
