// Finds the observations that plainly can't all be true. It needs no diagram and takes no steps, so
// it doesn't matter how hard the others are.
import ./ground { GroundAtom, GroundObservation, Program }
import ./outcomes { Outcome }
import ./promises { shows }

// These are positions among the observations. However things turn out, one of those is false.
pub spec fn clash(culprits: [Int], program: Program) -> Bool {
  (every at in culprits { 0 <= at < program.observations.size }) and every outcome: Outcome {
    if outcome.obeys(program.atoms) {
      any at in culprits { not shows(outcome, program.observations[at]) }
    }
  }
}

// By atom and by whether it's said to hold, the first observation that says so.
type Firsts = Map<(Int, Bool), Int>

spec fn point_to(firsts: Firsts, observations: [GroundObservation]) -> Bool {
  every (atom, holds), at in firsts {
    observations.get(at) is some(seen) and seen.atom == atom and seen.observation.holds == holds
  }
}

spec fn are_firsts(firsts: Firsts, observations: [GroundObservation]) -> Bool {
  point_to(firsts, observations)
    and every seen in observations { firsts.has((seen.atom, seen.observation.holds)) }
}

fn firsts_of(observations: [GroundObservation]) -> Firsts {
  claim are_firsts(result, observations)

  var firsts = Firsts()
  for at, seen in observations {
    invariant are_firsts(firsts, observations[..at])

    _ = firsts.get_or_insert((seen.atom, seen.observation.holds), at)
  }

  firsts
}

spec fn follows_its_fact(atom: Int, atoms: [GroundAtom]) -> Bool {
  every outcome: Outcome {
    if outcome.obeys(atoms) { outcome.has(atom) == outcome.states(atoms, atom) }
  }
}

// No rule can make the atom hold.
fn is_plain(atom: Int, atoms: [GroundAtom]) -> Bool {
  claim if result { follows_its_fact(atom, atoms) }

  atoms[atom].bodies.all(body => body.needed.has(atom))
}

// Returns the positions of some observations of plain atoms that can't all be true, if there are
// any. The single ones are ruled out first, so that what follows has none to spare.
pub fn among_facts(program: Program) -> List<Int>? {
  claim if result is some(culprits) { clash(culprits, program) }

  atoms = program.atoms
  plain = firsts_of(program.observations).filter(((atom, _), _) => is_plain(atom, atoms))
  for (atom, holds), at in plain {
    chance = atoms[atom].chance
    if (if holds { chance.is_zero() } else { chance.is_one() }) { return [at] }
  }

  if opposites(plain) is some(pair) { return pair }

  for choice, alternatives in ground.alternatives_by_choice(atoms) {
    if within_choice(choice, alternatives, plain, program) is some(culprits) { return culprits }
  }

  none
}

// Finds two alternatives that are both observed, or else that they're all ruled out.
fn within_choice(choice: Int, alternatives: [Int], plain: Firsts, program: Program) -> List<Int>? {
  proved require ground.lists_choice(alternatives, choice, program.atoms) and alternatives.size > 0
  proved require point_to(plain, program.observations)
  proved require every (atom, _), _ in plain { follows_its_fact(atom, program.atoms) }
  claim if result is some(culprits) { clash(culprits, program) }

  if alternatives.any(atom => not program.atoms[atom].is_uncertain_fact()) {
    panic("only an uncertain alternative has its choice's number")
  }

  picked = alternatives.filter(atom => plain.has((atom, true)))
  if picked is [first, second, ..] { return [plain[(first, true)], plain[(second, true)]] }
  if alternatives.any(atom => not plain.has((atom, false))) { return none }
  alternatives.map(atom => plain[(atom, false)])
}

pub spec fn has_both_ways(observations: [GroundObservation]) -> Bool {
  any a in observations {
    any b in observations {
      a.atom == b.atom and a.observation.holds != b.observation.holds
    }
  }
}

// Returns the positions of two observations that say opposite things of one atom, if there are any.
// One of them may be impossible by itself.
pub fn both_ways(program: Program) -> List<Int>? {
  claim (result is not none) == has_both_ways(program.observations)
  claim if result is some(culprits) { clash(culprits, program) }

  opposites(firsts_of(program.observations))
}

fn opposites(firsts: Firsts) -> List<Int>? {
  for (atom, holds), at in firsts {
    if firsts.get((atom, not holds)) is some(other) { return [at, other] }
  }

  none
}
