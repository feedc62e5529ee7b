// Finds the observations that plainly can't all be true. It takes none of the limit's steps, and it
// doesn't matter how hard the other observations and the queries are.
import ./attempts
import ./budget { Budget }
import ./ground { GroundAtom, GroundObservation, Grounded, Program }
import ./outcomes { Outcome }
import ./promises { is_conflict, is_possible, shows }
import ./results { Impossible }
import ./settled

// An atom that's observed both ways is reported at once, so narrowing that down gets few steps.
const steps_for_a_pair = 1_000_000

pub fn check(grounded: Grounded) {
  claim if fails Impossible(found) {
    not is_possible(grounded.without_queries()) and is_conflict(found, grounded.without_queries())
  }

  claim if has_both_ways(grounded.observations) { fails }

  if among_facts(grounded) is some(culprits) {
    fail Impossible.at(culprits.sorted(), grounded.observations)
  }

  pair = both_ways(grounded) else return

  // If the atom always holds, or never does, one of the two is to spare. The certain facts may show
  // that, and otherwise a diagram for just these two may.
  observations = pair.map(at => grounded.observations[at])
  always = settled.verdict(observations[0].atom, grounded.atoms, steps_for_a_pair)
  if always is none {
    both = Program { atoms: grounded.atoms, queries: [], observations }
    attempts.check_observations_alone(both, Budget(steps_for_a_pair))
  }

  culprits = pair.filter(at => always != grounded.observations[at].observation.holds)

  // What's left out is always true, so the rest still can't be.
  prove clash(culprits, grounded)
  fail Impossible.at(culprits, grounded.observations)
}

// These are positions among the observations. However things turn out, one of those is false.
spec fn clash(culprits: [Int], grounded: Grounded) -> Bool {
  (every at in culprits { 0 <= at < grounded.observations.size }) and every outcome: Outcome {
    if outcome.obeys(grounded.atoms) {
      any at in culprits { not shows(outcome, grounded.observations[at]) }
    }
  }
}

// By atom and by whether it's said to hold, the first observation that says so.
type Firsts = Map<(Int, Bool), Int>

spec fn point_to(firsts: Firsts, observations: [GroundObservation]) -> Bool {
  every (atom, holds), at in firsts {
    observations.get(at) is some(seen) and seen.atom == atom and seen.observation.holds == holds
  }
}

spec fn are_firsts(firsts: Firsts, observations: [GroundObservation]) -> Bool {
  point_to(firsts, observations)
    and every seen in observations { firsts.has((seen.atom, seen.observation.holds)) }
}

fn firsts_of(observations: [GroundObservation]) -> Firsts {
  claim are_firsts(result, observations)

  var firsts = Firsts()
  for at, seen in observations {
    invariant are_firsts(firsts, observations[..at])

    _ = firsts.get_or_insert((seen.atom, seen.observation.holds), at)
  }

  firsts
}

spec fn follows_its_fact(atom: Int, atoms: [GroundAtom]) -> Bool {
  every outcome: Outcome {
    if outcome.obeys(atoms) { outcome.has(atom) == outcome.states(atoms, atom) }
  }
}

// No rule can make the atom hold.
fn is_plain(atom: Int, atoms: [GroundAtom]) -> Bool {
  claim if result { follows_its_fact(atom, atoms) }

  atoms[atom].bodies.all(body => body.needed.has(atom))
}

// Returns the positions of some observations of plain atoms that can't all be true, if there are
// any. The single ones are ruled out first, so that what follows has none to spare.
fn among_facts(grounded: Grounded) -> List<Int>? {
  claim if result is some(culprits) { clash(culprits, grounded) }

  atoms = grounded.atoms
  plain = firsts_of(grounded.observations).filter(((atom, _), _) => is_plain(atom, atoms))
  for (atom, holds), at in plain {
    chance = atoms[atom].chance
    if (if holds { chance.is_zero() } else { chance.is_one() }) { return [at] }
  }

  if opposites(plain) is some(pair) { return pair }

  for choice, alternatives in ground.alternatives_by_choice(atoms) {
    if within_choice(choice, alternatives, plain, grounded) is some(culprits) { return culprits }
  }

  none
}

// Finds two alternatives that are both observed, or else that they're all ruled out.
fn within_choice(
  choice: Int,
  alternatives: [Int],
  plain: Firsts,
  grounded: Grounded,
) -> List<Int>? {
  proved require ground.lists_choice(alternatives, choice, grounded.atoms) and alternatives.size > 0
  proved require point_to(plain, grounded.observations)
  proved require every (atom, _), _ in plain { follows_its_fact(atom, grounded.atoms) }
  claim if result is some(culprits) { clash(culprits, grounded) }

  if alternatives.any(atom => not grounded.atoms[atom].is_uncertain_fact()) {
    panic("only an uncertain alternative has its choice's number")
  }

  picked = alternatives.filter(atom => plain.has((atom, true)))
  if picked is [first, second, ..] { return [plain[(first, true)], plain[(second, true)]] }
  if alternatives.any(atom => not plain.has((atom, false))) { return none }
  alternatives.map(atom => plain[(atom, false)])
}

pub spec fn has_both_ways(observations: [GroundObservation]) -> Bool {
  any a in observations {
    any b in observations {
      a.atom == b.atom and a.observation.holds != b.observation.holds
    }
  }
}

// Returns the positions of two observations that say opposite things of one atom, if there are any.
// One of them may be impossible by itself.
fn both_ways(grounded: Grounded) -> List<Int>? {
  claim (result is not none) == has_both_ways(grounded.observations)
  claim if result is some(culprits) { clash(culprits, grounded) }

  opposites(firsts_of(grounded.observations))
}

fn opposites(firsts: Firsts) -> List<Int>? {
  for (atom, holds), at in firsts {
    if firsts.get((atom, not holds)) is some(other) { return [at, other] }
  }

  none
}
