// Finds that an atom always holds, or never does, from the certain facts alone. It misses what
// takes a look at the cases, as `a, not a` does, but it needs no diagram.
import ./budget { Budget, Steps }
import ./ground { Body, GroundAtom }
import ./outcomes { Outcome }

// By atom, whether it holds.
type Verdicts = Map<Int, Bool>

pub spec fn is_always(holds: Bool, atom: Int, atoms: [GroundAtom]) -> Bool {
  every outcome: Outcome {
    if outcome.obeys(atoms) { outcome.has(atom) == holds }
  }
}

spec fn are_right(known: Verdicts, atoms: [GroundAtom]) -> Bool {
  every atom, holds in known { is_always(holds, atom, atoms) }
}

// Returns whether the root holds, if it finds in that many steps that this is always the same.
pub fn verdict(root: Int, atoms: [GroundAtom], steps: Steps) -> Bool? {
  claim if result is some(holds) { is_always(holds, root, atoms) }

  // allow(slow-guard): there's one root
  needed = ground.dependencies(atoms).postorder([root])
  var known = Verdicts(), budget = Budget(steps)
  loop {
    invariant are_right(known, atoms)

    if judge(root, atoms, known) is some(holds) { return holds }
    count = known.size
    for atom in needed {
      invariant are_right(known, atoms)

      budget.spend(1 + atoms[atom].conditions().size) catch _ { return none }
      if judge(atom, atoms, known) is some(holds) { known[atom] = holds }
    }

    if known.size == count { return none }
  }
}

fn judge(atom: Int, atoms: [GroundAtom], known: Verdicts) -> Bool? {
  claim if are_right(known, atoms) and result is some(holds) { is_always(holds, atom, atoms) }

  GroundAtom { chance, bodies, .. } = atoms[atom]
  if chance.is_one() or bodies.any(body => is_met(body, known)) { return true }
  if chance.is_zero() and bodies.all(body => is_ruled_out(body, known)) { return false }
  none
}

fn is_met(body: Body, known: Verdicts) -> Bool {
  body.needed.all(atom => known.get(atom) == true)
    and body.denied.all(atom => known.get(atom) == false)
}

fn is_ruled_out(body: Body, known: Verdicts) -> Bool {
  body.needed.any(atom => known.get(atom) == false)
    or body.denied.any(atom => known.get(atom) == true)
}
