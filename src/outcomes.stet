// What a model's rules mean. The claims use these definitions, and the program never runs them.
import ./facts { Facts }
import ./ground { Body, GroundAtom, are_rivals, is_layered }
import ./meaning { Tree, happens_in, holds }

part lemmas/outcomes

// One way that things can turn out.
pub data Outcome {
  happened: List<Bool>,  // By atom, whether its own fact happens, if that's uncertain.
  stages: List<Int>,     // By atom, when it comes to hold, from 1 on. It's 0 if it never does.
  world: List<Bool>,     // What happened again, but by level, as the diagram sees it.
}

pub spec fn Outcome.stage(self, atom: Int) -> Int { @stages.get(atom) else 0 }

pub spec fn Outcome.has(self, atom: Int) -> Bool { @stage(atom) > 0 }

// The atom holds, and does so before the other one, if that ever does.
pub spec fn Outcome.precedes(self, atom: Int, other: Int) -> Bool {
  @has(atom) and (not @has(other) or @stage(atom) < @stage(other))
}

// The atom's own fact is certain, or it's uncertain and happened.
pub spec fn Outcome.states(self, atoms: [GroundAtom], atom: Int) -> Bool {
  atoms.get(atom) is some(found)
    and (found.chance.equals(1, 1)
      or (not found.chance.equals(0, 1) and happens_in(@happened, atom)))
}

pub spec fn Outcome.meets(self, body: Body, head: Int) -> Bool {
  (every atom in body.needed { @precedes(atom, head) })
    and every atom in body.denied { not @has(atom) }
}

pub spec fn Outcome.has_reason(self, atoms: [GroundAtom], atom: Int) -> Bool {
  atoms.get(atom) is some(found)
    and (@states(atoms, atom) or any body in found.bodies { @meets(body, atom) })
}

// Of the alternatives of this atom's choice, just the one that's picked happens.
pub spec fn is_only_one(picked: Int, atom: Int, happened: [Bool], atoms: [GroundAtom]) -> Bool {
  are_rivals(atoms, atom, picked) and every other in 0..atoms.size {
    if are_rivals(atoms, atom, other) { happens_in(happened, other) == (other == picked) }
  }
}

// Exactly one alternative of each choice happens.
pub spec fn has_one_of_each(happened: [Bool], atoms: [GroundAtom]) -> Bool {
  opaque
  every atom, found in atoms {
    if found.choice is not none {
      any picked in 0..atoms.size { is_only_one(picked, atom, happened, atoms) }
    }
  }
}

// An atom holds just if its own fact says so, or one of its rules does. What the rule needs has to
// hold first, so water can't come from nowhere. Logicians call this a stable model.
pub spec fn Outcome.obeys(self, atoms: [GroundAtom]) -> Bool {
  opaque
  has_one_of_each(@happened, atoms)
    and every atom in 0..atoms.size { @has(atom) == @has_reason(atoms, atom) }
}

// The world picks just the facts that happened. A fact that has no level may go either way.
pub spec fn Outcome.is_of(self, atoms: [GroundAtom], facts: Facts) -> Bool {
  opaque
  @obeys(atoms) and every atom, part in facts.parts {
    facts.events.picks(@world, part) == happens_in(@happened, atom)
  }
}

// The condition holds just when the atom does, however things turn out.
pub spec fn means(condition: Tree, atom: Int, atoms: [GroundAtom], facts: Facts) -> Bool {
  opaque
  every outcome: Outcome {
    if outcome.is_of(atoms, facts) { holds(condition, outcome.world) == outcome.has(atom) }
  }
}

// Every world has an outcome, so what's said of all outcomes isn't empty.
pub spec fn covers_every_world(atoms: [GroundAtom], facts: Facts) -> Bool {
  opaque
  every world: [Bool] {
    any outcome: Outcome { outcome.is_of(atoms, facts) and outcome.world == world }
  }
}

// How often a rule is written, and where, makes no difference to what can happen.
pub proof fn repeating_rules_changes_nothing(
  atoms: [GroundAtom],
  repeated: [GroundAtom],
  outcome: Outcome,
) {
  require repeated.size == atoms.size
  require every atom, found in atoms {
    repeated[atom].chance == found.chance
      and repeated[atom].choice == found.choice
      and (every body in found.bodies { repeated[atom].bodies.has(body) })
      and every body in repeated[atom].bodies { found.bodies.has(body) }
  }

  claim outcome.obeys(repeated) == outcome.obeys(atoms)
}

// A loop proves nothing by itself: if every way to prove any of some atoms needs one of them, then
// none of them holds.
pub proof fn water_needs_a_source(atoms: [GroundAtom], ring: [Int], outcome: Outcome) {
  require outcome.obeys(atoms)
  require every atom in ring {
    atoms.get(atom) is some(found)
      and not outcome.states(atoms, atom)
      and every body in found.bodies {
        any needed in body.needed { ring.has(needed) }
      }
  }

  claim every atom in ring { not outcome.has(atom) }

  prove every atom in ring { not outcome.has(atom) } by {
    dry_until(atoms, ring, outcome, outcome.stage(atom))
  }
}
