// Why every world has an outcome, and why a loop with no source stays dry.
part of outcomes

proof fn dry_until(atoms: [GroundAtom], ring: [Int], outcome: Outcome, stage: Int) {
  require outcome.obeys(atoms)
  require every atom in ring {
    atoms.get(atom) is some(found)
      and not outcome.states(atoms, atom)
      and every body in found.bodies {
        any needed in body.needed { ring.has(needed) }
      }
  }

  decreases stage
  claim every atom in ring { not (0 < outcome.stage(atom) <= stage) }

  if stage > 0 { dry_until(atoms, ring, outcome, stage - 1) }
}

// A choice that has no levels may go any way, so this takes its first alternative.
spec fn happens_for(atom: Int, world: [Bool], atoms: [GroundAtom], facts: Facts) -> Bool {
  if facts.parts.get(atom) is some(part) { return facts.events.picks(world, part) }
  atoms.get(atom) is some(found) and atoms.find_where(each => each.choice == found.choice) == atom
}

proof fn picks_one_of_each(happened: [Bool], world: [Bool], atoms: [GroundAtom], facts: Facts) {
  require facts.belong_to(atoms) and atoms.size <= Size.max_items()
  require every atom in 0..atoms.size {
    happens_in(happened, atom) == happens_for(atom, world, atoms, facts)
  }

  claim has_one_of_each(happened, atoms)

  prove every atom, found in atoms {
    if found.choice is not none {
      any picked in 0..atoms.size { is_only_one(picked, atom, happened, atoms) }
    }
  } by {
    if facts.parts.get(atom) is some(part) {
      spec final = facts.events.picked(world, facts.events.first(part.level))
      prove facts.is_used(final) and facts.names.has(final)
      prove every picked, its_part in facts.parts {
        if its_part == final { is_only_one(picked, atom, happened, atoms) }
      } by {
        prove are_rivals(atoms, atom, picked)
        prove every other in 0..atoms.size {
          if are_rivals(atoms, atom, other) and happens_in(happened, other) { other == picked }
        } by {
          prove facts.parts.has(other)
          prove facts.is_part_of(facts.parts[other], other, atoms)

          // Both happen, so the world picks both their parts.
          facts.events.picks_at_most_one(world, final, facts.parts[other])
        }
      }
    } else if atoms.find_where(each => each.choice == found.choice) is some(picked) {
      prove every other in 0..atoms.size {
        if are_rivals(atoms, atom, other) { not facts.parts.has(other) }
      }

      prove is_only_one(picked, atom, happened, atoms)
    }
  }
}

pub proof fn layers_give_outcomes(atoms: [GroundAtom], layers: [u32], facts: Facts) {
  require is_layered(atoms, layers) and atoms.size <= Size.max_items()
  require facts.belong_to(atoms)
  claim covers_every_world(atoms, facts)

  prove every world: [Bool] {
    any outcome: Outcome { outcome.is_of(atoms, facts) and outcome.world == world }
  } by {
    spec happened = range_list(0, atoms.size).map(atom => happens_for(atom, world, atoms, facts))

    picks_one_of_each(happened, world, atoms, facts)
    spec start = Outcome { happened, stages: range_list(0, atoms.size).map(_ => 0), world }

    finish(atoms, layers, start, 0, 0)
  }
}

// Each atom that holds has a reason, and the layers below this one are complete.
spec fn Outcome.is_under_way(self, atoms: [GroundAtom], layers: [u32], layer: Int) -> Bool {
  layers.size == atoms.size and every atom in 0..atoms.size {
    if @has(atom) {
      layers[atom] <= layer and @has_reason(atoms, atom)
    } else {
      layers[atom] >= layer or not @has_reason(atoms, atom)
    }
  }
}

// Makes one atom hold at a time, from the lowest layer up, until none is left that should.
proof fn finish(atoms: [GroundAtom], layers: [u32], so_far: Outcome, layer: Int, time: Int) {
  require is_layered(atoms, layers) and so_far.is_under_way(atoms, layers, layer)
  require has_one_of_each(so_far.happened, atoms)
  require so_far.stages.size == atoms.size and every stage in so_far.stages { 0 <= stage <= time }
  require 0 <= time <= atoms.size - so_far.stages.count(stage => stage == 0)
    and 0 <= layer <= 1 << 32
  decreases ((1 << 32) - layer, atoms.size - time)
  claim any outcome: Outcome {
    outcome.obeys(atoms) and outcome.happened == so_far.happened and outcome.world == so_far.world
  }

  if layer == 1 << 32 {
    prove so_far.obeys(atoms)
  } else if range_list(0, atoms.size).first_where(
    each => layers[each] == layer and not so_far.has(each) and so_far.has_reason(atoms, each)
  ) is some(atom) {
    prove so_far.stages[atom] == 0 and so_far.stages.count(stage => stage == 0) > 0
    spec next = Outcome { ..so_far, stages: so_far.stages.with_item_at(atom, time + 1) }
    prove every other in 0..atoms.size {
      if layers[other] < layer or so_far.has(other) or other == atom {
        next.has_reason(atoms, other) == so_far.has_reason(atoms, other)
      }
    } by {
      prove every body in atoms[other].bodies {
        if so_far.meets(body, other) { next.meets(body, other) }
      }
    }

    finish(atoms, layers, next, layer, time + 1)
  } else {
    finish(atoms, layers, so_far, layer + 1, time)
  }
}
