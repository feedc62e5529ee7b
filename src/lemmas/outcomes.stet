// Why every world has an outcome, and why a loop with no source stays dry.
part of outcomes

proof fn dry_until(program: [GroundAtom], ring: [Int], outcome: Outcome, stage: Int) {
  require outcome.obeys(program)
  require every atom in ring {
    program.get(atom) is some(found)
      and not outcome.states(program, atom)
      and every body in found.bodies {
        any needed in body.needed { ring.has(needed) }
      }
  }

  decreases stage
  claim every atom in ring { not (0 < outcome.stage(atom) <= stage) }

  if stage > 0 { dry_until(program, ring, outcome, stage - 1) }
}

// A choice that has no levels may go any way, so this takes its first alternative.
spec fn happens_for(atom: Int, world: [Bool], program: [GroundAtom], facts: Facts) -> Bool {
  if facts.parts.get(atom) is some(part) { return facts.events.picks(world, part) }
  program.get(atom) is some(found)
    and program.find_where(each => each.choice == found.choice) == atom
}

proof fn picks_one_of_each(happened: [Bool], world: [Bool], program: [GroundAtom], facts: Facts) {
  require facts.belong_to(program) and program.size <= Size.max_items()
  require every atom in 0..program.size {
    happens_in(happened, atom) == happens_for(atom, world, program, facts)
  }

  claim has_one_of_each(happened, program)

  prove every atom, found in program {
    if found.choice is not none {
      any picked in 0..program.size { is_only_one(picked, atom, happened, program) }
    }
  } by {
    if facts.parts.get(atom) is some(part) {
      spec final = facts.events.picked(world, facts.events.first(part.level))
      prove facts.is_used(final) and facts.names.has(final)
      prove every picked, its_part in facts.parts {
        if its_part == final { is_only_one(picked, atom, happened, program) }
      } by {
        prove are_rivals(program, atom, picked)
        prove every other in 0..program.size {
          if are_rivals(program, atom, other) and happens_in(happened, other) { other == picked }
        } by {
          prove facts.parts.has(other)
          prove facts.is_part_of(facts.parts[other], other, program)

          // Both happen, so the world picks both their parts.
          facts.events.picks_at_most_one(world, final, facts.parts[other])
        }
      }
    } else if program.find_where(each => each.choice == found.choice) is some(picked) {
      prove every other in 0..program.size {
        if are_rivals(program, atom, other) { not facts.parts.has(other) }
      }

      prove is_only_one(picked, atom, happened, program)
    }
  }
}

pub proof fn layers_give_outcomes(program: [GroundAtom], layers: [u32], facts: Facts) {
  require is_layered(program, layers) and program.size <= Size.max_items()
  require facts.belong_to(program)
  claim covers_every_world(program, facts)

  prove every world: [Bool] {
    any outcome: Outcome { outcome.is_of(program, facts) and outcome.world == world }
  } by {
    spec happened =
      range_list(0, program.size).map(atom => happens_for(atom, world, program, facts))

    picks_one_of_each(happened, world, program, facts)
    spec start = Outcome { happened, stages: range_list(0, program.size).map(_ => 0), world }

    finish(program, layers, start, 0, 0)
  }
}

// Each atom that holds has a reason, and the layers below this one are complete.
spec fn Outcome.is_under_way(self, program: [GroundAtom], layers: [u32], layer: Int) -> Bool {
  layers.size == program.size and every atom in 0..program.size {
    if @has(atom) {
      layers[atom] <= layer and @has_reason(program, atom)
    } else {
      layers[atom] >= layer or not @has_reason(program, atom)
    }
  }
}

// Makes one atom hold at a time, from the lowest layer up, until none is left that should.
proof fn finish(program: [GroundAtom], layers: [u32], so_far: Outcome, layer: Int, time: Int) {
  require is_layered(program, layers) and so_far.is_under_way(program, layers, layer)
  require has_one_of_each(so_far.happened, program)
  require so_far.stages.size == program.size and every stage in so_far.stages { 0 <= stage <= time }
  require 0 <= time <= program.size - so_far.stages.count(stage => stage == 0)
    and 0 <= layer <= 1 << 32
  decreases ((1 << 32) - layer, program.size - time)
  claim any outcome: Outcome {
    outcome.obeys(program) and outcome.happened == so_far.happened and outcome.world == so_far.world
  }

  if layer == 1 << 32 {
    prove so_far.obeys(program)
  } else if range_list(0, program.size).first_where(
    each => layers[each] == layer and not so_far.has(each) and so_far.has_reason(program, each)
  ) is some(atom) {
    prove so_far.stages[atom] == 0 and so_far.stages.count(stage => stage == 0) > 0
    spec next = Outcome { ..so_far, stages: so_far.stages.with_item_at(atom, time + 1) }
    prove every other in 0..program.size {
      if layers[other] < layer or so_far.has(other) or other == atom {
        next.has_reason(program, other) == so_far.has_reason(program, other)
      }
    } by {
      prove every body in program[other].bodies {
        if so_far.meets(body, other) { next.meets(body, other) }
      }
    }

    finish(program, layers, next, layer, time + 1)
  } else {
    finish(program, layers, so_far, layer + 1, time)
  }
}
