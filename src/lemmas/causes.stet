// Why a condition's minimal causes can be found a node at a time.
part of causes

spec fn is_difference(rest: Family, all: Family, unwanted: Family) -> Bool {
  every cause: [Part] {
    rest.has(cause) == (all.has(cause) and not unwanted.has(cause))
  }
}

// The cause says nothing of the event, or that's left out.
spec fn is_silent(cause: [Part], event: Level, events: Events, left_out: Level?) -> Bool {
  left_out == event or every part in cause { events.first(part.level) != event }
}

// To guarantee the condition whichever way the event goes is to guarantee `any_way`.
spec fn is_regardless(any_way: Tree, tree: Tree, event: Level, events: Events) -> Bool {
  opaque
  every cause: [Part] {
    every left_out: Level? {
      if is_silent(cause, event, events, left_out) {
        guarantees(cause, tree, events, left_out) == guarantees(cause, any_way, events, left_out)
      }
    }
  }
}

// The same, for all of some conditions together.
spec fn are_branches(
  ids: [Id],
  diagram: Diagram,
  tree: Tree,
  event: Level,
  events: Events,
) -> Bool {
  opaque
  (every id in ids { id < diagram.nodes.size }) and every cause: [Part] {
    every left_out: Level? {
      if is_silent(cause, event, events, left_out) {
        guarantees(cause, tree, events, left_out)
          == every id in ids { guarantees(cause, diagram.trees[id], events, left_out) }
      }
    }
  }
}

// A cause that's silent about the event and guarantees `any_way` guarantees the branch too.
spec fn is_enough_for(any_way: Tree, branch: Tree, event: Level, events: Events) -> Bool {
  opaque
  every cause: [Part] {
    every left_out: Level? {
      if is_silent(cause, event, events, left_out)
          and guarantees(cause, any_way, events, left_out) {
        guarantees(cause, branch, events, left_out)
      }
    }
  }
}

// These are the condition's branches at the level.
spec fn is_question(tree: Tree, level: Level, low: Tree, high: Tree) -> Bool {
  agree_given(low, tree, level, false)
    and agree_given(high, tree, level, true)
    and is_ordered(low, level + 1)
    and is_ordered(high, level + 1)
}

// The cause decides an event from this level on, and has no other event to spare. Nor can it spare
// this one, which would take a guarantee of `any_way`.
spec fn decides(cause: [Part], level: Level, tree: Tree, any_way: Tree, events: Events) -> Bool {
  opaque
  is_rising(cause, level)
    and is_whole(cause, events, level)
    and guarantees(cause, tree, events, none)
    and not guarantees(cause, any_way, events, events.first(level))
    and every part in cause {
      events.first(part.level) == events.first(level)
        or not guarantees(cause, tree, events, events.first(part.level))
    }
}

// The family has the rest of each such cause that begins with the part.
spec fn lists_rests(family: Family, part: Part, tree: Tree, any_way: Tree, events: Events) -> Bool {
  opaque
  every cause: [Part] {
    if cause.size > 0 and cause[0] == part {
      family.has(cause[1..]) == decides(cause, part.level, tree, any_way, events)
    }
  }
}

spec fn Causes.are_rests(
  self,
  set: SetId,
  part: Part,
  tree: Tree,
  any_way: Tree,
  events: Events,
) -> Bool {
  set < @splits.size
    and @splits[set].level > part.level
    and lists_rests(@families[set], part, tree, any_way, events)
}

proof fn some_world_fits(cause: [Part], from: Int) {
  require is_rising(cause, from)
  decreases cause.size
  claim any world: [Bool] { fits(world, cause) }

  if cause.size > 0 {
    some_world_fits(cause[1..], cause[0].level + 1)
    prove every world: [Bool] {
      if fits(world, cause[1..]) {
        any other: [Bool] { fits(other, cause) }
      }
    } by {
      prove fits(lemmas.changed(world, cause[0].level, cause[0].happens), cause)
    }
  }
}

pub proof fn causes_of_leaves(events: Events) {
  claim lists_causes(:nothing, :leaf(false), events)
    and lists_causes(:empty_cause, :leaf(true), events)

  prove every cause: [Part] {
    if is_rising(cause, 0) { not guarantees(cause, :leaf(false), events, none) }
  } by {
    some_world_fits(cause, 0)
  }
}

// The levels above `level` are as in one world, and the rest as in the other.
spec fn spliced(above: [Bool], below: [Bool], level: Level) -> [Bool] {
  opaque

  claim result.size == max(above.size, below.size)
  claim every i: Int {
    happens_in(result, i) == if i < level { happens_in(above, i) } else { happens_in(below, i) }
  }

  range_list(0, max(above.size, below.size))
    .map(i => if i < level { happens_in(above, i) } else { happens_in(below, i) })
}

proof fn holds_ignores_above(tree: Tree, from: Int, above: [Bool], below: [Bool], level: Level) {
  require is_ordered(tree, from) and level <= from
  claim holds(tree, spliced(above, below, level)) == holds(tree, below)

  if tree is :ask(asked, low, high) {
    holds_ignores_above(low, asked + 1, above, below, level)
    holds_ignores_above(high, asked + 1, above, below, level)
  }
}

// If a cause guarantees a condition, then it does so whatever it says of an event above it.
proof fn earlier_event_is_spare(cause: [Part], tree: Tree, event: Level, events: Events) {
  require cause.size > 0
    and cause[0].level < event
    and is_ordered(tree, event)
    and events.is_first(event)
  claim not is_minimal_cause(cause, tree, events)

  spec spare = events.first(cause[0].level)
  if is_rising(cause, 0) and guarantees(cause, tree, events, none) {
    some_world_fits(cause, 0)
    prove every fitting: [Bool] {
      if fits(fitting, cause) { guarantees(cause, tree, events, spare) }
    } by {
      prove every world: [Bool] {
        if fits_but(world, cause, events, spare) { holds(tree, world) }
      } by {
        holds_ignores_above(tree, event, fitting, world, event)
      }
    }
  }
}

// A cause that's silent about an event has to guarantee both branches at each of its levels.
proof fn silence_needs_both(tree: Tree, level: Level, low: Tree, high: Tree, events: Events) {
  require is_question(tree, level, low, high)
  claim every cause: [Part] {
    every left_out: Level? {
      if is_silent(cause, events.first(level), events, left_out) {
        guarantees(cause, tree, events, left_out)
          == (guarantees(cause, low, events, left_out)
            and guarantees(cause, high, events, left_out))
      }
    }
  }

  lemmas.never_asks_above(low, level + 1, level)
  lemmas.never_asks_above(high, level + 1, level)
  prove every cause: [Part] {
    every left_out: Level? {
      every world: [Bool] {
        if is_silent(cause, events.first(level), events, left_out)
            and guarantees(cause, tree, events, left_out)
            and fits_but(world, cause, events, left_out) {
          holds(low, world) and holds(high, world)
        }
      }
    }
  } by {
    prove fits_but(lemmas.changed(world, level, false), cause, events, left_out)
      and fits_but(lemmas.changed(world, level, true), cause, events, left_out)
    lemmas.holds_ignores(low, level, world, lemmas.changed(world, level, false))
    lemmas.holds_ignores(high, level, world, lemmas.changed(world, level, true))
  }
}

// One that says how a level goes only has to guarantee that branch.
proof fn a_part_picks_a_branch(
  cause: [Part],
  tree: Tree,
  branch: Tree,
  events: Events,
  left_out: Level?,
) {
  require cause.size > 0
    and is_rising(cause[1..], cause[0].level + 1)
    and left_out != events.first(cause[0].level)
  require agree_given(branch, tree, cause[0].level, cause[0].happens)
    and is_ordered(branch, cause[0].level + 1)
  claim guarantees(cause, tree, events, left_out)
    == guarantees(cause[1..], branch, events, left_out)

  lemmas.never_asks_above(branch, cause[0].level + 1, cause[0].level)
  if guarantees(cause, tree, events, left_out) {
    prove every world: [Bool] {
      if fits_but(world, cause[1..], events, left_out) { holds(branch, world) }
    } by {
      spec other = lemmas.changed(world, cause[0].level, cause[0].happens)
      lemmas.holds_ignores(branch, cause[0].level, world, other)
    }
  }
}

// A whole cause that begins below a level doesn't go back to that level's event.
proof fn later_cause_is_silent(cause: [Part], level: Level, events: Events) {
  require is_rising(cause, level + 1) and is_whole(cause, events, none)
  claim every part in cause { events.first(part.level) > level }
}

// After a final part comes a cause of its branch, which wouldn't be enough without it.
proof fn rests_of_a_final_part(
  part: Part,
  tree: Tree,
  branch: Tree,
  any_way: Tree,
  of_branch: Family,
  silent: Family,
  rests: Family,
  events: Events,
) {
  require events.is_final(part)
    and agree_given(branch, tree, part.level, part.happens)
    and is_ordered(branch, part.level + 1)
  require is_enough_for(any_way, branch, events.first(part.level), events)
  require lists_causes(of_branch, branch, events) and starts_at(of_branch, part.level + 1)
  require lists_causes(silent, any_way, events) and is_difference(rests, of_branch, silent)
  claim lists_rests(rests, part, tree, any_way, events)

  spec event = events.first(part.level)
  prove every cause: [Part] {
    if cause.size > 0 and cause[0] == part {
      rests.has(cause[1..]) == decides(cause, part.level, tree, any_way, events)
    }
  } by {
    spec rest = cause[1..]
    if is_rising(rest, part.level + 1) and is_whole(rest, events, none) {
      cause_with_a_final_part(cause, tree, branch, any_way, events)
    }
  }
}

proof fn cause_with_a_final_part(
  cause: [Part],
  tree: Tree,
  branch: Tree,
  any_way: Tree,
  events: Events,
) {
  require cause.size > 0 and events.is_final(cause[0])
  require is_rising(cause[1..], cause[0].level + 1) and is_whole(cause[1..], events, none)
  require every part in cause[1..] { events.first(part.level) > cause[0].level }
  require agree_given(branch, tree, cause[0].level, cause[0].happens)
    and is_ordered(branch, cause[0].level + 1)
  require is_enough_for(any_way, branch, events.first(cause[0].level), events)
  claim decides(cause, cause[0].level, tree, any_way, events)
    == (is_minimal_cause(cause[1..], branch, events)
      and not is_minimal_cause(cause[1..], any_way, events))

  spec rest = cause[1..]
  spec event = events.first(cause[0].level)
  a_part_picks_a_branch(cause, tree, branch, events, none)

  prove guarantees(cause, any_way, events, event) == guarantees(rest, any_way, events, none)
}

proof fn cause_that_goes_on(
  cause: [Part],
  level: Level,
  next: Level,
  tree: Tree,
  low: Tree,
  any_way: Tree,
  events: Events,
) {
  require cause.size > 0
    and cause[0] == Part { level, happens: false }
    and not events.is_last(level)
    and next == level + 1
  require agree_given(low, tree, level, false) and is_ordered(low, next)
  claim decides(cause, level, tree, any_way, events)
    == decides(cause[1..], next, low, any_way, events)

  spec rest = cause[1..]
  if is_rising(rest, next) { a_part_picks_a_branch(cause, tree, low, events, none) }
}

// After any other part, the cause goes on to the event's next level.
proof fn rests_of_a_miss(
  level: Level,
  next: Level,
  tree: Tree,
  low: Tree,
  any_way: Tree,
  misses: Family,
  happens: Family,
  rests: Family,
  events: Events,
) {
  require not events.is_last(level)
    and next == level + 1
    and agree_given(low, tree, level, false)
    and is_ordered(low, next)
  require lists_rests(misses, Part { level: next, happens: false }, low, any_way, events)
  require lists_rests(happens, Part { level: next, happens: true }, low, any_way, events)
  require every cause: [Part] {
    rests.has(cause) == Family.split(next, :nothing, misses, happens).has(cause)
  }

  claim lists_rests(rests, Part { level, happens: false }, tree, any_way, events)

  prove every cause: [Part] {
    if cause.size > 0 and cause[0] == Part { level, happens: false } {
      rests.has(cause[1..]) == decides(cause, level, tree, any_way, events)
    }
  } by {
    cause_that_goes_on(cause, level, next, tree, low, any_way, events)
  }
}

proof fn causes_of_an_event(
  event: Level,
  tree: Tree,
  any_way: Tree,
  silent: Family,
  misses: Family,
  happens: Family,
  events: Events,
) {
  require events.is_first(event) and is_ordered(tree, event) and is_ordered(any_way, event)
  require is_regardless(any_way, tree, event, events) and lists_causes(silent, any_way, events)
  require lists_rests(misses, Part { level: event, happens: false }, tree, any_way, events)
  require lists_rests(happens, Part { level: event, happens: true }, tree, any_way, events)
  claim lists_causes(:split(event, silent, misses, happens), tree, events)

  prove every cause: [Part] {
    Family.split(event, silent, misses, happens).has(cause) == is_minimal_cause(cause, tree, events)
  } by {
    if cause.size == 0 or cause[0].level != event {
      cause_without_the_top_event(cause, event, tree, any_way, events)
    }
  }
}

proof fn cause_without_the_top_event(
  cause: [Part],
  event: Level,
  tree: Tree,
  any_way: Tree,
  events: Events,
) {
  require events.is_first(event) and is_ordered(tree, event) and is_ordered(any_way, event)
  require is_regardless(any_way, tree, event, events)
    and (cause.size == 0 or cause[0].level != event)
  claim is_minimal_cause(cause, tree, events) == is_minimal_cause(cause, any_way, events)

  if cause.size > 0 and cause[0].level < event {
    // It's minimal for neither.
    earlier_event_is_spare(cause, tree, event, events)
    earlier_event_is_spare(cause, any_way, event, events)
  } else if is_rising(cause, 0) and is_whole(cause, events, none) {
    // It's silent about the event, so it guarantees both or neither.
    later_cause_is_silent(cause, event, events)
  }
}

proof fn enough_for_both(
  any_way: Tree,
  tree: Tree,
  level: Level,
  low: Tree,
  high: Tree,
  events: Events,
) {
  require is_question(tree, level, low, high)
    and is_enough_for(any_way, tree, events.first(level), events)
  claim is_enough_for(any_way, low, events.first(level), events)
    and is_enough_for(any_way, high, events.first(level), events)

  silence_needs_both(tree, level, low, high, events)
}

proof fn all_branches_are_regardless(
  ids: [Id],
  diagram: Diagram,
  tree: Tree,
  any_way: Tree,
  event: Level,
  events: Events,
) {
  require are_branches(ids, diagram, tree, event, events)
  require every world: [Bool] {
    holds(any_way, world) == every id in ids { diagram.is_true(id, world) }
  }

  claim is_regardless(any_way, tree, event, events)
}

proof fn both_branches_are_regardless(
  level: Level,
  low: Tree,
  high: Tree,
  any_way: Tree,
  events: Events,
) {
  require is_ordered(low, level + 1) and is_ordered(high, level + 1)
  require every world: [Bool] {
    holds(any_way, world) == (holds(low, world) and holds(high, world))
  }

  claim is_regardless(any_way, :ask(level, low, high), events.first(level), events)

  silence_needs_both(:ask(level, low, high), level, low, high, events)
}
