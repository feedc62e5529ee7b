// Why a condition's minimal causes can be found a node at a time.
part of causes

spec fn is_difference(rest: Family, all: Family, unwanted: Family) -> Bool {
  every cause: [Part] {
    rest.has(cause) == (all.has(cause) and not unwanted.has(cause))
  }
}

// The same world, but for the fact at `level`.
spec fn changed(world: [Bool], level: Level, happens: Bool) -> [Bool] {
  opaque

  claim result.size == max(world.size, level + 1)
  claim every i: Int {
    happens_in(result, i) == if i == level { happens } else { happens_in(world, i) }
  }

  range_list(0, max(world.size, level + 1))
    .map(i => if i == level { happens } else { happens_in(world, i) })
}

proof fn some_world_fits(cause: [Part], from: Int) {
  require is_rising(cause, from)
  decreases cause.size
  claim any world: [Bool] { fits(world, cause, none) }

  if cause.size > 0 {
    some_world_fits(cause[1..], cause[0].level + 1)
    prove every world: [Bool] {
      if fits(world, cause[1..], none) {
        any other: [Bool] { fits(other, cause, none) }
      }
    } by {
      prove fits(changed(world, cause[0].level, cause[0].happens), cause, none)
    }
  }
}

pub proof fn causes_of_leaves() {
  claim lists_causes(:nothing, :leaf(false)) and lists_causes(:empty_cause, :leaf(true))

  prove every cause: [Part] {
    if is_rising(cause, 0) { not guarantees(cause, :leaf(false), none) }
  } by {
    some_world_fits(cause, 0)
  }
}

// If a cause guarantees a condition, then it does so whatever it says of a fact that's never asked.
proof fn unasked_part_is_spare(cause: [Part], tree: Tree) {
  require cause.size > 0 and never_asks(tree, cause[0].level)
  claim not is_minimal_cause(cause, tree)

  if is_rising(cause, 0) and guarantees(cause, tree, none) {
    prove every world: [Bool] {
      if fits(world, cause, cause[0].level) { holds(tree, world) }
    } by {
      spec other = changed(world, cause[0].level, cause[0].happens)

      lemmas.holds_ignores(tree, cause[0].level, world, other)
    }
  }
}

// A cause that's silent about the top fact has to guarantee both branches.
proof fn silence_needs_both(level: Level, low: Tree, high: Tree, cause: [Part], left_out: Int?) {
  require never_asks(low, level) and never_asks(high, level)
  require every part in cause { part.level != level }
  claim guarantees(cause, :ask(level, low, high), left_out)
    == (guarantees(cause, low, left_out) and guarantees(cause, high, left_out))

  if guarantees(cause, :ask(level, low, high), left_out) {
    prove every world: [Bool] {
      if fits(world, cause, left_out) { holds(low, world) and holds(high, world) }
    } by {
      prove fits(changed(world, level, false), cause, left_out)
        and fits(changed(world, level, true), cause, left_out)
      lemmas.holds_ignores(low, level, world, changed(world, level, false))
      lemmas.holds_ignores(high, level, world, changed(world, level, true))
    }
  }
}

// One that says how it goes only has to guarantee that branch.
proof fn a_part_picks_a_branch(low: Tree, high: Tree, cause: [Part], left_out: Int?) {
  require cause.size > 0 and is_rising(cause, 0) and left_out != cause[0].level
  require never_asks(low, cause[0].level) and never_asks(high, cause[0].level)
  claim guarantees(cause, :ask(cause[0].level, low, high), left_out)
    == guarantees(cause[1..], if cause[0].happens { high } else { low }, left_out)

  spec branch = if cause[0].happens { high } else { low }
  if guarantees(cause, :ask(cause[0].level, low, high), left_out) {
    prove every world: [Bool] {
      if fits(world, cause[1..], left_out) { holds(branch, world) }
    } by {
      spec other = changed(world, cause[0].level, cause[0].happens)
      lemmas.holds_ignores(branch, cause[0].level, world, other)
    }
  }
}

proof fn cause_with_the_top_fact(low: Tree, high: Tree, both: Tree, cause: [Part]) {
  require cause.size > 0
    and is_rising(cause, 0)
    and never_asks(low, cause[0].level)
    and never_asks(high, cause[0].level)
  require every world: [Bool] {
    holds(both, world) == (holds(low, world) and holds(high, world))
  }

  claim is_minimal_cause(cause, :ask(cause[0].level, low, high))
    == (is_minimal_cause(cause[1..], if cause[0].happens { high } else { low })
      and not is_minimal_cause(cause[1..], both))

  spec level = cause[0].level
  spec rest = cause[1..]
  spec tree: Tree = :ask(level, low, high)
  spec branch = if cause[0].happens { high } else { low }
  a_part_picks_a_branch(low, high, cause, none)

  prove guarantees(cause, tree, level) == guarantees(rest, both, none) by {
    silence_needs_both(level, low, high, rest, none)
  }

  prove every part in rest {
    if guarantees(rest, both, part.level) { guarantees(rest, branch, part.level) }
  }
}

proof fn cause_without_the_top_fact(
  level: Level,
  low: Tree,
  high: Tree,
  both: Tree,
  cause: [Part],
) {
  require is_ordered(low, level + 1) and is_ordered(high, level + 1) and is_ordered(both, level)
  require every world: [Bool] {
    holds(both, world) == (holds(low, world) and holds(high, world))
  }

  require cause.size == 0 or cause[0].level != level
  claim is_minimal_cause(cause, :ask(level, low, high)) == is_minimal_cause(cause, both)

  spec tree: Tree = :ask(level, low, high)
  if cause.size > 0 and cause[0].level < level {
    lemmas.never_asks_above(both, level, cause[0].level)
    unasked_part_is_spare(cause, tree)
  } else if is_rising(cause, 0) {
    silence_needs_both(level, low, high, cause, none)
  }
}

proof fn causes_of_a_question(
  level: Level,
  low: Tree,
  high: Tree,
  both: Tree,
  of_low: Family,
  of_high: Family,
  silent: Family,
  misses: Family,
  happens: Family,
) {
  require is_ordered(low, level + 1) and is_ordered(high, level + 1) and is_ordered(both, level)
  require every world: [Bool] {
    holds(both, world) == (holds(low, world) and holds(high, world))
  }

  require lists_causes(of_low, low) and lists_causes(of_high, high) and lists_causes(silent, both)
  require is_difference(misses, of_low, silent) and is_difference(happens, of_high, silent)
  claim lists_causes(:split(level, silent, misses, happens), :ask(level, low, high))

  prove every cause: [Part] {
    Family.split(level, silent, misses, happens).has(cause)
      == is_minimal_cause(cause, :ask(level, low, high))
  } by {
    if cause.size == 0 or cause[0].level != level {
      cause_without_the_top_fact(level, low, high, both, cause)
    } else if is_rising(cause, 0) {
      cause_with_the_top_fact(low, high, both, cause)
    } else if cause.size > 1 and cause[1].level <= level {
      spec branch = if cause[0].happens { high } else { low }
      lemmas.never_asks_above(branch, level + 1, cause[1].level)
      unasked_part_is_spare(cause[1..], branch)
    }
  }
}
