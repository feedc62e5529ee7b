// What a condition means. The claims use these definitions, and the program never runs them.
import ./causes { Part }
import ./diagram { Level }
import ./events { Events }
import ./fraction { Fraction }
import ./weights { Odds }

// A condition written out in full, as a tree of questions about the uncertain facts.
pub spec type Tree = leaf(Bool) | ask(level: Int, low: Tree, high: Tree)

// A world is one way that the facts can turn out. It says, by level, whether each one happens.
pub spec fn happens_in(world: [Bool], level: Int) -> Bool {
  0 <= level < world.size and world[level]
}

pub spec fn holds(tree: Tree, world: [Bool]) -> Bool {
  match tree {
    :leaf(value) => value
    :ask(level, low, high) => if happens_in(world, level) {
      holds(high, world)
    } else {
      holds(low, world)
    }
  }
}

// The condition that both hold.
pub spec fn conjunction(a: Tree, b: Tree) -> Tree {
  claim every world: [Bool] {
    holds(result, world) == (holds(a, world) and holds(b, world))
  }

  claim every level: Level {
    if never_asks(a, level) and never_asks(b, level) { never_asks(result, level) }
  }

  match a {
    :leaf(value) => if value { b } else { a }
    :ask(level, low, high) => :ask(level, conjunction(low, b), conjunction(high, b))
  }
}

// In every world, `whole` is `then` if `test` holds, and `otherwise` if it doesn't.
pub spec fn is_if_then_else(whole: Tree, test: Tree, then: Tree, otherwise: Tree) -> Bool {
  every world: [Bool] {
    holds(whole, world)
      == if holds(test, world) { holds(then, world) } else { holds(otherwise, world) }
  }
}

// The two conditions agree in every world where the fact at `level` goes the given way.
pub spec fn agree_given(a: Tree, b: Tree, level: Int, happens: Bool) -> Bool {
  every world: [Bool] {
    happens_in(world, level) != happens or holds(a, world) == holds(b, world)
  }
}

// Every path asks about the facts in order, from `from` on, and so never asks about one twice.
pub spec fn is_ordered(tree: Tree, from: Int) -> Bool {
  match tree {
    :leaf(_) => true
    :ask(level, low, high) =>
      from <= level and is_ordered(low, level + 1) and is_ordered(high, level + 1)
  }
}

pub spec fn never_asks(tree: Tree, level: Int) -> Bool {
  match tree {
    :leaf(_) => true
    :ask(asked, low, high) => asked != level and never_asks(low, level) and never_asks(high, level)
  }
}

// The cause's parts are in order, from `from` on, and so no two are about the same fact.
pub spec fn is_rising(cause: [Part], from: Int) -> Bool {
  claim if result {
    every part in cause { part.level >= from }
  }

  cause.size == 0 or (cause[0].level >= from and is_rising(cause[1..], cause[0].level + 1))
}

pub spec fn fits(world: [Bool], cause: [Part]) -> Bool {
  every part in cause { happens_in(world, part.level) == part.happens }
}

// The world agrees with the cause, except perhaps about the event that's left out.
pub spec fn fits_but(world: [Bool], cause: [Part], events: Events, left_out: Level?) -> Bool {
  every part in cause {
    left_out == events.first(part.level) or happens_in(world, part.level) == part.happens
  }
}

pub spec fn guarantees(cause: [Part], tree: Tree, events: Events, left_out: Level?) -> Bool {
  every world: [Bool] {
    if fits_but(world, cause, events, left_out) { holds(tree, world) }
  }
}

// The cause goes through each event that it mentions from the first level on, until that event is
// decided. So it picks one alternative of a choice, or says nothing of it. `due` is the level that
// has to come next, if an event is still undecided.
pub spec fn is_whole(cause: [Part], events: Events, due: Int?) -> Bool {
  if cause.size == 0 { return due is none }
  level = cause[0].level
  (if due is some(next) { level == next } else { events.is_first(level) })
    and is_whole(cause[1..], events, if events.is_final(cause[0]) { none } else { level + 1 })
}

// The cause guarantees the condition, and has no event to spare.
pub spec fn is_minimal_cause(cause: [Part], tree: Tree, events: Events) -> Bool {
  opaque
  is_rising(cause, 0)
    and is_whole(cause, events, none)
    and guarantees(cause, tree, events, none)
    and every part in cause {
      not guarantees(cause, tree, events, events.first(part.level))
    }
}

// Goes through every world that begins with `start`, and counts the equally likely cases in those
// where the condition holds. Each fact is decided just once in a world.
pub spec fn cases(tree: Tree, odds: [Odds], start: [Bool]) -> Int {
  decreases odds.size - start.size

  if start.size >= odds.size {
    return if holds(tree, start) { 1 } else { 0 }
  }

  odds[start.size].misses.value() * cases(tree, odds, start + [false])
    + odds[start.size].happens.value() * cases(tree, odds, start + [true])
}

// The condition that the cause is true, and this condition is too.
pub spec fn assuming(cause: [Part], tree: Tree) -> Tree {
  if cause.size == 0 { return tree }
  rest = assuming(cause[1..], tree)
  if cause[0].happens {
    :ask(cause[0].level, :leaf(false), rest)
  } else {
    :ask(cause[0].level, rest, :leaf(false))
  }
}

pub spec fn cases_with(cause: [Part], tree: Tree, odds: [Odds]) -> Int {
  cases(assuming(cause, tree), odds, [])
}

// `part` out of `whole` is exactly the condition's chance.
pub spec fn is_chance(part: Int, whole: Int, tree: Tree, odds: [Odds]) -> Bool {
  part * cases(:leaf(true), odds, []) == whole * cases(tree, odds, [])
}

// `whole` can happen, and the fraction is exactly the cases of `part` over those of `whole`.
pub spec fn is_share(share: Fraction, part: Tree, whole: Tree, odds: [Odds]) -> Bool {
  cases(whole, odds, []) > 0 and share.equals(cases(part, odds, []), cases(whole, odds, []))
}
