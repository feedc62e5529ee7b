// Why a condition can be weighed a node at a time, without going through the worlds.
import ./causes { Part }
import ./diagram { Level }
import ./meaning {
  Tree, agree_given, assuming, cases, cases_with, fits, happens_in, holds, is_chance, is_ordered,
  never_asks,
}
import ./weights { Odds }

pub proof fn nothing_has_no_cases(odds: [Odds], start: [Bool]) {
  decreases odds.size - start.size
  claim cases(:leaf(false), odds, start) == 0

  if start.size < odds.size {
    nothing_has_no_cases(odds, start + [false])
    nothing_has_no_cases(odds, start + [true])
  }
}

pub proof fn everything_has_cases(odds: [Odds], start: [Bool]) {
  decreases odds.size - start.size
  claim cases(:leaf(true), odds, start) > 0

  if start.size < odds.size {
    everything_has_cases(odds, start + [false])
    everything_has_cases(odds, start + [true])
  }
}

pub proof fn cases_come_from_a_world(tree: Tree, odds: [Odds], start: [Bool]) {
  require start.size <= odds.size <= Size.max_items()
  decreases odds.size - start.size
  claim cases(tree, odds, start) == 0 or any world: [Bool] { holds(tree, world) }

  if start.size < odds.size {
    cases_come_from_a_world(tree, odds, start + [false])
    cases_come_from_a_world(tree, odds, start + [true])
  }
}

pub proof fn same_worlds_have_same_cases(a: Tree, b: Tree, odds: [Odds], start: [Bool]) {
  require start.size <= odds.size <= Size.max_items()
  require every world: [Bool] { holds(a, world) == holds(b, world) }
  decreases odds.size - start.size
  claim cases(a, odds, start) == cases(b, odds, start)

  if start.size < odds.size {
    same_worlds_have_same_cases(a, b, odds, start + [false])
    same_worlds_have_same_cases(a, b, odds, start + [true])
  }
}

pub proof fn never_asks_above(tree: Tree, from: Int, level: Int) {
  require is_ordered(tree, from) and level < from
  claim never_asks(tree, level)

  if tree is :ask(asked, low, high) {
    never_asks_above(low, asked + 1, level)
    never_asks_above(high, asked + 1, level)
  }
}

// The same world, but for the fact at `level`.
pub spec fn changed(world: [Bool], level: Level, happens: Bool) -> [Bool] {
  opaque

  claim result.size == max(world.size, level + 1)
  claim every i: Int {
    happens_in(result, i) == if i == level { happens } else { happens_in(world, i) }
  }

  range_list(0, max(world.size, level + 1))
    .map(i => if i == level { happens } else { happens_in(world, i) })
}

pub proof fn holds_ignores(tree: Tree, level: Int, a: [Bool], b: [Bool]) {
  require never_asks(tree, level)
  require every i in 0..max(a.size, b.size) { i == level or happens_in(a, i) == happens_in(b, i) }
  claim holds(tree, a) == holds(tree, b)

  if tree is :ask(_, low, high) {
    holds_ignores(low, level, a, b)
    holds_ignores(high, level, a, b)
  }
}

proof fn cases_ignore(tree: Tree, odds: [Odds], level: Int, a: [Bool], b: [Bool]) {
  require never_asks(tree, level) and a.size == b.size
  require every i in 0..a.size { i == level or a[i] == b[i] }
  decreases odds.size - a.size
  claim cases(tree, odds, a) == cases(tree, odds, b)

  if a.size >= odds.size {
    holds_ignores(tree, level, a, b)
  } else {
    cases_ignore(tree, odds, level, a + [false], b + [false])
    cases_ignore(tree, odds, level, a + [true], b + [true])
  }
}

proof fn decided_fact_picks_branch(level: Int, low: Tree, high: Tree, odds: [Odds], start: [Bool]) {
  require 0 <= level < start.size
  decreases odds.size - start.size
  claim cases(:ask(level, low, high), odds, start)
    == cases(if start[level] { high } else { low }, odds, start)

  if start.size < odds.size {
    decided_fact_picks_branch(level, low, high, odds, start + [false])
    decided_fact_picks_branch(level, low, high, odds, start + [true])
  }
}

pub proof fn cases_of_a_question(level: Int, low: Tree, high: Tree, odds: [Odds], start: [Bool]) {
  require start.size <= level < odds.size and never_asks(low, level) and never_asks(high, level)
  decreases level - start.size
  claim odds[level].total.value() * cases(:ask(level, low, high), odds, start)
    == odds[level].misses.value() * cases(low, odds, start)
      + odds[level].happens.value() * cases(high, odds, start)

  if start.size < level {
    cases_of_a_question(level, low, high, odds, start + [false])
    cases_of_a_question(level, low, high, odds, start + [true])
  } else {
    decided_fact_picks_branch(level, low, high, odds, start + [false])
    decided_fact_picks_branch(level, low, high, odds, start + [true])
    cases_ignore(low, odds, level, start + [false], start + [true])
    cases_ignore(high, odds, level, start + [false], start + [true])
  }
}

pub proof fn mixing_gives_the_chance(
  level: Int,
  low: Tree,
  high: Tree,
  odds: [Odds],
  whole: Int,
  low_weight: Int,
  high_weight: Int,
  weight: Int,
) {
  require 0 <= level < odds.size and is_ordered(low, level + 1) and is_ordered(high, level + 1)
  require weight * odds[level].total.value()
    == low_weight * odds[level].misses.value() + high_weight * odds[level].happens.value()
  claim if is_chance(low_weight, whole, low, odds) and is_chance(high_weight, whole, high, odds) {
    is_chance(weight, whole, :ask(level, low, high), odds)
  }

  // Neither branch asks about the fact again.
  never_asks_above(low, level + 1, level)
  never_asks_above(high, level + 1, level)
  cases_of_a_question(level, low, high, odds, [])
  spec all = cases(:leaf(true), odds, [])
  spec total = odds[level].total.value()
  if is_chance(low_weight, whole, low, odds) and is_chance(high_weight, whole, high, odds) {
    prove total * (weight * all)
      == odds[level].misses.value() * (low_weight * all)
        + odds[level].happens.value() * (high_weight * all)
    prove total * (weight * all) == total * (whole * cases(:ask(level, low, high), odds, []))
  }
}

pub proof fn assuming_adds_the_cause(cause: [Part], tree: Tree, level: Int) {
  decreases cause.size
  claim every world: [Bool] {
    holds(assuming(cause, tree), world) == (fits(world, cause) and holds(tree, world))
  }

  claim if never_asks(tree, level) and every part in cause { part.level != level } {
    never_asks(assuming(cause, tree), level)
  }

  if cause.size > 0 { assuming_adds_the_cause(cause[1..], tree, level) }
}

pub proof fn cases_of_a_silent_cause(
  cause: [Part],
  level: Int,
  tree: Tree,
  low: Tree,
  high: Tree,
  odds: [Odds],
) {
  require 0 <= level < odds.size <= Size.max_items() and every part in cause { part.level != level }
  require agree_given(low, tree, level, false) and agree_given(high, tree, level, true)
  require never_asks(low, level) and never_asks(high, level)
  claim odds[level].total.value() * cases_with(cause, tree, odds)
    == odds[level].misses.value() * cases_with(cause, low, odds)
      + odds[level].happens.value() * cases_with(cause, high, odds)

  assuming_adds_the_cause(cause, tree, level)
  assuming_adds_the_cause(cause, low, level)
  assuming_adds_the_cause(cause, high, level)
  same_worlds_have_same_cases(
    assuming(cause, tree),
    :ask(level, assuming(cause, low), assuming(cause, high)),
    odds,
    [],
  )
  cases_of_a_question(level, assuming(cause, low), assuming(cause, high), odds, [])
}

// `rest` is what's left of the condition once the cause's first part is known.
pub proof fn cases_of_a_first_part(cause: [Part], tree: Tree, rest: Tree, odds: [Odds]) {
  require cause.size > 0 and cause[0].level < odds.size <= Size.max_items()
  require every part in cause[1..] { part.level != cause[0].level }
  require agree_given(rest, tree, cause[0].level, cause[0].happens)
    and never_asks(rest, cause[0].level)
  claim odds[cause[0].level].total.value() * cases_with(cause, tree, odds)
    == odds[cause[0].level].share(cause[0].happens) * cases_with(cause[1..], rest, odds)

  spec level = cause[0].level
  spec branch = assuming(cause[1..], rest)
  assuming_adds_the_cause(cause[1..], tree, level)
  assuming_adds_the_cause(cause[1..], rest, level)
  nothing_has_no_cases(odds, [])
  if cause[0].happens {
    same_worlds_have_same_cases(assuming(cause, tree), :ask(level, :leaf(false), branch), odds, [])
    cases_of_a_question(level, :leaf(false), branch, odds, [])
  } else {
    same_worlds_have_same_cases(assuming(cause, tree), :ask(level, branch, :leaf(false)), odds, [])
    cases_of_a_question(level, branch, :leaf(false), odds, [])
  }
}
