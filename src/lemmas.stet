// Why a condition can be weighed a node at a time, without going through the worlds.
import ./meaning { Tree, cases, holds, is_chance, is_ordered, never_asks, happens_in }
import ./weights { Odds }

pub proof fn nothing_has_no_cases(odds: [Odds], start: [Bool]) {
  decreases odds.size - start.size
  claim cases(:leaf(false), odds, start) == 0

  if start.size < odds.size {
    nothing_has_no_cases(odds, start + [false])
    nothing_has_no_cases(odds, start + [true])
  }
}

pub proof fn everything_has_cases(odds: [Odds], start: [Bool]) {
  decreases odds.size - start.size
  claim cases(:leaf(true), odds, start) > 0

  if start.size < odds.size {
    everything_has_cases(odds, start + [false])
    everything_has_cases(odds, start + [true])
  }
}

pub proof fn cases_come_from_a_world(tree: Tree, odds: [Odds], start: [Bool]) {
  require start.size <= odds.size <= Size.max_items()
  decreases odds.size - start.size
  claim cases(tree, odds, start) == 0 or any world: [Bool] { holds(tree, world) }

  if start.size < odds.size {
    cases_come_from_a_world(tree, odds, start + [false])
    cases_come_from_a_world(tree, odds, start + [true])
  }
}

pub proof fn same_worlds_have_same_cases(a: Tree, b: Tree, odds: [Odds], start: [Bool]) {
  require start.size <= odds.size <= Size.max_items()
  require every world: [Bool] { holds(a, world) == holds(b, world) }
  decreases odds.size - start.size
  claim cases(a, odds, start) == cases(b, odds, start)

  if start.size < odds.size {
    same_worlds_have_same_cases(a, b, odds, start + [false])
    same_worlds_have_same_cases(a, b, odds, start + [true])
  }
}

pub proof fn never_asks_above(tree: Tree, from: Int, level: Int) {
  require is_ordered(tree, from) and level < from
  claim never_asks(tree, level)

  if tree is :ask(asked, low, high) {
    never_asks_above(low, asked + 1, level)
    never_asks_above(high, asked + 1, level)
  }
}

pub proof fn holds_ignores(tree: Tree, level: Int, a: [Bool], b: [Bool]) {
  require never_asks(tree, level)
  require every i in 0..max(a.size, b.size) { i == level or happens_in(a, i) == happens_in(b, i) }
  claim holds(tree, a) == holds(tree, b)

  if tree is :ask(_, low, high) {
    holds_ignores(low, level, a, b)
    holds_ignores(high, level, a, b)
  }
}

proof fn holds_ignores_earlier_facts(tree: Tree, from: Int, a: [Bool], b: [Bool]) {
  require is_ordered(tree, from) and from >= 0 and a.size == b.size
  require every i in from..a.size { a[i] == b[i] }
  claim holds(tree, a) == holds(tree, b)

  if tree is :ask(level, low, high) {
    holds_ignores_earlier_facts(low, level + 1, a, b)
    holds_ignores_earlier_facts(high, level + 1, a, b)
  }
}

proof fn cases_ignore_earlier_facts(tree: Tree, odds: [Odds], from: Int, a: [Bool], b: [Bool]) {
  require is_ordered(tree, from) and from >= 0 and a.size == b.size
  require every i in from..a.size { a[i] == b[i] }
  decreases odds.size - a.size
  claim cases(tree, odds, a) == cases(tree, odds, b)

  if a.size >= odds.size {
    holds_ignores_earlier_facts(tree, from, a, b)
  } else {
    cases_ignore_earlier_facts(tree, odds, from, a + [false], b + [false])
    cases_ignore_earlier_facts(tree, odds, from, a + [true], b + [true])
  }
}

proof fn decided_fact_picks_branch(level: Int, low: Tree, high: Tree, odds: [Odds], start: [Bool]) {
  require 0 <= level < start.size
  decreases odds.size - start.size
  claim cases(:ask(level, low, high), odds, start)
    == cases(if start[level] { high } else { low }, odds, start)

  if start.size < odds.size {
    decided_fact_picks_branch(level, low, high, odds, start + [false])
    decided_fact_picks_branch(level, low, high, odds, start + [true])
  }
}

proof fn cases_of_a_question(level: Int, low: Tree, high: Tree, odds: [Odds], start: [Bool]) {
  require start.size <= level < odds.size
    and is_ordered(low, level + 1)
    and is_ordered(high, level + 1)
  decreases level - start.size
  claim odds[level].total.value() * cases(:ask(level, low, high), odds, start)
    == odds[level].misses.value() * cases(low, odds, start)
      + odds[level].happens.value() * cases(high, odds, start)

  if start.size < level {
    cases_of_a_question(level, low, high, odds, start + [false])
    cases_of_a_question(level, low, high, odds, start + [true])
  } else {
    decided_fact_picks_branch(level, low, high, odds, start + [false])
    decided_fact_picks_branch(level, low, high, odds, start + [true])
    cases_ignore_earlier_facts(low, odds, level + 1, start + [false], start + [true])
    cases_ignore_earlier_facts(high, odds, level + 1, start + [false], start + [true])
  }
}

pub proof fn mixing_gives_the_chance(
  level: Int,
  low: Tree,
  high: Tree,
  odds: [Odds],
  whole: Int,
  low_weight: Int,
  high_weight: Int,
  weight: Int,
) {
  require 0 <= level < odds.size and is_ordered(low, level + 1) and is_ordered(high, level + 1)
  require weight * odds[level].total.value()
    == low_weight * odds[level].misses.value() + high_weight * odds[level].happens.value()
  claim if is_chance(low_weight, whole, low, odds) and is_chance(high_weight, whole, high, odds) {
    is_chance(weight, whole, :ask(level, low, high), odds)
  }

  cases_of_a_question(level, low, high, odds, [])
  spec all = cases(:leaf(true), odds, [])
  spec total = odds[level].total.value()
  if is_chance(low_weight, whole, low, odds) and is_chance(high_weight, whole, high, odds) {
    prove total * (weight * all)
      == odds[level].misses.value() * (low_weight * all)
        + odds[level].happens.value() * (high_weight * all)
    prove total * (weight * all) == total * (whole * cases(:ask(level, low, high), odds, []))
  }
}
