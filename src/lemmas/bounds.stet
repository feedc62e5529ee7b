// Why a set's bound can be worked out from those of its parts.
part of bounds

proof fn nothing_weighs_nothing(whole: Int, family: Family, observed: Tree, odds: [Odds]) {
  require odds.size <= Size.max_items()
  claim is_bound(0, whole, :nothing, observed, odds)
    and is_bound(0, whole, family, :leaf(false), odds)
  claim is_chance(0, whole, :leaf(false), odds)

  lemmas.nothing_has_no_cases(odds, [])
  prove every cause: [Part] { cases_with(cause, :leaf(false), odds) == 0 } by {
    lemmas.assuming_adds_the_cause(cause, :leaf(false), 0)
    lemmas.same_worlds_have_same_cases(assuming(cause, :leaf(false)), :leaf(false), odds, [])
  }
}

// Scaling an inequality by a fact's odds.
proof fn part_is_within(
  share: Int,
  total: Int,
  count: Int,
  rest: Int,
  whole: Int,
  bound: Int,
  best: Int,
  all: Int,
) {
  require share > 0 and total > 0 and all > 0 and total * count == share * rest
  require rest * whole <= bound * all and bound * share <= best * total
  claim count * whole <= best * all
}

proof fn mix_is_within(
  odds: Odds,
  count: Int,
  low: Int,
  high: Int,
  whole: Int,
  low_bound: Int,
  high_bound: Int,
  best: Int,
  all: Int,
) {
  require all > 0
    and odds.total.value() * count == odds.misses.value() * low + odds.happens.value() * high
  require low * whole <= low_bound * all and high * whole <= high_bound * all
  require low_bound * odds.misses.value() + high_bound * odds.happens.value()
    <= best * odds.total.value()
  claim count * whole <= best * all

  prove odds.happens.value() * (high * whole) <= odds.happens.value() * (high_bound * all)
  prove (low_bound * odds.misses.value() + high_bound * odds.happens.value()) * all
    <= (best * odds.total.value()) * all
}

proof fn bound_of_a_split(
  level: Level,
  silent: Family,
  misses: Family,
  happens: Family,
  family: Family,
  observed: Tree,
  low: Tree,
  high: Tree,
  parts: Parts,
  best: Int,
  whole: Int,
  odds: [Odds],
) {
  require level < odds.size <= Size.max_items()
  require starts_at(silent, level + 1)
    and starts_at(misses, level + 1)
    and starts_at(happens, level + 1)
  require every cause: [Part] {
    Family.split(level, silent, misses, happens).has(cause) == family.has(cause)
  }

  require agree_given(low, observed, level, false) and agree_given(high, observed, level, true)
  require is_ordered(low, level + 1) and is_ordered(high, level + 1)
  require is_bound(parts.silent_low, whole, silent, low, odds)
    and is_bound(parts.silent_high, whole, silent, high, odds)
  require is_bound(parts.misses, whole, misses, low, odds)
    and is_bound(parts.happens, whole, happens, high, odds)
  require parts.silent_low * odds[level].misses.value()
      + parts.silent_high * odds[level].happens.value()
    <= best * odds[level].total.value()
  require misses == :nothing
    or parts.misses * odds[level].misses.value() <= best * odds[level].total.value()
  require happens == :nothing
    or parts.happens * odds[level].happens.value() <= best * odds[level].total.value()
  claim is_bound(best, whole, family, observed, odds)

  spec all = cases(:leaf(true), odds, [])
  lemmas.everything_has_cases(odds, [])
  lemmas.never_asks_above(low, level + 1, level)
  lemmas.never_asks_above(high, level + 1, level)
  prove every cause: [Part] {
    if family.has(cause) { cases_with(cause, observed, odds) * whole <= best * all }
  } by {
    prove Family.split(level, silent, misses, happens).has(cause)
    if cause.size == 0 or cause[0].level != level {
      lemmas.cases_of_a_silent_cause(cause, level, observed, low, high, odds)
      mix_is_within(
        odds[level],
        cases_with(cause, observed, odds),
        cases_with(cause, low, odds),
        cases_with(cause, high, odds),
        whole,
        parts.silent_low,
        parts.silent_high,
        best,
        all,
      )
    } else {
      spec branch = if cause[0].happens { high } else { low }
      lemmas.cases_of_a_first_part(cause, observed, branch, odds)
      part_is_within(
        odds[level].share(cause[0].happens),
        odds[level].total.value(),
        cases_with(cause, observed, odds),
        cases_with(cause[1..], branch, odds),
        whole,
        if cause[0].happens { parts.happens } else { parts.misses },
        best,
        all,
      )
    }
  }
}
