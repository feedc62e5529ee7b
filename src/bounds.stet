// Bounds how likely the causes in a set can be, which lets a search skip most of them.
import big { Nat }
import ./budget { Budget }
import ./causes { Causes, Family, Part, SetId, no_causes, only_empty, starts_at }
import ./diagram { Diagram, Id, Level, no }
import ./lemmas
import ./meaning {
  Tree, agree_given, assuming, cases, cases_with, is_chance, is_ordered, never_asks,
}
import ./weights { Odds, Weights }

part lemmas/bounds

pub type Bounds { known: Map<(SetId, Id), Nat> = Map() }

// No cause in the family, together with the observations, has a chance above `bound` in `whole`.
pub spec fn is_bound(bound: Int, whole: Int, family: Family, observed: Tree, odds: [Odds]) -> Bool {
  opaque
  every cause: [Part] {
    if family.has(cause) {
      cases_with(cause, observed, odds) * whole <= bound * cases(:leaf(true), odds, [])
    }
  }
}

// Every saved bound is right, and so is every saved weight.
pub spec fn Bounds.is_sound(
  self,
  causes: Causes,
  diagram: Diagram,
  odds: [Odds],
  scale: Weights,
) -> Bool {
  scale.is_sound(diagram, odds) and every key, bound in @known {
    key.0 < causes.splits.size
      and key.1 < diagram.nodes.size
      and is_bound(
        bound.value(),
        scale.whole.value(),
        causes.families[key.0],
        diagram.trees[key.1],
        odds,
      )
  }
}

pub fn Bounds.new() -> Bounds { Bounds {} }

// Returns a weight that no cause in the set exceeds together with the observations. It can be too
// high, because where a cause is silent about a fact, it may take another cause for each outcome.
// Without observations it's exact.
pub fn Bounds.of(
  edit self,
  set: SetId,
  observed: Id,
  causes: Causes,
  diagram: Diagram,
  odds: [Odds],
  edit scale: Weights,
  edit budget: Budget,
) -> Nat {
  proved require @is_sound(causes, diagram, odds, scale)
    and set < causes.splits.size
    and observed < diagram.nodes.size
  claim scale.is_like(old scale)
  claim if succeeds {
    @is_sound(causes, diagram, odds, scale)
      and is_bound(
        result.value(),
        scale.whole.value(),
        causes.families[set],
        diagram.trees[observed],
        odds,
      )
  }

  claim if succeeds and set == only_empty {
    is_chance(result.value(), scale.whole.value(), diagram.trees[observed], odds)
  }

  proof nothing_weighs_nothing(
    scale.whole.value(),
    causes.families[set],
    diagram.trees[observed],
    odds,
  )
  if set == no_causes or observed == no { return Nat.zero() }
  if set == only_empty { return scale.weigh(diagram, odds, observed, edit budget) }
  if @known.get((set, observed)) is some(known) { return known }

  level = min(causes.splits[set].level, diagram.level(observed))
  split = causes.split(set, level)
  (low, high) = diagram.branches(observed, level)
  silent_low = @of(split.silent, low, causes, diagram, odds, edit scale, edit budget)
  silent_high = @of(split.silent, high, causes, diagram, odds, edit scale, edit budget)
  silent = odds[level].mix(silent_low, silent_high, edit budget)
  without_it = @of(split.misses, low, causes, diagram, odds, edit scale, edit budget)
  with_it = @of(split.happens, high, causes, diagram, odds, edit scale, edit budget)
  misses = if split.misses == no_causes {
    Nat.zero()
  } else {
    odds[level].part(without_it, false, edit budget)
  }

  happens = if split.happens == no_causes {
    Nat.zero()
  } else {
    odds[level].part(with_it, true, edit budget)
  }

  best = larger(silent, larger(misses, happens))
  proof bound_of_a_split(
    level,
    causes.families[split.silent],
    causes.families[split.misses],
    causes.families[split.happens],
    causes.families[set],
    diagram.trees[observed],
    diagram.trees[low],
    diagram.trees[high],
    Parts {
      silent_low: silent_low.value(),
      silent_high: silent_high.value(),
      misses: without_it.value(),
      happens: with_it.value(),
    },
    best.value(),
    scale.whole.value(),
    odds,
  )
  @known[(set, observed)] = best
  best
}

fn larger(take a: Nat, take b: Nat) -> Nat {
  claim result.value() == max(a.value(), b.value())

  if a.compare(b) >= 0 { a } else { b }
}

// What's worked out for each part of a set, with each branch of the observations.
spec data Parts { silent_low: Int, silent_high: Int, misses: Int, happens: Int }
