// Hands out the causes in a set, starting with those that are likeliest given the observations.
//
// It's a best-first search over causes that are partly chosen. Each has a bound that none of its
// completions can beat, and a whole cause's bound is its real weight, so the best come out first.
import big { Nat }
import ./bounds { Bounds, is_bound }
import ./budget { Budget }
import ./causes { Causes, Family, Part, SetId, no_causes, only_empty, starts_at }
import ./diagram { Diagram, Id, Level }
import ./lemmas
import ./meaning { Tree, agree_given, cases, cases_with, is_chance, never_asks }
import ./weights { Odds, Weights, product_steps }

part lemmas/search

// A part of a cause, linked to the one that was chosen before it.
type Link { part: Part, before: Int?, chosen: ProofOnly<List<Part>> }

type Candidate {
  last_link: Int?,  // A position in the search's links.
  weight: Nat,      // The weight of the parts so far.
  rest: SetId,      // The ways to complete them.
  observed: Id,     // What's left of the observations, given the parts so far.
  meaning: ProofOnly<Partial>,
}

// The parts so far, and what a candidate's `rest` and `observed` stand for.
spec data Partial { chosen: List<Part>, rest: Family, observed: Tree }

// What the weights are measured against.
pub spec data Goal { observed: Tree, odds: List<Odds>, whole: Int }

type Queued { bound: Nat, turn: Int, candidate: Candidate }

// On a tie the newest goes first, which finishes one cause before it starts on its many equals.
fn is_ahead(a: Queued, b: Queued) -> Bool {
  claim result
    == (a.bound.value() > b.bound.value()
      or (a.bound.value() == b.bound.value() and a.turn > b.turn))

  order = a.bound.compare(b.bound)
  order > 0 or (order == 0 and a.turn > b.turn)
}

pub type Search {
  causes: Causes,
  links: List<Link> = [],
  queue: Heap<Queued> = Heap(),
  turns: Int = 0,
  bounds: Bounds = Bounds(),
  pub readonly goal: ProofOnly<Goal>,
}
  claim every method { identical(@causes, old @causes) and @goal == old @goal }
  claim is_heap(@queue.items(), is_ahead)
  claim every at, link in @links {
    link.chosen.size <= at + 1
      and link.chosen.size > 0
      and link.chosen[link.chosen.size - 1] == link.part
      and spells(@links, link.before, link.chosen[..link.chosen.size - 1])
      and (link.before else -1) < at
  }

pub spec fn Goal.cases(self, cause: [Part]) -> Int { cases_with(cause, @observed, @odds) }

// The cause and the observations together weigh `weight`, as a product of two weights.
pub spec fn Goal.weighs(self, cause: [Part], weight: Int) -> Bool {
  @cases(cause) * (@whole * @whole) == weight * cases(:leaf(true), @odds, [])
}

pub spec fn Search.is_sound(self, diagram: Diagram, odds: [Odds], scale: Weights) -> Bool {
  @goal.odds == odds
    and @goal.whole == scale.whole.value()
    and @bounds.is_sound(@causes, diagram, odds, scale)
    and every queued in @queue.items() {
      queued.bound.value() > 0
        and queued.candidate.is_right(@links, @causes, diagram, @goal)
        and queued.candidate.meaning.is_within(queued.bound.value(), @goal)
    }
}

// How many times the cause has yet to be handed out, if the observations don't rule it out.
pub spec fn Search.waiting(self, cause: [Part]) -> Int {
  @queue.items().count(queued => queued.candidate.meaning.covers(cause))
}

pub fn Search.new(
  take causes: Causes,
  set: SetId,
  observed: Id,
  diagram: Diagram,
  odds: [Odds],
  edit scale: Weights,
  edit budget: Budget,
) -> Search {
  proved require set < causes.splits.size
    and observed < diagram.nodes.size
    and scale.is_sound(diagram, odds)
  claim scale.is_like(old scale)
  claim if succeeds {
    result.is_sound(diagram, odds, scale) and result.goal.observed == diagram.trees[observed]
  }

  claim if succeeds {
    every cause: [Part] {
      if result.goal.cases(cause) > 0 {
        result.waiting(cause) == Int(causes.families[set].has(cause))
      }
    }
  }

  start = Candidate {
    last_link: none,
    weight: scale.whole,
    rest: set,
    observed,
    meaning: proof_only(
      Partial { chosen: [], rest: causes.families[set], observed: diagram.trees[observed] }
    ),
  }

  var search = Search {
    causes,
    goal: proof_only(Goal { observed: diagram.trees[observed], odds, whole: scale.whole.value() }),
  }

  search.offer(start, diagram, odds, edit scale, edit budget)
  search
}

// Returns the likeliest cause that's left, and the weight of it together with the observations,
// which is a product of two weights. It skips those that the observations rule out.
pub fn Search.next(
  edit self,
  edit diagram: Diagram,
  odds: [Odds],
  edit scale: Weights,
  edit budget: Budget,
) -> (List<Part>, Nat)? {
  proved require @is_sound(diagram, odds, scale)
  claim diagram.extends(old diagram) and scale.is_like(old scale)
  claim if succeeds { @is_sound(diagram, odds, scale) }
  claim if succeeds and result is none {
    every cause: [Part] {
      if @goal.cases(cause) > 0 { (old self).waiting(cause) == 0 }
    }
  }

  claim if succeeds and result is some((found, weight)) {
    @goal.cases(found) > 0 and @goal.weighs(found, weight.value()) and every cause: [Part] {
      if @goal.cases(cause) > 0 {
        @waiting(cause) + Int(cause == found) == (old self).waiting(cause)
          and (@waiting(cause) == 0 or @goal.cases(cause) <= @goal.cases(found))
      }
    }
  }

  loop {
    invariant every cause: [Part] {
      if @goal.cases(cause) > 0 { @waiting(cause) == (old self).waiting(cause) }
    }

    best = try @take_best(diagram, odds, scale)
    if best.candidate.rest == only_empty {
      found = @parts_of(best.candidate, edit budget)
      proof whole_cause_leads(best.candidate.meaning, best.bound.value(), @goal)
      proof @none_waits_above(found, best.bound.value())
      return (found, best.bound)
    }

    @expand(best.candidate, edit diagram, odds, edit scale, edit budget)
  }
}

fn Search.take_best(edit self, diagram: Diagram, odds: [Odds], scale: Weights) -> Queued? {
  proved require @is_sound(diagram, odds, scale)
  claim @is_sound(diagram, odds, scale)
  claim if result is none {
    every cause: [Part] { (old self).waiting(cause) == 0 }
  }

  claim if result is some(best) {
    best.bound.value() > 0
      and best.candidate.is_right(@links, @causes, diagram, @goal)
      and best.candidate.meaning.is_within(best.bound.value(), @goal)
  }

  claim if result is some(best) {
    every cause: [Part] {
      @waiting(cause) + Int(best.candidate.meaning.covers(cause)) == (old self).waiting(cause)
    }
  }

  claim if result is some(best) {
    every queued in @queue.items() { queued.bound.value() <= best.bound.value() }
  }

  @queue.pop(is_ahead)
}

// Decides about the next fact, in each way that some cause does.
fn Search.expand(
  edit self,
  parent: Candidate,
  edit diagram: Diagram,
  odds: [Odds],
  edit scale: Weights,
  edit budget: Budget,
) {
  proved require @is_sound(diagram, odds, scale)
    and parent.is_right(@links, @causes, diagram, @goal)
    and parent.rest != only_empty
  claim diagram.extends(old diagram) and scale.is_like(old scale)
  claim if succeeds { @is_sound(diagram, odds, scale) }
  claim if succeeds {
    every cause: [Part] {
      if @goal.cases(cause) > 0 {
        @waiting(cause) == (old self).waiting(cause) + Int(parent.meaning.covers(cause))
      }
    }
  }

  if parent.rest == no_causes { return }
  split = @causes.splits[parent.rest]
  proof parent.meaning.splits_three_ways(
    split.level,
    @causes.families[split.silent],
    @causes.families[split.misses],
    @causes.families[split.happens],
    parent.weight.value(),
    @goal,
  )
  silent = Candidate {
    ..parent,
    rest: split.silent,
    meaning: proof_only(Partial { ..parent.meaning, rest: @causes.families[split.silent] }),
  }

  @offer(silent, diagram, odds, edit scale, edit budget)
  @offer_with(
    parent,
    Part { level: split.level, happens: false },
    split.misses,
    edit diagram,
    odds,
    edit scale,
    edit budget,
  )
  @offer_with(
    parent,
    Part { level: split.level, happens: true },
    split.happens,
    edit diagram,
    odds,
    edit scale,
    edit budget,
  )
}

fn Search.offer_with(
  edit self,
  parent: Candidate,
  part: Part,
  rest: SetId,
  edit diagram: Diagram,
  odds: [Odds],
  edit scale: Weights,
  edit budget: Budget,
) {
  proved require @is_sound(diagram, odds, scale)
    and parent.is_right(@links, @causes, diagram, @goal)
  proved require rest < @causes.splits.size
    and parent.meaning.can_take(part, @causes.families[rest])
  claim diagram.extends(old diagram)
    and scale.is_like(old scale)
    and (old @links).is_prefix_of(@links)
  claim if succeeds { @is_sound(diagram, odds, scale) }
  claim if succeeds {
    every cause: [Part] {
      if @goal.cases(cause) > 0 {
        @waiting(cause)
          == (old self).waiting(cause)
            + Int(parent.meaning.covers_with(part, @causes.families[rest], cause))
      }
    }
  }

  if rest == no_causes { return }
  weight = odds[part.level].part(parent.weight, part.happens, edit budget)
  observed = diagram.given(parent.observed, part.level, part.happens, edit budget)
  spec child = Partial {
    chosen: parent.meaning.chosen + [part],
    rest: @causes.families[rest],
    observed: diagram.trees[observed],
  }

  proof parent.meaning.taking_a_part(part, child, parent.weight.value(), weight.value(), @goal)
  @links.push(Link { part, before: parent.last_link, chosen: proof_only(child.chosen) })
  candidate = Candidate {
    last_link: @links.size - 1,
    weight,
    rest,
    observed,
    meaning: proof_only(child),
  }

  @offer(candidate, diagram, odds, edit scale, edit budget)
}

fn Search.offer(
  edit self,
  take candidate: Candidate,
  diagram: Diagram,
  odds: [Odds],
  edit scale: Weights,
  edit budget: Budget,
) {
  proved require @is_sound(diagram, odds, scale)
    and candidate.is_right(@links, @causes, diagram, @goal)
  claim scale.is_like(old scale) and identical(@links, old @links)
  claim if succeeds { @is_sound(diagram, odds, scale) }
  claim if succeeds {
    every cause: [Part] {
      if @goal.cases(cause) > 0 {
        @waiting(cause) == (old self).waiting(cause) + Int(candidate.meaning.covers(cause))
      }
    }
  }

  best_rest =
    @bounds.of(candidate.rest, candidate.observed, @causes, diagram, odds, edit scale, edit budget)
  proof candidate.meaning.bounding(candidate.weight.value(), best_rest.value(), @goal)
  if best_rest.is_zero() { return }

  budget.spend(4 + 2 * product_steps(candidate.weight, best_rest))
  @turns += 1
  @queue.push(Queued { bound: candidate.weight.mul(best_rest), turn: @turns, candidate }, is_ahead)
}

fn Search.parts_of(self, candidate: Candidate, edit budget: Budget) -> List<Part> {
  proved require spells(@links, candidate.last_link, candidate.meaning.chosen)
  claim if succeeds { result == candidate.meaning.chosen }

  var parts = List<Part>(), next = candidate.last_link
  spec chosen = candidate.meaning.chosen
  while next is some(at) {
    invariant parts.size <= chosen.size and spells(@links, next, chosen[..chosen.size - parts.size])
    invariant every i, part in parts { part == chosen[chosen.size - 1 - i] }

    budget.spend(2)
    parts.push(@links[at].part)
    next = @links[at].before
  }

  parts.reversed()
}
