// Finds the minimal causes of a query that are likeliest given the observations.
//
// It's a best-first search over causes that are partly chosen. Each has a bound that none of its
// completions can beat, and a whole cause's bound is its real weight, so the best come out first.
import big { Nat }
import ./bounds { Bounds }
import ./budget { Budget }
import ./causes { Causes, SetId, no_causes, only_empty }
import ./diagram { Diagram, Id, Level, no, yes }
import ./facts { Facts }
import ./fraction { Fraction }
import ./model
import ./weights { Weights, product_steps }

// `chance` is that of all the parts being true, given the observations.
pub data Explanation { parts: List<Text>, chance: Fraction }

// A part of a cause, linked to the one that was chosen before it.
type Link { level: Level, happens: Bool, before: Int? }

type Candidate {
  last_part: Int?,  // A position in the search's parts.
  weight: Nat,      // The weight of the parts so far.
  rest: SetId,      // The ways to complete them.
  observed: Id,     // What's left of the observations, given the parts so far.
}

type Queued { bound: Nat, turn: Int, candidate: Candidate }

// On a tie the newest goes first, which finishes one cause before it starts on its many equals.
fn is_ahead(a: Queued, b: Queued) -> Bool {
  order = a.bound.compare(b.bound)
  order > 0 or (order == 0 and a.turn > b.turn)
}

type Search {
  causes: Causes = Causes(),
  parts: List<Link> = [],
  queue: Heap<Queued> = Heap(),
  turns: Int = 0,
  bounds: Bounds = Bounds(),
}

// Returns at most `count` explanations, likeliest first, and none that the observations rule out.
// The scale has to cover the facts of both conditions.
pub fn leading(
  edit diagram: Diagram,
  facts: Facts,
  edit scale: Weights,
  condition: Id,
  observed: Id,
  count: Size,
  edit budget: Budget,
) -> List<Explanation> {
  proved require condition < diagram.nodes.size and observed < diagram.nodes.size
  claim diagram.extends(old diagram)

  if count == 0 or condition == yes { return [] }
  var search = Search {}, found = List<Explanation>()
  all = search.causes.of(edit diagram, condition, edit budget)
  start = Candidate { last_part: none, weight: scale.whole, rest: all, observed }
  search.offer(start, diagram, facts, edit scale, edit budget)

  // A bound is a product of two weights, so this has to be as well.
  total = scale.whole.mul(scale.weigh(diagram, facts.odds, observed, edit budget))
  while found.size < count and search.queue.pop(is_ahead) is some(next) {
    if next.candidate.rest == only_empty {
      parts = search.part_texts(next.candidate, facts.names, edit budget)
      found.push(Explanation { parts, chance: weights.ratio(next.bound, total, edit budget) })
    } else {
      for child in search.children(next.candidate, edit diagram, facts, edit budget) {
        search.offer(child, diagram, facts, edit scale, edit budget)
      }
    }
  }

  found
}

// Decides about the next fact, in each way that some cause does.
fn Search.children(
  edit self,
  parent: Candidate,
  edit diagram: Diagram,
  facts: Facts,
  edit budget: Budget,
) -> List<Candidate> {
  split = @causes.splits[parent.rest]
  var children: List<Candidate> = [Candidate { ..parent, rest: split.silent }]
  for (rest, happens) in [(split.misses, false), (split.happens, true)] {
    if rest == no_causes { continue }
    @parts.push(Link { level: split.level, happens, before: parent.last_part })
    children.push(Candidate {
      last_part: @parts.size - 1,
      weight: facts.odds[split.level].part(parent.weight, happens, edit budget),
      rest,
      observed: diagram.given(parent.observed, split.level, happens, edit budget),
    })
  }

  children
}

fn Search.offer(
  edit self,
  take candidate: Candidate,
  diagram: Diagram,
  facts: Facts,
  edit scale: Weights,
  edit budget: Budget,
) {
  best_rest = @bounds.of(
    candidate.rest,
    candidate.observed,
    @causes,
    diagram,
    facts.odds,
    edit scale,
    edit budget,
  )
  if best_rest.is_zero() { return }

  budget.spend(4 + 2 * product_steps(candidate.weight, best_rest))
  @turns += 1
  @queue.push(Queued { bound: candidate.weight.mul(best_rest), turn: @turns, candidate }, is_ahead)
}

// Lists what happens and then what doesn't, each in alphabetical order.
fn Search.part_texts(
  self,
  candidate: Candidate,
  fact_names: [Text],
  edit budget: Budget,
) -> List<Text> {
  var parts = List<Link>(), next = candidate.last_part
  while next is some(at) {
    budget.spend(2 + fact_names[@parts[at].level].size / 16)
    parts.push(@parts[at])
    next = @parts[at].before
  }

  parts.sort_by(part => (not part.happens, fact_names[part.level][..]))
  parts.map(part => model.signed_text(fact_names[part.level], part.happens))
}
