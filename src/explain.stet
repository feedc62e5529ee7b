// Finds the minimal causes of a query that are likeliest given the observations.
import ./budget { Budget }
import ./causes { Causes, Part, lists_causes }
import ./diagram { Diagram, Id, Level, yes }
import ./events { Events }
import ./facts { Facts }
import ./fraction { Fraction }
import ./ground { GroundAtom }
import ./lemmas
import ./meaning { Tree, cases, cases_with, is_chance, is_minimal_cause, is_rising, is_whole }
import ./model
import ./search { Goal, Search }
import ./weights { Weights }

part lemmas/explain

// `chance` is that of all the parts being true, given the observations.
pub data Explanation { parts: List<Text>, chance: Fraction }

// Each of the causes guarantees the condition, has nothing to spare and is possible, and none comes
// twice. Every likelier one comes before it.
pub spec fn are_likeliest(
  listed: [List<Part>],
  condition: Tree,
  observed: Tree,
  facts: Facts,
) -> Bool {
  opaque
  every at, cause in listed {
    is_minimal_cause(cause, condition, facts.events)
      and cases_with(cause, observed, facts.odds) > 0
      and not listed[..at].has(cause)
      and every other: [Part] {
        if is_minimal_cause(other, condition, facts.events)
            and cases_with(other, observed, facts.odds) > cases_with(cause, observed, facts.odds) {
          listed[..at].has(other)
        }
      }
  }
}

// No possible cause is missing. The empty one, of a condition that always holds, doesn't count.
pub spec fn are_all(listed: [List<Part>], condition: Tree, observed: Tree, facts: Facts) -> Bool {
  every cause: [Part] {
    if cause.size > 0
        and is_minimal_cause(cause, condition, facts.events)
        and cases_with(cause, observed, facts.odds) > 0 {
      listed.has(cause)
    }
  }
}

// The text is the name of the fact or the alternative that the part picks. Or the part picks none,
// and the text denies the fact at its level.
pub spec fn is_name_of(text: Str, part: Part, facts: Facts) -> Bool {
  if facts.names.get(part) is some(name) { return text == name }
  facts.names.get(Part { level: part.level, happens: true }) is some(name)
    and text.bytes == "not ".bytes + name.bytes
}

// The texts name the parts that decide the cause's events, in some order.
pub spec fn are_named(texts: [Text], cause: [Part], facts: Facts) -> Bool {
  opaque
  any parts: [Part] {
    is_permutation(parts, cause.filter(part => facts.events.is_final(part)))
      and texts.size == parts.size
      and every at, part in parts { is_name_of(texts[at], part, facts) }
  }
}

// A cause is true just when the parts that it's named by are picked. It names at most one
// alternative of a choice, and never denies one.
pub proof fn names_say_it_all(cause: [Part], condition: Tree, facts: Facts, atoms: [GroundAtom]) {
  require is_minimal_cause(cause, condition, facts.events) and facts.belong_to(atoms)
  claim every world: [Bool] {
    meaning.fits(world, cause) == picks_all(world, cause, facts.events)
  }

  claim has_one_name_each(cause, facts.events)
  claim every part in cause {
    if part.level < facts.odds.size
        and facts.events.is_final(part)
        and facts.is_choice(facts.events.first(part.level)) {
      facts.names.has(part)
    }
  }

  prove every world: [Bool] {
    meaning.fits(world, cause) == picks_all(world, cause, facts.events)
  } by {
    whole_cause_fits(cause, facts.events, none, world)
  }

  whole_cause_decides_once(cause, facts.events, 0, none)
}

pub spec fn picks_all(world: [Bool], cause: [Part], events: Events) -> Bool {
  every part in cause {
    if events.is_final(part) { events.picks(world, part) }
  }
}

// Nothing more is said of an event after its final part.
pub spec fn has_one_name_each(cause: [Part], events: Events) -> Bool {
  every j in 0..cause.size {
    every i in 0..j {
      if events.is_final(cause[i]) { events.first(cause[i].level) < events.first(cause[j].level) }
    }
  }
}

pub spec fn Explanation.describes(self, cause: [Part], observed: Tree, facts: Facts) -> Bool {
  opaque
  are_named(@parts, cause, facts)
    and @chance.equals(cases_with(cause, observed, facts.odds), cases(observed, facts.odds, []))
}

// The cause behind each explanation.
pub spec data Listing { causes: List<List<Part>> }

pub spec fn Listing.lists(
  self,
  found: [Explanation],
  count: Int,
  condition: Tree,
  observed: Tree,
  facts: Facts,
) -> Bool {
  @causes.size == found.size
    and found.size <= count
    and (every at, explanation in found { explanation.describes(@causes[at], observed, facts) })
    and are_likeliest(@causes, condition, observed, facts)
    and (found.size == count or are_all(@causes, condition, observed, facts))
}

pub spec fn are_leading(
  found: [Explanation],
  count: Int,
  condition: Tree,
  observed: Tree,
  facts: Facts,
) -> Bool {
  opaque
  any listing: Listing { listing.lists(found, count, condition, observed, facts) }
}

// Returns at most `count` explanations, likeliest first, and none that the observations rule out.
// The scale has to cover the facts of both conditions.
pub fn leading(
  edit diagram: Diagram,
  facts: Facts,
  edit scale: Weights,
  condition: Id,
  observed: Id,
  count: Size,
  edit budget: Budget,
) -> List<Explanation> {
  proved require condition < diagram.nodes.size
    and observed < diagram.nodes.size
    and scale.is_sound(diagram, facts.odds)
  claim diagram.extends(old diagram)
  claim if succeeds {
    scale.is_sound(diagram, facts.odds) and scale.is_like(old scale)
  }

  claim if succeeds {
    are_leading(result, count, diagram.trees[condition], diagram.trees[observed], facts)
  }

  spec query = diagram.trees[condition]
  spec seen = diagram.trees[observed]
  if count == 0 or condition == yes { return [] }

  var all_causes = Causes(), found = List<Explanation>()
  set = all_causes.of(edit diagram, facts, edit scale, condition, edit budget)
  var search = Search(all_causes, set, observed, diagram, facts.odds, edit scale, edit budget)

  // A cause's weight is a product of two weights, so this has to be as well.
  observed_weight = scale.weigh(diagram, facts.odds, observed, edit budget)
  total = scale.whole.mul(observed_weight)
  spec var listed: List<List<Part>> = []
  while found.size < count {
    invariant diagram.extends(old diagram)
      and search.is_sound(diagram, facts.odds, scale)
      and search.goal.observed == seen
      and scale.is_like(old scale)
    invariant listed.size == found.size
      and found.size <= count
      and every at, each in found { each.describes(listed[at], seen, facts) }
    invariant are_likeliest(listed, query, seen, facts)
    invariant every cause: [Part] {
      if search.goal.cases(cause) > 0 {
        search.waiting(cause)
          == Int(is_minimal_cause(cause, query, facts.events) and not listed.has(cause))
      }
    }

    (cause, weight) = search.next(edit diagram, facts.odds, edit scale, edit budget) else break
    parts = part_texts(cause, facts, edit budget)
    spec weighed = weight.value()
    chance = weights.ratio(weight, total, edit budget)
    proof weights_give_the_chance(chance, cause, weighed, observed_weight.value(), search.goal)
    proof the_next_is_likeliest(listed, cause, query, seen, facts)
    found.push(Explanation { parts, chance })
    spec listed = listed + [cause]
  }

  found
}

// Lists what happens and then what doesn't, each in alphabetical order.
fn part_texts(cause: [Part], facts: Facts, edit budget: Budget) -> List<Text> {
  claim if succeeds { are_named(result, cause, facts) }

  final = cause.filter(part => facts.events.is_final(part))
  budget.spend(final.sum(part => facts.name_of(part).size / 16))
  parts = final.sorted_by(part => (not facts.names.has(part), facts.name_of(part)))
  parts.map(part => model.signed_text(facts.name_of(part), facts.names.has(part)))
}
