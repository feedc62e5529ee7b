// Finds every minimal cause of a condition, which logicians call its prime implicants.
//
// A cause says that some facts happen and some don't. It guarantees the condition, and wouldn't if
// any part were left out. Of a choice, it picks one alternative or says nothing, and the levels
// that it takes to pick one are only left out together. There can be exponentially many, so a set
// of them is kept as a diagram.
import ./budget { Budget }
import ./diagram { Diagram, Id, Level, bottom, no, yes }
import ./events { Events }
import ./facts { Facts }
import ./lemmas
import ./meaning {
  Tree, agree_given, fits, fits_but, guarantees, happens_in, holds, is_minimal_cause, is_ordered,
  is_rising, is_whole,
}
import ./weights { Weights }

part lemmas/causes

// One thing that a cause says.
pub data Part { level: Level, happens: Bool }

// Stands for a set of causes. Equal sets have the same id.
pub type SetId = u32

pub const no_causes: SetId = 0
pub const only_empty: SetId = 1  // The set whose one cause asks for nothing.

// Splits a set of causes by what they say about the fact at `level`. Each part holds the rest of
// its causes, without that fact.
pub data Split { level: Level, silent: SetId, misses: SetId, happens: SetId }

// A set of causes written out in full.
pub spec type Family =
  | nothing
  | empty_cause
  | split(level: Int, silent: Family, misses: Family, happens: Family)

pub spec fn Family.has(self, cause: [Part]) -> Bool {
  match self {
    :nothing => false
    :empty_cause => cause.size == 0
    :split(level, silent, misses, happens) => if cause.size == 0 or cause[0].level != level {
      silent.has(cause)
    } else if cause[0].happens {
      happens.has(cause[1..])
    } else {
      misses.has(cause[1..])
    }
  }
}

pub type Causes {
  pub readonly splits: List<Split>,
  ids: Map<Split, SetId> = Map(),
  found: Map<Id, SetId> = Map(),
  differences: Map<(SetId, SetId), SetId> = Map(),
  pub readonly families: ProofOnly<List<Family>> = proof_only([:nothing, :empty_cause]),  // By id.
}
  claim @splits.size >= 2 and @families.size == @splits.size
  claim @families[no_causes] == :nothing and @splits[no_causes] == all_silent(no_causes, bottom)
  claim @families[only_empty] == :empty_cause
    and @splits[only_empty] == all_silent(only_empty, bottom)
  claim every set in 2..@splits.size {
    is_above(@splits[set], @splits) and @families[set] == family_of(@splits[set], @families)
  }
  claim every set in 0..@splits.size { starts_at(@families[set], @splits[set].level) }
  // What's saved is never stale.
  claim every split, set in @ids { 2 <= set < @splits.size and @splits[set] == split }
  claim every key, set in @differences {
    set < @splits.size
      and key.0 < @splits.size
      and key.1 < @splits.size
      and @splits[set].level >= @splits[key.0].level
      and is_difference(@families[set], @families[key.0], @families[key.1])
  }
  // An id keeps its meaning.
  claim every method {
    (old @splits).is_prefix_of(@splits) and (old @families).is_prefix_of(@families)
  }

// Each of the split's parts is a set that only mentions later facts.
pub spec fn is_above(split: Split, splits: [Split]) -> Bool {
  split.silent < splits.size
    and split.level < splits[split.silent].level
    and split.misses < splits.size
    and split.level < splits[split.misses].level
    and split.happens < splits.size
    and split.level < splits[split.happens].level
}

pub spec fn family_of(split: Split, families: [Family]) -> Family {
  :split(
    split.level,
    families.get(split.silent) else :nothing,
    families.get(split.misses) else :nothing,
    families.get(split.happens) else :nothing,
  )
}

pub spec fn starts_at(family: Family, level: Int) -> Bool {
  every cause: [Part] {
    if family.has(cause) { is_rising(cause, level) }
  }
}

// The family has all the condition's minimal causes, and nothing else.
pub spec fn lists_causes(family: Family, condition: Tree, events: Events) -> Bool {
  opaque
  every cause: [Part] {
    family.has(cause) == is_minimal_cause(cause, condition, events)
  }
}

// The causes that were found are those of this diagram's conditions.
pub spec fn Causes.is_sound(self, diagram: Diagram, events: Events) -> Bool {
  every id, set in @found {
    id < diagram.nodes.size
      and set < @splits.size
      and @splits[set].level >= diagram.nodes[id].level
      and lists_causes(@families[set], diagram.trees[id], events)
  }
}

pub fn Causes.new() -> Causes {
  claim every diagram: Diagram {
    every events: Events { result.is_sound(diagram, events) }
  }

  Causes { splits: [all_silent(no_causes, bottom), all_silent(only_empty, bottom)] }
}

fn all_silent(set: SetId, level: Level) -> Split {
  Split { level, silent: set, misses: no_causes, happens: no_causes }
}

// The set mustn't mention any fact above `level`.
pub fn Causes.split(self, set: SetId, level: Level) -> Split {
  proved require set < @splits.size and level <= @splits[set].level and level < bottom
  claim result.level == level and is_above(result, @splits)
  claim every cause: [Part] {
    family_of(result, @families).has(cause) == @families[set].has(cause)
  }

  if @splits[set].level == level { @splits[set] } else { all_silent(set, level) }
}

fn Causes.join(edit self, split: Split) -> SetId {
  proved require is_above(split, @splits)
  claim identical(@found, old @found)
  claim result < @splits.size and @splits[result].level >= split.level
  claim if split.misses == no_causes and split.happens == no_causes { result == split.silent }
  claim every cause: [Part] {
    @families[result].has(cause) == family_of(split, old @families).has(cause)
  }

  if split.misses == no_causes and split.happens == no_causes { return split.silent }
  if @ids.get(split) is some(set) { return set }

  set = u32(@splits.size)
  @splits.push(split)
  @families = proof_only(@families + [family_of(split, @families)])
  @ids[split] = set
  set
}

// A cause can be silent about the top event if it guarantees every branch. Any other cause of a
// branch needs that event to go its way. The recursion is as deep as the condition has levels.
pub fn Causes.of(
  edit self,
  edit diagram: Diagram,
  facts: Facts,
  edit scale: Weights,
  condition: Id,
  edit budget: Budget,
) -> SetId {
  proved require @is_sound(diagram, facts.events) and condition < diagram.nodes.size
  proved require scale.is_sound(diagram, facts.odds)
  claim diagram.extends(old diagram) and scale.is_like(old scale)
  claim if succeeds {
    @is_sound(diagram, facts.events)
      and scale.is_sound(diagram, facts.odds)
      and result < @splits.size
      and @splits[result].level >= diagram.nodes[condition].level
      and lists_causes(@families[result], diagram.trees[condition], facts.events)
  }

  proof causes_of_leaves(facts.events)
  if condition == no { return no_causes }
  if condition == yes { return only_empty }
  if @found.get(condition) is some(set) { return set }

  level = diagram.level(condition)
  if not facts.events.is_first(level) {
    panic("a condition asks about a choice from its first level")
  }

  any_way = regardless(edit diagram, facts, edit scale, condition, edit budget)
  silent = @of(edit diagram, facts, edit scale, any_way, edit budget)
  tree: ProofOnly<Tree> = proof_only(diagram.trees[any_way])
  prove is_regardless(tree, diagram.trees[condition], level, facts.events)
  prove is_enough_for(tree, diagram.trees[condition], level, facts.events)
  (misses, happens) =
    @deciding(edit diagram, facts, edit scale, condition, level, silent, edit budget, tree)
  proof causes_of_an_event(
    level,
    diagram.trees[condition],
    tree,
    @families[silent],
    @families[misses],
    @families[happens],
    facts.events,
  )
  set = @join(Split { level, silent, misses, happens })
  prove lists_causes(@families[set], diagram.trees[condition], facts.events)

  @found[condition] = set
  set
}

// Returns the condition that this one holds however its top event goes.
fn regardless(
  edit diagram: Diagram,
  facts: Facts,
  edit scale: Weights,
  condition: Id,
  edit budget: Budget,
) -> Id {
  proved require yes < condition < diagram.nodes.size and scale.is_sound(diagram, facts.odds)
  proved require facts.events.is_first(diagram.level(condition))
  claim diagram.extends(old diagram) and scale.is_like(old scale)
  claim if succeeds {
    scale.is_sound(diagram, facts.odds)
      and result < diagram.nodes.size
      and diagram.level(result) > diagram.level(condition)
      and is_regardless(
        diagram.trees[result],
        diagram.trees[condition],
        diagram.level(condition),
        facts.events,
      )
  }

  node = diagram.nodes[condition]
  if facts.events.is_last(node.level) {
    either_way = diagram.both(node.low, node.high, edit budget)
    proof both_branches_are_regardless(
      node.level,
      diagram.trees[node.low],
      diagram.trees[node.high],
      diagram.trees[either_way],
      facts.events,
    )
    return either_way
  }

  // One branch often implies all the others, as a calm river's floods happen at any stage. Starting
  // with that one, which is the least likely, avoids the far larger conjunctions of the rest.
  branches = branches_of(diagram, facts.events, condition, node.level)
  sorted = scale.least_likely_first(diagram, facts.odds, branches, edit budget)
  all = diagram.all_in_turn(sorted, edit budget)
  proof all_branches_are_regardless(
    branches,
    old diagram,
    diagram.trees[condition],
    diagram.trees[all],
    node.level,
    facts.events,
  )
  all
}

// Returns what's left of the condition for each way that its event can go, from `level` on.
fn branches_of(diagram: Diagram, events: Events, condition: Id, level: Level) -> List<Id> {
  proved require condition < diagram.nodes.size
    and level <= diagram.level(condition)
    and level < bottom
  claim every id in result { id < diagram.nodes.size and diagram.level(id) > level }
  claim are_branches(result, diagram, diagram.trees[condition], events.first(level), events)

  (low, high) = diagram.branches(condition, level)
  proof silence_needs_both(
    diagram.trees[condition],
    level,
    diagram.trees[low],
    diagram.trees[high],
    events,
  )
  var ids: List<Id> = if events.is_last(level) {
    [low]
  } else {
    branches_of(diagram, events, low, level + 1)
  }

  ids.push(high)
  ids
}

// Of the causes that decide the event, returns the rest of those in which `level` misses, and of
// those in which it happens. The `silent` causes are enough without the event.
fn Causes.deciding(
  edit self,
  edit diagram: Diagram,
  facts: Facts,
  edit scale: Weights,
  condition: Id,
  level: Level,
  silent: SetId,
  edit budget: Budget,
  any_way: ProofOnly<Tree>,
) -> (SetId, SetId) {
  proved require @is_sound(diagram, facts.events) and scale.is_sound(diagram, facts.odds)
  proved require condition < diagram.nodes.size
    and level <= diagram.level(condition)
    and level < bottom
  proved require silent < @splits.size and lists_causes(@families[silent], any_way, facts.events)
  proved require is_enough_for(
    any_way,
    diagram.trees[condition],
    facts.events.first(level),
    facts.events,
  )
  claim diagram.extends(old diagram) and scale.is_like(old scale)
  claim if succeeds {
    @is_sound(diagram, facts.events) and scale.is_sound(diagram, facts.odds)
  }

  claim if succeeds {
    @are_rests(
      result.0,
      Part { level, happens: false },
      diagram.trees[condition],
      any_way,
      facts.events,
    )
      and @are_rests(
        result.1,
        Part { level, happens: true },
        diagram.trees[condition],
        any_way,
        facts.events,
      )
  }

  budget.spend(1)
  (low, high) = diagram.branches(condition, level)
  spec tree = diagram.trees[condition]
  spec low_tree = diagram.trees[low]
  spec high_tree = diagram.trees[high]
  proof enough_for_both(any_way, tree, level, low_tree, high_tree, facts.events)
  misses = if facts.events.is_last(level) {
    of_low = @of(edit diagram, facts, edit scale, low, edit budget)
    rests = @without(of_low, silent, edit budget)
    proof rests_of_a_final_part(
      Part { level, happens: false },
      tree,
      low_tree,
      any_way,
      @families[of_low],
      @families[silent],
      @families[rests],
      facts.events,
    )
    rests
  } else {
    next = @deciding(edit diagram, facts, edit scale, low, level + 1, silent, edit budget, any_way)
    rests = @join(Split { level: level + 1, silent: no_causes, misses: next.0, happens: next.1 })
    proof rests_of_a_miss(
      level,
      level + 1,
      tree,
      low_tree,
      any_way,
      @families[next.0],
      @families[next.1],
      @families[rests],
      facts.events,
    )
    rests
  }

  prove @are_rests(misses, Part { level, happens: false }, tree, any_way, facts.events)
  of_high = @of(edit diagram, facts, edit scale, high, edit budget)
  happens = @without(of_high, silent, edit budget)
  proof rests_of_a_final_part(
    Part { level, happens: true },
    tree,
    high_tree,
    any_way,
    @families[of_high],
    @families[silent],
    @families[happens],
    facts.events,
  )
  (misses, happens)
}

fn Causes.without(edit self, set: SetId, unwanted: SetId, edit budget: Budget) -> SetId {
  proved require set < @splits.size and unwanted < @splits.size
  claim identical(@found, old @found)
  claim if succeeds {
    result < @splits.size
      and @splits[result].level >= @splits[set].level
      and is_difference(@families[result], @families[set], @families[unwanted])
      and (set != no_causes or result == no_causes)
  }

  if set == no_causes or set == unwanted { return no_causes }
  if unwanted == no_causes { return set }
  if @differences.get((set, unwanted)) is some(difference) { return difference }

  budget.spend(1)
  level = min(@splits[set].level, @splits[unwanted].level)
  (ours, theirs) = (@split(set, level), @split(unwanted, level))
  silent = @without(ours.silent, theirs.silent, edit budget)
  misses = @without(ours.misses, theirs.misses, edit budget)
  happens = @without(ours.happens, theirs.happens, edit budget)
  difference = @join(Split { level, silent, misses, happens })
  @differences[(set, unwanted)] = difference
  difference
}
