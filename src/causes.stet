// Finds every minimal cause of a condition, which logicians call its prime implicants.
//
// A cause says that some facts happen and some don't. It guarantees the condition, and wouldn't if
// any part were left out. There can be exponentially many, so a set of them is kept as a diagram.
import ./budget { Budget }
import ./diagram { Diagram, Id, Level, bottom, no, yes }

// Stands for a set of causes. Equal sets have the same id.
pub type SetId = u32

pub const no_causes: SetId = 0
pub const only_empty: SetId = 1  // The set whose one cause asks for nothing.

// Splits a set of causes by what they say about the fact at `level`. Each part holds the rest of
// its causes, without that fact.
pub data Split { level: Level, silent: SetId, misses: SetId, happens: SetId }

pub type Causes {
  pub readonly splits: List<Split>,
  ids: Map<Split, SetId> = Map(),
  found: Map<Id, SetId> = Map(),
  differences: Map<(SetId, SetId), SetId> = Map(),
}

pub fn Causes.new() -> Causes {
  Causes { splits: [all_silent(no_causes, bottom), all_silent(only_empty, bottom)] }
}

fn all_silent(set: SetId, level: Level) -> Split {
  Split { level, silent: set, misses: no_causes, happens: no_causes }
}

// The set mustn't mention any fact above `level`.
pub fn Causes.split(self, set: SetId, level: Level) -> Split {
  if @splits[set].level == level { @splits[set] } else { all_silent(set, level) }
}

fn Causes.join(edit self, split: Split) -> SetId {
  if split.misses == no_causes and split.happens == no_causes { return split.silent }
  if @ids.get(split) is some(set) { return set }

  set = u32(@splits.size)
  @splits.push(split)
  @ids[split] = set
  set
}

// A cause can be silent about the top fact if it guarantees both branches. Any other cause of a
// branch needs that fact to go its way. The recursion is as deep as the condition has facts.
pub fn Causes.of(edit self, edit diagram: Diagram, condition: Id, edit budget: Budget) -> SetId {
  claim diagram.extends(old diagram)

  if condition == no { return no_causes }
  if condition == yes { return only_empty }
  if @found.get(condition) is some(set) { return set }

  budget.spend(1)
  node = diagram.nodes[condition]
  either_way = diagram.both(node.low, node.high, edit budget)
  silent = @of(edit diagram, either_way, edit budget)
  low = @of(edit diagram, node.low, edit budget)
  high = @of(edit diagram, node.high, edit budget)
  misses = @without(low, silent, edit budget)
  happens = @without(high, silent, edit budget)
  set = @join(Split { level: node.level, silent, misses, happens })
  @found[condition] = set
  set
}

fn Causes.without(edit self, set: SetId, unwanted: SetId, edit budget: Budget) -> SetId {
  if set == no_causes or set == unwanted { return no_causes }
  if unwanted == no_causes { return set }
  if @differences.get((set, unwanted)) is some(difference) { return difference }

  budget.spend(1)
  level = min(@splits[set].level, @splits[unwanted].level)
  (ours, theirs) = (@split(set, level), @split(unwanted, level))
  silent = @without(ours.silent, theirs.silent, edit budget)
  misses = @without(ours.misses, theirs.misses, edit budget)
  happens = @without(ours.happens, theirs.happens, edit budget)
  difference = @join(Split { level, silent, misses, happens })
  @differences[(set, unwanted)] = difference
  difference
}
