// Why a world picks exactly one final part of each event.
part of events

pub proof fn Events.picks_at_most_one(self, world: [Bool], a: Part, b: Part) {
  require @first(a.level) == @first(b.level) and @is_final(a) and @is_final(b)
  require @picks(world, a) and @picks(world, b)
  claim a == b
}

// Returns the part that decides the event, if the world reaches this level.
pub spec fn Events.picked(self, world: [Bool], level: Level) -> Part {
  decreases @firsts.size - level
  claim @first(result.level) == @first(level) and @is_final(result)
  claim if @reaches(world, level) { @picks(world, result) }

  part = Part { level, happens: happens_in(world, level) }
  if @is_final(part) { part } else { @picked(world, level + 1) }
}
