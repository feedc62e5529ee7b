// Says which levels of the diagram decide the same event.
//
// An uncertain fact has one level. A choice has a run of them, with one for each alternative but
// the last, and the first level that happens picks its alternative. If none does, the last is
// picked.
import ./causes { Part }
import ./diagram { Level, bottom }
import ./meaning { Tree, cases_with, fits, happens_in, holds }
import ./weights { Odds }

part lemmas/events

pub type Events { pub readonly firsts: List<Level> = [] }  // By level, the first one of its event.
  claim @firsts.size <= bottom
  claim every level, first in @firsts {
    first <= level and every between in first..level { @firsts[between] == first }
  }

pub fn Events.new() -> Events { Events {} }

// Adds an event with this many levels, below all the others.
pub fn Events.add(edit self, count: Size) {
  require count <= bottom - @firsts.size
  claim @firsts.size == old @firsts.size + count
  claim every level, first in @firsts {
    first == if level < old @firsts.size { (old @firsts)[level] } else { old @firsts.size }
  }

  first = u32(@firsts.size)
  @firsts.grow_by(count, first)
}

// An event goes by its first level. A level that was never added is an event by itself.
pub fn Events.first(self, level: Level) -> Level { @firsts.get(level) else level }

pub fn Events.is_first(self, level: Level) -> Bool { @first(level) == level }

pub fn Events.is_last(self, level: Level) -> Bool { @firsts.get(Int(level) + 1) != @first(level) }

// Once the part's level has been reached, and goes this way, its event is decided.
pub fn Events.is_final(self, part: Part) -> Bool { part.happens or @is_last(part.level) }

// Lists all the levels of the events that these belong to, in order.
pub fn Events.all_levels(self, levels: [Level]) -> List<Level> {
  claim every level in levels { result.has(@first(level)) }
  claim every j in 0..result.size {
    every i in 0..j { result[i] != result[j] }
  }

  var all = Set<Level>()
  for level in levels {
    var next = @first(level)
    if all.has(next) { continue }
    all.add(next)
    while not @is_last(next) {
      next += 1
      all.add(next)
    }
  }

  all.keys().sorted()
}

// None of the event's earlier levels happens.
pub spec fn Events.reaches(self, world: [Bool], level: Level) -> Bool {
  every earlier in @first(level)..level { not happens_in(world, earlier) }
}

pub spec fn Events.picks(self, world: [Bool], part: Part) -> Bool {
  @reaches(world, part.level) and happens_in(world, part.level) == part.happens
}

// The parts that a world has to fit to reach the level, from the bottom up.
pub spec fn Events.lead_up(self, level: Level) -> [Part] {
  decreases level
  claim every world: [Bool] { fits(world, result) == @reaches(world, level) }
  claim every part in result { @first(level) <= part.level < level }

  if @is_first(level) {
    []
  } else {
    [Part { level: level - 1, happens: false }] + @lead_up(level - 1)
  }
}

// The cases in which the condition holds and the part is picked.
pub spec fn Events.cases_when(self, tree: Tree, part: Part, odds: [Odds]) -> Int {
  cases_with([part] + @lead_up(part.level), tree, odds)
}

// The condition doesn't care about the levels that come after a choice has been decided.
pub spec fn Events.suit(self, tree: Tree) -> Bool {
  opaque
  every a: [Bool] {
    every b: [Bool] {
      if every part: Part { @picks(a, part) == @picks(b, part) } {
        holds(tree, a) == holds(tree, b)
      }
    }
  }
}
