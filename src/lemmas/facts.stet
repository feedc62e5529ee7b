// Why adding an event keeps each fact in one place, with its own chance.
part of facts

// The atoms are one uncertain fact, or all the alternatives of a choice, each once.
spec fn is_event(event: [Int], atoms: [GroundAtom]) -> Bool {
  event.size > 0
    and (every atom in event { 0 <= atom < atoms.size })
    and (every j in 0..event.size {
      every i in 0..j { event[i] != event[j] }
    })
    and every atom: Int {
      event.has(atom) == (atom == event[0] or are_rivals(atoms, event[0], atom))
    }
}

// Each level has the cases of one atom, and the last level misses those of the last alternative.
spec fn are_odds_of(odds: [Odds], event: [Int], atoms: [GroundAtom]) -> Bool {
  event.size > 0
    and (every atom in event { 0 <= atom < atoms.size })
    and odds.size > 0
    and odds.size == (if atoms[event[0]].choice is none { event.size } else { event.size - 1 })
    and (every at in 1..odds.size { odds[at].total == odds[at - 1].misses })
    and every at, atom in event {
      atoms[atom].is_uncertain_fact()
        and atoms[atom].chance.denominator == odds[0].total
        and atoms[atom].chance.numerator
          == if at < odds.size { odds[at].happens } else { odds[odds.size - 1].misses }
    }
}

// The part picks the event's atom at this position. The event's levels are from `first` to `end`.
spec fn is_part_at(part: Part, at: Int, first: Int, end: Int) -> Bool {
  part.level == min(first + at, end - 1) and part.happens == (first + at < end)
}

// These are the earlier facts, with the event below them.
spec fn Facts.add_to(self, earlier: Facts, event: [Int], atoms: [GroundAtom]) -> Bool {
  first = earlier.odds.size
  earlier.odds.is_prefix_of(@odds)
    and are_odds_of(@odds[first..], event, atoms)
    and (every level: Level {
      @events.first(level)
        == if first <= level < @odds.size { first } else { earlier.events.first(level) }
    })
    and (every atom: Int {
      event.has(atom) or @parts.get(atom) == earlier.parts.get(atom)
    })
    and (every at, atom in event {
      @parts.get(atom) is some(part)
        and is_part_at(part, at, first, @odds.size)
        and @names.get(part) == atoms[atom].name
    })
    and (every part, name in earlier.names { @names.get(part) == name })
    and every part, _ in @names {
      earlier.names.has(part) or any atom in event { @parts.get(atom) == part }
    }
}

proof fn adding_keeps_belonging(earlier: Facts, facts: Facts, event: [Int], atoms: [GroundAtom]) {
  require earlier.belong_to(atoms) and facts.add_to(earlier, event, atoms)
  require is_event(event, atoms) and every atom in event { not earlier.parts.has(atom) }
  claim facts.belong_to(atoms)

  spec first = earlier.odds.size
  spec end = facts.odds.size
  prove every level: Level {
    if level < first { facts.events.is_last(level) == earlier.events.is_last(level) }
  }

  prove every level: Level {
    if first <= level < end { facts.events.is_last(level) == (level == end - 1) }
  }

  prove every part, _ in earlier.names { part.level < first }
  prove every part: Part {
    if part.level < first { facts.names.has(part) == earlier.names.has(part) }
  }

  prove facts.is_choice(u32(first)) == (event.size > 1) by {
    if event.size == 2 {
      prove facts.parts.get(event[1]) == Part { level: u32(first), happens: false }
    }
  }

  prove every atom, part in facts.parts { facts.is_part_of(part, atom, atoms) } by {
    if event.find(atom) is some(at) {
      prove is_part_at(part, at, first, end)
      prove facts.odds[first..][part.level - first] == facts.odds[part.level]
      prove facts.odds[first..][0] == facts.odds[first]
      prove facts.is_choice(u32(first)) == (atoms[atom].choice is not none)
    } else {
      prove earlier.is_part_of(part, atom, atoms)
      prove facts.is_choice(facts.events.first(part.level))
        == earlier.is_choice(earlier.events.first(part.level))
    }
  }

  prove every atom, part in facts.parts { event.has(atom) == (part.level >= first) }
  prove every a in event {
    every b in event {
      a == b or (facts.parts.get(a) != facts.parts.get(b) and are_rivals(atoms, a, b))
    }
  }

  prove every a in event {
    every b: Int {
      if are_rivals(atoms, a, b) { event.has(b) }
    }
  }

  prove earlier.keep_events_apart(atoms)
  prove facts.keep_events_apart(atoms)
  prove every part: Part {
    if facts.is_used(part) { facts.names.has(part) }
  } by {
    if part.level >= first {
      spec at = if part.happens { part.level - first } else { end - first }
      prove facts.parts.get(event[at]) == part
    } else {
      prove earlier.is_used(part)
    }
  }

  prove facts.name_every_part()
}

// Whatever else is so of the other events, a part is picked in just its share of the cases.
pub proof fn Facts.pick_by_shares(self, part: Part, other: Tree) {
  require part.level < @odds.size
  require every level: Level {
    if @events.first(level) == @events.first(part.level) { never_asks(other, level) }
  }

  decreases part.level
  claim @odds[@events.first(part.level)].total.value() * @events.cases_when(other, part, @odds)
    == @odds[part.level].share(part.happens) * cases(other, @odds, [])

  spec lead = @events.lead_up(part.level)
  lemmas.cases_of_a_first_part([part] + lead, other, other, @odds)
  if not @events.is_first(part.level) {
    @pick_by_shares(Part { level: part.level - 1, happens: false }, other)
    prove @odds[@events.first(part.level)].total.value() * cases_with(lead, other, @odds)
      == @odds[part.level].total.value() * cases(other, @odds, [])
  }
}
