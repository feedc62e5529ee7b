// Gives each uncertain fact its level in the diagram, and each choice its run of levels. Below, an
// alternative counts as a fact too.
import ./budget { Budget }
import ./causes { Part }
import ./diagram { Diagram, Id, Level, no }
import ./events { Events }
import ./fraction { Fraction }
import ./ground { GroundAtom, are_rivals }
import ./lemmas
import ./meaning { Tree, cases, cases_with, happens_in, never_asks }
import ./weights { Odds }

part lemmas/facts

// A fact happens in the worlds that pick its part.
pub type Facts {
  pub readonly events: Events = Events(),
  pub readonly odds: List<Odds> = [],  // By level.
  pub readonly parts: Map<Int, Part> = Map(),
  pub readonly names: Map<Part, Text> = Map(),
}
  claim @events.firsts.size == @odds.size
  // A choice's next level divides up the cases that are left.
  claim every level, first in @events.firsts {
    first == level or @odds[level].total == @odds[level - 1].misses
  }

// The part is that of one of the atoms' uncertain facts, and has its name and its chance.
pub spec fn Facts.is_part_of(self, part: Part, atom: Int, atoms: [GroundAtom]) -> Bool {
  0 <= atom < atoms.size
    and atoms[atom].is_uncertain_fact()
    and part.level < @odds.size
    and @is_used(part)
    and @is_choice(@events.first(part.level)) == (atoms[atom].choice is not none)
    and @names.get(part) == atoms[atom].name
    and atoms[atom].chance.numerator.value() == @odds[part.level].share(part.happens)
    and atoms[atom].chance.denominator == @odds[@events.first(part.level)].total
}

// No two facts have the same part. Those with the same event are all the alternatives of a choice.
pub spec fn Facts.keep_events_apart(self, atoms: [GroundAtom]) -> Bool {
  opaque
  every atom, part in @parts {
    (every rival: Int {
      if are_rivals(atoms, atom, rival) { @parts.has(rival) }
    })
      and every other, its_part in @parts {
        other == atom
          or (its_part != part
            and (@events.first(its_part.level) == @events.first(part.level))
              == are_rivals(atoms, atom, other))
      }
  }
}

// The part stands for something: a level that happens, or a choice's last level that doesn't.
pub spec fn Facts.is_used(self, part: Part) -> Bool {
  part.level < @odds.size
    and (part.happens or (@events.is_last(part.level) and @is_choice(@events.first(part.level))))
}

// Each such part has a fact, and no other has a name.
pub spec fn Facts.name_every_part(self) -> Bool {
  opaque
  (every part: Part {
    if @is_used(part) { @names.has(part) }
  })
    and every part, _ in @names {
      any _, each in @parts { each == part }
    }
}

pub spec fn Facts.belong_to(self, atoms: [GroundAtom]) -> Bool {
  opaque
  (every atom, part in @parts { @is_part_of(part, atom, atoms) })
    and @keep_events_apart(atoms)
    and @name_every_part()
}

// A fact or an alternative happens with its own chance, independently of all the other events.
pub proof fn Facts.keep_their_chances(
  self,
  atoms: [GroundAtom],
  atom: Int,
  part: Part,
  other: Tree,
) {
  require @belong_to(atoms) and @parts.get(atom) == part
  require every level: Level {
    if @events.first(level) == @events.first(part.level) { never_asks(other, level) }
  }

  claim atoms[atom].chance.equals(@events.cases_when(other, part, @odds), cases(other, @odds, []))

  prove @is_part_of(part, atom, atoms)

  @pick_by_shares(part, other)
}

// `order` lists some of the atoms, top first. A choice goes where any of its alternatives
// is first listed.
pub fn Facts.new(atoms: [GroundAtom], order: [Int]) -> Facts {
  proved require every atom in order { 0 <= atom < atoms.size and atoms[atom].is_uncertain_fact() }

  claim result.belong_to(atoms)

  choices = ground.alternatives_by_choice(atoms)
  var facts = Facts {}
  for atom in order {
    invariant facts.belong_to(atoms)

    if facts.parts.has(atom) { continue }
    event: List<Int> = if atoms[atom].choice is some(choice) { choices[choice] } else { [atom] }
    prove event.has(atom) and is_event(event, atoms)
    spec earlier = facts
    facts.add(atoms, event)
    proof adding_keeps_belonging(earlier, facts, event, atoms)
  }

  facts
}

// The event is one fact, or all the alternatives of a choice.
fn Facts.add(edit self, atoms: [GroundAtom], event: [Int]) {
  proved require is_event(event, atoms) and every part, _ in @names { part.level < @odds.size }
  claim @add_to(old self, event, atoms)

  first = @odds.size
  odds = odds_of(atoms, event)
  for at, atom in event {
    invariant every other: Int {
      event[..at].has(other) or @parts.get(other) == (old @parts).get(other)
    }

    invariant every i in 0..at {
      @parts.get(event[i]) is some(done)
        and is_part_at(done, i, first, first + odds.size)
        and @names.get(done) == atoms[event[i]].name
    }

    invariant every done, name in old @names { @names.get(done) == name }
    invariant every done, _ in @names {
      (old @names).has(done) or any i in 0..at { @parts.get(event[i]) == done }
    }

    part = Part { level: u32(first + min(at, odds.size - 1)), happens: at < odds.size }
    @parts[atom] = part
    @names[part] = atoms[atom].name
  }

  @events.add(odds.size)
  spec added = odds
  @odds.append(odds)
  prove @odds[first..] == added
}

// Returns the odds of each of the event's levels, given that none of the earlier ones happens.
fn odds_of(atoms: [GroundAtom], event: [Int]) -> List<Odds> {
  proved require is_event(event, atoms)
  claim are_odds_of(result, event, atoms)

  first = atoms[event[0]]

  var odds: List<Odds> = [Odds.of(first.chance)]
  if first.choice is none { return odds }

  for at in 1..event.size - 1 {
    invariant odds.size == at and odds[0].total == first.chance.denominator
    invariant every i in 0..at { odds[i].happens == atoms[event[i]].chance.numerator }
    invariant every i in 1..at { odds[i].total == odds[i - 1].misses }

    numerator = atoms[event[at]].chance.numerator
    odds.push(Odds.of(Fraction { numerator, denominator: odds[at - 1].misses }))
  }

  if event.size < 2
      or event.any(atom => not atoms[atom].is_uncertain_fact())
      or event.any(atom => atoms[atom].chance.denominator != first.chance.denominator)
      or atoms[event[event.size - 1]].chance.numerator != odds[odds.size - 1].misses {
    panic("a choice's chances are uncertain, have one denominator and add up to 1")
  }

  odds
}

// Whether the event with this first level is a choice.
pub fn Facts.is_choice(self, event: Level) -> Bool {
  not @events.is_last(event) or @names.has(Part { level: event, happens: false })
}

// Returns the name of the fact that a final part picks, or else of the one that it denies.
pub fn Facts.name_of(self, part: Part) -> Str {
  @names.get(part) else @names[Part { level: part.level, happens: true }]
}

// Returns the condition that the atom's own fact happens.
pub fn Facts.condition_of(self, atom: Int, edit diagram: Diagram, edit budget: Budget) -> Id {
  claim diagram.extends(old diagram)
  claim if succeeds {
    result < diagram.nodes.size
      and @parts.get(atom) is some(part)
      and every world: [Bool] { diagram.is_true(result, world) == @events.picks(world, part) }
  }

  part = @parts.get(atom) else panic("every fact that a root depends on has a level")
  var id = diagram.fact(part.level)
  if not part.happens { id = diagram.opposite(id, edit budget) }
  for level in reverse @events.first(part.level)..part.level {
    invariant diagram.extends(old diagram) and id < diagram.nodes.size
    invariant every world: [Bool] {
      diagram.is_true(id, world)
        == (happens_in(world, part.level) == part.happens
          and every done in level..part.level { not happens_in(world, done) })
    }

    earlier = diagram.fact(level)
    id = diagram.if_then_else(earlier, no, id, edit budget)
  }

  id
}
