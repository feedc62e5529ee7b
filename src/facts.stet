// Gives each uncertain fact its level in the diagram, and each choice its run of levels. Below, an
// alternative counts as a fact too.
import ./budget { Budget }
import ./causes { Part }
import ./diagram { Diagram, Id, Level, no }
import ./events { Events }
import ./fraction { Fraction }
import ./ground { GroundAtom, are_rivals }
import ./weights { Odds }

// A fact happens in the worlds that pick its part.
pub type Facts {
  pub readonly events: Events = Events(),
  pub readonly odds: List<Odds> = [],  // By level.
  pub readonly parts: Map<Int, Part> = Map(),
  pub readonly names: Map<Part, Text> = Map(),
}
  claim @events.firsts.size == @odds.size
  // A choice's next level divides up the cases that are left.
  claim every level, first in @events.firsts {
    first == level or @odds[level].total == @odds[level - 1].misses
  }

// Each part is that of one of the program's uncertain facts, and has its name and its chance.
pub spec fn Facts.belong_to(self, program: [GroundAtom]) -> Bool {
  every atom, part in @parts {
    0 <= atom < program.size
      and program[atom].is_uncertain_fact()
      and @names.get(part) == program[atom].name
  }
}

// `order` lists some of the program's atoms, top first. A choice goes where any of its alternatives
// is first listed.
pub fn Facts.new(program: [GroundAtom], order: [Int]) -> Facts {
  proved require every atom in order {
    0 <= atom < program.size and program[atom].is_uncertain_fact()
  }

  claim result.belong_to(program)

  choices = ground.alternatives_by_choice(program)
  var facts = Facts {}
  for atom in order {
    if facts.parts.has(atom) { continue }
    if program[atom].choice is some(choice) {
      facts.add(program, choices[choice])
    } else {
      facts.add(program, [atom])
    }
  }

  facts
}

// The event is one fact, or all the alternatives of a choice.
fn Facts.add(edit self, program: [GroundAtom], event: [Int]) {
  first = @odds.size
  odds = odds_of(program, event)
  for at, atom in event {
    part = Part { level: u32(first + min(at, odds.size - 1)), happens: at < odds.size }
    @parts[atom] = part
    @names[part] = program[atom].name
  }

  @events.add(odds.size)
  @odds.append(odds)
}

// Returns the odds of each of the event's levels, given that none of the earlier ones happens.
fn odds_of(program: [GroundAtom], event: [Int]) -> List<Odds> {
  first = program[event[0]]
  var odds: List<Odds> = [Odds.of(first.chance)]
  if first.choice is none { return odds }

  for at in 1..event.size - 1 {
    numerator = program[event[at]].chance.numerator
    odds.push(Odds.of(Fraction { numerator, denominator: odds[at - 1].misses }))
  }

  if event.size < 2
      or event.any(atom => program[atom].chance.denominator != first.chance.denominator)
      or program[event[event.size - 1]].chance.numerator != odds[odds.size - 1].misses {
    panic("a choice's chances have one denominator, and add up to 1")
  }

  odds
}

// Whether the event with this first level is a choice.
pub fn Facts.is_choice(self, event: Level) -> Bool {
  not @events.is_last(event) or @names.has(Part { level: event, happens: false })
}

// Returns the name of the fact that a final part picks, or else of the one that it denies.
pub fn Facts.name_of(self, part: Part) -> Str {
  @names.get(part) else @names[Part { level: part.level, happens: true }]
}

// Returns the condition that the atom's own fact happens.
pub fn Facts.condition_of(self, atom: Int, edit diagram: Diagram, edit budget: Budget) -> Id {
  claim diagram.extends(old diagram)
  claim if succeeds {
    result < diagram.nodes.size
      and @parts.get(atom) is some(part)
      and every world: [Bool] { diagram.is_true(result, world) == @events.picks(world, part) }
  }

  part = @parts.get(atom) else panic("every fact that a root depends on has a level")
  var id = diagram.fact(part.level)
  if not part.happens { id = diagram.opposite(id, edit budget) }
  for level in reverse @events.first(part.level)..part.level {
    earlier = diagram.fact(level)
    id = diagram.choose(earlier, no, id, edit budget)
  }

  id
}
