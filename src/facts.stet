// Gives each uncertain fact its level in the diagram.
import ./diagram { Level }
import ./ground { GroundAtom }
import ./weights { Odds }

// The lists are by level.
pub type Facts {
  pub readonly atoms: List<Int>,
  pub readonly names: List<Text>,
  pub readonly odds: List<Odds>,
  levels: Map<Int, Level>,
}
  claim @names.size == @atoms.size and @odds.size == @atoms.size
  // No fact has two levels, so it's one event.
  claim every level, atom in @atoms { @levels.get(atom) is some(found) and found == level }
  claim every atom, level in @levels { level < @atoms.size and @atoms[level] == atom }

// Each level is that of one of the program's uncertain facts, and has its name and its chance.
pub spec fn Facts.belong_to(self, program: [GroundAtom]) -> Bool {
  every level, atom in @atoms {
    0 <= atom < program.size
      and program[atom].is_uncertain_fact()
      and @names[level] == program[atom].name
      and @odds[level].happens == program[atom].chance.numerator
      and @odds[level].total == program[atom].chance.denominator
  }
}

// `order` lists some of the program's atoms, top first.
pub fn Facts.new(program: [GroundAtom], take order: List<Int>) -> Facts {
  proved require every atom in order {
    0 <= atom < program.size and program[atom].is_uncertain_fact()
  }

  proved require every j in 0..order.size {
    every i in 0..j { order[i] != order[j] }
  }

  claim result.atoms == order and result.belong_to(program)

  var levels = Map<Int, Level>()
  for level, atom in order { levels[atom] = u32(level) }

  Facts {
    names: order.map(atom => program[atom].name),
    odds: order.map(atom => Odds.of(program[atom].chance)),
    atoms: order,
    levels,
  }
}

pub fn Facts.level_of(self, atom: Int) -> Level {
  claim @atoms.get(result) == atom

  @levels.get(atom) else panic("every fact that a root depends on has a level")
}
