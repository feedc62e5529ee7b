// What a condition means. The claims use these definitions, and the program never runs them.

// A condition written out in full, as a tree of questions about the uncertain facts.
pub spec type Tree = leaf(Bool) | ask(level: Int, low: Tree, high: Tree)

// A world is one way that the facts can turn out. It says, by level, whether each one happens.
pub spec fn happens_in(world: [Bool], level: Int) -> Bool {
  0 <= level < world.size and world[level]
}

pub spec fn holds(tree: Tree, world: [Bool]) -> Bool {
  match tree {
    :leaf(value) => value
    :ask(level, low, high) => if happens_in(world, level) {
      holds(high, world)
    } else {
      holds(low, world)
    }
  }
}

// In every world, `chosen` is `then` if `test` holds, and `otherwise` if it doesn't.
pub spec fn is_choice(chosen: Tree, test: Tree, then: Tree, otherwise: Tree) -> Bool {
  every world: [Bool] {
    holds(chosen, world)
      == if holds(test, world) { holds(then, world) } else { holds(otherwise, world) }
  }
}

// The two conditions agree in every world where the fact at `level` goes the given way.
pub spec fn agree_given(a: Tree, b: Tree, level: Int, happens: Bool) -> Bool {
  every world: [Bool] {
    happens_in(world, level) != happens or holds(a, world) == holds(b, world)
  }
}
