// What a model's rules mean. The claims use these definitions, and the program never runs them.

// One way that things can turn out.
pub data Outcome {
  world: List<Bool>,  // By level, whether each fact happens.
  stages: List<Int>,  // By atom, when it comes to hold, counting from 1. It's 0 if it never does.
}

pub spec fn Outcome.stage(self, atom: Int) -> Int { @stages.get(atom) else 0 }

pub spec fn Outcome.has(self, atom: Int) -> Bool { @stage(atom) > 0 }

// The atom holds, and does so before the other one, if that ever does.
pub spec fn Outcome.precedes(self, atom: Int, other: Int) -> Bool {
  @has(atom) and (not @has(other) or @stage(atom) < @stage(other))
}
