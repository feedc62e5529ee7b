import ./helpers
import ./samples { Sample }

test "an atom that's found to be settled is the same however things turn out" (seed: u64) {
  set_time_limit(120s)
  sample = Sample.with_choices(seed)
  worlds = sample.worlds()
  atoms = helpers.program(sample.text()).atoms
  for at, atom in atoms {
    holds = verdict(at, atoms, 1_000_000) else continue
    expect worlds.all(world => world.holding.has(atom.name) == holds)
  }
}

test "certain water is followed around a loop, wherever it enters" {
  ring = "link(0, 1). link(1, 2). link(2, 0). 0.5::link(2, 3). wet(Y) :- wet(X), link(X, Y)."
  atoms = helpers.program("{ring} wet({each(0..3)}).").atoms
  var found = List<Bool?>()
  for at, atom in atoms {
    if atom.name.starts_with("wet") { found.push(verdict(at, atoms, 1000)) }
  }

  expect found == [true, true, true, none]
}
