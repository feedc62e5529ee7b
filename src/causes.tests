import ./helpers

// Spells each cause with a character for each of four facts: 1, 0, or - if it's silent.
fn Causes.spell(self, set: SetId, level: Level = 0) -> List<Text> {
  if set == no_causes { return [] }
  if level == 4 { return [""] }
  split = @split(set, level)
  [("-", split.silent), ("0", split.misses), ("1", split.happens)].flat_map(
    ((sign, part)) => @spell(part, level + 1).map(rest => "{sign}{rest}")
  )
}

// A truth table has a bit for each way that the four facts can turn out.
fn causes_of(truth_table: u16) -> List<Text> {
  var diagram = Diagram(), causes = Causes(), budget = Budget(100_000)
  var ids = List.filled_by(16, world => if is_set(truth_table, world) { yes } else { no })
  for level in reverse 0..4 {
    half = ids.size / 2
    fact = diagram.fact(u32(level))
    ids = List.filled_by(
      half,
      at => diagram.if_then_else(fact, ids[half + at], ids[at], edit budget),
    )
  }

  facts = Facts(helpers.program("0.5::a. 0.5::b. 0.5::c. 0.5::d.").atoms, [0, 1, 2, 3])
  var scale = Weights(diagram, facts.events, facts.odds, ids, edit budget)
  causes.spell(causes.of(edit diagram, facts, edit scale, ids[0], edit budget))
}

fn is_set(bits: Int, at: Int) -> Bool { ((bits >> at) & 1) == 1 }

fn is_enough(cause: Str, truth_table: u16) -> Bool {
  every world in 0..16 {
    is_set(truth_table, world) or any at in 0..4 {
      cause[at] == if is_set(world, at) { '0' } else { '1' }
    }
  }
}

test "a cause needn't be a path in the diagram" {
  // The first fact chooses between the second and the third. If both happen, it doesn't matter.
  expect causes_of(0xd8d8) == ["-11-", "0-1-", "11--"]
}

test "the causes are just those that guarantee the condition with nothing to spare" (
  truth_table: u16,
) {
  all = List.filled_by(81, n => [27, 9, 3, 1].map(unit => ["-", "0", "1"][n / unit % 3]).join(""))
  expected = all.filter(
    cause => is_enough(cause, truth_table) and every at in 0..4 {
      cause[at] == '-' or not is_enough("{cause[..at]}-{cause[at + 1..]}", truth_table)
    }
  )
  expect causes_of(truth_table) == expected
}
