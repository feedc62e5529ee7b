import random

fn suggested(names: [Text]) -> List<Text?> {
  suggestions(names.map(name => name[..])).map(found => found.map(at => copy names[at]))
}

fn suggestion(name: Text, others: List<Text>) -> Text? {
  names = (others + [name]).sorted()
  suggested(names)[names.find(name) else panic("it was just added")]
}

test "each kind of slip is found, at the start, in the middle and at the end" {
  typo = each(
    "ump",
    "pmp",
    "pum",
    "spump",
    "puump",
    "pump_",
    "bump",
    "pUmp",
    "pumb",
    "upmp",
    "pmup",
    "pupm",
  )
  expect suggestion(typo, ["pump"]) == "pump"
}

test "two slips, or one with a digit, are too far" {
  (name, other) = each(
    ("pmpu", "pump"),
    ("ppmu", "pump"),
    ("pumped", "pump"),
    ("gate1", "gate2"),
    ("gate1", "gate"),
    ("gate1", "gates"),
    ("gate1", "gate11"),
    ("gate1", "gat1e"),
    ("gate12", "gate21"),
  )
  expect suggestion(name, [other]) is none and suggestion(other, [name]) is none
}

test "a slip can be next to a digit" { expect suggestion("gaet1", ["gate1", "gate2"]) == "gate1" }

test "only a name of four or more characters is suggested, and the first such" {
  expect suggestion("wett", ["wet"]) is none
  expect suggestion("pumb", ["pump", "pum", "puma", "thumb"]) == "puma"
}

// This goes by the rule's own words, and makes every slip that could give the other name.
fn is_one_slip(name: [u8], other: [u8]) -> Bool {
  var slipped = List<List<u8>>()
  for at in 0..=name.size {
    (before, rest) = (name[..at], name[at..])
    letters = other.filter(byte => not byte.is_digit())
    for letter in letters { slipped.push(concat([before, [letter], rest])) }
    if rest.is_empty() or rest[0].is_digit() { continue }
    slipped.push(concat([before, rest[1..]]))
    for letter in letters { slipped.push(concat([before, [letter], rest[1..]])) }
    if rest.size == 1 or rest[1].is_digit() { continue }
    slipped.push(concat([before, [rest[1], rest[0]], rest[2..]]))
  }

  name != other and slipped.any(each => each == other)
}

fn expect_as_if_every_pair_were_tried(names: [Text]) {
  expect suggested(names) == names.map(name => {
    names.filter(other => other.size >= 4 and is_one_slip(name, other)).min()
  })
}

test "the suggestions are those from trying every pair" (seed: u64) {
  set_time_limit(120s)
  var rng = random.new(seed)
  characters = ["a", "1", "b", "2", "_", "B"][..2 + rng.below(5)]
  names = List.filled_by(rng.below(50), _ => {
    List.filled_by(2 + rng.below(5), _ => characters[rng.below(characters.size)]).join("")
  })

  expect_as_if_every_pair_were_tried(Set.of(names).keys().sorted())
}

test "every two names of three to five characters, made of a, b and 1, are judged rightly" {
  set_time_limit(120s)
  var names = List<Text>(), longest: List<Text> = [""]
  for size in 1..=5 {
    longest = longest.flat_map(name => ["{name}1", "{name}a", "{name}b"])
    if size >= 3 { names += longest }
  }

  for name in names {
    for other in names {
      if name < other { expect_as_if_every_pair_were_tried([name, other]) }
    }
  }
}
