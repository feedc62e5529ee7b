import ./helpers

// The events are the facts that are named, in that order.
fn ties_in(text: Str, facts: [Text]) -> Ties {
  program = helpers.program(text)
  events: List<List<Int>> = facts.map(name => {
    [program.atoms.find_where(atom => atom.name == name) else panic("the model has that fact")]
  })

  roots = program.queries.flat_map(query => query.atoms)
  Ties(program.atoms, ground.dependencies(program.atoms), roots, events)
}

fn tied(count: Size, pairs: [(Int, Int)]) -> Ties {
  var ties = Ties { neighbors: List.filled(count, Set<Int>()) }
  for (a, b) in pairs { ties.add(a, b) }
  ties
}

test "a path is tied to the tributary where it starts" {
  model = """
    0.5::open(a, sea). 0.5::open(b, a). 0.5::open(c, a). 0.5::open(d, a).
    0.5::rain(b). 0.5::rain(c). 0.5::rain(d).
    reach(X, Y) :- open(X, Y).
    reach(X, Z) :- reach(X, Y), open(Y, Z).
    wet(X) :- rain(X), reach(X, sea).
    query wet(_).
    """
  gates: List<Text> = ["open(a, sea)", "open(b, a)", "open(c, a)", "open(d, a)"]
  expect ties_in(model, gates + ["rain(b)", "rain(c)", "rain(d)"]).neighbors
    == tied(7, [(0, 1), (0, 2), (0, 3), (1, 4), (2, 5), (3, 6)]).neighbors
}

test "a rule that no query needs ties nothing" {
  expect ties_in("0.5::a. 0.5::b. c :- a, b. query a. query b.", ["a", "b"]).width([0, 1]) == 0
}

test "pairs are wide if they're kept apart" {
  pairs = tied(6, [(0, 3), (1, 4), (2, 5)])
  expect pairs.width([0, 1, 2, 3, 4, 5]) == 3
  expect pairs.width([0, 3, 1, 4, 2, 5]) == 1
}

test "a shared cause counts once, and is at the core" {
  star = tied(5, [(2, 0), (2, 1), (2, 3), (2, 4)])
  expect star.width(each([2, 0, 1, 3, 4], [0, 1, 2, 3, 4], [0, 1, 3, 4, 2])) == 1
  expect star.outward() is some(outward) and outward[..2].has(2)
}

type Event = Int where 0 <= it < 8

test "peeling lists each event once" (pairs: List<(Event, Event)>) {
  outward = tied(8, pairs.map(((a, b)) => (Int(a), Int(b)))).outward()
  expect outward is some(events) and events.sorted() == [0, 1, 2, 3, 4, 5, 6, 7]
}

test "a tangle isn't peeled" {
  expect tied(300, List.filled_by(90_000, at => (at / 300, at % 300))).outward() is none
}
