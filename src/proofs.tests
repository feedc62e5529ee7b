import ./helpers
import ./order

// Returns the conditions of the model's queries. Equal conditions have equal ids.
fn conditions_in(text: Str) -> List<Id> {
  program = helpers.program(text)
  var proofs = Proofs(program, order.choose(program).0)
  var diagram = Diagram()
  var budget = Budget(1_000_000)
  program.queries
    .flat_map(query => query.atoms)
    .map(atom => proofs.gather(atom, edit diagram, edit budget))
}

test "a fact that two proofs use is one event" {
  expect conditions_in(
    "0.5::cut. a :- cut. b :- cut. c :- a, b. d :- a, not b. query cut. query c. query d."
  ) is [cut, both, only_one]
    and both == cut
    and only_one == no
}

test "a loop proves nothing by itself" {
  expect conditions_in("a :- b. b :- a. query a.") == [no]
  expect conditions_in("0.5::rain. a :- rain. a :- b. b :- a. query rain. query a. query b.")
      is [rain, a, b]
    and a == rain
    and b == rain
}

test "water gets around a loop from wherever it enters" {
  ring = """
    0.5::spill(a). 0.5::spill(b). 0.5::spill(c).
    link(a, b). link(b, c). link(c, a).
    wet(X) :- spill(X).
    wet(Y) :- wet(X), link(X, Y).
    spilled :- spill(_).
    query spilled. query wet(X).
    """
  expect conditions_in(ring) is [spilled, a, b, c] and [a, b, c] == [spilled; 3]
}

test "facts with a chance of 0 or 1 are settled" {
  expect conditions_in("0::a. 1::b. c :- not a. query a. query b. query c.") == [no, yes, yes]
}

test "a rule can use its own head twice" {
  paths = """
    0.5::link(a, b). 0.5::link(b, c). 0.5::link(c, a). 0.5::link(b, a).
    path(X, Y) :- link(X, Y).
    path(X, Z) :- path(X, Y), path(Y, Z).
    round_trip :- link(a, b), link(b, a).
    round_trip :- link(a, b), link(b, c), link(c, a).
    query round_trip. query path(a, a).
    """
  expect conditions_in(paths) is [expected, found] and found == expected
}
