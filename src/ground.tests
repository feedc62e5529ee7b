import ./helpers
import ./models { digits, five_digits }
import ./samples { Sample }

// Writes out the rules without their variables.
fn ground_rules(text: Str) -> List<Text> {
  atoms = helpers.program(text).atoms
  atoms.flat_map(atom => atom.bodies.map(body => {
    conditions =
      body.needed.map(at => atoms[at].name) + body.denied.map(at => "not {atoms[at].name}")
    "{atom.name} :- {conditions.join(", ")}"
  }))
}

const spreading = "wet(Y) :- wet(X), link(X, Y)."

test "a recursive rule is followed as far as water could go" {
  expect ground_rules("wet(a). 0.5::link(a, b). link(b, a). link(c, a). 0::link(b, c). {spreading}")
    == ["wet(a) :- link(b, a), wet(b)", "wet(b) :- link(a, b), wet(a)"]
}

test "a denied atom is kept, and equal terms aren't distinct" {
  expect ground_rules("p(a). p(b). 0.5::q(a). r(X, Y) :- p(X), p(Y), X != Y, not q(X).")
    == ["r(a, b) :- p(a), p(b), not q(a)", "r(b, a) :- p(a), p(b), not q(b)"]
  expect ground_rules("0.5::q. r :- not q. s :- r.") == ["r :- not q", "s :- r"]
}

test "a repeated rule leaves no trace, however it's spelled" {
  facts = "wet(a). link(a, b). link(a, c). link(c, b)."
  again = each(spreading, "wet(To) :- link(From, To), wet(From), wet(From).")
  expect ground_rules("{again} {facts} {spreading}") == ground_rules("{facts} {spreading}")
}

test "a query stands for its possible instances, in order" {
  program = helpers.program(
    "wet(c). link(c, a). link(b, c). {spreading} query wet(_). query wet(b). query link(X, X)."
  )
  expect program.queries.map(query => query.atoms.map(at => program.atoms[at].name))
    == [["wet(a)", "wet(c)"], ["wet(b)"], []]
}

test "too many instances run out of steps" {
  expect helpers.program("{digits} {five_digits}") fails budget.OutOfSteps {}
}

test "nothing may depend on itself through a \"not\"" {
  expect helpers.program("a :- not a.") fails Mistake {
    message: "a depends on itself through \"not a\"",
    ..,
  }

  expect helpers.program("0.5::c.\nb :- a, c.\na :- not b.") fails Mistake {
    place: model.Place { line: 3, .. },
    ..,
  }
}

test "one instance of a predicate may deny another" {
  expect ground_rules("0.9::on(main). on(spare) :- not on(main).") == ["on(spare) :- not on(main)"]
}

test "a model is refused just when it has a loop through \"not\"" (seed: u64) {
  sample = Sample.unchecked(seed)
  if sample.has_denial_loop() {
    expect helpers.program(sample.text()) fails Mistake { .. }
  } else {
    expect helpers.program(sample.text()) succeeds
  }
}

// What a position holds, in a fact and in the rule for that fact.
type Column = own_name | shared_name | one_of_two | variable
type Columns = List<Column> where it.size <= 4

fn steps_to_fill_in(columns: [Column], lines: Size) -> Int {
  model = List.filled_by(lines, line => {
    terms = columns.map(column => match column {
      :own_name => "g{line}"
      :shared_name | :variable => "broken"
      :one_of_two => "side{line % 2}"
    })

    pattern =
      List.filled_by(terms.size, at => if columns[at] is :variable { "_" } else { terms[at] })
    "1/2::state({terms.join(", ")}). fails(g{line}) :- state({pattern.join(", ")})."
  })

  var budget = Budget(1_000_000)
  _ = ground(helpers.checked(model.join(" ")), edit budget)
  1_000_000 - budget.left
}

test "a rule for each fact takes the same few steps, whatever the order of the arguments" (
  before: Columns,
  after: Columns,
) {
  set_time_limit(120s)
  columns = before + [:own_name] + after
  steps = steps_to_fill_in(columns, 50)
  expect steps_to_fill_in(columns.reversed(), 50) == steps

  // A longer name can take one step more.
  expect steps_to_fill_in(columns, 100) <= 2 * steps + 100
}
