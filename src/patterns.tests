import ./helpers

// Lists the heads that the model's one rule derives from its facts.
fn heads(text: Str, steps: Size = 10_000) -> List<Text> {
  written = helpers.checked(text).model
  var symbols = Symbols(), variables = Symbols(), index = Index(), budget = Budget(steps)
  for fact in written.facts {
    index.add(symbols.pattern(fact.atom, edit variables).instance([]))
  }

  rule = written.rules[0]
  patterns = rule.needed.map(atom => symbols.pattern(atom, edit variables))
  head = symbols.pattern(rule.head, edit variables)
  found = index.join(patterns, variables.unbound(), edit budget)
  found.map(bindings => symbols.text(head.instance(bindings))).sorted()
}

const links = "link(a, b). link(b, c). link(b, d). link(d, d). link(a)."

test "a variable has the same value wherever it appears" {
  expect heads("{links} two(X, Z) :- link(X, Y), link(Y, Z).")
    == ["two(a, c)", "two(a, d)", "two(b, d)", "two(d, d)"]
  expect heads("{links} pool(X) :- link(X, X).") == ["pool(d)"]
}

test "a constant only matches itself, and each _ matches anything" {
  expect heads("{links} from(Y) :- link(b, Y).") == ["from(c)", "from(d)"]
  expect heads("{links} from(Y) :- link(c, Y).").is_empty()
  expect heads("{links} yes :- link(_, _).").size == 4
}

test "a predicate with fewer arguments is another predicate" {
  expect heads("{links} one(X) :- link(X).") == ["one(a)"]
}

test "a join stops when it runs out of steps" {
  expect heads(
    "{links} many :- link(_, _), link(_, _), link(_, _), link(_, _).",
    steps: 500,
  ) fails budget.OutOfSteps {}
}

// A term of 2 is a variable.
type Small = Int where 0 <= it <= 2

test "a catalog finds just the patterns whose constants match" (
  terms: List<[Small; 3]>,
  bits: [Bool; 3],
) {
  instance = Instance { predicate: 0, constants: bits.map(bit => if bit { 1 } else { 0 }) }
  unbound: Bindings = [none, none, none]
  var catalog = Catalog(), matching = List<(Int, Int)>(), budget = Budget(terms.size)
  for number, each in terms {
    arguments =
      List<Argument>.filled_by(3, at => if each[at] == 2 { :slot(at) } else { :constant(each[at]) })
    pattern = Pattern { predicate: 0, arguments }
    catalog.add(pattern, unbound, (number, 0))
    if pattern.unify(instance, unbound) is not none { matching.push((number, 0)) }
  }

  expect catalog.find(instance, edit budget).sorted() == matching

  // It never takes more steps than trying the others would.
  expect budget.left >= matching.size
}
