import ./budget { Steps }
import ./helpers { conflict, solved }
import ./models { bog, two_pumps }
import ./samples { Sample }

test "a query that's too large doesn't hide impossible observations" {
  large = "{bog(12)} some :- gate(_, _). query bog(5)."
  expect solved(large, 50_000) fails TooLarge {
    limit: :steps,
    task: :answering("bog(5)"),
    chances_fit: false,
  }

  expect conflict("{large} observe gate(1, 2). observe not some.", 50_000)
    == ["gate(1, 2)", "not some"]
}

test "a query about the same facts doesn't hide impossible observations" {
  gates = List.filled_by(30, i => "0.02::jammed({i}). 0.01::glitch({i}). observe alarm({i}).")
  model = """
    {gates.join(" ")}
    alarm(G) :- jammed(G). alarm(G) :- glitch(G). trouble :- jammed(_).
    observe not jammed(0). observe not glitch(0).
    """
  expect conflict("{model} {each("", "query trouble.")}")
    == ["alarm(0)", "not jammed(0)", "not glitch(0)"]
}

fn is_found_impossible(program: Program, steps: Steps) -> Bool {
  request = Request { steps, explanations: 0, facts: 0 }
  _ = solve(program, request, Budget(steps)) catch failure { return failure is Impossible(_) }

  false
}

test "a limit that's enough to find observations impossible is enough with any queries" (
  seed: u64,
) {
  set_time_limit(120s)
  program = helpers.program(Sample(seed).text())
  unasked = Program { ..program, queries: [] }
  if not is_found_impossible(unasked, 1_000_000) { return }

  var steps = 0
  while not is_found_impossible(unasked, steps) { steps += 1 }
  expect is_found_impossible(program, steps)
}

// Says that none of these alarms has sounded, in a way that the sweep doesn't take apart.
fn quiet(alarms: Size) -> Text {
  "quiet :- {List.filled_by(alarms, at => "not alarm({at})").join(", ")}."
}

fn quiet_river(gates: Size) -> Text {
  facts = List.filled_by(gates, i => {
    "2%::jammed({i}). 95%::works({i}). 1%::rain({i}). next({i}, {i + 1})."
  })

  """
    {facts.join(" ")} {quiet(gates)} observe quiet.
    wet(X) :- rain(X). wet(Y) :- wet(X), next(X, Y), jammed(X).
    alarm(G) :- jammed(G), works(G).
    query wet({gates}).
    """
}

test "what fits in the sweep's order is answered, even if a worse one looks narrower" {
  set_time_limit(120s)
  places = List.filled_by(64, i => {
    (if i % 8 < 7 { "0.9::canal({i}, {i + 1}). " } else { "" })
      + (if i < 56 { "0.9::canal({i}, {i + 8}). " } else { "" })
      + "0.1::glitch({i}). zone({i}, {i % 3})."
  })

  program = helpers.program("""
    {places.join(" ")} {quiet(64)}
    wet(0). wet(Y) :- wet(X), canal(X, Y).
    alarm(X) :- glitch(X). alarm(X) :- canal(X, _), zone(X, 0).
    query wet(63). query quiet.
    """)
  request = Request { steps: 100_000, explanations: 0, facts: 0 }
  budget = Budget(request.steps)
  expect plan(program, budget) is [_, _, full]
    and full.budget.left == request.steps
    and solve(program, request, budget) == solver.solve(program, request, full)
  for attempt in plan(program, budget)[..2] {
    expect solver.solve(program, request, attempt) fails Stopped { .. }
  }
}

test "both orders give the same chances, explanations and facts that matter" {
  set_time_limit(120s)
  program = helpers.program(quiet_river(12))
  request = Request { steps: 4_000_000, explanations: 3, facts: 3 }
  expect plan(program, Budget(request.steps)) is [_, narrower, full]
    and solver.solve(program, request, narrower) == solver.solve(program, request, full)
}

test "with two orders too, a refusal says that the chances alone fit just when they do" {
  set_time_limit(120s)
  model = quiet_river(20)
  var fitting = 0
  for steps in 6000..30_000 by 500 {
    _ = solved(model, steps) catch TooLarge(too_large) {
      if too_large.chances_fit {
        expect solved(model, steps, explanations: 0, facts: 0) succeeds
        fitting += 1
      } else {
        expect solved(model, steps, explanations: 0, facts: 0) fails TooLarge(same)
          and same == too_large
      }

      continue
    }
  }

  expect fitting > 0
}

test "a conflict that's found in a short attempt is narrowed down with all the steps" {
  program = helpers.program("{two_pumps} observe broken(b). observe power_cut. observe not flood.")
  for steps in 0..100 {
    attempt = Attempt { order: order.choose(program).0, budget: Budget(1000).limited_to(steps) }
    solver.check_observations(program, attempt) catch failure {
      if failure is Impossible(found) {
        expect found.observations.map(seen => seen.text()) == ["power_cut", "not flood"]
      }
    }
  }
}
