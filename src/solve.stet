// Answers a model's queries, given its observations.
import ./budget { Budget, OutOfSteps }
import ./checks { Checked }
import ./contradictions
import ./ground { Program }
import ./model { Mistake }
import ./order
import ./promises { is_conflict, is_possible, is_solution }
import ./results { Impossible, Request, Solution, TooLarge }
import ./settled
import ./solver { Attempt }

// An atom that's observed both ways is reported at once, so narrowing that down gets few steps.
const steps_for_a_pair = 1_000_000

pub fn solve(checked: Checked, request: Request) -> Solution {
  claim if succeeds {
    last ground.ground(given, _) returned program
      and given == checked
      and not program.lacks_queries
      and is_possible(program)
      and is_solution(result, program, request)
  }

  claim if fails Impossible(found) {
    last ground.ground(given, _) returned program
      and given == checked
      and not is_possible(program)
      and is_conflict(found, program)
  }

  // An atom that's observed both ways is never too large, once the variables are filled in.
  claim if fails TooLarge(_) {
    every ground.ground(_, _) returned program {
      not contradictions.has_both_ways(program.observations)
    }
  }

  // A rule with a lone variable is always a mistake, even if the model is too large as well.
  claim if any rule in checked.model.rules { checks.has_lone_variable(rule) } { fails Mistake(_) }

  // The chances alone are said to fit just if a run for them alone succeeded, with the same steps.
  claim if fails TooLarge(too_large) {
    (too_large.chances_alone is :fit) == any solve_program(tried, asked, given) returned _ {
      asked == Request { ..request, explanations: 0, facts: 0 }
        and any ground.ground(_, left) returned program { tried == program and given == left }
    }
  }

  claim if fails TooLarge(too_large) { too_large.chances_alone is not :untried }

  var budget = Budget(request.steps)
  grounded: Program? = ground.ground(checked, edit budget) catch OutOfSteps(_) { none }
  checks.check_lone_variables(checked.model.rules)
  program = grounded else fail TooLarge { limit: :steps, task: :grounding }
  check_plain_contradictions(program)
  if program.lacks_queries { fail TooLarge { limit: :steps, task: :grounding } }

  solve_program(program, request, budget) catch TooLarge(too_large) {
    if too_large.chances_alone is not :untried { fail too_large }

    // Counting the details' steps wouldn't do, since the chances reuse some of that work. If the
    // chances don't fit either, this run's refusal is the one to give.
    _ = solve_program(program, Request { ..request, explanations: 0, facts: 0 }, budget)
    fail TooLarge { ..too_large, chances_alone: :fit }
  }
}

fn check_plain_contradictions(program: Program) {
  claim if fails Impossible(found) { not is_possible(program) and is_conflict(found, program) }
  claim if contradictions.has_both_ways(program.observations) { fails }

  if contradictions.among_facts(program) is some(culprits) {
    fail Impossible.at(culprits.sorted(), program)
  }

  pair = contradictions.both_ways(program) else return

  // If the atom always holds, or never does, one of the two is to spare.
  observations = pair.map(at => program.observations[at])
  always = settled.verdict(observations[0].atom, program.atoms, steps_for_a_pair)
  if always is none {
    check_observations_alone(Program { ..program, observations }, Budget(steps_for_a_pair))
  }

  culprits = pair.filter(at => always != program.observations[at].observation.holds)

  // What's left out is always true, so the rest still can't be.
  prove contradictions.clash(culprits, program)
  fail Impossible.at(culprits, program)
}

fn solve_program(program: Program, request: Request, budget: Budget) -> Solution {
  claim if succeeds {
    is_possible(program) and is_solution(result, program, request)
  }

  claim if fails Impossible(found) { not is_possible(program) and is_conflict(found, program) }

  // The observations come first, so a query that's too large can't hide that they're impossible.
  claim if fails TooLarge(too_large) { too_large.task is :observing or is_possible(program) }
  claim if fails TooLarge(too_large) { too_large.is_of_one_run(request) }

  // No other order costs a model its answer: before a refusal, the sweep's has had all the steps.
  claim if fails TooLarge(_) {
    any order.choose(ordered) returned (swept, _) {
      ordered == program and any solver.solve(tried, asked, attempt) failed TooLarge(_) {
        tried == program
          and asked == request
          and attempt.order == swept
          and attempt.budget == budget
      }
    }
  }

  var refusal: TooLarge? = none
  for attempt in attempts(program, budget) {
    return solver.solve(program, request, attempt) catch TooLarge(too_large) {
      // If any attempt got as far as the details, the chances alone may fit.
      if too_large.chances_alone is :untried or refusal?.chances_alone != :untried {
        refusal = too_large
      }

      continue
    }
  }

  too_large = refusal else panic("there's always an attempt")
  if too_large.task is :observing and not program.queries.is_empty() {
    check_observations_alone(program, budget)
  }

  fail too_large
}

// An order that looks narrower may not be. So the sweep's has a short try before it, and has all
// the steps after it, and a wrong guess only costs a little time.
fn attempts(program: Program, budget: Budget) -> List<Attempt> {
  claim every attempt in result { attempt.order.is_of(program.atoms) }

  (swept, other) = order.choose(program)
  narrower = other else return [Attempt { order: swept, budget }]
  [
    Attempt { order: swept, budget: budget.limited_to(budget.left / 32) },
    Attempt { order: narrower, budget: budget.limited_to(budget.left / 4) },
    Attempt { order: swept, budget },
  ]
}

// The order of the facts suits the queries too, so the observations may fit if they have their own.
fn check_observations_alone(program: Program, budget: Budget) {
  claim if fails Impossible(found) { not is_possible(program) and is_conflict(found, program) }

  for attempt in attempts(Program { ..program, queries: [] }, budget) {
    solver.check_observations(program, attempt) catch TooLarge(_) { continue }
    return
  }
}
