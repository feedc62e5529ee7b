// Decides what to try on a program, and what to try next after a refusal.
import ./budget { Budget }
import ./ground { Program }
import ./order
import ./promises { is_conflict, is_possible, is_solution }
import ./results { Impossible, Request, Solution, TooLarge }
import ./solver { Attempt, Stopped }

// If no order fits, there's at most one more round, with the same steps. It can't give an answer,
// but it can give a more useful message.
pub fn solve(program: Program, request: Request, budget: Budget) -> Solution {
  claim if succeeds {
    is_possible(program) and is_solution(result, program, request)
  }

  claim if fails Impossible(found) { not is_possible(program) and is_conflict(found, program) }

  // The observations come first, so a query that's too large can't hide that they're impossible.
  claim if fails TooLarge(too_large) { too_large.task is :observing or is_possible(program) }

  try_each_order(program, request, budget) catch Stopped(stop) {
    if has_started_details(stop, request) {
      // Counting the details' steps wouldn't do, since the chances reuse some of that work.
      _ = try_each_order(program, request.without_details(), budget) catch Stopped(alone) {
        fail refusal(alone)
      }

      fail TooLarge { ..refusal(stop), chances_fit: true }
    }

    if stop.task is :observing and not program.queries.is_empty() {
      check_observations_alone(program, budget)
    }

    fail refusal(stop)
  }
}

fn refusal(stop: Stopped) -> TooLarge { TooLarge { limit: stop.limit, task: stop.task } }

// Until it starts on the first answer's details, a run is the same as one that asks for none.
fn has_started_details(stop: Stopped, request: Request) -> Bool {
  request.has_details() and (stop.answered > 0 or stop.task is :explaining(_) | :ranking(_))
}

// If every attempt stops, this fails as the last to start on the details did, or else the last.
fn try_each_order(program: Program, request: Request, budget: Budget) -> Solution {
  claim if succeeds {
    is_possible(program) and is_solution(result, program, request)
  }

  claim if fails Impossible(found) { not is_possible(program) and is_conflict(found, program) }
  claim if fails Stopped(stop) { stop.task is :observing or is_possible(program) }

  // No other order costs a model its answer: before a refusal, the sweep's has had all the steps.
  claim if fails Stopped(_) {
    any order.choose(ordered) returned (swept, _) {
      ordered == program and any solver.solve(tried, asked, attempt) failed Stopped(_) {
        tried == program and asked == request and attempt == Attempt { order: swept, budget }
      }
    }
  }

  var stops = List<Stopped>()
  for attempt in plan(program, budget) {
    return solver.solve(program, request, attempt) catch Stopped(stop) {
      stops.push(stop)
      continue
    }
  }

  last = stops.last() else panic("there's always an attempt")
  fail stops.last_where(stop => has_started_details(stop, request)) else last
}

// An order that looks narrower may not be. So the sweep's has a short try before it, and has all
// the steps after it, and a wrong guess only costs a little time.
fn plan(program: Program, budget: Budget) -> List<Attempt> {
  claim every attempt in result { attempt.order.is_of(program.atoms) }

  (swept, other) = order.choose(program)
  narrower = other else return [Attempt { order: swept, budget }]
  [
    Attempt { order: swept, budget: budget.limited_to(budget.left / 32) },
    Attempt { order: narrower, budget: budget.limited_to(budget.left / 4) },
    Attempt { order: swept, budget },
  ]
}

// The order of the facts suits the queries too, so the observations may fit if they have their own.
// This only fails if it finds them impossible.
pub fn check_observations_alone(program: Program, budget: Budget) {
  claim if fails Impossible(found) { not is_possible(program) and is_conflict(found, program) }

  for attempt in plan(Program { ..program, queries: [] }, budget) {
    solver.check_observations(program, attempt) catch Stopped(_) { continue }
    return
  }
}
