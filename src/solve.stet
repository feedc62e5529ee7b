// Takes a checked model and its settings to their answers, and decides which failure comes first.
import ./attempts
import ./budget { Budget, OutOfSteps, Steps }
import ./checks { Checked }
import ./contradictions
import ./ground
import ./model { Mistake }
import ./promises { is_conflict, is_possible, is_solution }
import ./results { Impossible, Request, Solution, TooLarge }
import ./settings { Change, Settings }

// Returns what each setting changed, and the answers with those changes.
pub fn solve(take written: Checked, given: Settings, request: Request) -> (List<Change>, Solution) {
  // It's the written model that's filled in, with the settings' chances.
  claim before settings.apply(applied, model, _) {
    identical(applied, given) and model == old written
  }

  claim before ground.ground(model, _) {
    last settings.apply returned (checked, _) and model == checked
  }

  claim if succeeds {
    last settings.apply returned (_, changes) and result.0 == changes
  }

  claim if succeeds {
    last ground.ground returned grounded
      and grounded.program() is some(program)
      and is_possible(program)
      and is_solution(result.1, program, request)
  }

  claim if fails Impossible(found) {
    last ground.ground returned grounded
      and not is_possible(grounded.without_queries())
      and is_conflict(found, grounded.without_queries())
  }

  // An atom that's observed both ways is never too large, once the variables are filled in.
  claim if fails TooLarge(_) {
    every ground.ground(_, _) returned grounded {
      not contradictions.has_both_ways(grounded.observations)
    }
  }

  // A rule with a lone variable is always a mistake, even if the model is too large as well.
  claim if any rule in (old written).model.rules { checks.has_lone_variable(rule) } {
    fails Mistake(_)
  }

  // The chances alone are said to fit just if a run for them alone succeeded, with the same steps.
  claim if fails TooLarge(too_large) {
    too_large.chances_fit == any attempts.try_each_order(tried, asked, allowed) returned _ {
      asked == Request { ..request, explanations: 0, facts: 0 }
        and any ground.ground(_, left) returned grounded {
          grounded.program() == tried and allowed == left
        }
    }
  }

  check_variables(written, request.steps)
  {
    (checked, changes) = settings.apply(given, written, request.steps)
    var budget = Budget(request.steps)
    grounded = ground.ground(checked, edit budget) catch Mistake(mistake) {
      if settings.blame(changes, mistake) is some(unusable) { fail unusable }
      fail mistake
    }

    contradictions.check(grounded)
    program = grounded.program() else fail OutOfSteps {}
    (changes, attempts.solve(program, request, budget))
  } catch OutOfSteps(_) {
    // The attempts have refusals of their own, so this is from before them.
    fail TooLarge { limit: :steps, task: :grounding }
  }
}

// A lone variable comes before all else but a loop through "not" that's found within the limit.
fn check_variables(written: Checked, steps: Steps) {
  checks.check_lone_variables(written.model.rules) catch lone {
    ground.look_for_denial_loop(written, steps) catch OutOfSteps(_) {}
    fail lone
  }
}
