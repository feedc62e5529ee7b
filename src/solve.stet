// Answers a model's queries, given its observations.
import ./attempts
import ./budget { Budget, OutOfSteps }
import ./checks { Checked }
import ./contradictions
import ./ground { Grounded, Program }
import ./model { Mistake }
import ./promises { is_conflict, is_possible, is_solution }
import ./results { Impossible, Request, Solution, TooLarge }

pub fn solve(checked: Checked, request: Request) -> Solution {
  claim if succeeds {
    last ground.ground(given, _) returned grounded
      and given == checked
      and grounded.program() is some(program)
      and is_possible(program)
      and is_solution(result, program, request)
  }

  claim if fails Impossible(found) {
    last ground.ground(given, _) returned grounded
      and given == checked
      and not is_possible(grounded.without_queries())
      and is_conflict(found, grounded.without_queries())
  }

  // An atom that's observed both ways is never too large, once the variables are filled in.
  claim if fails TooLarge(_) {
    every ground.ground(_, _) returned grounded {
      not contradictions.has_both_ways(grounded.observations)
    }
  }

  // A rule with a lone variable is always a mistake, even if the model is too large as well.
  claim if any rule in checked.model.rules { checks.has_lone_variable(rule) } { fails Mistake(_) }

  // The chances alone are said to fit just if a run for them alone succeeded, with the same steps.
  claim if fails TooLarge(too_large) {
    too_large.chances_fit == any attempts.try_each_order(tried, asked, given) returned _ {
      asked == Request { ..request, explanations: 0, facts: 0 }
        and any ground.ground(_, left) returned grounded {
          grounded.program() == tried and given == left
        }
    }
  }

  var budget = Budget(request.steps)
  filled: Grounded? = ground.ground(checked, edit budget) catch OutOfSteps(_) { none }
  checks.check_lone_variables(checked.model.rules)
  grounded = filled else fail TooLarge { limit: :steps, task: :grounding }
  contradictions.check(grounded)
  program = grounded.program() else fail TooLarge { limit: :steps, task: :grounding }
  attempts.solve(program, request, budget)
}
