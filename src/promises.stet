// What the solver promises about its results. The program never runs these definitions.
import ./causes { Part }
import ./diagram { Level }
import ./explain
import ./facts { Facts }
import ./ground { GroundAtom, GroundObservation, GroundQuery, Program, are_rivals }
import ./influence { Question }
import ./lemmas
import ./meaning { Tree, cases, conjunction, happens_in, holds, is_share }
import ./outcomes { Outcome, covers_every_world, has_one_of_each, means }
import ./results { Answer, Impossible, Request, Solution }

part lemmas/promises

pub spec fn shows(outcome: Outcome, seen: GroundObservation) -> Bool {
  outcome.has(seen.atom) == seen.observation.holds
}

// Things can turn out as they were observed to, however unlikely that is.
pub spec fn is_possible(program: Program) -> Bool {
  opaque
  any outcome: Outcome {
    outcome.obeys(program.atoms) and every seen in program.observations { shows(outcome, seen) }
  }
}

// However things turn out, one of the observations that are named is false.
pub spec fn is_conflict(impossible: Impossible, program: Program) -> Bool {
  opaque
  every outcome: Outcome {
    if outcome.obeys(program.atoms) {
      any seen in program.observations {
        impossible.observations.has(seen.observation) and not shows(outcome, seen)
      }
    }
  }
}

// The condition holds just when all the observations are true.
pub spec fn means_observed(observed: Tree, program: Program, facts: Facts) -> Bool {
  opaque
  every outcome: Outcome {
    if outcome.is_of(program.atoms, facts) {
      holds(observed, outcome.world) == every seen in program.observations { shows(outcome, seen) }
    }
  }
}

// The name is that of an instance of the query, which holds just when the condition does. Or it's
// the query's own, and no instance can hold.
pub spec fn is_instance(
  name: Str,
  condition: Tree,
  query: GroundQuery,
  atoms: [GroundAtom],
  facts: Facts,
) -> Bool {
  opaque
  (any atom in query.atoms {
    atoms.get(atom) is some(found) and found.name == name and means(condition, atom, atoms, facts)
  })
    or (name == query.name
      and condition == :leaf(false)
      and every atom in query.atoms { means(condition, atom, atoms, facts) })
}

pub spec fn is_answer_to(
  answer: Answer,
  condition: Tree,
  observed: Tree,
  facts: Facts,
  request: Request,
) -> Bool {
  opaque
  joint = conjunction(condition, observed)
  is_share(answer.chance, joint, observed, facts.odds)
    and explain.are_leading(answer.explanations, request.explanations, condition, observed, facts)
    and influence.are_leading(
      answer.influences,
      request.facts,
      Question { joint, observed, events: facts.events, odds: facts.odds },
      facts,
    )
}

// The answer is the right one for an instance of one of the queries.
pub spec fn is_answer(
  answer: Answer,
  program: Program,
  facts: Facts,
  observed: Tree,
  request: Request,
) -> Bool {
  opaque
  any query in program.queries {
    any condition: Tree {
      is_instance(answer.name, condition, query, program.atoms, facts)
        and is_answer_to(answer, condition, observed, facts, request)
    }
  }
}

// Each instance of the query is among the names, unless it can never hold.
pub spec fn is_answered(
  query: GroundQuery,
  names: [Text],
  atoms: [GroundAtom],
  facts: Facts,
) -> Bool {
  every atom in query.atoms {
    means(:leaf(false), atom, atoms, facts)
      or (atoms.get(atom) is some(found) and names.has(found.name))
  }
}

pub spec fn is_solution(solution: Solution, program: Program, request: Request) -> Bool {
  opaque
  any facts: Facts {
    any observed: Tree { is_solution_by(solution, program, facts, observed, request) }
  }
}

// Each uncertain fact has one level, and each choice has a run of them that its alternatives share.
// They all keep their own chances, and every answer is added up over their worlds.
pub spec fn is_solution_by(
  solution: Solution,
  program: Program,
  facts: Facts,
  observed: Tree,
  request: Request,
) -> Bool {
  facts.belong_to(program.atoms)
    and covers_every_world(program.atoms, facts)
    and solution.observations == program.observations.map(seen => seen.observation)
    and means_observed(observed, program, facts)
    and is_share(solution.observed_chance, observed, :leaf(true), facts.odds)
    and (every answer in solution.answers { is_answer(answer, program, facts, observed, request) })
    and every query in program.queries {
      is_answered(query, solution.answers.map(answer => answer.name), program.atoms, facts)
    }
}
