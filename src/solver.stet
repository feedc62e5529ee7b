// Works out a program's answers in one diagram, with one order and one budget.
import ./budget { Budget, OutOfSteps }
import ./diagram { Diagram, Id, TooManyFacts, no, yes }
import ./explain
import ./ground { GroundObservation, GroundQuery, Program }
import ./influence { Question }
import ./lemmas
import ./meaning { conjunction }
import ./order { Order }
import ./outcomes { Outcome, means }
import ./promises {
  is_answer, is_answer_to, is_answered, is_conflict, is_instance, is_possible, is_solution,
  means_observed, shows,
}
import ./proofs { Proofs }
import ./results { Answer, Impossible, Limit, Request, Solution, Task }
import ./weights

pub data Attempt { order: Order, budget: Budget }

// An attempt reached a limit.
pub data Stopped {
  limit: Limit,
  task: Task,
  answered: Size = 0,  // How many answers were finished by then.
}

pub fn solve(program: Program, request: Request, attempt: Attempt) -> Solution {
  proved require attempt.order.is_of(program.atoms)
  claim if succeeds {
    is_possible(program) and is_solution(result, program, request)
  }

  claim if fails Impossible(found) { not is_possible(program) and is_conflict(found, program) }

  claim if fails Stopped(stop) { stop.task is :observing or is_possible(program) }

  var solver = Solver(program, attempt)
  observed = solver.observe(program)
  observed_chance = during(:observing, () => {
    weights.chance_beforehand(
      solver.diagram,
      solver.proofs.facts.events,
      solver.proofs.facts.odds,
      observed,
      edit solver.budget,
    )
  })

  spec tree = solver.diagram.trees[observed]
  proof promises.cases_make_it_possible(tree, program, solver.proofs.facts)
  proof promises.observations_suit(tree, program, solver.proofs.facts)
  answers = solver.answer_all(program, observed, request)
  Solution {
    observations: program.observations.map(each => each.observation),
    observed_chance,
    answers,
  }
}

// Does just the first part of `solve`, to see if the observations are impossible.
pub fn check_observations(program: Program, attempt: Attempt) {
  proved require attempt.order.is_of(program.atoms)
  claim if fails Impossible(found) { not is_possible(program) and is_conflict(found, program) }

  var solver = Solver(program, attempt)
  _ = solver.observe(program)
}

fn during<T>(take task: Task, work: fn() -> T fails OutOfSteps | TooManyFacts) -> T {
  work() catch failure {
    limit: Limit = match failure {
      OutOfSteps(_) => :steps
      TooManyFacts(_) => :facts
    }

    fail Stopped { limit, task }
  }
}

type Solver { proofs: Proofs, diagram: Diagram = Diagram(), budget: Budget }
  claim @proofs.is_sound(@diagram)
  claim every method { @follows(old self) }

fn Solver.new(program: Program, attempt: Attempt) -> Solver {
  proved require attempt.order.is_of(program.atoms)
  claim result.proofs.atoms == program.atoms

  Solver { proofs: Proofs(program, attempt.order), budget: attempt.budget }
}

spec fn Solver.follows(self, earlier: Solver) -> Bool {
  @diagram.extends(earlier.diagram)
    and identical(@proofs.facts, earlier.proofs.facts)
    and @proofs.atoms == earlier.proofs.atoms
}

// Returns the condition that all the observations are true.
fn Solver.observe(edit self, program: Program) -> Id {
  proved require @proofs.atoms == program.atoms
  claim if succeeds {
    no < result < @diagram.nodes.size
      and means_observed(@diagram.trees[result], program, @proofs.facts)
  }

  claim if fails Impossible(found) { not is_possible(program) and is_conflict(found, program) }
  claim if fails Stopped(stop) { stop.task is :observing }

  seen = during(:observing, () => @gather_observations(program))
  observed = during(:observing, () => @diagram.all_of(seen, edit @budget))
  if observed != no { return observed }

  // Narrowing them down is only a courtesy. They're impossible even if it's too much work.
  @budget.release_reserve()
  culprits = @smallest_conflict(seen) catch _ { List.filled_by(seen.size, at => at) }
  impossible = Impossible.at(culprits, program.observations)
  prove every world: [Bool] {
    any at in culprits { not @diagram.is_true(seen[at], world) }
  }

  proof promises.conflict_holds_for_any_order(impossible, program, @proofs.facts)
  fail impossible
}

spec fn Solver.tests(self, id: Id, seen: GroundObservation) -> Bool {
  id < @diagram.nodes.size and every outcome: Outcome {
    if outcome.is_of(@proofs.atoms, @proofs.facts) {
      @diagram.is_true(id, outcome.world) == shows(outcome, seen)
    }
  }
}

fn Solver.gather_observations(edit self, program: Program) -> List<Id> {
  claim if succeeds {
    result.size == program.observations.size
      and every at, id in result { @tests(id, program.observations[at]) }
  }

  var conditions = List<Id>()
  for at, seen in program.observations {
    invariant @proofs.is_sound(@diagram) and @follows(old self)
    invariant conditions.size == at
      and every i, id in conditions { @tests(id, program.observations[i]) }

    condition = @proofs.gather(seen.atom, edit @diagram, edit @budget)
    conditions.push(
      if seen.observation.holds { condition } else { @diagram.opposite(condition, edit @budget) }
    )
  }

  conditions
}

// Given conditions that can't all hold, returns the positions of some that can't, but could if any
// one were left out. Each round finds the first that makes those before it impossible.
fn Solver.smallest_conflict(edit self, conditions: [Id]) -> List<Int> {
  proved require every id in conditions { id < @diagram.nodes.size }
  claim if succeeds {
    (every at in result { 0 <= at < conditions.size }) and every world: [Bool] {
      any at in result { not @diagram.is_true(conditions[at], world) }
    }
  }

  // As in `all_of`, starting with the lowest conditions avoids rebuilding the others.
  positions =
    List.filled_by(conditions.size, at => at).sorted_by(at => -Int(@diagram.level(conditions[at])))
  var culprits = List<Int>(), together = yes
  while together != no {
    invariant @diagram.extends(old @diagram) and together < @diagram.nodes.size
    invariant every culprit in culprits { 0 <= culprit < conditions.size }
    invariant every world: [Bool] {
      @diagram.is_true(together, world)
        or any culprit in culprits { not (old @diagram).is_true(conditions[culprit], world) }
    }

    spec before = @diagram
    var so_far = together, at = -1
    while so_far != no {
      invariant @diagram.extends(before)

      at += 1
      @budget.spend(1)
      so_far = @diagram.both(so_far, conditions[positions[at]], edit @budget)
    }

    culprits.push(positions[at])
    together = @diagram.both(together, conditions[positions[at]], edit @budget)
  }

  culprits.sorted()
}

fn Solver.answer_all(edit self, program: Program, observed: Id, request: Request) -> List<Answer> {
  proved require @proofs.atoms == program.atoms and observed < @diagram.nodes.size
  proved require @proofs.facts.events.suit(@diagram.trees[observed])
  claim if succeeds {
    every answer in result {
      is_answer(answer, program, @proofs.facts, @diagram.trees[observed], request)
    }
  }

  claim if succeeds {
    every query in program.queries {
      is_answered(query, result.map(answer => answer.name), program.atoms, @proofs.facts)
    }
  }

  var answers = Map<Text, Answer>()
  for at, query in program.queries {
    invariant @follows(old self)
    invariant every name, answer in answers {
      answer.name == name
        and is_answer(answer, program, old @proofs.facts, (old @diagram).trees[observed], request)
    }

    invariant every done in program.queries[..at] {
      is_answered(done, answers.keys(), program.atoms, old @proofs.facts)
    }

    instances = @instances(query) catch stop { fail Stopped { ..stop, answered: answers.size } }
    spec start = self
    spec earlier = answers
    for i, (name, condition) in instances {
      invariant @follows(start)

      invariant (every key, _ in earlier { answers.has(key) })
        and every done in instances[..i] { answers.has(done.0) }

      proof promises.instances_suit(
        name,
        @diagram.trees[condition],
        query,
        @proofs.atoms,
        @proofs.facts,
      )
      if answers.has(name) { continue }
      answers[name] = @answer(name, condition, observed, request) catch stop {
        fail Stopped { ..stop, answered: answers.size }
      }
    }
  }

  answers.values()
}

// Returns the name and the condition of each instance of the query that can hold. If none can, the
// query itself stands for them.
fn Solver.instances(edit self, query: GroundQuery) -> List<(Text, Id)> {
  claim if succeeds {
    every (name, id) in result {
      id < @diagram.nodes.size
        and is_instance(name, @diagram.trees[id], query, @proofs.atoms, @proofs.facts)
    }
  }

  claim if succeeds {
    is_answered(query, result.map(each => each.0), @proofs.atoms, @proofs.facts)
  }

  var found = List<(Text, Id)>()
  for at, atom in query.atoms {
    invariant every done in query.atoms[..at] {
      means(:leaf(false), done, old @proofs.atoms, old @proofs.facts)
        or ((old @proofs.atoms).get(done) is some(known)
          and any each in found { each.0 == known.name })
    }

    name = copy @proofs.atoms[atom].name
    condition = during(:answering(name), () => @proofs.gather(atom, edit @diagram, edit @budget))
    if condition != no { found.push((name, condition)) }
  }

  if found.is_empty() { [(query.name, no)] } else { found }
}

fn Solver.answer(edit self, name: Str, condition: Id, observed: Id, request: Request) -> Answer {
  proved require condition < @diagram.nodes.size and observed < @diagram.nodes.size
  proved require @proofs.facts.events.suit(@diagram.trees[condition])
    and @proofs.facts.events.suit(@diagram.trees[observed])
  claim if succeeds { result.name == name }
  claim if succeeds {
    is_answer_to(
      result,
      @diagram.trees[condition],
      @diagram.trees[observed],
      @proofs.facts,
      request,
    )
  }

  var weighed = during(
    :answering(name),
    () => weights.weigh_given(
      edit @diagram,
      @proofs.facts.events,
      @proofs.facts.odds,
      condition,
      observed,
      edit @budget,
    ),
  )
  spec question = Question {
    joint: conjunction(@diagram.trees[condition], @diagram.trees[observed]),
    observed: @diagram.trees[observed],
    events: @proofs.facts.events,
    odds: @proofs.facts.odds,
  }

  proof lemmas.same_worlds_have_same_cases(
    @diagram.trees[weighed.joint],
    question.joint,
    question.odds,
    [],
  )
  explanations = during(:explaining(name), () => {
    explain.leading(
      edit @diagram,
      @proofs.facts,
      edit weighed.scale,
      condition,
      observed,
      request.explanations,
      edit @budget,
    )
  })

  asked: ProofOnly<Question> = proof_only(question)
  influences = during(:ranking(name), () => {
    influence.leading(
      @diagram,
      @proofs.facts,
      edit weighed.scale,
      weighed.joint,
      observed,
      request.facts,
      edit @budget,
      asked,
    )
  })

  Answer { name, chance: weighed.chance, explanations, influences }
}
