// Answers a model's queries, given its observations.
import ./budget { Budget, OutOfSteps }
import ./checks { Checked }
import ./contradictions
import ./diagram { Diagram, Id, TooManyFacts, no, yes }
import ./explain { Explanation }
import ./fraction { Fraction }
import ./ground { GroundObservation, GroundQuery, Program }
import ./influence { Influence, Question }
import ./lemmas
import ./meaning { Tree, conjunction, is_share }
import ./model { Mistake, Observation }
import ./order { Order }
import ./outcomes { Outcome, means }
import ./promises {
  is_answer, is_answer_to, is_answered, is_conflict, is_instance, is_possible, is_solution,
  means_observed, shows,
}
import ./proofs { Proofs }
import ./results { Answer, Impossible, Limit, Request, Solution, Task, TooLarge }
import ./settled
import ./weights

// An atom that's observed both ways is reported at once, so narrowing that down gets few steps.
const steps_for_a_pair = 1_000_000

pub fn solve(checked: Checked, request: Request) -> Solution {
  claim if succeeds {
    last ground.ground(given, _) returned program
      and given == checked
      and not program.lacks_queries
      and is_possible(program)
      and is_solution(result, program, request)
  }

  claim if fails Impossible(found) {
    last ground.ground(given, _) returned program
      and given == checked
      and not is_possible(program)
      and is_conflict(found, program)
  }

  // An atom that's observed both ways is never too large, once the variables are filled in.
  claim if fails TooLarge(_) {
    every ground.ground(_, _) returned program {
      not contradictions.has_both_ways(program.observations)
    }
  }

  // A rule with a lone variable is always a mistake, even if the model is too large as well.
  claim if any rule in checked.model.rules { checks.has_lone_variable(rule) } { fails Mistake(_) }

  // The chances alone are said to fit just if a run for them alone succeeded, with the same steps.
  claim if fails TooLarge(too_large) {
    (too_large.chances_alone is :fit) == any solve_program(tried, asked, given) returned _ {
      asked == Request { ..request, explanations: 0, facts: 0 }
        and any ground.ground(_, left) returned program { tried == program and given == left }
    }
  }

  claim if fails TooLarge(too_large) { too_large.chances_alone is not :untried }

  var budget = Budget(request.steps)
  grounded: Program? = ground.ground(checked, edit budget) catch OutOfSteps(_) { none }
  checks.check_lone_variables(checked.model.rules)
  program = grounded else fail TooLarge { limit: :steps, task: :grounding }
  check_plain_contradictions(program)
  if program.lacks_queries { fail TooLarge { limit: :steps, task: :grounding } }

  solve_program(program, request, budget) catch TooLarge(too_large) {
    if too_large.chances_alone is not :untried { fail too_large }

    // Counting the details' steps wouldn't do, since the chances reuse some of that work. If the
    // chances don't fit either, this run's refusal is the one to give.
    _ = solve_program(program, Request { ..request, explanations: 0, facts: 0 }, budget)
    fail TooLarge { ..too_large, chances_alone: :fit }
  }
}

fn check_plain_contradictions(program: Program) {
  claim if fails Impossible(found) { not is_possible(program) and is_conflict(found, program) }
  claim if contradictions.has_both_ways(program.observations) { fails }

  if contradictions.among_facts(program) is some(culprits) {
    fail Impossible.at(culprits.sorted(), program)
  }

  pair = contradictions.both_ways(program) else return

  // If the atom always holds, or never does, one of the two is to spare.
  observations = pair.map(at => program.observations[at])
  always = settled.verdict(observations[0].atom, program.atoms, steps_for_a_pair)
  if always is none {
    check_observations_alone(Program { ..program, observations }, Budget(steps_for_a_pair))
  }

  culprits = pair.filter(at => always != program.observations[at].observation.holds)

  // What's left out is always true, so the rest still can't be.
  prove contradictions.clash(culprits, program)
  fail Impossible.at(culprits, program)
}

fn solve_program(program: Program, request: Request, budget: Budget) -> Solution {
  claim if succeeds {
    is_possible(program) and is_solution(result, program, request)
  }

  claim if fails Impossible(found) { not is_possible(program) and is_conflict(found, program) }

  // The observations come first, so a query that's too large can't hide that they're impossible.
  claim if fails TooLarge(too_large) { too_large.task is :observing or is_possible(program) }
  claim if fails TooLarge(too_large) { too_large.is_of_one_run(request) }

  // No other order costs a model its answer: before a refusal, the sweep's has had all the steps.
  claim if fails TooLarge(_) {
    any order.choose(ordered) returned (swept, _) {
      ordered == program and any solve_in_one_diagram(tried, asked, attempt) failed TooLarge(_) {
        tried == program
          and asked == request
          and attempt.order == swept
          and attempt.budget == budget
      }
    }
  }

  var refusal: TooLarge? = none
  for attempt in attempts(program, budget) {
    return solve_in_one_diagram(program, request, attempt) catch TooLarge(too_large) {
      // If any attempt got as far as the details, the chances alone may fit.
      if too_large.chances_alone is :untried or refusal?.chances_alone != :untried {
        refusal = too_large
      }

      continue
    }
  }

  too_large = refusal else panic("there's always an attempt")
  if too_large.task is :observing and not program.queries.is_empty() {
    check_observations_alone(program, budget)
  }

  fail too_large
}

// A try at a model in one diagram, with some of the steps that the limit allows.
type Attempt { order: Order, budget: Budget }

// An order that looks narrower may not be. So the sweep's has a short try before it, and has all
// the steps after it, and a wrong guess only costs a little time.
fn attempts(program: Program, budget: Budget) -> List<Attempt> {
  claim every attempt in result { attempt.order.is_of(program.atoms) }

  (swept, other) = order.choose(program)
  narrower = other else return [Attempt { order: swept, budget }]
  [
    Attempt { order: swept, budget: budget.limited_to(budget.left / 32) },
    Attempt { order: narrower, budget: budget.limited_to(budget.left / 4) },
    Attempt { order: swept, budget },
  ]
}

// The order of the facts suits the queries too, so the observations may fit if they have their own.
fn check_observations_alone(program: Program, budget: Budget) {
  claim if fails Impossible(found) { not is_possible(program) and is_conflict(found, program) }

  for attempt in attempts(Program { ..program, queries: [] }, budget) {
    var solver = Solver(program, attempt)
    _ = solver.observe(program) catch TooLarge(_) { continue }
    return
  }
}

fn solve_in_one_diagram(program: Program, request: Request, attempt: Attempt) -> Solution {
  proved require attempt.order.is_of(program.atoms)
  claim if succeeds {
    is_possible(program) and is_solution(result, program, request)
  }

  claim if fails Impossible(found) { not is_possible(program) and is_conflict(found, program) }

  claim if fails TooLarge(too_large) { too_large.task is :observing or is_possible(program) }
  claim if fails TooLarge(too_large) { too_large.is_of_one_run(request) }

  var solver = Solver(program, attempt)
  observed = solver.observe(program)
  observed_chance = during(:observing, () => {
    weights.chance_beforehand(
      solver.diagram,
      solver.proofs.facts.events,
      solver.proofs.facts.odds,
      observed,
      edit solver.budget,
    )
  })

  spec tree = solver.diagram.trees[observed]
  proof promises.cases_make_it_possible(tree, program, solver.proofs.facts)
  proof promises.observations_suit(tree, program, solver.proofs.facts)
  answers = solver.answer_all(program, observed, request) catch TooLarge(too_large) {
    // Until it starts on details, a run is the same as one that asks for none.
    if not solver.has_started_details { fail too_large }
    fail TooLarge { ..too_large, chances_alone: :untried }
  }

  Solution {
    observations: program.observations.map(each => each.observation),
    observed_chance,
    answers,
  }
}

fn during<T>(take task: Task, work: fn() -> T fails OutOfSteps | TooManyFacts) -> T {
  work() catch failure {
    limit: Limit = match failure {
      OutOfSteps(_) => :steps
      TooManyFacts(_) => :facts
    }

    fail TooLarge { limit, task }
  }
}

type Solver {
  proofs: Proofs,
  diagram: Diagram = Diagram(),
  budget: Budget,
  has_started_details: Bool = false,
}
  claim @proofs.is_sound(@diagram)
  claim every method { @follows(old self) }

fn Solver.new(program: Program, attempt: Attempt) -> Solver {
  proved require attempt.order.is_of(program.atoms)
  claim result.proofs.atoms == program.atoms and not result.has_started_details

  Solver { proofs: Proofs(program, attempt.order), budget: attempt.budget }
}

spec fn Solver.follows(self, earlier: Solver) -> Bool {
  @diagram.extends(earlier.diagram)
    and identical(@proofs.facts, earlier.proofs.facts)
    and @proofs.atoms == earlier.proofs.atoms
}

// Returns the condition that all the observations are true.
fn Solver.observe(edit self, program: Program) -> Id {
  proved require @proofs.atoms == program.atoms
  claim if succeeds {
    no < result < @diagram.nodes.size
      and means_observed(@diagram.trees[result], program, @proofs.facts)
  }

  claim if fails Impossible(found) { not is_possible(program) and is_conflict(found, program) }
  claim if fails TooLarge(too_large) { too_large.task is :observing }

  seen = during(:observing, () => @gather_observations(program))
  observed = during(:observing, () => @diagram.all_of(seen, edit @budget))
  if observed != no { return observed }

  // Narrowing them down is only a courtesy. They're impossible even if it's too much work.
  @budget.release_reserve()
  culprits = @smallest_conflict(seen) catch _ { List.filled_by(seen.size, at => at) }
  impossible = Impossible.at(culprits, program)
  prove every world: [Bool] {
    any at in culprits { not @diagram.is_true(seen[at], world) }
  }

  proof promises.conflict_holds_for_any_order(impossible, program, @proofs.facts)
  fail impossible
}

spec fn Solver.tests(self, id: Id, seen: GroundObservation) -> Bool {
  id < @diagram.nodes.size and every outcome: Outcome {
    if outcome.is_of(@proofs.atoms, @proofs.facts) {
      @diagram.is_true(id, outcome.world) == shows(outcome, seen)
    }
  }
}

fn Solver.gather_observations(edit self, program: Program) -> List<Id> {
  claim if succeeds {
    result.size == program.observations.size
      and every at, id in result { @tests(id, program.observations[at]) }
  }

  var conditions = List<Id>()
  for at, seen in program.observations {
    invariant @proofs.is_sound(@diagram) and @follows(old self)
    invariant conditions.size == at
      and every i, id in conditions { @tests(id, program.observations[i]) }

    condition = @proofs.gather(seen.atom, edit @diagram, edit @budget)
    conditions.push(
      if seen.observation.holds { condition } else { @diagram.opposite(condition, edit @budget) }
    )
  }

  conditions
}

// Given conditions that can't all hold, returns the positions of some that can't, but could if any
// one were left out. Each round finds the first that makes those before it impossible.
fn Solver.smallest_conflict(edit self, conditions: [Id]) -> List<Int> {
  proved require every id in conditions { id < @diagram.nodes.size }
  claim if succeeds {
    (every at in result { 0 <= at < conditions.size }) and every world: [Bool] {
      any at in result { not @diagram.is_true(conditions[at], world) }
    }
  }

  // As in `all_of`, starting with the lowest conditions avoids rebuilding the others.
  positions =
    List.filled_by(conditions.size, at => at).sorted_by(at => -Int(@diagram.level(conditions[at])))
  var culprits = List<Int>(), together = yes
  while together != no {
    invariant @diagram.extends(old @diagram) and together < @diagram.nodes.size
    invariant every culprit in culprits { 0 <= culprit < conditions.size }
    invariant every world: [Bool] {
      @diagram.is_true(together, world)
        or any culprit in culprits { not (old @diagram).is_true(conditions[culprit], world) }
    }

    spec before = @diagram
    var so_far = together, at = -1
    while so_far != no {
      invariant @diagram.extends(before)

      at += 1
      @budget.spend(1)
      so_far = @diagram.both(so_far, conditions[positions[at]], edit @budget)
    }

    culprits.push(positions[at])
    together = @diagram.both(together, conditions[positions[at]], edit @budget)
  }

  culprits.sorted()
}

fn Solver.answer_all(edit self, program: Program, observed: Id, request: Request) -> List<Answer> {
  proved require @proofs.atoms == program.atoms and observed < @diagram.nodes.size
  proved require @proofs.facts.events.suit(@diagram.trees[observed])
  claim if succeeds {
    every answer in result {
      is_answer(answer, program, @proofs.facts, @diagram.trees[observed], request)
    }
  }

  claim if succeeds {
    every query in program.queries {
      is_answered(query, result.map(answer => answer.name), program.atoms, @proofs.facts)
    }
  }

  claim if fails TooLarge(too_large) { too_large.chances_alone is :too_large }
  claim if @has_started_details { old @has_started_details or request.has_details() }

  var answers = Map<Text, Answer>()
  for at, query in program.queries {
    invariant @follows(old self)
    invariant every name, answer in answers {
      answer.name == name
        and is_answer(answer, program, old @proofs.facts, (old @diagram).trees[observed], request)
    }

    invariant every done in program.queries[..at] {
      is_answered(done, answers.keys(), program.atoms, old @proofs.facts)
    }

    instances = @instances(query)
    spec start = self
    spec earlier = answers
    for i, (name, condition) in instances {
      invariant @follows(start)

      invariant (every key, _ in earlier { answers.has(key) })
        and every done in instances[..i] { answers.has(done.0) }

      proof promises.instances_suit(
        name,
        @diagram.trees[condition],
        query,
        @proofs.atoms,
        @proofs.facts,
      )
      if not answers.has(name) { answers[name] = @answer(name, condition, observed, request) }
    }
  }

  answers.values()
}

// Returns the name and the condition of each instance of the query that can hold. If none can, the
// query itself stands for them.
fn Solver.instances(edit self, query: GroundQuery) -> List<(Text, Id)> {
  claim if succeeds {
    every (name, id) in result {
      id < @diagram.nodes.size
        and is_instance(name, @diagram.trees[id], query, @proofs.atoms, @proofs.facts)
    }
  }

  claim if succeeds {
    is_answered(query, result.map(each => each.0), @proofs.atoms, @proofs.facts)
  }

  claim if fails TooLarge(too_large) { too_large.chances_alone is :too_large }

  var found = List<(Text, Id)>()
  for at, atom in query.atoms {
    invariant every done in query.atoms[..at] {
      means(:leaf(false), done, old @proofs.atoms, old @proofs.facts)
        or ((old @proofs.atoms).get(done) is some(known)
          and any each in found { each.0 == known.name })
    }

    name = copy @proofs.atoms[atom].name
    condition = during(:answering(name), () => @proofs.gather(atom, edit @diagram, edit @budget))
    if condition != no { found.push((name, condition)) }
  }

  if found.is_empty() { [(query.name, no)] } else { found }
}

fn Solver.answer(edit self, name: Str, condition: Id, observed: Id, request: Request) -> Answer {
  proved require condition < @diagram.nodes.size and observed < @diagram.nodes.size
  proved require @proofs.facts.events.suit(@diagram.trees[condition])
    and @proofs.facts.events.suit(@diagram.trees[observed])
  claim if succeeds { result.name == name }
  claim if succeeds {
    is_answer_to(
      result,
      @diagram.trees[condition],
      @diagram.trees[observed],
      @proofs.facts,
      request,
    )
  }

  var weighed = during(
    :answering(name),
    () => weights.weigh_given(
      edit @diagram,
      @proofs.facts.events,
      @proofs.facts.odds,
      condition,
      observed,
      edit @budget,
    ),
  )
  spec question = Question {
    joint: conjunction(@diagram.trees[condition], @diagram.trees[observed]),
    observed: @diagram.trees[observed],
    events: @proofs.facts.events,
    odds: @proofs.facts.odds,
  }

  proof lemmas.same_worlds_have_same_cases(
    @diagram.trees[weighed.joint],
    question.joint,
    question.odds,
    [],
  )
  @has_started_details = request.has_details()
  explanations = during(:explaining(name), () => {
    explain.leading(
      edit @diagram,
      @proofs.facts,
      edit weighed.scale,
      condition,
      observed,
      request.explanations,
      edit @budget,
    )
  })

  asked: ProofOnly<Question> = proof_only(question)
  influences = during(:ranking(name), () => {
    influence.leading(
      @diagram,
      @proofs.facts,
      edit weighed.scale,
      weighed.joint,
      observed,
      request.facts,
      edit @budget,
      asked,
    )
  })

  Answer { name, chance: weighed.chance, explanations, influences }
}
