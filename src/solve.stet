// Answers a model's queries, given its observations.
import ./budget { Budget, OutOfSteps, Steps }
import ./checks { Checked }
import ./diagram { Diagram, Id, TooManyFacts, no, yes }
import ./explain { Explanation }
import ./fraction { Fraction }
import ./ground { GroundQuery, Program }
import ./influence { Influence }
import ./model { Observation }
import ./proofs { Proofs }
import ./weights { Weighed }

pub data Settings {
  steps: Steps,
  explanations: Size,  // How many to find for each answer.
  facts: Size,         // How many of the facts that matter most to find for each answer.
}

// Every chance here is given the observations, and in its lowest terms.
pub data Answer {
  name: Text,
  chance: Fraction,
  explanations: List<Explanation>,
  influences: List<Influence>,
}

pub data Solution {
  observations: List<Observation>,
  observed_chance: Fraction,  // How likely the observations were beforehand.
  answers: List<Answer>,
}

// These observations can't all be true.
pub data Impossible { observations: List<Observation> }

pub type Limit = steps | facts

// What the solver was doing when it reached a limit.
pub type Task = grounding | observing | answering(Text) | explaining(Text) | ranking(Text)

pub data TooLarge { limit: Limit, task: Task }

pub fn solve(checked: Checked, settings: Settings) -> Solution {
  var budget = Budget(settings.steps)
  program = ground.ground(checked, edit budget) catch OutOfSteps(_) {
    fail TooLarge { limit: :steps, task: :grounding }
  }

  // The observations come first, so that a query that's too large can't hide that they're
  // impossible.
  var solver = Solver { proofs: Proofs(program), budget }
  seen = during(:observing, () => solver.gather_observations(program))
  solver.observed = during(:observing, () => solver.diagram.all_of(seen, edit solver.budget))
  observations = program.observations.map(each => each.observation)
  if solver.observed == no {
    // Narrowing them down is only a courtesy. They're impossible even if it's too much work.
    culprits = solver.smallest_conflict(seen) catch _ { fail Impossible { observations } }
    fail Impossible { observations: culprits.map(at => observations[at]) }
  }

  observed_chance = during(:observing, () => solver.weigh_given(solver.observed, yes).chance)
  var answers = Map<Text, Answer>()
  for query in program.queries {
    for (name, condition) in solver.instances(program, query) {
      if not answers.has(name) { answers[name] = solver.answer(name, condition, settings) }
    }
  }

  Solution { observations, observed_chance, answers: answers.values() }
}

fn during<T>(take task: Task, work: fn() -> T fails OutOfSteps | TooManyFacts) -> T {
  work() catch failure {
    limit: Limit = match failure {
      OutOfSteps(_) => :steps
      TooManyFacts(_) => :facts
    }

    fail TooLarge { limit, task }
  }
}

type Solver {
  proofs: Proofs,
  diagram: Diagram = Diagram(),
  budget: Budget,
  observed: Id = yes,  // The condition that all the observations are true.
}
  claim @proofs.is_sound(@diagram)

fn Solver.gather_observations(edit self, program: Program) -> List<Id> {
  program.observations.map(seen => {
    condition = @proofs.gather(seen.atom, edit @diagram, edit @budget)
    if seen.observation.holds { condition } else { @diagram.opposite(condition, edit @budget) }
  })
}

// Given conditions that can't all hold, returns the positions of some that can't, but could if any
// one were left out. Each round finds the first that makes those before it impossible.
fn Solver.smallest_conflict(edit self, conditions: [Id]) -> List<Int> {
  // As in `all_of`, starting with the lowest conditions avoids rebuilding the others.
  positions =
    List.filled_by(conditions.size, at => at).sorted_by(at => -Int(@diagram.level(conditions[at])))
  var culprits = List<Int>(), together = yes
  while together != no {
    var so_far = together, at = -1
    while so_far != no {
      at += 1
      @budget.spend(1)
      so_far = @diagram.both(so_far, conditions[positions[at]], edit @budget)
    }

    culprits.push(positions[at])
    together = @diagram.both(together, conditions[positions[at]], edit @budget)
  }

  culprits.sorted()
}

fn Solver.weigh_given(edit self, condition: Id, observed: Id) -> Weighed {
  weights.weigh_given(edit @diagram, @proofs.facts.odds, condition, observed, edit @budget)
}

// Returns the name and the condition of each instance of the query that can hold. If none can, the
// query itself stands for them.
fn Solver.instances(edit self, program: Program, query: GroundQuery) -> List<(Text, Id)> {
  var found = List<(Text, Id)>()
  for atom in query.atoms {
    name = program.atoms[atom].name
    condition = during(:answering(name), () => @proofs.gather(atom, edit @diagram, edit @budget))
    if condition != no { found.push((name, condition)) }
  }

  if found.is_empty() { [(query.query.atom.text(), no)] } else { found }
}

fn Solver.answer(edit self, name: Str, condition: Id, settings: Settings) -> Answer {
  var weighed = during(:answering(name), () => @weigh_given(condition, @observed))
  explanations = during(:explaining(name), () => {
    explain.leading(
      edit @diagram,
      @proofs.facts,
      edit weighed.scale,
      condition,
      @observed,
      settings.explanations,
      edit @budget,
    )
  })

  influences = during(:ranking(name), () => {
    influence.leading(
      @diagram,
      @proofs.facts,
      edit weighed.scale,
      weighed.joint,
      @observed,
      settings.facts,
      edit @budget,
    )
  })

  Answer { name, chance: weighed.chance, explanations, influences }
}
