// Puts the solver's results into words.
import ./diagram
import ./fraction { Fraction }
import ./results { Answer, Impossible, Solution, TooLarge }
import ./settings { Change, Unusable }

pub fn solution_text(changes: [Change], solution: Solution) -> Text {
  var sections = List<Text>()
  if not changes.is_empty() {
    sections.push(changes.map(change => change_text(change)).join(""))
  }

  if not solution.observations.is_empty() {
    observed = solution.observations.map(seen => seen.text()).join(", ")
    sections.push(
      "Given: {observed}\n  The chance of observing that was {chance_text(solution.observed_chance)}\n"
    )
  }

  for answer in solution.answers { sections.push(answer_text(answer)) }

  sections.join("\n")
}

fn change_text(change: Change) -> Text {
  "Set: {change.fact.text()} to {chance_text(change.after)}, from {chance_text(change.before)}\n"
}

fn answer_text(answer: Answer) -> Text {
  var text = "{answer.name}: {chance_text(answer.chance)}\n"
  if not answer.explanations.is_empty() { text.add("  Leading explanations\n") }
  for at, explanation in answer.explanations {
    text.add("    {at + 1}. {explanation.parts.join(", ")}\n")
    text.add("       chance:     {chance_text(explanation.chance)}\n")
  }

  if not answer.influences.is_empty() { text.add("  Facts that matter most\n") }
  for at, influence in answer.influences {
    match influence {
      :fact(name, with_it, without_it) => {
        text.add("    {at + 1}. {name}\n")
        text.add("       with it:    {chance_text(with_it)}\n")
        text.add("       without it: {chance_text(without_it)}\n")
      }
      :choice(lines) => {
        text.add("    {at + 1}. one of these\n")
        for line in lines {
          text.add("       with {line.alternative}: {chance_text(line.answer)}\n")
        }
      }
    }
  }

  text
}

// The percentage goes first, since the fraction can run to many lines.
fn chance_text(chance: Fraction) -> Text { "{chance.percent_text()} ({chance.exact_text()})" }

pub fn unusable_text(unusable: Unusable) -> Text {
  "{unusable.typed.map(typed => "--set '{typed}'").join(" ")}: {unusable.reason}"
}

pub fn impossible_text(impossible: Impossible) -> Text {
  lines = impossible.observations.map(seen => "\n  {seen.place.text()}: observe {seen.text()}.")
  heading = if lines.size == 1 {
    "this observation is impossible:"
  } else {
    "these observations are impossible together:"
  }

  heading + lines.join("")
}

pub fn too_large_text(too_large: TooLarge) -> Text {
  TooLarge { limit, task, chances_fit } = too_large
  work = match task {
    :grounding => "filling in the rules' variables"
    :observing => "weighing the observations"
    // The details of the earlier answers left too few steps for this one.
    :answering(_) if chances_fit => "working out the explanations or the facts that matter most"
    :answering(name) => "answering {name}"
    :explaining(name) => "explaining {name}, which --explanations 0 skips"
    :ranking(name) => "ranking the facts for {name}, which --facts 0 skips"
  }

  reason = match limit {
    :steps => "it ran out of steps while {work}. A higher --limit may be enough"
    :facts => "{work} involves more than {diagram.max_facts.with_commas()} uncertain facts"
  }

  advice = if chances_fit { " The chances alone fit: use --explanations 0 --facts 0." } else { "" }
  "the model is too large to solve exactly: {reason}.{advice}"
}
