// What a model is asked, and what can come of it.
import ./budget { Steps }
import ./explain { Explanation }
import ./fraction { Fraction }
import ./ground { GroundObservation }
import ./influence { Influence }
import ./model { Observation }

// How much work to allow, and which details to give with each chance. The details are the
// explanations and the facts that matter most.
pub data Request {
  steps: Steps,
  explanations: Size,  // How many to find for each answer.
  facts: Size,         // How many of the facts that matter most to find for each answer.
}

pub fn Request.has_details(self) -> Bool { @explanations > 0 or @facts > 0 }

pub fn Request.without_details(self) -> Request { Request { ..self, explanations: 0, facts: 0 } }

// Every chance here is given the observations, and in its lowest terms.
pub data Answer {
  name: Text,
  chance: Fraction,
  explanations: List<Explanation>,
  influences: List<Influence>,
}

pub data Solution {
  observations: List<Observation>,
  observed_chance: Fraction,  // How likely the observations were beforehand.
  answers: List<Answer>,
}

// These observations can't all be true.
pub data Impossible { observations: List<Observation> }

// Names the observations at these positions.
pub fn Impossible.at(culprits: [Int], observations: [GroundObservation]) -> Impossible {
  claim result.observations == culprits.map(at => observations[at].observation)

  Impossible { observations: culprits.map(at => observations[at].observation) }
}

pub type Limit = steps | facts

// What the solver was doing when it reached a limit.
pub type Task = grounding | observing | answering(Text) | explaining(Text) | ranking(Text)

pub data TooLarge {
  limit: Limit,
  task: Task,
  chances_fit: Bool = false,  // The same limit is enough without the details.
}
