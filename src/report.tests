import random
import ./budget { Steps }
import ./checks { Checked }
import ./helpers
import ./results { Request }
import ./samples { Sample }

const advice = " The chances alone fit: use --explanations 0 --facts 0."

// Returns the message if the model is too large.
fn refusal(checked: Checked, request: Request) -> Text? {
  _ = helpers.solution(checked, request) catch failure {
    return if failure is TooLarge(too_large) { too_large_text(too_large) } else { none }
  }

  none
}

// Returns a limit at which the model fits, but wouldn't with one step less.
fn steps_needed(checked: Checked, request: Request) -> Steps {
  var too_few = 0, enough = 1_000_000
  while enough - too_few > 1 {
    steps = (too_few + enough) / 2
    if refusal(checked, Request { ..request, steps }) is none {
      enough = steps
    } else {
      too_few = steps
    }
  }

  enough
}

test "a refusal says that the chances alone fit if they do, and else why they don't" (
  seed: u64,
  has_choices: Bool,
) {
  set_time_limit(120s)
  sample = if has_choices { Sample.with_choices(seed) } else { Sample(seed) }
  checked = helpers.checked(sample.text())
  var rng = random.new(seed)
  (explanations, facts) = [(3, 3), (3, 0), (0, 3)][rng.below(3)]
  asked = Request { steps: 0, explanations, facts }
  alone = Request { steps: 0, explanations: 0, facts: 0 }
  (least, most) = (steps_needed(checked, alone), steps_needed(checked, asked))
  for steps in [least - 1, least, most - 1] + List.filled_by(20, _ => rng.below(most)) {
    message = refusal(checked, Request { ..asked, steps }) else continue
    if refusal(checked, Request { ..alone, steps }) is some(expected) {
      expect message == expected and not message.contains("alone")
    } else {
      expect message.ends_with(advice) and not message.contains("while answering")
    }
  }
}
