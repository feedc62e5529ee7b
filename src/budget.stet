// The limit on work that decides whether a model is too large. It counts steps and not seconds, so
// a model gets the same verdict on every machine. A step takes a few dozen bytes at most, so it
// limits memory too.

// Each node of a diagram takes a step, and this many can be numbered in 32 bits.
pub const max_steps = 4_000_000_000

pub type Steps = Int where 0 <= it <= max_steps

pub data OutOfSteps {}

pub type Budget {
  pub readonly left: Steps,
  reserve: Steps = 0,  // Further steps that the limit allows, but that `spend` can't use yet.
}

pub fn Budget.new(steps: Steps) -> Budget { Budget { left: steps } }

// Returns a budget for a short try, which has only these steps and keeps the rest in reserve.
pub fn Budget.limited_to(self, steps: Steps) -> Budget {
  require steps <= @left

  Budget { left: steps, reserve: @reserve + (@left - steps) }
}

pub fn Budget.release_reserve(edit self) { @left += replace(edit @reserve, 0) }

pub fn Budget.spend(edit self, steps: Size) {
  claim fails == (steps > old @left)
  claim @left == if fails { old @left } else { old @left - steps }

  if steps > @left { fail OutOfSteps {} }
  @left -= steps
}
