import ./budget { Budget }
import ./helpers
import ./samples { Numbers, Sample }

test "with settings, every chance is the sum over all the ways that things can then turn out" (
  seed: u64,
  numbers: Numbers,
) {
  set_time_limit(120s)
  written = Sample.with_choices(seed, numbers)
  (edited, typed) = written.with_other_chances(seed, numbers)
  if edited.has_denial_loop() { return }

  // Each fact and choice is written twice.
  text = "{written.text()}\n{written.text()}"
  (checked, changes) = apply(read(typed), helpers.checked(text), 1_000_000)
  expect changes.map(change => change.typed) == typed
  helpers.expect_exact_chances(checked, edited, edited.worlds())
}

test "the samples' settings sometimes break a loop through \"not\", and sometimes make one" {
  set_time_limit(120s)
  loops = List.filled_by(300, seed => {
    written = Sample.unchecked(u64(seed))
    (written.has_denial_loop(), written.with_other_chances(u64(seed), :short).0.has_denial_loop())
  })

  expect loops.count(each => each == (true, false)) >= 10
  expect loops.has((false, true))
}

test "with any limit, settings are only applied to a model that's written without a loop" (
  seed: u64,
) {
  set_time_limit(120s)
  written = Sample.unchecked(seed)
  settings = read(written.with_other_chances(seed, :short).1)
  if settings.is_empty() { return }

  // The queries have no say in whether there's a loop, however many steps they take.
  checked = helpers.checked("{written.text()} {"query link(_, _). ".repeat(2000)}")
  var budget = Budget(1_000_000)
  _ = ground.ground(helpers.checked(written.text()), edit budget) catch _ {}
  enough = 1_000_000 - budget.left
  for steps in [0, enough / 4, enough / 2, enough] {
    if written.has_denial_loop() {
      expect apply(settings, checked, steps) fails _
    } else if steps == enough or not written.has_predicate_that_denies_itself() {
      expect apply(settings, checked, steps) succeeds
    }
  }
}
