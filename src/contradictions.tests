import random
import ./helpers { can_all_hold, conflict, is_smallest_conflict, solved }
import ./model
import ./models { bog, stages }
import ./results { TooLarge }
import ./samples { Sample }

test "two alternatives, or none, are impossible" {
  expect conflict("{stages} observe stage(high). observe stage(low).")
    == ["stage(high)", "stage(low)"]
  expect conflict(
    "{stages} observe not stage(low). observe not stage(high). observe not stage(extreme)."
  ) == ["not stage(low)", "not stage(high)", "not stage(extreme)"]
}

test "one conflict is found among thousands of observations" {
  many = List.filled_by(3000, i => "0.5::a({i}). observe a({i}).").join(" ")
  expect conflict("{many} observe not a(77).") == ["a(77)", "not a(77)"]
}

// No rule of a sample can make these hold.
fn is_plain_name(name: Str) -> Bool {
  ["link", "spill", "cut"].any(start => name.starts_with(start))
}

test "a plain contradiction is named with none to spare, whatever else is observed" (seed: u64) {
  set_time_limit(120s)
  sample = Sample.with_choices(seed)
  worlds = sample.worlds()
  var rng = random.new(seed)
  choices = sample.choice_names()
  stated = sample.fact_names() + choices.flat_map(names => names) + ["cut"]
  derived = rng.choice(["wet(a)", "safe(b)", "path(a, b)", "alarm"]) else panic("there are four")
  var added: List<Text> = match each("at random", "no alternative", "both ways") {
    "at random" => stated.map(name => model.signed_text(name, rng.below(2) == 0))
    "no alternative" => (choices.first() else []).map(name => "not {name}")
    else => ["{derived}", "not {derived}"]
  }

  added.push("bog(5)")
  rng.shuffle(edit added)
  text = "{bog(12)} query bog(7). {added.map(seen => "observe {seen}.").join(" ")} {sample.text()}"
  observations = helpers.checked(text).model.observations
  is_both_ways =
    observations.any(a => observations.any(b => a.atom == b.atom and a.holds != b.holds))
  if not is_both_ways
      and can_all_hold(worlds, observations.filter(seen => is_plain_name(seen.atom.name))) {
    return
  }

  expect solved(text, 100_000) fails Impossible(found)
    and found.observations.all(seen => seen.atom.name != "bog")
    and is_smallest_conflict(worlds, found.observations)
}

test "an atom that's too large to work out can't be observed both ways either" {
  set_time_limit(120s)
  (rules, atom, named) = each(
    ("", "bog(5)", "bog(5), not bog(5)"),
    ("", "bog(0)", "not bog(0)"),
    ("bog(5) :- bog(4). bog(4) :- bog(0).", "bog(5)", "not bog(5)"),
    ("bog(5) :- bog(0). dry :- not bog(5), bog(6).", "dry", "dry"),
    ("never :- gate(1, 2), not gate(1, 2).", "never", "never"),
  )
  observed = "observe bog(7). observe {atom}. observe not {atom}. observe {atom}."
  expect conflict("{bog(12)} {rules} {observed}", 100_000).join(", ") == named
}

test "a query with too many instances doesn't hide a plain contradiction" {
  facts = List.filled_by(100, i => "0.5::a({i}).").join(" ")
  model = "{facts} {"query a(_). ".repeat(100)} observe a(1)."
  expect solved(model, 10_000) fails TooLarge { task: :grounding, .. }
  expect conflict("{model} observe not a(1).", 10_000) == ["a(1)", "not a(1)"]
}
