// What the tests in this folder share. They run the real main on a simulated machine.
import server/scenarios { CommandResult }
import ../main

// Runs the scene on a machine that has the tool and these files.
pub fn with_tool(files: [(Str, [u8])] = [], scene: fn()) {
  scenarios.run(main.main, autostart: false, files: files, scene)
}

pub const pumps = """
  0.1::power_cut. 0.2::broken(a). 0.3::broken(b).
  stopped(a) :- power_cut.
  stopped(b) :- power_cut.
  stopped(P) :- broken(P).
  flood :- stopped(a), stopped(b).
  query flood.
  """

pub const docks = """
  10%::storm.
  5%::mains_cut.
  20%::generator_fails.
  2%::jammed(north_gate).
  0::jammed(spare_gate).
  channel(river, docks, north_gate).
  channel(river, docks, spare_gate).
  jammed(north_gate) :- mains_cut, generator_fails.
  flooded(river) :- storm.
  flooded(To) :- flooded(From), channel(From, To, Gate), jammed(Gate).
  query flooded(docks).
  """

pub const town: [u8] = embed "../../examples/town.chances"
pub const basin: [u8] = embed "../../examples/basin.chances"

pub fn basin_with(right: Str, wrong: Str) -> Text { basin.utf8_lossy().replace(right, wrong) }

pub fn refusal(exit_code: u8, message: Str) -> CommandResult {
  CommandResult { exit_code, stderr: "chances: {message}\n" }
}

pub fn lone(place: Str, subject: Str) -> CommandResult {
  refusal(1, "{place}: {subject} written only once in this rule: write _ if any value will do")
}

pub fn impossible_together(first: Str, second: Str) -> CommandResult {
  refusal(3, "these observations are impossible together:\n  {first}\n  {second}")
}

pub fn warning(place: Str, name: Str, meant: Str) -> Text {
  "chances: {place}: warning: {name} is written only here. Did you mean {meant}?\n"
}
