// Each of these shapes takes far more steps than it's given here if its facts are in a poor order.
import random
import ./budget { Steps }
import ./helpers

fn expect_small(text: Str, steps: Steps = 500_000) {
  solution = helpers.solved(text, steps, explanations: 0, facts: 0)
  expect solution.answers.all(answer => not answer.chance.is_zero() and not answer.chance.is_one())
}

// Every gate opens if it jams, or if the power that they all share fails.
fn basin(links: [(Int, Int)], sources: [Int]) -> Text {
  gates = links.map(((from, to)) => "link({from}, {to}). 0.5::jam({from}, {to}).")
  """
    {gates.join(" ")} {sources.map(at => "0.5::rain({at}).").join(" ")}
    0.5::storm. 0.5::mains_down. 0.5::generator_down.
    no_power :- mains_down, generator_down.
    open(X, Y) :- jam(X, Y).
    open(X, Y) :- link(X, Y), no_power.
    wet(X) :- storm, rain(X).
    wet(Y) :- wet(X), open(X, Y).
    """
}

fn numbers(from: Int, to: Int) -> List<Int> { List.filled_by(to - from, at => from + at) }

fn tributaries() -> List<(Int, Int)> { numbers(2, 256).map(at => (at, at / 2)) }

fn grid(width: Int, length: Int) -> List<(Int, Int)> {
  numbers(width, width * length).map(at => (at, at - width))
    + numbers(0, width * length).filter(at => at % width > 0).map(at => (at, at - 1))
}

fn both_ways(links: [(Int, Int)]) -> List<(Int, Int)> {
  links + links.map(((from, to)) => (to, from))
}

test "a tree of tributaries, with or without backflow" {
  links = each(tributaries(), both_ways(tributaries()))
  expect_small("{basin(links, numbers(128, 256))} query wet(1).")
}

test "a long braided river" { expect_small("{basin(grid(3, 40), [119])} query wet(0).") }

test "a square of polders" { expect_small("{basin(grid(7, 7), [48])} query wet(0).") }

test "canals that flow both ways" {
  expect_small("{basin(both_ways(grid(3, 20)), [59])} query wet(0).")
}

test "harm to any of many districts, each with its own wall" {
  walls = numbers(0, 60).map(at => "0.5::breach({at}).").join(" ")
  expect_small("{basin(grid(2, 30), [59])} {walls} harm :- wet(X), breach(X). query harm.")
}

test "many pairs, without recursion" {
  pairs = numbers(0, 100).map(at => "0.5::low({at}). 0.5::broken({at}).").join(" ")
  expect_small(
    "{pairs} 0.5::cut. off(X) :- broken(X). off(X) :- low(X), cut. q :- low(X), off(X). query q."
  )
}

test "a chain of stages that's written out by hand" {
  stages =
    numbers(0, 60).map(n => "0.5::a{n}. 0.5::b{n}. s{n + 1} :- s{n}, a{n}. s{n + 1} :- s{n}, b{n}.")
  expect_small("s0. {stages.join(" ")} query s60.")
}

fn sensors(links: [(Int, Int)]) -> Text {
  parts = links.map(((from, to)) => "0.9::works({from}, {to}). 0.1::glitch({from}, {to}).")
  "{parts.join(" ")} alarm(X, Y) :- jam(X, Y), works(X, Y). alarm(X, Y) :- glitch(X, Y)."
}

fn no_alarms(links: [(Int, Int)]) -> Text {
  links.map(((from, to)) => "observe not alarm({from}, {to}).").join(" ")
}

test "a river of 30 gates, each with a sensor that's observed" {
  links = grid(1, 31)
  expect_small("{basin(links, [30])} {sensors(links)} {no_alarms(links)} query wet(0).")
}

// Few channels cross any cut through these, so they should all fit. The mouth is place 0.
type Narrow = river | tree | ladder

fn Narrow.links(self) -> List<(Int, Int)> {
  match self {
    :river => grid(1, 40)
    :tree => numbers(1, 63).map(at => (at, (at - 1) / 2))
    :ladder => grid(2, 16)
  }
}

// Real names say nothing of where places are, so this shuffles all but the mouth's, and the links.
fn renamed(links: [(Int, Int)], seed: u64) -> List<(Int, Int)> {
  var rng = random.new(seed), names = numbers(0, 1000)
  rng.shuffle(edit names[1..])
  var shuffled = links.map(((from, to)) => (names[from], names[to]))
  rng.shuffle(edit shuffled)
  shuffled
}

fn rainy_basin(links: [(Int, Int)]) -> Text { basin(links, links.map(link => link.0)) }

test "a narrow basin with sensors fits, whatever is observed or asked" (seed: u64) {
  set_time_limit(120s)
  shape = each(Narrow.all)
  links = renamed(shape.links(), seed)
  observed = each("", no_alarms(links))
  asked = each(
    "query wet(0).",
    "query jam(_, _). query wet(0).",
    "trouble :- jam(_, _). query trouble. query wet(0).",
    "warned :- alarm(_, _). harm :- wet(0), not warned. query harm.",
    "call_out :- alarm(_, _). call_out :- wet(0). query call_out.",
    "raining :- rain(_). harm :- raining, wet(0). query harm.",
  )

  expect_small("{rainy_basin(links)} {sensors(links)} {observed} {asked}")
}

test "districts that share many supplies fit, whichever supply each has" (seed: u64) {
  set_time_limit(120s)
  var rng = random.new(seed)
  supplies = numbers(0, 25).map(at => "0.1::cut({at}).")
  districts =
    numbers(0, 100).map(at => "0.1::rain({at}). 0.1::broken({at}). feeds({rng.below(25)}, {at}).")
  expect_small("""
    {supplies.join(" ")} {districts.join(" ")}
    off(D) :- broken(D).
    off(D) :- feeds(S, D), cut(S).
    harm :- rain(D), off(D).
    {each("", "query rain(_).", "raining :- rain(_). query raining.")} query harm.
    """)
}

fn walls(links: [(Int, Int)]) -> Text {
  places = Set.of(links.flat_map(((from, to)) => [from, to])).keys()
  places.map(at => "0.5::breach({at}).").join(" ")
}

test "harm to any district on a tree of tributaries, whose names don't follow the river" {
  links = renamed(numbers(1, 255).map(at => (at, (at - 1) / 2)), 1)
  expect_small("{rainy_basin(links)} {walls(links)} harm :- wet(X), breach(X). query harm.")
}

test "a rule about every district of a narrow basin fits, whatever they're called" (seed: u64) {
  set_time_limit(120s)
  shape = each(Narrow.all)
  one_way = renamed(shape.links(), seed)
  links = each(one_way, both_ways(one_way))
  harm = each(
    "harm :- wet(X), breach(X).",
    "flooded(X) :- wet(X), breach(X). harm :- flooded(_).",
    "flooded(X) :- wet(X), breach(X). flood :- flooded(_). harm :- storm, not flood.",
  )

  // With backflow, each district depends on the whole tree, which takes about a million steps.
  steps = if shape is :tree and links != one_way { 2_000_000 } else { 500_000 }
  expect_small("{rainy_basin(links)} {walls(links)} {harm} query harm.", steps)
}

// Each district floods if it has rain and any of its walls is breached.
fn walled_districts(districts: Size, walls: Size, wall_first: Bool) -> Text {
  facts = numbers(0, districts).flat_map(district => {
    breaches = numbers(0, walls).map(wall => {
      if wall_first {
        "0.1::breach({wall}, {district})."
      } else {
        "0.1::breach({district}, {wall})."
      }
    })

    breaches + ["0.1::rain({district})."]
  })

  "{facts.join(" ")} harm :- rain(D), breach({if wall_first { "_, D" } else { "D, _" }}). query harm."
}

test "30 districts with 30 walls each, where a breach names its wall first" {
  expect_small(walled_districts(30, 30, true))
}

test "districts and walls fit, whichever there are more of and whichever is named first" {
  set_time_limit(120s)
  expect_small(walled_districts(each(3, 20, 40), each(3, 20, 40), each(false, true)))
}

test "gates with a choice of states fit, though their sensors use another state than the water" (
  seed: u64,
) {
  set_time_limit(120s)
  links = renamed(each(Narrow.all).links(), seed)
  gates = links.map(((from, to)) => {
    gate = "{from}, {to}"
    "0.2::jam({gate}); 0.3::slow({gate}); 0.5::shut({gate}). 0.1::glitch({gate}). 0.5::rain({from})."
  })

  expect_small("""
    {gates.join(" ")} {no_alarms(links)}
    wet(X) :- rain(X).
    wet(Y) :- wet(X), jam(X, Y).
    alarm(X, Y) :- slow(X, Y), glitch(X, Y).
    query wet(0).
    """)
}

test "a choice of many levels goes above the walls that break at each, whatever they're called" (
  seed: u64,
) {
  set_time_limit(120s)
  links = renamed(grid(1, 40), seed)
  levels = Set.of(links.flat_map(((from, to)) => [from, to])).keys()
  expect_small("""
    {levels.map(at => "1/40::level({at})").join("; ")}. {walls(links)}
    {links.map(((from, to)) => "next({from}, {to}).").join(" ")}
    weak(L) :- breach(L).
    weak(M) :- weak(L), next(L, M).
    flood :- level(L), {each("breach(L)", "weak(L)")}.
    {each("", "observe weak(0).", "query breach(_).")} query flood.
    """)
}

type Gates = Int where 1 <= it <= 60
type GatesToASiren = Int where 1 <= it <= 12

test "a river's sensors add little, however they're grouped and their silence is spelled" (
  seed: u64,
  gates: Gates,
  to_a_siren: GatesToASiren,
) {
  set_time_limit(120s)
  expect_small_river(seed, gates, to_a_siren)
}

test "a river of 14 gates fits, though the sweep's order is only a little too wide" {
  expect_small_river(0, 14, 3)
}

fn expect_small_river(seed: u64, gates: Gates, to_a_siren: GatesToASiren) {
  links = renamed(grid(1, gates + 1), seed)
  var zones = List<Text>(), place = 0
  while links.first_where(link => link.1 == place) is some((from, to)) {
    zones.push("zone({from}, {to}, {zones.size / to_a_siren}).")
    place = from
  }

  sirens = "siren(Z) :- zone(X, Y, Z), alarm(X, Y)."
  silence = each(
    "warned :- alarm(_, _). observe not warned.",
    "{sirens} warned :- siren(_). observe not warned.",
    "{sirens} observe not siren(0). warned :- siren(_). harm :- wet(0), not warned. query harm.",
    "quiet :- {links.map(((from, to)) => "not alarm({from}, {to})").join(", ")}. observe quiet.",
    "heard(Y) :- alarm(_, Y). heard(Y) :- heard(X), link(X, Y). observe not heard(0).",
  )

  expect_small("{rainy_basin(links)} {sensors(links)} {zones.join(" ")} {silence} query wet(0).")
}

type Tributaries = Int where 1 <= it <= 120

test "a branching tree fits, at whichever end its paths grow" (seed: u64, count: Tributaries) {
  set_time_limit(120s)
  var rng = random.new(seed)
  forks = 2 + rng.below(3)
  tree = each(
    numbers(1, count + 1).map(at => (at, (at - 1) / forks)),
    numbers(1, count + 1).map(at => (at, Int(rng.below(at)))),
  )

  facts = renamed(tree, seed).map(((from, to)) => "0.1::rain({from}). 0.9::open({from}, {to}).")
  path = each("open(X, Y), reach(Y, Z)", "reach(X, Y), open(Y, Z)", "reach(X, Y), reach(Y, Z)")
  expect_small(
    """
      {facts.join(" ")}
      reach(X, Y) :- open(X, Y).
      reach(X, Z) :- {path}.
      flood :- rain(X), reach(X, 0).
      query flood.
      """,
    1_000_000,
  )
}
