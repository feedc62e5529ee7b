// Which models fit, and what a refusal says.
import server/scenarios { CommandResult, run_command }
import ../models { digits, five_digits, stormy }
import ./tool { refusal, with_tool }

test "a model that's too large is refused" with scenarios {
  model = "{digits} {five_digits} query d(1)."
  message = "the model is too large to solve exactly: it ran out of steps while filling in the "
    + "rules' variables. A higher --limit may be enough."
  with_tool(() => {
    expect run_command("--limit 1", input: model) == refusal(4, message)
  })
}

test "a refusal doesn't blame the chances if it's the ranking that used up the steps"
    with scenarios {
  set_time_limit(120s)
  gates = List.filled_by(500, i => "0.9::gate({i}, {i + 1}).\n").join("")
  model = "{gates}wet(0).\nwet(Y) :- wet(X), gate(X, Y).\nquery wet(X).\n"
  with_tool(() => {
    expect run_command("--limit 1 -e 0 -f 0", input: model).exit_code == 0
    expect run_command("--limit 1 -e 0", input: model) == refusal(
      4,
      "the model is too large to solve exactly: it ran out of steps while working out the "
        + "explanations or the facts that matter most. A higher --limit may be enough. "
        + "The chances alone fit: use --explanations 0 --facts 0.",
    )
  })
}

test "a setting can make a model fit, or make it too large" with scenarios {
  model = """
    {digits} 0.5::calm. query d(1).
    ready(A) :- storm, d(A), not calm.
    n(A, B, C, D, E) :- ready(A), ready(B), ready(C), ready(D), ready(E).
    """
  with_tool(() => {
    too_large = run_command("--limit 1", input: "0.1::storm. {model}")
    expect too_large.exit_code == 4
    expect run_command("--limit 1 --set storm=0.1", input: "0::storm. {model}") == too_large
    expect run_command("--limit 1 --set storm=0", input: "0.1::storm. {model}")
      == CommandResult { stdout: "Set: storm to 0% (0), from 10% (1/10)\n\nd(1): 100% (1)\n" }
  })
}

test "a setting can make a model fit if no predicate depends on itself through a \"not\""
    with scenarios {
  set_time_limit(120s)
  model = stormy("0.2::burst_main. flood :- burst_main, not storm.")
  with_tool(() => {
    expect run_command("--limit 1 --set storm=0 -e 0 -f 0", input: model)
      == CommandResult { stdout: "Set: storm to 0% (0), from 50% (1/2)\n\nflood: 20% (1/5)\n" }
  })
}

const stages: [u8] = embed "../../test/stages.chances"
const stages_report: [u8] = embed "../../test/stages.expected"

test "a basin of 100 districts and five stages is answered in full" with scenarios {
  set_time_limit(120s)
  with_tool(() => {
    expect run_command("", input: stages.utf8_lossy())
      == CommandResult { stdout: stages_report.utf8_lossy() }
  })
}

const river_report: [u8] = embed "../../test/river.expected"

test "a river of 25 gates is answered if each five of them share a siren" with scenarios {
  set_time_limit(120s)
  gates = List.filled_by(25, at => {
    i = at + 1
    "2%::jammed({i}). 95%::works({i}). 1%::rain({i}). next({i}, {i + 1}). zone({i}, {at / 5})."
  })

  model = """
    {gates.join("\n")}
    wet(X) :- rain(X).
    wet(Y) :- wet(X), next(X, Y), jammed(X).
    alarm(G) :- jammed(G), works(G).
    siren(Z) :- zone(G, Z), alarm(G).
    warned :- siren(_).
    observe not warned.
    query wet(26).
    """
  with_tool(() => {
    expect run_command("-e 3 -f 3", input: model)
      == CommandResult { stdout: river_report.utf8_lossy() }
  })
}

const tree_report: [u8] = embed "../../test/tree.expected"

test "a tree of 100 tributaries is answered if its paths grow at the far end" with scenarios {
  set_time_limit(120s)
  tributaries =
    List.filled_by(100, at => "1%::rain({at + 1}). 90%::open({at + 1}, {(at + 1) / 2}).")
  model = """
    {tributaries.join("\n")}
    reach(X, Y) :- open(X, Y).
    reach(X, Z) :- reach(X, Y), open(Y, Z).
    flood :- rain(X), reach(X, 0).
    query flood.
    """
  with_tool(() => {
    expect run_command("-e 1 -f 3", input: model)
      == CommandResult { stdout: tree_report.utf8_lossy() }
  })
}

test "1,200 rules that share their last argument are answered" with scenarios {
  set_time_limit(120s)
  lines = List.filled_by(1200, at => {
    gate = "g{at + 1}"
    "1/2::state({gate}, broken). fails({gate}) :- state({gate}, broken).\n"
  })

  with_tool(() => {
    expect run_command("--limit 1 -e 0 -f 0", input: "{lines.join("")}query fails(g1).\n")
      == CommandResult { stdout: "fails(g1): 50% (1/2)\n" }
  })
}
