// The command's input, options and report. The tests of its other subjects are in command/.
import server/scenarios { CommandResult, run_command }
import ./models { bog, digits, five_digits }
import ./command/tool { basin, impossible_together, lone, pumps, refusal, town, warning, with_tool }

const pumps_report = """
  flood: 15.4% (77/500)
    Leading explanations
      1. power_cut
         chance:     10% (1/10)
      2. broken(a), broken(b)
         chance:     6% (3/50)
    Facts that matter most
      1. power_cut
         with it:    100% (1)
         without it: 6% (3/50)
      2. broken(a)
         with it:    37% (37/100)
         without it: 10% (1/10)
      3. broken(b)
         with it:    28% (7/25)
         without it: 10% (1/10)

  """

test "a model comes from a file or from standard input" with scenarios {
  with_tool([("pumps", pumps)], () => {
    expected = CommandResult { stdout: pumps_report }
    expect run_command("pumps") == expected
    expect run_command("", input: pumps) == expected
    expect run_command("pumps pumps") == expected
  })
}

test "observations can be in another part" with scenarios {
  with_tool([("pumps", pumps)], () => {
    expect run_command("pumps - -e 0 -f 0", input: "observe stopped(a). query power_cut.").stdout
      == """
        Given: stopped(a)
          The chance of observing that was 28% (7/25)

        flood: 55% (11/20)

        power_cut: about 35.71% (5/14)

        """
  })
}

test "a comment doesn't swallow the rest of a part whose lines end with CR" with scenarios {
  with_tool([("pumps", pumps)], () => {
    expect run_command("pumps - -e 0 -f 0", input: "# Today\robserve power_cut.\r").stdout
      .ends_with("flood: 100% (1)\n")
  })
}

test "impossible observations are listed, and nothing is answered" with scenarios {
  with_tool([("pumps", pumps)], () => {
    expect run_command(
      "pumps -",
      input: "observe power_cut.\nobserve broken(a).\nobserve not flood.",
    )
      == refusal(
        3,
        "these observations are impossible together:\n  -:1: observe power_cut.\n  -:3: observe not flood.",
      )
    expect run_command("", input: "0::a. observe a.")
      == refusal(3, "this observation is impossible:\n  -:1: observe a.")
  })
}

test "a model that's too large is refused" with scenarios {
  model = "{digits} {five_digits} query d(1)."
  message = "the model is too large to solve exactly: it ran out of steps while filling in the "
    + "rules' variables. A higher --limit may be enough."
  with_tool(() => {
    expect run_command("--limit 1", input: model) == refusal(4, message)
  })
}

test "a refusal doesn't blame the chances if it's the ranking that used up the steps"
    with scenarios {
  set_time_limit(120s)
  gates = List.filled_by(500, i => "0.9::gate({i}, {i + 1}).\n").join("")
  model = "{gates}wet(0).\nwet(Y) :- wet(X), gate(X, Y).\nquery wet(X).\n"
  with_tool(() => {
    expect run_command("--limit 1 -e 0 -f 0", input: model).exit_code == 0
    expect run_command("--limit 1 -e 0", input: model) == refusal(
      4,
      "the model is too large to solve exactly: it ran out of steps while working out the "
        + "explanations or the facts that matter most. A higher --limit may be enough. "
        + "The chances alone fit: use --explanations 0 --facts 0.",
    )
  })
}

test "mistakes in the model and on the command line" with scenarios {
  with_tool([("pumps", pumps)], () => {
    expect run_command("pumps -", input: "\n0.2::power_cut.")
      == refusal(1, "-:2: power_cut has the chance 1/5 here, but 1/10 at pumps:1")
    expect run_command("", input: "")
      == refusal(1, "the model asks nothing: add a line like \"query flood.\"")
    expect run_command("missing") == refusal(2, "missing: no such file or folder")
    expect run_command("pumps --limit 0").exit_code == 2
    expect run_command("--help").stdout.contains("usage")
    expect run_command("--help").stdout.contains("--set FACT=CHANCE")
  })
}

test "other mistakes come before a variable that's written once" with scenarios {
  (rules, message) = each(
    ("b(Y) :- a(X).", "Y needs a value from a condition that has no \"not\" or \"!=\""),
    ("b :- c(X).", "no fact or rule defines c with 1 argument"),
    ("b :- a(X), a(y).", "y isn't in any fact, or in the head of any rule"),
    ("b :- a(X), not b.", "b depends on itself through \"not b\""),
    ("b :- a(X). c :- d.", "no fact or rule defines d with 0 arguments"),
    ("b :- a(X). c :- not c.", "c depends on itself through \"not c\""),
  )
  with_tool(() => {
    expect run_command("", input: "a(x). {rules} query a(x).") == refusal(1, "-:1: {message}")
  })
}

test "a variable that's written once comes before \"impossible\" and \"too large\"" with scenarios {
  rest = each("observe not d(1).", "{five_digits} query d(1).")
  with_tool(() => {
    expect run_command("--limit 1", input: "{digits} {rest} b :- d(X).") == lone("-:1", "X is")
  })
}

test "the example in README.md" with scenarios {
  with_tool(() => {
    expect run_command("-e 2 -f 1", input: basin.utf8_lossy()).stdout == """
      flooded(old_town): about 0.1196% (149453/125000000)
        Leading explanations
          1. generator_fails, mains_cut, storm
             chance:     0.1% (1/1000)
          2. broken(pump), jammed(south_gate), storm
             chance:     0.012% (3/25000)
        Facts that matter most
          1. mains_cut
             with it:    about 2.016% (31497/1562500)
             without it: 0.01976% (247/1250000)

      """
  })
}

test "warnings come before the message that observations are impossible" with scenarios {
  model = """
    0.1::storm.
    flooded(docks) :- storm.
    flooded(To) :- flooded(From), channel(From, To).
    channel(dokcs, old_town).
    observe flooded(old_town).
    """
  with_tool(() => {
    expect run_command("", input: model) == CommandResult {
      exit_code: 3,
      stderr: warning("-:2", "docks", "dokcs")
        + warning("-:4", "dokcs", "docks")
        + "chances: this observation is impossible:\n  -:5: observe flooded(old_town).\n",
    }
  })
}

test "a warning is all that a likely typo adds, and a mistake gets none" with scenarios {
  (rest, exit_code) = each(
    ("query d(1).", 0),
    ("observe not d(1).", 3),
    ("{five_digits} query d(1).", 4),
    ("", 1),
    ("query d(1)", 1),
    ("query e.", 1),
    ("a :- not a. query a.", 1),
    ("a :- d(X). query a.", 1),
  )
  with_tool(() => {
    silenced = run_command("--limit 1", input: "pump. pump. pmup. pmup. {digits} {rest}")
    expect silenced.exit_code == exit_code and not silenced.stderr.contains("warning")
    warnings = if exit_code == 1 { "" } else { warning("-:1", "pmup", "pump") }
    expect run_command("--limit 1", input: "pump. pump. pmup. {digits} {rest}")
      == CommandResult { ..silenced, stderr: warnings + silenced.stderr }
  })
}

test "observing two alternatives is impossible" with scenarios {
  today = "observe stage(high).\nobserve jammed(gate).\nobserve stage(low).\n"
  with_tool([("town", town)], () => {
    expect run_command("town -", input: today) == refusal(
      3,
      "these observations are impossible together:\n  -:1: observe stage(high).\n  -:3: observe stage(low).",
    )
  })
}

const stages: [u8] = embed "../test/stages.chances"
const stages_report: [u8] = embed "../test/stages.expected"

test "a basin of 100 districts and five stages is answered in full" with scenarios {
  set_time_limit(120s)
  with_tool(() => {
    expect run_command("", input: stages.utf8_lossy())
      == CommandResult { stdout: stages_report.utf8_lossy() }
  })
}

test "a setting doesn't mend or hide a mistake in the model" with scenarios {
  model = each(
    "0.5::a. 0.2::a.",
    "0.5::a; 0.9::b.",
    "0.5::a. 0.5::a; 0.5::b.",
    "0.5::a; 0.5::b. 0.1::a; 0.9::b.",
    "0.5::a. b :- c.",
    "0.5::a. c(x). b :- a, c(X).",
    "0.5::a. b :- a, not b.",
    "0.5::a; 0.5::b. c :- a, not c.",
    "0::a. c(x). b :- a, c(X), not b.",
    "0::a. b :- a, not b. c :- not c.",
  )
  settings = each("--set a=0", "--set a=0.1", "--set a=0 --set b=1", "--set unstated=1")
  with_tool(() => {
    mistake = run_command("", input: "{model} query a.")
    expect mistake.exit_code == 1
    expect run_command(settings, input: "{model} query a.") == mistake
  })
}

test "a setting can make a model fit, or make it too large" with scenarios {
  model = """
    {digits} 0.5::calm. query d(1).
    ready(A) :- storm, d(A), not calm.
    n(A, B, C, D, E) :- ready(A), ready(B), ready(C), ready(D), ready(E).
    """
  with_tool(() => {
    too_large = run_command("--limit 1", input: "0.1::storm. {model}")
    expect too_large.exit_code == 4
    expect run_command("--limit 1 --set storm=0.1", input: "0::storm. {model}") == too_large
    expect run_command("--limit 1 --set storm=0", input: "0.1::storm. {model}")
      == CommandResult { stdout: "Set: storm to 0% (0), from 10% (1/10)\n\nd(1): 100% (1)\n" }
  })
}

const river_report: [u8] = embed "../test/river.expected"

test "a river of 25 gates is answered if each five of them share a siren" with scenarios {
  set_time_limit(120s)
  gates = List.filled_by(25, at => {
    i = at + 1
    "2%::jammed({i}). 95%::works({i}). 1%::rain({i}). next({i}, {i + 1}). zone({i}, {at / 5})."
  })

  model = """
    {gates.join("\n")}
    wet(X) :- rain(X).
    wet(Y) :- wet(X), next(X, Y), jammed(X).
    alarm(G) :- jammed(G), works(G).
    siren(Z) :- zone(G, Z), alarm(G).
    warned :- siren(_).
    observe not warned.
    query wet(26).
    """
  with_tool(() => {
    expect run_command("-e 3 -f 3", input: model)
      == CommandResult { stdout: river_report.utf8_lossy() }
  })
}

const tree_report: [u8] = embed "../test/tree.expected"

test "a tree of 100 tributaries is answered if its paths grow at the far end" with scenarios {
  set_time_limit(120s)
  tributaries =
    List.filled_by(100, at => "1%::rain({at + 1}). 90%::open({at + 1}, {(at + 1) / 2}).")
  model = """
    {tributaries.join("\n")}
    reach(X, Y) :- open(X, Y).
    reach(X, Z) :- reach(X, Y), open(Y, Z).
    flood :- rain(X), reach(X, 0).
    query flood.
    """
  with_tool(() => {
    expect run_command("-e 1 -f 3", input: model)
      == CommandResult { stdout: tree_report.utf8_lossy() }
  })
}

test "a fact that's observed both ways is impossible, beside an observation that's too large"
    with scenarios {
  set_time_limit(120s)
  model = "{bog(20)}\n0.1::storm.\nobserve storm.\nobserve not storm.\nobserve bog(5)."
  with_tool(() => {
    expect run_command("", input: model)
      == impossible_together("-:3: observe storm.", "-:4: observe not storm.")
  })
}

test "two alternatives are impossible, after an observation that's too large" with scenarios {
  set_time_limit(120s)
  model = """
    {bog(20)}
    0.9::stage(low); 0.1::stage(high).
    observe bog(5).
    observe stage(low).
    observe stage(high).
    query bog(7).
    """
  with_tool(() => {
    expect run_command("", input: model)
      == impossible_together("-:4: observe stage(low).", "-:5: observe stage(high).")
  })
}

// With a storm, filling in the variables takes more than a million steps.
fn stormy(rest: Str) -> Text {
  numbers = List.filled_by(200, n => "n({n}).").join(" ")
  "{numbers} 0.5::storm. pair(X, Y) :- storm, n(X), n(Y). query flood. {rest}"
}

test "a model that's too large to look for its loop is refused as it is without settings"
    with scenarios {
  set_time_limit(120s)
  (rules, settings) = each(
    ("flood :- storm, not flood.", "--set storm=0"),
    ("flood :- not flood. 0::spare.", "--set storm=0 --set spare=1"),
    ("flood :- storm, not flood. pump. pump. pmup.", "--set storm=0 --set unstated=1"),
  )
  with_tool(() => {
    as_written = run_command("--limit 1", input: stormy(rules))
    expect as_written.exit_code == 4
    expect run_command("--limit 1 {settings}", input: stormy(rules)) == as_written
  })
}

test "a setting can make a model fit if no predicate depends on itself through a \"not\""
    with scenarios {
  set_time_limit(120s)
  model = stormy("0.2::burst_main. flood :- burst_main, not storm.")
  with_tool(() => {
    expect run_command("--limit 1 --set storm=0 -e 0 -f 0", input: model)
      == CommandResult { stdout: "Set: storm to 0% (0), from 50% (1/2)\n\nflood: 20% (1/5)\n" }
  })
}

test "a variable that's written once comes before being too large to look for a loop"
    with scenarios {
  set_time_limit(120s)
  model = stormy("flood :- n(X), not flood.")
  with_tool(() => {
    expect run_command("--limit 1 --set storm=0", input: model) == lone("-:1", "X is")
  })
}

test "1,200 rules that share their last argument are answered" with scenarios {
  set_time_limit(120s)
  lines = List.filled_by(1200, at => {
    gate = "g{at + 1}"
    "1/2::state({gate}, broken). fails({gate}) :- state({gate}, broken).\n"
  })

  with_tool(() => {
    expect run_command("--limit 1 -e 0 -f 0", input: "{lines.join("")}query fails(g1).\n")
      == CommandResult { stdout: "fails(g1): 50% (1/2)\n" }
  })
}

test "a chance that's nearly 1 or nearly 0 doesn't read as 100% or 0%" with scenarios {
  model = """
    99.999%::wall_holds. 1/3000000::quake. 1/1000000::dam_cracks.
    surge :- quake, dam_cracks.
    query wall_holds. query surge.
    """
  with_tool(() => {
    expect run_command("-e 0 -f 0", input: model) == CommandResult {
      stdout: "wall_holds: over 99.99% (99999/100000)\n\nsurge: about 3.333e-11% (1/3000000000000)\n",
    }
  })
}

test "a ring with no source stays dry, and a query that can't hold is answered with 0"
    with scenarios {
  model = """
    0.1::spill(a). 0.5::open(a, b). 0.4::open(b, a). 0.9::open(c, d). 0.8::open(d, c).
    wet(X) :- spill(X).
    wet(Y) :- wet(X), open(X, Y).
    stranded(X) :- wet(X), open(X, d).
    query wet(Place). query wet(c). query stranded(Place).
    """
  with_tool(() => {
    expect run_command("-e 2 -f 1", input: model) == CommandResult {
      stdout: """
        wet(a): 10% (1/10)
          Leading explanations
            1. spill(a)
               chance:     10% (1/10)
          Facts that matter most
            1. spill(a)
               with it:    100% (1)
               without it: 0% (0)

        wet(b): 5% (1/20)
          Leading explanations
            1. open(a, b), spill(a)
               chance:     5% (1/20)
          Facts that matter most
            1. spill(a)
               with it:    50% (1/2)
               without it: 0% (0)

        wet(c): 0% (0)

        stranded(Place): 0% (0)

        """,
    }
  })
}

test "a model that's too large to look for its loop still gets its typo warnings" with scenarios {
  set_time_limit(120s)
  model = stormy("flood :- storm, not flood. pump. pump. pmup.")
  with_tool(() => {
    found = run_command("--limit 1 --set storm=0", input: model)
    expect found.exit_code == 4 and found.stdout == ""
    expect found.stderr.starts_with(warning("-:1", "pmup", "pump"))
  })
}

test "a plain contradiction comes before queries whose instances use up the steps" with scenarios {
  set_time_limit(120s)
  numbers = List.filled_by(600, n => "n({n}).").join(" ")
  model = "{numbers} 0.1::storm. {"query n(_). ".repeat(600)}\nobserve storm."
  with_tool(() => {
    expect run_command("--limit 1", input: model).exit_code == 4
    expect run_command("--limit 1", input: "{model}\nobserve not storm.")
      == impossible_together("-:2: observe storm.", "-:3: observe not storm.")
  })
}
