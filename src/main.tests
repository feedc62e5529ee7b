// The command's input, options and report. The tests of its other subjects are in command/.
import server/scenarios { CommandResult, run_command }
import ./command/tool { basin, pumps, refusal, town, with_tool }

const pumps_report = """
  flood: 15.4% (77/500)
    Leading explanations
      1. power_cut
         chance:     10% (1/10)
      2. broken(a), broken(b)
         chance:     6% (3/50)
    Facts that matter most
      1. power_cut
         with it:    100% (1)
         without it: 6% (3/50)
      2. broken(a)
         with it:    37% (37/100)
         without it: 10% (1/10)
      3. broken(b)
         with it:    28% (7/25)
         without it: 10% (1/10)

  """

test "a model comes from a file or from standard input" with scenarios {
  with_tool([("pumps", pumps)], () => {
    expected = CommandResult { stdout: pumps_report }
    expect run_command("pumps") == expected
    expect run_command("", input: pumps) == expected
    expect run_command("pumps pumps") == expected
  })
}

test "observations can be in another part" with scenarios {
  with_tool([("pumps", pumps)], () => {
    expect run_command("pumps - -e 0 -f 0", input: "observe stopped(a). query power_cut.").stdout
      == """
        Given: stopped(a)
          The chance of observing that was 28% (7/25)

        flood: 55% (11/20)

        power_cut: about 35.71% (5/14)

        """
  })
}

test "a comment doesn't swallow the rest of a part whose lines end with CR" with scenarios {
  with_tool([("pumps", pumps)], () => {
    expect run_command("pumps - -e 0 -f 0", input: "# Today\robserve power_cut.\r").stdout
      .ends_with("flood: 100% (1)\n")
  })
}

test "mistakes in the model and on the command line" with scenarios {
  with_tool([("pumps", pumps)], () => {
    expect run_command("pumps -", input: "\n0.2::power_cut.")
      == refusal(1, "-:2: power_cut has the chance 1/5 here, but 1/10 at pumps:1")
    expect run_command("", input: "")
      == refusal(1, "the model asks nothing: add a line like \"query flood.\"")
    expect run_command("missing") == refusal(2, "missing: no such file or folder")
    expect run_command("pumps --limit 0").exit_code == 2
    expect run_command("--help").stdout.contains("usage")
    expect run_command("--help").stdout.contains("--set FACT=CHANCE")
  })
}

test "the first example in README.md" with scenarios {
  with_tool(() => {
    expect run_command("-e 2 -f 1", input: basin.utf8_lossy()).stdout == """
      flooded(old_town): about 0.1196% (149453/125000000)
        Leading explanations
          1. generator_fails, mains_cut, storm
             chance:     0.1% (1/1000)
          2. broken(pump), jammed(south_gate), storm
             chance:     0.012% (3/25000)
        Facts that matter most
          1. mains_cut
             with it:    about 2.016% (31497/1562500)
             without it: 0.01976% (247/1250000)

      """
  })
}

test "the other examples in README.md" with scenarios {
  with_tool([("basin", basin), ("town", town)], () => {
    expect run_command("basin - -e 0 -f 0", input: "observe flooded(docks).\n").stdout == """
      Given: flooded(docks)
        The chance of observing that was 0.397% (397/100000)

      flooded(old_town): about 28.18% (2797/9925)

      """
    expect run_command("town --set 'jammed(gate)=0.5%' -e 0 -f 0").stdout
      == "Set: jammed(gate) to 0.5% (1/200), from 2% (1/50)\n\nflood: 0.3485% (697/200000)\n"
  })
}

test "a chance that's nearly 1 or nearly 0 doesn't read as 100% or 0%" with scenarios {
  model = """
    99.999%::wall_holds. 1/3000000::quake. 1/1000000::dam_cracks.
    surge :- quake, dam_cracks.
    query wall_holds. query surge.
    """
  with_tool(() => {
    expect run_command("-e 0 -f 0", input: model) == CommandResult {
      stdout: "wall_holds: over 99.99% (99999/100000)\n\nsurge: about 3.333e-11% (1/3000000000000)\n",
    }
  })
}

test "a ring with no source stays dry, and a query that can't hold is answered with 0"
    with scenarios {
  model = """
    0.1::spill(a). 0.5::open(a, b). 0.4::open(b, a). 0.9::open(c, d). 0.8::open(d, c).
    wet(X) :- spill(X).
    wet(Y) :- wet(X), open(X, Y).
    stranded(X) :- wet(X), open(X, d).
    query wet(Place). query wet(c). query stranded(Place).
    """
  with_tool(() => {
    expect run_command("-e 2 -f 1", input: model) == CommandResult {
      stdout: """
        wet(a): 10% (1/10)
          Leading explanations
            1. spill(a)
               chance:     10% (1/10)
          Facts that matter most
            1. spill(a)
               with it:    100% (1)
               without it: 0% (0)

        wet(b): 5% (1/20)
          Leading explanations
            1. open(a, b), spill(a)
               chance:     5% (1/20)
          Facts that matter most
            1. spill(a)
               with it:    50% (1/2)
               without it: 0% (0)

        wet(c): 0% (0)

        stranded(Place): 0% (0)

        """,
    }
  })
}
