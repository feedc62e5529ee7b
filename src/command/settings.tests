// What --set does to the report.
import server/scenarios { CommandResult, run_command }
import ../samples { Numbers, Sample }
import ./tool { docks, pumps, refusal, town, with_tool }

test "a setting gives a fact another chance, and the report starts by saying so" with scenarios {
  with_tool([("town", town)], () => {
    expect run_command("town --set 'jammed(gate)=0.5%'") == CommandResult {
      stdout: """
        Set: jammed(gate) to 0.5% (1/200), from 2% (1/50)

        flood: 0.3485% (697/200000)
          Leading explanations
            1. stage(extreme), wall_breaks
               chance:     0.3% (3/1000)
            2. jammed(gate), stage(high)
               chance:     0.045% (9/20000)
            3. jammed(gate), stage(extreme)
               chance:     0.005% (1/20000)
          Facts that matter most
            1. one of these
               with stage(extreme): 30.35% (607/2000)
               with stage(high): 0.5% (1/200)
               with stage(low): 0% (0)
            2. jammed(gate)
               with it:    10% (1/10)
               without it: 0.3% (3/1000)
            3. wall_breaks
               with it:    1.045% (209/20000)
               without it: 0.05% (1/2000)

        """,
    }
  })
}

test "the observations use the new chances, and a setting that changes nothing has its line"
    with scenarios {
  with_tool([("docks", docks)], () => {
    expect run_command(
      "docks - --set storm=0.1 --set generator_fails=1/20 -e 1 -f 1",
      input: "observe flooded(docks).\nquery mains_cut.\n",
    )
      == CommandResult {
        stdout: """
          Set: storm to 10% (1/10), from 10% (1/10)
          Set: generator_fails to 5% (1/20), from 20% (1/5)

          Given: flooded(docks)
            The chance of observing that was 0.2245% (449/200000)

          flooded(docks): 100% (1)
            Leading explanations
              1. jammed(north_gate), storm
                 chance:     about 89.09% (400/449)

          mains_cut: about 15.37% (69/449)
            Leading explanations
              1. mains_cut
                 chance:     about 15.37% (69/449)
            Facts that matter most
              1. mains_cut
                 with it:    100% (1)
                 without it: 0% (0)

          """,
      }
  })
}

test "a rule still makes an atom hold if its fact is set to 0" with scenarios {
  with_tool([("docks", docks)], () => {
    expect run_command("docks --set 'jammed(north_gate)=0' -f 1") == CommandResult {
      stdout: """
        Set: jammed(north_gate) to 0% (0), from 2% (1/50)

        flooded(docks): 0.1% (1/1000)
          Leading explanations
            1. generator_fails, mains_cut, storm
               chance:     0.1% (1/1000)
          Facts that matter most
            1. mains_cut
               with it:    2% (1/50)
               without it: 0% (0)

        """,
    }
  })
}

test "a certain fact can be set, and so can one that never happens" with scenarios {
  with_tool([("docks", docks)], () => {
    expect run_command(
      "docks --set ' channel( river,docks , spare_gate ) = 1/4' --set 'jammed(spare_gate)=100%' -f 1"
    )
      == CommandResult {
        stdout: """
          Set: channel(river, docks, spare_gate) to 25% (1/4), from 100% (1)
          Set: jammed(spare_gate) to 100% (1), from 0% (0)

          flooded(docks): about 2.724% (5447/200000)
            Leading explanations
              1. channel(river, docks, spare_gate), storm
                 chance:     2.5% (1/40)
              2. jammed(north_gate), storm
                 chance:     0.2% (1/500)
              3. generator_fails, mains_cut, storm
                 chance:     0.1% (1/1000)
            Facts that matter most
              1. storm
                 with it:    about 27.24% (5447/20000)
                 without it: 0% (0)

          """,
      }
  })
}

test "a setting can make the observations impossible, or possible" with scenarios {
  with_tool([("docks", docks)], () => {
    expect run_command("docks - --set storm=0", input: "observe flooded(docks).\n")
      == refusal(3, "this observation is impossible:\n  -:1: observe flooded(docks).")
    expect run_command("--set a=0.1", input: "0::a. observe a.").stdout == """
      Set: a to 10% (1/10), from 0% (0)

      Given: a
        The chance of observing that was 10% (1/10)

      """
  })
}

test "a fact is set wherever it's written, and even if no query depends on it" with scenarios {
  with_tool([("pumps", pumps)], () => {
    expect run_command(
      "pumps - pumps -e 0 -f 0 --set unused=0 --set power_cut=0",
      input: "1/10::power_cut. unused.",
    ).stdout == """
      Set: unused to 0% (0), from 100% (1)
      Set: power_cut to 0% (0), from 10% (1/10)

      flood: 6% (3/50)

      """
  })
}

test "alternatives can be set together, and the rest of their choice stays as it is"
    with scenarios {
  again = "1/100::stage(extreme); 0.9::stage(low); 9%::stage(high)."
  edited = town.utf8_lossy().replace("90%", "80%").replace("9%", "19%")
  with_tool([("town", town)], () => {
    expect run_command("town - --set 'stage(high)=19%' --set 'stage(low)=0.8'", input: again)
      == CommandResult {
        stdout: "Set: stage(high) to 19% (19/100), from 9% (9/100)\n"
          + "Set: stage(low) to 80% (4/5), from 90% (9/10)\n\n"
          + run_command("", input: edited).stdout,
      }

    expect run_command("town --set 'stage(high)=0.09'").stdout
      == "Set: stage(high) to 9% (9/100), from 9% (9/100)\n\n" + run_command("town").stdout
  })
}

test "the explanations and the choice's lines use the alternatives' new chances" with scenarios {
  with_tool([("town", town)], () => {
    expect run_command("town --set 'stage(high)=19%' --set 'stage(low)=80%' -e 1 -f 1")
      == CommandResult {
        stdout: """
          Set: stage(high) to 19% (19/100), from 9% (9/100)
          Set: stage(low) to 80% (4/5), from 90% (9/10)

          flood: 0.694% (347/50000)
            Leading explanations
              1. jammed(gate), stage(high)
                 chance:     0.38% (19/5000)
            Facts that matter most
              1. one of these
                 with stage(extreme): 31.4% (157/500)
                 with stage(high): 2% (1/50)
                 with stage(low): 0% (0)

          """,
      }
  })
}

test "a setting can settle a choice, or open up one that's settled" with scenarios {
  model = "1::a; 0::b; 0::c. both :- a, b. query b. query both."
  with_tool(() => {
    expect run_command("-e 0 -f 0 --set a=1/3 --set b=2/3", input: model).stdout
      .ends_with("\n\nb: about 66.67% (2/3)\n\nboth: 0% (0)\n")
    expect run_command("--set a=0 --set b=1", input: "0.5::a; 0.5::b. query b.").stdout
      .ends_with("\n\nb: 100% (1)\n")
  })
}

test "settings give the report of a copy that's edited, unless there's a loop through \"not\"" (
  seed: u64,
  has_choices: Bool,
  numbers: Numbers,
) with scenarios {
  set_time_limit(120s)
  written = if has_choices {
    Sample.with_choices(seed, numbers)
  } else {
    Sample.unchecked(seed, numbers)
  }

  (edited, settings) = written.with_other_chances(seed, numbers)
  with_tool(() => {
    found = run_command(settings.map(each => "--set '{each}'").join(" "), input: written.text())
    expected = run_command("", input: edited.text())
    if written.has_denial_loop() {
      expect found.exit_code == 1 and found == run_command("", input: written.text())
    } else if edited.has_denial_loop() {
      expect found.exit_code == 2 and found.stdout == ""
      expect found.stderr.ends_with(expected.stderr.trim_prefix("chances:"))
    } else if expected.exit_code != 0 or settings.is_empty() {
      expect found == expected
    } else {
      (lines, rest) = found.stdout.cut_text("\n\n")
      expect lines.lines().size == settings.size and rest == expected.stdout
      expect found.exit_code == 0 and found.stderr == expected.stderr
    }
  })
}
