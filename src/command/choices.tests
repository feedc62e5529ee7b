// Models with choices.
import server/scenarios { CommandResult, run_command }
import ./tool { refusal, town, with_tool }

test "a choice's alternatives are in the explanations, and it matters as one" with scenarios {
  with_tool([("town", town)], () => {
    expect run_command("town") == CommandResult {
      stdout: """
        flood: 0.494% (247/50000)
          Leading explanations
            1. stage(extreme), wall_breaks
               chance:     0.3% (3/1000)
            2. jammed(gate), stage(high)
               chance:     0.18% (9/5000)
            3. jammed(gate), stage(extreme)
               chance:     0.02% (1/5000)
          Facts that matter most
            1. one of these
               with stage(extreme): 31.4% (157/500)
               with stage(high): 2% (1/50)
               with stage(low): 0% (0)
            2. jammed(gate)
               with it:    10% (1/10)
               without it: 0.3% (3/1000)
            3. wall_breaks
               with it:    1.18% (59/5000)
               without it: 0.2% (1/500)

        """,
    }
  })
}

test "an alternative can be observed and queried" with scenarios {
  model = """
    observe not stage(low).
    observe flood.
    query stage(S).
    """
  with_tool([("town", town)], () => {
    expect run_command("town - -e 1 -f 1", input: model) == CommandResult {
      stdout: """
        Given: not stage(low), flood
          The chance of observing that was 0.494% (247/50000)

        flood: 100% (1)
          Leading explanations
            1. stage(extreme), wall_breaks
               chance:     about 60.73% (150/247)

        stage(extreme): about 63.56% (157/247)
          Leading explanations
            1. stage(extreme)
               chance:     about 63.56% (157/247)
          Facts that matter most
            1. one of these
               with stage(extreme): 100% (1)
               with stage(high): 0% (0)

        stage(high): about 36.44% (90/247)
          Leading explanations
            1. stage(high)
               chance:     about 36.44% (90/247)
          Facts that matter most
            1. one of these
               with stage(high): 100% (1)
               with stage(extreme): 0% (0)

        stage(low): 0% (0)

        """,
    }
  })
}

test "a repeated choice is one event, and an alternative with a chance of 0 never happens"
    with scenarios {
  model = """
    1/2::tide(ebb); 1/3::tide(neap); 1/6::tide(spring); 0::tide(tsunami).
    0.1::burst_main.
    0.04::sluice_open.
    wet :- tide(T), T != tsunami, burst_main.
    wet :- not tide(ebb), sluice_open.
    query wet.
    0%::tide(tsunami); 2/12::tide(spring);
      50%::tide(ebb); 1/3::tide(neap).
    """
  with_tool(() => {
    expect run_command("-e 9", input: model) == CommandResult {
      stdout: """
        wet: 11.8% (59/500)
          Leading explanations
            1. burst_main
               chance:     10% (1/10)
            2. sluice_open, tide(neap)
               chance:     about 1.333% (1/75)
            3. sluice_open, tide(spring)
               chance:     about 0.6667% (1/150)
          Facts that matter most
            1. burst_main
               with it:    100% (1)
               without it: 2% (1/50)
            2. sluice_open
               with it:    55% (11/20)
               without it: 10% (1/10)
            3. one of these
               with tide(neap): 13.6% (17/125)
               with tide(spring): 13.6% (17/125)
               with tide(ebb): 10% (1/10)

        """,
    }
  })
}

test "there can be several choices, and a rule can make an alternative's atom hold" with scenarios {
  model = """
    0.8::stage(low); 0.15::stage(high); 0.05::stage(extreme).
    0.7::pump_runs; 0.2::pump_weak; 0.1::pump_stops.
    0.01::dam_breaks.
    0.6::sandbags.
    stage(extreme) :- dam_breaks.
    flood :- stage(extreme), not pump_runs.
    flood :- stage(high), pump_stops, not sandbags.
    both :- stage(low), stage(extreme).
    query flood.
    query both.
    """
  with_tool(() => {
    expect run_command("-e 9 -f 9", input: model) == CommandResult {
      stdout: """
        flood: 2.379% (2379/100000)
          Leading explanations
            1. pump_weak, stage(extreme)
               chance:     1% (1/100)
            2. pump_stops, stage(high), not sandbags
               chance:     0.6% (3/500)
            3. pump_stops, stage(extreme)
               chance:     0.5% (1/200)
            4. dam_breaks, pump_weak
               chance:     0.2% (1/500)
            5. dam_breaks, pump_stops
               chance:     0.1% (1/1000)
          Facts that matter most
            1. one of these
               with stage(extreme): 30% (3/10)
               with stage(high): 4.26% (213/5000)
               with stage(low): 0.3% (3/1000)
            2. dam_breaks
               with it:    30% (3/10)
               without it: 2.1% (21/1000)
            3. one of these
               with pump_stops: 11.89% (1189/10000)
               with pump_weak: 5.95% (119/2000)
               with pump_runs: 0% (0)
            4. sandbags
               with it:    1.785% (357/20000)
               without it: 3.27% (327/10000)

        both: 0.8% (1/125)
          Leading explanations
            1. dam_breaks, stage(low)
               chance:     0.8% (1/125)
          Facts that matter most
            1. dam_breaks
               with it:    80% (4/5)
               without it: 0% (0)
            2. one of these
               with stage(low): 1% (1/100)
               with stage(extreme): 0% (0)
               with stage(high): 0% (0)

        """,
    }
  })
}

test "a choice can be repeated in another file" with scenarios {
  again = "1/100::stage(extreme); 0.9::stage(low); 9%::stage(high)."
  with_tool([("town", town)], () => {
    expect run_command("- town town", input: again) == run_command("town")
  })
}

test "mistakes in a choice" with scenarios {
  with_tool([("town", town)], () => {
    expect run_command("", input: town.utf8_lossy().replace("9%", "8%"))
      == refusal(1, "-:1: the chances of this choice add up to 99/100, and not to 1")
    expect run_command("town -", input: "9%::stage(high).\n")
      == refusal(1, "-:1: stage(high) is a fact by itself here, but an alternative at town:1")
  })
}
