// Observations that can't all be true.
import server/scenarios { run_command }
import ../models { bog }
import ./tool { impossible_together, pumps, refusal, town, with_tool }

test "impossible observations are listed, and nothing is answered" with scenarios {
  with_tool([("pumps", pumps)], () => {
    expect run_command(
      "pumps -",
      input: "observe power_cut.\nobserve broken(a).\nobserve not flood.",
    )
      == refusal(
        3,
        "these observations are impossible together:\n  -:1: observe power_cut.\n  -:3: observe not flood.",
      )
    expect run_command("", input: "0::a. observe a.")
      == refusal(3, "this observation is impossible:\n  -:1: observe a.")
  })
}

test "observing two alternatives is impossible" with scenarios {
  today = "observe stage(high).\nobserve jammed(gate).\nobserve stage(low).\n"
  with_tool([("town", town)], () => {
    expect run_command("town -", input: today) == refusal(
      3,
      "these observations are impossible together:\n  -:1: observe stage(high).\n  -:3: observe stage(low).",
    )
  })
}

test "a fact that's observed both ways is impossible, beside an observation that's too large"
    with scenarios {
  set_time_limit(120s)
  model = "{bog(20)}\n0.1::storm.\nobserve storm.\nobserve not storm.\nobserve bog(5)."
  with_tool(() => {
    expect run_command("", input: model)
      == impossible_together("-:3: observe storm.", "-:4: observe not storm.")
  })
}

test "two alternatives are impossible, after an observation that's too large" with scenarios {
  set_time_limit(120s)
  model = """
    {bog(20)}
    0.9::stage(low); 0.1::stage(high).
    observe bog(5).
    observe stage(low).
    observe stage(high).
    query bog(7).
    """
  with_tool(() => {
    expect run_command("", input: model)
      == impossible_together("-:4: observe stage(low).", "-:5: observe stage(high).")
  })
}
