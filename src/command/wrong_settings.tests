// The settings that can't be used.
import server/scenarios { run_command }
import ./tool { docks, refusal, town, with_tool }

test "a setting that can't be used is named, with the reason" with scenarios {
  (setting, reason) = each(
    ("storm=1.5", "a chance can't be more than 1, but this one is 1.5"),
    ("storm", "expected \"=\" and a chance after the fact"),
    ("storm=0,mains_cut=0", "expected just a chance after \"=\", as in 0.02, 1/50 or 2%"),
    ("", "expected a name that starts with a small letter, as in open(gate1)"),
    ("-storm=1", "expected a name that starts with a small letter, as in open(gate1)"),
    ("jammed(Gate)=0", "a fact can't have a variable, but Gate is one"),
    ("jammed(_)=0", "a fact can't have a variable, but _ is one"),
    ("flooded(river)=1", "the model doesn't state flooded(river) as a fact or an alternative"),
    ("jammed( docks )=0", "the model doesn't state jammed(docks) as a fact or an alternative"),
    ("jammed=0", "the model doesn't state jammed as a fact or an alternative"),
  )
  with_tool([("docks", docks)], () => {
    expect run_command("docks --set generator_fails=0 --set '{setting}'")
      == refusal(2, "--set '{setting}': {reason}")
  })
}

test "a fact can't be set twice, even to the same chance" with scenarios {
  again = each("wall_breaks=0.1", "wall_breaks=10%", " wall_breaks = 1")
  with_tool([("town", town)], () => {
    expect run_command("town --set wall_breaks=10% --set 'jammed(gate)=0' --set '{again}'")
      == refusal(2, "--set 'wall_breaks=10%' --set '{again}': wall_breaks is set twice")
  })
}

test "settings that leave a choice's total at anything but 1 can't be used" with scenarios {
  (settings, total) = each(
    ("--set 'stage(high)=20%'", "111/100"),
    ("--set 'stage(low)=0'", "1/10"),
    ("--set 'stage(low)=1'", "11/10"),
    ("--set 'stage(low)=0.5' --set 'stage(high)=0.5'", "101/100"),
  )
  with_tool([("town", town)], () => {
    expect run_command("town --set wall_breaks=0 {settings}") == refusal(
      2,
      "{settings}: the chances of the choice at town:1 would add up to {total}, and not to 1. "
        + "Set its alternatives so that they do",
    )
  })
}

test "a setting can't be used if it makes a loop through \"not\"" with scenarios {
  model = "0::a. 0.5::c. 0::d. 0::e. pump. pump. pmup.\nb :- a, c, not b. query b."
  with_tool(() => {
    expect run_command("--set d=1 --set c=1", input: model).exit_code == 0
    expect run_command("--set a=0.5 --set c=1 --set d=1 --set e=0", input: model) == refusal(
      2,
      "--set 'a=0.5' --set 'd=1': that would make a mistake at -:2: "
        + "b depends on itself through \"not b\"",
    )
  })
}

test "one setting that leaves a choice's total wrong, or makes a loop, is named alone"
    with scenarios {
  model = "0::spare.\n0.1::storm.\nflood :- storm, spare, not flood.\nquery flood.\n"
  with_tool([("town", town)], () => {
    expect run_command("town --set 'stage(high)=20%'") == refusal(
      2,
      "--set 'stage(high)=20%': the chances of the choice at town:1 would add up to 111/100, and "
        + "not to 1. Set its alternatives so that they do",
    )
    expect run_command("--set spare=0.5", input: model) == refusal(
      2,
      "--set 'spare=0.5': that would make a mistake at -:3: "
        + "flood depends on itself through \"not flood\"",
    )
  })
}
