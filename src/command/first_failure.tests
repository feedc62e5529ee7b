// Which failure is reported if there are several, and which of them come with typo warnings.
import server/scenarios { CommandResult, run_command }
import ../models { digits, five_digits, stormy }
import ./tool { impossible_together, lone, refusal, warning, with_tool }

test "a setting doesn't mend or hide a mistake in the model" with scenarios {
  model = each(
    "0.5::a. 0.2::a.",
    "0.5::a; 0.9::b.",
    "0.5::a. 0.5::a; 0.5::b.",
    "0.5::a; 0.5::b. 0.1::a; 0.9::b.",
    "0.5::a. b :- c.",
    "0.5::a. c(x). b :- a, c(X).",
    "0.5::a. b :- a, not b.",
    "0.5::a; 0.5::b. c :- a, not c.",
    "0::a. c(x). b :- a, c(X), not b.",
    "0::a. b :- a, not b. c :- not c.",
  )
  settings = each("--set a=0", "--set a=0.1", "--set a=0 --set b=1", "--set unstated=1")
  with_tool(() => {
    mistake = run_command("", input: "{model} query a.")
    expect mistake.exit_code == 1
    expect run_command(settings, input: "{model} query a.") == mistake
  })
}

test "other mistakes come before a variable that's written once" with scenarios {
  (rules, message) = each(
    ("b(Y) :- a(X).", "Y needs a value from a condition that has no \"not\" or \"!=\""),
    ("b :- c(X).", "no fact or rule defines c with 1 argument"),
    ("b :- a(X), a(y).", "y isn't in any fact, or in the head of any rule"),
    ("b :- a(X), not b.", "b depends on itself through \"not b\""),
    ("b :- a(X). c :- d.", "no fact or rule defines d with 0 arguments"),
    ("b :- a(X). c :- not c.", "c depends on itself through \"not c\""),
  )
  with_tool(() => {
    expect run_command("", input: "a(x). {rules} query a(x).") == refusal(1, "-:1: {message}")
  })
}

test "a variable that's written once comes before \"impossible\" and \"too large\"" with scenarios {
  rest = each("observe not d(1).", "{five_digits} query d(1).")
  with_tool(() => {
    expect run_command("--limit 1", input: "{digits} {rest} b :- d(X).") == lone("-:1", "X is")
  })
}

test "a variable that's written once comes before being too large to look for a loop"
    with scenarios {
  set_time_limit(120s)
  model = stormy("flood :- n(X), not flood.")
  with_tool(() => {
    expect run_command("--limit 1 --set storm=0", input: model) == lone("-:1", "X is")
  })
}

test "a model that's too large to look for its loop is refused as it is without settings"
    with scenarios {
  set_time_limit(120s)
  (rules, settings) = each(
    ("flood :- storm, not flood.", "--set storm=0"),
    ("flood :- not flood. 0::spare.", "--set storm=0 --set spare=1"),
    ("flood :- storm, not flood. pump. pump. pmup.", "--set storm=0 --set unstated=1"),
  )
  with_tool(() => {
    as_written = run_command("--limit 1", input: stormy(rules))
    expect as_written.exit_code == 4
    expect run_command("--limit 1 {settings}", input: stormy(rules)) == as_written
  })
}

test "a plain contradiction comes before queries whose instances use up the steps" with scenarios {
  set_time_limit(120s)
  numbers = List.filled_by(600, n => "n({n}).").join(" ")
  model = "{numbers} 0.1::storm. {"query n(_). ".repeat(600)}\nobserve storm."
  with_tool(() => {
    expect run_command("--limit 1", input: model).exit_code == 4
    expect run_command("--limit 1", input: "{model}\nobserve not storm.")
      == impossible_together("-:2: observe storm.", "-:3: observe not storm.")
  })
}

test "a warning is all that a likely typo adds, and a mistake gets none" with scenarios {
  (rest, exit_code) = each(
    ("query d(1).", 0),
    ("observe not d(1).", 3),
    ("{five_digits} query d(1).", 4),
    ("", 1),
    ("query d(1)", 1),
    ("query e.", 1),
    ("a :- not a. query a.", 1),
    ("a :- d(X). query a.", 1),
  )
  with_tool(() => {
    silenced = run_command("--limit 1", input: "pump. pump. pmup. pmup. {digits} {rest}")
    expect silenced.exit_code == exit_code and not silenced.stderr.contains("warning")
    warnings = if exit_code == 1 { "" } else { warning("-:1", "pmup", "pump") }
    expect run_command("--limit 1", input: "pump. pump. pmup. {digits} {rest}")
      == CommandResult { ..silenced, stderr: warnings + silenced.stderr }
  })
}

test "warnings come before the message that observations are impossible" with scenarios {
  model = """
    0.1::storm.
    flooded(docks) :- storm.
    flooded(To) :- flooded(From), channel(From, To).
    channel(dokcs, old_town).
    observe flooded(old_town).
    """
  with_tool(() => {
    expect run_command("", input: model) == CommandResult {
      exit_code: 3,
      stderr: warning("-:2", "docks", "dokcs")
        + warning("-:4", "dokcs", "docks")
        + "chances: this observation is impossible:\n  -:5: observe flooded(old_town).\n",
    }
  })
}

test "a model that's too large to look for its loop still gets its typo warnings" with scenarios {
  set_time_limit(120s)
  model = stormy("flood :- storm, not flood. pump. pump. pmup.")
  with_tool(() => {
    found = run_command("--limit 1 --set storm=0", input: model)
    expect found.exit_code == 4 and found.stdout == ""
    expect found.stderr.starts_with(warning("-:1", "pmup", "pump"))
  })
}
