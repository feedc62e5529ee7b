// Variables that are written once, and the warnings about names.
import server/scenarios { CommandResult, run_command }
import ./tool { basin, basin_with, lone, warning, with_tool }

test "a variable that's written once in a rule is a mistake" with scenarios {
  with_tool(() => {
    expect run_command("", input: basin_with("flooded(From)", "flooded(Form)"))
      == lone("-:23", "Form and From are each")
    expect run_command(
      "",
      input: "0.1::wet(docks).\n0.5::wet(meadow).\nalarm :- wet(Docks).\nquery alarm.\n",
    ) == lone("-:3", "Docks is")
    expect run_command("", input: "a(x, x).\nb(X) :- a(X, C),\n a(B, A).\nc :- a(D, D). query c.")
      == lone("-:2", "C, B and A are each")
  })
}

test "a variable may be written once if it starts with _, or is in a query" with scenarios {
  model = """
    0.1::link(gate1, gate2).
    0.5::link(gate3, gate3).
    fed(To) :- link(_From, To).
    ring :- link(X, X).
    query fed(Place).
    query ring.
    """
  with_tool(() => {
    expect run_command("-e 0 -f 0", input: model) == CommandResult {
      stdout: "fed(gate2): 10% (1/10)\n\nfed(gate3): 50% (1/2)\n\nring: 50% (1/2)\n",
    }
  })
}

test "a variable counts wherever it's written in its rule" with scenarios {
  rule = each(
    "b(X) :- a(X).",
    "b(y) :- a(X), not a(X).",
    "b(y) :- a(X), X != y.",
    "b(y) :- a(X), y != X.",
  )
  with_tool(() => {
    expect run_command("", input: "a(x). {rule} query b(_).").exit_code == 0
  })
}

test "a likely typo gets a warning, and the model is answered as it's written" with scenarios {
  with_tool(() => {
    expect run_command("", input: basin.utf8_lossy()).stderr == ""
    expect run_command("-e 1 -f 0", input: basin_with("broken(pump)", "broken(pmup)"))
      == CommandResult {
        stdout: """
          flooded(old_town): 0.1% (1/1000)
            Leading explanations
              1. generator_fails, mains_cut, storm
                 chance:     0.1% (1/1000)

          """,
        stderr: warning("-:8", "pmup", "pump"),
      }

    headless = basin_with("fails(Defense) :- channel", "fail(Defense) :- channel")
    expect run_command("-e 0 -f 0", input: headless) == CommandResult {
      stdout: "flooded(old_town): 0.01976% (247/1250000)\n",
      stderr: warning("-:18", "fail", "fails"),
    }
  })
}

test "a setting doesn't count as writing a name" with scenarios {
  with_tool(() => {
    expect run_command("-e 0 -f 0 --set pmup=0", input: "0.1::pump. pmup. query pump.")
      == CommandResult {
        stdout: "Set: pmup to 0% (0), from 100% (1)\n\npump: 10% (1/10)\n",
        stderr: warning("-:1", "pmup", "pump"),
      }
  })
}
