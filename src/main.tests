// These tests run the real main on a simulated machine.
import server/scenarios { CommandResult, run_command }

// Erlang B for 1 erlang is 1/2 on one circuit, 1/16 on three and 1/326 on five.
const small = """
  trunk växjö installed=1 module=2 price=1000.25
  trunk spare installed=30 reserved=30 module=30 price=5
  route local via=växjö traffic=1 target=1%
  """

const overloaded = """
  trunk a installed=100 module=1000 price=1
  trunk b installed=100 module=1000 price=1
  route r via=a,b traffic=500 target=1%
  """

fn with_tool(scene: fn()) {
  scenarios.run(main, autostart: false, files: [("small", small)], scene)
}

test "prints the order list and each route's blocking" with scenarios {
  stdout = """
    Order for  Modules  Circuits  SEK each      SEK
    växjö            2         4   1000.25  2000.50
    Total                                   2000.50

    Trunk  Installed  Planned  Reserved  Erlangs     Ordinary   Priority
    växjö          1        5         0     1.00    0.306748%  0.306748%
    spare         30       30        30     0.00  100.000000%  0.000000%

    Route  Class     Erlangs       Today    Planned  Target
    local  ordinary     1.00  50.000000%  0.306748%      1%

    Plan accepted: the calculation converged, and every route meets its target.
    No cheaper order meets every target.

    """
  with_tool(() => {
    expect run_command("small") == CommandResult { stdout }
    expect run_command("-", input: small) == CommandResult { stdout }
  })
}

test "says when there's nothing to order" with scenarios {
  with_tool(() => {
    expect run_command("-", input: small.replace("1%", "50%")).stdout
      .starts_with("Nothing to order")
  })
}

test "says when a cheaper order hasn't been ruled out" with scenarios {
  with_tool(() => {
    run = run_command("- --effort 0", input: overloaded.replace("500", "84"))
    expect run.exit_code == 0 and run.stdout.ends_with("may find a cheaper order.\n")
  })
}

test "prints no plan if the calculation doesn't converge" with scenarios {
  stderr = "trunks: no plan: the calculation didn't converge with --max-iterations 3\n"
  with_tool(() => {
    expect run_command("- --max-iterations 3", input: overloaded.replace("1%", "100%"))
      == CommandResult { exit_code: 1, stderr }
  })
}

test "gives no figure for today if only the plan converges" with scenarios {
  with_tool(() => {
    run = run_command("- --max-iterations 3", input: overloaded)
    expect run.exit_code == 0
    expect run.stdout.contains("500.00      ?  0.000000%      1%\n?: the calculation didn't")
  })
}

test "bad input exits with 2" with scenarios {
  with_tool(() => {
    expect run_command("x")
      == CommandResult { exit_code: 2, stderr: "trunks: \"x\": no such file or folder\n" }
    expect run_command("-", input: small.replace("via=växjö", "via=malmö")) == CommandResult {
      exit_code: 2,
      stderr: "trunks: line 3: route local: no trunk is named malmö\n",
    }

    expect run_command("-", input: "")
      == CommandResult { exit_code: 2, stderr: "trunks: the file lists no routes\n" }
    expect run_command("small --max-iterations 0").exit_code == 2
  })
}
