// What the command says when a calculation doesn't converge.
import server/scenarios
import /src/main { expect_no_plan, expect_report, run_on }
import /src/samples

test "prints no plan if the calculation doesn't converge" with scenarios {
  reason = "the calculation didn't converge with --max-iterations 3"
  expect_no_plan(samples.overloaded(target_percent: 100), reason, "--max-iterations 3")
}

test "no plan names the hour that didn't converge" with scenarios {
  file = """
    hour day
    hour evening
    trunk north installed=30 module=30 price=39000
    trunk south installed=30 module=30 price=31000
    route through via=north,south traffic=day:0,evening:40 target=100%
    """
  reason = "the calculation for hour evening didn't converge with --max-iterations 1"
  expect_no_plan(file, reason, "--max-iterations 1")
}

// Two equal trunks in a row that both block heavily are the slowest case to solve.
test "more iterations give a plan where the default is too few" with scenarios {
  twins = samples.overloaded(erlangs: 20_000, target_percent: 50)
    .replace("installed=100 module=1000", "installed=0 module=30")
  expect run_on(twins, "--effort 0").exit_code == 1
  expect run_on(twins, "--effort 0 --max-iterations 20000").exit_code == 0
}

test "gives no figure for today if only the plan converges" with scenarios {
  ran = run_on(samples.overloaded(), "--max-iterations 3")
  expect ran.exit_code == 0
  expect ran.stdout.contains("500.00      ?  0.000000%      1%\n?: the calculation didn't")
}

test "a ? under Today has a footnote, and the plan is still called the cheapest" with scenarios {
  file = """
    trunk north installed=30 module=300 price=390000
    trunk south installed=30 module=300 price=310000
    route through via=north,south traffic=120 target=1%
    """
  report = """
    Order for  Modules  Circuits   SEK each        SEK
    north            1       300  390000.00  390000.00
    south            1       300  310000.00  310000.00
    Total                                    700000.00

    Trunk  Installed  Planned  Reserved  Erlangs   Ordinary   Priority
    north         30      330         0   120.00  0.000000%  0.000000%
    south         30      330         0   120.00  0.000000%  0.000000%

    Route    Class     Erlangs  Today    Planned  Target
    through  ordinary   120.00      ?  0.000000%      1%
    ?: the calculation didn't converge for today's circuits.

    Plan accepted: the calculation converged, and every route meets its target.
    No cheaper order meets every target.

    """
  expect_report(file, report, "--max-iterations 3")
}
