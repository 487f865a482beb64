// These tests run the real main on a simulated machine. Those in command/ do too, a topic to a
// file, with the helpers that are here.
import server/scenarios { CommandResult, run_command }
import ./samples

// Runs the command once, on a new machine that has these files.
pub fn run(arguments: Str, input: Str = "", files: [(Str, [u8])] = []) -> CommandResult {
  var ran: CommandResult? = none
  scenarios.run(main, autostart: false, files: files, () => {
    ran = run_command(arguments, input: input)
  })

  ran else panic("the scene runs to its end")
}

// Runs it on a network that it reads from standard input.
pub fn run_on(file: Str, options: Str = "") -> CommandResult { run("- {options}", input: file) }

pub fn expect_report(file: Str, report: Str, options: Str = "") {
  expect run_on(file, options) == CommandResult { stdout: report }
}

pub fn expect_no_plan(file: Str, reason: Str, options: Str = "") {
  expect run_on(file, options)
    == CommandResult { exit_code: 1, stderr: "trunks: no plan: {reason}\n" }
}

pub fn expect_refused(file: Str, mistake: Str) {
  expect run_on(file) == CommandResult { exit_code: 2, stderr: "trunks: {mistake}\n" }
}

// Erlang B for 1 erlang is 1/2 on one circuit, 1/16 on three and 1/326 on five.
const small = """
  trunk växjö installed=1 module=2 price=1000.25
  trunk spare installed=30 reserved=30 module=30 price=5
  route local via=växjö traffic=1 target=1%
  """

test "prints the order list and each route's blocking" with scenarios {
  report = """
    Order for  Modules  Circuits  SEK each      SEK
    växjö            2         4   1000.25  2000.50
    Total                                   2000.50

    Trunk  Installed  Planned  Reserved  Erlangs     Ordinary   Priority
    växjö          1        5         0     1.00    0.306748%  0.306748%
    spare         30       30        30     0.00  100.000000%  0.000000%

    Route  Class     Erlangs       Today    Planned  Target
    local  ordinary     1.00  50.000000%  0.306748%      1%

    Plan accepted: the calculation converged, and every route meets its target.
    No cheaper order meets every target.

    """
  expect_report(small, report)
  expect run("small", files: [("small", small)]) == CommandResult { stdout: report }
}

const sverige: [u8] = embed "../examples/sverige.txt"

test "the README's example prints the report that it shows" with scenarios {
  stdout = """
    Order for            Modules  Circuits  SEK each        SEK
    Stockholm-Göteborg         2        60  48000.00   96000.00
    Göteborg-Malmö             3        90  31000.00   93000.00
    Stockholm-Sundsvall        1        30  39000.00   39000.00
    Total                                             228000.00

    Trunk                Installed  Planned  Reserved  Erlangs   Ordinary   Priority
    Stockholm-Göteborg         120      180         4   155.50  0.876886%  0.000000%
    Göteborg-Malmö              60      150         2    97.08  0.000034%  0.000000%
    Stockholm-Sundsvall         60       90         2    60.20  0.015765%  0.000003%
    Sundsvall-Luleå             60       60         2    22.20  0.000000%  0.000000%

    Route     Class     Erlangs       Today    Planned  Target
    sto-göt   ordinary   105.00  18.808373%  0.876886%      1%
    sto-mal   ordinary    48.00  49.090612%  0.876920%      1%
    göt-mal   ordinary    47.00  37.297244%  0.000034%      2%
    sto-sun   ordinary    38.00  12.137554%  0.015765%      1%
    sto-lul   ordinary    21.00  12.137554%  0.015765%      1%
    larm-mal  priority     2.50   0.063070%  0.000000%   0.01%
    larm-lul  priority     1.20   0.004837%  0.000003%   0.01%

    Plan accepted: the calculation converged, and every route meets its target.
    No cheaper order meets every target.

    """
  expect run("sverige.txt", files: [("sverige.txt", sverige)]) == CommandResult { stdout }
}

test "says when there's nothing to order" with scenarios {
  expect run_on(small.replace("1%", "50%")).stdout.starts_with("Nothing to order")
}

test "says when a cheaper order hasn't been ruled out" with scenarios {
  ran = run_on(samples.overloaded(erlangs: 84), "--effort 0")
  expect ran.exit_code == 0 and ran.stdout.ends_with("may find a cheaper order.\n")
}

test "with no effort, it only says that no single module can be trimmed" with scenarios {
  file = """
    trunk north installed=30 module=30 price=39000
    trunk south installed=30 module=30 price=31000
    route through via=north,south traffic=20 target=1%
    """
  report = """
    Order for  Modules  Circuits  SEK each       SEK
    south            1        30  31000.00  31000.00
    Total                                   31000.00

    Trunk  Installed  Planned  Reserved  Erlangs   Ordinary   Priority
    north         30       30         0    20.00  0.845750%  0.845750%
    south         30       60         0    19.83  0.000000%  0.000000%

    Route    Class     Erlangs      Today    Planned  Target
    through  ordinary    20.00  1.554982%  0.845750%      1%

    Plan accepted: the calculation converged, and every route meets its target.
    No single module can be trimmed. More --effort or --max-iterations may find a cheaper order.

    """
  expect_report(file, report, "--effort 0")
}

test "bad input exits with 2" with scenarios {
  expect run("x")
    == CommandResult { exit_code: 2, stderr: "trunks: \"x\": no such file or folder\n" }
  expect_refused(
    small.replace("via=växjö", "via=malmö"),
    "line 3: route local: no trunk is named malmö",
  )
  expect_refused("", "the file lists no routes")
  expect run_on(small, "--max-iterations 0").exit_code == 2
}
