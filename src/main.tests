// These tests run the real main on a simulated machine.
import server/scenarios { CommandResult, run_command }
import ./busy_hours { BusyHours }
import ./model
import ./network { Network }
import ./samples { UpTo6 }

// Erlang B for 1 erlang is 1/2 on one circuit, 1/16 on three and 1/326 on five.
const small = """
  trunk växjö installed=1 module=2 price=1000.25
  trunk spare installed=30 reserved=30 module=30 price=5
  route local via=växjö traffic=1 target=1%
  """

// Runs the command once, on a new machine that has these files.
pub fn run(arguments: Str, input: Str = "", files: [(Str, [u8])] = []) -> CommandResult {
  var ran: CommandResult? = none
  scenarios.run(main, autostart: false, files: files, () => {
    ran = run_command(arguments, input: input)
  })

  ran else panic("the scene runs to its end")
}

// Runs it on a network that it reads from standard input.
pub fn run_on(file: Str, options: Str = "") -> CommandResult { run("- {options}", input: file) }

pub fn expect_report(file: Str, report: Str, options: Str = "") {
  expect run_on(file, options) == CommandResult { stdout: report }
}

pub fn expect_no_plan(file: Str, reason: Str, options: Str = "") {
  expect run_on(file, options)
    == CommandResult { exit_code: 1, stderr: "trunks: no plan: {reason}\n" }
}

pub fn expect_refused(file: Str, mistake: Str) {
  expect run_on(file) == CommandResult { exit_code: 2, stderr: "trunks: {mistake}\n" }
}

test "prints the order list and each route's blocking" with scenarios {
  report = """
    Order for  Modules  Circuits  SEK each      SEK
    växjö            2         4   1000.25  2000.50
    Total                                   2000.50

    Trunk  Installed  Planned  Reserved  Erlangs     Ordinary   Priority
    växjö          1        5         0     1.00    0.306748%  0.306748%
    spare         30       30        30     0.00  100.000000%  0.000000%

    Route  Class     Erlangs       Today    Planned  Target
    local  ordinary     1.00  50.000000%  0.306748%      1%

    Plan accepted: the calculation converged, and every route meets its target.
    No cheaper order meets every target.

    """
  expect_report(small, report)
  expect run("small", files: [("small", small)]) == CommandResult { stdout: report }
}

test "says when there's nothing to order" with scenarios {
  expect run_on(small.replace("1%", "50%")).stdout.starts_with("Nothing to order")
}

test "says when a cheaper order hasn't been ruled out" with scenarios {
  ran = run_on(samples.overloaded(erlangs: 84), "--effort 0")
  expect ran.exit_code == 0 and ran.stdout.ends_with("may find a cheaper order.\n")
}

test "prints no plan if the calculation doesn't converge" with scenarios {
  reason = "the calculation didn't converge with --max-iterations 3"
  expect_no_plan(samples.overloaded(target_percent: 100), reason, "--max-iterations 3")
}

// Two equal trunks in a row that both block heavily are the slowest case to solve.
test "more iterations give a plan where the default is too few" with scenarios {
  twins = samples.overloaded(erlangs: 20_000, target_percent: 50)
    .replace("installed=100 module=1000", "installed=0 module=30")
  expect run_on(twins, "--effort 0").exit_code == 1
  expect run_on(twins, "--effort 0 --max-iterations 20000").exit_code == 0
}

test "gives no figure for today if only the plan converges" with scenarios {
  ran = run_on(samples.overloaded(), "--max-iterations 3")
  expect ran.exit_code == 0
  expect ran.stdout.contains("500.00      ?  0.000000%      1%\n?: the calculation didn't")
}

test "bad input exits with 2" with scenarios {
  expect run("x")
    == CommandResult { exit_code: 2, stderr: "trunks: \"x\": no such file or folder\n" }
  expect_refused(
    small.replace("via=växjö", "via=malmö"),
    "line 3: route local: no trunk is named malmö",
  )
  expect_refused("", "the file lists no routes")
  expect run_on(small, "--max-iterations 0").exit_code == 2
}

// The cells of the table whose heading begins with `title`, without that heading.
fn rows_of(printed: Str, title: Str) -> List<List<Text>> {
  block = printed.split_text("\n\n").first_where(part => part.starts_with(title)) else return []
  block.lines()[1..].map(line => line.words().map(word => "{word}"))
}

fn number_in(cell: Str) -> F64 { cell.to_float() else panic("{cell} isn't a number") }

fn percent_in(cell: Str) -> F64 {
  number_in(cell.strip_suffix("%") else panic("{cell} has no %"))
}

// These allow half of the last digit, and a little for the model's own error.
fn shows_erlangs(cell: Str, erlangs: F64) -> Bool { (number_in(cell) - erlangs).abs() < 0.005001 }
fn shows_chance(cell: Str, chance: F64) -> Bool { (percent_in(cell) - 100.0 * chance).abs() < 6e-7 }

// The modules that the order list tells the engineer to buy, once its cells have been checked.
fn printed_order(printed: Str, hours: BusyHours) -> List<Size> {
  rows = rows_of(printed, "Order for")
  var order = List<Size>(), expected = List<List<Text>>(), total: network.Kronor = 0
  for trunk in hours.trunks {
    row = rows.first_where(cells => cells[0] == trunk.name)
    modules = if row is some(cells) { cells[1].to_int() else panic("not a count") } else { 0 }
    order.push(Size(modules))
    if modules == 0 { continue }
    cost = trunk.price * modules
    total += cost
    expected.push([
      trunk.name,
      "{modules}",
      "{modules * trunk.module_size}",
      "{trunk.price}",
      "{cost}",
    ])
  }

  if hours.are_named() {
    for row, trunk in hours.trunk_positions().filter(at => order[at] > 0) {
      expected[row].push(
        model.needed_for(hours, order, trunk).map(hour => hours.names[hour]).join(",")
      )
    }
  }

  if total > 0 { expected.push(["Total", "{total}"]) }
  expect rows == expected
  expect printed.starts_with("Nothing to order") == rows.is_empty()
  order
}

// Installs the printed order in the model, and compares every cell of the report with that.
fn expect_true_report(file: Str) {
  ran = run_on(file, "--effort 1")
  expect ran.exit_code == 0
  expect not ran.stdout.contains(" \n")

  hours = input.parse(file)
  order = printed_order(ran.stdout, hours)
  sections = ran.stdout.split_text("\nHour ").map(section => "{section}")
  expect sections[1..].map(section => "{section.lines()[0]}") == hours.names
  for hour, section in sections.last_items(hours.networks.size) {
    expect_true_tables(section, hours.networks[hour], order)
  }
}

fn expect_true_tables(printed: Str, network: Network, order: [Size]) {
  circuits = model.circuits_with(network, order)
  planned = model.solve(network, circuits)
  today = model.solve(network, network.trunks.map(trunk => Size(trunk.installed)))

  trunk_rows = rows_of(printed, "Trunk")
  expect trunk_rows.size == network.trunks.size
  for at, trunk in network.trunks {
    row = trunk_rows[at]
    expect row[..4] == [trunk.name, "{trunk.installed}", "{circuits[at]}", "{network.reserved[at]}"]
    expect shows_erlangs(row[4], planned.trunk_traffic[at].0 + planned.trunk_traffic[at].1)
    expect shows_chance(row[5], planned.trunk_blocking[at].0)
    expect shows_chance(row[6], planned.trunk_blocking[at].1)
  }

  route_rows = rows_of(printed, "Route")
  expect route_rows.size == network.routes.size
  for at, route in network.routes {
    row = route_rows[at]
    expect row[0] == route.name and row[1] == route.class.name
    expect shows_erlangs(row[2], route.traffic)
    expect shows_chance(row[3], today.route_blocking[at])
    expect shows_chance(row[4], planned.route_blocking[at])
    expect percent_in(row[5]) == number_in("{route.target}")
    expect percent_in(row[4]) <= percent_in(row[5])
  }
}

test "every printed figure is the model's" (seed: u64, trunks: UpTo6, routes: UpTo6)
    with scenarios {
  expect_true_report(samples.random_file(seed, trunks, routes + 2))
}

test "so are the figures where thinning and a reserve both show clearly" with scenarios {
  expect_true_report("""
    trunk a installed=12 reserved=2 module=4 price=10.05
    trunk b installed=6 reserved=1 module=3 price=7.50
    trunk c installed=20 module=5 price=1
    route long via=a,b,c traffic=14 target=40%
    route alarm via=b,a traffic=4 target=7.5% class=priority
    route local via=c traffic=9 target=12.345678%
    """)
}

test "so are those of several hours" (seed: u64, trunks: UpTo6, routes: UpTo6, count: UpTo6)
    with scenarios {
  files = samples.variations(seed, samples.random_file(seed, trunks, routes), count)
  expect_true_report(samples.merged(seed, files))
}

test "one order serves the day and the evening" with scenarios {
  file = """
    hour day
    hour evening
    trunk north installed=30 module=30 price=39000
    trunk south installed=30 module=30 price=31000
    route through via=north,south traffic=day:11,evening:14 target=5%
    route up via=north traffic=day:8,evening:19 target=2%
    route down via=south traffic=day:36,evening:22 target=1%
    """
  report = """
    Order for  Modules  Circuits  SEK each        SEK  Needed for
    north            1        30  39000.00   39000.00  evening
    south            2        60  31000.00   62000.00  day
    Total                                   101000.00

    Hour day

    Trunk  Installed  Planned  Reserved  Erlangs   Ordinary   Priority
    north         30       60         0    19.00  0.000000%  0.000000%
    south         30       90         0    47.00  0.000001%  0.000001%

    Route    Class     Erlangs       Today    Planned  Target
    through  ordinary    11.00  39.160381%  0.000001%      5%
    up       ordinary     8.00   0.016174%  0.000000%      2%
    down     ordinary    36.00  39.150539%  0.000001%      1%

    Hour evening

    Trunk  Installed  Planned  Reserved  Erlangs   Ordinary   Priority
    north         30       60         0    33.00  0.000723%  0.000723%
    south         30       90         0    36.00  0.000000%  0.000000%

    Route    Class     Erlangs       Today    Planned  Target
    through  ordinary    14.00  31.192414%  0.000723%      5%
    up       ordinary    19.00  13.481472%  0.000723%      2%
    down     ordinary    22.00  20.470692%  0.000000%      1%

    Plan accepted: the calculation converged, and every route meets its target.
    No cheaper order meets every target.

    """
  expect_report(file, report)
}

test "a trunk can be needed in both hours" with scenarios {
  file = """
    hour day
    hour evening
    trunk north installed=30 module=30 price=39000
    trunk south installed=30 module=30 price=31000
    route through via=north,south traffic=day:7,evening:6 target=1%
    route up via=north traffic=40 target=1%
    route down via=south traffic=day:15,evening:40 target=1%
    """
  report = """
    Order for  Modules  Circuits  SEK each        SEK  Needed for
    north            2        60  39000.00   78000.00  day,evening
    south            1        30  31000.00   31000.00  day,evening
    Total                                   109000.00

    Hour day

    Trunk  Installed  Planned  Reserved  Erlangs   Ordinary   Priority
    north         30       90         0    47.00  0.000001%  0.000001%
    south         30       60         0    22.00  0.000000%  0.000000%

    Route    Class     Erlangs       Today    Planned  Target
    through  ordinary     7.00  39.453029%  0.000001%      1%
    up       ordinary    40.00  39.106003%  0.000001%      1%
    down     ordinary    15.00   0.569886%  0.000000%      1%

    Hour evening

    Trunk  Installed  Planned  Reserved  Erlangs   Ordinary   Priority
    north         30       90         0    45.95  0.000000%  0.000000%
    south         30       60         0    46.00  0.752236%  0.752236%

    Route    Class     Erlangs       Today    Planned  Target
    through  ordinary     6.00  58.152981%  0.752236%      1%
    up       ordinary    40.00  35.310728%  0.000000%      1%
    down     ordinary    40.00  35.310728%  0.752236%      1%

    Plan accepted: the calculation converged, and every route meets its target.
    No cheaper order meets every target.

    """
  expect_report(file, report)
}

test "each hour has its own targets and reserves, in the order declared" with scenarios {
  file = """
    hour nyår
    trunk sto-göt installed=60 reserved=dag:1,kväll:1,nyår:6 module=30 price=48000
    trunk göt-mal installed=30 reserved=2 module=30 price=31000.50
    route kontor via=sto-göt traffic=kväll:9,nyår:0,dag:52 target=1%
    route hem via=sto-göt,göt-mal traffic=dag:11,kväll:41,nyår:70 target=nyår:25%,dag:1%,kväll:1%
    route larm via=göt-mal,sto-göt traffic=dag:0.5,kväll:0.8,nyår:3 target=dag:0.01%,kväll:0.01%,nyår:0.1% class=priority
    hour dag
    hour kväll  # 19 to 20
    """
  report = """
    Order for  Modules  Circuits  SEK each        SEK  Needed for
    sto-göt          2        60  48000.00   96000.00  nyår
    göt-mal          2        60  31000.50   62001.00  nyår
    Total                                   158001.00

    Hour nyår

    Trunk    Installed  Planned  Reserved  Erlangs   Ordinary   Priority
    sto-göt         60      120         6    72.25  0.000136%  0.000000%
    göt-mal         30       90         2    73.00  1.076853%  0.001169%

    Route   Class     Erlangs       Today    Planned  Target
    kontor  ordinary     0.00   0.000284%  0.000136%      1%
    hem     ordinary    70.00  64.933402%  1.076988%     25%
    larm    priority     3.00   0.603096%  0.001169%    0.1%

    Hour dag

    Trunk    Installed  Planned  Reserved  Erlangs   Ordinary   Priority
    sto-göt         60      120         1    63.50  0.000000%  0.000000%
    göt-mal         30       90         2    11.50  0.000000%  0.000000%

    Route   Class     Erlangs       Today    Planned  Target
    kontor  ordinary    52.00  14.154767%  0.000000%      1%
    hem     ordinary    11.00  14.154884%  0.000000%      1%
    larm    priority     0.50   0.116982%  0.000000%   0.01%

    Hour kväll

    Trunk    Installed  Planned  Reserved  Erlangs   Ordinary   Priority
    sto-göt         60      120         1    50.80  0.000000%  0.000000%
    göt-mal         30       90         2    41.80  0.000000%  0.000000%

    Route   Class     Erlangs       Today    Planned  Target
    kontor  ordinary     9.00   0.008140%  0.000000%      1%
    hem     ordinary    41.00  37.314459%  0.000000%      1%
    larm    priority     0.80   0.026797%  0.000000%   0.01%

    Plan accepted: the calculation converged, and every route meets its target.
    No cheaper order meets every target.

    """
  expect_report(file, report)
}

test "one declared hour gets the layout for hours" with scenarios {
  file = """
    hour day
    trunk a:1 installed=30 module=30 price=1000
    route day via=a:1 traffic=day:20 target=1%
    """
  report = """
    Nothing to order: the installed circuits are enough.

    Hour day

    Trunk  Installed  Planned  Reserved  Erlangs   Ordinary   Priority
    a:1           30       30         0    20.00  0.845750%  0.845750%

    Route  Class     Erlangs      Today    Planned  Target
    day    ordinary    20.00  0.845750%  0.845750%      1%

    Plan accepted: the calculation converged, and every route meets its target.
    No cheaper order meets every target.

    """
  expect_report(file, report)
}

test "a list that leaves out an hour is refused" with scenarios {
  file = """
    hour day
    hour evening
    trunk north installed=30 module=30 price=39000
    trunk south installed=30 module=30 price=31000
    route through via=north,south traffic=day:11 target=1%
    """
  expect_refused(file, "line 5: route through: traffic leaves out hour evening")
}

test "a list that names an undeclared hour is refused" with scenarios {
  file = """
    hour day
    hour evening
    trunk north installed=30 module=30 price=39000
    trunk south installed=30 module=30 price=31000
    route through via=north,south traffic=11 target=day:1%,evening:2%,night:5%
    """
  expect_refused(file, "line 5: route through: target names hour night, which isn't declared")
}

test "an hour that is declared twice is refused" with scenarios {
  file = """
    hour day
    hour day
    trunk north installed=30 module=30 price=39000
    route up via=north traffic=8 target=1%
    """
  expect_refused(file, "line 2: hour day: it's listed twice")
}

test "no plan names the hour that didn't converge" with scenarios {
  file = """
    hour day
    hour evening
    trunk north installed=30 module=30 price=39000
    trunk south installed=30 module=30 price=31000
    route through via=north,south traffic=day:0,evening:40 target=100%
    """
  reason = "the calculation for hour evening didn't converge with --max-iterations 1"
  expect_no_plan(file, reason, "--max-iterations 1")
}

test "a module that would go past max gives way to a dearer one" with scenarios {
  file = """
    trunk north installed=60 module=30 price=39000
    trunk south installed=30 module=30 price=31000 max=89
    route through via=north,south traffic=20 target=1%
    route up via=north traffic=25 target=2%
    route down via=south traffic=25.5 target=2%
    """
  report = """
    Order for  Modules  Circuits  SEK each       SEK
    north            1        30  39000.00  39000.00
    south            1        30  31000.00  31000.00
    Total                                   70000.00

    Trunk  Installed  Planned  Reserved  Erlangs   Ordinary   Priority
    north         60       90         0    44.87  0.000000%  0.000000%
    south         30       60         0    45.50  0.641511%  0.641511%

    Route    Class     Erlangs       Today    Planned  Target
    through  ordinary    20.00  37.362264%  0.641512%      1%
    up       ordinary    25.00   0.017519%  0.000000%      2%
    down     ordinary    25.50  37.351288%  0.641511%      2%

    Plan accepted: the calculation converged, and every route meets its target.
    No cheaper order meets every target.

    """
  expect_report(file, report)
}

test "a trunk is planned exactly up to its max" with scenarios {
  file = """
    trunk north installed=60 module=30 price=39000 max=4294967295
    trunk south installed=30 module=30 price=31000 max=90
    route through via=north,south traffic=20 target=1%
    route up via=north traffic=25 target=2%
    route down via=south traffic=25.5 target=2%
    """
  report = """
    Order for  Modules  Circuits  SEK each       SEK
    south            2        60  31000.00  62000.00
    Total                                   62000.00

    Trunk  Installed  Planned  Reserved  Erlangs   Ordinary   Priority
    north         60       60         0    45.00  0.543418%  0.543418%
    south         30       90         0    45.39  0.000000%  0.000000%

    Route    Class     Erlangs       Today    Planned  Target
    through  ordinary    20.00  37.362264%  0.543419%      1%
    up       ordinary    25.00   0.017519%  0.543418%      2%
    down     ordinary    25.50  37.351288%  0.000000%      2%

    Plan accepted: the calculation converged, and every route meets its target.
    No cheaper order meets every target.

    """
  expect_report(file, report)
}

test "a trunk whose max is what it has gets nothing" with scenarios {
  file = """
    trunk cable installed=20 module=2 price=9000
    trunk radio installed=31 reserved=1 max=31 module=1 price=1000
    trunk unused installed=0 max=0 module=30 price=500
    route island via=cable,radio traffic=19.5 target=1%
    route alarm via=radio traffic=0.5 target=0.1% class=priority
    """
  report = """
    Order for  Modules  Circuits  SEK each       SEK
    cable            7        14   9000.00  63000.00
    Total                                   63000.00

    Trunk   Installed  Planned  Reserved  Erlangs     Ordinary     Priority
    cable          20       34         0    19.33    0.073856%    0.073856%
    radio          31       31         1    19.99    0.852999%    0.013540%
    unused          0        0         0     0.00  100.000000%  100.000000%

    Route   Class     Erlangs       Today    Planned  Target
    island  ordinary    19.50  14.682314%  0.926225%      1%
    alarm   priority     0.50   0.002334%  0.013540%    0.1%

    Plan accepted: the calculation converged, and every route meets its target.
    No cheaper order meets every target.

    """
  expect_report(file, report)
}

test "max counts the reserved circuits" with scenarios {
  file = """
    trunk a installed=20 reserved=2 module=1 price=1000 max=32
    trunk b installed=20 module=1 price=7300
    trunk c installed=24 module=4 price=9100 max=40
    route long via=a,b,c traffic=20 target=1.5%
    """
  report = """
    Order for  Modules  Circuits  SEK each        SEK
    a               12        12   1000.00   12000.00
    b               12        12   7300.00   87600.00
    c                2         8   9100.00   18200.00
    Total                                   117800.00

    Trunk  Installed  Planned  Reserved  Erlangs   Ordinary   Priority
    a             20       32         2    19.88  0.796040%  0.000000%
    b             20       32         0    19.78  0.295832%  0.295832%
    c             24       32         0    19.78  0.295832%  0.295832%

    Route  Class     Erlangs       Today    Planned  Target
    long   ordinary    20.00  24.316409%  1.382126%    1.5%

    Plan accepted: the calculation converged, and every route meets its target.
    No cheaper order meets every target.

    """
  expect_report(file, report)
}

test "max is the same in every hour" with scenarios {
  file = """
    hour day
    hour evening
    trunk north installed=60 module=30 price=39000
    trunk south installed=30 module=30 price=31000 max=60
    route through via=north,south traffic=20 target=1%
    route up via=north traffic=day:25,evening:10 target=2%
    route down via=south traffic=day:25.5,evening:26 target=2%
    """
  report = """
    Order for  Modules  Circuits  SEK each       SEK  Needed for
    north            1        30  39000.00  39000.00  day
    south            1        30  31000.00  31000.00  day,evening
    Total                                   70000.00

    Hour day

    Trunk  Installed  Planned  Reserved  Erlangs   Ordinary   Priority
    north         60       90         0    44.87  0.000000%  0.000000%
    south         30       60         0    45.50  0.641511%  0.641511%

    Route    Class     Erlangs       Today    Planned  Target
    through  ordinary    20.00  37.362264%  0.641512%      1%
    up       ordinary    25.00   0.017519%  0.000000%      2%
    down     ordinary    25.50  37.351288%  0.641511%      2%

    Hour evening

    Trunk  Installed  Planned  Reserved  Erlangs   Ordinary   Priority
    north         60       90         0    29.85  0.000000%  0.000000%
    south         30       60         0    46.00  0.752236%  0.752236%

    Route    Class     Erlangs       Today    Planned  Target
    through  ordinary    20.00  37.964829%  0.752236%      1%
    up       ordinary    10.00   0.000000%  0.000000%      2%
    down     ordinary    26.00  37.964829%  0.752236%      2%

    Plan accepted: the calculation converged, and every route meets its target.
    No cheaper order meets every target.

    """
  expect_report(file, report)
}

test "a max that isn't a whole number is refused" with scenarios {
  file = """
    trunk north installed=60 module=30 price=39000
    trunk south installed=30 module=30 price=31000 max=90.5
    route through via=north,south traffic=20 target=1%
    route up via=north traffic=25 target=2%
    route down via=south traffic=25.5 target=2%
    """
  mistake = "line 2: trunk south: max must be a whole number of circuits, "
    + "from 0 to 4294967295, but is \"90.5\""
  expect_refused(file, mistake)
}

test "a max that is a list is refused" with scenarios {
  file = """
    hour day
    hour evening
    trunk north installed=60 module=30 price=39000 max=day:90,evening:120
    trunk south installed=30 module=30 price=31000
    route through via=north,south traffic=20 target=1%
    route up via=north traffic=25 target=2%
    route down via=south traffic=25.5 target=2%
    """
  mistake = "line 3: trunk north: max must be a whole number of circuits, "
    + "from 0 to 4294967295, but is \"day:90,evening:120\""
  expect_refused(file, mistake)
}

const cramped = """
  trunk a installed=30 max=30 module=30 price=1
  trunk b installed=30 max=59 module=30 price=1
  route easy via=a traffic=0 target=100%
  route hard via=a,b traffic=20 target=1.55%
  """

test "prints no plan if no order fits, and names the route" with scenarios {
  by_hour = "hour day\nhour evening\n" + cramped.replace("1.55%", "day:2%,evening:1%")
  (options, file, ending) = each(
    ("", "{cramped}", ". No order that fits meets every target."),
    ("", by_hour, " in hour evening. No order that fits meets every target."),
    ("--effort 0", "{cramped}", ". More --effort or --max-iterations may find an order that fits."),
  )
  reason = "the search reached max with route hard still over its target{ending}"
  expect_no_plan(file, reason, options)
}

test "doesn't blame max for a miss in a calculation that didn't converge" with scenarios {
  file = cramped.replace("1.55%", "1.57%")
  reason = "the calculation didn't converge with --max-iterations 1"
  expect_no_plan(file, reason, "--max-iterations 1")
  expect run_on(file).exit_code == 0
}

test "a price with a point between its thousands is refused" with scenarios {
  (file, place, price) = each(
    (
      """
        trunk a installed=30 module=1 price=1.500
        trunk b installed=30 module=1 price=900
        route x via=a,b traffic=40 target=2%
        """,
      "line 1: trunk a",
      "1.500",
    ),
    (
      """
        trunk north installed=60 module=30 price=39000.50
        trunk south installed=30 module=30 price=48.000
        route through via=north,south traffic=40 target=1%
        """,
      "line 2: trunk south",
      "48.000",
    ),
  )
  mistake = "{place}: price must be kronor above 0 with at most two decimals, "
    + "such as 42000.50, but is \"{price}\""
  expect_refused(file, mistake)
}

test "zeros may end a price's two decimals, and traffic and targets may have more" with scenarios {
  file = """
    trunk a installed=30 module=1 price=1500.00
    trunk b installed=30 module=1 price=900.0
    route x via=a,b traffic=40.000 target=2.000%
    """
  report = """
    Order for  Modules  Circuits  SEK each       SEK
    a               22        22   1500.00  33000.00
    b               22        22    900.00  19800.00
    Total                                   52800.00

    Trunk  Installed  Planned  Reserved  Erlangs   Ordinary   Priority
    a             30       52         0    39.61  0.971817%  0.971817%
    b             30       52         0    39.61  0.971817%  0.971817%

    Route  Class     Erlangs       Today    Planned  Target
    x      ordinary    40.00  32.939757%  1.934190%      2%

    Plan accepted: the calculation converged, and every route meets its target.
    No cheaper order meets every target.

    """
  expect_report(file, report)
}

test "a route that is exactly on its target needs no module" with scenarios {
  file = """
    trunk t installed=1 module=1 price=1
    trunk u installed=1 max=1 module=1 price=1
    trunk v installed=1 module=30 price=31000
    route r via=t traffic=1.5 target=60%
    route s via=u traffic=19 target=95%
    route w via=v traffic=0.28 target=21.875%
    """
  report = """
    Nothing to order: the installed circuits are enough.

    Trunk  Installed  Planned  Reserved  Erlangs    Ordinary    Priority
    t              1        1         0     1.50  60.000000%  60.000000%
    u              1        1         0    19.00  95.000000%  95.000000%
    v              1        1         0     0.28  21.875000%  21.875000%

    Route  Class     Erlangs       Today     Planned   Target
    r      ordinary     1.50  60.000000%  60.000000%      60%
    s      ordinary    19.00  95.000000%  95.000000%      95%
    w      ordinary     0.28  21.875000%  21.875000%  21.875%

    Plan accepted: the calculation converged, and every route meets its target.
    No cheaper order meets every target.

    """
  expect_report(file, report)
}

test "an hour that would be exactly on its target doesn't need the module" with scenarios {
  file = """
    hour day
    hour evening
    trunk t installed=1 module=1 price=1
    route r via=t traffic=day:1.5,evening:2 target=60%
    """
  report = """
    Order for  Modules  Circuits  SEK each   SEK  Needed for
    t                1         1      1.00  1.00  evening
    Total                                   1.00

    Hour day

    Trunk  Installed  Planned  Reserved  Erlangs    Ordinary    Priority
    t              1        2         0     1.50  31.034483%  31.034483%

    Route  Class     Erlangs       Today     Planned  Target
    r      ordinary     1.50  60.000000%  31.034483%     60%

    Hour evening

    Trunk  Installed  Planned  Reserved  Erlangs    Ordinary    Priority
    t              1        2         0     2.00  40.000000%  40.000000%

    Route  Class     Erlangs       Today     Planned  Target
    r      ordinary     2.00  66.666667%  40.000000%     60%

    Plan accepted: the calculation converged, and every route meets its target.
    No cheaper order meets every target.

    """
  expect_report(file, report)
}

test "a route that is over its target by 1.6e-11 does need one" with scenarios {
  file = """
    trunk t installed=1 module=1 price=1
    route r via=t traffic=1.5000000001 target=60%
    """
  report = """
    Order for  Modules  Circuits  SEK each   SEK
    t                1         1      1.00  1.00
    Total                                   1.00

    Trunk  Installed  Planned  Reserved  Erlangs    Ordinary    Priority
    t              1        2         0     1.50  31.034483%  31.034483%

    Route  Class     Erlangs       Today     Planned  Target
    r      ordinary     1.50  60.000000%  31.034483%     60%

    Plan accepted: the calculation converged, and every route meets its target.
    No cheaper order meets every target.

    """
  expect_report(file, report)
}

test "a route that is exactly on its target on a full trunk gets its plan" with scenarios {
  file = "trunk t installed=1 max=1 module=1 price=1\nroute r via=t traffic=1.5 target=60%"
  expect run_on(file).stdout.starts_with("Nothing to order")
}
