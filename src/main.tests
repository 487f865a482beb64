// These tests run the real main on a simulated machine.
import server/scenarios { CommandResult, run_command }
import ./model
import ./network { Network }
import ./samples

type Few = Int where 1 <= it <= 6

// Erlang B for 1 erlang is 1/2 on one circuit, 1/16 on three and 1/326 on five.
const small = """
  trunk växjö installed=1 module=2 price=1000.25
  trunk spare installed=30 reserved=30 module=30 price=5
  route local via=växjö traffic=1 target=1%
  """

const overloaded = """
  trunk a installed=100 module=1000 price=1
  trunk b installed=100 module=1000 price=1
  route r via=a,b traffic=500 target=1%
  """

fn with_tool(scene: fn()) {
  scenarios.run(main, autostart: false, files: [("small", small)], scene)
}

test "prints the order list and each route's blocking" with scenarios {
  stdout = """
    Order for  Modules  Circuits  SEK each      SEK
    växjö            2         4   1000.25  2000.50
    Total                                   2000.50

    Trunk  Installed  Planned  Reserved  Erlangs     Ordinary   Priority
    växjö          1        5         0     1.00    0.306748%  0.306748%
    spare         30       30        30     0.00  100.000000%  0.000000%

    Route  Class     Erlangs       Today    Planned  Target
    local  ordinary     1.00  50.000000%  0.306748%      1%

    Plan accepted: the calculation converged, and every route meets its target.
    No cheaper order meets every target.

    """
  with_tool(() => {
    expect run_command("small") == CommandResult { stdout }
    expect run_command("-", input: small) == CommandResult { stdout }
  })
}

test "says when there's nothing to order" with scenarios {
  with_tool(() => {
    expect run_command("-", input: small.replace("1%", "50%")).stdout
      .starts_with("Nothing to order")
  })
}

test "says when a cheaper order hasn't been ruled out" with scenarios {
  with_tool(() => {
    run = run_command("- --effort 0", input: overloaded.replace("500", "84"))
    expect run.exit_code == 0 and run.stdout.ends_with("may find a cheaper order.\n")
  })
}

test "prints no plan if the calculation doesn't converge" with scenarios {
  stderr = "trunks: no plan: the calculation didn't converge with --max-iterations 3\n"
  with_tool(() => {
    expect run_command("- --max-iterations 3", input: overloaded.replace("1%", "100%"))
      == CommandResult { exit_code: 1, stderr }
  })
}

// Two equal trunks in a row that both block heavily are the slowest case to solve.
test "more iterations give a plan where the default is too few" with scenarios {
  twins = overloaded
    .replace("installed=100 module=1000", "installed=0 module=30")
    .replace("traffic=500 target=1%", "traffic=20000 target=50%")
  with_tool(() => {
    expect run_command("- --effort 0", input: twins).exit_code == 1
    expect run_command("- --effort 0 --max-iterations 20000", input: twins).exit_code == 0
  })
}

test "gives no figure for today if only the plan converges" with scenarios {
  with_tool(() => {
    run = run_command("- --max-iterations 3", input: overloaded)
    expect run.exit_code == 0
    expect run.stdout.contains("500.00      ?  0.000000%      1%\n?: the calculation didn't")
  })
}

test "bad input exits with 2" with scenarios {
  with_tool(() => {
    expect run_command("x")
      == CommandResult { exit_code: 2, stderr: "trunks: \"x\": no such file or folder\n" }
    expect run_command("-", input: small.replace("via=växjö", "via=malmö")) == CommandResult {
      exit_code: 2,
      stderr: "trunks: line 3: route local: no trunk is named malmö\n",
    }

    expect run_command("-", input: "")
      == CommandResult { exit_code: 2, stderr: "trunks: the file lists no routes\n" }
    expect run_command("small --max-iterations 0").exit_code == 2
  })
}

// The cells of the table whose heading begins with `title`, without that heading.
fn rows_of(printed: Str, title: Str) -> List<List<Text>> {
  block = printed.split_text("\n\n").first_where(part => part.starts_with(title)) else return []
  block.lines()[1..].map(line => line.words().map(word => "{word}"))
}

fn number_in(cell: Str) -> F64 { cell.to_float() else panic("{cell} isn't a number") }

fn percent_in(cell: Str) -> F64 {
  number_in(cell.strip_suffix("%") else panic("{cell} has no %"))
}

// These allow half of the last digit, and a little for the model's own error.
fn shows_erlangs(cell: Str, erlangs: F64) -> Bool { (number_in(cell) - erlangs).abs() < 0.005001 }
fn shows_chance(cell: Str, chance: F64) -> Bool { (percent_in(cell) - 100.0 * chance).abs() < 6e-7 }

// The modules that the order list tells the engineer to buy, once its sums have been checked.
fn printed_order(printed: Str, network: Network) -> List<Size> {
  rows = rows_of(printed, "Order for")
  var order = List<Size>(), expected = List<List<Text>>(), total: network.Kronor = 0
  for trunk in network.trunks {
    row = rows.first_where(cells => cells[0] == trunk.name)
    modules = if row is some(cells) { cells[1].to_int() else panic("not a count") } else { 0 }
    order.push(Size(modules))
    if modules == 0 { continue }
    cost = trunk.price * modules
    total += cost
    expected.push([
      trunk.name,
      "{modules}",
      "{modules * trunk.module_size}",
      "{trunk.price}",
      "{cost}",
    ])
  }

  if total > 0 { expected.push(["Total", "{total}"]) }
  expect rows == expected
  expect printed.starts_with("Nothing to order") == rows.is_empty()
  order
}

// Installs the printed order in the model, and compares every cell of the report with that.
fn expect_true_report(file: Str) {
  run = run_command("- --effort 1", input: file)
  expect run.exit_code == 0

  network = samples.network_of(file)
  circuits = model.circuits_with(network, printed_order(run.stdout, network))
  planned = model.solve(network, circuits)
  today = model.solve(network, network.trunks.map(trunk => Size(trunk.installed)))

  trunk_rows = rows_of(run.stdout, "Trunk")
  expect trunk_rows.size == network.trunks.size
  for at, trunk in network.trunks {
    row = trunk_rows[at]
    expect row[..4] == [trunk.name, "{trunk.installed}", "{circuits[at]}", "{network.reserved[at]}"]
    expect shows_erlangs(row[4], planned.trunk_traffic[at].0 + planned.trunk_traffic[at].1)
    expect shows_chance(row[5], planned.trunk_blocking[at].0)
    expect shows_chance(row[6], planned.trunk_blocking[at].1)
  }

  route_rows = rows_of(run.stdout, "Route")
  expect route_rows.size == network.routes.size
  for at, route in network.routes {
    row = route_rows[at]
    expect row[0] == route.name and row[1] == route.class.name
    expect shows_erlangs(row[2], route.traffic)
    expect shows_chance(row[3], today.route_blocking[at])
    expect shows_chance(row[4], planned.route_blocking[at])
    expect percent_in(row[5]) == number_in("{route.target}")
    expect percent_in(row[4]) <= percent_in(row[5])
  }
}

test "every printed figure is the model's" (seed: u64, trunks: Few, routes: Few) with scenarios {
  with_tool(() => expect_true_report(samples.random_file(seed, trunks, routes + 2)))
}

test "so are the figures where thinning and a reserve both show clearly" with scenarios {
  with_tool(() => expect_true_report("""
    trunk a installed=12 reserved=2 module=4 price=10.05
    trunk b installed=6 reserved=1 module=3 price=7.50
    trunk c installed=20 module=5 price=1
    route long via=a,b,c traffic=14 target=40%
    route alarm via=b,a traffic=4 target=7.5% class=priority
    route local via=c traffic=9 target=12.345678%
    """))
}
