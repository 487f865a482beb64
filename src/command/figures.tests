// Every cell of the command's report, compared with the model.
import server/scenarios
import /src/busy_hours { BusyHours }
import /src/input
import /src/main { run_on }
import /src/model
import /src/network { Network }
import /src/samples { UpTo6 }

// The cells of the table whose heading begins with `title`, without that heading.
fn rows_of(printed: Str, title: Str) -> List<List<Text>> {
  block = printed.split_text("\n\n").first_where(part => part.starts_with(title)) else return []
  block.lines()[1..].map(line => line.words().map(word => "{word}"))
}

fn number_in(cell: Str) -> F64 { cell.to_float() else panic("{cell} isn't a number") }

fn percent_in(cell: Str) -> F64 {
  number_in(cell.strip_suffix("%") else panic("{cell} has no %"))
}

// These allow half of the last digit, and a little for the model's own error.
fn shows_erlangs(cell: Str, erlangs: F64) -> Bool { (number_in(cell) - erlangs).abs() < 0.005001 }
fn shows_chance(cell: Str, chance: F64) -> Bool { (percent_in(cell) - 100.0 * chance).abs() < 6e-7 }

// The modules that the order list tells the engineer to buy, once its cells have been checked.
fn printed_order(printed: Str, hours: BusyHours) -> List<Size> {
  rows = rows_of(printed, "Order for")
  var order = List<Size>(), expected = List<List<Text>>(), total: network.Kronor = 0
  for trunk in hours.trunks {
    row = rows.first_where(cells => cells[0] == trunk.name)
    modules = if row is some(cells) { cells[1].to_int() else panic("not a count") } else { 0 }
    order.push(Size(modules))
    if modules == 0 { continue }
    cost = trunk.price * modules
    total += cost
    expected.push([
      trunk.name,
      "{modules}",
      "{modules * trunk.module_size}",
      "{trunk.price}",
      "{cost}",
    ])
  }

  if hours.are_named() {
    for row, trunk in hours.trunk_positions().filter(at => order[at] > 0) {
      expected[row].push(
        model.needed_for(hours, order, trunk).map(hour => hours.names[hour]).join(",")
      )
    }
  }

  if total > 0 { expected.push(["Total", "{total}"]) }
  expect rows == expected
  expect printed.starts_with("Nothing to order") == rows.is_empty()
  order
}

// Installs the printed order in the model, and compares every cell of the report with that.
fn expect_true_report(file: Str) {
  ran = run_on(file, "--effort 1")
  expect ran.exit_code == 0
  expect not ran.stdout.contains(" \n")

  hours = input.parse(file)
  order = printed_order(ran.stdout, hours)
  sections = ran.stdout.split_text("\nHour ").map(section => "{section}")
  expect sections[1..].map(section => "{section.lines()[0]}") == hours.names
  for hour, section in sections.last_items(hours.networks.size) {
    expect_true_tables(section, hours.networks[hour], order)
  }
}

fn expect_true_tables(printed: Str, network: Network, order: [Size]) {
  circuits = model.circuits_with(network, order)
  planned = model.solve(network, circuits)
  today = model.solve(network, network.trunks.map(trunk => Size(trunk.installed)))

  trunk_rows = rows_of(printed, "Trunk")
  expect trunk_rows.size == network.trunks.size
  for at, trunk in network.trunks {
    row = trunk_rows[at]
    expect row[..4] == [trunk.name, "{trunk.installed}", "{circuits[at]}", "{network.reserved[at]}"]
    expect shows_erlangs(row[4], planned.trunk_traffic[at].0 + planned.trunk_traffic[at].1)
    expect shows_chance(row[5], planned.trunk_blocking[at].0)
    expect shows_chance(row[6], planned.trunk_blocking[at].1)
  }

  route_rows = rows_of(printed, "Route")
  expect route_rows.size == network.routes.size
  for at, route in network.routes {
    row = route_rows[at]
    expect row[0] == route.name and row[1] == route.class.name
    expect shows_erlangs(row[2], route.traffic)
    expect shows_chance(row[3], today.route_blocking[at])
    expect shows_chance(row[4], planned.route_blocking[at])
    expect percent_in(row[5]) == number_in("{route.target}")
    expect percent_in(row[4]) <= percent_in(row[5])
  }
}

test "every printed figure is the model's" (seed: u64, trunks: UpTo6, routes: UpTo6)
    with scenarios {
  expect_true_report(samples.random_file(seed, trunks, routes + 2))
}

test "the printed figures are the model's where thinning and a reserve both show" with scenarios {
  expect_true_report("""
    trunk a installed=12 reserved=2 module=4 price=10.05
    trunk b installed=6 reserved=1 module=3 price=7.50
    trunk c installed=20 module=5 price=1
    route long via=a,b,c traffic=14 target=40%
    route alarm via=b,a traffic=4 target=7.5% class=priority
    route local via=c traffic=9 target=12.345678%
    """)
}

test "the printed figures of several hours are the model's" (
  seed: u64,
  trunks: UpTo6,
  routes: UpTo6,
  count: UpTo6,
) with scenarios {
  files = samples.variations(seed, samples.random_file(seed, trunks, routes), count)
  expect_true_report(samples.merged(seed, files))
}
