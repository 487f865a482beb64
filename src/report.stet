// Lays out an accepted plan for the engineer.
import unicode
import ./busy_hours { BusyHours }
import ./fixed_point { Solution }
import ./joint { JointPlan }
import ./needs { NeededFor }
import ./network { Network, Percent, Route }
import ./plan { Plan }
import ./textbook

// `today` has each hour's solution for the installed circuits alone. The order list has a column
// for `needed_for` if there is one.
pub fn text(
  accepted: JointPlan,
  is_cheapest: Bool,
  today: [Solution],
  needed_for: NeededFor?,
) -> Text {
  proved require are_for_today(accepted, today)

  // The last line calls the order the cheapest only if the search did.
  claim if is_cheapest {
    result.ends_with("No cheaper order meets every target.\n")
  } else {
    result.ends_with("may find a cheaper order.\n")
  }

  var parts: List<Text> = [order_list(accepted, needed_for)]
  for hour, planned in accepted.plans {
    if accepted.hours.are_named() { parts.push("Hour {accepted.hours.names[hour]}\n") }
    parts.push(trunk_table(planned))
    parts.push(route_table(planned, today[hour]))
  }

  parts.join("\n") + "\n" + verdict(is_cheapest)
}

pub spec fn are_for_today(accepted: JointPlan, today: [Solution]) -> Bool {
  today.size == accepted.plans.size
    and every hour, planned in accepted.plans { is_for_today(planned.network, today[hour]) }
}

pub spec fn is_for_today(network: Network, today: Solution) -> Bool {
  installed = network.trunks.map(trunk => Size(trunk.installed))
  not today.has_converged or textbook.is_solution(network, installed, today.blocking)
}

fn order_list(accepted: JointPlan, needed_for: NeededFor?) -> Text {
  if accepted.order.all(modules => modules == 0) {
    return "Nothing to order: the installed circuits are enough.\n"
  }

  unicode.format_table(order_rows(accepted, needed_for), [
    :left,
    :right,
    :right,
    :right,
    :right,
    :left,
  ])
}

fn order_rows(accepted: JointPlan, needed_for: NeededFor?) -> List<List<Text>> {
  // Every module of the plan is on the list, and the total is what they cost.
  claim every at, modules in accepted.order {
    if modules > 0 { result.has(order_row(accepted, needed_for, at)) }
  }

  claim result.size == accepted.order.count(modules => modules > 0) + 2
  claim result[result.size - 1][4] == kronor(plan.exact_cost(accepted.hours.trunks, accepted.order))

  var heading: List<Text> = ["Order for", "Modules", "Circuits", "SEK each", "SEK"]
  if needed_for is not none { heading.push("Needed for") }

  var rows: List<List<Text>> = [heading]
  for at, modules in accepted.order {
    if modules > 0 { rows.push(order_row(accepted, needed_for, at)) }
  }

  rows.push(["Total", "", "", "", kronor(accepted.cost())])
  rows
}

fn order_row(accepted: JointPlan, needed_for: NeededFor?, at: Size) -> List<Text> {
  require at < accepted.order.size

  // What is ordered is what the plan has beyond the installed circuits.
  spec ordered = accepted.hours.trunks[at]
  claim result.size == if needed_for is not none { 6 } else { 5 }
  claim result[0] == ordered.name and result[1] == "{accepted.order[at]}"
  claim every planned in accepted.plans {
    result[2].bytes == signed_decimal(planned.circuits[at] - ordered.installed)
  }

  claim result[4] == kronor(accepted.order[at] * ordered.price.units)
  claim if needed_for is some(listed) { result[5] == hour_names(accepted.hours, listed[at]) }

  trunk = accepted.hours.trunks[at]
  modules = accepted.order[at]
  var row: List<Text> = [
    trunk.name,
    "{modules}",
    "{modules * trunk.module_size}",
    kronor(trunk.cost_of(1)),
    kronor(trunk.cost_of(modules)),
  ]
  if needed_for is some(listed) { row.push(hour_names(accepted.hours, listed[at])) }
  row
}

fn hour_names(hours: BusyHours, positions: [Size]) -> Text {
  positions.map(hour => hours.names[hour]).join(",")
}

fn trunk_table(accepted: Plan) -> Text {
  var rows: List<List<Text>> = [
    ["Trunk", "Installed", "Planned", "Reserved", "Erlangs", "Ordinary", "Priority"],
  ]
  for at in 0..accepted.circuits.size { rows.push(trunk_row(accepted, at)) }
  unicode.format_table(rows, [:left, :right, :right, :right, :right, :right, :right])
}

fn trunk_row(accepted: Plan, at: Size) -> List<Text> {
  require at < accepted.circuits.size

  // It shows the trunk whose equation the plan solves, with the textbook's thinned traffic.
  spec chain = accepted.chain(at)
  claim result.size == 7 and result[0] == accepted.network.trunks[at].name
  claim result[2] == "{chain.circuits}" and result[3] == "{chain.reserved}"
  claim result[4] == erlangs(chain.ordinary + chain.priority)
  claim result[5] == percent(textbook.refusal(accepted.blocking, at, :ordinary))
  claim result[6] == percent(textbook.refusal(accepted.blocking, at, :priority))

  trunk = accepted.network.trunks[at]
  [
    trunk.name,
    "{trunk.installed}",
    "{accepted.circuits[at]}",
    "{accepted.network.reserved[at]}",
    erlangs(fixed_point.offered_load(accepted.network, accepted.blocking, at).total()),
    percent(accepted.blocking[at].ordinary),
    percent(accepted.blocking[at].priority),
  ]
}

fn route_table(accepted: Plan, today: Solution) -> Text {
  proved require is_for_today(accepted.network, today)

  var rows: List<List<Text>> = [["Route", "Class", "Erlangs", "Today", "Planned", "Target"]]
  for route in accepted.network.routes { rows.push(route_row(route, accepted, today)) }

  var lines = unicode.format_table(rows, [:left, :left, :right, :right, :right, :right])
  if not today.has_converged {
    lines += "?: the calculation didn't converge for today's circuits.\n"
  }

  lines
}

fn route_row(route: Route, accepted: Plan, today: Solution) -> List<Text> {
  claim result.size == 6 and result[0] == route.name
  claim result[4] == percent(fixed_point.route_blocking(route, accepted.blocking))

  // No figure is shown from a calculation that didn't converge.
  claim if today.has_converged {
    result[3] == percent(fixed_point.route_blocking(route, today.blocking))
  } else {
    result[3] == "?"
  }

  [
    route.name,
    route.class.name,
    erlangs(route.traffic),
    if today.has_converged {
      percent(fixed_point.route_blocking(route, today.blocking))
    } else {
      "?"
    },
    percent(fixed_point.route_blocking(route, accepted.blocking)),
    "{route.target.text().without_trailing_zeros()}%",
  ]
}

fn verdict(is_cheapest: Bool) -> Text {
  price = if is_cheapest {
    "No cheaper order meets every target."
  } else {
    "No single module can be trimmed. More --effort or --max-iterations may find a cheaper order."
  }

  "Plan accepted: the calculation converged, and every route meets its target.\n{price}\n"
}

fn erlangs(traffic: F64) -> Text { traffic.to_fixed(2) }

// With as many decimals as a target can have, so that rounding never shows a route above its
// target.
fn percent(chance: F64) -> Text { "{(chance * 100.0).to_fixed(Percent.places)}%" }

fn kronor(ore: i128) -> Text { "{ore / 100}.{Int(ore % 100).zero_pad(2)}" }

expect kronor(5) == "0.05" and kronor(4_200_050) == "42000.50"
expect percent(1e-8) == "0.000001%" and percent(1.0) == "100.000000%"
