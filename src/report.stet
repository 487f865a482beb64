// Lays out an accepted plan for the engineer.
import unicode
import ./fixed_point { Solution }
import ./network { Percent }
import ./plan { Plan }

// `today` is the solution for the installed circuits alone.
pub fn text(accepted: Plan, is_cheapest: Bool, today: Solution) -> Text {
  [
    order_list(accepted),
    trunk_table(accepted),
    route_table(accepted, today),
    verdict(is_cheapest),
  ].join("\n")
}

fn order_list(accepted: Plan) -> Text {
  if accepted.order.all(modules => modules == 0) {
    return "Nothing to order: the installed circuits are enough.\n"
  }

  var rows: List<List<Text>> = [["Order for", "Modules", "Circuits", "SEK each", "SEK"]]
  for at, trunk in accepted.network.trunks {
    modules = accepted.order[at]
    if modules == 0 { continue }
    rows.push([
      trunk.name,
      "{modules}",
      "{modules * trunk.module_size}",
      kronor(trunk.cost_of(1)),
      kronor(trunk.cost_of(modules)),
    ])
  }

  rows.push(["Total", "", "", "", kronor(accepted.cost())])
  unicode.format_table(rows, [:left, :right, :right, :right, :right])
}

fn trunk_table(accepted: Plan) -> Text {
  var rows: List<List<Text>> = [
    ["Trunk", "Installed", "Planned", "Reserved", "Erlangs", "Ordinary", "Priority"],
  ]
  for at, trunk in accepted.network.trunks {
    load = fixed_point.offered_load(accepted.network, accepted.blocking, at)
    rows.push([
      trunk.name,
      "{trunk.installed}",
      "{accepted.circuits[at]}",
      "{trunk.reserved}",
      load.total().to_fixed(2),
      percent(accepted.blocking[at].ordinary),
      percent(accepted.blocking[at].priority),
    ])
  }

  unicode.format_table(rows, [:left, :right, :right, :right, :right, :right, :right])
}

fn route_table(accepted: Plan, today: Solution) -> Text {
  var rows: List<List<Text>> = [["Route", "Class", "Erlangs", "Today", "Planned", "Target"]]
  for route in accepted.network.routes {
    rows.push([
      route.name,
      route.class.name,
      route.traffic.to_fixed(2),
      if today.has_converged {
        percent(fixed_point.route_blocking(route, today.blocking))
      } else {
        "?"
      },
      percent(fixed_point.route_blocking(route, accepted.blocking)),
      "{route.target.text().without_trailing_zeros()}%",
    ])
  }

  var lines = unicode.format_table(rows, [:left, :left, :right, :right, :right, :right])
  if not today.has_converged {
    lines += "?: the calculation didn't converge for today's circuits.\n"
  }

  lines
}

fn verdict(is_cheapest: Bool) -> Text {
  price = if is_cheapest {
    "No cheaper order meets every target."
  } else {
    "No single module can be trimmed. More --effort or --max-iterations may find a cheaper order."
  }

  "Plan accepted: the calculation converged, and every route meets its target.\n{price}\n"
}

// With as many decimals as a target can have, so that rounding never shows a route above its
// target.
fn percent(chance: F64) -> Text { "{(chance * 100.0).to_fixed(Percent.places)}%" }

fn kronor(ore: i128) -> Text { "{ore / 100}.{Int(ore % 100).zero_pad(2)}" }

expect kronor(5) == "0.05" and kronor(4_200_050) == "42000.50"
expect percent(1e-8) == "0.000001%" and percent(1.0) == "100.000000%"
