import ./fixed_point { default_iterations }
import ./input
import ./joint
import ./samples
import ./search { order_for }

// One erlang in all, which is blocked 50% of the time on one circuit, and 6.25% on three.
fn shared_trunk(second_target: Str) -> Network {
  samples.network_of("""
    trunk t installed=1 module=2 price=10.50
    route first via=t traffic=0.5 target=50%
    route second via=t traffic=0.5 target={second_target}
    """)
}

test "a route that is exactly on its target meets it" {
  network = shared_trunk("50%")
  expect accept(network, [0], 10).circuits == [1]
}

test "each route is held to its own target" {
  network = shared_trunk("49.999999%")
  expect accept(network, [0], 10) fails :misses_target

  plan = accept(network, [1], 10)
  expect plan.circuits == [3] and cost_of(network.trunks, plan.order) == 1050
  expect (plan.blocking[0].ordinary - 0.0625).abs() < 1e-15
}

test "an order that meets every target is still rejected until it converges" {
  network = samples.network_of("""
    trunk a installed=1 module=1 price=1
    trunk b installed=1 module=1 price=1
    route r via=a,b traffic=1 target=100%
    """)
  expect accept(network, [0, 0], 2) fails :not_converged
  expect accept(network, [0, 0], 100).order == [0, 0]
}

test "a trunk that is all reserved carries priority calls and no others" {
  text = "trunk t installed=30 reserved=30 module=30 price=1\nroute r via=t traffic=1 target=99%"
  ordinary = samples.network_of(text)
  priority = samples.network_of("{text} class=priority")
  expect accept(ordinary, [0], 10) fails :misses_target
  expect accept(priority, [0], 10).order == [0]
}

// Circuits, the erlangs that reach them and the percentage that Erlang B then blocks, all exact.
const exact_cases: List<(Int, F64, F64)> = [
  (1, 0.25, 20.0),
  (1, 0.28, 21.875),
  (1, 0.6, 37.5),
  (1, 1.0, 50.0),
  (1, 1.5, 60.0),
  (1, 4.0, 80.0),
  (1, 9.0, 90.0),
  (1, 19.0, 95.0),
  (1, 99.0, 99.0),
  (2, 1.0, 20.0),
  (2, 2.0, 40.0),
  (2, 4.5, 64.8),
  (2, 6.0, 72.0),
  (3, 1.0, 6.25),
]

// The cases in a row, with one route through them all. Each has a local route that makes up the
// rest of its erlangs, and whose target is `short` millionths of a percent under its blocking.
fn tied_file(cases: [(Int, F64, F64)], short: Int) -> Text {
  var passing = 1.0, least_carried = F64.infinity(), file = ""
  for (_, erlangs, percent) in cases {
    passing *= 1.0 - percent / 100.0
    least_carried = min(least_carried, erlangs * (1.0 - percent / 100.0))
  }

  through = (least_carried / passing * 0.999).floor()
  for at, (circuits, erlangs, percent) in cases {
    local = erlangs - through * passing / (1.0 - percent / 100.0)
    target = (percent - F64(short) / 1e6).to_fixed(6)
    file += "trunk t{at} installed={circuits} module=1 price=1\n"
    file += "route r{at} via=t{at} traffic={local} target={target}%\n"
  }

  via = List.filled_by(cases.size, at => "t{at}").join(",")
  file + "route through via={via} traffic={through} target=100%"
}

test "routes that are exactly on their targets meet them, on trunks that thin each other too" (
  picks: [u8; 4],
) {
  cases = picks[..each(1..=4)].map(pick => exact_cases[Int(pick) % exact_cases.size])
  nothing = List.filled(cases.size, Size(0))
  expect order_for(tied_file(cases, 0)) == nothing
  expect joint.accept(
    input.parse(tied_file(cases, 1)),
    nothing,
    default_iterations,
  ) fails :misses_target
}

test "a route exactly on its target meets it when its calculation takes most of the iterations" {
  expect order_for(tied_file([(1, 999.0, 99.9), (1, 999.0, 99.9)], 0)) == [0, 0]
}
