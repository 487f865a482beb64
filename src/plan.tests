import ./samples

// One erlang in all, which is blocked 50% of the time on one circuit, and 6.25% on three.
fn shared_trunk(second_target: Str) -> Network {
  samples.network_of("""
    trunk t installed=1 module=2 price=10.50
    route first via=t traffic=0.5 target=50%
    route second via=t traffic=0.5 target={second_target}
    """)
}

test "a route that is exactly on its target meets it" {
  network = shared_trunk("50%")
  expect accept(network, [0], 10).circuits == [1]
}

test "each route is held to its own target" {
  network = shared_trunk("49.999999%")
  expect accept(network, [0], 10) fails :misses_target

  plan = accept(network, [1], 10)
  expect plan.circuits == [3] and cost_of(network.trunks, plan.order) == 1050
  expect (plan.blocking[0].ordinary - 0.0625).abs() < 1e-15
}

test "an order that meets every target is still rejected until it converges" {
  network = samples.network_of("""
    trunk a installed=1 module=1 price=1
    trunk b installed=1 module=1 price=1
    route r via=a,b traffic=1 target=100%
    """)
  expect accept(network, [0, 0], 2) fails :not_converged
  expect accept(network, [0, 0], 100).order == [0, 0]
}

test "a trunk that is all reserved carries priority calls and no others" {
  text = "trunk t installed=30 reserved=30 module=30 price=1\nroute r via=t traffic=1 target=99%"
  ordinary = samples.network_of(text)
  priority = samples.network_of("{text} class=priority")
  expect accept(ordinary, [0], 10) fails :misses_target
  expect accept(priority, [0], 10).order == [0]
}
