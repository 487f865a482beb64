import ./model
import ./samples { UpTo6 }

// One route over `length` equal trunks.
fn chain(length: Size, circuits: Size, traffic: Int) -> Network {
  names = List.filled_by(length, at => "t{at}")
  trunks = names.map(name => "trunk {name} installed={circuits} module=1 price=1\n").join("")
  samples.network_of("{trunks}route r via={names.join(",")} traffic={traffic} target=1%")
}

test "two single circuits in a row solve b = (1 - b) / (2 - b)" {
  network = chain(2, 1, 1)
  solution = solve(network, network.installed(), 100)
  b = (3.0 - 5.0.sqrt()) / 2.0
  expect solution.has_converged
  expect solution.blocking.all(trunk => (trunk.ordinary - b).abs() < 1e-11)
  expect (route_blocking(network.routes[0], solution.blocking) - b * (2.0 - b)).abs() < 1e-11
}

test "a long overloaded route converges, but not in three iterations" {
  network = chain(8, 100, 1000)
  expect solve(network, network.installed(), default_iterations).has_converged
  expect not solve(network, network.installed(), 3).has_converged
}

test "a solution that is slightly off for one trunk and class isn't a fixed point" {
  network = chain(3, 10, 8)
  var blocking = solve(network, network.installed(), 100).blocking
  expect is_fixed_point(network, network.installed(), blocking)
  blocking[each(0..3)].add(each(erlang.Class.all), each(1e-11, -1e-11, F64.nan()))
  expect not is_fixed_point(network, network.installed(), blocking)
}

test "a chance below 0 isn't a fixed point, however close it is" {
  network = chain(1, 10, 0)
  expect is_fixed_point(network, [10], [ByClass {}])
  expect not is_fixed_point(network, [10], [ByClass { priority: -1e-13 }])
}

test "each route's blocking is the model's" (seed: u64, trunks: UpTo6, routes: UpTo6) {
  network = samples.random_hours(seed, trunks, routes).networks[0]
  solution = solve(network, network.installed(), default_iterations)
  expect solution.has_converged
  for at, expected in model.solve(network, network.installed()).route_blocking {
    expect (route_blocking(network.routes[at], solution.blocking) - expected).abs() < 1e-9
  }
}

test "thousands of random networks all converge" {
  for seed in 0..5000 {
    network = samples.random_hours(u64(seed), 2 + seed % 7, 2 + seed % 23).networks[0]
    expect solve(network, network.installed(), default_iterations).has_converged
  }
}
