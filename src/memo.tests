import ./fixed_point { default_iterations }
import ./samples { UpTo30 }

test "gives the plain solver's answer, to the last bit" (
  seed: u64,
  trunks: UpTo30,
  routes: UpTo30,
) {
  network = samples.random_hours(seed, trunks, routes).networks[0]
  var circuits = network.installed()
  known = Memo(network, circuits)
  circuits[routes % trunks] += 1
  limit: Size = each(2, default_iterations)
  expect solve(network, circuits, limit, known) == fixed_point.solve(network, circuits, limit)
}
