import ./samples

type Many = Int where 1 <= it <= 30

test "gives the plain solver's answer, to the last bit" (seed: u64, trunks: Many, routes: Many) {
  network = samples.random_hours(seed, trunks, routes).networks[0]
  var circuits = network.installed()
  known = Memo(network, circuits)
  circuits[routes % trunks] += 1
  limit: Size = each(2, 10_000)
  expect solve(network, circuits, limit, known) == fixed_point.solve(network, circuits, limit)
}
