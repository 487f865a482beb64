import ./input
import ./plan
import ./samples

type Few = Int where 1 <= it <= 5

test "finds the smallest count that is enough" (needed: u32) {
  expect smallest_where(count => count >= needed) == needed
}

test "20 erlangs at 1% need 30 circuits, on top of the reserve" {
  network = input.parse("""
    trunk t installed=10 reserved=5 module=1 price=1
    trunk unused installed=0 module=1 price=1
    route r via=t traffic=20 target=1%
    """)
  expect least_order(network) == [25, 0]
}

test "no order below the bound is accepted" (seed: u64, trunks: Few, routes: Few, extra: [u8; 5]) {
  network = samples.random_network(seed, trunks, routes)
  least = least_order(network)
  for trunk, modules in least {
    if modules == 0 { continue }
    var order = List.filled_by(trunks, at => Size(least[at] + extra[at]))
    order[trunk] = modules - 1
    expect plan.accept(network, order, 10_000) fails :misses_target
  }
}
