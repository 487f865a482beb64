import ./samples

// An iteration visits about 20 * (9 + 1) states, and one route.
const file = "trunk t installed=80 module=1 price=1\nroute r via=t traffic=1 target=1%"

test "more effort than the default lasts longer, and each hour gets as much" {
  (effort, iterations) = each((0, 300), (300, 300), (900, 900))
  hours = samples.hours_of(List.filled(each(1, 3), "{file}"))
  var budget = Budget(u32(effort), 201)
  for _ in 0..iterations {
    expect not budget.is_spent()
    budget.charge(hours, [1], hours.networks.size)
  }

  expect budget.is_spent()
}
