import ./samples

// For a test that wants a stage cut off sooner than any --effort would.
pub fn of_work(work: i128) -> Budget { Budget { work_left: work } }

test "more effort than the default gives every stage more, and less only cuts the exhaustive one" {
  (stage, effort, work) = each(
    (Stage.exchanging, each(0, 300), 150_000_000),
    (Stage.exchanging, 900, 450_000_000),
    (Stage.holding_back, each(0, 300), 3_000_000_000),
    (Stage.holding_back, 900, 9_000_000_000),
    (Stage.exhaustive, 0, 0),
    (Stage.exhaustive, 300, 300_000_000),
    (Stage.exhaustive, 900, 900_000_000),
  )
  expect Budget(stage, u32(effort)) == of_work(work)
}

// An iteration visits about 20 * (9 + 1) states, and one route.
const file = "trunk t installed=80 module=1 price=1\nroute r via=t traffic=1 target=1%"

test "a budget lasts for as many iterations as it has work for, and each hour gets as much" {
  iterations = each(300, 900)
  is_by_trunk = each(false, true)
  hours = samples.hours_of(List.filled(each(1, 3), "{file}"))
  var left = of_work(201 * iterations)
  for _ in 0..iterations {
    expect not left.is_spent()
    if is_by_trunk {
      left.charge_for_trunk(hours, 0, 1)
    } else {
      left.charge(hours, [1], hours.networks.size)
    }
  }

  expect left.is_spent()
}
