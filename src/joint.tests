import ./fixed_point
import ./samples

// One erlang is blocked 50% of the time on one circuit, and 6.25% on three.
const easy = "trunk t installed=1 module=2 price=10.50\nroute r via=t traffic=1 target=50%"

test "an order has to meet the targets of every hour, whichever comes first" {
  hard = each(
    easy.replace("50%", "49%"),
    easy.replace("traffic=1", "traffic=2"),
    easy.replace("traffic=1", "traffic=0").replace("module", "reserved=1 module"),
  )
  var files: List<Text> = [easy, easy]
  files.insert(each(0..=2), hard)
  hours = samples.hours_of(files)
  expect accept(hours, [0], 10) fails :misses_target
  expect accept(hours, [1], 10).cost() == 1050
}

test "each hour has to converge, and gets all the iterations for itself" {
  busy = """
    trunk a installed=1 module=1 price=1
    trunk b installed=1 module=1 price=1
    route r via=a,b traffic=1 target=100%
    """
  hours = samples.hours_of([busy.replace("traffic=1", "traffic=0"), busy, busy])
  enough = fixed_point.solve(hours.networks[1], [1, 1], 100).iterations
  expect accept(hours, [0, 0], enough).cost() == 0
  expect accept(hours, [0, 0], enough - 1) fails :not_converged
}

test "a trunk may be planned exactly up to its ceiling, and no further" {
  (ceiling, most) = each((1, 0), (2, 0), (3, 1), (4, 1), (5, 2), (4_294_967_295, 2_147_483_647))
  hours = samples.with_ceilings(samples.hours_of([easy, easy]), [u32(ceiling)])
  expect accept(hours, [Size(most)], 10).order == [most]
  expect accept(hours, [Size(most + 1)], 10) fails :over_max
}
