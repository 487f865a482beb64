import ./input
import ./model

test "leaves a cheap trunk small, so that a full one isn't swamped" {
  hours = input.parse("""
    trunk full installed=30 max=30 module=30 price=1
    trunk cheap installed=10 module=30 price=1
    trunk dear installed=10 module=30 price=1000
    route local via=full traffic=11 target=1%
    route feeding via=cheap,full traffic=10 target=40%
    route across via=cheap,dear traffic=0.1 target=30%
    route other via=dear traffic=10 target=40%
    """)
  expect model.worst_excess(hours, [0, 1, each(0, 1)]) > 0.0
  expect search.find_plan(hours, 10_000, 0).plan.order == [0, 0, 1]
}

test "holds back by less than a step, where only a few sizes will do" {
  hours = input.parse("""
    trunk full installed=10000 max=10000 module=1 price=1
    trunk feeder installed=0 module=1 price=1
    route local via=full traffic=5500 target=1%
    route feeding via=feeder,full traffic=5000 target=10.3%
    """)
  found = search.find_plan(hours, 10_000, 0).plan
  expect model.worst_excess(hours, found.order) <= 0.0
  expect model.worst_excess(hours, [0, found.order[1] + 5]) > 0.0
}
