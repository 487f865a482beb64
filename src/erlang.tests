import ./model

type Few = Int where 0 <= it <= 150
type Tenths = Int where 0 <= it <= 1500

fn load_of(ordinary: Tenths, priority: Tenths) -> ByClass {
  ByClass { ordinary: F64(ordinary) / 10.0, priority: F64(priority) / 10.0 }
}

fn erlang_b(circuits: Size, erlangs: F64) -> F64 {
  blocking(circuits, 0, ByClass { ordinary: erlangs }).ordinary
}

test "agrees with the published Erlang B table for 1% blocking" {
  (circuits, erlangs) = each((5, 1.361), (10, 4.461), (30, 20.337), (100, 84.064), (1000, 971.2))
  expect (erlang_b(circuits, erlangs) - 0.01).abs() < 1e-5
}

test "a case worked by hand: the states weigh 1, 2 and 1" {
  expect blocking(2, 1, load_of(10, 10)) == ByClass { ordinary: 0.75, priority: 0.25 }
}

test "a trunk with no circuits blocks every call, and an idle one blocks none" {
  expect blocking(0, 0, load_of(each(0, 50), 0)) == ByClass { ordinary: 1.0, priority: 1.0 }
  expect blocking(1, 0, ByClass {}) == ByClass {}
}

test "a huge trunk follows the expansion 1/B = sqrt(pi * n / 2) + 2/3" {
  expect (1.0 / erlang_b(4_000_000_000, 4e9) - 79267.2126).abs() < 1e-3
}

test "matches the model" (circuits: Few, reserved: Few, ordinary: Tenths, priority: Tenths) {
  load = load_of(ordinary, priority)
  found = blocking(circuits, reserved, load)
  expected = model.trunk_blocking(circuits, reserved, load.ordinary, load.priority)
  expect (found.ordinary - expected.0).abs() < 1e-13
  expect (found.priority - expected.1).abs() < 1e-13
  expect 0.0 <= found.priority <= found.ordinary <= 1.0
}

test "reserved circuits never help ordinary calls" (
  unreserved: Few,
  reserved: Few,
  ordinary: Tenths,
  priority: Tenths,
) {
  load = load_of(ordinary, priority)
  with_reserve = blocking(unreserved + reserved, reserved, load).ordinary
  expect with_reserve >= blocking(unreserved, 0, load).ordinary - 1e-13
  expect blocking(min(unreserved, reserved), reserved, load).ordinary == 1.0
}
