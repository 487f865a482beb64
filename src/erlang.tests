import random
import ./model

type Circuits = Int where 0 <= it <= 150
type Tenths = Int where 0 <= it <= 1500

fn load_of(ordinary: Tenths, priority: Tenths) -> ByClass {
  ByClass { ordinary: F64(ordinary) / 10.0, priority: F64(priority) / 10.0 }
}

fn erlang_b(circuits: Size, erlangs: F64) -> F64 {
  blocking(circuits, 0, ByClass { ordinary: erlangs }).ordinary
}

test "agrees with the published Erlang B table for 1% blocking" {
  (circuits, erlangs) = each((5, 1.361), (10, 4.461), (30, 20.337), (100, 84.064), (1000, 971.2))
  expect (erlang_b(circuits, erlangs) - 0.01).abs() < 1e-5
}

test "a case worked by hand: the states weigh 1, 2 and 1" {
  expect blocking(2, 1, load_of(10, 10)) == ByClass { ordinary: 0.75, priority: 0.25 }
}

test "a trunk with no circuits blocks every call, and an idle one blocks none" {
  expect blocking(0, 0, load_of(each(0, 50), 0)) == ByClass { ordinary: 1.0, priority: 1.0 }
  expect blocking(1, 0, ByClass {}) == ByClass {}
}

test "a huge trunk follows the expansion 1/B = sqrt(pi * n / 2) + 2/3" {
  expect (1.0 / erlang_b(4_000_000_000, 4e9) - 79267.2126).abs() < 1e-3
}

test "a trunk's blocking is the model's" (
  circuits: Circuits,
  reserved: Circuits,
  ordinary: Tenths,
  priority: Tenths,
) {
  load = load_of(ordinary, priority)
  found = blocking(circuits, reserved, load)
  expected = model.trunk_blocking(circuits, reserved, load.ordinary, load.priority)
  expect (found.ordinary - expected.0).abs() < 1e-13
  expect (found.priority - expected.1).abs() < 1e-13
  expect 0.0 <= found.priority <= found.ordinary <= 1.0
}

test "reserved circuits never help ordinary calls" (
  unreserved: Circuits,
  reserved: Circuits,
  ordinary: Tenths,
  priority: Tenths,
) {
  load = load_of(ordinary, priority)
  with_reserve = blocking(unreserved + reserved, reserved, load).ordinary
  expect with_reserve >= blocking(unreserved, 0, load).ordinary - 1e-13
  expect blocking(min(unreserved, reserved), reserved, load).ordinary == 1.0
}

// The proof about the reserve leaves this case out.
test "reserved circuits never help ordinary calls on a trunk that priority calls alone would fill" (
  seed: u64,
) {
  var rng = random.new(seed)
  unreserved = 4e9.pow(rng.float()).to_int_clamped(1, 1 << 32)
  spread = F64(unreserved).sqrt()
  priority = F64(unreserved) + [1e-6, spread, 10.0 * spread][rng.below(3)] * rng.float()
  load = ByClass { priority, ordinary: [0.0, spread, priority][rng.below(3)] }

  reserved = (10.0 * spread).pow(rng.float()).to_int_clamped(1, 1 << 32)
  with_reserve = blocking(unreserved + reserved, reserved, load).ordinary
  expect with_reserve >= blocking(unreserved, 0, load).ordinary - 1e-13
}

// The proofs about the search's bounds rest on this, as `Chain.is_monotone` in textbook.stet.
fn expect_no_worse(easier: ByClass, harder: ByClass) {
  expect 0.0 <= easier.ordinary <= min(harder.ordinary + 3e-12, 1.0)
  expect 0.0 <= easier.priority <= min(harder.priority + 3e-12, 1.0)
}

test "more circuits or less traffic never block more, on every small trunk" {
  loads = [0.0, 1e-300, 0.3, 1.0, 2.5, 7.0, 12.0, 400.0]
  for circuits in 0..=14 {
    for reserved in 0..=15 {
      for at, ordinary in loads {
        for other, priority in loads {
          load = ByClass { ordinary, priority }
          harder = blocking(circuits, reserved, load)
          expect_no_worse(blocking(circuits + 1, reserved, load), harder)
          for less in loads[..at] {
            expect_no_worse(
              blocking(circuits, reserved, ByClass { ordinary: less, priority }),
              harder,
            )
          }

          for less in loads[..other] {
            expect_no_worse(
              blocking(circuits, reserved, ByClass { ordinary, priority: less }),
              harder,
            )
          }
        }
      }
    }
  }
}

test "more circuits or less traffic never block more, on any trunk and by any amount" (seed: u64) {
  var rng = random.new(seed)
  erlangs = 4e9.pow(rng.float())
  priority = erlangs * [0.0, 0.01, 0.5, 1.0][rng.below(4)]
  load = ByClass { ordinary: erlangs - priority, priority }

  // From swamped to idle, and most often where the blocking is changing fastest.
  spare = [-0.9 * erlangs, -erlangs.sqrt(), erlangs.sqrt(), 10.0 * erlangs.sqrt()][rng.below(4)]
  circuits = (erlangs + spare * rng.float()).to_int_clamped(0, 1 << 40)
  reserved = [0, 1, 12, circuits / 2][rng.below(4)]
  harder = blocking(circuits, reserved, load)

  expect_no_worse(blocking(circuits + 1 + rng.below(3), reserved, load), harder)
  for kept in [1.0 - 2e-16, 1.0 - 1e-12, 0.999, rng.float()] {
    expect_no_worse(
      blocking(circuits, reserved, ByClass { ..load, ordinary: load.ordinary * kept }),
      harder,
    )
    expect_no_worse(
      blocking(circuits, reserved, ByClass { ..load, priority: priority * kept }),
      harder,
    )
  }
}
