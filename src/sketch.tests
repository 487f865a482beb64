import ./input
import ./joint

// Each trunk blocks 0.85% as installed, so either the hub needs a module or both spokes do.
fn after_exchange(hub_price: Int, order: [Size], trunk: Size) -> Order {
  hours = input.parse("""
    trunk hub installed=30 module=30 price={hub_price}
    trunk north installed=30 module=30 price=10
    trunk south installed=30 module=30 price=10
    route to_north via=hub,north traffic=10 target=1%
    route to_south via=hub,south traffic=10 target=1%
    route in_north via=north traffic=10 target=1%
    route in_south via=south traffic=10 target=1%
    """)
  steps: List<Size> = [1, 1, 1]
  accepted = joint.accept(hours, order, 100)
  var sketch = Sketch(hours, steps, order, accepted.plans.map(hour => hour.blocking))
  sketch.exchange_around(trunk)
  sketch.order
}

test "one module replaces two that cost more together" {
  expect after_exchange(19, [0, 1, 1], 0) == [1, 0, 0]
}

test "two modules replace one that costs more than both" {
  expect after_exchange(21, [1, 0, 0], 0) == [0, 1, 1]
}

test "an exchange that saves nothing isn't made" {
  expect after_exchange(20, [1, 0, 0], each(0..3)) == [1, 0, 0]
  expect after_exchange(20, [0, 1, 1], each(0..3)) == [0, 1, 1]
}
