// Slow and plain versions of the calculations, from the textbook. They call none of the code's.

// The ordinary and the priority blocking of one trunk, from the chance of every state.
pub fn trunk_blocking(circuits: Int, reserved: Int, ordinary: F64, priority: F64) -> (F64, F64) {
  var weights: List<F64> = [1.0]
  for busy in 0..circuits {
    arriving = if busy < circuits - reserved { ordinary + priority } else { priority }
    weights.push(weights[busy] * arriving / F64(busy + 1))
  }

  total = weights.sum()
  (weights[max(circuits - reserved, 0)..].sum() / total, weights[circuits] / total)
}
