part of refining

// Moves capacity between these trunks and their neighbors. Returns whether that saved money.
//
// Solving the network is the slow part, so all the exchanges are sketched and then solved together.
// If one that the sketch misjudged spoils them, each half of the trunks gets a try of its own.
fn Refiner.exchange(edit self, trunks: [Size], edit budget: Budget) -> Bool {
  if budget.is_spent() { return false }

  var draft = Sketch(@hours, @steps, @best.order, @best.plans.map(hour => hour.blocking))
  for trunk in trunks { draft.exchange_around(trunk) }
  if draft.order == @best.order { return false }

  completed =
    adding.add_if_cheaper(@hours, @steps, draft.order, @max_iterations, @best.cost(), edit budget)
  if completed is some(order) and @adopt(order) { return true }

  if trunks.size == 1 { return false }
  half = trunks.size / 2
  has_improved = @exchange(trunks[..half], edit budget)
  @exchange(trunks[half..], edit budget) or has_improved
}
