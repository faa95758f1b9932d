import ./samples { gorge, gorge_within }

fn all_cases(model: Model) -> List<Case> { all(model).flat_map(line => line.cases(model)) }

test "with no snow and no tolerance, there's only the deck that was entered" {
  var entered = gorge()
  entered.deck.snow_kg_per_m = 0.0
  expect all_cases(Model(entered)).all(case => case.state == model.bare_deck)
}

test "from the softest deck to the stiffest, the stiffness rises by 25%, 4% or half the damping" {
  (percent, softest, stiffest) = each((1, 0.99, 1.01), (10, 0.9, 1.1), (30, 0.7, 1.3))
  tolerant = Model(gorge_within(percent))
  for (stiffnesses, step) in [
    (sparse(tolerant), 0.25),
    (coarse(tolerant), 0.04),
    (fine(tolerant), 0.005),
  ] {
    expect stiffnesses.first() == softest and stiffnesses.last() == stiffest
    for index in 1..stiffnesses.size {
      expect 1.0 < stiffnesses[index] / stiffnesses[index - 1] < 1.0 + step + 1e-12
    }
  }
}

test "the lines reach every corner of what counts, and go no further" {
  cases = all_cases(Model(gorge_within(10)))
  state = State { depth: each(no_snow, full_snow), stiffness: each(0.9, 1.1) }
  expect cases.has(Case { state, rate: each(1.6, 2.4) })
  expect cases.all(case => 0.9 <= case.state.stiffness <= 1.1 and 1.6 <= case.rate <= 2.4)
}
