import ./samples { gorge }

test "no snow has no depths between" {
  var entered = gorge()
  entered.deck.snow_kg_per_m = 0.0
  expect coarse(Model(entered)).is_empty() and fine(Model(entered)).is_empty()
}

test "from none of the snow to all of it, the mass rises by 4%, or by half the damping" {
  var entered = gorge()
  entered.deck.snow_kg_per_m = each(30.0, 140.0, 5000.0)
  model = Model(entered)
  for (between, step) in [(coarse(model), 0.04), (fine(model), 0.005)] {
    masses = [320.0].list() + between.map(depth => model.kg_per_m(depth))
    for index in 1..masses.size {
      expect (masses[index] / masses[index - 1]).is_near(1.0 + step, 1e-12)
    }

    expect 1.0 < model.kg_per_m(full_snow) / masses[masses.size - 1] <= 1.0 + step
  }
}
