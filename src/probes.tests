import ./samples { gorge, hung }

test "begins with each resonance, at each crest" {
  model = Model(gorge())
  probes = Probes(model)
  condition = each(Condition.all)
  resonance = model.natural_hz(condition.depth, 0)
  expect probes.watched.any(probe => probe.state == condition.state() and probe.rate == resonance)
  expect probes.spots.map(spot => spot.walker) == [model.crest(0), model.crest(1)]
}

test "learns a peak that's above what was seen, once" {
  model = Model(gorge())
  var probes = Probes(model)
  check = comfort.assess(model, [hung(7, 5, 2.1, 0.03)])
  expect not probes.learn(model, check, check.worst())
  expect probes.learn(model, check, 0.0)
  worst = check.worst_reading(:snow)
  expect probes.watched.any(
    probe => probe.state == Condition.snow.state() and probe.rate == worst.rate
  )
  expect probes.spots.has(worst.snow.spot)
  expect not probes.learn(model, check, 0.0)
}

test "follows a top under part of the snow as the damper is retuned, and learns it once" {
  var entered = gorge()
  entered.walking.rates_hz = [2.1]
  model = Model(entered)
  var probes = Probes(model)
  expect not probes.follow(model, [], 0.0)
  expect probes.learn(model, comfort.assess(model, [hung(14, 1, 2.0, 0.05)]), 0.0)

  retuned: List<Damper> = [hung(14, 1, 2.2, 0.05)]
  expect probes.follow(model, retuned, 0.0) and not probes.follow(model, retuned, 0.0)
  worst = comfort.assess(model, retuned).worst_sample()
  expect probes.watched.count(probe => probe.state.depth.is_near(worst.state.depth, 1e-3)) == 1
}

test "the forces' frequencies reach the highest harmonic" {
  var entered = gorge()
  entered.walking.harmonics_n = [280.0, 70.0, 0.0, 35.0]
  probes = Probes(Model(entered))
  expect probes.slowest_hz == 1.6 and probes.fastest_hz == 9.6
}

test "only a deck with no snow has repeats to leave out" {
  var entered = gorge()
  entered.deck.snow_kg_per_m = each(0.0, 140.0)
  probes = Probes(Model(entered))
  copies = if entered.deck.snow_kg_per_m == 0.0 { 2 } else { 1 }
  expect probes.without_repeats().reading_count() * copies == probes.reading_count()
}
