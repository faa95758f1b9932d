import ./samples { gorge, hung }

test "begins with each resonance, at each crest" {
  model = Model(gorge())
  probes = Probes(model)
  condition = each(Condition.all)
  resonance = model.natural_hz(condition.depth, 0)
  expect probes.watched.any(probe => probe.condition == condition and probe.rate == resonance)
  expect probes.spots.map(spot => spot.walker) == [model.crest(0), model.crest(1)]
}

test "learns a peak that's above what was seen, once" {
  model = Model(gorge())
  var probes = Probes(model)
  check = comfort.assess(model, [hung(7, 5, 2.1, 0.03)])
  expect not probes.learn(model, check, check.worst())
  expect probes.learn(model, check, 0.0)
  worst = check.worst_reading(:snow)
  expect probes.watched.any(probe => probe.condition is :snow and probe.rate == worst.rate)
  expect probes.spots.has(worst.snow.spot)
  expect not probes.learn(model, check, 0.0)
}

test "the forces' frequencies reach the highest harmonic" {
  var design = gorge()
  design.walking.harmonics_n = [280.0, 70.0, 0.0, 35.0]
  probes = Probes(Model(design))
  expect probes.slowest_hz == 1.6 and probes.fastest_hz == 9.6
}
