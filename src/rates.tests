import ./bridge { Rates }
import ./model { full_snow, no_snow }
import ./samples { gorge }

fn model_at(rates: Rates) -> Model {
  var entered = gorge()
  entered.walking.rates_hz = rates
  Model(entered)
}

test "one listed rate is the only one checked" {
  expect checked(model_at([2.0])) == [2.0]
  expect checked(model_at([2.0, 2.0])) == [2.0]
}

test "unsorted rates are filled in, with both resonances and no wide gap" {
  model = model_at([2.4, 1.6, 1.77])
  rates = checked(model)
  expect rates.first() == 1.6 and rates.last() == 2.4 and rates.has(1.77)
  expect rates.has(model.natural_hz(no_snow, 0)) and rates.has(model.natural_hz(full_snow, 0))
  for index in 1..rates.size { expect 1.0 < rates[index] / rates[index - 1] < 1.002501 }
}

test "a second harmonic's resonance is checked, and one that's out of range isn't" {
  model = model_at([1.0, 1.5])
  expect resonant(model) == [model.natural_hz(no_snow, 0) / 2.0]
}

test "the sweep's step is a quarter of the damping, up to half a percent" {
  (damping_percent, step) =
    each((0.1, 0.00025), (0.4, 0.001), (1.9, 0.00475), (2.0, 0.005), (3.0, 0.005), (50.0, 0.005))
  var entered = gorge()
  entered.deck.damping_percent = damping_percent
  rates = checked(Model(entered))
  steps = List.filled_by(rates.size - 1, index => rates[index + 1] / rates[index] - 1.0)
  expect rates.first() == 1.6 and rates.last() == 2.4 and steps.all(gap => gap > 0.0)
  expect steps.max() is some(widest) and widest.is_near(step, 1e-12)
}
