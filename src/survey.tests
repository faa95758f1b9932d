import ./bridge { Rates }
import ./samples { gorge }

fn survey_at(rates: Rates, condition: Condition) -> List<Finding> {
  var design = gorge()
  design.walking.rates_hz = rates
  findings(Model(design), condition)
}

// For each mode that's listed, the harmonics that excite it.
fn exciters(rates: Rates, condition: Condition) -> List<List<Int>> {
  survey_at(rates, condition).map(found => found.resonances.map(resonance => resonance.multiple))
}

// The modes are at 2.30, 9.18 and 20.7 Hz bare, and at 1.91, 7.66 and 17.2 Hz under snow.
test "a mode is excited if a harmonic of a rate in the range meets it" {
  expect exciters([2.4, 1.6], :bare) == [[1], []]
  expect exciters([1.6, 2.0], :bare) == [[], []]
  expect exciters([1.6, 2.0], :snow) == [[1], []]
  expect exciters([1.1, 2.4], :bare) == [[1, 2], []]
  expect exciters([3.0, 4.0], :snow) == [[], [2], []]
  expect exciters([0.5], :bare) == [[]]
}

test "at resonance, a mode's acceleration is the force over twice its damping and its mass" {
  first = survey_at([1.6, 2.4], :bare)[0]

  // The second harmonic is at twice the mode's frequency, where the magnification is 4/3.
  expect first.acceleration.is_near((280.0 / 0.02 + 70.0 * 4.0 / 3.0) / 4480.0, 1e-3)
}

test "a mode that's just out of reach still responds" {
  first = survey_at([1.6, 2.25], :bare)[0]
  expect first.resonances.is_empty() and 1.3 < first.acceleration < 1.4
}
