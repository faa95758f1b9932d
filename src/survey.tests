import random
import ./bridge { Rates }
import ./exact { Exact }
import ./samples { gorge, gorge_within }

fn survey_at(rates: Rates, condition: Condition) -> List<Finding> {
  var entered = gorge()
  entered.walking.rates_hz = rates
  findings(Model(entered), condition)
}

// For each mode that's listed, the harmonics that excite it.
fn exciters(rates: Rates, condition: Condition) -> List<List<Int>> {
  survey_at(rates, condition).map(found => found.resonances.map(resonance => resonance.multiple))
}

// The modes are at 2.30, 9.18 and 20.7 Hz bare, and at 1.91, 7.66 and 17.2 Hz under snow.
test "a mode is excited if a harmonic of a rate in the range meets it" {
  expect exciters([2.4, 1.6], :bare) == [[1], []]
  expect exciters([1.6, 2.0], :bare) == [[], []]
  expect exciters([1.6, 2.0], :snow) == [[1], []]
  expect exciters([1.1, 2.4], :bare) == [[1, 2], []]
  expect exciters([3.0, 4.0], :snow) == [[], [2], []]
  expect exciters([0.5], :bare) == [[]]
}

test "a snow-laden mode is ever excited if a lighter load or none brings it to a harmonic" {
  (rates, expected) = each(
    ([2.1, 2.1], true),   // Part of the snow does.
    ([2.25, 2.4], true),  // The bare deck does too.
    ([1.0, 1.1], true),   // The second harmonic does.
    ([1.6, 1.9], false),  // That would take more snow.
    ([2.3, 2.4], false),
    ([1.2, 1.8], false),  // The mode stays between the two harmonics.
  )
  snow = survey_at([rates[0], rates[1]], :snow)[0]
  expect snow.resonances.is_empty() and snow.is_ever_excited == expected
  bare = survey_at([rates[0], rates[1]], :bare)[0]
  expect bare.is_ever_excited == not bare.resonances.is_empty()
}

test "at resonance, a mode's acceleration is the force over twice its damping and its mass" {
  first = survey_at([1.6, 2.4], :bare)[0]

  // The second harmonic is at twice the mode's frequency, where the magnification is 4/3.
  expect first.acceleration.is_near((280.0 / 0.02 + 70.0 * 4.0 / 3.0) / 4480.0, 1e-3)
}

test "a mode that's just out of reach still responds" {
  first = survey_at([1.6, 2.25], :bare)[0]
  expect first.resonances.is_empty() and 1.3 < first.acceleration < 1.4
}

test "lists the exact model's modes, on any supports" (seed: u32) {
  var rng = random.new(seed)
  entered = samples.any_bridge(edit rng)
  (model, reference) = (Model(entered), Exact(entered, half_waves: 20))
  for condition in Condition.all {
    depth = if condition is :snow { 1.0 } else { 0.0 }
    listed = findings(model, condition)
    expect listed.count(found => found.hz > 4.8) == 1
    for mode, found in listed {
      hz = reference.natural_hz(depth, mode)
      expect found.mode == mode and found.hz.is_near(hz, 1e-4 * hz)
      expect found.resonances.is_empty() == not (1.6 <= found.hz <= 2.4 or 3.2 <= found.hz <= 4.8)

      // A mode's mass is least where it moves most.
      kg = reference.modal_kg(depth, mode, found.crest_at)
      expect found.modal_kg.is_near(kg, 1e-3 * kg)
      expect reference.grid(40).all(at => reference.modal_kg(depth, mode, at) > 0.99 * kg)
    }
  }
}

test "a third or fourth harmonic excites a higher mode" {
  var entered = gorge()
  entered.walking = bridge.Walking { rates_hz: [1.6, 2.6], harmonics_n: [0.0, 0.0, 70.0, 35.0] }
  model = Model(entered)
  (bare, snow) = (findings(model, :bare), findings(model, :snow))
  expect bare.map(found => found.resonances.map(each => each.multiple)) == [[], [4], []]
  expect snow.map(found => found.resonances.map(each => each.multiple)) == [[], [3, 4], []]

  // The third harmonic is then at 3/4 of the mode's frequency, where the magnification is 9/7.
  expect bare[1].acceleration.is_near((35.0 / 0.02 + 70.0 * 9.0 / 7.0) / 4480.0, 1e-3)
}

// At 10%, the first mode is at 2.178 to 2.407 Hz bare, and as low as 1.816 Hz under snow.
test "a mode may be excited if some stiffness within the tolerance brings it to a harmonic" {
  (rate, bare, snow) = each(
    (2.40, true, true),  // The snow-laden deck needs less snow too.
    (2.41, false, false),
    (2.18, true, true),
    (2.17, false, true),
    (1.82, false, true),
    (1.81, false, false),
    (1.2, true, true),  // The second harmonic does.
  )
  var entered = gorge_within(10)
  entered.walking.rates_hz = [rate]
  expect findings(Model(entered), :bare)[0].may_be_excited == bare
  expect findings(Model(entered), :snow)[0].may_be_excited == snow
}
