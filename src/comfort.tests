import ./bridge { Limit, Rates }
import ./exact { Exact }
import ./samples { gorge, hung, outweighed }

fn assess_gorge(rates: Rates, limit: Limit, dampers: List<Damper>) -> Assessment {
  var design = gorge()
  design.walking.rates_hz = rates
  design.limit_m_per_s2 = limit
  assess(Model(design), dampers)
}

expect limit(gorge()) == 0.7

// By hand, the first mode gives 3.1458, and at the second harmonic the third and fifth move against
// it and take off 0.0009.
test "the verdict turns at the limit" {
  expect assess_gorge([1.6, 2.4], 3.145, []).passes
  expect not assess_gorge([1.6, 2.4], 3.144, []).passes
}

test "a resonance between two comfortable rates fails" {
  expect assess_gorge([2.1], 0.7, []).passes and assess_gorge([2.5], 0.7, []).passes
  both = assess_gorge([2.1, 2.5], 0.7, [])
  expect not both.passes and both.worst_reading(:bare).rate.is_near(2.295, 1e-3)
}

test "a damper that suits only one condition fails in the other" {
  (hz, suited, other) =
    each((2.24, Condition.bare, Condition.snow), (1.88, Condition.snow, Condition.bare))
  found = assess_gorge([1.6, 2.4], 0.7, [hung(14, 6, hz, 0.09)])
  expect found.worst_under(suited) < 0.7 < found.worst_under(other)
  expect found.worst() == found.worst_under(other) and not found.passes
}

test "a lightly damped damper hides no peak between the checked rates" {
  model = Model(gorge())
  dampers: List<Damper> = [hung(14, each(1, 20), each(1.9, 2.3), 0.02)]
  found = assess(model, dampers)
  for condition in Condition.all {
    near = found.worst_reading(condition).rate
    for step in -20..=20 {
      finer = response.peak(model, dampers, condition, min(near * (1.0 + 2e-4 * F64(step)), 2.4))
      expect finer.acceleration < 1.01 * found.worst_under(condition)
    }
  }
}

test "a sharp resonance that heavy dampers make between two rates of the sweep fails" {
  dampers: List<Damper> = [
    Damper {
      at_m: 16.9,
      plates: 1,
      kg: 10_000,
      spring_n_per_m: 3.578e7,
      dashpot_n_s_per_m: 23_930.0,
    },
    Damper {
      at_m: 19,
      plates: 2,
      kg: 20_000,
      spring_n_per_m: 9.957e6,
      dashpot_n_s_per_m: 40_060.0,
    },
  ]
  reference = Exact(outweighed())
  built = reference.acceleration(dampers, false, 1.215, reference.grid(40))
  expect built.is_near(0.655, 0.001)

  found = assess(Model(outweighed()), dampers)
  expect found.worst().is_near(built, 0.001) and not found.passes
}
