import random
import ./bridge { Limit, Position, Rates }
import ./exact { Exact }
import ./samples { gorge, gorge_within, hung, outweighed }

fn assess_gorge(rates: Rates, limit: Limit, dampers: List<Damper>) -> Assessment {
  var entered = gorge()
  entered.walking.rates_hz = rates
  entered.limit_m_per_s2 = limit
  assess(Model(entered), dampers)
}

expect limit(gorge()) == 0.7

// By hand, the first mode gives 3.1458, and at the second harmonic the third and fifth move against
// it and take off 0.0009. The top of the peak is just above the mode's frequency, and adds 0.0002.
test "the verdict turns at the limit" {
  expect assess_gorge([1.6, 2.4], 3.146, []).passes
  expect not assess_gorge([1.6, 2.4], 3.145, []).passes
}

test "a resonance between two comfortable rates fails" {
  for rate in [2.1, 2.5] {
    alone = assess_gorge([rate], 0.7, [])
    expect alone.worst_under(:bare) < 0.7 and alone.worst_under(:snow) < 0.7
  }

  both = assess_gorge([2.1, 2.5], 0.7, [])
  expect not both.passes and both.worst_reading(:bare).rate.is_near(2.295, 1e-3)
}

test "a resonance between two comfortable loads fails, and one that no load reaches doesn't" {
  expect not assess_gorge([2.1], 0.7, []).passes and assess_gorge([2.5], 0.7, []).passes
}

test "both of two readings that tie are peaks" {
  readings = [(2.0, 1.0), (2.1, 3.0), (2.2, 3.0), (2.3, 2.0)].map(((rate, acceleration)) => {
    peak = Peak { acceleration, spot: response.Spot { walker: 0, listener: 0 } }
    Reading { rate, bare: peak, snow: peak }
  })

  level = Assessment { dampers: [], readings, tops: [], passes: false }
  expect level.peaks(:bare).map(reading => reading.rate) == [2.1, 2.2]
}

test "a trace of snow isn't mistaken for a worse load than none" {
  var entered = gorge()
  entered.deck.damping_percent = each(0.1, 1.0, 5.0)
  entered.deck.snow_kg_per_m = each(1e-300, 1e-6, 3.0, 140.0)
  entered.walking.rates_hz = [2.27, 2.32]
  expect assess(Model(entered), []).worst_sample().state == bare_deck
}

test "a damper that suits only one condition fails in the other" {
  (hz, suited, other) =
    each((2.24, Condition.bare, Condition.snow), (1.88, Condition.snow, Condition.bare))
  found = assess_gorge([1.6, 2.4], 0.7, [hung(14, 6, hz, 0.09)])
  expect found.worst_under(suited) < 0.7 < found.worst_under(other)
  expect found.worst() == found.worst_under(other) and not found.passes
}

test "dampers that suit no snow and all of it can still fail under part of it" {
  dampers: List<Damper> = [
    hung(10.5, 2, 1.893, 0.056),
    hung(14, 1, 2.364, 0.028),
    hung(17.5, 1, 2.236, 0.032),
  ]
  found = assess(Model(gorge()), dampers)
  expect found.worst_under(:bare) < 0.7 and found.worst_under(:snow) < 0.7
  expect not found.passes and found.worst().is_near(1.14, 0.01)
}

test "a lightly damped damper hides no peak between the checked rates" {
  model = Model(gorge())
  dampers: List<Damper> = [hung(14, each(1, 20), each(1.9, 2.3), 0.02)]
  found = assess(model, dampers)
  for condition in Condition.all {
    near = found.worst_reading(condition).rate
    for step in -20..=20 {
      finer =
        response.peak(model, dampers, condition.state(), min(near * (1.0 + 2e-4 * F64(step)), 2.4))
      expect finer.acceleration < 1.01 * found.worst_under(condition)
    }
  }
}

test "a sharp resonance that heavy dampers make between two rates of the sweep fails" {
  dampers: List<Damper> = [
    Damper {
      at_m: 16.9,
      plates: 1,
      kg: 10_000,
      spring_n_per_m: 3.578e7,
      dashpot_n_s_per_m: 23_930.0,
    },
    Damper {
      at_m: 19,
      plates: 2,
      kg: 20_000,
      spring_n_per_m: 9.957e6,
      dashpot_n_s_per_m: 40_060.0,
    },
  ]
  reference = Exact(outweighed())
  built = reference.acceleration(dampers, 0.0, 1.215, reference.grid(40))
  expect built.is_near(0.655, 0.001)

  found = assess(Model(outweighed()), dampers)
  expect found.worst().is_near(built, 0.01 * built) and not found.passes
  expect found.worst_reading(:bare).rate.is_near(1.2151, 1e-4)
}

// The largest acceleration at this many rates, evenly spread from the slowest to the fastest.
fn worst_of_many(model: Model, dampers: [Damper], condition: Condition, count: Size) -> F64 {
  (slowest, fastest) = (model.bridge.walking.slowest(), model.bridge.walking.fastest())
  var worst = 0.0
  for step in 0..count {
    rate = slowest + (fastest - slowest) * F64(step) / F64(count - 1)
    worst = max(worst, response.peak(model, dampers, condition.state(), rate).acceleration)
  }

  worst
}

// A heavy mass on a stiff spring lowers a mode's frequency, and its damping ratio falls with it.
test "no rate between the checked ones is worse, however heavy the dampers are" (
  seed: u32,
  condition: Condition,
) {
  set_time_limit(120s)
  var rng = random.new(seed)
  var entered = samples.any_bridge(edit rng)
  entered.deck.damping_percent = samples.scattered(edit rng, 0.5, 4.0)
  entered.walking.rates_hz = [1.2, 2.4]
  dampers = List.filled_by(
    rng.between(1, 2),
    _ => hung(
      Position.units(rng.between(0, entered.deck.length_m.units)),
      samples.scattered(edit rng, 10.0, 2500.0).to_int_clamped(10, 2500),
      samples.scattered(edit rng, 2.0, 9.6),
      0.02,
    ),
  )

  // Narrow the rates to the worst peak, which may then be at either end or between two listed ones.
  near = assess(Model(entered), dampers).worst_reading(condition).rate
  (slowest, fastest) = (near * (1.0 - 0.01 * rng.float()), near * (1.0 + 0.01 * rng.float()))
  entered.walking.rates_hz = [slowest, fastest, slowest + (fastest - slowest) * rng.float()]
  model = Model(entered)
  found = assess(model, dampers)
  expect worst_of_many(model, dampers, condition, 100) <= 1.001 * found.worst_under(condition)
  expect found.readings.all(reading => slowest <= reading.rate <= fastest)
}

test "no depth of snow is worse than the worst that's found, at any rate" (seed: u32) {
  set_time_limit(120s)
  var rng = random.new(seed)
  (model, dampers) = samples.any_snowy_job(edit rng)
  expect samples.worst_by_chance(model, dampers, edit rng) <= 1.001 * assess(model, dampers).worst()
}

test "no stiffness is worse than the worst that's found, at any rate or load" (seed: u32) {
  set_time_limit(120s)
  var rng = random.new(seed)
  tolerance = samples.scattered(edit rng, 1.0, 12.0).to_int_clamped(1, 12)
  (model, dampers) = samples.any_snowy_job(edit rng, tolerance)
  found = assess(model, dampers)
  expect samples.worst_by_chance(model, dampers, edit rng) <= 1.001 * found.worst()
  expect (found.worst_sample().state.stiffness - 1.0).abs() <= F64(tolerance) / 100.0 + 1e-15
}

test "dampers that suit the entered stiffness can fail at another" {
  dampers: List<Damper> = [
    hung(10.5, 2, 1.907, 0.057),
    hung(14, 2, 2.154, 0.066),
    hung(17.5, 1, 2.359, 0.032),
  ]
  (exactly, tolerant) = (assess(Model(gorge()), dampers), assess(Model(gorge_within(5)), dampers))
  expect exactly.passes and not tolerant.passes and tolerant.worst().is_near(0.87, 0.01)
  expect tolerant.readings == exactly.readings
}

// The search would never hang such a thing, but the designer may. It takes a mode from 72 Hz down
// to 2, and leaves it with a thirty-sixth of its damping ratio.
test "a thousand tonnes on a stiff spring hide no peak between the checked rates" {
  var entered = gorge()
  entered.deck = samples.deck_on(5, [samples.pinned(0), samples.pinned(5)])
  entered.deck.snow_kg_per_m = 0.0
  dampers: List<Damper> = [hung(2.5, 50_000 + each(0..8), 999.0, 0.02)]
  found = assess(Model(entered), dampers)
  near = found.worst_reading(:bare).rate
  entered.walking.rates_hz = [near * 0.9999, near * 1.0001]
  expect worst_of_many(Model(entered), dampers, :bare, 50) <= 1.001 * found.worst()
}
