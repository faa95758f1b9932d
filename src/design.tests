import math
import random
import ./bridge { Deck, Hardware, Kilograms, Limit, Position }
import ./plain
import ./samples { clamped, deck_on, gorge, gorge_within, pinned }

test "a stiff deck passes as it is" {
  var stiff = gorge()
  stiff.deck.stiffness_n_m2 = 4.2e9
  found = design(Model(stiff))
  expect found.after.passes and found.after.dampers.is_empty()
}

test "a deck that's only lively under snow gets dampers" {
  var entered = gorge()
  entered.walking.rates_hz = [1.6, 2.0]
  found = design(Model(entered))
  expect found.before.worst_under(:bare) < 0.7 and not found.before.passes
  expect found.after.passes and found.after.dampers.map(damper => damper.plates) == [1, 1]
}

test "a deck that's only lively under part of its snow doesn't pass without dampers" {
  var light = gorge()
  light.deck = Deck {
    ..deck_on(24, [pinned(0), pinned(24)]),
    stiffness_n_m2: 1.5e8,
    mass_kg_per_m: 150.0,
    snow_kg_per_m: 330.0,
  }

  light.hardware.max_plates = 0
  found = design(Model(light))
  expect found.before.worst_under(:bare) < 0.7 and found.before.worst_under(:snow) < 0.7
  expect not found.before.passes and not found.after.passes
  expect found.after.worst().is_near(6.06, 0.005)
}

test "a deck that's only lively under part of its snow gets a damper for that load" {
  var entered = gorge()
  entered.walking.rates_hz = [2.14]
  found = design(Model(entered))
  expect found.before.worst_under(:bare) < 0.7 and found.before.worst_under(:snow) < 0.7
  expect found.after.passes and found.after.dampers.map(damper => damper.plates) == [1]
  for percent in 0..=100 by 5 {
    expect plain.acceleration(entered, found.after.dampers, F64(percent) / 100.0, 2.14) <= 0.7
  }
}

test "a deck that only a third harmonic excites gets a damper at that frequency" {
  var stiff = gorge()
  stiff.deck.stiffness_n_m2 = 3e9  // This puts the first mode at 6.13 Hz.
  stiff.deck.snow_kg_per_m = 0.0
  stiff.walking.harmonics_n = [280.0, 70.0, 100.0]
  found = design(Model(stiff))
  expect not found.before.passes and found.before.worst_reading(:bare).rate.is_near(2.045, 1e-3)
  expect found.after.passes and found.after.dampers.size == 1
  hung = found.after.dampers[0].oscillator()
  expect ((hung.spring_n_per_m / hung.kg).sqrt() / math.tau).is_near(6.13, 0.05)
}

test "twin spans that a clamp separates need a damper each" {
  var twins = gorge()
  twins.deck = deck_on(70, [pinned(0), clamped(35), pinned(70)])
  twins.walking.rates_hz = [2.2, 2.4]
  twins.hardware.mounting_points_m = [15, 55]
  found = design(Model(twins))
  expect found.after.passes and found.after.dampers.map(damper => damper.at_m) == [15, 55]

  twins.hardware.mounting_points_m = [15]
  one_sided = design(Model(twins))
  expect not one_sided.after.passes and one_sided.after.dampers.is_empty()
}

test "a cantilever's damper goes at its tip" {
  var lookout = gorge()
  lookout.deck = deck_on(17, [clamped(0)])
  lookout.walking.rates_hz = [2.1, 2.4]
  lookout.hardware.mounting_points_m = [4, 17]
  found = design(Model(lookout))
  expect found.after.passes and found.after.dampers.map(damper => damper.at_m) == [17]
}

test "the plain model agrees with the verdict on any simple span" (seed: u32) {
  set_time_limit(120s)
  var rng = random.new(seed), entered = gorge()
  entered.deck.stiffness_n_m2 = 8e7 + 4e8 * rng.float()
  entered.deck.snow_kg_per_m = 200.0 * rng.float()
  slowest = 1.6 + 0.6 * rng.float()
  entered.walking.rates_hz = [slowest + 0.2, slowest]
  entered.limit_m_per_s2 = Limit.units(rng.between(200, 700))
  entered.hardware = Hardware {
    mounting_points_m: List.filled_by(
      rng.below(3),
      half => Position.units(14_000 * half + rng.below(14_000)),
    ),
    plate_kg: Kilograms.units(rng.between(10_000, 50_000)),
    max_plates: rng.below(6),
  }

  after = design(Model(entered)).after
  bare = plain.acceleration(entered, after.dampers, 0.0, after.worst_reading(:bare).rate)
  snow = plain.acceleration(entered, after.dampers, 1.0, after.worst_reading(:snow).rate)
  top = after.worst_sample()
  worst =
    max(max(bare, snow), plain.acceleration(entered, after.dampers, top.state.depth, top.rate))
  expect after.worst().is_near(worst, 0.02 * worst)
  expect after.passes == (after.worst() <= F64(entered.limit_m_per_s2.units) / 1000.0)
}

test "a deck that's only lively at another stiffness gets a damper for that stiffness" {
  var entered = gorge_within(10)
  entered.deck.snow_kg_per_m = 0.0
  entered.walking.rates_hz = [2.18]
  found = design(Model(entered))
  expect found.before.worst_under(:bare) < 0.7 and not found.before.passes
  expect found.after.passes and found.after.dampers.map(damper => damper.plates) == [1]
  for percent in 90..=110 {
    built = samples.built(entered, State { depth: 0.0, stiffness: F64(percent) / 100.0 })
    expect plain.acceleration(built, found.after.dampers, 0.0, 2.18) <= 0.7
  }
}
