import random
import ./bridge
import ./exact { Exact }
import ./samples { gorge, gorge_within, hung }

// A damper that's tuned to a lone mode's frequency and to the walker's pulls back with nearly all
// of the walker's force, if it's heavy enough. Its spring then stretches by F / k.
test "a damper that holds the deck still takes the walker's whole force" {
  var entered = gorge()
  entered.deck.snow_kg_per_m = 0.0
  entered.deck.damping_percent = 0.1
  entered.walking = bridge.Walking { rates_hz: [2.295], harmonics_n: [280.0] }
  damper = hung(14, 20, 2.295, 0.02)
  expected = 280.0 / damper.spring_n_per_m
  expect furthest(Model(entered), [damper])[0].is_near(expected, 0.005 * expected)
}

test "a damper over a support doesn't travel, and each keeps its own place in the list" {
  model = Model(gorge_within(2))
  middle = hung(14, 5, 2.1, 0.1)
  found = furthest(model, [hung(28, 1, 2.1, 0.1), middle])
  expect found[0] == 0.0 and found[1].is_near(furthest(model, [middle])[0], 1e-9)
}

test "at one rate and load, it's the exact beam's, with the walker anywhere" (seed: u32) {
  set_time_limit(120s)
  var rng = random.new(seed)
  var entered = samples.any_bridge(edit rng)
  entered.deck.snow_kg_per_m = 0.0
  entered.walking.rates_hz = [1.6 + 0.8 * rng.float()]
  dampers = List.filled_by(rng.between(1, 3), _ => samples.any_damper(edit rng, entered.deck))
  reference = Exact(entered, half_waves: 200)
  expected = reference.travels(dampers, 0.0, entered.walking.rates_hz[0], reference.grid(40))
  for index, found in furthest(Model(entered), dampers) {
    expect found.is_near(expected[index], 0.01 * expected[index] + 1e-6)
  }
}

test "no rate, load or stiffness takes a damper further than is found" (seed: u32) {
  set_time_limit(120s)
  var rng = random.new(seed)
  tolerance = if rng.chance(0.5) { 0 } else { rng.between(1, 8) }
  (model, dampers) = samples.any_snowy_job(edit rng, tolerance)
  mounts = dampers.map(each => model.place(metres(each.at_m)))
  for index, found in furthest(model, dampers) {
    by_chance = samples.highest_by_chance(model.bridge, edit rng, (state, rate) => {
      highest(response.travels(model, dampers, mounts, state, rate, model.stations)[index])
    })

    expect by_chance <= 1.001 * found
  }
}
