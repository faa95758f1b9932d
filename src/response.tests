import random
import ./bridge { Position }
import ./exact { Exact }
import ./model { Depth, bare_deck, full_snow, no_snow }
import ./plain
import ./samples { clamped, deck_on, gorge, hung, mounted_by_a_support, pinned }

test "an undamped span at resonance shakes most in the middle, by the textbook's amount" {
  var entered = gorge()
  entered.walking.harmonics_n = [280.0]
  model = Model(entered)
  found = peak(model, [], bare_deck, model.natural_hz(no_snow, 0))
  expect found.acceleration.is_near(280.0 / (2.0 * 0.01 * 4480.0), 1e-3)
  expect model.stations[found.spot.walker].at.is_near(14.0, 0.01)
  expect model.stations[found.spot.listener].at.is_near(14.0, 0.01)
}

test "a cantilever shakes most at its very tip, whichever end that is" {
  (support, tip) = each((clamped(0), 17.0), (clamped(17), 0.0))
  var lookout = gorge()
  lookout.deck = deck_on(17, [support])
  model = Model(lookout)
  spot = peak(model, [], bare_deck, 2.2).spot
  expect model.stations[spot.walker].at == tip and model.stations[spot.listener].at == tip
}

test "a damper over a support does nothing" {
  model = Model(gorge())
  with_damper = peak(model, [hung(28, 10, 2.2, 0.1)], bare_deck, 2.3)
  expect with_damper.acceleration.is_near(peak(model, [], bare_deck, 2.3).acceleration, 1e-12)
}

test "the worst spot alone has the peak's acceleration" (seed: u32, depth: Depth) {
  var rng = random.new(seed)
  model = Model(samples.any_bridge(edit rng))
  dampers = List.filled_by(rng.below(4), _ => samples.any_damper(edit rng, model.bridge.deck))
  mounts = dampers.map(damper => model.place(metres(damper.at_m)))
  rate = 1.6 + 0.8 * rng.float()
  found = peak(model, dampers, State { depth }, rate)
  expect at_spot(model, dampers, mounts, State { depth }, rate, found.spot)
    .is_near(found.acceleration, 1e-8 * found.acceleration)
}

fn check_against_plain(seed: u32, depth: Depth) {
  var rng = random.new(seed), entered = gorge()
  entered.deck.stiffness_n_m2 = 3e7 * (4.0 * rng.float()).exp()
  entered.deck.damping_percent = 0.5 + 3.0 * rng.float()
  dampers = List.filled_by(rng.below(4), _ => {
    at = Position.units(rng.below(28_001))
    hung(at, rng.between(1, 30), 1.5 + 3.0 * rng.float(), 0.02 + 0.2 * rng.float())
  })

  rate = 1.6 + 0.8 * rng.float()

  found = peak(Model(entered), dampers, State { depth }, rate).acceleration
  expected = plain.acceleration(entered, dampers, depth, rate)
  expect found.is_near(expected, 0.01 * expected)
}

test "matches the plain model, with any dampers" (seed: u32, depth: Depth) {
  check_against_plain(seed, depth)
}

test "finds a crest that a grid of 24 parts misses by 2%" {
  check_against_plain(3_420_020_865, full_snow)
}

// The program's peak over the exact model's, which looks at a grid of its own too.
fn ratio_to_exact(
  model: Model,
  reference: Exact,
  dampers: [Damper],
  depth: Depth,
  rate: F64,
) -> F64 {
  found = peak(model, dampers, State { depth }, rate)
  spot = [found.spot.walker, found.spot.listener].map(station => model.stations[station].at)
  found.acceleration / reference.acceleration(dampers, depth, rate, reference.grid(16) + spot)
}

test "matches the exact model on any supports, without dampers" (seed: u32, depth: Depth) {
  set_time_limit(120s)
  var rng = random.new(seed)
  entered = samples.any_bridge(edit rng)
  (model, reference) = (Model(entered), Exact(entered))
  for rate in [1.6, 2.4, model.natural_hz(depth, 0).clamp(1.6, 2.4)] {
    expect ratio_to_exact(model, reference, [], depth, rate).is_near(1.0, 0.01)
  }
}

test "matches the exact model with heavy dampers near the supports" (seed: u32, depth: Depth) {
  set_time_limit(120s)
  var rng = random.new(seed)
  entered = samples.any_bridge(edit rng)
  dampers = List.filled_by(rng.between(1, 3), _ => samples.any_damper(edit rng, entered.deck))
  (model, reference) = (Model(entered), Exact(entered, half_waves: 200))

  // A damper pulls hardest at its own frequency.
  own_hz = (dampers[0].spring_n_per_m / dampers[0].oscillator().kg).sqrt() / tau
  for rate in [own_hz, own_hz / 2.0] {
    expect ratio_to_exact(model, reference, dampers, depth, rate.clamp(1.6, 2.4)).is_near(1.0, 0.01)
  }
}

test "matches the exact model on eight unequal spans" {
  set_time_limit(120s)
  piers: List<Position> = [0, 14, 37, 55, 80, 91, 112, 129, 149]
  var viaduct = gorge()
  viaduct.deck = deck_on(149, piers.map(pinned))
  viaduct.deck.stiffness_n_m2 = 1.2e8
  dampers = [hung(25, 6, 2.3, 0.08), hung(67, 10, 1.8, 0.1), hung(111, 100, 4.0, 0.02)]
  (model, reference) = (Model(viaduct), Exact(viaduct, half_waves: 200))
  for depth in [no_snow, 0.4, full_snow] {
    for rate in [1.6, 2.4, model.natural_hz(depth, 0).clamp(1.6, 2.4)] {
      expect ratio_to_exact(model, reference, dampers, depth, rate).is_near(1.0, 0.01)
    }
  }
}

// With only the modes that are kept, these dampers seem to meet the limit of 0.310.
test "the modes that are left out detune a heavy damper" {
  rows: List<(Position, Int, F64, F64)> = [
    (0.6, 21, 390_300.0, 1440.0),
    (0.8, 27, 2_423_000.0, 2288.0),
    (13.5, 11, 286_800.0, 4146.0),
  ]
  dampers = rows.map(((at_m, plates, spring_n_per_m, dashpot_n_s_per_m)) => Damper {
    at_m,
    plates,
    kg: bridge.Kilograms.units(50_000 * plates),
    spring_n_per_m,
    dashpot_n_s_per_m,
  })

  model = Model(mounted_by_a_support())
  expect peak(model, dampers, bare_deck, 3.2).acceleration.is_near(0.324, 0.0005)
  expect ratio_to_exact(model, Exact(mounted_by_a_support()), dampers, no_snow, 3.2)
    .is_near(1.0, 0.002)
}

test "matches the exact model with up to six harmonics" (seed: u32, depth: Depth) {
  set_time_limit(120s)
  var rng = random.new(seed)
  var entered = samples.any_bridge(edit rng)
  lower = List.filled_by(rng.between(2, 5), _ => bridge.Force(100.0 * F64(rng.below(3))))
  entered.walking.harmonics_n = lower + [70.0]
  dampers = List.filled_by(rng.below(2), _ => samples.any_damper(edit rng, entered.deck))
  rate = 1.6 + 0.8 * rng.float()
  expect ratio_to_exact(Model(entered), Exact(entered), dampers, depth, rate).is_near(1.0, 0.01)
}

// The model keeps the modes that the entered deck needs, and those are enough for the softest.
test "at another stiffness, matches the exact model of a deck that's built so" (
  seed: u32,
  depth: Depth,
) {
  set_time_limit(120s)
  var rng = random.new(seed)
  entered = samples.any_bridge(edit rng)
  dampers = List.filled_by(rng.below(3), _ => samples.any_damper(edit rng, entered.deck))
  state = State { depth, stiffness: if rng.chance(0.5) { 0.7 } else { 0.7 + 0.6 * rng.float() } }
  (model, reference) = (Model(entered), Exact(samples.built(entered, state), half_waves: 200))
  for rate in [2.4, reference.natural_hz(depth, 0).clamp(1.6, 2.4)] {
    found = peak(model, dampers, state, rate)
    spot = [found.spot.walker, found.spot.listener].map(station => model.stations[station].at)
    expected = reference.acceleration(dampers, depth, rate, reference.grid(16) + spot)
    expect found.acceleration.is_near(expected, 0.01 * expected)
  }
}
