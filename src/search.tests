import math
import random
import ./bridge { Deck, Limit, PlateCount, Position }
import ./damper { Tuning }
import ./plain
import ./samples { gorge, on_coarse_springs, on_pins, pinned, with_overhang }

fn gorge_with(points: List<Position>, max_plates: PlateCount) -> Model {
  var entered = gorge()
  entered.hardware = Hardware { ..entered.hardware, mounting_points_m: points, max_plates }
  Model(entered)
}

fn worst_of(model: Model, found: Layout) -> F64 { comfort.assess(model, found.dampers()).worst() }

test "one damper goes where the mode moves, and no tuning on a grid passes with a plate fewer" {
  model = gorge_with([0, 14], 24)
  found = best_layout(model)
  expect found.dampers().map(each => (each.at_m, each.plates)) == [(14, 8)]
  expect worst_of(model, found) <= 0.7

  var lighter = copy found
  _ = lighter.remove_up_to(0, 1)
  for hz_step in -3..=3 {
    for ratio in [0.11, 0.14, 0.17, 0.2] {
      lighter.tune(0, Tuning { hz: 2.08 + 0.02 * F64(hz_step), ratio })
      expect worst_of(model, lighter) > 0.7
    }
  }
}

test "with two points, the lighter loads and the heavier ones get a damper each" {
  model = gorge_with([12, 16], 24)
  found = best_layout(model)
  expect found.total() == 6 and worst_of(model, found) <= 0.7
  hz = found.tunings.map(tuning => tuning.hz).sorted()
  expect hz[0].is_near(1.91, 0.05) and hz[1].is_near(2.25, 0.05)
}

test "an allowance that's just enough passes, and one plate fewer comes close" {
  enough = gorge_with([14], 8)
  expect worst_of(enough, best_layout(enough)) <= 0.7
  short = gorge_with([14], 7)
  found = best_layout(short)
  expect found.plates == [7] and 0.7 < worst_of(short, found) < 0.71
}

test "hangs nothing with no points, no plates, or only points over the supports" {
  expect best_layout(gorge_with([], 24)).total() == 0
  expect best_layout(gorge_with([14], 0)).total() == 0
  expect best_layout(gorge_with([0, 28], 24)).total() == 0
}

// On the way to its answer, the search checks two dampers that take this deck to 0.3614.
fn short_span(limit: Limit) -> Model {
  var entered = gorge()
  entered.deck = Deck {
    length_m: 16.5,
    stiffness_n_m2: 4.58e7,
    mass_kg_per_m: 160.0,
    snow_kg_per_m: 96.0,
    damping_percent: 1.5,
    supports: [pinned(0), pinned(16)],
  }

  entered.walking.rates_hz = [1.8, 2.2]
  entered.limit_m_per_s2 = limit
  entered.hardware = Hardware { mounting_points_m: [4.5, 14.8], plate_kg: 10, max_plates: 10 }
  Model(entered)
}

test "a design that passed on the way isn't given up for one that fails" {
  model = short_span(0.362)
  expect worst_of(model, best_layout(model)) <= 0.362
}

test "if nothing passes, the quietest design on the way isn't given up for a louder one" {
  model = short_span(0.3)
  expect worst_of(model, best_layout(model)) <= 1.01 * 0.3614
}

fn in_steps(step: bridge.SpringStep, model: Model) -> Model {
  var entered = copy model.bridge
  entered.hardware.spring_step_n_per_m = step
  Model(entered)
}

test "the example still passes with 5 plates in steps of 100" {
  model = in_steps(100, Model(gorge()))
  found = best_layout(model)
  expect found.total() == 5 and worst_of(model, found) <= 0.7
}

// Trying every way to hang one damper or two finds nothing lighter.
test "in steps of 10,000, the example passes with 8 plates" {
  model = in_steps(10_000, Model(gorge()))
  found = best_layout(model)
  expect found.total() == 8 and worst_of(model, found) <= 0.7
}

// One rate and load that's over the limit is enough, and is far quicker to find than a full check.
fn is_too_lively(model: Model, hung: damper.Damper) -> Bool {
  any percent in 0..=100 {
    any depth in [0.0, 0.5, 1.0] {
      plain.acceleration(model.bridge, [hung], depth, 1.6 + 0.008 * F64(percent)) > 0.7
    }
  }
}

test "in coarse steps, no spring and no dashpot on a grid passes with fewer plates" {
  step = each(10_000, 50_000)
  model = in_steps(step, gorge_with([14], 24))
  found = best_layout(model)
  expect worst_of(model, found) <= 0.7

  // With fewer than 8, not even a free tuning passes.
  for plates in 8..found.total() {
    for steps in 1..=4 {
      for ratio in [0.1, 0.15, 0.2, 0.3, 0.4] {
        hz = (F64(steps * step) / (20.0 * F64(plates))).sqrt() / math.tau
        expect is_too_lively(model, samples.hung(14, plates, hz, ratio))
      }
    }
  }
}

// Returns the plates and the dampers of the search's design, if it passes.
fn passing(entered: Bridge) -> (Int, Int)? {
  model = Model(entered)
  found = best_layout(model)
  if not comfort.assess(model, found.dampers()).passes { return none }
  (found.total(), found.used_points().size)
}

test "points over the supports don't hide the damper that passes" {
  expect passing(on_coarse_springs([0, 3, 6, 9, 12], 5)) == (5, 1)
}

test "a point over a support doesn't turn a PASS into a FAIL" {
  set_time_limit(120s)
  entered = Bridge {
    ..on_pins(18, [3, 18], stiffness: 1.2e7, mass: 250.0, damping: 0.5),
    limit_m_per_s2: 0.25,
    hardware: Hardware { mounting_points_m: [0, 8, 18], plate_kg: 20, max_plates: 40 },
  }

  expect passing(entered) is some(found) and found <= (36, 2)
}

// A span with a mode near its walking rates, perhaps with an overhang, and one mounting point. The
// limit is well under what it does without dampers.
fn any_lively_span(edit rng: random.Rng) -> Bridge {
  span = rng.between(8, 26)
  hz = samples.scattered(edit rng, 1.5, 2.6)
  var entered = on_pins(
    Position.units(1000 * (span + 3 * rng.below(2))),
    [0, Position.units(1000 * span)],
    stiffness: 200.0 * (hz * 2.0 / math.pi * F64(span * span)).powi(2),
    mass: 200.0,
    damping: 2.0,
  )
  limit = comfort.assess(Model(entered), []).worst() * samples.scattered(edit rng, 0.05, 0.8)
  entered.limit_m_per_s2 = Limit.units((1000.0 * limit).to_int_clamped(1, 1_000_000))
  entered.hardware = Hardware {
    mounting_points_m: [Position.units(span * rng.between(200, 800))],
    plate_kg: bridge.Kilograms.units(rng.between(2000, 25_000)),
    max_plates: rng.between(1, 150),
    spring_step_n_per_m: if rng.chance(0.5) { rng.between(100, 20_000) } else { none },
  }

  entered
}

test "listing points over the supports never changes the design" (seed: u32) {
  set_time_limit(120s)
  var rng = random.new(seed)
  entered = any_lively_span(edit rng)
  var listed = copy entered
  edit points = listed.hardware.mounting_points_m
  for support in entered.deck.supports { points.insert(rng.below(points.size + 1), support.at_m) }
  expect best_layout(Model(listed)).dampers() == best_layout(Model(entered)).dampers()
}

// If the search passes, the designer can't enter its dampers with a plate fewer and still pass.
fn check_no_plate_is_spare(entered: Bridge) {
  model = Model(entered)
  hung = best_layout(model).dampers()
  if not comfort.assess(model, hung).passes { return }
  for index in 0..hung.size {
    var lighter = copy hung
    lighter[index].plates -= max(hung.sum(each => each.plates) / 200, 1)
    entries = lighter.filter(each => each.plates > 0).map(samples.entry_of)
    checked = own.dampers(entries, entered.hardware) catch _ { continue }
    expect not comfort.assess(model, checked).passes
  }
}

test "a generous allowance isn't all hung, when plates can just be taken off" {
  set_time_limit(120s)
  check_no_plate_is_spare(with_overhang(200))
}

test "six plates aren't hung in four dampers, where three will do" {
  set_time_limit(120s)
  var entered = on_pins(43, [3, 23, 43], stiffness: 3e7, mass: 150.0, damping: 1.5)
  entered.deck.snow_kg_per_m = 40.0
  entered.hardware = Hardware {
    mounting_points_m: [9.7, 16.3, 29.7, 36.3],
    plate_kg: 25,
    max_plates: 40,
  }

  expect passing(entered) is some(found) and found <= (6, 3)
}

test "18 plates pass with an overhang, however many more are allowed" {
  set_time_limit(120s)
  expect passing(with_overhang(each(18, 100, 200, 1000))) is some(found) and found <= (18, 1)
}

test "in coarse steps, allowing more than 5 plates still gives 5" {
  expect passing(on_coarse_springs([6], each(5, 8, 24))) == (5, 1)
}

test "a larger allowance doesn't cost a plate, where each one gains very little" {
  var entered = on_pins(17, [3, 13], stiffness: 2e7, mass: 250.0, damping: 0.5)
  entered.walking.rates_hz = [2.0]
  entered.limit_m_per_s2 = 0.265
  entered.hardware = Hardware {
    mounting_points_m: [10.6],
    plate_kg: 5,
    max_plates: each(80, 81, 300),
  }

  expect passing(entered) == (80, 1)
}

test "dampers that have been merged aren't split again, if they can pass as they are" {
  set_time_limit(120s)
  var entered = on_pins(43, [3, 23, 43], stiffness: 3.2e7, mass: 150.0, damping: 1.5)
  entered.limit_m_per_s2 = 0.55
  entered.hardware = Hardware {
    mounting_points_m: [8, 11, 13, 15, 18, 28, 31, 33, 38],
    plate_kg: 25,
    max_plates: 40,
  }

  expect passing(entered) is some(found) and found <= (6, 4)
}

test "a larger allowance doesn't cost a plate, where the lightest design only just passes" {
  var entered = on_pins(16, [0, 16], stiffness: 6.4e7, mass: 150.0, damping: 1.0)
  entered.limit_m_per_s2 = 1.081
  entered.hardware = Hardware { mounting_points_m: [8.6], plate_kg: 1, max_plates: each(4, 5) }
  expect passing(entered) == (4, 1)
}
