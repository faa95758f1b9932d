import random
import ./bridge
import ./comfort
import ./model { Model, no_snow }
import ./own
import ./samples { gorge }

// For one mode and a mass ratio μ, the textbook's best frequency ratio is 1 / √(1 + μ). The least
// accelerations are from a separate grid search on that one mode, with its 0.1% of damping.
test "one damper on one mode reaches the textbook's optimum" {
  var entered = gorge()
  entered.deck.snow_kg_per_m = 0.0
  entered.deck.damping_percent = 0.1
  entered.walking = bridge.Walking { rates_hz: [1.6, 3.0], harmonics_n: [280.0] }
  model = Model(entered)
  (plates, least) = each((5, 0.5777), (12, 0.3711))
  var layout = Layout(entered.hardware)
  layout.add_up_to(2, plates)
  layout.tune(2, Tuning { hz: each(1.8, 2.6), ratio: 0.2 })

  var probes = Probes(model), trial = tuned(probes, layout, 16, 50)
  for _ in 0..3 {
    _ = probes.learn(model, comfort.assess(model, trial.layout.dampers()), 0.0)
    trial = tuned(probes, trial.layout, 512, 50)
  }

  best_hz = model.natural_hz(no_snow, 0) / (1.0 + 20.0 * F64(plates) / 4480.0).sqrt()
  expect trial.layout.tunings[2].hz.is_near(best_hz, 0.005 * best_hz)
  expect comfort.assess(model, trial.layout.dampers()).worst().is_near(least, 0.005 * least)
  expect trial.layout.plates == layout.plates
}

test "a layout with no dampers scores the deck alone" {
  trial = tuned(Probes(Model(gorge())), Layout(gorge().hardware), 16, 50)
  expect trial.score.peak.is_near(3.145, 1e-3)
}

fn best_damping(rates_hz: bridge.Rates, at: bridge.Position, plates: bridge.PlateCount) -> F64 {
  var entered = gorge()
  entered.deck.snow_kg_per_m = 0.0
  entered.walking.rates_hz = rates_hz
  entered.hardware.mounting_points_m = [at]
  entered.hardware.max_plates = plates
  var layout = Layout(entered.hardware)
  layout.add_up_to(0, plates)
  layout.tune(0, Tuning { hz: 2.3, ratio: 0.2 })
  tuned(Probes(Model(entered)), layout, 96, 100).layout.tunings[0].ratio
}

test "damping stops at 2% for one rate, and at 40% for a huge mass beside a support" {
  expect best_damping([2.3], 14, 1).is_near(0.02, 1e-9)
  expect best_damping([2.2, 3.3], 26.7, 6000).is_near(0.4, 1e-9)
}

test "a damper at any end of its tuning can be entered again, even with hundreds of harmonics" {
  var entered = gorge()
  entered.walking.rates_hz = [0.1, 2.4]
  entered.walking.harmonics_n = entered.walking.harmonics_n + List.filled(300, bridge.Force(0.0))
  [hz, ratio] = damper_bounds(Probes(Model(entered))) else panic("a damper has two variables")
  var layout = Layout(entered.hardware)
  layout.add_up_to(2, each(1..=24))
  layout.tune(2, tuning_of([each(hz.low, hz.high), each(ratio.low, ratio.high)], 0))
  expect own.dampers(layout.dampers().map(samples.entry_of), entered.hardware) == layout.dampers()
}

test "in steps, the score is that of the printed dampers, and tuning again loses nothing" (
  seed: u32,
) {
  var rng = random.new(seed), entered = gorge()
  entered.hardware.spring_step_n_per_m =
    samples.scattered(edit rng, 10.0, 1e5).to_int_clamped(1, 100_000)
  probes = Probes(Model(entered))
  var layout = Layout(entered.hardware)
  for point in 1..=3 {
    layout.add_up_to(point, rng.between(1, 4))
    layout.tune(point, Tuning { hz: 1.6 + rng.float(), ratio: 0.1 })
  }

  trial = tuned(probes, layout, 96, 6 * rng.below(3))
  printed = trial.layout.dampers().map(damper => damper.oscillator())
  expect trial.score.value.is_near(Rig(probes, [1, 2, 3]).score(printed, 96).value, 1e-3)
  expect tuned(probes, trial.layout, 96, 40).score.value <= trial.score.value + 1e-9
}
