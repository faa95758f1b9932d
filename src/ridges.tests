import ./exact { Exact }
import ./samples { gorge, gorge_within, hung }

fn highest(model: Model, dampers: [Damper]) -> Sample {
  tops(model, dampers, []).max_by(top => top.peak.acceleration) else panic("there's snow")
}

// At one rate, a mode's acceleration is F / |M - K / ω² - 2iζ √(K M) / ω|. That's greatest where M
// is (1 - 2ζ²) K / ω², and is then F ω² / (2ζ K √(1 - ζ²)).
test "finds the textbook's load and top, however sharp it is" {
  var entered = gorge()
  entered.deck.damping_percent = each(0.1, 0.3, 1.0)
  entered.walking = bridge.Walking { rates_hz: [each(1.92, 2.1, 2.29)], harmonics_n: [280.0] }
  model = Model(entered)
  top = highest(model, [])
  (ratio, tuned_kg_per_m) =
    (model.damping_ratio(), 320.0 * (model.natural_hz(no_snow, 0) / top.rate).powi(2))
  expect model.kg_per_m(top.state.depth).is_near((1.0 - 2.0 * ratio * ratio) * tuned_kg_per_m, 0.02)
  expected = 280.0 / (2.0 * ratio * 14.0 * tuned_kg_per_m * (1.0 - ratio * ratio).sqrt())
  expect top.peak.acceleration.is_near(expected, 1e-4 * expected)
}

test "finds a ridge that crosses a narrow range of rates between two coarse depths" {
  var entered = gorge()
  entered.deck.damping_percent = 0.1
  entered.walking.rates_hz = [2.1, 2.105]
  top = highest(Model(entered), [])
  expect top.rate == 2.105 and Model(entered).natural_hz(top.state.depth, 0).is_near(2.105, 1e-4)
}

test "a top between the rates and between the depths is a top of the exact beam" {
  dampers = [hung(10.5, 2, 1.893, 0.056), hung(14, 1, 2.364, 0.028), hung(17.5, 1, 2.236, 0.032)]
  top = highest(Model(gorge()), dampers)
  expect (140.0 * top.state.depth).is_near(59.0, 0.5)

  reference = Exact(gorge())
  built = reference.acceleration(dampers, top.state.depth, top.rate, [14.0])
  expect top.peak.acceleration.is_near(built, 1e-3 * built)
  (deeper, faster) = (each(-0.01, 0.0, 0.01), each(-0.004, 0.0, 0.004))
  expect reference.acceleration(dampers, top.state.depth + deeper, top.rate + faster, [14.0])
    <= built
}

// At one rate, the same acceleration is greatest where K is (1 - 2ζ²) M ω², and is then
// F / (2ζ M √(1 - ζ²)). So the lightest deck that can resonate is the worst.
test "finds the textbook's stiffness and top, however sharp it is" {
  var entered = gorge_within(30)
  entered.deck.damping_percent = each(0.1, 1.0)
  entered.deck.snow_kg_per_m = each(0.0, 30.0)
  entered.walking = bridge.Walking { rates_hz: [each(1.93, 2.29, 2.6)], harmonics_n: [280.0] }
  model = Model(entered)
  top = tops_within_tolerance(model, []).max_by(each => each.peak.acceleration)
    else panic("it has a tolerance")
  (ratio, tuned) = (model.damping_ratio(), (top.rate / model.natural_hz(no_snow, 0)).powi(2))
  expect top.state.depth == no_snow
    and top.state.stiffness.is_near((1.0 - 2.0 * ratio * ratio) * tuned, 1e-4)
  expected = 280.0 / (2.0 * ratio * 4480.0 * (1.0 - ratio * ratio).sqrt())
  expect top.peak.acceleration.is_near(expected, 1e-4 * expected)
}
