import ./bridge
import ./model { State }
import ./samples { gorge_within }

// A ridge that's 0.2% wide, where the rate is at the gorge's first frequency. Its height is 1 at
// `top`, and falls slowly from there.
fn ridge(case: Case, top: State) -> F64 {
  off_crest = (case.rate / crest_rate(case.state)).ln() / 0.001
  (deeper, stiffer) = (case.state.depth - top.depth, case.state.stiffness - top.stiffness)
  1.0 / (1.0 + off_crest * off_crest + deeper * deeper + 5.0 * stiffer * stiffer)
}

fn crest_rate(state: State) -> F64 {
  2.295 * (state.stiffness * 320.0 / (320.0 + 140.0 * state.depth)).sqrt()
}

fn model_at(rates_hz: bridge.Rates) -> Model {
  var entered = gorge_within(10)
  entered.deck.damping_percent = 0.1
  entered.walking.rates_hz = rates_hz
  Model(entered)
}

test "follows a narrow ridge to its top, in rate, load and stiffness at once" {
  top = State { depth: each(0.0, 0.3, 1.0), stiffness: each(0.9, 1.04) }
  start = Case { state: State { depth: 0.6, stiffness: 0.97 }, rate: 2.0 }
  found = climb(model_at([1.6, 2.4]), start, case => ridge(case, top))
  expect ridge(found, top).is_near(1.0, 1e-4)
}

test "at one rate, trades the load against the stiffness" {
  top = State { depth: 0.5, stiffness: 1.02 }
  rate = crest_rate(top)
  start = Case { state: State { depth: each(0.0, 1.0), stiffness: each(0.9, 1.1) }, rate }
  found = climb(model_at([rate]), start, case => ridge(case, top))
  expect found.rate == rate and ridge(found, top).is_near(1.0, 1e-4)
}

test "stops at the very end of the tolerance, or of the snow" {
  start = Case { state: State { depth: 0.5, stiffness: 1.05 }, rate: 2.1 }
  beyond = State { depth: no_snow, stiffness: 0.5 }
  expect climb(model_at([2.1]), start, case => ridge(case, beyond)).state.stiffness == 0.9
  faster = Case { ..start, rate: 2.25 }
  expect climb(model_at([2.25]), faster, case => ridge(case, beyond)).state.depth == no_snow
}

test "between the loads, keeps the stiffness and stops short of no snow" {
  start = Case { state: State { depth: 0.5 }, rate: 2.1 }
  top = State { depth: no_snow, stiffness: 0.9 }
  found = climb_between_loads(model_at([1.6, 2.4]), start, case => ridge(case, top))
  expect found.state.stiffness == 1.0 and 0.0 < found.state.depth < 0.01
}
