// The walking rates at which every design is checked. `comfort.assess` adds the tops of its peaks.
import ./bridge { Walking }
import ./damper
import ./model { Condition, Model }
import ./survey
import ./sweeps

// A resonance is about twice its damping ratio wide. With this many rates to each ratio, one of
// them comes within 1% of the top of any peak that's as damped as the deck or a damper, and a
// sharper peak still stands out.
const rates_per_damping_ratio = 4.0

// The widest gap that NOTES.md allows: a quarter of the deck's damping ratio, or of 2%.
pub spec fn widest_step(damping_percent: F64) -> F64 { min(damping_percent / 100.0, 0.02) / 4.0 }

// Whether they have every walking rate that puts a harmonic at this frequency.
spec fn has_resonances(rates: [F64], model: Model, hz: F64) -> Bool {
  every harmonic in model.harmonics {
    rate = hz / F64(harmonic.multiple)
    if model.bridge.walking.spans(rate) { rates.has(rate) }
  }
}

// The listed rates, each resonance between them, and a fine sweep, in order.
pub fn checked(model: Model) -> List<F64> {
  claim every rate in model.bridge.walking.rates_hz { result.has(rate) }
  claim every rate in result { model.bridge.walking.spans(rate) }

  // No resonance hides between two rates. The deck's own are checked, and there's no wide gap for
  // those that dampers make.
  claim every condition: Condition {
    every mode in 0..model.mode_count() {
      has_resonances(result, model, model.natural_hz(condition.depth, mode))
    }
  }

  claim every pace: F64 {
    if model.bridge.walking.spans(pace) {
      sweeps.covers(result, pace, widest_step(model.bridge.deck.damping_percent))
    }
  }

  spacing = step_of(model)
  listed = model.bridge.walking.rates_hz.map(rate => F64(rate))
  swept = sweep(model.bridge.walking, spacing)
  rates = merged(swept, merged(listed, resonant(model)))
  proof sweeps.more_values_cover_more(swept, rates, spacing)
  rates
}

// Each rate of the sweep is this fraction above the one before.
pub fn step_of(model: Model) -> F64 {
  min(model.damping_ratio(), damper.min_damping_ratio) / rates_per_damping_ratio
}

// The rates that are in either, once each and in order.
pub fn merged(first: [F64], second: [F64]) -> List<F64> {
  claim every rate: F64 {
    if first.has(rate) or second.has(rate) { result.has(rate) }
  }

  claim every rate in result {
    (any each in first { identical(each, rate) }) or any each in second { identical(each, rate) }
  }

  var rates = copy first
  rates.extend(second)
  rates.sort()
  rates.dedup()
  rates
}

// Rates from the slowest to the fastest, each at most this fraction above the one before.
pub fn sweep(walking: Walking, spacing: F64) -> List<F64> {
  require 0.0001 <= spacing <= 1.0
  claim every rate in result { walking.spans(rate) }
  claim every pace: F64 {
    if walking.spans(pace) { sweeps.covers(result, pace, spacing) }
  }

  sweeps.between(walking.slowest(), walking.fastest(), spacing)
}

// The rates that excite a mode of the deck without dampers, bare or under snow.
pub fn resonant(model: Model) -> List<F64> {
  claim every rate in result { model.bridge.walking.spans(rate) }
  claim every condition: Condition {
    every mode in 0..model.mode_count() {
      has_resonances(result, model, model.natural_hz(condition.depth, mode))
    }
  }

  merged(resonant_under(model, :bare), resonant_under(model, :snow))
}

fn resonant_under(model: Model, condition: Condition) -> List<F64> {
  claim every rate in result { model.bridge.walking.spans(rate) }
  claim every mode in 0..model.mode_count() {
    has_resonances(result, model, model.natural_hz(condition.depth, mode))
  }

  var rates = List<F64>()
  for mode in 0..model.mode_count() {
    invariant every done in 0..mode {
      has_resonances(rates, model, model.natural_hz(condition.depth, done))
    }

    rates.append(
      survey.resonances(model, model.natural_hz(condition.depth, mode))
        .map(resonance => resonance.rate)
    )
  }

  rates
}
