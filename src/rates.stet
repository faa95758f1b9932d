// The walking rates at which every design is checked. `comfort.assess` adds the tops of its peaks.
import ./bridge { Walking }
import ./damper
import ./model { Condition, Model }
import ./survey

// A resonance is about twice its damping ratio wide. With this many rates to each ratio, one of
// them comes within 1% of the top of any peak that's as damped as the deck or a damper, and a
// sharper peak still stands out.
const rates_per_damping_ratio = 4.0

// The widest gap that NOTES.md allows: a quarter of the deck's damping ratio, or of 2%.
pub spec fn widest_step(damping_percent: F64) -> F64 { min(damping_percent / 100.0, 0.02) / 4.0 }

// Whether one of the rates is at this pace, or at most a step below it.
pub spec fn covers(rates: [F64], pace: F64, step: F64) -> Bool {
  any rate in rates { rate == pace or 0.0 < rate < pace < rate * (1.0 + step) }
}

// Whether they have every walking rate that puts a harmonic at this frequency.
spec fn has_resonances(rates: [F64], model: Model, hz: F64) -> Bool {
  every harmonic in model.harmonics {
    rate = hz / F64(harmonic.multiple)
    if model.bridge.walking.spans(rate) { rates.has(rate) }
  }
}

// The listed rates, each resonance between them, and a fine sweep, in order.
pub fn checked(model: Model) -> List<F64> {
  claim every rate in model.bridge.walking.rates_hz { result.has(rate) }
  claim every rate in result { model.bridge.walking.spans(rate) }

  // No resonance hides between two rates. The deck's own are checked, and there's no wide gap for
  // those that dampers make.
  claim every condition: Condition {
    every mode in 0..model.mode_count() {
      has_resonances(result, model, model.natural_hz(condition.depth, mode))
    }
  }

  claim every pace: F64 {
    if model.bridge.walking.spans(pace) {
      covers(result, pace, widest_step(model.bridge.deck.damping_percent))
    }
  }

  spacing = step_of(model)
  listed = model.bridge.walking.rates_hz.map(rate => F64(rate))
  swept = sweep(model.bridge.walking, spacing)
  rates = merged(swept, merged(listed, resonant(model)))
  proof more_rates_cover_more(swept, rates, spacing)
  rates
}

// Each rate of the sweep is this fraction above the one before.
pub fn step_of(model: Model) -> F64 {
  min(model.damping_ratio(), damper.min_damping_ratio) / rates_per_damping_ratio
}

proof fn more_rates_cover_more(fewer: [F64], more: [F64], step: F64) {
  require every rate: F64 {
    if fewer.has(rate) { more.has(rate) }
  }

  claim every pace: F64 {
    if covers(fewer, pace, step) { covers(more, pace, step) }
  }

  prove every rate in fewer {
    if rate == rate { more.has(rate) }
  }
}

// The rates that are in either, once each and in order.
pub fn merged(first: [F64], second: [F64]) -> List<F64> {
  claim every rate: F64 {
    if first.has(rate) or second.has(rate) { result.has(rate) }
  }

  claim every rate in result {
    (any each in first { identical(each, rate) }) or any each in second { identical(each, rate) }
  }

  var rates = copy first
  rates.extend(second)
  rates.sort()
  rates.dedup()
  rates
}

// Rates from the slowest to the fastest, each at most this fraction above the one before.
pub fn sweep(walking: Walking, spacing: F64) -> List<F64> {
  require 0.0001 <= spacing <= 1.0
  claim every rate in result { walking.spans(rate) }
  claim every pace: F64 {
    if walking.spans(pace) { covers(result, pace, spacing) }
  }

  between(walking.slowest(), walking.fastest(), spacing)
}

// The same for any positive numbers. It begins and ends with these two.
pub fn between(low: F64, high: F64, spacing: F64) -> List<F64> {
  require 0.1 <= low <= high <= 10.0 and 0.0001 <= spacing <= 1.0
  claim result.has(low) and result.has(high)
  claim every value in result { low <= value <= high }
  claim every value: F64 {
    if low <= value <= high { covers(result, value, spacing) }
  }

  var values = List<F64>(), next = low
  while next < high {
    invariant next >= low and (next == low or values.has(low))
    invariant every value: F64 {
      if low <= value < next { covers(values, value, spacing) }
    }

    values.push(next)
    next *= 1.0 + spacing
  }

  values.push(high)
  values
}

// The rates that excite a mode of the deck without dampers, bare or under snow.
pub fn resonant(model: Model) -> List<F64> {
  claim every rate in result { model.bridge.walking.spans(rate) }
  claim every condition: Condition {
    every mode in 0..model.mode_count() {
      has_resonances(result, model, model.natural_hz(condition.depth, mode))
    }
  }

  merged(resonant_under(model, :bare), resonant_under(model, :snow))
}

fn resonant_under(model: Model, condition: Condition) -> List<F64> {
  claim every rate in result { model.bridge.walking.spans(rate) }
  claim every mode in 0..model.mode_count() {
    has_resonances(result, model, model.natural_hz(condition.depth, mode))
  }

  var rates = List<F64>()
  for mode in 0..model.mode_count() {
    invariant every done in 0..mode {
      has_resonances(rates, model, model.natural_hz(condition.depth, done))
    }

    rates.append(
      survey.resonances(model, model.natural_hz(condition.depth, mode))
        .map(resonance => resonance.rate)
    )
  }

  rates
}
