// The walking rates at which a design is checked.
import ./bridge { Walking }
import ./damper
import ./model { Condition, Model }
import ./survey

// A resonance is about twice its damping ratio wide. With this many rates to each ratio, one of
// them comes within 1% of the top of any peak.
const rates_per_damping_ratio = 4.0

// The listed rates, each resonance between them, and a fine sweep, in order.
pub fn checked(model: Model) -> List<F64> {
  claim every rate in model.bridge.walking.rates_hz { result.has(rate) }

  spacing = min(model.damping_ratio(), damper.min_damping_ratio) / rates_per_damping_ratio
  var rates = sweep(model.bridge.walking, spacing) + resonant(model)
  for rate in model.bridge.walking.rates_hz { rates.push(rate) }
  rates.sort()
  rates.dedup()
  rates
}

// Rates from the slowest to the fastest, each at most this fraction above the one before.
pub fn sweep(walking: Walking, spacing: F64) -> List<F64> {
  var rates = List<F64>(), rate: F64 = walking.slowest()
  fastest = walking.fastest()
  while rate < fastest {
    rates.push(rate)
    rate *= 1.0 + spacing
  }

  rates.push(fastest)
  rates
}

// The rates that excite a mode of the deck without dampers, bare or under snow.
pub fn resonant(model: Model) -> List<F64> {
  var rates = List<F64>()
  for condition in Condition.all {
    for mode in 0..model.mode_count() {
      for resonance in survey.resonances(model, model.natural_hz(condition, mode)) {
        rates.push(resonance.rate)
      }
    }
  }

  rates
}
