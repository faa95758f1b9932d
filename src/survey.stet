// Which modes walkers can excite, and how hard each would shake the deck by itself.
import ./model { Condition, Model, no_snow }

// At this walking rate, this harmonic of the force is at a mode's own frequency.
pub data Resonance { multiple: Int, rate: F64 }

pub data Finding {
  mode: Size,
  hz: F64,
  modal_kg: F64,
  crest_at: F64,
  resonances: List<Resonance>,  // Walkers can excite the mode if there are any.
  is_ever_excited: Bool,        // They can under this much snow, or less, or none.
  may_be_excited: Bool,         // The same, at some stiffness within the tolerance.
  acceleration: F64,
}

// Describes the modes as far as the first that's too high for any harmonic to reach, even on the
// softest deck.
pub fn findings(model: Model, condition: Condition) -> List<Finding> {
  (deck, walking) = (model.bridge.deck, model.bridge.walking)
  var found = List<Finding>()
  for mode in 0..model.mode_count() {
    hz = model.natural_hz(condition.depth, mode)
    bare_hz = model.natural_hz(no_snow, mode)
    (softest_hz, stiffest_hz) = (hz * deck.softest().sqrt(), bare_hz * deck.stiffest().sqrt())
    modal_kg = model.modal_kg(condition.depth, mode)
    found.push(Finding {
      mode,
      hz,
      modal_kg,
      crest_at: model.stations[model.crest(mode)].at,
      resonances: resonances(model, hz),
      is_ever_excited: meets_between(model, hz, bare_hz),
      may_be_excited: meets_between(model, softest_hz, stiffest_hz),
      acceleration: steady_force(model, hz) / modal_kg,
    })

    if model.harmonics.all(harmonic => softest_hz / F64(harmonic.multiple) > walking.fastest()) {
      break
    }
  }

  found
}

pub fn resonances(model: Model, hz: F64) -> List<Resonance> {
  claim every harmonic in model.harmonics {
    rate = hz / F64(harmonic.multiple)
    if model.bridge.walking.spans(rate) {
      any found in result { found.rate == rate }
    }
  }

  claim every found in result { model.bridge.walking.spans(found.rate) }

  model.harmonics
    .map(harmonic => Resonance { multiple: harmonic.multiple, rate: hz / F64(harmonic.multiple) })
    .filter(resonance => model.bridge.walking.includes(resonance.rate))
}

// Whether a harmonic of some walking rate is at a frequency in this range.
fn meets_between(model: Model, low_hz: F64, high_hz: F64) -> Bool {
  walking = model.bridge.walking
  model.harmonics.any(harmonic => {
    multiple = F64(harmonic.multiple)
    low_hz / multiple <= walking.fastest() and high_hz / multiple >= walking.slowest()
  })
}

// The walking force as magnified by a mode at this frequency, at whichever rate comes nearest to a
// resonance. It shows the modes that are just out of reach, but still shake the deck.
fn steady_force(model: Model, hz: F64) -> F64 {
  walking = model.bridge.walking
  var largest = 0.0
  for nearest in model.harmonics {
    rate = (hz / F64(nearest.multiple)).clamp(walking.slowest(), walking.fastest())
    largest = max(largest, model.harmonics.sum(harmonic => {
      ratio = F64(harmonic.multiple) * rate / hz
      harmonic.newtons * ratio * ratio
        / (1.0 - ratio * ratio).hypot(2.0 * model.damping_ratio() * ratio)
    }))
  }

  largest
}
