// The depths of snow, between none and all of it, at which every design is checked.
import ./bridge { Deck }
import ./damper
import ./model { Depth, Model, full_snow, no_snow }
import ./rates

// A frequency goes with the square root of the mass, so it takes twice the change in the mass.
pub const mass_per_frequency = 2.0

// Whether a depth is one of these, or makes the deck at most `step` heavier than one of them does,
// or than no snow does.
spec fn covers(depths: [Depth], depth: F64, deck: Deck, step: F64) -> Bool {
  is_just_above(depth, no_snow, deck, step)
    or any lower in depths { is_just_above(depth, lower, deck, step) }
}

spec fn is_just_above(depth: F64, lower: F64, deck: Deck, step: F64) -> Bool {
  lower <= depth and not depth >= lower + step * (deck.mass_kg_per_m / deck.snow_kg_per_m + lower)
}

spec fn leave_no_gap(depths: [Depth], deck: Deck, step: F64) -> Bool {
  every depth: F64 {
    if deck.snow_kg_per_m > 0.0 and no_snow <= depth < full_snow {
      covers(depths, depth, deck, step)
    }
  }
}

// These are checked at every rate. From one to the next, a resonance moves by no more than the
// lightest damping of a damper, so it can't pass a damper's frequency unseen.
pub fn coarse(model: Model) -> List<Depth> {
  claim leave_no_gap(result, model.bridge.deck, 0.04)

  sweep(model.bridge.deck, mass_per_frequency * damper.min_damping_ratio)
}

// These are checked at the slowest rate and the fastest. From one to the next, a resonance moves by
// no more than the step between two checked rates.
pub fn fine(model: Model) -> List<Depth> {
  claim leave_no_gap(
    result,
    model.bridge.deck,
    2.0 * rates.widest_step(model.bridge.deck.damping_percent),
  )

  sweep(model.bridge.deck, mass_per_frequency * rates.step_of(model))
}

// Each makes the deck this fraction heavier than the one before.
fn sweep(deck: Deck, spacing: F64) -> List<Depth> {
  require 0.0001 <= spacing <= 1.0
  claim leave_no_gap(result, deck, spacing)
  claim if deck.snow_kg_per_m == 0.0 { result.is_empty() }

  var depths = List<Depth>(), last = no_snow
  while deeper(deck, last, spacing) is some(next) {
    invariant last == no_snow or depths.has(last)
    invariant every depth: F64 {
      if no_snow <= depth < last { covers(depths, depth, deck, spacing) }
    }

    depths.push(next)
    last = next
  }

  depths
}

// The depth that makes the deck this fraction heavier, if that's between no snow and all of it.
pub fn deeper(deck: Deck, depth: Depth, fraction: F64) -> Depth? {
  if deck.snow_kg_per_m == 0.0 { return none }
  next = heavier(deck, depth, fraction)
  if no_snow < next < full_snow { next } else { none }
}

// The same, whether or not there's that much snow.
pub fn heavier(deck: Deck, depth: Depth, fraction: F64) -> F64 {
  depth + fraction * (deck.mass_kg_per_m / deck.snow_kg_per_m + depth)
}
