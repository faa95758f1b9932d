// Climbs to the top of a ridge, which may be very narrow and run in any direction. Each step along
// the ridge is followed by steps across it, back to its crest.
import ./depths
import ./lines { Case }
import ./model { Model, State, full_snow, no_snow }
import ./rates

// A climb's step along a ridge is halved this many times, which finds the top's load to within a
// hundred thousandth of the deck's mass.
const halvings_along = 10

// After each step it gets back to the crest, by halving a step across the ridge this many times.
const halvings_across = 6

// A ridge can be all but level from one stiffness to another, and isn't followed for less than
// this.
const least_gain = 1e-7

type Axis = rate | depth | stiffness

// Each is a direction along a ridge, and one across it. Where the rate can't follow a ridge, since
// it's at the end of its range, the load and the stiffness have to make up for each other.
const planes: [(Axis, Axis); 4] = [
  (:stiffness, :depth),
  (:depth, :stiffness),
  (:stiffness, :rate),
  (:depth, :rate),
]

data Point { case: Case, height: F64 }

// Climbs at one stiffness, and stops short of no snow and all of it.
pub fn climb_between_loads(model: Model, start: Case, height: fn(Case) -> F64) -> Case {
  claim if start.counts(model) { result.counts(model) }

  var step = 2.0 * rates.step_of(model)
  var top = crest(model, start, :rate, step, height)
  for _ in 0..=halvings_along {
    for shift in [-step, step] {
      heavier = depths.mass_per_frequency * shift
      while depths.deeper(model.bridge.deck, top.case.state.depth, heavier) is some(depth) {
        next = Case { ..top.case, state: State { ..top.case.state, depth } }
        found = crest(model, next, :rate, step, height)
        if not found.height > top.height { break }
        top = found
      }
    }

    step /= 2.0
  }

  top.case
}

// Climbs among every rate, load and stiffness that counts.
pub fn climb(model: Model, start: Case, height: fn(Case) -> F64) -> Case {
  claim if start.counts(model) { result.counts(model) }

  var step = 2.0 * rates.step_of(model), top = start
  for _ in 0..=halvings_along by 2 {
    for (along, across) in planes { top = follow(model, top, along, across, step, height) }
    step /= 4.0
  }

  top
}

// Follows the crest uphill, in steps of one size.
fn follow(
  model: Model,
  start: Case,
  along: Axis,
  across: Axis,
  step: F64,
  height: fn(Case) -> F64,
) -> Case {
  claim if start.counts(model) { result.counts(model) }

  var top = crest(model, start, across, step, height)
  for shift in [-step, step] {
    while moved(model, top.case, along, shift) is some(next) {
      found = crest(model, next, across, step, height)
      if not found.height > top.height * (1.0 + least_gain) { break }
      top = found
    }
  }

  top.case
}

// Goes uphill along one axis, from about `reach` away from the crest.
fn crest(model: Model, start: Case, axis: Axis, reach: F64, height: fn(Case) -> F64) -> Point {
  claim if start.counts(model) { result.case.counts(model) }

  var top = Point { case: start, height: height(start) }, step = reach
  for _ in 0..halvings_across {
    step /= 2.0
    for shift in [-step, step] {
      while moved(model, top.case, axis, shift) is some(next) {
        found = Point { case: next, height: height(next) }
        if not found.height > top.height { break }
        top = found
      }
    }
  }

  top
}

// Changes the rate by this fraction, or the load or the stiffness by as much as moves a resonance
// that far. It stops at the end of the range, and is none if it's already there.
fn moved(model: Model, from: Case, axis: Axis, shift: F64) -> Case? {
  claim if from.counts(model) and result is some(to) { to.counts(model) }

  (deck, walking) = (model.bridge.deck, model.bridge.walking)
  twice = depths.mass_per_frequency * shift
  var to = from
  match axis {
    :rate => to.rate = within(from.rate * (1.0 + shift), walking.slowest(), walking.fastest())
    :depth => if deck.snow_kg_per_m > 0.0 {
      to.state.depth = within(depths.heavier(deck, from.state.depth, twice), no_snow, full_snow)
    }
    :stiffness => to.state.stiffness =
      within(from.state.stiffness * (1.0 + twice), deck.softest(), deck.stiffest())
  }

  if to == from { none } else { to }
}

fn within(value: F64, low: F64, high: F64) -> F64 {
  if value >= high { high } else if value > low { value } else { low }
}
