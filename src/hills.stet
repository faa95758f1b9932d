// Climbs to the top of a ridge, which may be very narrow and run in any direction. Each step along
// the ridge is followed by steps across it, back to its crest.
import ./depths
import ./lines { Case }
import ./model { Model, full_snow, no_snow }
import ./rates

// A climb's step along a ridge is halved this many times, which finds the top's load to within a
// hundred thousandth of the deck's mass.
const halvings_along = 10

// After each step it gets back to the crest, by halving a step across the ridge this many times.
const halvings_across = 6

// A move in `depth` stops at no snow or all of it, and one in `partial_depth` stops short of those.
type Axis = rate | depth | partial_depth | stiffness

// A direction along a ridge, one across it, and the fraction that a step along it has to gain.
data Course { along: Axis, across: Axis, least_gain: F64 }

const between_loads = Course { along: :partial_depth, across: :rate, least_gain: 0.0 }

// A ridge can be all but level from one stiffness to another, and isn't followed for less than
// this.
const level_gain = 1e-7

// Where the rate can't follow a ridge, since it's at the end of its range, the load and the
// stiffness have to make up for each other.
const all_courses: [Course; 4] = [
  Course { along: :stiffness, across: :depth, least_gain: level_gain },
  Course { along: :depth, across: :stiffness, least_gain: level_gain },
  Course { along: :stiffness, across: :rate, least_gain: level_gain },
  Course { along: :depth, across: :rate, least_gain: level_gain },
]

data Point { case: Case, height: F64 }

// Climbs at one stiffness, and stops short of no snow and all of it. With only one course, it stays
// on the crest once it has found it, and can afford every size of step.
pub fn climb_between_loads(model: Model, start: Case, height: fn(Case) -> F64) -> Case {
  claim if start.counts(model) { result.counts(model) }

  var step = 2.0 * rates.step_of(model)
  var top = crest(model, start, :rate, step, height)
  for _ in 0..=halvings_along {
    top = follow(model, top, between_loads, step, height)
    step /= 2.0
  }

  top.case
}

// Climbs among every rate, load and stiffness that counts. Each course has a crest of its own to
// find first. With four of them to follow, it skips every other size of step.
pub fn climb(model: Model, start: Case, height: fn(Case) -> F64) -> Case {
  claim if start.counts(model) { result.counts(model) }

  var step = 2.0 * rates.step_of(model), top = start
  for _ in 0..=halvings_along by 2 {
    for course in all_courses {
      on_crest = crest(model, top, course.across, step, height)
      top = follow(model, on_crest, course, step, height).case
    }

    step /= 4.0
  }

  top
}

// Follows the crest uphill, in steps of one size.
fn follow(model: Model, start: Point, course: Course, step: F64, height: fn(Case) -> F64) -> Point {
  claim if start.case.counts(model) { result.case.counts(model) }

  var top = start
  for shift in [-step, step] {
    while moved(model, top.case, course.along, shift) is some(next) {
      found = crest(model, next, course.across, step, height)
      if not found.height > top.height * (1.0 + course.least_gain) { break }
      top = found
    }
  }

  top
}

// Goes uphill along one axis, from about `reach` away from the crest.
fn crest(model: Model, start: Case, axis: Axis, reach: F64, height: fn(Case) -> F64) -> Point {
  claim if start.counts(model) { result.case.counts(model) }

  var top = Point { case: start, height: height(start) }, step = reach
  for _ in 0..halvings_across {
    step /= 2.0
    for shift in [-step, step] {
      while moved(model, top.case, axis, shift) is some(next) {
        found = Point { case: next, height: height(next) }
        if not found.height > top.height { break }
        top = found
      }
    }
  }

  top
}

// Changes the rate by this fraction, or the load or the stiffness by as much as moves a resonance
// that far. It's none if there's no room left to move.
fn moved(model: Model, from: Case, axis: Axis, shift: F64) -> Case? {
  claim if from.counts(model) and result is some(to) { to.counts(model) }

  (deck, walking) = (model.bridge.deck, model.bridge.walking)
  twice = depths.mass_per_frequency * shift
  var to = from
  match axis {
    :rate => to.rate = within(from.rate * (1.0 + shift), walking.slowest(), walking.fastest())
    :depth => if deck.snow_kg_per_m > 0.0 {
      to.state.depth = within(depths.heavier(deck, from.state.depth, twice), no_snow, full_snow)
    }
    :partial_depth => to.state.depth = try depths.deeper(deck, from.state.depth, twice)
    :stiffness => to.state.stiffness =
      within(from.state.stiffness * (1.0 + twice), deck.softest(), deck.stiffest())
  }

  if to == from { none } else { to }
}

fn within(value: F64, low: F64, high: F64) -> F64 {
  if value >= high { high } else if value > low { value } else { low }
}
