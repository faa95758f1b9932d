// Lines through every rate, depth of snow and stiffness that counts.
//
// A resonance is a thin sheet among those three, which slopes in each of them. Every such sheet has
// to cross one of these lines, and no part of it is far from a crossing.
import ./damper
import ./depths
import ./model { Depth, Model, State, full_snow, no_snow }
import ./rates

pub data Case { state: State, rate: F64 }

// Whether the designer asked about it.
pub spec fn Case.counts(self, model: Model) -> Bool {
  model.bridge.walking.spans(@rate) and model.bridge.deck.tolerates(@state.stiffness)
}

pub type Line =
  | of_rates(State)
  | of_depths(stiffness: F64, rate: F64)
  | of_stiffnesses(depth: Depth, rate: F64)

pub fn Line.cases(self, model: Model) -> List<Case> {
  match self {
    :of_rates(state) => rates.checked(model).map(rate => Case { state, rate })
    :of_depths(stiffness, rate) =>
      depths.fine(model).map(depth => Case { state: State { depth, stiffness }, rate })
    :of_stiffnesses(depth, rate) =>
      fine(model).map(stiffness => Case { state: State { depth, stiffness }, rate })
  }
}

// A sheet can cross a narrow range of rates between two lines of rates, but it then crosses the
// slowest rate and the fastest, where the other lines are.
pub fn all(model: Model) -> List<Line> {
  walking = model.bridge.walking
  edges: List<F64> = [walking.slowest(), walking.fastest()]
  loads = ends(model) + depths.coarse(model)
  of_rates = coarse(model)
    .flat_map(stiffness => loads.map(depth => Line.of_rates(State { depth, stiffness })))
  of_depths =
    coarse(model).flat_map(stiffness => edges.map(rate => Line.of_depths(stiffness, rate)))
  of_stiffnesses =
    ends(model).flat_map(depth => edges.map(rate => Line.of_stiffnesses(depth, rate)))
  of_rates + of_depths + of_stiffnesses
}

fn ends(model: Model) -> List<Depth> {
  if model.bridge.deck.snow_kg_per_m == 0.0 { [no_snow] } else { [no_snow, full_snow] }
}

// A stiffness moves a resonance as far as a mass does, so these have the same steps as the depths.
pub fn coarse(model: Model) -> List<F64> {
  deck = model.bridge.deck
  rates.between(
    deck.softest(),
    deck.stiffest(),
    depths.mass_per_frequency * damper.min_damping_ratio,
  )
}

pub fn fine(model: Model) -> List<F64> {
  deck = model.bridge.deck
  rates.between(deck.softest(), deck.stiffest(), depths.mass_per_frequency * rates.step_of(model))
}

// Where the heights along a line are at least as high as on either side. Of a level stretch, as a
// damper over a support gives, it has only the start.
pub fn peaks(heights: [F64]) -> List<Size> {
  proved require every height in heights { height >= 0.0 }
  claim every peak in result { peak < heights.size }
  claim every height in heights {
    any peak in result { height <= heights[peak] }
  }

  var found = List<Size>()
  for index, height in heights {
    invariant every peak in found { peak < index }
    invariant every passed in heights[..index] {
      (any peak in found { passed <= heights[peak] })
        or (index < heights.size
          and passed < heights[index]
          and heights[index - 1] < heights[index])
    }

    if index > 0 and heights[index - 1] >= height { continue }
    if index + 1 < heights.size and heights[index + 1] > height { continue }
    found.push(index)
  }

  found
}
