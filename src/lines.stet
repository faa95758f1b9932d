// Lines through every rate, depth of snow and stiffness that counts.
//
// A resonance is a thin sheet among those three, which slopes in each of them. Every such sheet has
// to cross one of these lines.
import ./bridge { Deck }
import ./damper
import ./depths
import ./model { Depth, Model, State, as_entered, full_snow, no_snow }
import ./rates
import ./sweeps

const sparse_spacing = 0.25

pub data Case { state: State, rate: F64 }

// Whether the designer asked about it.
pub spec fn Case.counts(self, model: Model) -> Bool {
  model.bridge.walking.spans(@rate) and model.bridge.deck.tolerates(@state.stiffness)
}

pub type Line =
  | of_rates(State)
  | of_depths(stiffness: F64, rate: F64)
  | of_stiffnesses(depth: Depth, rate: F64)

pub spec fn Line.counts(self, model: Model) -> Bool {
  match self {
    :of_rates(state) => model.bridge.deck.tolerates(state.stiffness)
    :of_depths(stiffness, rate) =>
      model.bridge.deck.tolerates(stiffness) and model.bridge.walking.spans(rate)
    :of_stiffnesses(_, rate) => model.bridge.walking.spans(rate)
  }
}

spec fn has_case(cases: [Case], state: State, rate: F64) -> Bool {
  any case in cases { identical(case.state, state) and identical(case.rate, rate) }
}

pub fn Line.cases(self, model: Model) -> List<Case> {
  claim if @counts(model) {
    every case in result { case.counts(model) }
  }

  claim match self {
    :of_rates(state) => every rate in rates.checked(model) { has_case(result, state, rate) }
    :of_depths(stiffness, rate) => every depth in depths.fine(model) {
      has_case(result, State { depth, stiffness }, rate)
    }
    :of_stiffnesses(depth, rate) => every stiffness in fine(model) {
      has_case(result, State { depth, stiffness }, rate)
    }
  }

  match self {
    :of_rates(state) => rates.checked(model).map(rate => Case { state, rate })
    :of_depths(stiffness, rate) =>
      depths.fine(model).map(depth => Case { state: State { depth, stiffness }, rate })
    :of_stiffnesses(depth, rate) =>
      fine(model).map(stiffness => Case { state: State { depth, stiffness }, rate })
  }
}

spec fn has_line(lines: [Line], line: Line) -> Bool {
  any each in lines { identical(each, line) }
}

spec fn have_rates(lines: [Line], under: [Depth], stiffnesses: [F64]) -> Bool {
  every stiffness in stiffnesses {
    every depth in under { has_line(lines, :of_rates(State { depth, stiffness })) }
  }
}

spec fn have_lines_at(lines: [Line], model: Model, rate: F64) -> Bool {
  (every stiffness in coarse(model) { has_line(lines, :of_depths(stiffness, rate)) })
    and every depth in ends(model) { has_line(lines, :of_stiffnesses(depth, rate)) }
}

// The lines under part of the snow, at just the entered stiffness. A sheet can cross a narrow range
// of rates between two lines of rates, but it then crosses the slowest rate and the fastest, where
// the other lines are.
pub fn between_loads(model: Model) -> List<Line> {
  claim every line in result { line.counts(model) }
  claim every depth in depths.coarse(model) { has_line(result, :of_rates(State { depth })) }
  claim has_line(result, :of_depths(as_entered, model.bridge.walking.slowest()))
  claim has_line(result, :of_depths(as_entered, model.bridge.walking.fastest()))

  walking = model.bridge.walking
  of_rates(model, depths.coarse(model), [as_entered])
    + [:of_depths(as_entered, walking.slowest()), :of_depths(as_entered, walking.fastest())]
}

// The same from the softest deck to the stiffest, and with no snow and all of it too.
pub fn all(model: Model) -> List<Line> {
  claim every line in result { line.counts(model) }
  claim have_rates(result, ends(model), coarse(model))
  claim have_rates(result, depths.coarse(model), sparse(model))
  claim have_lines_at(result, model, model.bridge.walking.slowest())
  claim have_lines_at(result, model, model.bridge.walking.fastest())

  of_rates(model, ends(model), coarse(model))
    + of_rates(model, depths.coarse(model), sparse(model))
    + at_rate(model, model.bridge.walking.slowest())
    + at_rate(model, model.bridge.walking.fastest())
}

fn of_rates(model: Model, under: [Depth], stiffnesses: [F64]) -> List<Line> {
  proved require every each in stiffnesses { model.bridge.deck.tolerates(each) }
  claim every line in result { line.counts(model) }
  claim have_rates(result, under, stiffnesses)

  stiffnesses.flat_map(stiffness => under.map(depth => Line.of_rates(State { depth, stiffness })))
}

fn at_rate(model: Model, rate: F64) -> List<Line> {
  claim have_lines_at(result, model, rate)
  claim if model.bridge.walking.spans(rate) {
    every line in result { line.counts(model) }
  }

  coarse(model).map(stiffness => Line.of_depths(stiffness, rate))
    + ends(model).map(depth => Line.of_stiffnesses(depth, rate))
}

fn ends(model: Model) -> List<Depth> {
  claim result.has(no_snow) and (model.bridge.deck.snow_kg_per_m == 0.0 or result.has(full_snow))

  if model.bridge.deck.snow_kg_per_m == 0.0 { [no_snow] } else { [no_snow, full_snow] }
}

// Whether they run from one end of the tolerance to the other, with no gap that's wider than this.
spec fn span_tolerance(stiffnesses: [F64], deck: Deck, step: F64) -> Bool {
  are_within = every each in stiffnesses { deck.tolerates(each) }
  leave_no_gap = every any_one: F64 {
    if deck.tolerates(any_one) { sweeps.covers(stiffnesses, any_one, step) }
  }

  are_within
    and leave_no_gap
    and stiffnesses.has(deck.softest())
    and stiffnesses.has(deck.stiffest())
}

// The depths between no snow and all of it are checked at just these. Any deck between two of them
// has the frequencies of one that's checked, and is only heavier or lighter. That changes a
// resonance's height slowly, so a climb finds the top.
fn sparse(model: Model) -> List<F64> {
  claim span_tolerance(result, model.bridge.deck, 0.25)

  sweeps.between(model.bridge.deck.softest(), model.bridge.deck.stiffest(), sparse_spacing)
}

// A stiffness moves a resonance as far as a mass does, so these have the same steps as the depths.
fn coarse(model: Model) -> List<F64> {
  claim span_tolerance(result, model.bridge.deck, 0.04)

  deck = model.bridge.deck
  sweeps.between(
    deck.softest(),
    deck.stiffest(),
    depths.mass_per_frequency * damper.min_damping_ratio,
  )
}

fn fine(model: Model) -> List<F64> {
  claim span_tolerance(
    result,
    model.bridge.deck,
    2.0 * rates.widest_step(model.bridge.deck.damping_percent),
  )

  deck = model.bridge.deck
  sweeps.between(deck.softest(), deck.stiffest(), depths.mass_per_frequency * rates.step_of(model))
}
