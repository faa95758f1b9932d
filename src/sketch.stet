// Rough designs, whose plates needn't be whole and whose springs needn't be on a step. One descent
// can then change the dampers' weights along with their tunings, and so slide to the lightest
// design nearby that meets the limit, or else to the quietest.
import ./bridge { Bridge, Hardware }
import ./comfort
import ./damper { Oscillator, Tuning }
import ./minimize { Bounds, Slope }
import ./probes { Probes }
import ./rig { Rig }
import ./springs
import ./tuner

// A sketch's cost has three terms, all in logarithms: how far it is over the limit, the square of
// how far it is over the most plates, and its plates. These weigh the first two, and `thrift` the
// last.
const too_lively = 10.0
const too_heavy = 200.0

// The cost's corner at the limit is rounded off, over about 1 / `edge` of the acceleration.
pub table Care | power: Int | steps: Size | thrift: F64 | edge: F64 {
  rough        | 48         | 25          | 0.3         | 100.0
  fine         | 512        | 60          | 0.04        | 2000.0
}

// What the sketches are for. One with more than `most_plates` would be of no use.
pub data Brief { probes: Probes, hardware: Hardware, limit: F64, most_plates: Int }

pub fn Brief.new(entered: Bridge, probes: Probes, most_plates: Int) -> Brief {
  Brief {
    probes: probes.without_repeats(),
    hardware: entered.hardware,
    limit: comfort.limit(entered),
    most_plates,
  }
}

// One damper. A descent leaves its plates alone once they're whole, and its spring once it has one.
pub data Part {
  point: Size,
  plates: F64,
  tuning: Tuning,
  is_whole: Bool = false,
  spring_n_per_m: F64? = none,
}

pub data Sketch { parts: List<Part>, peak: F64, cost: F64 }

pub fn plates_of(parts: [Part]) -> F64 { parts.sum(part => part.plates) }

// The cheapest sketch that's downhill from these dampers.
pub fn refined(brief: Brief, start: [Part], care: Care) -> Sketch {
  rig = Rig(brief.probes, start.map(part => part.point))

  // The norm is above the peak, by about as much at the end as it is here.
  first = rig.score(brief.oscillators(start), care.power)
  aim = brief.limit.ln() + first.value - first.peak.ln()

  variables = start.flat_map(part => tuner.variables_of(part.tuning) + [part.plates.ln()])
  bounds = start.flat_map(part => brief.bounds(part))
  best = minimize.descend(variables, bounds, care.steps, tried => {
    brief.slope(rig, brief.parts_at(start, tried), aim, care)
  })

  parts = brief.parts_at(start, best)
  peak = rig.score(brief.oscillators(parts), care.power).peak
  (for_plates, _) = brief.cost_of_plates(plates_of(parts), care)
  Sketch { parts, peak, cost: too_lively * max((peak / brief.limit).ln(), 0.0) + for_plates }
}

fn Brief.slope(self, rig: Rig, parts: [Part], aim: F64, care: Care) -> Slope {
  score = rig.score(@oscillators(parts), care.power)
  over = care.edge * (score.value - aim)
  for_score = too_lively * (max(over, 0.0) + (1.0 + (-over.abs()).exp()).ln()) / care.edge
  by_score = too_lively / (1.0 + (-over).exp())
  total = plates_of(parts)
  (for_plates, by_plates) = @cost_of_plates(total, care)

  var gradient = List<F64>()
  for index, part in parts {
    each = score.sensitivities[index]

    // On a given spring, the frequency falls with the square root of the mass.
    (to_hz, to_kg) = if part.spring_n_per_m is none {
      (each.to_hz, each.to_kg)
    } else {
      (0.0, each.to_kg - each.to_hz / 2.0)
    }

    gradient.extend([
      by_score * to_hz * tuner.hz_step,
      by_score * each.to_ratio,
      by_score * to_kg + by_plates * part.plates / total,
    ])
  }

  Slope { value: for_score + for_plates, gradient }
}

// Returns the cost, and its derivative by the logarithm of the plates.
fn Brief.cost_of_plates(self, total: F64, care: Care) -> (F64, F64) {
  over = max((total / F64(@most_plates)).ln(), 0.0)
  (care.thrift * total.ln() + too_heavy * over * over, care.thrift + 2.0 * too_heavy * over)
}

fn Brief.bounds(self, part: Part) -> List<Bounds> {
  (low, high) = if part.is_whole {
    (part.plates, part.plates)
  } else {
    (F64(springs.fewest_plates(@hardware)), F64(@most_plates))
  }

  tuner.damper_bounds(@probes) + [Bounds { low: low.ln(), high: high.ln() }]
}

// Each damper has the tuner's two variables, and then the logarithm of its plates.
fn Brief.parts_at(self, start: [Part], variables: [F64]) -> List<Part> {
  List.filled_by(start.size, index => {
    var part = copy start[index]
    part.tuning = tuner.tuning_of(variables.chunk(index, 3), 0)
    if not part.is_whole { part.plates = variables[3 * index + 2].exp() }
    if part.spring_n_per_m is some(spring) {
      part.tuning.hz = damper.hz_of(spring, @hardware.kg_of(part.plates))
    }

    part
  })
}

fn Brief.oscillators(self, parts: [Part]) -> List<Oscillator> {
  parts.map(part => part.tuning.oscillator(@hardware.kg_of(part.plates)))
}

// How many steps its spring would be, if the springs come in steps.
pub fn Brief.steps_of(self, part: Part) -> F64? {
  step = try @hardware.spring_step_n_per_m
  part.tuning.oscillator(@hardware.kg_of(part.plates)).spring_n_per_m / F64(step)
}

// The damper on a spring of this many steps, with the plates that keep its frequency.
pub fn Brief.on_steps(self, part: Part, steps: F64) -> Part {
  spring = steps * F64(@hardware.spring_step_n_per_m else panic("there's a step"))
  Part {
    ..part,
    plates: spring / part.tuning.oscillator(@hardware.kg_of(1.0)).spring_n_per_m,
    spring_n_per_m: spring,
  }
}
