// Tunes a layout's springs and dashpots, and leaves its plates where they are.
import ./damper
import ./layout { Layout, Tuning }
import ./minimize { Bounds, Slope }
import ./probes { Probes }
import ./rig { Rig, Score }

// The most damping that a designed damper has, as a fraction of critical.
const max_damping_ratio = 0.4

// A tenth more frequency matters about as much as e times the damping does.
const hz_step = 0.1

pub data Trial { layout: Layout, score: Score }

pub fn tuned(probes: Probes, layout: Layout, power: Int, max_steps: Size) -> Trial {
  points = layout.used_points()
  rig = Rig(probes, points)
  masses = points.map(point => layout.kg_at(point))
  start = points.flat_map(point => variables_of(layout.tunings[point]))
  each_damper = damper_bounds(probes)
  best = minimize.descend(start, points.flat_map(_ => each_damper), max_steps, variables => {
    score = score_of(rig, masses, variables, power)
    gradient = score.sensitivities.flat_map(each => [each.to_hz * hz_step, each.to_ratio].list())
    Slope { value: score.value, gradient }
  })

  var changed = copy layout
  for index, point in points { changed.tune(point, tuning_of(best, index)) }
  Trial { layout: changed, score: score_of(rig, masses, best, power) }
}

// A damper's frequency stays between half the slowest force's and twice the fastest's.
fn damper_bounds(probes: Probes) -> List<Bounds> {
  highest_hz = min(probes.fastest_hz * 2.0, damper.max_designed_hz)
  low = variables_of(Tuning { hz: probes.slowest_hz / 2.0, ratio: damper.min_damping_ratio })
  high = variables_of(Tuning { hz: highest_hz, ratio: max_damping_ratio })
  List.filled_by(2, index => Bounds { low: low[index], high: high[index] })
}

fn score_of(rig: Rig, masses: [F64], variables: [F64], power: Int) -> Score {
  dampers =
    List.filled_by(masses.size, index => tuning_of(variables, index).oscillator(masses[index]))
  rig.score(dampers, power)
}

fn variables_of(tuning: Tuning) -> List<F64> { [tuning.hz.ln() / hz_step, tuning.ratio.ln()] }

fn tuning_of(variables: [F64], index: Size) -> Tuning {
  Tuning { hz: (variables[2 * index] * hz_step).exp(), ratio: variables[2 * index + 1].exp() }
}
