// Tunes a layout's springs and dashpots, and leaves its plates where they are.
import ./bridge { SpringStep }
import ./damper { Tuning }
import ./layout { Layout }
import ./minimize { Bounds, Slope }
import ./probes { Probes }
import ./rig { Rig, Score }
import ./springs

// A tenth more frequency matters about as much as e times the damping does.
pub const hz_step = 0.1

pub data Trial { layout: Layout, score: Score }

// What a tuning of the dampers is scored by.
type Goal { rig: Rig, masses: List<F64>, power: Int }

// With a spring step, the springs end up on it, so that the score is that of what would be built.
pub fn tuned(probes: Probes, layout: Layout, power: Int, max_steps: Size) -> Trial {
  points = layout.used_points()
  goal = Goal { rig: Rig(probes, points), masses: points.map(point => layout.kg_at(point)), power }
  start = points.map(point => layout.tunings[point])
  var best = goal.tuned_freely(start, damper_bounds(probes), max_steps)
  if layout.hardware.spring_step_n_per_m is some(step) {
    best = if max_steps == 0 {
      goal.on_nearest_steps(best, step)
    } else {
      goal.with_dashpots_tuned(goal.on_best_steps(best, start, step), max_steps)
    }
  }

  var changed = copy layout
  for index, point in points { changed.tune(point, best[index]) }
  Trial { layout: changed, score: goal.score(best) }
}

fn Goal.tuned_freely(
  self,
  start: [Tuning],
  each_damper: [Bounds],
  max_steps: Size,
) -> List<Tuning> {
  bounds = start.flat_map(_ => copy each_damper)
  best = minimize.descend(start.flat_map(variables_of), bounds, max_steps, variables => {
    score = @score(tunings_of(variables))
    gradient = score.sensitivities.flat_map(each => [each.to_hz * hz_step, each.to_ratio].list())
    Slope { value: score.value, gradient }
  })

  tunings_of(best)
}

fn Goal.on_nearest_steps(self, tunings: [Tuning], step: SpringStep) -> List<Tuning> {
  List.filled_by(tunings.size, index => springs.either_way(tunings[index], @masses[index], step)[0])
}

// Rounds each spring up or down, whichever scores better. That can lose more than tuning gained,
// and then the springs that it started with are kept, or the search could go round in circles.
fn Goal.on_best_steps(self, free: [Tuning], start: [Tuning], step: SpringStep) -> List<Tuning> {
  var best = @on_nearest_steps(free, step)
  var least = @score(best).value
  for index, tuning in free {
    var tried = copy best
    tried[index] = springs.either_way(tuning, @masses[index], step)[1]
    value = @score(tried).value
    if value < least { (best, least) = (tried, value) }
  }

  kept = @on_nearest_steps(start, step)
  if @score(kept).value < least { kept } else { best }
}

// The dashpots have no step, so they can make up for some of the springs' rounding.
fn Goal.with_dashpots_tuned(self, start: [Tuning], max_steps: Size) -> List<Tuning> {
  bounds = start.map(_ => Bounds {
    low: damper.min_damping_ratio.ln(),
    high: damper.max_damping_ratio.ln(),
  })

  best = minimize.descend(start.map(tuning => tuning.ratio.ln()), bounds, max_steps, logs => {
    score = @score(with_ratios(start, logs))
    Slope { value: score.value, gradient: score.sensitivities.map(each => each.to_ratio) }
  })

  with_ratios(start, best)
}

fn with_ratios(tunings: [Tuning], logs: [F64]) -> List<Tuning> {
  List.filled_by(tunings.size, index => Tuning { ..tunings[index], ratio: logs[index].exp() })
}

// A damper's frequency stays between half the slowest force's and twice the fastest's.
pub fn damper_bounds(probes: Probes) -> List<Bounds> {
  highest_hz = min(probes.fastest_hz * 2.0, damper.max_designed_hz)
  low = variables_of(Tuning { hz: probes.slowest_hz / 2.0, ratio: damper.min_damping_ratio })
  high = variables_of(Tuning { hz: highest_hz, ratio: damper.max_damping_ratio })
  List.filled_by(2, index => Bounds { low: low[index], high: high[index] })
}

fn Goal.score(self, tunings: [Tuning]) -> Score {
  dampers = List.filled_by(@masses.size, index => tunings[index].oscillator(@masses[index]))
  @rig.score(dampers, @power)
}

pub fn variables_of(tuning: Tuning) -> List<F64> { [tuning.hz.ln() / hz_step, tuning.ratio.ln()] }

pub fn tuning_of(variables: [F64], index: Size) -> Tuning {
  Tuning { hz: (variables[2 * index] * hz_step).exp(), ratio: variables[2 * index + 1].exp() }
}

fn tunings_of(variables: [F64]) -> List<Tuning> {
  List.filled_by(variables.size / 2, index => tuning_of(variables, index))
}
