// A slow, obvious model of one pinned span, which shares no calculation with the program. It takes
// the exact sine modes, writes Newton's law for each mode and each damper, and solves them all.
import math { pi }
import ./bridge { Bridge }
import ./damper { Damper }

const mode_count = 10
const intervals = 48

// Solves the equations for each right-hand side that follows them in `rows`, by Gauss-Jordan
// elimination.
fn eliminated(take rows: List<List<F64>>) -> List<List<F64>> {
  var left = take rows
  for column in 0..left.size {
    best = left[column..].find_max_by(row => row[column].abs()) else panic("rows remain")
    left.swap(column, column + best)
    pivot = left[column].map(entry => entry / left[column][column])
    for edit row in left {
      factor = row[column]
      for k in column..row.size { row[k] -= factor * pivot[k] }
    }

    left[column] = pivot
  }

  left.map(row => copy row[left.size..])
}

fn sines(fraction: F64) -> List<F64> {
  List.filled_by(mode_count, mode => (F64(mode + 1) * pi * fraction).sin())
}

// The amplitude of the acceleration at each point of a grid, for one newton at each point.
fn accelerations(bridge: Bridge, dampers: [Damper], kg_per_m: F64, omega: F64) -> List<F64> {
  length = F64(bridge.deck.length_m.units) / 1000.0
  size = mode_count + dampers.size
  var springs = List.filled(size, List.filled(size, 0.0)), friction = copy springs
  for mode in 0..mode_count {
    mass = kg_per_m * length / 2.0
    stiffness = bridge.deck.stiffness_n_m2 * (F64(mode + 1) * pi / length).powi(4) * length / 2.0
    springs[mode][mode] = stiffness - omega * omega * mass
    friction[mode][mode] = omega * bridge.deck.damping_percent / 50.0 * (stiffness * mass).sqrt()
  }

  for index, damper in dampers {
    var stretch = sines(F64(damper.at_m.units) / 1000.0 / length) + List.filled(dampers.size, 0.0)
    stretch[mode_count + index] = -1.0
    for i in 0..size {
      for j in 0..size {
        springs[i][j] += damper.spring_n_per_m * stretch[i] * stretch[j]
        friction[i][j] += omega * damper.dashpot_n_s_per_m * stretch[i] * stretch[j]
      }
    }

    mass = F64(damper.plates * bridge.hardware.plate_kg.units) / 1000.0
    springs[mode_count + index][mode_count + index] -= omega * omega * mass
  }

  // The unknowns are the parts of the motion that are in step with the force, and then the rest.
  grid = List.filled_by(intervals + 1, i => sines(F64(i) / F64(intervals)))
  in_step = List.filled_by(size, i => {
    springs[i] + friction[i].map(x => -x) + grid.map(point => point.get(i) else 0.0)
  })

  out_of_step = List.filled_by(size, i => friction[i] + springs[i] + grid.map(_ => 0.0))
  motions = eliminated(in_step + out_of_step)

  var amplitudes = List<F64>()
  for walker in 0..grid.size {
    for point in grid {
      var a = 0.0, b = 0.0
      for mode, sine in point {
        a += sine * motions[mode][walker]
        b += sine * motions[size + mode][walker]
      }

      amplitudes.push(omega * omega * a.hypot(b))
    }
  }

  amplitudes
}

pub fn acceleration(bridge: Bridge, dampers: [Damper], depth: F64, rate: F64) -> F64 {
  kg_per_m = bridge.deck.mass_kg_per_m + depth * bridge.deck.snow_kg_per_m
  var totals = List.filled((intervals + 1) * (intervals + 1), 0.0)
  for index, force in bridge.walking.harmonics_n {
    for pair, each in accelerations(bridge, dampers, kg_per_m, 2.0 * pi * rate * F64(index + 1)) {
      totals[pair] += force * each
    }
  }

  totals.max() else panic("the grid has points")
}
