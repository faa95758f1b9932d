// The deck's steady response to walking, with any dampers coupled to all of its modes.
import math { tau }
import ./bridge { metres }
import ./complex { Complex, Factors }
import ./damper { Damper }
import ./model { Model, Place, State }

// This many stations are measured side by side.
const lanes = 16
type Lanes = [F64; lanes]

// Where the walker is, and where the motion is felt, as indexes of the model's stations.
pub data Spot { walker: Size, listener: Size }

pub data Peak { acceleration: F64, spot: Spot }

// This rules out a NaN, which the search for the furthest would skip.
pub type Distance = F64 where it >= 0.0

// One harmonic of a walking rate, acting on the deck without its dampers.
pub data Tone {
  omega: F64,
  scale: F64,            // turns a flexibility into an acceleration
  gains: List<Complex>,  // each mode's motion for a unit of force on it
  sag_gain: F64,         // the same for a sag
}

pub fn tones(model: Model, state: State, rate: F64) -> List<Tone> {
  model.harmonics.map(harmonic => {
    omega = tau * rate * F64(harmonic.multiple)
    gains = List.filled_by(model.mode_count(), mode => {
      natural = tau * model.natural_hz(state.depth, mode) * state.stiffness.sqrt()
      resistance = Complex {
        re: natural * natural - omega * omega,
        im: 2.0 * model.damping_ratio() * natural * omega,
      }

      resistance.inverse() / model.kg_per_m(state.depth)
    })

    Tone {
      omega,
      scale: harmonic.newtons * omega * omega,
      gains,
      sag_gain: 1.0 / (model.bridge.deck.stiffness_n_m2 * state.stiffness),
    }
  })
}

// How far one place moves for each newton at another.
pub fn Tone.flexibility(self, a: Place, b: Place) -> Complex {
  var total = Complex { re: @sag_gain * a.sag.under(b.sag), im: 0.0 }
  for mode, gain in @gains { total += gain * (a.deflections[mode] * b.deflections[mode]) }
  total
}

// The largest acceleration at any station, with the walker at any station. The harmonics' phases
// aren't known, so their amplitudes are added.
pub fn peak(model: Model, dampers: [Damper], state: State, rate: F64) -> Peak {
  claim result.acceleration >= 0.0

  mounts = dampers.map(damper => model.place(metres(damper.at_m)))
  harmonics = tones(model, state, rate)
  joints = harmonics.map(tone => joints_of(tone, dampers, mounts))

  // The deck's motion is a sum of shapes: the modes, each damper's sag, and the walker's sag.
  walker_shape = model.mode_count() + mounts.size
  var blocks = in_blocks(model, mounts)
  var worst = Peak { acceleration: 0.0, spot: Spot { walker: 0, listener: 0 } }
  for walker, station in model.stations {
    // Swapping the walker and the listener gives the same motion, so half of the pairs will do.
    var totals = List.filled(walker / lanes + 1, [0.0; lanes])
    sags = model.station_sags[walker]
    for index in 0..totals.size {
      run = sags[index * lanes..].first_items(lanes)
      blocks[index][walker_shape][..run.size].copy_from(run)
    }

    for index, tone in harmonics {
      add_amplitudes(
        edit totals,
        blocks,
        shape_motions(tone, mounts, joints[index], station),
        tone.scale,
      )
    }

    for listener in 0..=walker {
      acceleration = totals[listener / lanes][listener % lanes]
      if acceleration <= worst.acceleration { continue }
      if not acceleration.is_finite() { panic("the input's ranges keep this finite") }
      worst = Peak { acceleration, spot: Spot { walker, listener } }
    }
  }

  worst
}

// The acceleration at just one spot, which is far quicker. `mounts` has the dampers' places.
pub fn at_spot(
  model: Model,
  dampers: [Damper],
  mounts: [Place],
  state: State,
  rate: F64,
  spot: Spot,
) -> F64 {
  (walker, listener) = (model.stations[spot.walker], model.stations[spot.listener])
  tones(model, state, rate).sum(tone => {
    var pulls = mounts.map(mount => tone.flexibility(mount, walker))
    joints_of(tone, dampers, mounts).solve(edit pulls)
    var motion = tone.flexibility(walker, listener)
    for index, mount in mounts { motion -= tone.flexibility(mount, listener) * pulls[index] }
    tone.scale * motion.abs()
  })
}

// How far each damper's plates move relative to the deck, with the walker at each of these places.
// It has a row for each damper. The harmonics' amplitudes are added.
pub fn travels(
  model: Model,
  dampers: [Damper],
  mounts: [Place],
  state: State,
  rate: F64,
  walkers: [Place],
) -> List<List<Distance>> {
  var totals = List.filled(dampers.size, List.filled(walkers.size, Distance(0.0)))
  var pulls = List.filled(dampers.size, complex.zero)
  for tone in tones(model, state, rate) {
    joints = joints_of(tone, dampers, mounts)
    newtons = tone.scale / (tone.omega * tone.omega)
    stretches = dampers.map(damper => newtons * damper.oscillator().stretch(tone.omega).abs())
    for place, walker in walkers {
      for index, mount in mounts { pulls[index] = tone.flexibility(mount, walker) }
      joints.solve(edit pulls)
      for index, pull in pulls { totals[index][place] += stretches[index] * pull.abs() }
    }
  }

  totals
}

// How far the deck and the dampers part at each mount, for a newton between them at each.
fn joints_of(tone: Tone, dampers: [Damper], mounts: [Place]) -> Factors {
  Factors(dampers.size, (i, j) => {
    deck = tone.flexibility(mounts[i], mounts[j])
    if i == j { deck + dampers[i].oscillator().flexibility(tone.omega) } else { deck }
  })
}

// Each block holds every shape's deflection at a run of stations. The last is padded with zeros,
// and the walker's sag is left for the caller to fill in.
fn in_blocks(model: Model, mounts: [Place]) -> List<List<Lanes>> {
  empty = List.filled(model.mode_count() + mounts.size + 1, [0.0; lanes])
  var blocks = List.filled(model.stations.size.ceil_div(lanes), empty)
  for index, station in model.stations {
    edit block = blocks[index / lanes]
    for mode, deflection in station.deflections { block[mode][index % lanes] = deflection }
    for damper, mount in mounts {
      block[model.mode_count() + damper][index % lanes] = mount.sag.under(station.sag)
    }
  }

  blocks
}

// On a deck with many modes, nearly all of the program's time is spent here.
simd fn add_amplitudes(
  edit totals: [Lanes],
  blocks: [List<Lanes>],
  motions: [Complex],
  scale: F64,
) {
  for index, edit total in totals {
    var re = [0.0; lanes], im = [0.0; lanes]
    for shape, deflections in blocks[index] {
      motion = motions[shape]
      for k in 0..lanes {
        re[k] += motion.re * deflections[k]
        im[k] += motion.im * deflections[k]
      }
    }

    for k in 0..lanes { total[k] += scale * (re[k] * re[k] + im[k] * im[k]).sqrt() }
  }
}

// Each shape's motion for one newton at `walker`. The dampers pull back with whatever forces keep
// the tops of their springs on the deck.
fn shape_motions(tone: Tone, mounts: [Place], joints: Factors, walker: Place) -> List<Complex> {
  var pulls = mounts.map(mount => tone.flexibility(mount, walker))
  joints.solve(edit pulls)
  var motions = List<Complex>()
  motions.reserve(tone.gains.size + pulls.size + 1)
  for mode, gain in tone.gains {
    var force = Complex { re: walker.deflections[mode], im: 0.0 }
    for index, mount in mounts { force -= pulls[index] * mount.deflections[mode] }
    motions.push(gain * force)
  }

  for pull in pulls { motions.push(-pull * tone.sag_gain) }
  motions.push(Complex { re: tone.sag_gain, im: 0.0 })
  motions
}
