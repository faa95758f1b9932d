// The deck's steady response to walking, with any dampers coupled to all of its modes.
import math { tau }
import ./bridge { metres }
import ./complex { Complex, Factors }
import ./damper { Damper }
import ./model { Condition, Model, Place }

// Where the walker is, and where the motion is felt, as indexes of the model's stations.
pub data Spot { walker: Size, listener: Size }

pub data Peak { acceleration: F64, spot: Spot }

// One harmonic of a walking rate, acting on the deck without its dampers.
pub data Tone {
  omega: F64,
  scale: F64,            // turns a flexibility into an acceleration
  gains: List<Complex>,  // each mode's motion for a unit of force on it
}

pub fn tones(model: Model, condition: Condition, rate: F64) -> List<Tone> {
  model.harmonics.map(harmonic => {
    omega = tau * rate * F64(harmonic.multiple)
    gains = List.filled_by(model.mode_count(), mode => {
      natural = tau * model.natural_hz(condition, mode)
      resistance = Complex {
        re: natural * natural - omega * omega,
        im: 2.0 * model.damping_ratio() * natural * omega,
      }

      resistance.inverse() / model.kg_per_m(condition)
    })

    Tone { omega, scale: harmonic.newtons * omega * omega, gains }
  })
}

// How far one place moves for each newton at another.
pub fn Tone.flexibility(self, a: Place, b: Place) -> Complex {
  var total = complex.zero
  for mode, gain in @gains { total += gain * (a.deflections[mode] * b.deflections[mode]) }
  total
}

// The largest acceleration at any station, with the walker at any station. The harmonics' phases
// aren't known, so their amplitudes are added.
pub fn peak(model: Model, dampers: [Damper], condition: Condition, rate: F64) -> Peak {
  mounts = dampers.map(damper => model.place(metres(damper.at_m)))
  count = model.stations.size
  var totals = List.filled(count * count, 0.0)
  for tone in tones(model, condition, rate) {
    joints = Factors(dampers.size, (i, j) => {
      deck = tone.flexibility(mounts[i], mounts[j])
      if i == j { deck + dampers[i].oscillator().flexibility(tone.omega) } else { deck }
    })

    for walker, station in model.stations {
      (re, im) = modal_motion(tone, mounts, joints, station)

      // Swapping the walker and the listener gives the same motion, so half of the pairs will do.
      for listener in 0..=walker {
        shape = model.stations[listener].deflections
        motion = Complex { re: math.dot(shape, re), im: math.dot(shape, im) }
        totals[walker * count + listener] += tone.scale * motion.abs()
      }
    }
  }

  if not totals.all(total => total.is_finite()) { panic("the input's ranges keep this finite") }
  worst = totals.find_max_by(total => total) else panic("a deck has stations")
  Peak {
    acceleration: totals[worst],
    spot: Spot { walker: worst / count, listener: worst % count },
  }
}

// Each mode's motion, as real and imaginary parts, for one newton at `walker`. The dampers pull
// back with whatever forces keep the tops of their springs on the deck.
fn modal_motion(
  tone: Tone,
  mounts: [Place],
  joints: Factors,
  walker: Place,
) -> (List<F64>, List<F64>) {
  var pulls = mounts.map(mount => tone.flexibility(mount, walker))
  joints.solve(edit pulls)

  var re = List<F64>(), im = List<F64>()
  for mode, gain in tone.gains {
    var force = Complex { re: walker.deflections[mode], im: 0.0 }
    for index, mount in mounts { force -= pulls[index] * mount.deflections[mode] }
    motion = gain * force
    re.push(motion.re)
    im.push(motion.im)
  }

  (re, im)
}
