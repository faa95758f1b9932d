// A quick score for dampers at fixed points, and how it changes with their tunings. The deck's part
// is worked out once, so each score only solves one equation for each damper.
import math { tau }
import ./complex { Complex, Factors }
import ./damper { Oscillator }
import ./probes { Probes }
import ./response { Tone }

// A reading whose share of the score is below this is left out of the slopes.
const least_weight = 1e-7

// The deck's flexibilities at one tone, without dampers.
data Links {
  omega: F64,
  scale: F64,
  among_mounts: List<Complex>,  // a row for each damper
  to_walkers: List<Complex>,    // a row for each spot, with an entry for each damper
  to_listeners: List<Complex>,
  direct: List<Complex>,  // from each spot's walker to its listener
}

// The links are in order of probe, and then of harmonic.
pub type Rig { links: List<Links>, harmonic_count: Size, spot_count: Size }

// The score's derivatives by the logarithms of a damper's frequency, damping ratio and mass.
pub data Sensitivity { to_hz: F64 = 0.0, to_ratio: F64 = 0.0, to_kg: F64 = 0.0 }

pub data Score {
  // The logarithm of a norm of all the readings. Unlike their peak, it's smooth, and it rewards
  // quieting one of two equal peaks.
  value: F64,
  peak: F64,
  peak_hz: F64,  // the frequency of the force that adds most to the peak
  sensitivities: List<Sensitivity>,
}

pub fn Rig.new(probes: Probes, points: [Int]) -> Rig {
  links = probes.watched.flat_map(probe => probe.tones.map(tone => links_at(tone, probes, points)))
  Rig { links, harmonic_count: probes.watched[0].tones.size, spot_count: probes.spots.size }
}

fn links_at(tone: Tone, probes: Probes, points: [Int]) -> Links {
  var links = Links {
    omega: tone.omega,
    scale: tone.scale,
    among_mounts: [],
    to_walkers: [],
    to_listeners: [],
    direct: [],
  }

  for a in points {
    for b in points {
      links.among_mounts.push(tone.flexibility(probes.mounts[a], probes.mounts[b]))
    }
  }

  for spot in probes.spots {
    (walker, listener) = (spot.walker, spot.listener)
    links.direct.push(tone.flexibility(probes.stations[walker], probes.stations[listener]))
    for point in points {
      links.to_walkers.push(tone.flexibility(probes.mounts[point], probes.stations[walker]))
      links.to_listeners.push(tone.flexibility(probes.mounts[point], probes.stations[listener]))
    }
  }

  links
}

// The higher the norm's power, the closer the score is to the peak's logarithm.
pub fn Rig.score(self, dampers: [Oscillator], power: Int) -> Score {
  joints = @links.map(links => links.joints(dampers))
  motions = List.filled_by(@links.size, tone => @links[tone].motions(joints[tone], dampers.size))

  // There's a row of readings for each probe, with one for each spot.
  var readings = List.filled(@links.size / @harmonic_count * @spot_count, 0.0)
  for tone, links in @links {
    edit row = readings.chunk(tone / @harmonic_count, @spot_count)
    for spot, motion in motions[tone] { row[spot] += links.scale * motion.abs() }
  }

  worst = readings.find_max_by(reading => reading) else panic("there's a probe and a spot")
  weights = readings.map(reading => (reading / readings[worst]).powi(power))
  total_weight = weights.sum()

  var sensitivities = List.filled(dampers.size, Sensitivity {})
  for tone, links in @links {
    for spot, motion in motions[tone] {
      at = tone / @harmonic_count * @spot_count + spot
      if weights[at] < least_weight or motion.abs() == 0.0 { continue }
      share = weights[at] / total_weight / readings[at] * links.scale / motion.abs()
      by_motion = Complex { re: motion.re, im: -motion.im } * share
      links.add_sensitivities(edit sensitivities, joints[tone], dampers, spot, by_motion)
    }
  }

  tones = List.filled_by(@harmonic_count, index => worst / @spot_count * @harmonic_count + index)
  loudest = tones.max_by(tone => @links[tone].scale * motions[tone][worst % @spot_count].abs())
    else panic("there's a harmonic")
  Score {
    value: readings[worst].ln() + total_weight.ln() / F64(power),
    peak: readings[worst],
    peak_hz: @links[loudest].omega / tau,
    sensitivities,
  }
}

fn Links.joints(self, dampers: [Oscillator]) -> Factors {
  Factors(dampers.size, (i, j) => {
    deck = @among_mounts[i * dampers.size + j]
    if i == j { deck + dampers[i].flexibility(@omega) } else { deck }
  })
}

// The motion at each spot, for each newton of the walker's force.
fn Links.motions(self, joints: Factors, damper_count: Size) -> List<Complex> {
  var motions = copy @direct, pulls = List.filled(damper_count, complex.zero)
  for spot, edit motion in motions {
    pulls.copy_from(@to_walkers.chunk(spot, damper_count))
    joints.solve(edit pulls)
    for index, link in @to_listeners.chunk(spot, damper_count) { motion -= link * pulls[index] }
  }

  motions
}

// By reciprocity, a change in a damper's flexibility changes the motion by that change, times its
// pull when the walker is loaded, times its pull when the listener is. The score then changes by
// the real part of that times `by_motion`.
fn Links.add_sensitivities(
  self,
  edit sensitivities: [Sensitivity],
  joints: Factors,
  dampers: [Oscillator],
  spot: Size,
  by_motion: Complex,
) {
  var walker_pulls = copy @to_walkers.chunk(spot, dampers.size)
  var listener_pulls = copy @to_listeners.chunk(spot, dampers.size)
  joints.solve(edit walker_pulls)
  joints.solve(edit listener_pulls)
  for index, damper in dampers {
    stretch = damper.stretch(@omega)
    by_less_flexibility = -by_motion * walker_pulls[index] * listener_pulls[index]
    by_spring = by_less_flexibility * stretch * stretch
    to_ratio = -by_spring.im * @omega * damper.dashpot_n_s_per_m

    // The dashpot is proportional to both, and the spring to the frequency's square.
    sensitivities[index].to_ratio += to_ratio
    sensitivities[index].to_hz += to_ratio + 2.0 * by_spring.re * damper.spring_n_per_m

    // At the same tuning, the flexibility is inversely proportional to the mass.
    sensitivities[index].to_kg += (by_less_flexibility * damper.flexibility(@omega)).re
  }
}
