// The few rates and spots that the search watches, since a full check of each idea is too slow.
// Whenever a full check finds something worse than they show, they learn where it was.
import ./bridge { metres }
import ./comfort { Assessment }
import ./model { Condition, Model, Place }
import ./rates
import ./response { Spot, Tone }
import ./survey

// The first rates are this far apart, which is half the width of the sharpest damper's notch.
const first_spacing = 0.02

pub data Probe { condition: Condition, rate: F64, tones: List<Tone> }

pub data Probes {
  mounts: List<Place>,
  stations: List<Place>,
  slowest_hz: F64,  // the range of the forces' frequencies
  fastest_hz: F64,
  watched: List<Probe> = [],
  spots: List<Spot> = [],
}

// Starts with a coarse sweep and the resonances, at the crest of each mode that's within reach.
pub fn Probes.new(model: Model) -> Probes {
  mounts = model.bridge.hardware.mounting_points_m.map(at => model.place(metres(at)))
  var probes = Probes {
    mounts,
    stations: model.stations,
    slowest_hz: model.bridge.walking.slowest(),
    fastest_hz: model.bridge.walking.fastest() * F64(model.bridge.walking.harmonics_n.size),
  }

  for condition in Condition.all {
    for rate in rates.sweep(model.bridge.walking, first_spacing) {
      probes.watch(model, condition, rate)
    }

    for found in survey.findings(model, condition) {
      for resonance in found.resonances { probes.watch(model, condition, resonance.rate) }
      crest = model.crest(found.mode)
      probes.spots.push_unique(Spot { walker: crest, listener: crest })
    }
  }

  probes
}

// Watches every peak of a full check that's above `seen`. Returns whether any of that is new.
pub fn Probes.learn(edit self, model: Model, check: Assessment, seen: F64) -> Bool {
  size_before = @watched.size + @spots.size
  for condition in Condition.all {
    for reading in check.peaks(condition) {
      if reading.under(condition).acceleration > seen {
        @watch(model, condition, reading.rate)
        @spots.push_unique(reading.under(condition).spot)
      }
    }
  }

  @watched.size + @spots.size > size_before
}

fn Probes.watch(edit self, model: Model, condition: Condition, rate: F64) {
  if @watched.any(probe => probe.condition == condition and probe.rate == rate) { return }
  @watched.push(Probe { condition, rate, tones: response.tones(model, condition.depth, rate) })
}
