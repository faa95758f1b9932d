// The few rates, states and spots that the search watches, since a full check of each idea is too
// slow. Whenever a full check finds something worse than they show, they learn where it was.
import parallel
import ./bridge { metres }
import ./comfort { Assessment }
import ./damper { Damper }
import ./model { Condition, Model, Place, State }
import ./rates
import ./response { Spot, Tone }
import ./ridges { Sample }
import ./survey

// The first rates are this far apart, which is half the width of the sharpest damper's notch.
const first_spacing = 0.02

pub data Probe { state: State, rate: F64, tones: List<Tone> }

pub data Probes {
  mounts: List<Place>,
  stations: List<Place>,
  slowest_hz: F64,  // the range of the forces' frequencies
  fastest_hz: F64,
  watched: List<Probe> = [],
  spots: List<Spot> = [],
  // where the deck last shook most, under part of its snow or at another stiffness
  tops: List<Sample> = [],
}

// Starts with a coarse sweep and the resonances, at the crest of each mode that's within reach.
pub fn Probes.new(model: Model) -> Probes {
  mounts = model.bridge.hardware.mounting_points_m.map(at => model.place(metres(at)))
  var probes = Probes {
    mounts,
    stations: model.stations,
    slowest_hz: model.bridge.walking.slowest(),
    fastest_hz: model.bridge.walking.fastest() * F64(model.bridge.walking.harmonics_n.size),
  }

  for condition in Condition.all {
    for rate in rates.sweep(model.bridge.walking, first_spacing) {
      probes.watch(model, condition.state(), rate)
    }

    for found in survey.findings(model, condition) {
      for resonance in found.resonances { probes.watch(model, condition.state(), resonance.rate) }
      crest = model.crest(found.mode)
      probes.spots.push_unique(Spot { walker: crest, listener: crest })
    }
  }

  probes
}

// Watches every peak of a full check that's above `seen`. Returns whether any of that is new.
pub fn Probes.learn(edit self, model: Model, check: Assessment, seen: F64) -> Bool {
  size_before = @watched.size + @spots.size
  for condition in Condition.all {
    for reading in check.peaks(condition) {
      if reading.under(condition).acceleration > seen {
        @watch(model, condition.state(), reading.rate)
        @spots.push_unique(reading.under(condition).spot)
      }
    }
  }

  @watch_tops(model, check.tops, seen)
  @watched.size + @spots.size > size_before
}

// Finds where the last tops have moved to with these dampers, and learns from them in the same way.
// That usually finds what a full check under every depth would, in a fraction of the time.
pub fn Probes.follow(edit self, model: Model, dampers: [Damper], seen: F64) -> Bool {
  size_before = @watched.size + @spots.size
  moved = parallel.map(@tops, top => {
    ridges.top_from(model, dampers, ridges.sample(model, dampers, top.state, top.rate))
  })

  @watch_tops(model, moved, seen)
  @watched.size + @spots.size > size_before
}

// Many climbs end at nearly the same place, and one probe does for them all. So the probes can't go
// on learning for ever.
fn Probes.watch_tops(edit self, model: Model, tops: [Sample], seen: F64) {
  @tops.clear()
  for top in tops.sorted_by(each => -each.peak.acceleration) {
    if @tops.any(higher => is_beside(model, top, higher.state, higher.rate)) { continue }
    @tops.push(top)
    if top.peak.acceleration > seen {
      @spots.push_unique(top.peak.spot)
      is_watched = @watched.any(probe => is_beside(model, top, probe.state, probe.rate))
      if not is_watched { @watch(model, top.state, top.rate) }
    }
  }
}

// Whether a place is so near a top that it's within about 0.1% of its height.
fn is_beside(model: Model, top: Sample, state: State, rate: F64) -> Bool {
  near = rates.step_of(model) / 8.0
  (rate / top.rate).is_near(1.0, near)
    and (model.kg_per_m(state.depth) / model.kg_per_m(top.state.depth)).is_near(1.0, near)
    and (state.stiffness / top.state.stiffness).is_near(1.0, near)
}

// With no snow, the laden deck's probes only repeat the bare one's.
pub fn Probes.without_repeats(self) -> Probes {
  var watched = List<Probe>()
  for probe in @watched {
    if not watched.any(each => each.tones == probe.tones) { watched.push(probe) }
  }

  Probes { ..self, watched }
}

// How many motions a score has to work out.
pub fn Probes.reading_count(self) -> Int { @watched.sum(probe => probe.tones.size) * @spots.size }

fn Probes.watch(edit self, model: Model, state: State, rate: F64) {
  if @watched.any(probe => probe.state == state and probe.rate == rate) { return }
  @watched.push(Probe { state, rate, tones: response.tones(model, state, rate) })
}
