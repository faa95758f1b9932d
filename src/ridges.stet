// Finds where the deck shakes most under part of its snow, or at another stiffness.
//
// Snow lowers a resonance's rate, so on a map of rates and depths each one is a ridge. It may be
// very narrow, but its height changes slowly along it. Sweeping the whole map finely would take
// minutes, so this sweeps lines that every ridge has to cross, and climbs from each crossing to its
// top. With a tolerance, the map has a third direction. Either way, `lines` has the lines to sweep.
import parallel
import ./bridge { metres }
import ./damper { Damper }
import ./depths
import ./hills
import ./lines { Case, Line }
import ./model { Model, State, as_entered, full_snow, no_snow }
import ./rates
import ./response { Peak }
import ./sweeps

// The deck's response at one rate, in one state.
pub data Sample { state: State, rate: F64, peak: Peak }

pub fn sample(model: Model, dampers: [Damper], state: State, rate: F64) -> Sample {
  Sample { state, rate, peak: response.peak(model, dampers, state, rate) }
}

// Whether it has the deck's response, at a rate and a stiffness that the designer asked about.
pub spec fn Sample.is_true(self, model: Model, dampers: [Damper]) -> Bool {
  model.bridge.walking.spans(@rate)
    and model.bridge.deck.tolerates(@state.stiffness)
    and identical(@peak, response.peak(model, dampers, @state, @rate))
    and @peak.acceleration >= 0.0
}

pub spec fn are_true(samples: [Sample], model: Model, dampers: [Damper]) -> Bool {
  every each in samples { each.is_true(model, dampers) }
}

// Whether one of the tops is at least this high.
pub spec fn reach(tops: [Sample], acceleration: F64) -> Bool {
  any top in tops { acceleration <= top.peak.acceleration }
}

// Whether they're true, and nothing on the lines that every design is checked along is higher.
pub spec fn are_tops_of(tops: [Sample], model: Model, dampers: [Damper]) -> Bool {
  opaque
  walking = model.bridge.walking
  cover_coarse = every depth in depths.coarse(model) {
    every rate in rates.checked(model) {
      reach(tops, response.peak(model, dampers, State { depth }, rate).acceleration)
    }
  }

  cover_fine = every depth in depths.fine(model) {
    reach(tops, response.peak(model, dampers, State { depth }, walking.slowest()).acceleration)
      and reach(
        tops,
        response.peak(model, dampers, State { depth }, walking.fastest()).acceleration,
      )
  }

  are_true(tops, model, dampers) and cover_coarse and cover_fine
}

// The tops that lie between no snow and all of it. `ends` has the peaks under those two.
pub fn tops(model: Model, dampers: [Damper], ends: [Sample]) -> List<Sample> {
  proved require are_true(ends, model, dampers)
  claim are_tops_of(result, model, dampers)

  from_ends = parallel.map(ends, start => top_from(model, dampers, start))
  tops_along(model, dampers, lines.between_loads(model))
    + from_ends.filter(top => no_snow < top.state.depth < full_snow)
}

// Whether nothing on the lines through the other stiffnesses is higher than they are.
pub spec fn cover_tolerance(tops: [Sample], model: Model, dampers: [Damper]) -> Bool {
  opaque
  model.bridge.deck.stiffness_tolerance_percent == 0 or every line in lines.all(model) {
    every case in line.cases(model) {
      reach(tops, response.peak(model, dampers, case.state, case.rate).acceleration)
    }
  }
}

// The tops at the other stiffnesses within the tolerance, under any of the snow.
pub fn tops_within_tolerance(model: Model, dampers: [Damper]) -> List<Sample> {
  claim are_true(result, model, dampers) and cover_tolerance(result, model, dampers)

  if model.bridge.deck.stiffness_tolerance_percent == 0 { return [] }
  tops_along(model, dampers, lines.all(model))
}

spec fn cover(tops: [Sample], model: Model, dampers: [Damper], swept: [Line]) -> Bool {
  every line in swept {
    every case in line.cases(model) {
      reach(tops, response.peak(model, dampers, case.state, case.rate).acceleration)
    }
  }
}

// Sweeps each line, and climbs from every peak on it.
fn tops_along(model: Model, dampers: [Damper], swept: [Line]) -> List<Sample> {
  proved require every line in swept { line.counts(model) }
  claim are_true(result, model, dampers) and cover(result, model, dampers, swept)

  var starts = List<Sample>()
  for line in swept {
    starts.append(peaks_among(model, dampers, line.cases(model)))
  }

  parallel.map(starts, start => top_from(model, dampers, start))
}

fn peaks_among(model: Model, dampers: [Damper], cases: [Case]) -> List<Sample> {
  proved require every case in cases { case.counts(model) }
  claim are_true(result, model, dampers)
  claim every case in cases {
    reach(result, response.peak(model, dampers, case.state, case.rate).acceleration)
  }

  line = parallel.map(cases, case => sample(model, dampers, case.state, case.rate))
  peaks(line)
}

// The samples that are at least as high as those on either side.
fn peaks(line: [Sample]) -> List<Sample> {
  proved require every each in line { each.peak.acceleration >= 0.0 }
  claim every peak in result {
    any each in line { identical(each, peak) }
  }

  claim every each in line { reach(result, each.peak.acceleration) }

  sweeps.peaks(line.map(each => each.peak.acceleration)).map(index => line[index])
}

// Climbs by the motion at the worst spot alone, and again if another spot is the worst up there.
//
// A climb that starts at the entered stiffness stays at it, since the report gives that deck's
// worst whatever the tolerance. It stops short of no snow and all of it, which have their readings.
pub fn top_from(model: Model, dampers: [Damper], start: Sample) -> Sample {
  claim if start.is_true(model, dampers) {
    result.is_true(model, dampers) and result.peak.acceleration >= start.peak.acceleration
  }

  mounts = dampers.map(damper => model.place(metres(damper.at_m)))
  var top = copy start
  loop {
    spot = top.peak.spot
    from = Case { state: top.state, rate: top.rate }
    summit = if start.state.stiffness == as_entered {
      hills.climb_between_loads(
        model,
        from,
        case => response.at_spot(model, dampers, mounts, case.state, case.rate, spot),
      )
    } else {
      hills.climb(
        model,
        from,
        case => response.at_spot(model, dampers, mounts, case.state, case.rate, spot),
      )
    }

    found = sample(model, dampers, summit.state, summit.rate)
    if not found.peak.acceleration > top.peak.acceleration { return top }
    top = found
    if top.peak.spot == spot { return top }
  }
}
