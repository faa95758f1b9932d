// Finds how far each damper's plates move relative to the deck, in metres each way from rest. Like
// the worst acceleration, that's found by sweeping lines and climbing from each peak on them.
import parallel
import ./bridge { metres }
import ./damper { Damper }
import ./hills
import ./lines { Case, Line }
import ./model { Model, Place }
import ./response { Distance }
import ./sweeps

// At a top, the deck on either side of the walker's station is divided into this many parts.
const parts = 16

// The largest over every rate, load and stiffness that counts, for each damper in turn.
pub fn furthest(model: Model, dampers: [Damper]) -> List<Distance> {
  claim result.size == dampers.size
  claim every line in lines.all(model) {
    every case in line.cases(model) {
      every index, furthest in result { Hung(model, dampers).stays_within(index, case, furthest) }
    }
  }

  if dampers.is_empty() { return [] }
  hung = Hung(model, dampers)
  by_line = parallel.map(lines.all(model), line => hung.furthest_from(line))
  List.filled_by(dampers.size, index => highest(by_line.map(travels => travels[index])))
}

type Hung { model: read Model, dampers: [Damper], mounts: List<Place> }

fn Hung.new(model: Model, dampers: [Damper]) -> Hung {
  Hung { model, dampers, mounts: dampers.map(each => model.place(metres(each.at_m))) }
}

// Whether a damper travels no further than this, with the walker at any station.
spec fn Hung.stays_within(self, index: Int, case: Case, limit: F64) -> Bool {
  travels = response.travels(@model, @dampers, @mounts, case.state, case.rate, @model.stations)
  every row, by_walker in travels {
    if row == index {
      every distance in by_walker { distance <= limit }
    }
  }
}

// One damper's travel, with the walker at the station that's worst for it.
data Stroke { case: Case, walker: Size, distance: Distance }

// For each damper, the highest top that a peak on this line leads to.
fn Hung.furthest_from(self, line: Line) -> List<Distance> {
  claim result.size == @dampers.size
  claim every case in line.cases(@model) {
    every index, furthest in result { @stays_within(index, case, furthest) }
  }

  swept = parallel.map(line.cases(@model), case => @strokes(case))
  parallel.filled_by(
    @dampers.size,
    index => @highest_top(index, swept.map(strokes => strokes[index])),
  )
}

fn Hung.highest_top(self, index: Size, line: [Stroke]) -> Distance {
  claim every stroke in line { stroke.distance <= result }

  peaks = sweeps.peaks(line.map(stroke => F64(stroke.distance)))
  highest(peaks.map(peak => @top_from(index, line[peak])))
}

fn Hung.strokes(self, case: Case) -> List<Stroke> {
  claim every index, stroke in result { @stays_within(index, case, stroke.distance) }

  travels = response.travels(@model, @dampers, @mounts, case.state, case.rate, @model.stations)
  travels.map(by_walker => {
    walker = by_walker.find_max_by(distance => distance) else panic("a deck has ends")
    Stroke { case, walker, distance: by_walker[walker] }
  })
}

// Climbs with the walker at one station, and again if another is the worst up there.
fn Hung.top_from(self, index: Size, start: Stroke) -> Distance {
  claim result >= start.distance

  var top = start
  loop {
    walker = top.walker
    summit = hills.climb(
      @model,
      top.case,
      case => @travel(index, case, @model.stations[walker..walker + 1]),
    )
    found = @strokes(summit)[index]
    if found.distance > top.distance { top = found }
    if top.walker == walker { return max(top.distance, @between_stations(index, top)) }
  }
}

// A travel is printed to the millimetre however long it is, so the nearest station isn't enough.
fn Hung.between_stations(self, index: Size, stroke: Stroke) -> Distance {
  stations = @model.stations
  (left, right) =
    (stations[max(stroke.walker - 1, 0)].at, stations[min(stroke.walker + 1, stations.size - 1)].at)
  places =
    List.filled_by(parts + 1, part => @model.place(left + (right - left) * F64(part) / F64(parts)))
  @travel(index, stroke.case, places)
}

// With the walker at the worst of these places.
fn Hung.travel(self, index: Size, case: Case, walkers: [Place]) -> Distance {
  highest(response.travels(@model, @dampers, @mounts, case.state, case.rate, walkers)[index])
}

// With no snow, a line of depths has nothing on it.
fn highest(distances: [Distance]) -> Distance {
  claim every distance in distances { distance <= result }

  distances.max() else 0.0
}
