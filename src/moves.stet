// The small changes that the search tries on a layout.
import ./damper { Tuning }
import ./layout { Layout }

// A new damper starts out broad, so that it feels the peaks on either side.
const first_ratio = 0.08

// The halves of a split damper start this fraction above and below its frequency.
const split_spread = 0.05

// Points are indexes of the mounting points. A damper that's new is tuned to `hz`.
pub type Move =
  | add(to: Size, count: Size, hz: F64)
  | remove(from: Size, count: Size)
  | strip(from: Size, count: Size)
  | transfer(from: Size, to: Size, count: Size, hz: F64)
  | split(from: Size, to: Size, spread: F64)
  | exchange(a: Size, b: Size)
  | retune(point: Size, hz: F64)

pub fn additions(layout: Layout, count: Size, peak_hz: F64) -> List<Move> {
  List.filled_by(layout.plates.size, to => :add(to, count, peak_hz))
}

pub fn removals(layout: Layout, count: Size) -> List<Move> {
  layout.used_points().map(from => :remove(from, count))
}

// Half a percent of the plates, rounded down. A pass may have fewer than this to spare.
pub fn negligible_plates(layout: Layout) -> Int { layout.total() / 200 }

// These take off one plate or a negligible number, twice that, and so on up to a whole damper.
pub fn strippings(layout: Layout) -> List<Move> {
  var found = List<Move>()
  for from in layout.used_points() {
    var count = max(negligible_plates(layout), 1)
    while count < layout.plates[from] {
      found.push(:strip(from, count))
      count *= 2
    }

    found.push(:strip(from, layout.plates[from]))
  }

  found
}

// Each of these leaves one damper fewer, with the same plates in all.
pub fn merges(layout: Layout) -> List<Move> {
  var found = List<Move>()
  for from in layout.used_points() {
    for to in layout.used_points() {
      if from != to {
        found.push(:transfer(from, to, layout.plates[from], layout.tunings[from].hz))
      }
    }
  }

  found
}

// Each of these keeps the same plates in all.
pub fn rearrangements(layout: Layout, peak_hz: F64) -> List<Move> {
  var found = List<Move>()
  for from in layout.used_points() {
    found.push(:retune(from, peak_hz))
    share = layout.plates[from].ceil_div(8)

    // On coarse steps, a spring can only change if a whole step's plates go with it.
    if layout.plates_per_step(from) is some(count) and share < count < layout.plates[from] {
      for to in 0..layout.plates.size {
        if to != from { found.push(:transfer(from, to, count, peak_hz)) }
      }
    }

    for to in layout.used_points() {
      if to != from { found.push(:transfer(from, to, share, peak_hz)) }
      if to > from { found.push(:exchange(from, to)) }
    }

    for to in layout.free_points() {
      found.push(:exchange(from, to))
      found.push(:transfer(from, to, share, peak_hz))
      if layout.plates[from] > 1 {
        found.extend([:split(from, to, split_spread), :split(from, to, -split_spread)])
      }
    }
  }

  found
}

pub fn Move.applied_to(self, layout: Layout) -> Layout {
  var changed = copy layout
  match self {
    :add(to, count, hz) => hang(edit changed, to, count, hz)
    :remove(from, count) => _ = changed.remove_up_to(from, count)
    :strip(from, count) => changed.strip_up_to(from, count)
    :transfer(from, to, count, hz) => {
      taken = changed.remove_up_to(from, count)
      hang(edit changed, to, taken, hz)
    }
    :split(from, to, spread) => {
      tuning = layout.tunings[from]
      taken = changed.remove_up_to(from, layout.plates[from] / 2)
      changed.tune(from, Tuning { ..tuning, hz: tuning.hz * (1.0 - spread) })
      hang(edit changed, to, taken, tuning.hz * (1.0 + spread))
    }
    :exchange(a, b) => changed.exchange(a, b)
    :retune(point, hz) => changed.tune(point, Tuning { hz, ratio: first_ratio })
  }

  changed
}

fn hang(edit layout: Layout, point: Size, count: Size, hz: F64) {
  if layout.plates[point] == 0 { layout.tune(point, Tuning { hz, ratio: first_ratio }) }
  layout.add_up_to(point, count)
}
