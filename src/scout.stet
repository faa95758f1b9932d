// Sketches designs from many scattered starts. Growing a design only tunes a new damper to the
// loudest peak, but the lightest one may be tuned far from that, such as to another harmonic.
import parallel
import random
import ./damper { Tuning }
import ./layout { Layout }
import ./sketch { Brief, Part, Sketch }

const most_dampers = 4

// The first round's starts are all new. Later ones change a damper of the best sketches so far.
const rounds = 4
const most_kept = 12

// A round has as many starts as this pays for. Each costs the probes' readings times the dampers.
const effort = 350_000
const fewest_starts = 8
const most_starts = 96

// A spring of fewer steps than this may have to be far from any that a free descent would choose.
const few_steps = 4.0

// The best sketches, cheapest first. One start is the known layout, and the rest have dampers of up
// to about `heaviest` plates.
pub fn sketches(brief: Brief, known: Layout, heaviest: F64) -> List<Sketch> {
  var rng = random.new(1)  // The same bridge always gets the same design.
  (room, count) = (room_for(brief), start_count(brief))
  var found = List<Sketch>()
  for round in 0..rounds {
    var starts = List<List<Part>>()
    if round == 0 and 0 < known.used_points().size <= most_dampers { starts.push(parts_of(known)) }
    for turn in 0..count {
      var parts = if round == 0 { List<Part>() } else { found[turn % found.size].parts }
      if parts.size == room or (parts.size > 0 and rng.chance(0.25)) {
        _ = parts.remove(rng.below(parts.size))
      }

      for _ in 0..(if round == 0 { 1 + turn % min(room, 3) } else { 1 }) {
        added = any_part(edit rng, brief, heaviest)
        parts.retain(part => part.point != added.point)
        parts.push(added)
      }

      starts.push(parts.sorted_by(part => part.point))
    }

    found += parallel.map(starts, parts => sketch.refined(brief, parts, :rough))
    found = best_of(found, min(most_kept, count / 2) / min(brief.probes.mounts.size, room))
  }

  found
}

fn room_for(brief: Brief) -> Int { min(brief.most_plates, most_dampers) }

// How many starts each round has.
pub fn start_count(brief: Brief) -> Int {
  dampers = min(brief.probes.mounts.size, room_for(brief))
  (effort / (brief.probes.reading_count() * dampers)).clamp(fewest_starts, most_starts)
}

fn parts_of(known: Layout) -> List<Part> {
  known.used_points()
    .map(point => Part { point, plates: F64(known.plates[point]), tuning: known.tunings[point] })
}

fn any_part(edit rng: random.Rng, brief: Brief, heaviest: F64) -> Part {
  part = Part {
    point: rng.below(brief.probes.mounts.size),
    plates: scattered(edit rng, max(heaviest / 100.0, 1.0), max(heaviest, 1.0)),
    tuning: Tuning {
      hz: scattered(edit rng, 0.8 * brief.probes.slowest_hz, 1.25 * brief.probes.fastest_hz),
      ratio: scattered(edit rng, 0.04, 0.2),
    },
  }

  steps = brief.steps_of(part) else return part
  if steps < few_steps and rng.chance(0.5) { brief.on_steps(part, steps.ceil()) } else { part }
}

fn scattered(edit rng: random.Rng, low: F64, high: F64) -> F64 {
  low * (high / low).pow(rng.float())
}

// The cheapest few with each number of dampers, and only one of any that are alike.
pub fn best_of(all: [Sketch], few: Size = most_kept) -> List<Sketch> {
  var kept = List<Sketch>()
  for each in all.sorted_by(one => one.cost) {
    rivals = kept.filter(better => better.parts.size == each.parts.size)
    if rivals.size < few and not rivals.any(better => are_alike(better, each)) { kept.push(each) }
  }

  kept
}

// Whether they're near enough to descend to the same design.
fn are_alike(first: Sketch, second: Sketch) -> Bool {
  every index, part in first.parts {
    other = second.parts[index]
    part.point == other.point
      and part.spring_n_per_m == other.spring_n_per_m
      and (part.tuning.hz / other.tuning.hz).ln().abs() < 0.08
      and (part.plates / other.plates).ln().abs() < 0.5
  }
}
