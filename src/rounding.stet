// Turns a sketch into layouts that can be built. It rounds one number at a time, and refines the
// rest to make up for it.
import parallel
import ./layout { Layout }
import ./sketch { Brief, Part, Sketch }

// Plates and steps have to suit each other, which the nearest may not. Several dampers can cover
// for one another, but a lone one tries this many of them on each side.
const lone_reach = 8

// The layouts near a sketch. It only follows the roundings that `is_hopeful` accepts.
pub fn layouts(brief: Brief, start: Sketch, is_hopeful: fn(Sketch) -> Bool) -> List<Layout> {
  reach = if start.parts.size == 1 { lone_reach } else { 1 }
  var open: List<Sketch> = [start], found = List<Layout>()
  while not open.is_empty() {
    choices = open.first_items(2 * reach).flat_map(each => roundings(brief, each.parts, reach))
    hopeful = parallel.map(choices, parts => sketch.refined(brief, parts, :fine)).filter(is_hopeful)
    found.append(hopeful.filter(is_whole).map(each => layout_of(brief, each)))
    open = hopeful.filter(each => not is_whole(each)).sorted_by(each => each.cost)
  }

  found.filter(each => each.can_be_sprung())
}

fn is_whole(rough: Sketch) -> Bool { rough.parts.all(part => part.is_whole) }

// The lightest damper is rounded first, since rounding changes it most.
fn roundings(brief: Brief, parts: [Part], reach: Size) -> List<List<Part>> {
  index = parts.find_min_by(part => (part.is_whole, part.plates)) else panic("it has a damper")
  rounded(brief, parts[index], reach).map(part => {
    var changed = copy parts
    changed[index] = part
    changed
  })
}

// If a step carries more than a plate, the spring is chosen before the plates. Otherwise it's left
// for the tuner to round.
fn rounded(brief: Brief, part: Part, reach: Size) -> List<Part> {
  if part.spring_n_per_m is not none { return with_whole_plates(part, 1) }
  steps = brief.steps_of(part) else return with_whole_plates(part, 1)
  if steps >= part.plates { return with_whole_plates(part, reach) }
  counts_near(steps, reach).map(count => brief.on_steps(part, count))
}

fn with_whole_plates(part: Part, reach: Size) -> List<Part> {
  counts_near(part.plates, reach).map(plates => Part { ..part, plates, is_whole: true })
}

// This many whole numbers on each side, but none below 1.
fn counts_near(count: F64, reach: Size) -> List<F64> {
  List
    .filled_by(2 * reach, index => count.floor() + F64(index + 1 - reach))
    .filter(each => each >= 1.0)
}

fn layout_of(brief: Brief, whole: Sketch) -> Layout {
  var built = Layout(brief.hardware)
  for part in whole.parts {
    built.add_up_to(part.point, part.plates.to_int() else panic("they're near the allowance"))
    built.tune(part.point, part.tuning)
  }

  built
}
