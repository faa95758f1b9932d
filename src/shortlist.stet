// The designs that the search has checked in full, and which of them it should return. A later
// step of the search can be worse than an earlier one, so it forgets none that could be built.
import ./comfort { Assessment }
import ./layout { Layout }
import ./model { Model }

type Worst = F64 where it >= 0.0
data Candidate { layout: Layout, plates: Int, dampers: Int, worst: Worst }

pub type Shortlist { limit: F64, max_plates: Int, candidates: List<Candidate> }
  claim every each in @candidates { each.plates <= @max_plates }

pub fn Shortlist.new(model: Model) -> Shortlist {
  Shortlist {
    limit: comfort.limit(model.bridge),
    max_plates: model.bridge.hardware.max_plates,
    candidates: [],
  }
}

// Checks a layout in full, and remembers it unless it has borrowed plates.
pub fn Shortlist.check(edit self, model: Model, layout: Layout) -> Assessment {
  found = comfort.assess(model, layout.dampers())
  plates = layout.total()
  if plates <= @max_plates {
    @candidates.push(Candidate {
      layout,
      plates,
      dampers: found.dampers.size,
      worst: found.worst(),
    })
  }

  found
}

// Whether it was checked, and the designer wouldn't rather have had any other that was.
pub spec fn Shortlist.is_best(self, layout: Layout) -> Bool {
  any chosen in @candidates {
    identical(chosen.layout, layout)
      and every other in @candidates { is_no_worse(chosen, other, @limit) }
  }
}

// A pass is only given up for one that's as light, and a failure for a pass or for one that's
// within 1% of it.
spec fn is_no_worse(chosen: Candidate, other: Candidate, limit: F64) -> Bool {
  if other.worst <= limit {
    chosen.worst <= limit and (chosen.plates, chosen.dampers) <= (other.plates, other.dampers)
  } else {
    chosen.worst <= limit or chosen.worst <= other.worst * 1.01
  }
}
