// The designs that the search has checked in full, and which of them it should return. A later
// step of the search can be worse than an earlier one, so it forgets none that could be built.
import ./comfort { Assessment }
import ./layout { Layout }
import ./model { Model }

// If the limit is out of reach, plates that gain less than this factor are left off.
const worthwhile = 1.01

type Worst = F64 where it >= 0.0
data Candidate { layout: Layout, plates: Int, dampers: Int, worst: Worst }

pub type Shortlist { limit: F64, max_plates: Int, candidates: List<Candidate> }
  claim every each in @candidates { each.plates <= @max_plates }

pub fn Shortlist.new(model: Model) -> Shortlist {
  Shortlist {
    limit: comfort.limit(model.bridge),
    max_plates: model.bridge.hardware.max_plates,
    candidates: [],
  }
}

// Checks a layout in full, and remembers it unless it has borrowed plates.
pub fn Shortlist.check(edit self, model: Model, layout: Layout) -> Assessment {
  claim identical(result, comfort.assess(model, layout.dampers()))
  claim every earlier in old @candidates {
    any each in @candidates { identical(each, earlier) }
  }

  claim if layout.total() <= @max_plates {
    any each in @candidates {
      identical(each.layout, layout)
        and each.plates == layout.total()
        and each.dampers == result.dampers.size
        and each.worst == result.worst()
    }
  }

  found = comfort.assess(model, layout.dampers())
  plates = layout.total()
  if plates <= @max_plates {
    @candidates.push(Candidate {
      layout,
      plates,
      dampers: found.dampers.size,
      worst: found.worst(),
    })
  }

  found
}

pub fn Shortlist.has_pass(self) -> Bool { @candidates.any(each => each.worst <= @limit) }

// Whether such a design would be better than every one so far.
pub fn Shortlist.would_gain(self, plates: Int, dampers: Int, worst: F64) -> Bool {
  @candidates.all(each => if each.worst <= @limit {
    worst <= @limit and (plates, dampers) < (each.plates, each.dampers)
  } else {
    worst <= @limit or worst * worthwhile < each.worst
  })
}

// The acceleration that's good enough: the limit, or if nothing meets it, nearly the quietest.
pub fn Shortlist.target(self) -> F64 {
  claim every each in @candidates {
    if each.worst <= @limit {
      result == @limit
    } else {
      result == @limit or result <= each.worst * 1.01
    }
  }

  if @has_pass() { return @limit }
  quietest =
    @candidates.min_by(each => each.worst) else panic("the deck is first checked without dampers")
  quietest.worst * worthwhile
}

// Of those that are good enough, it has the fewest plates, and then the fewest dampers.
pub fn Shortlist.best(self) -> Layout {
  claim @is_best(result)

  target = @target()
  chosen = @candidates
      .filter(each => each.worst <= target)
      .min_by(each => (each.plates, each.dampers, each.worst))
    else panic("the quietest is good enough")

  chosen.layout
}

// Whether it was checked, and the designer wouldn't rather have had any other that was.
pub spec fn Shortlist.is_best(self, layout: Layout) -> Bool {
  any chosen in @candidates {
    identical(chosen.layout, layout)
      and every other in @candidates { is_no_worse(chosen, other, @limit) }
  }
}

// A pass is only given up for one that's as light, and a failure for a pass or for one that's
// within 1% of it.
spec fn is_no_worse(chosen: Candidate, other: Candidate, limit: F64) -> Bool {
  if other.worst <= limit {
    chosen.worst <= limit and (chosen.plates, chosen.dampers) <= (other.plates, other.dampers)
  } else {
    chosen.worst <= limit or chosen.worst <= other.worst * 1.01
  }
}
