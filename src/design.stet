// The whole job: check the deck as it is, and if it fails, design its dampers and check it again.
import ./bridge
import ./comfort { Assessment }
import ./damper { Damper }
import ./depths
import ./layout
import ./model { Depth, Model, full_snow, no_snow }
import ./rates
import ./response
import ./ridges
import ./search

pub data Design { before: Assessment, after: Assessment }

spec fn exceeds_without_dampers(model: Model, acceleration: F64) -> Bool {
  any rate: F64 {
    any depth: Depth {
      model.bridge.walking.spans(rate)
        and response.peak(model, [], depth, rate).acceleration > acceleration
    }
  }
}

spec fn reaches(model: Model, dampers: [Damper], acceleration: F64) -> Bool {
  any rate: F64 {
    any depth: Depth {
      model.bridge.walking.spans(rate)
        and response.peak(model, dampers, depth, rate).acceleration >= acceleration
    }
  }
}

pub fn design(model: Model) -> Design {
  proved require bridge.are_distinct(model.bridge.hardware.mounting_points_m)

  claim result.before.dampers.is_empty()
  claim comfort.are_readings_of(result.before.readings, model, [])
  claim comfort.are_readings_of(result.after.readings, model, result.after.dampers)
  claim ridges.are_tops_of(result.before.partial, model, [])
  claim ridges.are_tops_of(result.after.partial, model, result.after.dampers)
  claim result.before.rates() == result.after.rates()
  claim result.before.passes == result.before.is_within_limit(model)
  claim result.after.passes == result.after.is_within_limit(model)
  claim layout.obeys(result.after.dampers, model.bridge.hardware)

  // The dampers are the ones that the search chose. They're only left off if they don't help.
  claim search.best_layout.calls.size <= 1
  claim result.before.passes or any search.best_layout(searched) returned chosen {
    identical(searched, model)
      and (identical(result.after.dampers, chosen.dampers())
        or (result.after.dampers.is_empty()
          and reaches(model, chosen.dampers(), result.before.worst())))
  }

  // A pass covers each rate that the designer asked about.
  claim if result.after.passes {
    every rate in model.bridge.walking.rates_hz {
      comfort.is_comfortable(model, result.after.dampers, rate)
    }
  }

  // It covers them while the snow builds up, too.
  claim if result.after.passes {
    every depth in depths.coarse(model) {
      every rate in model.bridge.walking.rates_hz {
        response.peak(model, result.after.dampers, depth, rate).acceleration
          <= comfort.limit(model.bridge)
      }
    }
  }

  // Nobody is told to build dampers that the deck doesn't need, or that don't help it.
  claim if result.before.passes { result.after.passes and result.after.dampers.is_empty() }
  claim result.after.dampers.is_empty() or result.after.worst() < result.before.worst()

  // However hard the deck shakes with its dampers, it shook harder without them, at some rate and
  // under some depth of snow.
  claim result.after.dampers.is_empty() or every each in result.after.readings {
    exceeds_without_dampers(
      model,
      response.peak(model, result.after.dampers, no_snow, each.rate).acceleration,
    )
      and exceeds_without_dampers(
        model,
        response.peak(model, result.after.dampers, full_snow, each.rate).acceleration,
      )
  }

  claim result.after.dampers.is_empty() or every top in result.after.partial {
    exceeds_without_dampers(
      model,
      response.peak(model, result.after.dampers, top.depth, top.rate).acceleration,
    )
  }

  // The verdict never contradicts the worst acceleration.
  claim result.after.passes == (result.after.worst() <= comfort.limit(model.bridge))

  undamped = comfort.assess(model, [])
  if undamped.passes { return Design { before: undamped, after: undamped } }
  damped = comfort.assess(model, search.best_layout(model).dampers())

  // The two have different peaks, and the report compares them rate by rate.
  both = rates.merged(undamped.rates(), damped.rates())
  before = comfort.assess_at(model, [], both, known: undamped.readings, partial: undamped.partial)
  after =
    comfort.assess_at(model, damped.dampers, both, known: damped.readings, partial: damped.partial)

  // The deck still fails at the rate where it did.
  prove every each in undamped.readings {
    any rate in both { identical(each.rate, rate) }
  }

  // Neither has lost a rate that every design gets, such as a listed one.
  prove every rate in rates.checked(model) {
    any each in both { identical(each, rate) }
  }

  prove every rate in model.bridge.walking.rates_hz {
    any each in rates.checked(model) { identical(each, F64(rate)) }
  }

  prove if after.worst() < before.worst() { exceeds_without_dampers(model, after.worst()) }
  Design { before, after: if after.worst() < before.worst() { after } else { before } }
}
