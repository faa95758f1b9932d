// The whole job: check the deck as it is, and if it fails, design its dampers and check it again.
import ./bridge
import ./comfort { Assessment }
import ./layout
import ./model { Model }
import ./rates
import ./response
import ./search

pub data Design { before: Assessment, after: Assessment }

spec fn exceeds_without_dampers(model: Model, acceleration: F64) -> Bool {
  any rate in rates.checked(model) {
    response.peak(model, [], :bare, rate).acceleration > acceleration
      or response.peak(model, [], :snow, rate).acceleration > acceleration
  }
}

pub fn design(model: Model) -> Design {
  proved require bridge.are_distinct(model.bridge.hardware.mounting_points_m)

  claim result.before.dampers.is_empty()
  claim comfort.are_readings_of(result.before.readings, model, [])
  claim comfort.are_readings_of(result.after.readings, model, result.after.dampers)
  claim result.before.passes
    == every rate in rates.checked(model) { comfort.is_comfortable(model, [], rate) }

  claim result.after.passes == every rate in rates.checked(model) {
    comfort.is_comfortable(model, result.after.dampers, rate)
  }

  claim layout.obeys(result.after.dampers, model.bridge.hardware)

  // A pass covers each rate that the designer asked about.
  claim if result.after.passes {
    every rate in model.bridge.walking.rates_hz {
      comfort.is_comfortable(model, result.after.dampers, rate)
    }
  }

  // Nobody is told to build dampers that the deck doesn't need, or that don't help it.
  claim if result.before.passes { result.after.passes and result.after.dampers.is_empty() }
  claim result.after.dampers.is_empty() or result.after.worst() < result.before.worst()

  // However hard the deck shakes with its dampers, it shook harder at some rate without them.
  claim result.after.dampers.is_empty() or every rate in rates.checked(model) {
    exceeds_without_dampers(
      model,
      response.peak(model, result.after.dampers, :bare, rate).acceleration,
    )
      and exceeds_without_dampers(
        model,
        response.peak(model, result.after.dampers, :snow, rate).acceleration,
      )
  }

  // The verdict never contradicts the worst acceleration.
  claim result.after.passes == (result.after.worst() <= comfort.limit(model.bridge))

  before = comfort.assess(model, [])
  if before.passes { return Design { before, after: before } }
  after = comfort.assess(model, search.best_layout(model).dampers())
  Design { before, after: if after.worst() < before.worst() { after } else { before } }
}
