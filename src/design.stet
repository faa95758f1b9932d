// The whole job: check the deck as it is, and if it fails, design its dampers and check it again.
import ./bridge
import ./comfort { Assessment }
import ./layout
import ./model { Model }
import ./rates
import ./search

pub data Design { before: Assessment, after: Assessment }

pub fn design(model: Model) -> Design {
  proved require bridge.are_distinct(model.bridge.hardware.mounting_points_m)

  claim result.before.dampers.is_empty()
  claim result.after.passes == every rate in rates.checked(model) {
    comfort.is_comfortable(model, result.after.dampers, rate)
  }

  claim layout.obeys(result.after.dampers, model.bridge.hardware)

  // A pass covers each rate that the designer asked about.
  claim if result.after.passes {
    every rate in model.bridge.walking.rates_hz {
      comfort.is_comfortable(model, result.after.dampers, rate)
    }
  }

  // Nobody is told to build dampers that the deck doesn't need, or that don't help it.
  claim if result.before.passes { result.after.passes and result.after.dampers.is_empty() }
  claim result.after.dampers.is_empty() or result.after.worst() < result.before.worst()

  before = comfort.assess(model, [])
  if before.passes { return Design { before, after: before } }
  after = comfort.assess(model, search.best_layout(model).dampers())
  Design { before, after: if after.worst() < before.worst() { after } else { before } }
}
