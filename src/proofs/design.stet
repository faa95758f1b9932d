// The lemmas behind the claims in design.stet.
part of design

proof fn pass_is_comfortable(found: Assessment, model: Model) {
  require is_sound(found, model)
  require rates.checked(model) returns _
  claim if found.passes { keep_comfortable(found.dampers, model) }

  prove every rate in model.bridge.walking.rates_hz {
    any each in rates.checked(model) { identical(each, F64(rate)) }
  }

  prove every depth in depths.coarse(model) {
    every rate in model.bridge.walking.rates_hz {
      ridges.reach(
        found.tops,
        response.peak(model, found.dampers, State { depth }, rate).acceleration,
      )
    }
  }

  prove if found.is_within_limit(model) {
    every rate in model.bridge.walking.rates_hz {
      comfort.is_comfortable(model, found.dampers, rate)
    }
  }

  prove every height: F64 {
    if found.is_within_limit(model) and ridges.reach(found.tops, height) {
      height <= comfort.limit(model.bridge)
    }
  }
}

// The two samples are the worst before and after, so comparing them says whether the dampers help.
proof fn compare_worsts(
  before: Assessment,
  undamped: Sample,
  after: Assessment,
  damped: Sample,
  model: Model,
) {
  require is_sound(before, model) and before.dampers.is_empty() and before.has_sample(undamped)
  require is_sound(after, model) and after.has_sample(damped)
  require after.has_largest(damped.peak.acceleration)
  claim if damped.peak.acceleration < undamped.peak.acceleration {
    is_all_quieter(after, model)
  } else {
    reaches(model, after.dampers, undamped.peak.acceleration)
  }

  comfort.sample_is_true(before, undamped, model)
  comfort.sample_is_true(after, damped, model)
  prove every height: F64 {
    if height < undamped.peak.acceleration { exceeds_without_dampers(model, height) }
  }
}
