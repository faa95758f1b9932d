// Decides whether a set of dampers passes.
import parallel
import ./bridge { Bridge }
import ./damper { Damper }
import ./model { Condition, Model }
import ./rates
import ./response { Peak }

pub data Reading { rate: F64, bare: Peak, snow: Peak }

// Only `assess` makes one, so the verdict always belongs to the dampers beside it.
pub type Assessment {
  pub readonly dampers: List<Damper>,
  pub readonly readings: List<Reading>,
  pub readonly passes: Bool,
}
  // This rules out a NaN, which the search for the worst reading would skip.
  claim every each in @readings {
    each.bare.acceleration >= 0.0 and each.snow.acceleration >= 0.0
  }

pub fn limit(bridge: Bridge) -> F64 { F64.from_decimal(bridge.limit_m_per_s2.units, -3) }

pub spec fn is_comfortable(model: Model, dampers: [Damper], rate: F64) -> Bool {
  response.peak(model, dampers, :bare, rate).acceleration <= limit(model.bridge)
    and response.peak(model, dampers, :snow, rate).acceleration <= limit(model.bridge)
}

// Whether there's a reading for each checked rate, in order, with the deck's response at that rate.
pub spec fn are_readings_of(readings: [Reading], model: Model, dampers: [Damper]) -> Bool {
  readings.size == rates.checked(model).size and every index, rate in rates.checked(model) {
    identical(readings[index].rate, rate)
      and identical(readings[index].bare, response.peak(model, dampers, :bare, rate))
      and identical(readings[index].snow, response.peak(model, dampers, :snow, rate))
  }
}

// Whether this is the largest of the readings' accelerations, bare or snow-laden.
pub spec fn is_largest(value: F64, readings: [Reading]) -> Bool {
  (every each in readings {
    each.bare.acceleration <= value and each.snow.acceleration <= value
  })
    and any each in readings {
      each.bare.acceleration == value or each.snow.acceleration == value
    }
}

pub fn assess(model: Model, dampers: List<Damper>) -> Assessment {
  claim identical(result.dampers, dampers)
  claim are_readings_of(result.readings, model, dampers)
  claim result.passes == every rate in rates.checked(model) { is_comfortable(model, dampers, rate) }

  // Nobody is told that it passes while a reading in the report is over the limit.
  claim if result.passes {
    every reading in result.readings {
      every condition: Condition { reading.under(condition).acceleration <= limit(model.bridge) }
    }
  }

  readings = parallel.map(rates.checked(model), rate => Reading {
    rate,
    bare: response.peak(model, dampers, :bare, rate),
    snow: response.peak(model, dampers, :snow, rate),
  })

  allowed = limit(model.bridge)
  passes =
    readings.all(each => each.bare.acceleration <= allowed and each.snow.acceleration <= allowed)
  Assessment { dampers, readings, passes }
}

pub fn Reading.under(self, condition: Condition) -> Peak {
  match condition {
    :bare => @bare
    :snow => @snow
  }
}

pub fn Assessment.worst_reading(self, condition: Condition) -> Reading {
  claim any each in @readings { identical(each, result) }
  claim every each in @readings {
    each.under(condition).acceleration <= result.under(condition).acceleration
  }

  @readings.max_by(reading => reading.under(condition).acceleration)
    else panic("at least one rate is checked")
}

pub fn Assessment.worst_under(self, condition: Condition) -> F64 {
  @worst_reading(condition).under(condition).acceleration
}

pub fn Assessment.worst(self) -> F64 {
  claim is_largest(result, @readings)

  max(@worst_under(:bare), @worst_under(:snow))
}
