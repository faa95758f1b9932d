// Decides whether a set of dampers passes.
import parallel
import ./bridge { Bridge }
import ./damper { Damper }
import ./model { Condition, Model }
import ./rates
import ./response { Peak }

pub data Reading { rate: F64, bare: Peak, snow: Peak }

// Only `assess` makes one, so the verdict always belongs to the dampers beside it.
pub type Assessment {
  pub readonly dampers: List<Damper>,
  pub readonly readings: List<Reading>,
  pub readonly passes: Bool,
}

pub fn limit(bridge: Bridge) -> F64 { F64.from_decimal(bridge.limit_m_per_s2.units, -3) }

pub spec fn is_comfortable(model: Model, dampers: [Damper], rate: F64) -> Bool {
  response.peak(model, dampers, :bare, rate).acceleration <= limit(model.bridge)
    and response.peak(model, dampers, :snow, rate).acceleration <= limit(model.bridge)
}

pub fn assess(model: Model, dampers: List<Damper>) -> Assessment {
  claim identical(result.dampers, dampers)
  claim result.passes == every rate in rates.checked(model) { is_comfortable(model, dampers, rate) }

  // Nobody is told that it passes while a reading in the report is over the limit.
  claim if result.passes {
    every reading in result.readings {
      every condition: Condition { reading.under(condition).acceleration <= limit(model.bridge) }
    }
  }

  readings = parallel.map(rates.checked(model), rate => Reading {
    rate,
    bare: response.peak(model, dampers, :bare, rate),
    snow: response.peak(model, dampers, :snow, rate),
  })

  allowed = limit(model.bridge)
  passes =
    readings.all(each => each.bare.acceleration <= allowed and each.snow.acceleration <= allowed)
  Assessment { dampers, readings, passes }
}

pub fn Reading.under(self, condition: Condition) -> Peak {
  match condition {
    :bare => @bare
    :snow => @snow
  }
}

pub fn Assessment.worst_reading(self, condition: Condition) -> Reading {
  @readings.max_by(reading => reading.under(condition).acceleration)
    else panic("at least one rate is checked")
}

pub fn Assessment.worst_under(self, condition: Condition) -> F64 {
  @worst_reading(condition).under(condition).acceleration
}

pub fn Assessment.worst(self) -> F64 { max(@worst_under(:bare), @worst_under(:snow)) }
