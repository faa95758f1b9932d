// Decides whether a set of dampers passes.
import parallel
import ./bridge { Bridge }
import ./damper { Damper }
import ./model { Condition, Model, as_entered, bare_deck, laden_deck }
import ./rates
import ./response { Peak }
import ./ridges { Sample }
import ./sweeps

// Looking for a peak's top halves the sweep's step this many times. That comes within 0.1% of the
// top, even of a peak that's five times as sharp as the sweep allows for.
const halvings = 5

// The designer's own dampers can make a sharper one still. So it goes on for as long as a step to
// one side loses more than this, which is four times what the top can have left to gain.
const steep_loss = 0.004

pub type Reading { pub readonly rate: F64, pub readonly bare: Peak, pub readonly snow: Peak }
  // This rules out a NaN, which the search for the worst reading would skip.
  claim @bare.acceleration >= 0.0 and @snow.acceleration >= 0.0

// Only this module makes one, so the verdict always belongs to the dampers beside it.
pub type Assessment {
  pub readonly dampers: List<Damper>,
  pub readonly readings: List<Reading>,
  pub readonly tops: List<Sample>,  // under part of the snow, or at other stiffnesses
  pub readonly passes: Bool,
}
  claim every top in @tops { top.peak.acceleration >= 0.0 }

pub fn limit(bridge: Bridge) -> F64 { F64.from_decimal(bridge.limit_m_per_s2.units, -3) }

pub spec fn is_comfortable(model: Model, dampers: [Damper], rate: F64) -> Bool {
  response.peak(model, dampers, bare_deck, rate).acceleration <= limit(model.bridge)
    and response.peak(model, dampers, laden_deck, rate).acceleration <= limit(model.bridge)
}

// Whether the deck is within the limit wherever it was checked, under any depth of snow and at any
// stiffness.
pub spec fn Assessment.is_within_limit(self, model: Model) -> Bool {
  (every each in @readings { is_comfortable(model, @dampers, each.rate) }) and every top in @tops {
    response.peak(model, @dampers, top.state, top.rate).acceleration <= limit(model.bridge)
  }
}

// Whether each has the deck's response at its rate, which is one that the designer asked about.
pub spec fn are_true(readings: [Reading], model: Model, dampers: [Damper]) -> Bool {
  every each in readings {
    model.bridge.walking.spans(each.rate)
      and identical(each.bare, response.peak(model, dampers, bare_deck, each.rate))
      and identical(each.snow, response.peak(model, dampers, laden_deck, each.rate))
  }
}

// Whether they're true, and leave out none of the rates at which every design is checked.
pub spec fn are_readings_of(readings: [Reading], model: Model, dampers: [Damper]) -> Bool {
  are_true(readings, model, dampers) and are_at_all(readings, rates.checked(model))
}

pub spec fn are_at_all(readings: [Reading], paces: [F64]) -> Bool {
  every rate in paces {
    any each in readings { identical(each.rate, rate) }
  }
}

// Whether this is the largest of its accelerations, under any depth of snow and at any stiffness.
pub spec fn Assessment.has_largest(self, value: F64) -> Bool {
  opaque
  none_is_larger = (every each in @readings {
    each.bare.acceleration <= value and each.snow.acceleration <= value
  }) and every top in @tops { top.peak.acceleration <= value }

  one_is_equal = (any each in @readings {
    each.bare.acceleration == value or each.snow.acceleration == value
  }) or any top in @tops { top.peak.acceleration == value }

  none_is_larger and one_is_equal
}

// Whether it passes exactly when its largest acceleration is within the limit.
pub spec fn Assessment.goes_by_largest(self, model: Model) -> Bool {
  every value: F64 {
    if @has_largest(value) { @passes == (value <= limit(model.bridge)) }
  }
}

// Checks the dampers at every rate, under no snow, all of it and the depths between, and then at
// the other stiffnesses.
pub fn assess(model: Model, dampers: List<Damper>) -> Assessment {
  claim identical(result.dampers, dampers)
  claim are_readings_of(result.readings, model, dampers)
  claim ridges.are_tops_of(result.tops, model, dampers)
  claim ridges.cover_tolerance(result.tops, model, dampers)
  claim result.passes == result.is_within_limit(model)
  claim result.goes_by_largest(model)

  ends = assess_ends(model, dampers)
  deck = model.bridge.deck
  if deck.snow_kg_per_m == 0.0 and deck.stiffness_tolerance_percent == 0 { return ends }
  starts = ends.peak_samples()
  prove every start in starts { start.is_true(model, dampers) } by {
    sample_is_true(ends, start, model)
  }

  partial = ridges.tops(model, dampers, starts)

  // The worst rate is always checked under the two ends too. A top that's a hair from one of them
  // could otherwise beat it just by being found more closely.
  var worst_rate = List<F64>()
  if partial.max_by(top => top.peak.acceleration) is some(top)
      and top.peak.acceleration > ends.worst() {
    worst_rate.push(top.rate)
  }

  paces = rates.merged(ends.rates(), worst_rate)
  prove every rate in rates.checked(model) {
    any each in paces { identical(each, rate) }
  }

  tops = partial + ridges.tops_within_tolerance(model, dampers)
  assess_at(model, dampers, paces, known: ends.readings, tops)
}

// Under no snow and all of it, checks the rates that every design gets, and then the top of each
// peak that they show. Heavy dampers can make a resonance that's much sharper than the deck's own.
fn assess_ends(model: Model, dampers: List<Damper>) -> Assessment {
  claim identical(result.dampers, dampers) and result.tops.is_empty()
  claim are_readings_of(result.readings, model, dampers)
  claim result.passes == result.is_within_limit(model)
  claim result.goes_by_largest(model)

  swept = assess_at(model, dampers, rates.checked(model), known: [], tops: [])
  peaks = Condition.all.flat_map(condition => {
    swept.peaks(condition).map(reading => (condition, reading))
  })

  top_rates =
    parallel.map(peaks, ((condition, reading)) => top_near(model, dampers, condition, reading))
  paces = rates.merged(swept.rates(), top_rates)
  prove every rate in rates.checked(model) {
    any each in swept.rates() { identical(each, rate) }
  }

  prove every rate in rates.checked(model) {
    any each in paces { identical(each, rate) }
  }

  assess_at(model, dampers, paces, known: swept.readings, tops: [])
}

// Takes readings at just these rates, without working out one that's already known. The verdict
// covers those and the tops.
pub fn assess_at(
  model: Model,
  dampers: List<Damper>,
  paces: [F64],
  known: [Reading],
  tops: List<Sample>,
) -> Assessment {
  proved require are_true(known, model, dampers)
  proved require ridges.are_true(tops, model, dampers)
  proved require every rate in paces { model.bridge.walking.spans(rate) }

  claim identical(result.dampers, dampers) and identical(result.tops, tops)
  claim are_true(result.readings, model, dampers)
  claim result.readings.size == paces.size
  claim every index, rate in paces { identical(result.readings[index].rate, rate) }
  claim are_at_all(result.readings, paces)
  claim result.passes == result.is_within_limit(model)
  claim result.goes_by_largest(model)

  readings = readings_at(model, dampers, paces, known)
  allowed = limit(model.bridge)
  passes = readings.all(
    each => each.bare.acceleration <= allowed and each.snow.acceleration <= allowed
  ) and tops.all(each => each.peak.acceleration <= allowed)
  Assessment { dampers, readings, tops, passes }
}

fn readings_at(model: Model, dampers: [Damper], paces: [F64], known: [Reading]) -> List<Reading> {
  proved require are_true(known, model, dampers)
  proved require every rate in paces { model.bridge.walking.spans(rate) }
  claim are_true(result, model, dampers)
  claim result.size == paces.size
  claim every index, rate in paces { identical(result[index].rate, rate) }

  parallel.map(paces, rate => known.first_where(each => each.rate == rate) else Reading {
    rate,
    bare: response.peak(model, dampers, bare_deck, rate),
    snow: response.peak(model, dampers, laden_deck, rate),
  })
}

// The rate within a step of this reading's at which the deck shakes most.
fn top_near(model: Model, dampers: [Damper], condition: Condition, start: Reading) -> F64 {
  claim if model.bridge.walking.spans(start.rate) { model.bridge.walking.spans(result) }

  var top = start.rate, height = start.under(condition).acceleration, step = rates.step_of(model)
  var turns = 0, lowest = height
  while turns < halvings or lowest < height * (1.0 - steep_loss) {
    (turns, step, lowest) = (turns + 1, step / 2.0, height)
    either_side = [top / (1.0 + step), top * (1.0 + step)]
    for rate in either_side {
      if not model.bridge.walking.includes(rate) { continue }
      found = response.peak(model, dampers, condition.state(), rate).acceleration
      lowest = min(lowest, found)
      if found > height { (top, height) = (rate, found) }
    }
  }

  top
}

pub fn Assessment.rates(self) -> List<F64> { @readings.map(reading => reading.rate) }

// The readings that are at least as high as those on either side. Two rates that are a hair apart
// can tie, and unlike `sweeps.peaks`, this keeps both. Each may add a top to the checked rates, so
// dropping one would change the count that the report prints.
pub fn Assessment.peaks(self, condition: Condition) -> List<Reading> {
  claim every peak in result {
    any each in @readings { identical(each, peak) }
  }

  heights = @readings.map(reading => reading.under(condition).acceleration)
  var found = List<Reading>()
  for index, reading in @readings {
    if sweeps.is_peak(heights, index) { found.push(reading) }
  }

  found
}

fn Assessment.peak_samples(self) -> List<Sample> {
  claim every sample in result { @has_sample(sample) }

  @peaks(:bare).map(reading => reading.sample(:bare))
    + @peaks(:snow).map(reading => reading.sample(:snow))
}

pub fn Reading.under(self, condition: Condition) -> Peak {
  match condition {
    :bare => @bare
    :snow => @snow
  }
}

pub fn Reading.sample(self, condition: Condition) -> Sample {
  Sample { state: condition.state(), rate: @rate, peak: @under(condition) }
}

pub fn Assessment.worst_reading(self, condition: Condition) -> Reading {
  claim any each in @readings { identical(each, result) }
  claim every each in @readings {
    each.under(condition).acceleration <= result.under(condition).acceleration
  }

  @readings.max_by(reading => reading.under(condition).acceleration)
    else panic("at least one rate is checked")
}

pub fn Assessment.worst_under(self, condition: Condition) -> F64 {
  @worst_reading(condition).under(condition).acceleration
}

pub fn Assessment.worst(self) -> F64 {
  claim @has_largest(result)
  claim identical(result, @worst_sample().peak.acceleration)

  @worst_sample().peak.acceleration
}

// Whether it's one of the readings, bare or snow-laden, or one of the tops.
pub spec fn Assessment.has_sample(self, sample: Sample) -> Bool {
  opaque
  (any each in @readings {
    identical(sample.rate, each.rate)
      and ((identical(sample.state, bare_deck) and identical(sample.peak, each.bare))
        or (identical(sample.state, laden_deck) and identical(sample.peak, each.snow)))
  }) or any top in @tops { identical(top, sample) }
}

pub proof fn sample_is_true(found: Assessment, sample: Sample, model: Model) {
  require are_true(found.readings, model, found.dampers)
  require ridges.are_true(found.tops, model, found.dampers)
  require found.has_sample(sample)
  claim sample.is_true(model, found.dampers)
}

// Of any that tie, it's the bare deck's, and then the snow-laden one's.
pub fn Assessment.worst_sample(self) -> Sample {
  claim @has_sample(result) and @has_largest(result.peak.acceleration)

  @worst_among(@tops)
}

// The same, at just the entered stiffness.
pub fn Assessment.worst_as_entered(self) -> Sample {
  @worst_among(@tops.filter(top => top.state.stiffness == as_entered))
}

fn Assessment.worst_among(self, tops: List<Sample>) -> Sample {
  ends: List<Sample> = [@worst_reading(:bare).sample(:bare), @worst_reading(:snow).sample(:snow)]
  (ends + tops).max_by(each => each.peak.acceleration) else panic("there are two ends")
}
