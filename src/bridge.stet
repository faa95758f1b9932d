// What the designer enters, and the checks on it.
//
// The ranges are far wider than any footbridge needs. They keep every later calculation finite.
import json { Json }

pub const most_plates = 1_000_000_000

// Lengths are exact to the millimetre, so that two positions are either the same or apart.
pub type Metres = Decimal(3)
pub type Kilograms = Decimal(3)
pub type Acceleration = Decimal(3)

pub type Length = Metres where 0 < it <= 100_000
pub type Position = Metres where 0 <= it <= 100_000
pub type Stiffness = F64 where 1.0 <= it <= 1e18, "must be 1 to 1e18"
pub type TolerancePercent = Int where 0 <= it <= 30
pub type DeckMass = F64 where 0.001 <= it <= 1e9, "must be 0.001 to 1e9"
pub type SnowMass = F64 where 0.0 <= it <= 1e9, "must be 0 to 1e9"
pub type DampingPercent = F64 where 0.1 <= it <= 50.0, "must be 0.1 to 50"
pub type Rate = F64 where 0.1 <= it <= 10.0, "must be 0.1 to 10"
pub type Force = F64 where 0.0 <= it <= 1e9, "must be 0 to 1e9"
pub type Limit = Acceleration where 0 < it <= 1_000_000
pub type PlateMass = Kilograms where 0 < it <= 1_000_000
pub type PlateCount = Int where 0 <= it <= most_plates
pub type EntryPlates = Int where 1 <= it <= most_plates
pub type SpringStep = Int where 1 <= it <= 1_000_000

pub type Rates = List<Rate> where it.size > 0, "must list at least one rate"
pub type Forces = List<Force> where it.any(force => force > 0.0), "must have a force above 0"

pub type SupportKind = pinned | clamped
pub data Support { at_m: Position, kind: SupportKind }

// A straight beam with the same section all along, which bends vertically.
pub data Deck {
  length_m: Length,
  stiffness_n_m2: Stiffness,
  stiffness_tolerance_percent: TolerancePercent = 0,
  mass_kg_per_m: DeckMass,
  snow_kg_per_m: SnowMass,
  damping_percent: DampingPercent,
  supports: List<Support>,
}

pub data Walking {
  rates_hz: Rates,
  // The force at the walking rate, at twice that rate, and so on. The default is 40% and 10% of a
  // 700 N walker's weight.
  harmonics_n: Forces = [280.0, 70.0],
}

// One of the designer's own dampers, which `own.dampers` checks.
pub data Entry { at_m: Position, plates: EntryPlates, spring_n_per_m: F64, dashpot_n_s_per_m: F64 }

pub data Hardware {
  mounting_points_m: List<Position>,
  plate_kg: PlateMass,
  max_plates: PlateCount,
  spring_step_n_per_m: SpringStep? = none,  // The search's springs are multiples of this.
  dampers: List<Entry>? = none,             // With these, there's no search.
}

pub data Bridge { deck: Deck, walking: Walking, limit_m_per_s2: Limit, hardware: Hardware }
pub Bridge is Json

// A fault that no single value shows.
pub type Mistake =
  | support_off_deck(Position)
  | repeated_support(Position)
  | not_held
  | point_off_deck(Position)
  | repeated_point(Position)

pub fn Mistake.message(self) -> Text {
  match self {
    :support_off_deck(at) => "the support at {at} m is beyond the end of the deck"
    :repeated_support(at) => "there are two supports at {at} m"
    :not_held => "the deck needs two supports, or one that's clamped"
    :point_off_deck(at) => "the mounting point at {at} m is beyond the end of the deck"
    :repeated_point(at) => "the mounting point at {at} m is listed twice"
  }
}

pub fn metres(length: Metres) -> F64 { F64.from_decimal(length.units, -3) }
pub fn kilograms(mass: Kilograms) -> F64 { F64.from_decimal(mass.units, -3) }

// The mass of this many plates, which needn't be whole.
pub fn Hardware.kg_of(self, plates: F64) -> F64 { plates * kilograms(@plate_kg) }

// The ends of the tolerance, as multiples of the entered stiffness.
pub fn Deck.softest(self) -> F64 { F64(100 - @stiffness_tolerance_percent) / 100.0 }
pub fn Deck.stiffest(self) -> F64 { F64(100 + @stiffness_tolerance_percent) / 100.0 }

pub spec fn Deck.tolerates(self, multiple: F64) -> Bool {
  F64(100 - @stiffness_tolerance_percent) / 100.0
    <= multiple
    <= F64(100 + @stiffness_tolerance_percent) / 100.0
}

pub fn Walking.slowest(self) -> Rate {
  claim @rates_hz.has(result) and every rate in @rates_hz { result <= rate }

  @rates_hz.min() else panic("there's at least one rate")
}

pub fn Walking.fastest(self) -> Rate {
  claim @rates_hz.has(result) and every rate in @rates_hz { rate <= result }

  @rates_hz.max() else panic("there's at least one rate")
}

// Whether a rate is listed, or is between two that are.
pub spec fn Walking.spans(self, rate: F64) -> Bool {
  (any slower in @rates_hz { slower <= rate }) and (any faster in @rates_hz { rate <= faster })
}

pub fn Walking.includes(self, rate: F64) -> Bool {
  claim result == @spans(rate)

  @slowest() <= rate <= @fastest()
}

// The hardware without the mounting points that are right over a support, where the deck is still.
pub fn Bridge.useful_hardware(self) -> Hardware {
  claim identical(result, Hardware { ..@hardware, mounting_points_m: result.mounting_points_m })
  claim if are_distinct(@hardware.mounting_points_m) { are_distinct(result.mounting_points_m) }
  claim every at: Position {
    result.mounting_points_m.has(at)
      == (@hardware.mounting_points_m.has(at)
        and every support in @deck.supports { support.at_m != at })
  }

  points = @hardware.mounting_points_m.filter(at => @deck.supports.all(each => each.at_m != at))
  Hardware { ..@hardware, mounting_points_m: points }
}

// A misspelled field is refused, since it could otherwise leave a default in force.
pub fn parse(source: [u8]) -> Bridge {
  claim if succeeds { are_distinct(result.hardware.mounting_points_m) }

  bridge = json.decode_strict<Bridge>(source)
  check_supports(bridge.deck)
  check_points(bridge.hardware.mounting_points_m, bridge.deck.length_m)
  bridge
}

fn check_supports(deck: Deck) {
  positions = deck.supports.map(support => support.at_m)
  if positions.first_where(at => at > deck.length_m) is some(at) {
    fail Mistake.support_off_deck(at)
  }

  if first_repeat(positions) is some(at) { fail Mistake.repeated_support(at) }
  is_held = deck.supports.size >= 2 or deck.supports.any(support => support.kind is :clamped)
  if not is_held { fail Mistake.not_held }
}

fn check_points(points: [Position], length: Length) {
  if points.first_where(at => at > length) is some(at) { fail Mistake.point_off_deck(at) }
  if first_repeat(points) is some(at) { fail Mistake.repeated_point(at) }
}

pub spec fn are_distinct(positions: [Position]) -> Bool {
  every i in 0..positions.size {
    every j in 0..i { positions[j] != positions[i] }
  }
}

pub fn first_repeat(positions: [Position]) -> Position? {
  claim if result is none { are_distinct(positions) }

  for index, at in positions {
    if positions[..index].has(at) { return at }
  }

  none
}
