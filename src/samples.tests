// Bridges and helpers that several modules' tests share.
import math { pi, tau }
import random
import ./bridge { Bridge, Deck, Entry, Hardware, Length, Position, Support, Walking }
import ./damper { Damper }
import ./model { Model, State }
import ./probes { Probes }
import ./response
import ./sketch { Brief }

const gorge_json: [u8] = embed "../examples/gorge.json"

// One 28 m span, whose first mode is at 2.30 Hz bare and 1.91 Hz under snow.
pub fn gorge() -> Bridge {
  bridge.parse(gorge_json) catch _ { panic("the example is valid") }
}

// The dampers in the example's report, in another order.
pub const gorge_dampers: List<Entry> = [
  Entry { at_m: 17.5, plates: 1, spring_n_per_m: 4395.0, dashpot_n_s_per_m: 19.26 },
  Entry { at_m: 10.5, plates: 2, spring_n_per_m: 5740.0, dashpot_n_s_per_m: 54.6 },
  Entry { at_m: 14, plates: 2, spring_n_per_m: 7327.0, dashpot_n_s_per_m: 71.62 },
]

pub fn gorge_within(percent: bridge.TolerancePercent) -> Bridge {
  var entered = gorge()
  entered.deck.stiffness_tolerance_percent = percent
  entered
}

pub fn gorge_at(rates_hz: bridge.Rates, snow: F64) -> Bridge {
  var entered = gorge()
  entered.walking.rates_hz = rates_hz
  entered.deck.snow_kg_per_m = snow
  entered
}

// An allowance of the gorge's 20 kg plates.
pub fn plates_at(points: List<Position>, max_plates: bridge.PlateCount) -> Hardware {
  Hardware { mounting_points_m: points, plate_kg: 20, max_plates }
}

// A light, soft span whose quietest designs hang tonnes beside a support.
pub fn mounted_by_a_support() -> Bridge {
  Bridge {
    deck: on_pins(25, [0, 23.4], stiffness: 1.94e7, mass: 129.0, damping: 3.0).deck,
    walking: Walking { rates_hz: [1.8, 2.87, 3.2] },
    limit_m_per_s2: 0.31,
    hardware: Hardware { mounting_points_m: [0.8, 0.6, 13.5], plate_kg: 50, max_plates: 60 },
  }
}

// Two spans and an overhang, with plates that each outweigh the whole deck.
pub fn outweighed() -> Bridge {
  Bridge {
    deck: Deck {
      length_m: 27.3,
      stiffness_n_m2: 4.38e7,
      mass_kg_per_m: 346.0,
      snow_kg_per_m: 0.0,
      damping_percent: 2.0,
      supports: [pinned(4.8), pinned(11.8), clamped(26.8)],
    },
    walking: Walking { rates_hz: [1.2, 2.38] },
    limit_m_per_s2: 0.605,
    hardware: Hardware { mounting_points_m: [16.9, 19, 22.6], plate_kg: 10_000, max_plates: 3 },
  }
}

// A deck on pins, with no snow, that's walked at 1.6 to 2.4 Hz.
pub fn on_pins(
  length: Length,
  piers: [Position],
  stiffness: F64,
  mass: F64,
  damping: F64,
) -> Bridge {
  var entered = gorge()
  entered.walking.rates_hz = [1.6, 2.0, 2.4]
  entered.deck = Deck {
    length_m: length,
    stiffness_n_m2: stiffness,
    mass_kg_per_m: mass,
    snow_kg_per_m: 0.0,
    damping_percent: damping,
    supports: piers.map(pinned),
  }

  entered
}

// A 12 m span whose first mode is just above the fastest rate. Five plates on one step quiet it.
pub fn on_coarse_springs(points: List<Position>, max_plates: bridge.PlateCount) -> Bridge {
  Bridge {
    ..on_pins(12, [0, 12], stiffness: 1.6e7, mass: 320.0, damping: 1.0),
    limit_m_per_s2: 1.5,
    hardware: Hardware {
      mounting_points_m: points,
      plate_kg: 5,
      max_plates,
      spring_step_n_per_m: 5000,
    },
  }
}

// A 17 m span with a 4 m overhang, whose second mode is just above the second harmonic.
pub fn with_overhang(max_plates: bridge.PlateCount) -> Bridge {
  Bridge {
    ..on_pins(21, [0, 17], stiffness: 1.6e7, mass: 150.0, damping: 1.0),
    limit_m_per_s2: 0.7,
    hardware: Hardware { mounting_points_m: [8.5], plate_kg: 25, max_plates },
  }
}

pub fn pinned(at: Position) -> Support { Support { at_m: at, kind: :pinned } }
pub fn clamped(at: Position) -> Support { Support { at_m: at, kind: :clamped } }

// The gorge's section, on other supports.
pub fn deck_on(length: Length, supports: [Support]) -> Deck {
  Deck { ..gorge().deck, length_m: length, supports: copy supports }
}

// The bridge that has this state's stiffness as its own.
pub fn built(entered: Bridge, state: State) -> Bridge {
  var changed = copy entered
  changed.deck.stiffness_n_m2 = state.stiffness * entered.deck.stiffness_n_m2
  changed
}

// A damper of the gorge's 20 kg plates, with this frequency and damping ratio.
pub fn hung(at: Position, plates: Int, hz: F64, ratio: F64) -> Damper {
  kg = 20.0 * F64(plates)
  Damper {
    at_m: at,
    plates,
    kg: bridge.Kilograms.units(20_000 * plates),
    spring_n_per_m: kg * (tau * hz).powi(2),
    dashpot_n_s_per_m: 2.0 * ratio * kg * tau * hz,
  }
}

// What the designer would enter to have this damper checked.
pub fn entry_of(damper: Damper) -> Entry {
  Entry {
    at_m: damper.at_m,
    plates: damper.plates,
    spring_n_per_m: damper.spring_n_per_m,
    dashpot_n_s_per_m: damper.dashpot_n_s_per_m,
  }
}

// What the search would ask of its sketches, before it has checked any design.
pub fn brief_for(entered: Bridge) -> Brief {
  Brief(entered, Probes(Model(entered)), entered.hardware.max_plates)
}

// A number in this range, which is as likely to be in one tenfold part of it as in another.
pub fn scattered(edit rng: random.Rng, low: F64, high: F64) -> F64 {
  low * (high / low).pow(rng.float())
}

// A cantilever or up to three unequal spans, with pins and clamps, and perhaps with overhangs. Its
// first mode may be below the walking rates, among them or far above them.
pub fn any_bridge(edit rng: random.Rng) -> Bridge {
  span_count = rng.below(4)
  var supports = List<Support>(), longest_mm = 6000
  var mm = if rng.chance(0.5) { 0 } else { rng.between(100, 6000) }
  for index in 0..=span_count {
    if index > 0 {
      span_mm = rng.between(4000, 30_000)
      longest_mm = max(longest_mm, span_mm)
      mm += span_mm
    }

    at = Position.units(mm)
    supports.push(if span_count == 0 or rng.chance(0.3) { clamped(at) } else { pinned(at) })
  }

  if span_count == 0 or rng.chance(0.5) { mm += rng.between(100, 6000) }

  mass = scattered(edit rng, 60.0, 600.0)
  span_hz = scattered(edit rng, 0.7, 12.0)
  deck = Deck {
    length_m: Length.units(mm),
    stiffness_n_m2: mass * (span_hz * 2.0 / pi * (F64(longest_mm) / 1000.0).powi(2)).powi(2),
    mass_kg_per_m: mass,
    snow_kg_per_m: mass * rng.float(),
    damping_percent: scattered(edit rng, 0.1, 50.0),
    supports,
  }

  var entered = Bridge { ..gorge(), deck }
  entered.hardware.mounting_points_m = []
  entered
}

// A damper of 20 kg to 10 tonnes, which is usually within 2 m of a support.
pub fn any_damper(edit rng: random.Rng, deck: Deck) -> Damper {
  near = deck.supports[rng.below(deck.supports.size)].at_m.units + rng.between(-2000, 2000)
  mm = if rng.chance(0.8) and 0 <= near <= deck.length_m.units {
    near
  } else {
    rng.between(0, deck.length_m.units)
  }

  plates = scattered(edit rng, 1.0, 500.0).to_int_clamped(1, 500)
  hung(Position.units(mm), plates, scattered(edit rng, 0.8, 9.6), scattered(edit rng, 0.02, 0.4))
}

// The largest acceleration that a blind search finds.
pub fn worst_by_chance(model: Model, dampers: [Damper], edit rng: random.Rng) -> F64 {
  highest_by_chance(
    model.bridge,
    edit rng,
    (state, rate) => response.peak(model, dampers, state, rate).acceleration,
  )
}

// Tries rates, depths and stiffnesses anywhere, and then ever closer to the highest so far.
pub fn highest_by_chance(
  entered: Bridge,
  edit rng: random.Rng,
  height: fn(State, F64) -> F64,
) -> F64 {
  (slowest, fastest) = (entered.walking.slowest(), entered.walking.fastest())
  tolerance = F64(entered.deck.stiffness_tolerance_percent) / 100.0
  var highest = 0.0, best = [0.5, 0.5, 0.5]
  for turn in 0..300 {
    reach = (0.97).powi(max(turn - 150, 0))
    tried = List.filled_by(3, axis => {
      if reach == 1.0 {
        rng.float()
      } else {
        (best[axis] + reach * (rng.float() - 0.5)).clamp(0.0, 1.0)
      }
    })

    state = State { depth: tried[1], stiffness: 1.0 + tolerance * (2.0 * tried[2] - 1.0) }
    found = height(state, slowest + (fastest - slowest) * tried[0])
    if found > highest { (highest, best) = (found, [tried[0], tried[1], tried[2]]) }
  }

  highest
}

// A deck with a mode that snow brings to the walking rates, and up to three dampers. Those may be
// light and tuned near the mode, as the search's are, or far heavier than the deck.
pub fn any_snowy_job(
  edit rng: random.Rng,
  tolerance: bridge.TolerancePercent = 0,
) -> (Model, List<Damper>) {
  var entered = any_bridge(edit rng)
  entered.deck.stiffness_tolerance_percent = tolerance
  entered.deck.damping_percent = scattered(edit rng, 0.2, 4.0)
  entered.deck.snow_kg_per_m = entered.deck.mass_kg_per_m * scattered(edit rng, 0.01, 0.6)
  hz = Model(entered).natural_hz(rng.float(), rng.below(2)).clamp(0.8, 6.0)
  dampers = List.filled_by(rng.below(4), _ => {
    at = Position.units(rng.between(0, entered.deck.length_m.units))
    if rng.chance(0.25) {
      hung(at, rng.between(10, 2500), hz * scattered(edit rng, 1.0, 4.0), 0.02)
    } else {
      tuning = hz * scattered(edit rng, 0.9, 1.1)
      hung(at, rng.between(1, 4), tuning, scattered(edit rng, 0.02, 0.1))
    }
  })

  rate = hz / if hz > 3.0 { 2.0 } else { 1.0 }
  spread = if rng.chance(0.2) { 0.0 } else { 0.04 * rng.float() }
  entered.walking.rates_hz = [rate * (1.0 - spread), rate * (1.0 + spread)]
  (Model(entered), dampers)
}
