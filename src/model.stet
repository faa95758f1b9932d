// The deck as a set of modes, under any depth of snow and at any stiffness.
import math { tau }
import ./beam { Beam, Sag }
import ./bridge { Bridge, Deck, Walking }

// Modes are kept up to this many times the fastest force. Those that are left out count as a
// plain spring, since their inertia is at most 1% of their stiffness.
const headroom = 10.0

// How much snow lies on the deck, as a fraction of the most that it carries.
pub type Depth = F64 where 0.0 <= it <= 1.0

pub const no_snow: Depth = 0.0
pub const full_snow: Depth = 1.0

pub const as_entered = 1.0

// The deck as walkers find it. Its stiffness is a multiple of the one that was entered.
pub data State { depth: Depth, stiffness: F64 = as_entered }

pub table Condition | label: Str   | depth: Depth {
  bare              | "bare"       | no_snow
  snow              | "snow-laden" | full_snow
}

pub fn Condition.state(self) -> State { State { depth: @depth } }

pub const bare_deck = State { depth: no_snow }
pub const laden_deck = State { depth: full_snow }

// A place on the deck, with each mode's deflection there, and the sag for a load there.
pub data Place { at: F64, deflections: List<F64>, sag: Sag }

// The part of the walking force that acts at a multiple of the walking rate.
pub data Harmonic { multiple: Int, newtons: F64 }

pub data Model {
  bridge: Bridge,
  beam: Beam,
  stations: List<Place>,
  station_sags: List<List<F64>>,  // for a load at each station, the sag at those up to it
  harmonics: List<Harmonic>,
}

// The nth force that's entered acts at n times the walking rate, once, and there are no others.
spec fn are_harmonics_of(harmonics: [Harmonic], forces: [bridge.Force]) -> Bool {
  are_entered = every each in harmonics {
    1 <= each.multiple <= forces.size and each.newtons == forces[each.multiple - 1]
  }

  are_complete = every index, force in forces {
    force == 0.0 or any each in harmonics { each.multiple == index + 1 }
  }

  are_rising = every i in 1..harmonics.size { harmonics[i - 1].multiple < harmonics[i].multiple }
  are_entered and are_complete and are_rising
}

pub fn Model.new(bridge: Bridge) -> Model {
  claim if succeeds { identical(result.bridge, bridge) }
  claim if succeeds {
    are_harmonics_of(result.harmonics, bridge.walking.harmonics_n)
  }

  harmonics = harmonics_of(bridge.walking)
  fastest_force = tau * bridge.walking.fastest() * F64(harmonics[harmonics.size - 1].multiple)

  // Snow lowers every frequency, so it brings the most modes within reach.
  beam =
    Beam(bridge.deck, (headroom * fastest_force / wave_constant(bridge.deck, full_snow)).sqrt())
  stations = beam.stations().map(at => place_on(beam, at))
  station_sags = List.filled_by(stations.size, loaded => {
    stations[..loaded + 1].map(station => stations[loaded].sag.under(station.sag))
  })

  Model { bridge, beam, stations, station_sags, harmonics }
}

pub fn Model.mode_count(self) -> Size { @beam.shapes.size }

pub fn Model.place(self, at: F64) -> Place { place_on(@beam, at) }

pub fn Model.kg_per_m(self, depth: Depth) -> F64 { mass_of(@bridge.deck, depth) }

pub fn Model.damping_ratio(self) -> F64 { @bridge.deck.damping_percent / 100.0 }

// At the entered stiffness. At another, it goes with the stiffness's square root.
pub fn Model.natural_hz(self, depth: Depth, mode: Size) -> F64 {
  @beam.shapes[mode].wavenumber.powi(2) * wave_constant(@bridge.deck, depth) / tau
}

// The station at which a mode moves most.
pub fn Model.crest(self, mode: Size) -> Size {
  @stations.find_max_by(station => station.deflections[mode].abs()) else panic("a deck has ends")
}

// The mass that would have the mode's energy if it moved with the mode's crest.
pub fn Model.modal_kg(self, depth: Depth, mode: Size) -> F64 {
  @kg_per_m(depth) / @stations[@crest(mode)].deflections[mode].powi(2)
}

fn harmonics_of(walking: Walking) -> List<Harmonic> {
  claim are_harmonics_of(result, walking.harmonics_n)

  var harmonics = List<Harmonic>()
  for index, newtons in walking.harmonics_n {
    if newtons > 0.0 { harmonics.push(Harmonic { multiple: index + 1, newtons }) }
  }

  harmonics
}

fn place_on(beam: Beam, at: F64) -> Place {
  Place { at, deflections: beam.deflections(at), sag: beam.sag(at) }
}

// Snow lies evenly, and adds mass but no stiffness.
fn mass_of(deck: Deck, depth: Depth) -> F64 { deck.mass_kg_per_m + depth * deck.snow_kg_per_m }

// A mode's angular frequency over the square of its wavenumber.
fn wave_constant(deck: Deck, depth: Depth) -> F64 {
  (deck.stiffness_n_m2 / mass_of(deck, depth)).sqrt()
}
