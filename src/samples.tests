// Bridges that several modules' tests share.
import math { tau }
import ./bridge { Bridge, Deck, Length, Position, Support }
import ./damper { Damper }

const gorge_json: [u8] = embed "../examples/gorge.json"

// One 28 m span, whose first mode is at 2.30 Hz bare and 1.91 Hz under snow.
pub fn gorge() -> Bridge {
  bridge.parse(gorge_json) catch _ { panic("the example is valid") }
}

pub fn pinned(at: Position) -> Support { Support { at_m: at, kind: :pinned } }
pub fn clamped(at: Position) -> Support { Support { at_m: at, kind: :clamped } }

// The gorge's section, on other supports.
pub fn deck_on(length: Length, supports: [Support]) -> Deck {
  Deck { ..gorge().deck, length_m: length, supports: copy supports }
}

// A damper of the gorge's 20 kg plates, with this frequency and damping ratio.
pub fn hung(at: Position, plates: Int, hz: F64, ratio: F64) -> Damper {
  kg = 20.0 * F64(plates)
  Damper {
    at_m: at,
    plates,
    kg: bridge.Kilograms.units(20_000 * plates),
    spring_n_per_m: kg * (tau * hz).powi(2),
    dashpot_n_s_per_m: 2.0 * ratio * kg * tau * hz,
  }
}
