// Bridges that several modules' tests share.
import ./bridge { Bridge, Deck, Length, Position, Support }

const gorge_json: [u8] = embed "../examples/gorge.json"

// One 28 m span, whose first mode is at 2.30 Hz bare and 1.91 Hz under snow.
pub fn gorge() -> Bridge {
  bridge.parse(gorge_json) catch _ { panic("the example is valid") }
}

pub fn pinned(at: Position) -> Support { Support { at_m: at, kind: :pinned } }
pub fn clamped(at: Position) -> Support { Support { at_m: at, kind: :clamped } }

// The gorge's section, on other supports.
pub fn deck_on(length: Length, supports: [Support]) -> Deck {
  Deck { ..gorge().deck, length_m: length, supports: copy supports }
}
