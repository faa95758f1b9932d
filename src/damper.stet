// A tuned damper: a stack of plates that hangs from the deck on a spring and a dashpot.
import math { tau }
import ./bridge { Kilograms, Position }
import ./complex { Complex }

// The lightest damping that a designed damper has, as a fraction of critical.
pub const min_damping_ratio = 0.02

// The range of a damper's own frequency.
pub const min_hz = 0.01
pub const max_hz = 1000.0

// Even once its spring is rounded, a damper that's tuned to this is one that the designer could
// enter.
pub const max_designed_hz = 0.999 * max_hz

pub data Oscillator { kg: F64, spring_n_per_m: F64, dashpot_n_s_per_m: F64 }

pub data Damper {
  at_m: Position,
  plates: Int,
  kg: Kilograms,
  spring_n_per_m: F64,
  dashpot_n_s_per_m: F64,
}

pub fn Damper.oscillator(self) -> Oscillator {
  Oscillator {
    kg: F64.from_decimal(@kg.units, -3),
    spring_n_per_m: @spring_n_per_m,
    dashpot_n_s_per_m: @dashpot_n_s_per_m,
  }
}

pub fn Damper.hz(self) -> F64 { @omega() / tau }

pub fn Damper.damping_percent(self) -> F64 {
  100.0 * @dashpot_n_s_per_m / (2.0 * @oscillator().kg * @omega())
}

fn Damper.omega(self) -> F64 { (@spring_n_per_m / @oscillator().kg).sqrt() }

// How far the spring and dashpot stretch for each newton, at an angular frequency.
pub fn Oscillator.stretch(self, omega: F64) -> Complex {
  Complex { re: @spring_n_per_m, im: omega * @dashpot_n_s_per_m }.inverse()
}

// How far the top of the spring moves for each newton on it: the stretch plus the mass's motion.
pub fn Oscillator.flexibility(self, omega: F64) -> Complex {
  @stretch(omega) - Complex { re: 1.0 / (@kg * omega * omega), im: 0.0 }
}
