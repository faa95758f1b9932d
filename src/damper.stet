// A tuned damper: a stack of plates that hangs from the deck on a spring and a dashpot.
import math { tau }
import ./bridge { Kilograms, Position }
import ./complex { Complex }

// The range of a damper's damping, as a fraction of critical.
pub const min_damping_ratio = 0.02
pub const max_damping_ratio = 0.4

// The range of a damper's own frequency.
pub const min_hz = 0.01
pub const max_hz = 1000.0

// Even once its spring is rounded, a damper that's tuned to this is one that the designer could
// enter.
pub const max_designed_hz = 0.999 * max_hz

// A damper's own frequency, and its damping as a fraction of critical.
pub data Tuning { hz: F64, ratio: F64 }

pub data Oscillator { kg: F64, spring_n_per_m: F64, dashpot_n_s_per_m: F64 }

pub data Damper {
  at_m: Position,
  plates: Int,
  kg: Kilograms,
  spring_n_per_m: F64,
  dashpot_n_s_per_m: F64,
}

pub fn Damper.oscillator(self) -> Oscillator {
  Oscillator {
    kg: bridge.kilograms(@kg),
    spring_n_per_m: @spring_n_per_m,
    dashpot_n_s_per_m: @dashpot_n_s_per_m,
  }
}

pub fn Damper.hz(self) -> F64 { @oscillator().tuning().hz }

// It multiplies before it divides. A hundred times the tuning's ratio could differ in the last bit,
// and so print differently on a tie.
pub fn Damper.damping_percent(self) -> F64 {
  100.0 * @dashpot_n_s_per_m / @oscillator().critical_dashpot()
}

// The frequency of a mass on a spring.
pub fn hz_of(spring_n_per_m: F64, kg: F64) -> F64 { omega_of(spring_n_per_m, kg) / tau }

fn omega_of(spring_n_per_m: F64, kg: F64) -> F64 { (spring_n_per_m / kg).sqrt() }

fn Oscillator.critical_dashpot(self) -> F64 { 2.0 * @kg * omega_of(@spring_n_per_m, @kg) }

pub fn Oscillator.tuning(self) -> Tuning {
  Tuning { hz: hz_of(@spring_n_per_m, @kg), ratio: @dashpot_n_s_per_m / @critical_dashpot() }
}

pub fn Tuning.oscillator(self, kg: F64) -> Oscillator {
  omega = tau * @hz
  Oscillator {
    kg,
    spring_n_per_m: kg * omega * omega,
    dashpot_n_s_per_m: 2.0 * @ratio * kg * omega,
  }
}

// How far the spring and dashpot stretch for each newton, at an angular frequency.
pub fn Oscillator.stretch(self, omega: F64) -> Complex {
  Complex { re: @spring_n_per_m, im: omega * @dashpot_n_s_per_m }.inverse()
}

// How far the top of the spring moves for each newton on it: the stretch plus the mass's motion.
pub fn Oscillator.flexibility(self, omega: F64) -> Complex {
  @stretch(omega) - Complex { re: 1.0 / (@kg * omega * omega), im: 0.0 }
}
