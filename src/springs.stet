// Rounds a damper's spring and dashpot to ones that can be ordered. They have four digits, unless
// the supplier's springs come in even steps.
import math { tau }
import ./bridge { Hardware, SpringStep }
import ./damper { Damper, Oscillator, Tuning }

// A count of steps is kept below this, times a power of ten. A spring then has at most 15 digits
// before its zeros, so however large it is, it prints as an exact multiple.
const most_steps = 1_000_000_000

// Whether it's the number that's written as one or more whole steps, and perhaps some zeros.
spec fn is_on_step(n_per_m: F64, step: SpringStep) -> Bool {
  any digits in 1..=1_000_000_000_000_000 {
    any zeros in 0..=Int.max_value() {
      digits % step == 0 and identical(n_per_m, F64.from_decimal(digits, zeros))
    }
  }
}

// Whether every spring is one that the supplier makes.
pub spec fn can_be_ordered(dampers: [Damper], hardware: Hardware) -> Bool {
  if hardware.spring_step_n_per_m is some(step) {
    every damper in dampers { is_on_step(damper.spring_n_per_m, step) }
  } else {
    true
  }
}

// Whether it has the spring and the dashpot that this tuning of this mass rounds to.
pub spec fn is_rounded_from(damper: Damper, tuning: Tuning, kg: F64, steps: SpringStep?) -> Bool {
  exact = tuning.oscillator(kg)
  if steps is some(step) {
    dashpot = 2.0 * tuning.ratio * (damper.spring_n_per_m * exact.kg).sqrt()
    identical(damper.spring_n_per_m, spring_on_step(exact.kg, exact.spring_n_per_m, step))
      and identical(damper.dashpot_n_s_per_m, to_four_digits(dashpot))
  } else {
    identical(damper.spring_n_per_m, to_four_digits(exact.spring_n_per_m))
      and identical(damper.dashpot_n_s_per_m, to_four_digits(exact.dashpot_n_s_per_m))
  }
}

// This mass on the nearest spring that can be ordered. If that's on a step, the dashpot follows it,
// so that the damping ratio is still the tuning's.
pub fn rounded(tuning: Tuning, kg: F64, steps: SpringStep?) -> Oscillator {
  exact = tuning.oscillator(kg)
  step = steps else return Oscillator {
    kg,
    spring_n_per_m: to_four_digits(exact.spring_n_per_m),
    dashpot_n_s_per_m: to_four_digits(exact.dashpot_n_s_per_m),
  }

  spring_n_per_m = spring_on_step(kg, exact.spring_n_per_m, step)
  dashpot = 2.0 * tuning.ratio * (spring_n_per_m * kg).sqrt()
  Oscillator { kg, spring_n_per_m, dashpot_n_s_per_m: to_four_digits(dashpot) }
}

// This tuning with its spring rounded to the nearest step, and with it rounded the other way.
pub fn either_way(tuning: Tuning, kg: F64, step: SpringStep) -> [Tuning; 2] {
  wanted = tuning.oscillator(kg).spring_n_per_m
  nearer = spring_on_step(kg, wanted, step)
  further = spring_on_step(kg, nearer + F64(if nearer < wanted { step } else { -step }), step)
  [
    Tuning { ..tuning, hz: damper.hz_of(nearer, kg) },
    Tuning { ..tuning, hz: damper.hz_of(further, kg) },
  ]
}

// With fewer plates than this, even a spring of one step would tune a damper out of range.
pub fn fewest_plates(hardware: Hardware) -> Size {
  step = hardware.spring_step_n_per_m else return 1
  plates = F64(step) / stiffest_spring(hardware.kg_of(1.0))
  plates.ceil().to_int(1, bridge.most_plates) else panic("a step and a plate are in range")
}

fn stiffest_spring(kg: F64) -> F64 { kg * (tau * damper.max_designed_hz).powi(2) }

// The nearest spring on a step, unless rounding up would tune this mass out of range.
fn spring_on_step(kg: F64, wanted: F64, step: SpringStep) -> F64 {
  nearest(min(wanted, stiffest_spring(kg) - F64(step) / 2.0), step)
}

// The nearest whole multiple of the step, and at least one step.
fn nearest(n_per_m: F64, step: SpringStep) -> F64 {
  claim is_on_step(result, step)

  var steps = n_per_m / F64(step), zeros = 0
  while steps >= F64(most_steps) { (steps, zeros) = (steps / 10.0, zeros + 1) }
  count = steps.round().to_int(0, most_steps) else panic("it's finite")
  F64.from_decimal(max(count, 1) * step, zeros)
}

fn to_four_digits(value: F64) -> F64 {
  exponent = (value.log10().floor().to_int(-300, 300) else panic("it's positive and finite")) - 3
  digits = (value / F64.from_decimal(1, exponent)).round().to_int() else panic("it's four digits")
  F64.from_decimal(digits, exponent)
}
