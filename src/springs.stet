// The springs that can be ordered, which come in even steps.
import ./bridge { SpringStep }

// A count of steps is kept below this, times a power of ten. A spring then has at most 15 digits
// before its zeros, so however large it is, it prints as an exact multiple.
const most_steps = 1_000_000_000

// Whether it's the number that's written as one or more whole steps, and perhaps some zeros.
pub spec fn is_on_step(n_per_m: F64, step: SpringStep) -> Bool {
  any digits in 1..=1_000_000_000_000_000 {
    any zeros in 0..=Int.max_value() {
      digits % step == 0 and identical(n_per_m, F64.from_decimal(digits, zeros))
    }
  }
}

// The nearest whole multiple of the step, and at least one step.
pub fn nearest(n_per_m: F64, step: SpringStep) -> F64 {
  claim is_on_step(result, step)

  var steps = n_per_m / F64(step), zeros = 0
  while steps >= F64(most_steps) { (steps, zeros) = (steps / 10.0, zeros + 1) }
  count = steps.round().to_int(0, most_steps) else panic("it's finite")
  F64.from_decimal(max(count, 1) * step, zeros)
}
