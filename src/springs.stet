// The springs that can be ordered, which come in even steps.
import ./bridge { SpringStep }

// A count of steps is kept below this, times a power of ten. A spring then has at most 15 digits
// before its zeros, so however large it is, it prints as an exact multiple.
const most_steps = 1e9

// The nearest whole multiple of the step, and at least one step.
pub fn nearest(n_per_m: F64, step: SpringStep) -> F64 {
  var steps = n_per_m / F64(step), zeros = 0
  while steps >= most_steps { (steps, zeros) = (steps / 10.0, zeros + 1) }
  count = steps.round().to_int() else panic("it's finite")
  F64.from_decimal(max(count, 1) * step, zeros)
}
