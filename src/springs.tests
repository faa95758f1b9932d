import random
import ./samples

expect nearest(5740.0, 100) == 5700.0 and nearest(4395.0, 500) == 4500.0
expect nearest(12_100.0, 125) == 12_125.0 and nearest(15_791.4, 1) == 15_791.0
expect nearest(0.001, 1_000_000) == 1_000_000.0

test "a spring of any size prints as a multiple of the step, and is the nearest" (seed: u32) {
  var rng = random.new(seed)
  step = samples.scattered(edit rng, 1.0, 1e6).to_int_clamped(1, 1_000_000)
  wanted = samples.scattered(edit rng, 0.5 * F64(step), 1e23)
  spring = nearest(wanted, step)
  expect spring.is_near(wanted, max(0.5 * F64(step), 1e-8 * wanted))

  var remainder = 0
  for digit in spring.without_exponent().bytes {
    expect digit.is_digit()
    remainder = (10 * remainder + Int(digit - '0')) % step
  }

  expect remainder == 0
}
