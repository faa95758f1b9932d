import random
import ./samples

expect to_four_digits(12345.6) == 12350.0
expect to_four_digits(0.0123449) == 0.01234
expect to_four_digits(999.96) == 1000.0 and to_four_digits(1000.0) == 1000.0

expect nearest(5740.0, 100) == 5700.0 and nearest(4395.0, 500) == 4500.0
expect nearest(12_100.0, 125) == 12_125.0 and nearest(15_791.4, 1) == 15_791.0
expect nearest(0.001, 1_000_000) == 1_000_000.0

test "a spring of any size prints as a multiple of the step, and is the nearest" (seed: u32) {
  var rng = random.new(seed)
  step = samples.scattered(edit rng, 1.0, 1e6).to_int_clamped(1, 1_000_000)
  wanted = samples.scattered(edit rng, 0.5 * F64(step), 1e23)
  spring = nearest(wanted, step)
  expect spring.is_near(wanted, max(0.5 * F64(step), 1e-8 * wanted))

  var remainder = 0
  for digit in spring.without_exponent().bytes {
    expect digit.is_digit()
    remainder = (10 * remainder + Int(digit - '0')) % step
  }

  expect remainder == 0
}

test "a spring can be rounded either way, but not below one step" {
  tuning = Tuning { hz: 2.0, ratio: 0.1 }  // For 100 kg, that's 15,791 N/m.
  (step, nearer, further) = each((500, 16e3, 15.5e3), (5000, 15e3, 20e3), (20_000, 20e3, 20e3))
  expect either_way(tuning, 100.0, step).map(each => each.oscillator(100.0).spring_n_per_m.round())
    == [nearer, further]
}
