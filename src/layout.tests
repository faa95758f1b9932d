import ./samples { gorge }

expect to_four_digits(12345.6) == 12350.0
expect to_four_digits(0.0123449) == 0.01234
expect to_four_digits(999.96) == 1000.0 and to_four_digits(1000.0) == 1000.0

test "a point's plates become one damper, with its spring and dashpot" {
  var layout = Layout(gorge().hardware)
  layout.add_up_to(2, 3)
  layout.add_up_to(2, 2)
  layout.tune(2, Tuning { hz: 2.0, ratio: 0.1 })
  expect layout.used_points() == [2] and layout.free_points() == [0, 1, 3, 4]
  expect layout.dampers()
    == [Damper { at_m: 14, plates: 5, kg: 100, spring_n_per_m: 15790.0, dashpot_n_s_per_m: 251.3 }]
}

test "plates stop at the allowance, and at none" {
  var layout = Layout(gorge().hardware)
  layout.add_up_to(0, 20)
  layout.add_up_to(1, 20)
  expect layout.plates == [20, 4, 0, 0, 0] and layout.spare() == 0
  expect layout.remove_up_to(1, 9) == 4
  expect layout.dampers().map(damper => damper.plates) == [20]
}
