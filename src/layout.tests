import ./own
import ./samples { gorge }

test "a point's plates become one damper, with its spring and dashpot" {
  var layout = Layout(gorge().hardware)
  layout.add_up_to(2, 3)
  layout.add_up_to(2, 2)
  layout.tune(2, Tuning { hz: 2.0, ratio: 0.1 })
  expect layout.used_points() == [2] and layout.free_points() == [0, 1, 3, 4]
  expect layout.dampers()
    == [Damper { at_m: 14, plates: 5, kg: 100, spring_n_per_m: 15790.0, dashpot_n_s_per_m: 251.3 }]
}

test "plates stop at the allowance, and at none" {
  var layout = Layout(gorge().hardware)
  layout.add_up_to(0, 20)
  layout.add_up_to(1, 20)
  expect layout.plates == [20, 4, 0, 0, 0] and layout.spare() == 0
  expect layout.remove_up_to(1, 9) == 4
  expect layout.dampers().map(damper => damper.plates) == [20]
}

test "with a step, the spring is rounded to it, and the dashpot keeps the damping" {
  (step, spring, dashpot) = each((125, 15_750.0, 251.0), (1_000_000, 1e6, 2000.0))
  var layout = Layout(Hardware { ..gorge().hardware, spring_step_n_per_m: step })
  layout.add_up_to(2, 5)
  layout.tune(2, Tuning { hz: 2.0, ratio: 0.1 })
  expect layout.dampers()
    == [Damper { at_m: 14, plates: 5, kg: 100, spring_n_per_m: spring, dashpot_n_s_per_m: dashpot }]
}

test "a few grams on the coarsest step can be sprung just if they could be entered again" {
  hardware = Hardware {
    ..gorge().hardware,
    plate_kg: 0.001,
    max_plates: 99,
    spring_step_n_per_m: 1_000_000,
  }

  var layout = Layout(hardware)
  layout.add_up_to(2, each(1, 25, 26, 40, 50, 51, 99))
  layout.tune(2, Tuning { hz: each(0.05, 999.0), ratio: each(0.02, 0.4) })
  entries = layout.dampers().map(samples.entry_of)
  if layout.can_be_sprung() {
    expect own.dampers(entries, hardware) == layout.dampers()
  } else {
    expect own.dampers(entries, hardware) fails own.Mistake.bad_tuning(14)
  }
}

test "a damper that's stripped of plates keeps its spring and dashpot" {
  var layout = Layout(Hardware { ..gorge().hardware, spring_step_n_per_m: each(none, 125, 5000) })
  layout.add_up_to(2, 24)
  layout.tune(2, Tuning { hz: 2.0, ratio: 0.1 })
  before = layout.dampers()[0]
  count = each(1..24)
  layout.strip_up_to(2, count)
  expect layout.dampers()
    == [Damper { ..before, plates: 24 - count, kg: Kilograms.units(20_000 * (24 - count)) }]
}
