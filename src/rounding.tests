import ./bridge { Hardware, SpringStep }
import ./damper { Tuning }
import ./samples { brief_for, gorge }

// The plates of each layout near these dampers, on 20 kg plates at 2 Hz, which is 3158 N/m each.
fn plates_near(plates: [F64], step: SpringStep?, most: F64 = 99.0) -> List<List<Int>> {
  var entered = gorge()
  entered.walking.rates_hz = [1.9]
  entered.limit_m_per_s2 = 0.01
  entered.hardware = Hardware {
    ..entered.hardware,
    mounting_points_m: [12, 16],
    spring_step_n_per_m: step,
  }

  parts = List.filled_by(plates.size, point => Part {
    point,
    plates: plates[point],
    tuning: Tuning { hz: 2.0, ratio: 0.1 },
  })

  layouts(
    brief_for(entered),
    Sketch { parts, peak: 1.0, cost: 1.0 },
    each => sketch.plates_of(each.parts) <= most,
  ).map(each => each.plates)
}

test "a lone damper's plates are rounded down and up, unless that's hopeless" {
  expect plates_near([3.4], none).sorted() == [[3, 0], [4, 0]]
  expect plates_near([3.4], none, most: 3.5) == [[3, 0]]
}

test "with fine steps, a lone damper tries more plates than the nearest" {
  expect plates_near([3.4], 1000).sorted() == List.filled_by(11, index => [index + 1, 0].list())
}

test "with coarse steps, the plates follow the spring" {
  // One step carries about 17 plates at this rate, and two would need more than are allowed.
  expect plates_near([3.4], 50_000).any(plates => 16 <= plates[0] <= 19)
}

test "the lighter damper is rounded first, and the other makes up for it" {
  found = plates_near([9.5, 2.5], none)
  expect found.has([22, 2]) and found.has([21, 3]) and found.all(plates => plates.sum() <= 24)
}
