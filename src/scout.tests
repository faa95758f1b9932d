import ./bridge
import ./samples { brief_for, on_coarse_springs, with_overhang }

fn sketches_for(entered: bridge.Bridge, heaviest: F64) -> List<Sketch> {
  sketches(brief_for(entered), Layout(entered.hardware), heaviest)
}

test "it finds a damper that's tuned to the loudest mode, and one that's tuned far above it" {
  hz = sketches_for(with_overhang(200), 200.0).map(each => each.parts[0].tuning.hz)
  expect hz.any(each => each.is_near(1.7, 0.1)) and hz.any(each => each.is_near(3.1, 0.2))
}

test "where the steps are coarse, some sketches are on one from the start" {
  springs = sketches_for(on_coarse_springs([6], 24), 24.0).map(each => each.parts[0].spring_n_per_m)
  expect springs.has(5000.0) and springs.has(none)
}

fn sketch_at(hz: [F64], cost: F64) -> Sketch {
  parts = List.filled_by(hz.size, point => Part {
    point,
    plates: 5.0,
    tuning: Tuning { hz: hz[point], ratio: 0.1 },
  })

  Sketch { parts, peak: 1.0, cost }
}

test "neither a sketch's likes nor those with more dampers crowd out the others" {
  all = [
    sketch_at([4.0], 6.0),
    sketch_at([3.0], 5.0),
    sketch_at([2.01], 4.0),
    sketch_at([2.0], 3.0),
    sketch_at([2.0, 4.0], 2.0),
    sketch_at([2.0, 3.0], 1.0),
  ]
  expect best_of(all, 2).map(each => each.cost) == [1.0, 2.0, 3.0, 5.0]
}

test "no sketch has more dampers than there are plates" {
  most_plates = each(1, 2)
  found = sketches_for(on_coarse_springs([3, 6, 9], most_plates), 2.0)
  expect found.map(each => each.parts.size).max() == most_plates
}
