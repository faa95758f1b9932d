const wide = Bounds { low: -5.0, high: 5.0 }

// Rosenbrock's curved valley, whose lowest point is (1, 1).
fn valley(point: [F64]) -> Slope {
  (x, y) = (point[0], point[1])
  Slope {
    value: (1.0 - x).powi(2) + 100.0 * (y - x * x).powi(2),
    gradient: [-2.0 * (1.0 - x) - 400.0 * x * (y - x * x), 200.0 * (y - x * x)],
  }
}

test "follows a curved valley to its lowest point" {
  found = descend([-1.2, 1.0], [wide, wide], 200, valley)
  expect found[0].is_near(1.0, 1e-2) and found[1].is_near(1.0, 1e-2)
}

test "stops at a bound, and still minimizes the other variable" {
  found = descend([-1.2, 1.0], [Bounds { low: -5.0, high: 0.5 }, wide], 200, valley)
  expect found[0] == 0.5 and found[1].is_near(0.25, 1e-2)
}

test "ends inside the box, and no worse than it began" (x: i8, y: i8, steps: u8) {
  start = [F64(x) / 10.0, F64(y) / 10.0]
  found = descend(start, [wide, wide], steps, valley)
  expect found.all(part => part.abs() <= 5.0)
  expect valley(found).value <= valley(inside(start, [wide, wide])).value
}

test "has nothing to do with no variables" {
  expect descend([], [], 10, _ => Slope { value: 1.0, gradient: [] }).is_empty()
}
