// Finds a local minimum of a smooth function inside a box, by the BFGS quasi-Newton method.
import math
import ./eigen { Matrix }

pub data Bounds { low: F64, high: F64 }
pub data Slope { value: F64, gradient: List<F64> }

// A step that gains less than this ends the descent.
const least_gain = 1e-6
const max_halvings = 20

// The variables should be scaled so that a change of 1 is a large one, since no step is longer.
// The result is never worse than the start, once that has been moved into the box.
pub fn descend(
  start: [F64],
  bounds: [Bounds],
  max_steps: Size,
  f: fn([F64]) -> Slope,
) -> List<F64> {
  require start.size == bounds.size

  var x = inside(start, bounds)
  var here = f(x), inverse_hessian = eigen.identity(x.size)
  for _ in 0..max_steps {
    direction = downhill(inverse_hessian, x, here.gradient, bounds)
    (next, there) = line_search(x, here.value, direction, bounds, f) else break
    learn_curvature(edit inverse_hessian, minus(next, x), minus(there.gradient, here.gradient))
    gain = here.value - there.value
    (x, here) = (next, there)
    if gain < least_gain { break }
  }

  x
}

// The quasi-Newton direction, among the variables that aren't being pushed against a bound.
fn downhill(inverse_hessian: Matrix, x: [F64], gradient: [F64], bounds: [Bounds]) -> List<F64> {
  is_free = List.filled_by(x.size, i => {
    if gradient[i] > 0.0 { x[i] > bounds[i].low } else { x[i] < bounds[i].high }
  })

  free_gradient = List.filled_by(x.size, i => if is_free[i] { gradient[i] } else { 0.0 })
  List.filled_by(x.size, i => if is_free[i] {
    -math.dot(inverse_hessian[i], free_gradient)
  } else {
    0.0
  })
}

// Halves the step until it leads to a lower value.
fn line_search(
  x: [F64],
  value: F64,
  direction: [F64],
  bounds: [Bounds],
  f: fn([F64]) -> Slope,
) -> (List<F64>, Slope)? {
  longest = try direction.map(part => part.abs()).max()
  if longest == 0.0 { return none }
  var step = min(1.0, 1.0 / longest)
  for _ in 0..max_halvings {
    next = inside(List.filled_by(x.size, i => x[i] + step * direction[i]), bounds)
    there = f(next)
    if there.value < value { return (next, there) }
    step /= 2.0
  }

  none
}

fn learn_curvature(edit inverse_hessian: Matrix, step: [F64], change: [F64]) {
  curvature = math.dot(step, change)

  // Where the function isn't convex, the update would spoil the matrix, so just try longer steps.
  if curvature <= 1e-12 {
    for edit row in inverse_hessian {
      for edit entry in row { entry *= 2.0 }
    }

    return
  }

  mapped = inverse_hessian.map(row => math.dot(row, change))
  weight = 1.0 + math.dot(change, mapped) / curvature
  for i, edit row in inverse_hessian {
    for j, edit entry in row {
      entry += (weight * step[i] * step[j] - step[i] * mapped[j] - mapped[i] * step[j]) / curvature
    }
  }
}

fn inside(x: [F64], bounds: [Bounds]) -> List<F64> {
  List.filled_by(x.size, i => x[i].clamp(bounds[i].low, bounds[i].high))
}

fn minus(a: [F64], b: [F64]) -> List<F64> { List.filled_by(a.size, i => a[i] - b[i]) }
