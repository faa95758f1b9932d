import random

fn times(matrix: Matrix, vector: [F64]) -> List<F64> { matrix.map(row => math.dot(row, vector)) }

fn random_definite(edit rng: random.Rng, size: Size) -> Matrix {
  rows = List.filled_by(size, _ => List.filled_by(size, _ => rng.normal()))
  var matrix = rows.map(row => times(rows, row))
  for index, edit row in matrix { row[index] += 0.1 }
  matrix
}

test "two masses between three springs, up to the highest value asked for" {
  springs: Matrix = [[2.0, -1.0], [-1.0, 2.0]]
  both = solve(springs, identity(2), 10.0)
  expect both.size == 2 and both[0].value.is_near(1.0, 1e-12) and both[1].value.is_near(3.0, 1e-12)
  expect solve(springs, identity(2), 2.0).size == 1
}

test "equal values get a vector each" {
  expect solve(identity(3), identity(3), 2.0).map(solution => solution.vector) == identity(3)
}

test "the solutions satisfy the equation, and are orthonormal and in order" (seed: u32) {
  var rng = random.new(seed)
  size = rng.between(1, 8)
  stiffness = random_definite(edit rng, size)
  mass = random_definite(edit rng, size)
  solutions = solve(stiffness, mass, 1e9)
  expect solutions.size == size and solutions.map(solution => solution.value).is_sorted()
  for index, solution in solutions {
    inertia = times(mass, solution.vector)
    for k, force in times(stiffness, solution.vector) {
      expect (force - solution.value * inertia[k]).abs() < 1e-8
    }

    for other_index, other in solutions {
      expected = if index == other_index { 1.0 } else { 0.0 }
      expect (math.dot(other.vector, inertia) - expected).abs() < 1e-8
    }
  }
}
