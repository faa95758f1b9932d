// Solves the vibration problem K x = λ M x, for symmetric, positive definite K and M.
import math

pub type Matrix = List<List<F64>>

// The vector is scaled so that xᵀ M x = 1.
pub data Solution { value: F64, vector: List<F64> }

// Jacobi's method converges quadratically, and takes about ten sweeps.
const max_sweeps = 100

pub fn zeros(size: Size) -> Matrix { List.filled(size, List.filled(size, 0.0)) }

pub fn identity(size: Size) -> Matrix {
  var matrix = zeros(size)
  for index, edit row in matrix { row[index] = 1.0 }
  matrix
}

// Returns the solutions whose value is at most `highest`, lowest first.
//
// With K = L Lᵀ, this diagonalizes L⁻¹ M L⁻ᵀ, whose eigenvalues are 1 / λ. Factoring K rather than
// M makes the lowest modes the most accurate ones, even beside a very short, stiff element.
pub fn solve(stiffness: Matrix, mass: Matrix, highest: F64) -> List<Solution> {
  lower = cholesky(stiffness)
  half_reduced = transposed(mass.map(row => solve_lower(lower, row)))
  var reduced = half_reduced.map(row => solve_lower(lower, row))
  vectors = diagonalize(edit reduced)

  var solutions = List<Solution>()
  for index, vector in vectors {
    inverse = reduced[index][index]
    if inverse * highest < 1.0 { continue }
    scale = 1.0 / inverse.sqrt()
    solutions.push(Solution {
      value: 1.0 / inverse,
      vector: solve_upper(lower, vector).map(x => x * scale),
    })
  }

  solutions.sort_by(solution => solution.value)
  solutions
}

// The part of K⁻¹ that these solutions don't account for. All of K⁻¹ is the sum of x xᵀ / λ over
// every solution.
pub fn residual(stiffness: Matrix, kept: [Solution]) -> Matrix {
  lower = cholesky(stiffness)
  var rest = identity(stiffness.size).map(row => solve_upper(lower, solve_lower(lower, row)))
  for solution in kept {
    for i, edit row in rest {
      share = solution.vector[i] / solution.value
      for j, x in solution.vector { row[j] -= share * x }
    }
  }

  rest
}

fn transposed(matrix: Matrix) -> Matrix {
  List.filled_by(matrix.size, column => matrix.map(row => row[column]))
}

fn cholesky(matrix: Matrix) -> Matrix {
  var lower = zeros(matrix.size)
  for i in 0..matrix.size {
    for j in 0..=i {
      rest = matrix[i][j] - math.dot(lower[i][..j], lower[j][..j])
      if i == j and not rest > 0.0 { panic("a held deck's stiffness is positive definite") }
      lower[i][j] = if i == j { rest.sqrt() } else { rest / lower[j][j] }
    }
  }

  lower
}

// Solves L x = b.
fn solve_lower(lower: Matrix, b: [F64]) -> List<F64> {
  var x = List<F64>()
  for i, row in lower { x.push((b[i] - math.dot(row[..i], x)) / row[i]) }
  x
}

// Solves Lᵀ x = b.
fn solve_upper(lower: Matrix, b: [F64]) -> List<F64> {
  var x = copy b
  for i, row in reverse lower {
    x[i] /= row[i]
    for j in 0..i { x[j] -= row[j] * x[i] }
  }

  x
}

// Rotates a symmetric matrix until it's diagonal, and returns its eigenvectors, one in each row.
fn diagonalize(edit matrix: Matrix) -> Matrix {
  var vectors = identity(matrix.size)
  for _ in 0..max_sweeps {
    var is_diagonal = true
    for p in 0..matrix.size {
      for q in p + 1..matrix.size {
        if matrix[p][q].abs() <= 1e-12 * (matrix[p][p] * matrix[q][q]).abs().sqrt() { continue }
        eliminate(edit matrix, edit vectors, p, q)
        is_diagonal = false
      }
    }

    if is_diagonal { return vectors }
  }

  panic("Jacobi's method converges for every symmetric matrix")
}

// Applies the rotation that makes the entry at (p, q) zero.
fn eliminate(edit matrix: Matrix, edit vectors: Matrix, p: Size, q: Size) {
  (pp, pq, qq) = (matrix[p][p], matrix[p][q], matrix[q][q])
  ratio = (qq - pp) / (2.0 * pq)
  tangent = 1.0 / (ratio + ratio.hypot(1.0).copysign(ratio))
  cosine = 1.0 / tangent.hypot(1.0)
  sine = tangent * cosine
  vectors.edit_two(p, q, (a, b) => rotate(edit a, edit b, cosine, sine))
  matrix.edit_two(p, q, (a, b) => rotate(edit a, edit b, cosine, sine))
  matrix[p][p] = pp - tangent * pq
  matrix[q][q] = qq + tangent * pq
  matrix[p][q] = 0.0
  matrix[q][p] = 0.0
  for k in 0..matrix.size {
    matrix[k][p] = matrix[p][k]
    matrix[k][q] = matrix[q][k]
  }
}

fn rotate(edit a: [F64], edit b: [F64], cosine: F64, sine: F64) {
  require a.size == b.size

  for k in 0..a.size {
    (a[k], b[k]) = (cosine * a[k] - sine * b[k], sine * a[k] + cosine * b[k])
  }
}
