// Complex numbers, and complex symmetric systems of equations.

pub data Complex { re: F64, im: F64 }
pub Complex is vector

pub const zero = Complex { re: 0.0, im: 0.0 }

pub inline fn Complex.times(self, other: Complex) -> Complex {
  Complex { re: @re * other.re - @im * other.im, im: @re * other.im + @im * other.re }
}

pub inline fn Complex.inverse(self) -> Complex {
  scale = 1.0 / (@re * @re + @im * @im)
  Complex { re: @re * scale, im: -@im * scale }
}

pub inline fn Complex.abs(self) -> F64 { (@re * @re + @im * @im).sqrt() }

// A symmetric matrix as L D Lᵀ, with L below the diagonal and the inverse of D on it.
pub type Factors { size: Size, entries: List<Complex> }

// There's no pivoting, so the matrix's imaginary part has to be definite, as damping makes it.
pub fn Factors.new(size: Size, entry: fn(Size, Size) -> Complex) -> Factors {
  var entries = List.filled(size * size, zero)
  for i in 0..size {
    for j in 0..=i {
      // Above the diagonal is D Lᵀ, which only this loop reads.
      var rest = entry(i, j)
      for k in 0..j { rest -= entries[i * size + k] * entries[k * size + j] }
      entries[j * size + i] = rest
      entries[i * size + j] = if i == j { rest.inverse() } else { rest * entries[j * size + j] }
    }
  }

  Factors { size, entries }
}

// Replaces b with the solution of A x = b.
pub fn Factors.solve(self, edit b: [Complex]) {
  require b.size == @size

  for i in 0..@size {
    for k in 0..i { b[i] -= @entries[i * @size + k] * b[k] }
  }

  for i in reverse 0..@size {
    b[i] = b[i] * @entries[i * @size + i]
    for k in i + 1..@size { b[i] -= @entries[k * @size + i] * b[k] }
  }
}
