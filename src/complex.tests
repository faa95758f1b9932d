import random

expect Complex { re: 1.0, im: 2.0 } * Complex { re: 3.0, im: 4.0 } == Complex { re: -5.0, im: 10.0 }
expect Complex { re: 0.0, im: 2.0 }.inverse() == Complex { re: 0.0, im: -0.5 }
expect Complex { re: 3.0, im: -4.0 }.abs() == 5.0

test "a solution satisfies its equations" (seed: u32) {
  var rng = random.new(seed)
  size = rng.below(7)
  parts = List.filled_by(size * size, _ => rng.normal())
  matrix = List.filled_by(size, i => List.filled_by(size, j => {
    Complex { re: parts[min(i, j) * size + max(i, j)], im: if i == j { -0.1 } else { 0.0 } }
  }))

  b = List.filled_by(size, _ => Complex { re: rng.normal(), im: rng.normal() })

  var x = copy b
  Factors(size, (i, j) => matrix[i][j]).solve(edit x)
  for i, row in matrix {
    var rest = b[i]
    for j, entry in row { rest -= entry * x[j] }
    expect rest.abs() < 1e-10
  }
}
