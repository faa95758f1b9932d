// The shapes in which a deck vibrates, by cubic Euler-Bernoulli finite elements.
//
// A uniform beam's shapes depend only on its supports. Each has a wavenumber β, in radians per
// metre, and its angular frequency is β² √(EI / m), so one solution serves with and without snow.
//
// The shapes that are too fast to resonate are left out, but they still give way like a spring.
// That's their residual flexibility, which is called a sag here. Near a support it can be most of
// the deck's flexibility, and it detunes a heavy damper.
import math { pi }
import ./bridge { Deck, metres }
import ./eigen { Matrix }

// Time and memory grow with the cube and the square of this. It's enough for over 20 spans.
const max_elements = 400

// Each bay keeps its first five shapes or so, however stiff it is, since those give its response
// to a force that's slower than any of them.
const min_half_waves = 5.4

pub data TooManyModes {}

// Each node has a deflection and then a slope in `values`. The integral of a shape's square is 1.
pub data Shape { wavenumber: F64, values: List<F64> }

// `residual` has a row and a column for each of a shape's values.
pub data Beam { nodes: List<F64>, shapes: List<Shape>, residual: Matrix }

// A position, as a fraction of the way along an element.
data Point { element: Size, length: F64, fraction: F64 }

// How the shapes that are left out bend under a unit load, if EI is 1. Its values are like a
// Shape's.
pub type Sag { load: Point, values: List<F64> }

// Finds the shapes up to at least this wavenumber, lowest first.
pub fn Beam.new(deck: Deck, wavenumber: F64) -> Beam {
  corners = corners_of(deck)
  var longest_bay = 0.0
  for end in 1..corners.size {
    longest_bay = max(longest_bay, corners[end] - corners[end - 1])
  }

  highest = max(wavenumber, min_half_waves * pi / longest_bay)

  nodes = mesh(corners, highest)
  free = free_values(deck, nodes)
  stiffness = restricted(assemble(nodes, element_stiffness), free)
  mass = restricted(assemble(nodes, element_mass), free)
  solutions = eigen.solve(stiffness, mass, highest.powi(4))
  shapes = solutions.map(solution => Shape {
    wavenumber: solution.value.sqrt().sqrt(),
    values: spread(solution.vector, free, 2 * nodes.size),
  })

  var residual = eigen.zeros(2 * nodes.size)
  for index, row in eigen.residual(stiffness, solutions) {
    residual[free[index]] = spread(row, free, 2 * nodes.size)
  }

  Beam { nodes, shapes, residual }
}

// Each shape's deflection at a position on the deck.
pub fn Beam.deflections(self, at: F64) -> List<F64> {
  point = @point(at)
  @shapes.map(shape => point.deflection(shape.values))
}

pub fn Beam.sag(self, at: F64) -> Sag {
  load = @point(at)
  Sag { load, values: @residual.map(row => load.deflection(row)) }
}

// The deflection at the place where the other's load is.
pub fn Sag.under(self, other: Sag) -> F64 {
  from_nodes = other.load.deflection(@values)
  if other.load.element != @load.element { return from_nodes }

  // The loaded element also bends between its nodes, as a beam does between two clamps.
  (s, t) = (min(@load.fraction, other.load.fraction), max(@load.fraction, other.load.fraction))
  from_nodes + @load.length.powi(3) * (s * (1.0 - t)).powi(2) * (3.0 * t - s - 2.0 * s * t) / 6.0
}

fn Beam.point(self, at: F64) -> Point {
  element = @nodes[1..@nodes.size - 1].partition_point(node => node <= at)
  length = @nodes[element + 1] - @nodes[element]
  Point { element, length, fraction: (at - @nodes[element]) / length }
}

// Interpolates between the values at the element's two nodes.
inline fn Point.deflection(self, values: [F64]) -> F64 {
  (t, u) = (@fraction, 1.0 - @fraction)
  weights = [
    u * u * (1.0 + 2.0 * t),
    @length * t * u * u,
    t * t * (1.0 + 2.0 * u),
    -@length * t * t * u,
  ]
  math.dot(values[2 * @element..2 * @element + 4], weights)
}

// The places where the deck is loaded and measured, in order: every node, the middle of every
// element, and the crest of every shape.
pub fn Beam.stations(self) -> List<F64> {
  grid = List.filled_by(2 * @nodes.size - 1, i => (@nodes[i / 2] + @nodes[(i + 1) / 2]) / 2.0)
  var stations = grid + List.filled_by(@shapes.size, shape => @crest(shape, grid))
  stations.sort()
  stations.dedup()
  stations
}

// Where a shape moves most, to the nearest centimetre, by a ternary search around the
// best point of the grid. Of two that tie, as in a symmetric deck, it's the first.
fn Beam.crest(self, shape: Size, grid: [F64]) -> F64 {
  heights = grid.map(at => @deflections(at)[shape].abs())
  highest = heights.max() else panic("the grid has both ends of the deck")
  best = heights.find_where(height => height >= highest * (1.0 - 1e-6)) else panic("one is highest")
  var low = grid[max(best - 1, 0)], high = grid[min(best + 1, grid.size - 1)]
  while high - low > 0.01 {
    (left, right) = (low + (high - low) / 3.0, high - (high - low) / 3.0)
    if @deflections(left)[shape].abs() < @deflections(right)[shape].abs() {
      low = left
    } else {
      high = right
    }
  }

  (low + high) / 2.0
}

// The ends and the supports, in order. A bay runs from one of these to the next.
fn corners_of(deck: Deck) -> List<F64> {
  var corners = deck.supports.map(support => metres(support.at_m))
  corners.extend([0.0, metres(deck.length_m)])
  corners.sort()
  corners.dedup()
  corners
}

// No element spans more than a radian of the shortest wave, which puts that wave's frequency within
// 0.1%, and the lower ones far closer.
fn mesh(corners: [F64], wavenumber: F64) -> List<F64> {
  var nodes: List<F64> = [corners[0]]
  for end in 1..corners.size {
    (start, length) = (corners[end - 1], corners[end] - corners[end - 1])
    count = (length * wavenumber).ceil().to_int(1, max_elements) else fail TooManyModes {}
    for step in 1..count { nodes.push(start + length * F64(step) / F64(count)) }
    nodes.push(corners[end])
    if nodes.size - 1 > max_elements { fail TooManyModes {} }
  }

  nodes
}

// The places in a Shape's values that no support holds at zero.
fn free_values(deck: Deck, nodes: [F64]) -> List<Int> {
  var free = List<Int>()
  for index, node in nodes {
    support = deck.supports.first_where(each => metres(each.at_m) == node)
    if support is none { free.push(2 * index) }
    if support?.kind != :clamped { free.push(2 * index + 1) }
  }

  free
}

fn assemble(nodes: [F64], element_matrix: fn(F64) -> Matrix) -> Matrix {
  var whole = eigen.zeros(2 * nodes.size)
  for element in 0..nodes.size - 1 {
    for i, row in element_matrix(nodes[element + 1] - nodes[element]) {
      for j, entry in row { whole[2 * element + i][2 * element + j] += entry }
    }
  }

  whole
}

fn restricted(matrix: Matrix, places: [Int]) -> Matrix {
  places.map(i => places.map(j => matrix[i][j]))
}

// Puts the entries at these places, with zeros at the others.
fn spread(entries: [F64], places: [Int], size: Size) -> List<F64> {
  var values = List.filled(size, 0.0)
  for index, place in places { values[place] = entries[index] }
  values
}

fn element_stiffness(h: F64) -> Matrix {
  pattern: Matrix = [
    [12.0, 6.0 * h, -12.0, 6.0 * h],
    [6.0 * h, 4.0 * h * h, -6.0 * h, 2.0 * h * h],
    [-12.0, -6.0 * h, 12.0, -6.0 * h],
    [6.0 * h, 2.0 * h * h, -6.0 * h, 4.0 * h * h],
  ]
  pattern.map(row => row.map(entry => entry / h.powi(3)))
}

fn element_mass(h: F64) -> Matrix {
  pattern: Matrix = [
    [156.0, 22.0 * h, 54.0, -13.0 * h],
    [22.0 * h, 4.0 * h * h, 13.0 * h, -3.0 * h * h],
    [54.0, 13.0 * h, 156.0, -22.0 * h],
    [-13.0 * h, -3.0 * h * h, -22.0 * h, 4.0 * h * h],
  ]
  pattern.map(row => row.map(entry => entry * h / 420.0))
}
