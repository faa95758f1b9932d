// A slow model of a deck on any supports, which shares no calculation with the program. It has no
// elements. Its modes solve the beam's equation exactly, and it just adds up a great many of them.
// A depth is the fraction of the entered snow that lies on the deck.
import math { pi }
import ./bridge { Bridge, Position }
import ./damper { Damper }
import ./samples { clamped, deck_on, gorge, hung, pinned }
import ./plain

// An amplitude and a phase.
data Phasor { re: F64, im: F64 }
Phasor is vector

fn Phasor.times(self, other: Phasor) -> Phasor {
  Phasor { re: @re * other.re - @im * other.im, im: @re * other.im + @im * other.re }
}

fn Phasor.over(self, other: Phasor) -> Phasor {
  self * Phasor { re: other.re, im: -other.im } / (other.re * other.re + other.im * other.im)
}

type Hold = free | pinned | clamped
data Joint { at: F64, hold: Hold }

// Between each two joints, the shape is a sum of four waves, with a weight for each. It's zero
// outside the joints, and its square integrates to 1.
data Mode { wavenumber: F64, joints: List<Joint>, weights: List<F64> }

pub type Exact { bridge: Bridge, modes: List<Mode> }

// Finds the modes that have up to this many half waves along the whole deck.
pub fn Exact.new(bridge: Bridge, half_waves: Int = 100) -> Exact {
  highest = F64(half_waves) * pi / to_metres(bridge.deck.length_m)
  joints = joints_of(bridge)

  // No motion crosses a clamp, so each side of one has its own modes.
  var modes = List<Mode>(), start = 0
  for end in 1..joints.size {
    if joints[end].hold is :clamped or end == joints.size - 1 {
      modes.append(modes_between(joints[start..end + 1], highest))
      start = end
    }
  }

  modes.sort_by(mode => mode.wavenumber)
  Exact { bridge, modes }
}

pub fn Exact.natural_hz(self, depth: F64, mode: Size) -> F64 {
  @modes[mode].wavenumber.powi(2) * (@bridge.deck.stiffness_n_m2 / @kg_per_m(depth)).sqrt()
    / (2.0 * pi)
}

// The mass that would have a mode's energy if it moved with this place.
pub fn Exact.modal_kg(self, depth: F64, mode: Size, at: F64) -> F64 {
  @kg_per_m(depth) / @modes[mode].deflection(at).powi(2)
}

// Places that divide each span and overhang into this many equal parts.
pub fn Exact.grid(self, parts: Size) -> List<F64> {
  joints = joints_of(@bridge)
  var places: List<F64> = [0.0]
  for end in 1..joints.size {
    (from, to) = (joints[end - 1].at, joints[end].at)
    for step in 1..parts { places.push(from + (to - from) * F64(step) / F64(parts)) }
    places.push(to)
  }

  places
}

// The largest acceleration at any of these places, with the walker at any of them.
pub fn Exact.acceleration(self, dampers: [Damper], depth: F64, rate: F64, places: [F64]) -> F64 {
  positions = dampers.map(damper => to_metres(damper.at_m)) + places
  shapes = positions.map(at => @modes.map(mode => mode.deflection(at)))
  var totals = List.filled(places.size * places.size, 0.0)
  for index, force in @bridge.walking.harmonics_n {
    omega = 2.0 * pi * rate * F64(index + 1)
    motions = @with_dampers(dampers, shapes, depth, omega)
    for walker, row in motions[dampers.size..] {
      for listener, motion in row[dampers.size..] {
        totals[walker * places.size + listener] += force * omega * omega
          * motion.re.hypot(motion.im)
      }
    }
  }

  totals.max() else panic("there are places")
}

// How far each damper's plates move relative to the deck, with the walker at the worst of these
// places for it. The plates follow the top of their spring, as a mass on a shaken base does.
pub fn Exact.travels(self, dampers: [Damper], depth: F64, rate: F64, places: [F64]) -> List<F64> {
  positions = dampers.map(damper => to_metres(damper.at_m)) + places
  shapes = positions.map(at => @modes.map(mode => mode.deflection(at)))
  var totals = List.filled(dampers.size, List.filled(places.size, 0.0))
  for index, force in @bridge.walking.harmonics_n {
    omega = 2.0 * pi * rate * F64(index + 1)
    motions = @with_dampers(dampers, shapes, depth, omega)
    for mount, damper in dampers {
      inertia = omega * omega * F64(damper.plates * @bridge.hardware.plate_kg.units) / 1000.0
      lag = inertia / (damper.spring_n_per_m - inertia).hypot(omega * damper.dashpot_n_s_per_m)
      for walker, motion in motions[mount][dampers.size..] {
        totals[mount][walker] += force * lag * motion.re.hypot(motion.im)
      }
    }
  }

  totals.map(row => row.max() else panic("there are places"))
}

// The flexibilities once the dampers hang from the first of the places.
fn Exact.with_dampers(
  self,
  dampers: [Damper],
  shapes: [List<F64>],
  depth: F64,
  omega: F64,
) -> List<List<Phasor>> {
  var motions = @flexibilities(shapes, depth, omega)
  for mount, damper in dampers {
    motions = with_support(motions, mount, @stiffness(damper, omega))
  }

  motions
}

// How far each place moves for a newton at each, given every mode's deflection at them.
fn Exact.flexibilities(self, shapes: [List<F64>], depth: F64, omega: F64) -> List<List<Phasor>> {
  gains = List.filled_by(@modes.size, mode => {
    natural = 2.0 * pi * @natural_hz(depth, mode)
    friction = @bridge.deck.damping_percent / 50.0 * natural * omega
    Phasor { re: 1.0 / @kg_per_m(depth), im: 0.0 }.over(Phasor {
      re: natural * natural - omega * omega,
      im: friction,
    })
  })

  shapes.map(loaded => {
    in_step = List.filled_by(gains.size, mode => gains[mode].re * loaded[mode])
    out_of_step = List.filled_by(gains.size, mode => gains[mode].im * loaded[mode])
    shapes.map(felt => Phasor { re: math.dot(in_step, felt), im: math.dot(out_of_step, felt) })
  })
}

// The force that moves the top of a damper's spring by a metre. Its mass is its plates'.
fn Exact.stiffness(self, damper: Damper, omega: F64) -> Phasor {
  kg = F64(damper.plates * @bridge.hardware.plate_kg.units) / 1000.0
  inertia = Phasor { re: -omega * omega * kg, im: 0.0 }
  link = Phasor { re: damper.spring_n_per_m, im: omega * damper.dashpot_n_s_per_m }
  (inertia * link).over(inertia + link)
}

// The flexibilities once something of this stiffness is fixed to one of the places.
fn with_support(motions: [List<Phasor>], mount: Size, stiffness: Phasor) -> List<List<Phasor>> {
  reaction = stiffness.over(Phasor { re: 1.0, im: 0.0 } + stiffness * motions[mount][mount])
  motions.map(row => {
    pull = row[mount] * reaction
    List.filled_by(row.size, place => row[place] - pull * motions[mount][place])
  })
}

fn Exact.kg_per_m(self, depth: F64) -> F64 {
  @bridge.deck.mass_kg_per_m + depth * @bridge.deck.snow_kg_per_m
}

fn to_metres(at: Position) -> F64 { F64(at.units) / 1000.0 }

fn joints_of(bridge: Bridge) -> List<Joint> {
  var joints = bridge.deck.supports.map(support => Joint {
    at: to_metres(support.at_m),
    hold: if support.kind is :clamped { :clamped } else { :pinned },
  })

  for at in [0.0, to_metres(bridge.deck.length_m)] {
    if not joints.any(joint => joint.at == at) { joints.push(Joint { at, hold: :free }) }
  }

  joints.sorted_by(joint => joint.at)
}

// There's a mode wherever the joints' equations have a solution, which is where their determinant
// changes sign. A few joined spans have no two modes within one step of each other.
fn modes_between(joints: [Joint], highest: F64) -> List<Mode> {
  step = pi / (joints[joints.size - 1].at - joints[0].at) / 20.3
  var modes = List<Mode>(), from = step, sign = is_positive(joints, step)
  while from < highest {
    var low = from, high = from + step
    from = high
    if is_positive(joints, high) == sign { continue }
    for _ in 0..30 {
      middle = (low + high) / 2.0
      if is_positive(joints, middle) == sign { low = middle } else { high = middle }
    }

    modes.push(mode_at(joints, low))
    sign = not sign
  }

  modes
}

// So close to a mode, the solution for nearly any right-hand side is that mode, hugely magnified.
// It has to be an irregular one, since equal entries can cancel.
fn mode_at(joints: [Joint], wavenumber: F64) -> Mode {
  var rows = equations(joints, wavenumber)
  _ = triangulate(edit rows)
  var weights = List.filled(rows.size, 0.0)
  for i, row in reverse rows {
    weights[i] = (F64(i + 2).ln() - math.dot(row, weights)) / row[i]
  }

  if weights.all(weight => weight.abs() < 1e5) { panic("the right-hand side missed the mode") }

  // This is the integral of the shape's square, less the terms that cancel at the joints.
  var square = 0.0
  for bay in 0..joints.size - 1 {
    [a, b, c, d] = weights.chunk(bay, 4) else panic("a bay has four waves")
    length = joints[bay + 1].at - joints[bay].at
    square += length * ((a * a + b * b) / 2.0 + 2.0 * c * d * (-wavenumber * length).exp())
  }

  Mode { wavenumber, joints: copy joints, weights: weights.map(weight => weight / square.sqrt()) }
}

fn Mode.deflection(self, at: F64) -> F64 {
  for bay in 0..@joints.size - 1 {
    (from, to) = (@joints[bay].at, @joints[bay + 1].at)
    if from <= at <= to {
      return math.dot(@weights.chunk(bay, 4), waves(@wavenumber, at - from, to - at)[0])
    }
  }

  0.0
}

// The four waves at these distances from a bay's ends. The rows are their deflections, slopes,
// moments and shears.
fn waves(wavenumber: F64, from_left: F64, from_right: F64) -> [[F64; 4]; 4] {
  (cos, sin) = ((wavenumber * from_left).cos(), (wavenumber * from_left).sin())
  (left, right) = ((-wavenumber * from_left).exp(), (-wavenumber * from_right).exp())
  [
    [cos, sin, left, right],
    [-sin, cos, -left, right],
    [-cos, -sin, left, right],
    [sin, -cos, -left, right],
  ]
}

// The rows of `waves` that are zero at an end of the beam.
table zero_at(hold: Hold) -> [Int; 2] {
  :free    => [2, 3]
  :pinned  => [0, 2]
  :clamped => [0, 1]
}

// What the joints ask of the weights. Each row times the weights is zero.
fn equations(joints: [Joint], wavenumber: F64) -> List<List<F64>> {
  bays = joints.size - 1
  starts = List.filled_by(bays, bay => waves(wavenumber, 0.0, joints[bay + 1].at - joints[bay].at))
  ends = List.filled_by(bays, bay => waves(wavenumber, joints[bay + 1].at - joints[bay].at, 0.0))
  var rows = zero_at(joints[0].hold).map(order => padded(bays, 0, starts[0][order]))

  // Over a pin, neither side deflects, and the two have the same slope and moment.
  for bay in 1..bays {
    rows.push(padded(bays, bay - 1, ends[bay - 1][0]))
    rows.push(padded(bays, bay, starts[bay][0]))
    for order in 1..=2 {
      rows.push(
        padded(bays, bay - 1, ends[bay - 1][order].list() + starts[bay][order].map(x => -x))
      )
    }
  }

  rows + zero_at(joints[bays].hold).map(order => padded(bays, bays - 1, ends[bays - 1][order]))
}

fn padded(bays: Size, first_bay: Size, entries: [F64]) -> List<F64> {
  var row = List.filled(4 * bays, 0.0)
  row[4 * first_bay..4 * first_bay + entries.size].copy_from(entries)
  row
}

fn is_positive(joints: [Joint], wavenumber: F64) -> Bool {
  var rows = equations(joints, wavenumber)
  triangulate(edit rows) > 0.0
}

// Gaussian elimination, which returns the determinant.
fn triangulate(edit rows: List<List<F64>>) -> F64 {
  var determinant = 1.0
  for column in 0..rows.size {
    best = rows[column..].find_max_by(row => row[column].abs()) else panic("rows remain")
    rows.swap(column, column + best)
    pivot = copy rows[column]
    determinant *= if best == 0 { pivot[column] } else { -pivot[column] }
    for edit row in rows[column + 1..] {
      if row[column] == 0.0 { continue }
      factor = row[column] / pivot[column]
      for k in column..row.size { row[k] -= factor * pivot[k] }
    }
  }

  determinant
}

test "the exact model has the textbook's modes" {
  (deck, roots, count) = each(
    (deck_on(10, [clamped(10)]), [1.87510, 4.69409, 7.85476], 101),
    (deck_on(20, [pinned(0), clamped(10), pinned(20)]), [3.92660, 3.92660, 7.06858], 100),
    (deck_on(30, [pinned(0), pinned(10), pinned(20), pinned(30)]), [pi, 3.55641, 4.29753], 99),
  )
  modes = Exact(Bridge { ..gorge(), deck }, half_waves: 101).modes
  expect modes.size == count
  for index, root in roots { expect (modes[index].wavenumber * 10.0).is_near(root, 1e-5) }
}

test "every exact mode of a cantilever has a quarter of its mass at the tip" {
  lookout = Exact(Bridge { ..gorge(), deck: deck_on(10, [clamped(0)]) })
  for mode in 0..100 {
    expect lookout.modal_kg(0.0, mode, 10.0).is_near(800.0, 0.01)
  }
}

test "every exact mode of a simple span is a sine" {
  for index, mode in Exact(gorge()).modes {
    sine = (F64(index + 1) * pi * 0.3 / 28.0).sin() / (14.0).sqrt()
    expect mode.deflection(0.3).abs().is_near(sine.abs(), 1e-6)
  }
}

test "the exact model and the plain one agree about dampers on a simple span" {
  span = Exact(gorge())
  dampers = [hung(9, 3, 1.9, 0.05), hung(14, 8, 2.3, 0.1)]
  (depth, rate) = (each(0.0, 0.4, 1.0), each(1.8, 2.3))
  expected = plain.acceleration(gorge(), dampers, depth, rate)
  expect span.acceleration(dampers, depth, rate, span.grid(48)).is_near(expected, 1e-3 * expected)
}
