import ./samples { clamped, deck_on, pinned }

// Textbooks give βL, for a span L. These decks' spans are all 10 m.
fn has_roots(deck: Deck, roots: [F64]) -> Bool {
  beam = Beam(deck, 0.0)
  for index, root in roots {
    if not (beam.shapes[index].wavenumber * 10.0).is_near(root, root * 2e-4) { return false }
  }

  true
}

test "single spans match the textbook" {
  expect has_roots(deck_on(10, [pinned(0), pinned(10)]), [pi, 2.0 * pi, 3.0 * pi, 4.0 * pi])
  expect has_roots(deck_on(10, [clamped(0), clamped(10)]), [4.73004, 7.85320, 10.99561])
  expect has_roots(deck_on(10, [clamped(0), pinned(10)]), [3.92660, 7.06858, 10.21018])
  expect has_roots(deck_on(10, [clamped(10)]), [1.87510, 4.69409, 7.85476])
}

test "continuous spans match the textbook, whatever order the supports are in" {
  expect has_roots(deck_on(20, [pinned(20), pinned(0), pinned(10)]), [pi, 3.92660, 2.0 * pi])
  three = deck_on(30, [pinned(0), pinned(10), pinned(20), pinned(30)])
  expect has_roots(three, [pi, 3.55641, 4.29753, 2.0 * pi])
}

test "a clamp between equal spans gives each mode twice" {
  twins = deck_on(20, [pinned(0), clamped(10), pinned(20)])
  expect has_roots(twins, [3.92660, 3.92660, 7.06858, 7.06858])
}

test "a free beam that's pinned at its first mode's nodes keeps that mode" {
  beam = Beam(deck_on(10, [pinned(2.242), pinned(7.758)]), 0.0)
  expect (beam.shapes[0].wavenumber * 10.0).is_near(4.73004, 1e-4)
}

test "a millimetre's overhang changes nothing, and pins a millimetre apart act as a clamp" {
  expect has_roots(deck_on(10.001, [pinned(0), pinned(10)]), [pi, 2.0 * pi])
  expect has_roots(deck_on(10.001, [pinned(0), pinned(0.001)]), [1.87510, 4.69409])
}

test "a simple span's shapes are sines" (place: u8) {
  at = 10.0 * F64(place) / 255.0
  deflections = Beam(deck_on(10, [pinned(0), pinned(10)]), 0.0).deflections(at)
  for index in 0..3 {
    sine = (0.2).sqrt() * (F64(index + 1) * pi * at / 10.0).sin()
    expect deflections[index].abs().is_near(sine.abs(), 2e-4)
  }
}

test "finds every shape up to the wavenumber, and has stations from end to end" {
  beam = Beam(deck_on(10, [pinned(0), pinned(10)]), 0.85 * pi)
  expect beam.shapes.size == 8
  stations = beam.stations()
  expect stations.is_sorted() and stations.first() == 0.0 and stations.last() == 10.0
}

test "refuses a deck with too many waves along it" {
  expect Beam(deck_on(10, [pinned(0), pinned(10)]), 41.0) fails TooManyModes {}
  expect Beam(deck_on(10, [pinned(0), pinned(5), pinned(10)]), 41.0) fails TooManyModes {}
}

// The whole deflection at one place for a unit load at another, if EI is 1.
fn Beam.static_deflection(self, load_at: F64, at: F64) -> F64 {
  (loaded, felt) = (@deflections(load_at), @deflections(at))
  var total = @sag(load_at).under(@sag(at))
  for index, shape in @shapes {
    total += loaded[index] * felt[index] / shape.wavenumber.powi(4)
  }

  total
}

test "the shapes and the sag add up to the textbook's deflection, even beside a support" {
  (near, far) = each((0.1, 0.1), (0.1, 0.4), (0.3, 7.0), (5.1, 5.2), (6.0, 9.9))
  cantilever = Beam(deck_on(10, [clamped(0)]), 0.0)
  span = Beam(deck_on(10, [pinned(0), pinned(10)]), 0.0)
  rest = 10.0 - far
  for (load_at, at) in [(near, far), (far, near)] {
    expect cantilever.static_deflection(load_at, at)
      .is_near(near * near * (3.0 * far - near) / 6.0, 1e-8)
    expect span.static_deflection(load_at, at)
      .is_near(near * rest * (100.0 - near * near - rest * rest) / 60.0, 1e-8)
  }
}
