import math { pi }
import ./samples { gorge }

test "a simple span has the textbook's frequencies and modal masses" {
  model = Model(gorge())
  (depth, mass) = each((Condition.bare.depth, 320.0), (0.25, 355.0), (Condition.snow.depth, 460.0))
  first_hz = pi / (2.0 * 28.0 * 28.0) * (4.2e8 / mass).sqrt()
  expect model.natural_hz(depth, 0).is_near(first_hz, 1e-5)
  expect model.natural_hz(depth, 1).is_near(4.0 * first_hz, 1e-3)
  expect model.modal_kg(depth, 0).is_near(mass * 28.0 / 2.0, 0.1)
  expect model.stations[model.crest(0)].at.is_near(14.0, 1e-9)
}

test "a crest is found even if it's between the nodes" {
  model = Model(gorge())
  expect model.stations[model.crest(1)].at.is_near(7.0, 0.01)
  expect model.modal_kg(no_snow, 1).is_near(320.0 * 28.0 / 2.0, 0.5)
}

test "a softer deck keeps more modes" {
  var soft = gorge()
  soft.deck.stiffness_n_m2 = 4.2e6

  // Under snow, mode n is at 0.1915 n² Hz, and ten times the fastest force is 48 Hz.
  expect Model(soft).mode_count() == 15
  expect Model(gorge()).mode_count() == 5
}

test "a harmonic with no force is left out, and the others keep their multiples" {
  var entered = gorge()
  entered.walking.harmonics_n = [0.0, 70.0, 0.0]
  expect Model(entered).harmonics == [Harmonic { multiple: 2, newtons: 70.0 }]
}

test "the highest harmonic decides how many modes are kept" {
  var soft = gorge()
  soft.deck.stiffness_n_m2 = 4.2e6
  soft.walking.harmonics_n = [280.0, 70.0, 0.0, 35.0]

  // Under snow, mode n is at 0.1915 n² Hz, and ten times the fastest force is 96 Hz.
  expect Model(soft).mode_count() == 22
}
