import ./samples { brief_for, gorge }

// The gorge with no snow and half-kilo plates, of which 99 are the fewest that pass at midspan.
fn allowing(max_plates: bridge.PlateCount) -> Brief {
  var entered = gorge()
  entered.deck.snow_kg_per_m = 0.0
  entered.hardware = Hardware { mounting_points_m: [14], plate_kg: 0.5, max_plates }
  brief_for(entered)
}

fn descended(brief: Brief, start: Part) -> Sketch {
  refined(brief, refined(brief, [start], :rough).parts, :fine)
}

fn at_midspan(plates: F64) -> Part {
  Part { point: 0, plates, tuning: Tuning { hz: 2.1, ratio: 0.1 } }
}

test "it slides to the lightest damper that passes, from a lighter one or a heavier" {
  found = descended(allowing(10_000), at_midspan(each(20.0, 2000.0)))
  expect plates_of(found.parts).is_near(99.0, 2.0) and found.peak <= 0.7
}

test "if the limit is out of reach, it has the most plates" {
  found = descended(allowing(50), at_midspan(20.0))
  expect plates_of(found.parts).is_near(50.0, 0.01) and found.peak > 0.7
}

test "whole plates stay as they are" {
  found = descended(allowing(10_000), Part { ..at_midspan(120.0), is_whole: true })
  expect found.parts[0].plates == 120.0 and found.peak <= 0.7
}

test "on a given spring, the plates tune the damper" {
  brief = allowing(10_000)
  found = descended(brief, Part { ..at_midspan(140.0), spring_n_per_m: 12_000.0 })
  expect brief.oscillators(found.parts)[0].spring_n_per_m.is_near(12_000.0, 1e-6)
  expect 105.0 < found.parts[0].plates < 125.0 and found.peak <= 0.7
}
