import ./bridge { Hardware, Limit }
import ./damper { Tuning }
import ./samples { gorge }

// Checks these numbers of plates at the gorge's midspan in turn, and returns the best of them.
fn best_of(counts: [Size], limit: Limit) -> Int {
  var entered = gorge()
  entered.limit_m_per_s2 = limit
  entered.hardware = Hardware { mounting_points_m: [14], plate_kg: 1, max_plates: 300 }
  model = Model(entered)
  var shortlist = Shortlist(model)
  for count in counts {
    var layout = Layout(Hardware { ..entered.hardware, max_plates: 900 })
    layout.add_up_to(0, count)
    layout.tune(0, Tuning { hz: 2.05, ratio: 0.2 })
    _ = shortlist.check(model, layout)
  }

  shortlist.best().total()
}

test "the lightest pass is best, whenever it was checked" {
  expect best_of([0, 300, 200, 250, 50], 0.7) == 200
}

test "a pass with borrowed plates doesn't count" { expect best_of([0, 50, 301], 0.7) == 50 }

test "if nothing passes, plates that gain under 1% are left off" {
  expect best_of([0, 300, 299, 280], 0.1) == 299
}

test "a gain is a lighter pass, fewer dampers, or while nothing passes, 1% less shaking" {
  model = Model(gorge())
  var shortlist = Shortlist(model), layout = Layout(gorge().hardware)
  bare = shortlist.check(model, layout).worst()
  expect shortlist.would_gain(24, 5, 0.99 * bare) and not shortlist.would_gain(1, 1, 0.995 * bare)

  for (point, hz) in [(1, 1.9), (3, 2.25)] {
    layout.add_up_to(point, 6)
    layout.tune(point, Tuning { hz, ratio: 0.12 })
  }

  expect shortlist.check(model, layout).passes
  expect shortlist.would_gain(11, 5, 0.7) and shortlist.would_gain(12, 1, 0.7)
  expect not shortlist.would_gain(12, 2, 0.1) and not shortlist.would_gain(1, 1, 0.701)
}
