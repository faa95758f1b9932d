import ./bridge
import ./samples { gorge }

fn layout_of(plates: [Int]) -> Layout {
  var layout = Layout(gorge().hardware)
  for point, count in plates { hang(edit layout, point, count, 2.0 + F64(point)) }
  layout
}

fn outcomes(moves: [Move], layout: Layout) -> List<List<Int>> {
  moves.map(move => move.applied_to(layout).plates)
}

test "an addition tunes a new damper, and leaves an old one's tuning" {
  layout = layout_of([3])
  expect Move.add(0, 2, 1.5).applied_to(layout).tunings[0].hz == 2.0
  expect Move.add(1, 2, 1.5).applied_to(layout).tunings[1].hz == 1.5
  expect outcomes(additions(layout, 30, 1.5), layout)[..2] == [[24, 0, 0, 0, 0], [3, 21, 0, 0, 0]]
}

test "removals and merges try each damper" {
  layout = layout_of([3, 0, 1])
  expect outcomes(removals(layout, 2), layout) == [[1, 0, 1, 0, 0], [3, 0, 0, 0, 0]]
  expect outcomes(merges(layout), layout) == [[0, 0, 4, 0, 0], [4, 0, 0, 0, 0]]
}

test "a damper that's moved keeps its tuning, and one that's split straddles it" {
  layout = layout_of([5])
  moved = Move.exchange(0, 4).applied_to(layout)
  expect moved.plates == [0, 0, 0, 0, 5] and moved.tunings[4] == layout.tunings[0]
  halves = Move.split(0, 1, 0.05).applied_to(layout)
  expect halves.plates == [3, 2, 0, 0, 0] and halves.tunings[0].hz < 2.0 < halves.tunings[1].hz
}

test "a rearrangement loses no plate, even with none to spare" (counts: [u8; 5]) {
  layout = layout_of(counts.map(count => Int(count) % 12))
  for plates in outcomes(rearrangements(layout, 2.0), layout) {
    expect plates.sum() == layout.total()
  }
}

test "a damper can start again at the peak's frequency" {
  layout = layout_of([5])
  expect rearrangements(layout, 4.1).has(:retune(0, 4.1))
  expect Move.retune(0, 4.1).applied_to(layout).tunings[0].hz == 4.1
}

test "a whole step's plates can move at once, if that's more than the usual share" {
  (step, can_move) = each((100, false), (10_000, true))
  var layout = Layout(bridge.Hardware { ..gorge().hardware, spring_step_n_per_m: step })
  hang(edit layout, 0, 10, 2.0)  // That's about 30,000 N/m.
  expect outcomes(rearrangements(layout, 2.0), layout).has([7, 3, 0, 0, 0]) == can_move
}

test "strippings go from one plate to a whole damper" {
  layout = layout_of([5, 1])
  expect outcomes(strippings(layout), layout).map(plates => (plates[0], plates[1]))
    == [(4, 1), (3, 1), (1, 1), (0, 1), (5, 0)]
}
