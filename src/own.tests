import ./bridge { Entry, EntryPlates }
import ./samples { gorge, hung }

// One for the gorge's 20 kg plates, with this frequency and damping ratio.
fn entry(at: Position, plates: EntryPlates, hz: F64 = 2.0, ratio: F64 = 0.1) -> Entry {
  samples.entry_of(hung(at, plates, hz, ratio))
}

fn on_gorge(entries: [Entry]) -> List<Damper> { dampers(entries, gorge().hardware) }

fn refusal(entries: [Entry]) -> Text? {
  _ = on_gorge(entries) catch e { return e.message() }
  none
}

test "they keep every digit, and take the order of the mounting points" {
  hardware = Hardware { ..gorge().hardware, mounting_points_m: [21, 7, 14] }
  expect dampers([entry(7, 1), entry(14, 3, 2.2, 0.05), entry(21, 2)], hardware)
    == [hung(21, 2, 2.0, 0.1), hung(7, 1, 2.0, 0.1), hung(14, 3, 2.2, 0.05)]
  expect on_gorge([]) == []
}

test "each needs a mounting point of its own" {
  expect refusal([entry(14, 1), entry(14.001, 1)])
    == "the damper at 14.001 m isn't at a listed mounting point"
  expect refusal([entry(14, 1), entry(7, 1), entry(14, 2)])
    == "there are two dampers at the mounting point at 14.000 m"
}

test "together they may have all of the allowance, and no more" {
  expect refusal([entry(14, 20), entry(21, 4)]) is none
  expect refusal([entry(14, 20), entry(21, 5)])
    == "the dampers have 25 plates in all, but max_plates is 24"
}

test "the tuning is 0.01 to 1000 Hz" {
  expect refusal([entry(7, 1, hz: 0.01001), entry(14, 1, hz: 999.9)]) is none
  expect refusal([entry(7, 1), entry(14, 1, hz: each(0.00999, 1000.1))])
    == "the damper at 14.000 m isn't tuned to 0.01 to 1000 Hz: check its spring"
}

test "the damping has to print as 2.0 to 40.0%" {
  expect refusal([entry(7, 1, ratio: 0.01951), entry(14, 1, ratio: 0.40049)]) is none
  (ratio, printed) = each((0.01949, "1.9"), (0.40051, "40.1"), (0.0, "0.0"), (-0.1, "-10.0"))
  expect refusal([entry(7, 1), entry(14, 1, ratio: ratio)])
    == "the damper at 14.000 m has {printed}% damping, and must have 2.0 to 40.0%: check its dashpot"
}

test "a spring or a dashpot that's no use is refused" {
  useless = each(0.0, -5000.0, 1e308, F64.infinity(), F64.infinity() * 0.0)
  expect on_gorge([Entry { ..entry(14, 1), spring_n_per_m: useless }]) fails Mistake.bad_tuning(14)
  expect on_gorge([Entry { ..entry(14, 1), dashpot_n_s_per_m: useless }]) fails Mistake.bad_damping(
    14,
    _,
  )
}

test "a damper may hang over a support" {
  hardware = Hardware { ..gorge().hardware, mounting_points_m: [0, 14] }
  expect dampers([entry(0, 2)], hardware) == [hung(0, 2, 2.0, 0.1)]
}
