// These tests read a report as its designer would, and check what it tells them.
import random
import ./bridge { Bridge, Kilograms, Limit, Position }
import ./damper { Tuning }
import ./exact { Exact }
import ./layout
import ./model { no_snow }
import ./response
import ./ridges
import ./samples { gorge, mounted_by_a_support, outweighed }

const any_part = "With any part of the snow, the worst is "

// The cells of one of a report's tables, without its title and headings. A * stays with its number.
fn table_in(report: Str, section: Size) -> List<List<Text>> {
  lines =
    report.split_text("\n\n").list()[section].lines().filter(line => not line.starts_with("With "))
  lines[min(2, lines.size)..].map(line => line.replace("* ", "*").words().map(word => "{word}"))
}

fn number(cell: Str) -> F64 { cell.trim_prefix("*").to_float() else panic("it's a number") }

fn thousandths(cell: Str) -> Int {
  (1000.0 * number(cell)).round().to_int() else panic("it's small")
}

// The worst before and after, from the line that's under the row "worst", if there is one.
fn printed_under_any_snow(report: Str) -> List<Text>? {
  lines = report.lines()
  row = lines.find_where(line => line.trim().starts_with("worst")) else panic("it has that row")
  words = (try lines[row + 1].strip_prefix(any_part)).words().list()
  ["{words[0]}", "{words[4]}"]
}

// The same from the line on the stiffness, which ends the accelerations.
fn printed_at_any_stiffness(entered: Bridge, report: Str) -> List<Text>? {
  start = "With the stiffness up to {entered.deck.stiffness_tolerance_percent}% off, the worst is "
  line = report.split_text("\n\n").list()[2].lines().last() else panic("it has a table")
  words = (try line.strip_prefix(start)).words().list()
  ["{words[0]}", "{words[4]}"]
}

// The multiple of the entered stiffness that the verdict names, if it names one.
fn printed_stiffness(report: Str) -> F64? {
  line = report.lines().last() else panic("it has a verdict")
  (percent, rest) = line.split_text(", ").list()[2].cut('%')
  match try rest {
    " softer" => 1.0 - number(percent) / 100.0
    " stiffer" => 1.0 + number(percent) / 100.0
    else => panic("it says which way")
  }
}

// The depth of snow that the verdict names, as nearly as it says.
fn printed_depth(entered: Bridge, report: Str) -> F64 {
  line = report.lines().last() else panic("it has a verdict")
  load = line.split_text(", ").list()[1].words().list()
  match load[..] {
    ["bare"] => 0.0
    ["snow-laden"] => 1.0
    ["under", kg, "kg/m", "of", "snow"] => number(kg) / entered.deck.snow_kg_per_m
    else => panic("it names a load")
  }
}

fn printed_dampers(report: Str) -> List<Damper> {
  table_in(report, 1).map(row => Damper {
    at_m: Position.units(thousandths(row[0])),
    plates: row[1].to_int() else panic("plates are whole"),
    kg: Kilograms.units(thousandths(row[2])),
    spring_n_per_m: number(row[3]),
    dashpot_n_s_per_m: number(row[4]),
  })
}

// Any deck, with a limit near what it does without dampers, and plates that may be far too heavy.
fn any_job(seed: u32) -> Bridge {
  var rng = random.new(seed)
  var entered = samples.any_bridge(edit rng)
  resonance = (Model(entered).natural_hz(no_snow, 0) / F64(rng.between(1, 2))).clamp(1.0, 3.2)
  entered.walking.rates_hz = [resonance * 1.04, resonance * (0.9 + 0.09 * rng.float())]
  undamped = comfort.assess(Model(entered), []).worst()
  limit = undamped * samples.scattered(edit rng, 0.1, 1.2)
  entered.limit_m_per_s2 = Limit.units((1000.0 * limit).to_int_clamped(1, 1_000_000_000))

  var points = List<Position>()
  points.push(Position.units(rng.between(0, entered.deck.length_m.units)))
  points.push_unique(samples.any_damper(edit rng, entered.deck).at_m)
  grams = samples.scattered(edit rng, 5e3, 2e6).to_int_clamped(5000, 2_000_000)
  entered.hardware = Hardware {
    mounting_points_m: points,
    plate_kg: Kilograms.units(grams),
    max_plates: rng.between(1, 4),
  }

  entered
}

fn check_report(entered: Bridge) {
  model = Model(entered)
  found = design.design(model)
  report = whole(model, found)
  expect printed_dampers(report) == found.after.dampers.sorted_by(damper => damper.at_m)
  expect table_in(report, 1).all(row => 2.0 <= number(row[6]) <= 40.0)
  if entered.hardware.spring_step_n_per_m is some(step) {
    expect table_in(report, 1)
      .all(row => row[3].to_int() is some(n) and n >= step and n % step == 0)
  }

  check_readings(entered, found, report)
  check_when_built(model, found.after, report)
  check_between_rates(model, found.after)
  check_between_depths(model, found.after)
  check_travel(model, report)
  check_entered_again(entered, report)
}

// A blind hunt takes no damper further than is printed.
fn check_travel(model: Model, report: Str) {
  var rng = random.new(1)
  hung = printed_dampers(report)
  mounts = hung.map(damper => model.place(bridge.metres(damper.at_m)))
  for index, row in table_in(report, 1) {
    by_chance = samples.highest_by_chance(model.bridge, edit rng, (state, rate) => {
      by_walker = response.travels(model, hung, mounts, state, rate, model.stations)[index]
      by_walker.max() else panic("a deck has ends")
    })

    expect 1000.0 * by_chance <= 1.001 * number(row[7])
  }
}

// As the designer's own, the printed dampers get the same tables and the same verdict.
fn check_entered_again(entered: Bridge, report: Str) {
  var again = copy entered
  again.hardware.dampers = printed_dampers(report).reversed().map(samples.entry_of)
  model = Model(again)
  second = whole(model, design.design(model))
  for section in 0..2 {
    expect table_in(second, section) == table_in(report, section)
  }

  expect second.split_text("\n\n").get(2) == report.split_text("\n\n").get(2)
  expect second.lines().last() == report.lines().last()
  expect second.contains("PASS") == report.contains("PASS")
}

// Every listed rate has a row, and each row has its own readings, rounded up.
fn check_readings(entered: Bridge, found: Design, report: Str) {
  rows = table_in(report, 2)
  shows = List.filled_by(found.before.readings.size, index => {
    (before, after) = (found.before.readings[index], found.after.readings[index])
    values = [before.bare, after.bare, before.snow, after.snow].map(peak => peak.acceleration)
    rows.map(row => row[0] == before.rate.to_fixed(3) and are_rounded_up(row[1..], values))
  })

  for row in 0..rows.size - 1 { expect shows.any(matches => matches[row]) }
  for index, reading in found.before.readings {
    if entered.walking.rates_hz.any(rate => rate == reading.rate) { expect shows[index].has(true) }
  }

  limit = entered.limit_m_per_s2.units
  worst = rows[rows.size - 1][1..].map(thousandths)
  for column in 1..=4 {
    expect rows[..rows.size - 1].map(row => thousandths(row[column])).max() == worst[column - 1]
    expect rows.all(row => row[column].starts_with("*") == (thousandths(row[column]) > limit))
  }

  var worst_before = max(worst[0], worst[2]), worst_after = max(worst[1], worst[3])
  any_snow = printed_under_any_snow(report)
  expect (any_snow is not none) == (entered.deck.snow_kg_per_m > 0.0)
  if any_snow is some(cells) {
    expect are_rounded_up(cells, [found.before, found.after].map(worst_with_no_tolerance))
    expect thousandths(cells[0]) >= worst_before and thousandths(cells[1]) >= worst_after
    (worst_before, worst_after) = (thousandths(cells[0]), thousandths(cells[1]))
  }

  var named = found.after.worst_as_entered()
  any_stiffness = printed_at_any_stiffness(entered, report)
  expect (any_stiffness is not none) == (entered.deck.stiffness_tolerance_percent > 0)
  if any_stiffness is some(cells) {
    expect are_rounded_up(cells, [found.before.worst(), found.after.worst()])
    expect thousandths(cells[0]) >= worst_before and thousandths(cells[1]) >= worst_after
    if thousandths(cells[1]) > worst_after { named = found.after.worst_sample() }
    worst_after = thousandths(cells[1])
  }

  expect (printed_stiffness(report) is none) == (named.state.stiffness == 1.0)
  expect (printed_stiffness(report) else 1.0).is_near(named.state.stiffness, 0.005)
  depth_off_by = printed_depth(entered, report) - named.state.depth
  expect depth_off_by.abs() * entered.deck.snow_kg_per_m <= 0.5
  is_between = if named.state.stiffness == 1.0 {
    Condition.all.all(each => named.peak.acceleration > found.after.worst_under(each))
  } else {
    0.0 < named.state.depth < 1.0
  }

  expect report.contains("kg/m of snow") == is_between
  expect report.contains("The worst is {bridge.Acceleration.units(worst_after)} m/s²")
  expect report.contains("PASS") == (worst_after <= limit)
  expect report.contains("FAIL") == (worst_after > limit)
}

fn worst_with_no_tolerance(found: Assessment) -> F64 {
  var worst = max(found.worst_under(:bare), found.worst_under(:snow))
  for top in found.tops {
    if top.state.stiffness == 1.0 { worst = max(worst, top.peak.acceleration) }
  }

  worst
}

fn are_rounded_up(cells: [Text], values: [F64]) -> Bool {
  every index, value in values { value <= number(cells[index]) < value + 0.001 }
}

// On an exact beam, the printed dampers give the worst accelerations that are printed.
fn check_when_built(model: Model, after: Assessment, report: Str) {
  worst = table_in(report, 2).last() else panic("the table has rows")
  var cells: List<(ridges.Sample, Text)> = [
    (after.worst_reading(:bare).sample(:bare), worst[2]),
    (after.worst_reading(:snow).sample(:snow), worst[4]),
  ]
  if printed_under_any_snow(report) is some(both) {
    cells.push((after.worst_as_entered(), both[1]))
  }

  if printed_at_any_stiffness(model.bridge, report) is some(both) {
    cells.push((after.worst_sample(), both[1]))
  }

  for (at, cell) in cells {
    reference = Exact(samples.built(model.bridge, at.state))
    built =
      reference.acceleration(printed_dampers(report), at.state.depth, at.rate, reference.grid(40))
    expect 0.99 * built <= number(cell) <= 1.01 * built + 0.001
  }
}

// The search hasn't hidden a peak between two of the checked rates.
fn check_between_rates(model: Model, after: Assessment) {
  for condition in Condition.all {
    worst = after.worst_under(condition)
    for index in 1..after.readings.size {
      rate = (after.readings[index - 1].rate + after.readings[index].rate) / 2.0
      expect response.peak(model, after.dampers, condition.state(), rate).acceleration
        <= 1.01 * worst
    }
  }
}

// Nor has it hidden one under part of the snow or at another stiffness, where its own tuning makes
// many that are as high.
fn check_between_depths(model: Model, after: Assessment) {
  var rng = random.new(1)
  expect samples.worst_by_chance(model, after.dampers, edit rng) <= 1.001 * after.worst()
}

test "the example's report is true" { check_report(gorge()) }

test "the report is true when tonnes hang beside a support" {
  set_time_limit(120s)
  check_report(mounted_by_a_support())
}

test "the report is true when the dampers outweigh the deck" {
  set_time_limit(120s)
  check_report(outweighed())
}

test "the report is true on any supports" (seed: u32) {
  set_time_limit(120s)
  check_report(any_job(seed))
}

test "the report is true with a tolerance" (seed: u32) {
  set_time_limit(120s)
  var entered = any_job(seed)
  entered.deck.stiffness_tolerance_percent = 1 + Int(seed % 4)
  entered.deck.snow_kg_per_m = 0.1 * entered.deck.snow_kg_per_m * F64(seed % 3)
  entered.deck.damping_percent = max(entered.deck.damping_percent, 1.0)
  check_report(entered)
}

test "the report is true with any spring step" (seed: u32) {
  set_time_limit(120s)
  var rng = random.new(~seed), entered = any_job(seed)
  entered.hardware.spring_step_n_per_m =
    samples.scattered(edit rng, 1.0, 1e6).to_int_clamped(1, 1_000_000)
  entered.deck.snow_kg_per_m = 0.1 * entered.deck.snow_kg_per_m * F64(seed % 2)
  entered.deck.damping_percent = max(entered.deck.damping_percent, 1.0)
  check_report(entered)
}

test "the example's report is true in steps" {
  var entered = gorge()
  entered.hardware.spring_step_n_per_m = each(125, 5000)
  check_report(entered)
}

// The deck weighs 28 g, so dampers that are too light for the step would quiet it.
test "the report is true when one step is too stiff for a light damper" {
  var entered = gorge()
  entered.deck.stiffness_n_m2 = 1312.5
  entered.deck.mass_kg_per_m = 0.001
  entered.deck.snow_kg_per_m = 0.0
  entered.walking.rates_hz = [2.3]
  entered.limit_m_per_s2 = 300_000
  entered.hardware = Hardware {
    mounting_points_m: [10.5, 14],
    plate_kg: 0.001,
    max_plates: each(10, 25, 60),
    spring_step_n_per_m: 1_000_000,
  }

  check_report(entered)
}

test "any design's dampers are printed as they are, however many plates they have" (seed: u32) {
  var rng = random.new(seed), entered = gorge()
  entered.walking.rates_hz = [2.0]
  entered.hardware.plate_kg = Kilograms.units(rng.between(1, 20_000))
  entered.hardware.max_plates = bridge.most_plates
  var hung = layout.Layout(entered.hardware)
  for _ in 0..rng.between(1, 8) {
    point = rng.below(5)
    hung.add_up_to(point, samples.scattered(edit rng, 1.0, 1e8).to_int_clamped(1, 100_000_000))
    hung.tune(point, Tuning {
      hz: samples.scattered(edit rng, 0.05, 40.0),
      ratio: samples.scattered(edit rng, 0.02, 0.4),
    })
  }

  model = Model(entered)
  (before, after) = (comfort.assess(model, []), comfort.assess(model, hung.dampers()))
  report = whole(model, Design { before, after })
  expect printed_dampers(report) == hung.dampers()
  expect report.contains("Dampers: {hung.total().with_noun("plate", "plates")} of")
}

test "a limit prints as itself, and the next number up doesn't" {
  for units in 1..5000 {
    limit = F64.from_decimal(units, -3)
    expect acceleration(limit) == "{bridge.Acceleration.units(units)}"
    expect acceleration(F64.from_bits(limit.bits() + 1)) == "{bridge.Acceleration.units(units + 1)}"
  }
}

test "only an acceleration that's over the limit has a star" {
  expect acceleration_row("worst", [0.7, 0.700001], 0.7) == ["worst", "0.700", "* 0.701"]
}

test "a damper's row has every digit that was checked" {
  tiny = Damper {
    at_m: 10.125,
    plates: 3,
    kg: 0.015,
    spring_n_per_m: 2.369,
    dashpot_n_s_per_m: 0.01885,
  }

  expect damper_row(tiny, 0.0121)
    == ["10.125", "3", "0.015", "2.369", "0.01885", "2.000", "5.0", "13"]
}
