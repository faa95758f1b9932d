// The text that the command prints.
import unicode
import ./bridge { Hardware }
import ./comfort { Assessment }
import ./damper { Damper }
import ./design { Design }
import ./model { Condition, Depth, Model, as_entered }
import ./ridges { Sample }
import ./survey { Finding, Resonance }
import ./travel

pub fn whole(model: Model, design: Design) -> Text {
  claim result.ends_with(verdict(model, design.after))

  sections: List<Text> = [
    modes(model),
    dampers(model, design),
    accelerations(model, design),
    verdict(model, design.after),
  ]
  sections.join("\n")
}

fn modes(model: Model) -> Text {
  var rows: List<List<Text>> = [
    ["deck", "mode", "Hz", "modal kg", "crest at m", "m/s² alone", "can walkers excite it?"],
  ]
  for condition in Condition.all {
    for found in survey.findings(model, condition) { rows.push(mode_row(condition, found)) }
  }

  "Natural modes, without dampers\n"
    + columns(rows, [:left, :right, :right, :right, :right, :right])
}

fn mode_row(condition: Condition, found: Finding) -> List<Text> {
  [
    condition.label,
    "{found.mode + 1}",
    found.hz.to_fixed(3),
    found.modal_kg.to_fixed(0),
    found.crest_at.to_fixed(1),
    acceleration(found.acceleration),
    can_be_excited(found),
  ]
}

fn can_be_excited(found: Finding) -> Text {
  if not found.resonances.is_empty() { return "yes, {found.resonances.map(cause).join(" and ")}" }
  if found.is_ever_excited { return "only under less snow" }
  if found.may_be_excited { "only at another stiffness" } else { "no" }
}

fn cause(resonance: Resonance) -> Text {
  steps = "at {resonance.rate.to_fixed(3)} Hz"
  if resonance.multiple == 1 { steps } else { "by harmonic {resonance.multiple} {steps}" }
}

fn dampers(model: Model, design: Design) -> Text {
  hardware = model.bridge.hardware
  hung = design.after.dampers.sorted_by(damper => damper.at_m)
  if hung.is_empty() { return "No dampers: {why_no_dampers(hardware, design)}.\n" }

  plates = hung.sum(damper => damper.plates).with_noun("plate", "plates")
  kg = hung.sum(damper => damper.kg).text().without_trailing_zeros()
  var rows: List<List<Text>> = [
    [
      "at m", "plates", "kg", "spring N/m", "dashpot N·s/m", "tuned to Hz", "damping %",
      "travel mm",
    ],
  ]
  for index, metres in travel.furthest(model, hung) { rows.push(damper_row(hung[index], metres)) }
  "Dampers: {plates} of the {hardware.max_plates} allowed, {kg} kg in all\n"
    + columns(rows, [unicode.Align.right; 8])
}

fn why_no_dampers(hardware: Hardware, design: Design) -> Str {
  if hardware.dampers is not none { return "none were entered" }
  if design.before.passes { return "the deck doesn't need any" }
  if hardware.mounting_points_m.is_empty() { return "no mounting points are listed" }
  if hardware.max_plates == 0 { return "no plates are allowed" }
  "none that were tried at the mounting points lower the worst acceleration by 1%"
}

fn damper_row(damper: Damper, travel_m: F64) -> List<Text> {
  [
    damper.at_m.text().without_trailing_zeros(),
    "{damper.plates}",
    damper.kg.text().without_trailing_zeros(),
    damper.spring_n_per_m.without_exponent(),
    damper.dashpot_n_s_per_m.without_exponent(),
    damper.hz().to_fixed(3),
    damper.damping_percent().to_fixed(1),
    (1000.0 * travel_m).ceil().to_fixed(0),
  ]
}

// There's a row for each listed rate, and for the worst rate of each column.
fn accelerations(model: Model, design: Design) -> Text {
  var shown: List<F64> = model.bridge.walking.rates_hz.map(rate => F64(rate))
  for condition in Condition.all {
    shown.push(design.before.worst_reading(condition).rate)
    shown.push(design.after.worst_reading(condition).rate)
  }

  limit = comfort.limit(model.bridge)
  var rows: List<List<Text>> = [
    ["rate Hz", "bare before", "bare after", "snow before", "snow after"],
  ]
  for index, before in design.before.readings {
    if not shown.has(before.rate) { continue }
    after = design.after.readings[index]
    values = [before.bare, after.bare, before.snow, after.snow].map(peak => peak.acceleration)
    rows.push(acceleration_row(before.rate.to_fixed(3), values, limit))
  }

  worst = Condition.all.flat_map(condition => {
    [design.before.worst_under(condition), design.after.worst_under(condition)].list()
  })

  rows.push(acceleration_row("worst", worst, limit))
  "Peak acceleration in m/s², with * where it's over the limit\n"
    + columns(rows, [unicode.Align.right; 5])
    + any_snow(model, design)
    + any_stiffness(model, design)
}

fn any_snow(model: Model, design: Design) -> Text {
  if model.bridge.deck.snow_kg_per_m == 0.0 { return "" }
  worst = before_and_after(design.before.worst_as_entered(), design.after.worst_as_entered())
  "With any part of the snow, the worst is {worst}.\n"
}

fn any_stiffness(model: Model, design: Design) -> Text {
  percent = model.bridge.deck.stiffness_tolerance_percent
  if percent == 0 { return "" }
  worst = before_and_after(design.before.worst_sample(), design.after.worst_sample())
  "With the stiffness up to {percent}% off, the worst is {worst}.\n"
}

fn before_and_after(before: Sample, after: Sample) -> Text {
  "{acceleration(before.peak.acceleration)} m/s² before and {acceleration(after.peak.acceleration)} after"
}

fn acceleration_row(title: Str, values: [F64], limit: F64) -> List<Text> {
  var row: List<Text> = [title]
  for value in values {
    row.push("{if value <= limit { "" } else { "* " }}{acceleration(value)}")
  }

  row
}

fn verdict(model: Model, after: Assessment) -> Text {
  claim result.starts_with(if after.passes { "PASS" } else { "FAIL" })

  worst = described(after)
  peak = worst.peak
  rates = after.readings.size.with_noun("walking rate", "walking rates")
  outcome = if after.passes {
    "PASS: this design meets"
  } else if model.bridge.hardware.dampers is not none {
    "FAIL: this design doesn't meet"
  } else {
    "FAIL: no design was found that meets"
  }

  """
    {outcome} the limit of {model.bridge.limit_m_per_s2} m/s², bare and snow-laden.
    The worst is {acceleration(peak.acceleration)} m/s², {load(model, worst.state.depth)}{how_far_off(worst.state.stiffness)}, at {worst.rate.to_fixed(3)} Hz and {model.stations[peak.spot.listener].at.to_fixed(1)} m along the deck ({rates} checked).

    """
}

// Another stiffness is only named if its worst prints higher than the entered one's.
fn described(after: Assessment) -> Sample {
  (anywhere, entered) = (after.worst_sample(), after.worst_as_entered())
  prints_alike = acceleration(anywhere.peak.acceleration) == acceleration(entered.peak.acceleration)
  if prints_alike { entered } else { anywhere }
}

fn how_far_off(stiffness: F64) -> Text {
  if stiffness == as_entered { return "" }
  percent = (100.0 * (stiffness - as_entered).abs()).to_fixed(0)
  ", {percent}% {if stiffness < as_entered { "softer" } else { "stiffer" }}"
}

fn load(model: Model, depth: Depth) -> Text {
  if Condition.all.first_where(each => each.depth == depth) is some(end) { return end.label }
  "under {(depth * model.bridge.deck.snow_kg_per_m).to_fixed(0)} kg/m of snow"
}

// Rounds up, so that a value that's over the limit never prints as the limit itself.
fn acceleration(value: F64) -> Text {
  // The product's own rounding could put `ceil` on the wrong side of a whole number.
  nearest = (value * 1000.0).round() / 1000.0
  (if nearest < value { nearest + 0.001 } else { nearest }).to_fixed(3)
}

fn columns(rows: [List<Text>], alignments: [unicode.Align]) -> Text {
  unicode.format_table(rows, alignments).lines().map(line => "  {line}\n").join("")
}
