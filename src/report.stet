// The text that the command prints.
import unicode
import ./model { Condition, Model }
import ./survey { Finding, Resonance }

pub fn modes(model: Model) -> Text {
  var rows: List<List<Text>> = [
    ["deck", "mode", "Hz", "modal kg", "crest at m", "m/s² alone", "can walkers excite it?"],
  ]
  for condition in Condition.all {
    for found in survey.findings(model, condition) { rows.push(mode_row(condition, found)) }
  }

  "Natural modes, without dampers\n"
    + columns(rows, [:left, :right, :right, :right, :right, :right])
}

fn mode_row(condition: Condition, found: Finding) -> List<Text> {
  causes = found.resonances.map(cause).join(" and ")
  [
    condition.label,
    "{found.mode + 1}",
    found.hz.to_fixed(3),
    found.modal_kg.to_fixed(0),
    found.crest_at.to_fixed(1),
    acceleration(found.acceleration),
    if causes.is_empty() { "no" } else { "yes, {causes}" },
  ]
}

fn cause(resonance: Resonance) -> Text {
  steps = "at {resonance.rate.to_fixed(3)} Hz"
  if resonance.multiple == 1 { steps } else { "by harmonic {resonance.multiple} {steps}" }
}

// Rounds up, so that a value that's over the limit never prints as the limit itself.
fn acceleration(value: F64) -> Text { ((value * 1000.0).ceil() / 1000.0).to_fixed(3) }

fn columns(rows: [List<Text>], alignments: [unicode.Align]) -> Text {
  unicode.format_table(rows, alignments).lines().map(line => "  {line}\n").join("")
}
