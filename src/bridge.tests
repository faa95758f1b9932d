const gorge: [u8] = embed "../examples/gorge.json"

fn parse_changed(from: Str, to: Str) -> Bridge { parse(gorge.replace(from, to)) }

test "reads the example, with one walker by default" {
  bridge = parse(gorge)
  expect metres(bridge.deck.length_m) == 28.0 and bridge.deck.supports.size == 2
  expect bridge.walking.harmonics_n == [280.0, 70.0]
  expect bridge.hardware.mounting_points_m[1] == 10.5 and bridge.hardware.max_plates == 24
}

test "refuses supports that can't hold the deck" {
  expect parse_changed(`"at_m": 28`, `"at_m": 28.001`) fails Mistake.support_off_deck(28.001)
  expect parse_changed(`"at_m": 28`, `"at_m": 0.0`) fails Mistake.repeated_support(0)
  expect parse_changed(`{ "at_m": 0, "kind": "pinned" },`, "") fails Mistake.not_held
}

test "one clamped support holds a deck" {
  source = gorge.replace(`{ "at_m": 0, "kind": "pinned" },`, "").replace("pinned", "clamped")
  expect parse(source).deck.supports == [Support { at_m: 28, kind: :clamped }]
}

test "refuses a mounting point that's off the deck or listed twice" {
  expect parse_changed("21]", "29]") fails Mistake.point_off_deck(29)
  expect parse_changed("21]", "7.000]") fails Mistake.repeated_point(7)
}

fn refused_field(from: Str, to: Str) -> Text? {
  _ = parse_changed(from, to) catch json.Error(e) { return e.path }
  none
}

test refused_field {
  `"length_m": 28`, `"length_m": 0`                 => "deck.length_m"
  "4.2e8", "-4.2e8"                                 => "deck.stiffness_n_m2"
  "4.2e8", `"NaN"`                                  => "deck.stiffness_n_m2"
  "320", "0"                                        => "deck.mass_kg_per_m"
  "140", "-1"                                       => "deck.snow_kg_per_m"
  `"snow_kg_per_m": 140,`, ""                       => "deck.snow_kg_per_m"
  "1.0,", "0.01,"                                   => "deck.damping_percent"
  "1.6, 1.7, 1.8, 1.9, 2.0, 2.1, 2.2, 2.3, 2.4", "" => "walking.rates_hz"
  "1.7", "102"                                      => "walking.rates_hz[1]"
  "2.4]", `2.4], "harmonics_n": [0]`                => "walking.harmonics_n"
  "2.4]", `2.4], "harmonics": [900]`                => "walking.harmonics"
  "0.7", "0"                                        => "limit_m_per_s2"
  `"plate_kg": 20`, `"plate_kg": 0`                 => "hardware.plate_kg"
  `"max_plates": 24`, `"max_plates": 2.5`           => "hardware.max_plates"
  `"max_plates": 24`, `"max_plates": -1`            => "hardware.max_plates"
}

fn with_damper(plates: Str) -> Text {
  first = `{"at_m": 7, "plates": 1, "spring_n_per_m": 4395, "dashpot_n_s_per_m": 19.26}`
  `24, "dampers": [` + "{first}, {first.replace(": 1,", ": {plates},")}]"
}

test "reads the designer's own dampers, and tells an empty list from none" {
  expect parse(gorge).hardware.dampers is none
  expect parse_changed("24", `24, "dampers": []`).hardware.dampers is some(empty) and empty == []
  expect parse_changed("24", with_damper("3")).hardware.dampers is some(entries)
    and entries[1] == Entry { at_m: 7, plates: 3, spring_n_per_m: 4395.0, dashpot_n_s_per_m: 19.26 }
}

test "names the damper whose plates aren't a whole number of at least 1" {
  expect refused_field("24", with_damper(each("0", "-1", "2.5"))) == "hardware.dampers[1].plates"
}

test "the tolerance is a whole number from 0 to 30, and 0 by default" {
  field = `4.2e8, "stiffness_tolerance_percent": `
  expect parse(gorge).deck.stiffness_tolerance_percent == 0
  expect parse_changed("4.2e8", field + "30").deck.stiffness_tolerance_percent == 30
  expect refused_field("4.2e8", field + each("-1", "31", "2.5"))
    == "deck.stiffness_tolerance_percent"
}

test "the spring step is a whole number from 1 to a million, and a null is none" {
  field = `24, "spring_step_n_per_m": `
  step = each(1, 1_000_000)
  expect parse_changed("24", field + "{step}").hardware.spring_step_n_per_m == step
  expect parse(gorge).hardware.spring_step_n_per_m is none
  expect parse_changed("24", field + "null") == parse(gorge)
  for value in ["0", "-100", "1000001", "12.5", "1e30", `"100"`, "true", "[100]"] {
    expect refused_field("24", field + value) == "hardware.spring_step_n_per_m"
  }
}
