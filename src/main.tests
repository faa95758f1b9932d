// These tests run the real main on a simulated machine.
import json
import server/scenarios { CommandResult, run_command, start_command }
import ./bridge { Bridge, Entry }
import ./samples { gorge, gorge_at, gorge_within, on_coarse_springs, on_pins, plates_at }

const gorge_json: Str = embed "../examples/gorge.json"
const gorge_report: Str = embed "../examples/gorge.txt"

// Those in the example's report, in another order.
const gorge_dampers: List<Entry> = [
  Entry { at_m: 17.5, plates: 1, spring_n_per_m: 4395.0, dashpot_n_s_per_m: 19.26 },
  Entry { at_m: 10.5, plates: 2, spring_n_per_m: 5740.0, dashpot_n_s_per_m: 54.6 },
  Entry { at_m: 14, plates: 2, spring_n_per_m: 7327.0, dashpot_n_s_per_m: 71.62 },
]

fn run_with(arguments: Str, input: Str = "", files: [(Str, [u8])] = []) -> CommandResult {
  var ran = CommandResult {}
  scenarios.run(main, autostart: false, files: files, () => ran = run_command(arguments, input))
  ran
}

fn run_on(entered: Bridge) -> CommandResult { run_with("-", json.encode(entered)) }

// Sets one field to some JSON that a Bridge can't hold, or wouldn't write.
fn run_with_field(entered: Bridge, path: [Str], value: Str) -> CommandResult {
  var input = json.decode<json.Tree>(json.encode(entered))
  expect input.put_at(path, json.decode<json.Tree>(value))
  run_with("-", input.json())
}

fn refusal(message: Str) -> CommandResult {
  CommandResult { exit_code: 2, stderr: "footbridge: {message}\n" }
}

test "prints the example's report" with scenarios {
  expect run_with("gorge.json", files: [("gorge.json", gorge_json)])
    == CommandResult { stdout: gorge_report }
}

test "reports the very design that passed, when a plate fewer wouldn't" with scenarios {
  var entered = gorge_at([1.6, 2.4], snow: 0.0)
  entered.hardware = bridge.Hardware { mounting_points_m: [14], plate_kg: 0.5, max_plates: 100 }
  stdout = """
    Natural modes, without dampers
      deck        mode     Hz  modal kg  crest at m  m/s² alone  can walkers excite it?
      bare           1  2.295      4480        14.0       3.146  yes, at 2.295 Hz
      bare           2  9.182      4480         7.0       0.011  no
      snow-laden     1  2.295      4480        14.0       3.146  yes, at 2.295 Hz
      snow-laden     2  9.182      4480         7.0       0.011  no

    Dampers: 99 plates of the 100 allowed, 49.5 kg in all
      at m  plates    kg  spring N/m  dashpot N·s/m  tuned to Hz  damping %  travel mm
        14      99  49.5       10190          94.39        2.284        6.6         24

    Peak acceleration in m/s², with * where it's over the limit
      rate Hz  bare before  bare after  snow before  snow after
        1.600        0.092       0.094        0.092       0.094
        2.296      * 3.146       0.626      * 3.146       0.626
        2.384      * 0.848       0.700      * 0.848       0.700
        2.400      * 0.734       0.693      * 0.734       0.693
        worst      * 3.146       0.700      * 3.146       0.700

    PASS: this design meets the limit of 0.700 m/s², bare and snow-laden.
    The worst is 0.700 m/s², bare, at 2.384 Hz and 14.0 m along the deck (168 walking rates checked).

    """
  expect run_on(entered) == CommandResult { stdout }
}

test "exits with 1 and shows its best try when the plates run out" with scenarios {
  var entered = gorge()
  entered.hardware.max_plates = 1
  ran = run_on(entered)
  expect ran.exit_code == 1 and ran.stderr == ""
  expect ran.stdout.contains("Dampers: 1 plate of the 1 allowed, 20 kg in all")
  expect ran.stdout.contains("FAIL: no design was found") and not ran.stdout.contains("PASS")
}

test "says why there are no dampers" with scenarios {
  (entered, exit_code, why) = each(
    (Bridge { ..gorge(), limit_m_per_s2: 3.146 }, 0, "the deck doesn't need any"),
    (
      Bridge { ..gorge(), hardware: plates_at([7, 10.5, 14, 17.5, 21], 0) },
      1,
      "no plates are allowed",
    ),
    (Bridge { ..gorge(), hardware: plates_at([], 24) }, 1, "no mounting points are listed"),
    (Bridge { ..gorge(), hardware: plates_at([28], 24) }, 1, "none that were tried"),
  )
  ran = run_on(entered)
  expect ran.exit_code == exit_code and ran.stdout.contains("No dampers: {why}")
}

test "an acceleration that's just over the limit doesn't print as the limit" with scenarios {
  // At 1.6 Hz, the snow-laden deck reaches 0.1175.
  var entered = gorge_at([1.6], snow: 140.0)
  entered.limit_m_per_s2 = 0.117
  entered.hardware.max_plates = 0
  ran = run_on(entered)
  expect ran.exit_code == 1 and ran.stdout.contains("* 0.118")
  expect ran.stdout.contains("The worst is 0.118 m/s², snow-laden, at 1.600 Hz and 14.0 m")
}

test "says what's wrong with its input" with scenarios {
  expect run_with("x") == refusal(`"x": no such file or folder`)
  expect run_with_field(gorge(), ["deck", "damping_percent"], "0.01")
    == refusal(`"deck.damping_percent": must be 0.1 to 50`)
  expect run_on(Bridge { ..gorge(), hardware: plates_at([7, 10.5, 14, 17.5, 7], 24) })
    == refusal("the mounting point at 7.000 m is listed twice")
  expect run_with_field(gorge(), ["deck", "stiffness_n_m2"], "4.2") == refusal(
    "the deck has too many spans, or is too soft, to analyze: check that its stiffness is in N·m²"
  )
}

test "says when its output is lost" with scenarios {
  scenarios.run(main, autostart: false, files: [("gorge.json", gorge_json)], () => {
    process = start_command("gorge.json")
    process.close_output()
    expect process.wait_for_exit(1m) == 3
  })
}

test "part of the snow brings a light deck to resonance" with scenarios {
  var entered = on_pins(24, [0, 24], stiffness: 1.5e8, mass: 150.0, damping: 1.0)
  entered.deck.snow_kg_per_m = 330.0
  entered.walking.rates_hz = [2.1]
  entered.hardware = plates_at([12], 0)
  stdout = """
    Natural modes, without dampers
      deck        mode      Hz  modal kg  crest at m  m/s² alone  can walkers excite it?
      bare           1   2.727      1800        12.0       0.294  no
      bare           2  10.908      1800         6.0       0.013  no
      snow-laden     1   1.524      5760        12.0       0.117  only under less snow
      snow-laden     2   6.098      5760         6.0       0.018  no

    No dampers: no plates are allowed.

    Peak acceleration in m/s², with * where it's over the limit
      rate Hz  bare before  bare after  snow before  snow after
        2.100        0.294       0.294        0.114       0.114
        worst        0.294       0.294        0.114       0.114
    With any part of the snow, the worst is 4.642 m/s² before and 4.642 after.

    FAIL: no design was found that meets the limit of 0.700 m/s², bare and snow-laden.
    The worst is 4.642 m/s², under 103 kg/m of snow, at 2.100 Hz and 12.0 m along the deck (1 walking rate checked).

    """
  expect run_on(entered) == CommandResult { exit_code: 1, stdout }
}

test "a limit at the top between two loads passes" with scenarios {
  var entered = gorge_at([2.14], snow: 140.0)
  entered.hardware = plates_at([14], 24)
  entered.limit_m_per_s2 = 2.734
  stdout = """
    Natural modes, without dampers
      deck        mode     Hz  modal kg  crest at m  m/s² alone  can walkers excite it?
      bare           1  2.295      4480        14.0       0.434  no
      bare           2  9.182      4480         7.0       0.008  no
      snow-laden     1  1.914      6440        14.0       0.231  only under less snow
      snow-laden     2  7.658      6440         7.0       0.009  no

    No dampers: the deck doesn't need any.

    Peak acceleration in m/s², with * where it's over the limit
      rate Hz  bare before  bare after  snow before  snow after
        2.140        0.434       0.434        0.229       0.229
        worst        0.434       0.434        0.229       0.229
    With any part of the snow, the worst is 2.734 m/s² before and 2.734 after.

    PASS: this design meets the limit of 2.734 m/s², bare and snow-laden.
    The worst is 2.734 m/s², under 48 kg/m of snow, at 2.140 Hz and 14.0 m along the deck (1 walking rate checked).

    """
  expect run_on(entered) == CommandResult { stdout }
}

test "part of the snow brings a mode to the second harmonic" with scenarios {
  var entered = on_pins(28, [0, 28], stiffness: 1.6e9, mass: 320.0, damping: 1.0)
  entered.deck.snow_kg_per_m = 140.0
  entered.walking.rates_hz = [2.08]
  entered.hardware = plates_at([14], 0)
  entered.limit_m_per_s2 = 0.5
  stdout = """
    Natural modes, without dampers
      deck        mode      Hz  modal kg  crest at m  m/s² alone  can walkers excite it?
      bare           1   4.480      4480        14.0       0.115  no
      snow-laden     1   3.737      6440        14.0       0.076  only under less snow
      snow-laden     2  14.947      6440         7.0       0.002  no

    No dampers: no plates are allowed.

    Peak acceleration in m/s², with * where it's over the limit
      rate Hz  bare before  bare after  snow before  snow after
        2.080        0.115       0.115        0.076       0.076
        worst        0.115       0.115        0.076       0.076
    With any part of the snow, the worst is 0.692 m/s² before and 0.692 after.

    FAIL: no design was found that meets the limit of 0.500 m/s², bare and snow-laden.
    The worst is 0.692 m/s², under 51 kg/m of snow, at 2.080 Hz and 14.0 m along the deck (1 walking rate checked).

    """
  expect run_on(entered) == CommandResult { exit_code: 1, stdout }
}

test "part of the snow brings two spans' modes within reach" with scenarios {
  var entered = on_pins(46, [0, 26, 46], stiffness: 2.6e8, mass: 320.0, damping: 1.0)
  entered.deck.snow_kg_per_m = 140.0
  entered.walking.rates_hz = [2.24]
  entered.hardware = plates_at([], 0)
  stdout = """
    Natural modes, without dampers
      deck        mode     Hz  modal kg  crest at m  m/s² alone  can walkers excite it?
      bare           1  2.457      4623        12.3       0.318  no
      bare           2  4.672      3611        36.9       0.240  no
      snow-laden     1  2.049      6645        12.3       0.271  only under less snow
      snow-laden     2  3.896      5190        36.9       0.082  only under less snow
      snow-laden     3  7.878      6084        18.6       0.010  no

    No dampers: no mounting points are listed.

    Peak acceleration in m/s², with * where it's over the limit
      rate Hz  bare before  bare after  snow before  snow after
        2.240        0.314       0.314        0.273       0.273
        worst        0.314       0.314        0.273       0.273
    With any part of the snow, the worst is 2.556 m/s² before and 2.556 after.

    FAIL: no design was found that meets the limit of 0.700 m/s², bare and snow-laden.
    The worst is 2.556 m/s², under 65 kg/m of snow, at 2.240 Hz and 12.2 m along the deck (1 walking rate checked).

    """
  expect run_on(entered) == CommandResult { exit_code: 1, stdout }
}

test "the full snow is worst if only more would bring a resonance" with scenarios {
  var entered = gorge_at([1.8], snow: 140.0)
  entered.hardware = plates_at([14], 24)
  stdout = """
    Natural modes, without dampers
      deck        mode     Hz  modal kg  crest at m  m/s² alone  can walkers excite it?
      bare           1  2.295      4480        14.0       0.127  no
      bare           2  9.182      4480         7.0       0.006  no
      snow-laden     1  1.914      6440        14.0       0.343  no
      snow-laden     2  7.658      6440         7.0       0.006  no

    No dampers: the deck doesn't need any.

    Peak acceleration in m/s², with * where it's over the limit
      rate Hz  bare before  bare after  snow before  snow after
        1.800        0.127       0.127        0.343       0.343
        worst        0.127       0.127        0.343       0.343
    With any part of the snow, the worst is 0.343 m/s² before and 0.343 after.

    PASS: this design meets the limit of 0.700 m/s², bare and snow-laden.
    The worst is 0.343 m/s², snow-laden, at 1.800 Hz and 14.0 m along the deck (1 walking rate checked).

    """
  expect run_on(entered) == CommandResult { stdout }
}

test "the bare deck is worst if all snow takes it further from resonance" with scenarios {
  var entered = gorge_at([2.4], snow: 140.0)
  entered.hardware = plates_at([14], 0)
  stdout = """
    Natural modes, without dampers
      deck        mode     Hz  modal kg  crest at m  m/s² alone  can walkers excite it?
      bare           1  2.295      4480        14.0       0.736  no
      bare           2  9.182      4480         7.0       0.011  no
      snow-laden     1  1.914      6440        14.0       0.133  no
      snow-laden     2  7.658      6440         7.0       0.012  no

    No dampers: no plates are allowed.

    Peak acceleration in m/s², with * where it's over the limit
      rate Hz  bare before  bare after  snow before  snow after
        2.400      * 0.734     * 0.734        0.131       0.131
        worst      * 0.734     * 0.734        0.131       0.131
    With any part of the snow, the worst is 0.734 m/s² before and 0.734 after.

    FAIL: no design was found that meets the limit of 0.700 m/s², bare and snow-laden.
    The worst is 0.734 m/s², bare, at 2.400 Hz and 14.0 m along the deck (1 walking rate checked).

    """
  expect run_on(entered) == CommandResult { exit_code: 1, stdout }
}

test "my own damper is checked unrounded, though it's needless and makes things worse"
    with scenarios {
  var entered = gorge_at([2.1], snow: 0.0)
  entered.limit_m_per_s2 = 0.4
  entered.hardware.dampers = [
    Entry { at_m: 14, plates: 5, spring_n_per_m: 19_250.5, dashpot_n_s_per_m: 130.0 },
  ]
  stdout = """
    Natural modes, without dampers
      deck        mode     Hz  modal kg  crest at m  m/s² alone  can walkers excite it?
      bare           1  2.295      4480        14.0       0.342  no
      bare           2  9.182      4480         7.0       0.008  no
      snow-laden     1  2.295      4480        14.0       0.342  no
      snow-laden     2  9.182      4480         7.0       0.008  no

    Dampers: 5 plates of the 24 allowed, 100 kg in all
      at m  plates   kg  spring N/m  dashpot N·s/m  tuned to Hz  damping %  travel mm
        14       5  100     19250.5            130        2.208        4.7         18

    Peak acceleration in m/s², with * where it's over the limit
      rate Hz  bare before  bare after  snow before  snow after
        2.100        0.342     * 0.468        0.342     * 0.468
        worst        0.342     * 0.468        0.342     * 0.468

    FAIL: this design doesn't meet the limit of 0.400 m/s², bare and snow-laden.
    The worst is 0.468 m/s², bare, at 2.100 Hz and 14.0 m along the deck (1 walking rate checked).

    """
  expect run_on(entered) == CommandResult { exit_code: 1, stdout }
}

test "an empty list of dampers checks the deck alone" with scenarios {
  (limit, exit_code, verdict) =
    each((bridge.Limit(0.7), 1, "FAIL: this design doesn't"), (bridge.Limit(3.146), 0, "PASS"))
  var entered = Bridge { ..gorge(), limit_m_per_s2: limit }
  entered.hardware.dampers = []
  ran = run_on(entered)
  expect ran.exit_code == exit_code and ran.stdout.contains("\n{verdict}")
  expect ran.stdout.contains("\nNo dampers: none were entered.\n")
}

test "the example's dampers, entered in any order, print the example's report" with scenarios {
  var entered = gorge()
  entered.hardware.dampers = gorge_dampers
  expect run_on(entered) == CommandResult { stdout: gorge_report }
}

test "says what's wrong with my own dampers" with scenarios {
  var entered = gorge_at([2.4], snow: 0.0)
  entered.hardware.dampers = [
    Entry { at_m: 15, plates: 6, spring_n_per_m: 24_000.0, dashpot_n_s_per_m: 400.0 },
  ]
  expect run_on(entered) == refusal("the damper at 15.000 m isn't at a listed mounting point")

  entered.hardware.dampers = [
    Entry { at_m: 14, plates: 20, spring_n_per_m: 80_000.0, dashpot_n_s_per_m: 1300.0 },
    Entry { at_m: 21, plates: 5, spring_n_per_m: 20_000.0, dashpot_n_s_per_m: 330.0 },
  ]
  expect run_on(entered) == refusal("the dampers have 25 plates in all, but max_plates is 24")

  part_plates = `[{"at_m": 14, "plates": 2.5, "spring_n_per_m": 24000, "dashpot_n_s_per_m": 400}]`
  expect run_with_field(entered, ["hardware", "dampers"], part_plates)
    == refusal(`"hardware.dampers[0].plates": must be a whole number`)
}

test "a softer deck resonates, between the ends of the tolerance" with scenarios {
  var entered = on_pins(28, [0, 28], stiffness: 4.2e8, mass: 300.0, damping: 1.0)
  entered.walking.rates_hz = [2.3]
  entered.hardware = plates_at([], 0)
  entered.deck.stiffness_tolerance_percent = 10
  entered.limit_m_per_s2 = 1.2
  stdout = """
    Natural modes, without dampers
      deck        mode     Hz  modal kg  crest at m  m/s² alone  can walkers excite it?
      bare           1  2.371      4200        14.0       1.038  only at another stiffness
      bare           2  9.483      4200         7.0       0.010  no
      snow-laden     1  2.371      4200        14.0       1.038  only at another stiffness
      snow-laden     2  9.483      4200         7.0       0.010  no

    No dampers: no mounting points are listed.

    Peak acceleration in m/s², with * where it's over the limit
      rate Hz  bare before  bare after  snow before  snow after
        2.300        1.038       1.038        1.038       1.038
        worst        1.038       1.038        1.038       1.038
    With the stiffness up to 10% off, the worst is 3.355 m/s² before and 3.355 after.

    FAIL: no design was found that meets the limit of 1.200 m/s², bare and snow-laden.
    The worst is 3.355 m/s², bare, 6% softer, at 2.300 Hz and 14.0 m along the deck (1 walking rate checked).

    """
  expect run_on(entered) == CommandResult { exit_code: 1, stdout }
}

test "a deck that's comfortable at its softest needs no dampers" with scenarios {
  var entered = on_pins(24, [0, 24], stiffness: 1.5e8, mass: 150.0, damping: 1.0)
  entered.deck.snow_kg_per_m = 40.0
  entered.walking.rates_hz = [2.0]
  entered.hardware = plates_at([12], 10)
  entered.deck.stiffness_tolerance_percent = 10
  stdout = """
    Natural modes, without dampers
      deck        mode      Hz  modal kg  crest at m  m/s² alone  can walkers excite it?
      bare           1   2.727      1800        12.0       0.254  no
      bare           2  10.908      1800         6.0       0.012  no
      snow-laden     1   2.423      2280        12.0       0.311  no
      snow-laden     2   9.692      2280         6.0       0.012  no

    No dampers: the deck doesn't need any.

    Peak acceleration in m/s², with * where it's over the limit
      rate Hz  bare before  bare after  snow before  snow after
        2.000        0.254       0.254        0.311       0.311
        worst        0.254       0.254        0.311       0.311
    With any part of the snow, the worst is 0.311 m/s² before and 0.311 after.
    With the stiffness up to 10% off, the worst is 0.428 m/s² before and 0.428 after.

    PASS: this design meets the limit of 0.700 m/s², bare and snow-laden.
    The worst is 0.428 m/s², snow-laden, 10% softer, at 2.000 Hz and 12.0 m along the deck (1 walking rate checked).

    """
  expect run_on(entered) == CommandResult { stdout }
}

test "a softer deck resonates under less snow, and brings another mode within reach"
    with scenarios {
  var entered = on_pins(46, [0, 26, 46], stiffness: 2.6e8, mass: 320.0, damping: 1.0)
  entered.deck.snow_kg_per_m = 140.0
  entered.walking.rates_hz = [2.24]
  entered.hardware = plates_at([], 0)
  entered.hardware.dampers = []
  entered.deck.stiffness_tolerance_percent = 9
  stdout = """
    Natural modes, without dampers
      deck        mode     Hz  modal kg  crest at m  m/s² alone  can walkers excite it?
      bare           1  2.457      4623        12.3       0.318  no
      bare           2  4.672      3611        36.9       0.240  only at another stiffness
      bare           3  9.445      4232        18.6       0.009  no
      snow-laden     1  2.049      6645        12.3       0.271  only under less snow
      snow-laden     2  3.896      5190        36.9       0.082  only under less snow
      snow-laden     3  7.878      6084        18.6       0.010  no

    No dampers: none were entered.

    Peak acceleration in m/s², with * where it's over the limit
      rate Hz  bare before  bare after  snow before  snow after
        2.240        0.314       0.314        0.273       0.273
        worst        0.314       0.314        0.273       0.273
    With any part of the snow, the worst is 2.556 m/s² before and 2.556 after.
    With the stiffness up to 9% off, the worst is 2.809 m/s² before and 2.809 after.

    FAIL: this design doesn't meet the limit of 0.700 m/s², bare and snow-laden.
    The worst is 2.809 m/s², under 30 kg/m of snow, 9% softer, at 2.240 Hz and 12.2 m along the deck (1 walking rate checked).

    """
  expect run_on(entered) == CommandResult { exit_code: 1, stdout }
}

test "my own dampers pass as entered, and fail on a softer deck" with scenarios {
  var entered = gorge_at([1.8], snow: 140.0)
  entered.deck.stiffness_tolerance_percent = 10
  entered.hardware.dampers = gorge_dampers
  stdout = """
    Natural modes, without dampers
      deck        mode     Hz  modal kg  crest at m  m/s² alone  can walkers excite it?
      bare           1  2.295      4480        14.0       0.127  no
      bare           2  9.182      4480         7.0       0.006  no
      snow-laden     1  1.914      6440        14.0       0.343  no
      snow-laden     2  7.658      6440         7.0       0.006  no

    Dampers: 5 plates of the 24 allowed, 100 kg in all
      at m  plates  kg  spring N/m  dashpot N·s/m  tuned to Hz  damping %  travel mm
      10.5       2  40        5740           54.6        1.907        5.7         40
        14       2  40        7327          71.62        2.154        6.6         16
      17.5       1  20        4395          19.26        2.359        3.2         10

    Peak acceleration in m/s², with * where it's over the limit
      rate Hz  bare before  bare after  snow before  snow after
        1.800        0.127       0.140        0.343       0.487
        worst        0.127       0.140        0.343       0.487
    With any part of the snow, the worst is 0.343 m/s² before and 0.487 after.
    With the stiffness up to 10% off, the worst is 1.618 m/s² before and 0.947 after.

    FAIL: this design doesn't meet the limit of 0.700 m/s², bare and snow-laden.
    The worst is 0.947 m/s², under 124 kg/m of snow, 10% softer, at 1.800 Hz and 14.0 m along the deck (1 walking rate checked).

    """
  expect run_on(entered) == CommandResult { exit_code: 1, stdout }
}

test "my own damper passes, and is worst on the stiffest deck" with scenarios {
  var entered = gorge_at([2.4], snow: 0.0)
  entered.deck.stiffness_tolerance_percent = 5
  entered.hardware.dampers = [
    Entry { at_m: 14, plates: 6, spring_n_per_m: 24_000.0, dashpot_n_s_per_m: 400.0 },
  ]
  stdout = """
    Natural modes, without dampers
      deck        mode     Hz  modal kg  crest at m  m/s² alone  can walkers excite it?
      bare           1  2.295      4480        14.0       0.736  no
      bare           2  9.182      4480         7.0       0.011  no
      snow-laden     1  2.295      4480        14.0       0.736  no
      snow-laden     2  9.182      4480         7.0       0.011  no

    Dampers: 6 plates of the 24 allowed, 120 kg in all
      at m  plates   kg  spring N/m  dashpot N·s/m  tuned to Hz  damping %  travel mm
        14       6  120       24000            400        2.251       11.8         10

    Peak acceleration in m/s², with * where it's over the limit
      rate Hz  bare before  bare after  snow before  snow after
        2.400      * 0.734       0.507      * 0.734       0.507
        worst      * 0.734       0.507      * 0.734       0.507
    With the stiffness up to 5% off, the worst is 1.435 m/s² before and 0.568 after.

    PASS: this design meets the limit of 0.700 m/s², bare and snow-laden.
    The worst is 0.568 m/s², bare, 5% stiffer, at 2.400 Hz and 14.0 m along the deck (1 walking rate checked).

    """
  expect run_on(entered) == CommandResult { stdout }
}

test "another stiffness isn't named if its worst prints no higher" with scenarios {
  var entered = gorge_within(3)
  entered.hardware.dampers = []
  ran = run_on(entered)
  expect ran.stdout.contains("up to 3% off, the worst is 3.146 m/s² before and 3.146 after.")
  expect ran.stdout.contains("The worst is 3.146 m/s², bare, at 2.296 Hz")
}

test "a step changes nothing for a deck that needs no dampers" with scenarios {
  var entered = on_pins(22, [0, 22], stiffness: 1.6e8, mass: 180.0, damping: 1.0)
  entered.deck.snow_kg_per_m = 50.0
  entered.walking.rates_hz = [2.0]
  entered.hardware = plates_at([11], 10)
  entered.hardware.spring_step_n_per_m = 1
  stdout = """
    Natural modes, without dampers
      deck        mode      Hz  modal kg  crest at m  m/s² alone  can walkers excite it?
      bare           1   3.060      1980        11.0       0.191  no
      bare           2  12.240      1980         5.5       0.009  no
      snow-laden     1   2.707      2530        11.0       0.185  no
      snow-laden     2  10.828      2530         5.5       0.009  no

    No dampers: the deck doesn't need any.

    Peak acceleration in m/s², with * where it's over the limit
      rate Hz  bare before  bare after  snow before  snow after
        2.000        0.191       0.191        0.184       0.184
        worst        0.191       0.191        0.184       0.184
    With any part of the snow, the worst is 0.191 m/s² before and 0.191 after.

    PASS: this design meets the limit of 0.700 m/s², bare and snow-laden.
    The worst is 0.191 m/s², bare, at 2.000 Hz and 11.0 m along the deck (1 walking rate checked).

    """
  expect run_on(entered) == CommandResult { stdout }
}

test "a step changes nothing if no plates are allowed" with scenarios {
  var entered = gorge_at([2.25], snow: 0.0)
  entered.hardware = plates_at([10.5, 14], 0)
  entered.hardware.spring_step_n_per_m = 1_000_000
  stdout = """
    Natural modes, without dampers
      deck        mode     Hz  modal kg  crest at m  m/s² alone  can walkers excite it?
      bare           1  2.295      4480        14.0       1.393  no
      bare           2  9.182      4480         7.0       0.009  no
      snow-laden     1  2.295      4480        14.0       1.393  no
      snow-laden     2  9.182      4480         7.0       0.009  no

    No dampers: no plates are allowed.

    Peak acceleration in m/s², with * where it's over the limit
      rate Hz  bare before  bare after  snow before  snow after
        2.250      * 1.393     * 1.393      * 1.393     * 1.393
        worst      * 1.393     * 1.393      * 1.393     * 1.393

    FAIL: no design was found that meets the limit of 0.700 m/s², bare and snow-laden.
    The worst is 1.393 m/s², bare, at 2.250 Hz and 14.0 m along the deck (1 walking rate checked).

    """
  expect run_on(entered) == CommandResult { exit_code: 1, stdout }
}

test "my own dampers are checked as entered, on a step or not" with scenarios {
  var entered = gorge_at([2.3], snow: 0.0)
  entered.hardware = plates_at([10.5, 14], 24)
  entered.deck.stiffness_tolerance_percent = 5
  entered.hardware.spring_step_n_per_m = 500
  entered.hardware.dampers = [
    Entry { at_m: 14, plates: 3, spring_n_per_m: 12_500.0, dashpot_n_s_per_m: 150.0 },
    Entry { at_m: 10.5, plates: 2, spring_n_per_m: 7327.5, dashpot_n_s_per_m: 90.0 },
  ]
  stdout = """
    Natural modes, without dampers
      deck        mode     Hz  modal kg  crest at m  m/s² alone  can walkers excite it?
      bare           1  2.295      4480        14.0       3.091  only at another stiffness
      bare           2  9.182      4480         7.0       0.010  no
      snow-laden     1  2.295      4480        14.0       3.091  only at another stiffness
      snow-laden     2  9.182      4480         7.0       0.010  no

    Dampers: 5 plates of the 24 allowed, 100 kg in all
      at m  plates  kg  spring N/m  dashpot N·s/m  tuned to Hz  damping %  travel mm
      10.5       2  40      7327.5             90        2.154        8.3         11
        14       3  60       12500            150        2.297        8.7         14

    Peak acceleration in m/s², with * where it's over the limit
      rate Hz  bare before  bare after  snow before  snow after
        2.300      * 3.090       0.511      * 3.090       0.511
        worst      * 3.090       0.511      * 3.090       0.511
    With the stiffness up to 5% off, the worst is 3.146 m/s² before and 0.511 after.

    PASS: this design meets the limit of 0.700 m/s², bare and snow-laden.
    The worst is 0.511 m/s², bare, at 2.300 Hz and 14.0 m along the deck (1 walking rate checked).

    """
  expect run_on(entered) == CommandResult { stdout }
}

const step_field: [Str] = ["hardware", "spring_step_n_per_m"]

test "a null step is no step" with scenarios {
  expect run_with_field(gorge(), step_field, "null") == CommandResult { stdout: gorge_report }
}

test "says what's wrong with a step, even with my own dampers" with scenarios {
  var entered = gorge_at([2.3], snow: 0.0)
  entered.hardware = plates_at([10.5, 14], 24)
  out_of_range = refusal(`"hardware.spring_step_n_per_m": must be 1 to 1000000`)
  expect run_with_field(entered, step_field, "0") == out_of_range
  expect run_with_field(entered, step_field, "12.5")
    == refusal(`"hardware.spring_step_n_per_m": must be a whole number`)

  entered.hardware.dampers = [
    Entry { at_m: 14, plates: 3, spring_n_per_m: 12_500.0, dashpot_n_s_per_m: 150.0 },
  ]
  expect run_with_field(entered, step_field, "1000001") == out_of_range
}

test "five plates pass on one step, where the eight that are allowed wouldn't" with scenarios {
  stdout = """
    Natural modes, without dampers
      deck        mode     Hz  modal kg  crest at m  m/s² alone  can walkers excite it?
      bare           1  2.439      1920         6.0       3.820  no
      bare           2  9.757      1920         3.0       0.022  no
      snow-laden     1  2.439      1920         6.0       3.820  no
      snow-laden     2  9.757      1920         3.0       0.022  no

    Dampers: 5 plates of the 8 allowed, 25 kg in all
      at m  plates  kg  spring N/m  dashpot N·s/m  tuned to Hz  damping %  travel mm
         6       5  25        5000          14.14        2.251        2.0         73

    Peak acceleration in m/s², with * where it's over the limit
      rate Hz  bare before  bare after  snow before  snow after
        1.600        0.198       0.202        0.198       0.202
        2.000        0.357       0.400        0.357       0.400
        2.400      * 3.819       1.179      * 3.819       1.179
        worst      * 3.819       1.179      * 3.819       1.179

    PASS: this design meets the limit of 1.500 m/s², bare and snow-laden.
    The worst is 1.179 m/s², bare, at 2.400 Hz and 6.0 m along the deck (166 walking rates checked).

    """
  expect run_on(on_coarse_springs([6], 8)) == CommandResult { stdout }
}
