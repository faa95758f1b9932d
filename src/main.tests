// These tests run the real main on a simulated machine. They cover its input, its exit codes and
// the search's reports. Those in command/ use the same helpers, and have a file for each other
// subject.
import json
import server/scenarios { CommandResult, run_command, start_command }
import ./bridge { Bridge }
import ./samples { gorge, gorge_at, pinned, plates_at }

const gorge_json: Str = embed "../examples/gorge.json"
pub const gorge_report: Str = embed "../examples/gorge.txt"
const lookout_json: Str = embed "../examples/lookout.json"

const too_soft =
  "the deck has too many spans, or is too soft, to analyze: check that its stiffness is in N·m²"

fn run_with(arguments: Str, input: Str = "", files: [(Str, [u8])] = []) -> CommandResult {
  var ran = CommandResult {}
  scenarios.run(main, autostart: false, files: files, () => ran = run_command(arguments, input))
  ran
}

pub fn run_on(entered: Bridge) -> CommandResult { run_with("-", json.encode(entered)) }

// Sets one field to some JSON that a Bridge can't hold, or wouldn't write.
pub fn run_with_field(entered: Bridge, path: [Str], value: Str) -> CommandResult {
  var input = json.decode<json.Tree>(json.encode(entered))
  expect input.put_at(path, json.decode<json.Tree>(value))
  run_with("-", input.json())
}

pub fn refusal(message: Str) -> CommandResult {
  CommandResult { exit_code: 2, stderr: "footbridge: {message}\n" }
}

test "prints the example's report" with scenarios {
  expect run_with("gorge.json", files: [("gorge.json", gorge_json)])
    == CommandResult { stdout: gorge_report }
}

test "reads a cantilever from a file in another folder" with scenarios {
  stdout = """
    Natural modes, without dampers
      deck        mode      Hz  modal kg  crest at m  m/s² alone  can walkers excite it?
      bare           1   2.218      1360        17.0       7.929  no
      bare           2  13.902      1360        17.0       0.012  no
      snow-laden     1   2.218      1360        17.0       7.929  no
      snow-laden     2  13.902      1360        17.0       0.012  no

    Dampers: 3 plates of the 10 allowed, 60 kg in all
      at m  plates  kg  spring N/m  dashpot N·s/m  tuned to Hz  damping %  travel mm
        17       3  60       11000            130        2.155        8.0         24

    Peak acceleration in m/s², with * where it's over the limit
      rate Hz  bare before  bare after  snow before  snow after
        2.200      * 7.927     * 0.781      * 7.927     * 0.781
        worst      * 7.927     * 0.781      * 7.927     * 0.781

    FAIL: this design doesn't meet the limit of 0.700 m/s², bare and snow-laden.
    The worst is 0.781 m/s², bare, at 2.200 Hz and 17.0 m along the deck (1 walking rate checked).

    """
  expect run_with("bridges/lookout.json", files: [("bridges/lookout.json", lookout_json)])
    == CommandResult { exit_code: 1, stdout }
}

test "reports the very design that passed, when a plate fewer wouldn't" with scenarios {
  var entered = gorge_at([1.6, 2.4], snow: 0.0)
  entered.hardware = bridge.Hardware { mounting_points_m: [14], plate_kg: 0.5, max_plates: 100 }
  stdout = """
    Natural modes, without dampers
      deck        mode     Hz  modal kg  crest at m  m/s² alone  can walkers excite it?
      bare           1  2.295      4480        14.0       3.146  yes, at 2.295 Hz
      bare           2  9.182      4480         7.0       0.011  no
      snow-laden     1  2.295      4480        14.0       3.146  yes, at 2.295 Hz
      snow-laden     2  9.182      4480         7.0       0.011  no

    Dampers: 99 plates of the 100 allowed, 49.5 kg in all
      at m  plates    kg  spring N/m  dashpot N·s/m  tuned to Hz  damping %  travel mm
        14      99  49.5       10190          94.39        2.284        6.6         24

    Peak acceleration in m/s², with * where it's over the limit
      rate Hz  bare before  bare after  snow before  snow after
        1.600        0.092       0.094        0.092       0.094
        2.296      * 3.146       0.626      * 3.146       0.626
        2.384      * 0.848       0.700      * 0.848       0.700
        2.400      * 0.734       0.693      * 0.734       0.693
        worst      * 3.146       0.700      * 3.146       0.700

    PASS: this design meets the limit of 0.700 m/s², bare and snow-laden.
    The worst is 0.700 m/s², bare, at 2.384 Hz and 14.0 m along the deck (168 walking rates checked).

    """
  expect run_on(entered) == CommandResult { stdout }
}

test "exits with 1 and shows its best try when the plates run out" with scenarios {
  var entered = gorge()
  entered.hardware.max_plates = 1
  ran = run_on(entered)
  expect ran.exit_code == 1 and ran.stderr == ""
  expect ran.stdout.contains("Dampers: 1 plate of the 1 allowed, 20 kg in all")
  expect ran.stdout.contains("FAIL: no design was found") and not ran.stdout.contains("PASS")
}

test "says why there are no dampers" with scenarios {
  (entered, exit_code, why) = each(
    (Bridge { ..gorge(), limit_m_per_s2: 3.146 }, 0, "the deck doesn't need any"),
    (
      Bridge { ..gorge(), hardware: plates_at([7, 10.5, 14, 17.5, 21], 0) },
      1,
      "no plates are allowed",
    ),
    (Bridge { ..gorge(), hardware: plates_at([], 24) }, 1, "no mounting points are listed"),
    (Bridge { ..gorge(), hardware: plates_at([28], 24) }, 1, "none that were tried"),
  )
  ran = run_on(entered)
  expect ran.exit_code == exit_code and ran.stdout.contains("No dampers: {why}")
}

test "points that are all over supports get no dampers" with scenarios {
  var entered = gorge_at([2.25], snow: 0.0)
  entered.hardware = plates_at([0, 28], 24)
  stdout = """
    Natural modes, without dampers
      deck        mode     Hz  modal kg  crest at m  m/s² alone  can walkers excite it?
      bare           1  2.295      4480        14.0       1.393  no
      bare           2  9.182      4480         7.0       0.009  no
      snow-laden     1  2.295      4480        14.0       1.393  no
      snow-laden     2  9.182      4480         7.0       0.009  no

    No dampers: none that were tried at the mounting points lower the worst acceleration by 1%.

    Peak acceleration in m/s², with * where it's over the limit
      rate Hz  bare before  bare after  snow before  snow after
        2.250      * 1.393     * 1.393      * 1.393     * 1.393
        worst      * 1.393     * 1.393      * 1.393     * 1.393

    FAIL: no design was found that meets the limit of 0.700 m/s², bare and snow-laden.
    The worst is 1.393 m/s², bare, at 2.250 Hz and 14.0 m along the deck (1 walking rate checked).

    """
  expect run_on(entered) == CommandResult { exit_code: 1, stdout }
}

test "a third harmonic shakes a stiff deck" with scenarios {
  var entered = gorge_at([2.04], snow: 0.0)
  entered.deck.stiffness_n_m2 = 3e9
  entered.walking.harmonics_n = [280.0, 0.0, 100.0]
  entered.hardware = plates_at([14], 0)
  stdout = """
    Natural modes, without dampers
      deck        mode     Hz  modal kg  crest at m  m/s² alone  can walkers excite it?
      bare           1  6.135      4480        14.0       1.091  no
      snow-laden     1  6.135      4480        14.0       1.091  no

    No dampers: no plates are allowed.

    Peak acceleration in m/s², with * where it's over the limit
      rate Hz  bare before  bare after  snow before  snow after
        2.040      * 1.091     * 1.091      * 1.091     * 1.091
        worst      * 1.091     * 1.091      * 1.091     * 1.091

    FAIL: no design was found that meets the limit of 0.700 m/s², bare and snow-laden.
    The worst is 1.091 m/s², bare, at 2.040 Hz and 14.0 m along the deck (1 walking rate checked).

    """
  expect run_on(entered) == CommandResult { exit_code: 1, stdout }
}

test "an acceleration that's just over the limit doesn't print as the limit" with scenarios {
  // At 1.6 Hz, the snow-laden deck reaches 0.1175.
  var entered = gorge_at([1.6], snow: 140.0)
  entered.limit_m_per_s2 = 0.117
  entered.hardware.max_plates = 0
  ran = run_on(entered)
  expect ran.exit_code == 1 and ran.stdout.contains("* 0.118")
  expect ran.stdout.contains("The worst is 0.118 m/s², snow-laden, at 1.600 Hz and 14.0 m")
}

test "says what's wrong with its input" with scenarios {
  expect run_with("x") == refusal(`"x": no such file or folder`)
  expect run_with_field(gorge(), ["deck", "damping_percent"], "0.01")
    == refusal(`"deck.damping_percent": must be 0.1 to 50`)
  expect run_on(Bridge { ..gorge(), hardware: plates_at([7, 10.5, 14, 17.5, 7], 24) })
    == refusal("the mounting point at 7.000 m is listed twice")
  expect run_with_field(gorge(), ["deck", "stiffness_n_m2"], "4.2") == refusal(too_soft)
}

test "refuses a deck on one pin, a misspelled field and a stiffness in the wrong units"
    with scenarios {
  var entered = gorge_at([2.25], snow: 0.0)
  entered.hardware = plates_at([14], 24)
  expect run_on(Bridge { ..entered, deck: bridge.Deck { ..entered.deck, supports: [pinned(0)] } })
    == refusal("the deck needs two supports, or one that's clamped")

  misspelled = run_with_field(entered, ["deck", "stiffness_tolerance"], "10")
  expect misspelled.exit_code == 2 and misspelled.stdout == ""
  expect misspelled.stderr.ends_with("Did you mean stiffness_tolerance_percent?\n")

  expect run_with_field(entered, ["deck", "stiffness_n_m2"], "4.2") == refusal(too_soft)
}

test "says when its output is lost" with scenarios {
  scenarios.run(main, autostart: false, files: [("gorge.json", gorge_json)], () => {
    process = start_command("gorge.json")
    process.close_output()
    expect process.wait_for_exit(1m) == 3
  })
}
