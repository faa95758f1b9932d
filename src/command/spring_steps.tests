// What the command prints when the springs come in steps.
import server/scenarios { CommandResult }
import ../bridge { Entry }
import ../main { gorge_report, refusal, run_on, run_with_field }
import ../samples { gorge, gorge_at, on_coarse_springs, on_pins, plates_at }

const step_field: [Str] = ["hardware", "spring_step_n_per_m"]

test "five plates pass on one step, where the eight that are allowed wouldn't" with scenarios {
  stdout = """
    Natural modes, without dampers
      deck        mode     Hz  modal kg  crest at m  m/s² alone  can walkers excite it?
      bare           1  2.439      1920         6.0       3.820  no
      bare           2  9.757      1920         3.0       0.022  no
      snow-laden     1  2.439      1920         6.0       3.820  no
      snow-laden     2  9.757      1920         3.0       0.022  no

    Dampers: 5 plates of the 8 allowed, 25 kg in all
      at m  plates  kg  spring N/m  dashpot N·s/m  tuned to Hz  damping %  travel mm
         6       5  25        5000          14.14        2.251        2.0         73

    Peak acceleration in m/s², with * where it's over the limit
      rate Hz  bare before  bare after  snow before  snow after
        1.600        0.198       0.202        0.198       0.202
        2.000        0.357       0.400        0.357       0.400
        2.400      * 3.819       1.179      * 3.819       1.179
        worst      * 3.819       1.179      * 3.819       1.179

    PASS: this design meets the limit of 1.500 m/s², bare and snow-laden.
    The worst is 1.179 m/s², bare, at 2.400 Hz and 6.0 m along the deck (166 walking rates checked).

    """
  expect run_on(on_coarse_springs([6], 8)) == CommandResult { stdout }
}

test "a step changes nothing for a deck that needs no dampers" with scenarios {
  var entered = on_pins(22, [0, 22], stiffness: 1.6e8, mass: 180.0, damping: 1.0)
  entered.deck.snow_kg_per_m = 50.0
  entered.walking.rates_hz = [2.0]
  entered.hardware = plates_at([11], 10)
  entered.hardware.spring_step_n_per_m = 1
  stdout = """
    Natural modes, without dampers
      deck        mode      Hz  modal kg  crest at m  m/s² alone  can walkers excite it?
      bare           1   3.060      1980        11.0       0.191  no
      bare           2  12.240      1980         5.5       0.009  no
      snow-laden     1   2.707      2530        11.0       0.185  no
      snow-laden     2  10.828      2530         5.5       0.009  no

    No dampers: the deck doesn't need any.

    Peak acceleration in m/s², with * where it's over the limit
      rate Hz  bare before  bare after  snow before  snow after
        2.000        0.191       0.191        0.184       0.184
        worst        0.191       0.191        0.184       0.184
    With any part of the snow, the worst is 0.191 m/s² before and 0.191 after.

    PASS: this design meets the limit of 0.700 m/s², bare and snow-laden.
    The worst is 0.191 m/s², bare, at 2.000 Hz and 11.0 m along the deck (1 walking rate checked).

    """
  expect run_on(entered) == CommandResult { stdout }
}

test "a step changes nothing if no plates are allowed" with scenarios {
  var entered = gorge_at([2.25], snow: 0.0)
  entered.hardware = plates_at([10.5, 14], 0)
  entered.hardware.spring_step_n_per_m = 1_000_000
  stdout = """
    Natural modes, without dampers
      deck        mode     Hz  modal kg  crest at m  m/s² alone  can walkers excite it?
      bare           1  2.295      4480        14.0       1.393  no
      bare           2  9.182      4480         7.0       0.009  no
      snow-laden     1  2.295      4480        14.0       1.393  no
      snow-laden     2  9.182      4480         7.0       0.009  no

    No dampers: no plates are allowed.

    Peak acceleration in m/s², with * where it's over the limit
      rate Hz  bare before  bare after  snow before  snow after
        2.250      * 1.393     * 1.393      * 1.393     * 1.393
        worst      * 1.393     * 1.393      * 1.393     * 1.393

    FAIL: no design was found that meets the limit of 0.700 m/s², bare and snow-laden.
    The worst is 1.393 m/s², bare, at 2.250 Hz and 14.0 m along the deck (1 walking rate checked).

    """
  expect run_on(entered) == CommandResult { exit_code: 1, stdout }
}

test "my own dampers are checked as entered, on a step or not" with scenarios {
  var entered = gorge_at([2.3], snow: 0.0)
  entered.hardware = plates_at([10.5, 14], 24)
  entered.deck.stiffness_tolerance_percent = 5
  entered.hardware.spring_step_n_per_m = 500
  entered.hardware.dampers = [
    Entry { at_m: 14, plates: 3, spring_n_per_m: 12_500.0, dashpot_n_s_per_m: 150.0 },
    Entry { at_m: 10.5, plates: 2, spring_n_per_m: 7327.5, dashpot_n_s_per_m: 90.0 },
  ]
  stdout = """
    Natural modes, without dampers
      deck        mode     Hz  modal kg  crest at m  m/s² alone  can walkers excite it?
      bare           1  2.295      4480        14.0       3.091  only at another stiffness
      bare           2  9.182      4480         7.0       0.010  no
      snow-laden     1  2.295      4480        14.0       3.091  only at another stiffness
      snow-laden     2  9.182      4480         7.0       0.010  no

    Dampers: 5 plates of the 24 allowed, 100 kg in all
      at m  plates  kg  spring N/m  dashpot N·s/m  tuned to Hz  damping %  travel mm
      10.5       2  40      7327.5             90        2.154        8.3         11
        14       3  60       12500            150        2.297        8.7         14

    Peak acceleration in m/s², with * where it's over the limit
      rate Hz  bare before  bare after  snow before  snow after
        2.300      * 3.090       0.511      * 3.090       0.511
        worst      * 3.090       0.511      * 3.090       0.511
    With the stiffness up to 5% off, the worst is 3.146 m/s² before and 0.511 after.

    PASS: this design meets the limit of 0.700 m/s², bare and snow-laden.
    The worst is 0.511 m/s², bare, at 2.300 Hz and 14.0 m along the deck (1 walking rate checked).

    """
  expect run_on(entered) == CommandResult { stdout }
}

test "a null step is no step" with scenarios {
  expect run_with_field(gorge(), step_field, "null") == CommandResult { stdout: gorge_report }
}

test "says what's wrong with a step, even with my own dampers" with scenarios {
  var entered = gorge_at([2.3], snow: 0.0)
  entered.hardware = plates_at([10.5, 14], 24)
  out_of_range = refusal(`"hardware.spring_step_n_per_m": must be 1 to 1000000`)
  expect run_with_field(entered, step_field, "0") == out_of_range
  expect run_with_field(entered, step_field, "12.5")
    == refusal(`"hardware.spring_step_n_per_m": must be a whole number`)

  entered.hardware.dampers = [
    Entry { at_m: 14, plates: 3, spring_n_per_m: 12_500.0, dashpot_n_s_per_m: 150.0 },
  ]
  expect run_with_field(entered, step_field, "1000001") == out_of_range
}
