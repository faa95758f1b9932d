// What the command prints about a tolerance on the deck's stiffness.
import server/scenarios { CommandResult }
import ../bridge { Entry }
import ../main { run_on }
import ../samples { gorge_at, gorge_dampers, gorge_within, on_pins, plates_at }

test "a softer deck resonates, between the ends of the tolerance" with scenarios {
  var entered = on_pins(28, [0, 28], stiffness: 4.2e8, mass: 300.0, damping: 1.0)
  entered.walking.rates_hz = [2.3]
  entered.hardware = plates_at([], 0)
  entered.deck.stiffness_tolerance_percent = 10
  entered.limit_m_per_s2 = 1.2
  stdout = """
    Natural modes, without dampers
      deck        mode     Hz  modal kg  crest at m  m/s² alone  can walkers excite it?
      bare           1  2.371      4200        14.0       1.038  only at another stiffness
      bare           2  9.483      4200         7.0       0.010  no
      snow-laden     1  2.371      4200        14.0       1.038  only at another stiffness
      snow-laden     2  9.483      4200         7.0       0.010  no

    No dampers: no mounting points are listed.

    Peak acceleration in m/s², with * where it's over the limit
      rate Hz  bare before  bare after  snow before  snow after
        2.300        1.038       1.038        1.038       1.038
        worst        1.038       1.038        1.038       1.038
    With the stiffness up to 10% off, the worst is 3.355 m/s² before and 3.355 after.

    FAIL: no design was found that meets the limit of 1.200 m/s², bare and snow-laden.
    The worst is 3.355 m/s², bare, 6% softer, at 2.300 Hz and 14.0 m along the deck (1 walking rate checked).

    """
  expect run_on(entered) == CommandResult { exit_code: 1, stdout }
}

test "a softer deck resonates under less snow, and brings another mode within reach"
    with scenarios {
  var entered = on_pins(46, [0, 26, 46], stiffness: 2.6e8, mass: 320.0, damping: 1.0)
  entered.deck.snow_kg_per_m = 140.0
  entered.walking.rates_hz = [2.24]
  entered.hardware = plates_at([], 0)
  entered.hardware.dampers = []
  entered.deck.stiffness_tolerance_percent = 9
  stdout = """
    Natural modes, without dampers
      deck        mode     Hz  modal kg  crest at m  m/s² alone  can walkers excite it?
      bare           1  2.457      4623        12.3       0.318  no
      bare           2  4.672      3611        36.9       0.240  only at another stiffness
      bare           3  9.445      4232        18.6       0.009  no
      snow-laden     1  2.049      6645        12.3       0.271  only under less snow
      snow-laden     2  3.896      5190        36.9       0.082  only under less snow
      snow-laden     3  7.878      6084        18.6       0.010  no

    No dampers: none were entered.

    Peak acceleration in m/s², with * where it's over the limit
      rate Hz  bare before  bare after  snow before  snow after
        2.240        0.314       0.314        0.273       0.273
        worst        0.314       0.314        0.273       0.273
    With any part of the snow, the worst is 2.556 m/s² before and 2.556 after.
    With the stiffness up to 9% off, the worst is 2.809 m/s² before and 2.809 after.

    FAIL: this design doesn't meet the limit of 0.700 m/s², bare and snow-laden.
    The worst is 2.809 m/s², under 30 kg/m of snow, 9% softer, at 2.240 Hz and 12.2 m along the deck (1 walking rate checked).

    """
  expect run_on(entered) == CommandResult { exit_code: 1, stdout }
}

test "a deck that's comfortable at its softest needs no dampers" with scenarios {
  var entered = on_pins(24, [0, 24], stiffness: 1.5e8, mass: 150.0, damping: 1.0)
  entered.deck.snow_kg_per_m = 40.0
  entered.walking.rates_hz = [2.0]
  entered.hardware = plates_at([12], 10)
  entered.deck.stiffness_tolerance_percent = 10
  stdout = """
    Natural modes, without dampers
      deck        mode      Hz  modal kg  crest at m  m/s² alone  can walkers excite it?
      bare           1   2.727      1800        12.0       0.254  no
      bare           2  10.908      1800         6.0       0.012  no
      snow-laden     1   2.423      2280        12.0       0.311  no
      snow-laden     2   9.692      2280         6.0       0.012  no

    No dampers: the deck doesn't need any.

    Peak acceleration in m/s², with * where it's over the limit
      rate Hz  bare before  bare after  snow before  snow after
        2.000        0.254       0.254        0.311       0.311
        worst        0.254       0.254        0.311       0.311
    With any part of the snow, the worst is 0.311 m/s² before and 0.311 after.
    With the stiffness up to 10% off, the worst is 0.428 m/s² before and 0.428 after.

    PASS: this design meets the limit of 0.700 m/s², bare and snow-laden.
    The worst is 0.428 m/s², snow-laden, 10% softer, at 2.000 Hz and 12.0 m along the deck (1 walking rate checked).

    """
  expect run_on(entered) == CommandResult { stdout }
}

test "another stiffness isn't named if its worst prints no higher" with scenarios {
  var entered = gorge_within(3)
  entered.hardware.dampers = []
  ran = run_on(entered)
  expect ran.stdout.contains("up to 3% off, the worst is 3.146 m/s² before and 3.146 after.")
  expect ran.stdout.contains("The worst is 3.146 m/s², bare, at 2.296 Hz")
}

test "my own dampers pass as entered, and fail on a softer deck" with scenarios {
  var entered = gorge_at([1.8], snow: 140.0)
  entered.deck.stiffness_tolerance_percent = 10
  entered.hardware.dampers = gorge_dampers
  stdout = """
    Natural modes, without dampers
      deck        mode     Hz  modal kg  crest at m  m/s² alone  can walkers excite it?
      bare           1  2.295      4480        14.0       0.127  no
      bare           2  9.182      4480         7.0       0.006  no
      snow-laden     1  1.914      6440        14.0       0.343  no
      snow-laden     2  7.658      6440         7.0       0.006  no

    Dampers: 5 plates of the 24 allowed, 100 kg in all
      at m  plates  kg  spring N/m  dashpot N·s/m  tuned to Hz  damping %  travel mm
      10.5       2  40        5740           54.6        1.907        5.7         40
        14       2  40        7327          71.62        2.154        6.6         16
      17.5       1  20        4395          19.26        2.359        3.2         10

    Peak acceleration in m/s², with * where it's over the limit
      rate Hz  bare before  bare after  snow before  snow after
        1.800        0.127       0.140        0.343       0.487
        worst        0.127       0.140        0.343       0.487
    With any part of the snow, the worst is 0.343 m/s² before and 0.487 after.
    With the stiffness up to 10% off, the worst is 1.618 m/s² before and 0.947 after.

    FAIL: this design doesn't meet the limit of 0.700 m/s², bare and snow-laden.
    The worst is 0.947 m/s², under 124 kg/m of snow, 10% softer, at 1.800 Hz and 14.0 m along the deck (1 walking rate checked).

    """
  expect run_on(entered) == CommandResult { exit_code: 1, stdout }
}

test "my own damper passes, and is worst on the stiffest deck" with scenarios {
  var entered = gorge_at([2.4], snow: 0.0)
  entered.deck.stiffness_tolerance_percent = 5
  entered.hardware.dampers = [
    Entry { at_m: 14, plates: 6, spring_n_per_m: 24_000.0, dashpot_n_s_per_m: 400.0 },
  ]
  stdout = """
    Natural modes, without dampers
      deck        mode     Hz  modal kg  crest at m  m/s² alone  can walkers excite it?
      bare           1  2.295      4480        14.0       0.736  no
      bare           2  9.182      4480         7.0       0.011  no
      snow-laden     1  2.295      4480        14.0       0.736  no
      snow-laden     2  9.182      4480         7.0       0.011  no

    Dampers: 6 plates of the 24 allowed, 120 kg in all
      at m  plates   kg  spring N/m  dashpot N·s/m  tuned to Hz  damping %  travel mm
        14       6  120       24000            400        2.251       11.8         10

    Peak acceleration in m/s², with * where it's over the limit
      rate Hz  bare before  bare after  snow before  snow after
        2.400      * 0.734       0.507      * 0.734       0.507
        worst      * 0.734       0.507      * 0.734       0.507
    With the stiffness up to 5% off, the worst is 1.435 m/s² before and 0.568 after.

    PASS: this design meets the limit of 0.700 m/s², bare and snow-laden.
    The worst is 0.568 m/s², bare, 5% stiffer, at 2.400 Hz and 14.0 m along the deck (1 walking rate checked).

    """
  expect run_on(entered) == CommandResult { stdout }
}
