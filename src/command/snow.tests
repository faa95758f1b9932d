// What the command prints about part of the snow.
import server/scenarios { CommandResult }
import ../main { run_on }
import ../samples { gorge_at, on_pins, plates_at }

test "part of the snow brings a light deck to resonance" with scenarios {
  var entered = on_pins(24, [0, 24], stiffness: 1.5e8, mass: 150.0, damping: 1.0)
  entered.deck.snow_kg_per_m = 330.0
  entered.walking.rates_hz = [2.1]
  entered.hardware = plates_at([12], 0)
  stdout = """
    Natural modes, without dampers
      deck        mode      Hz  modal kg  crest at m  m/s² alone  can walkers excite it?
      bare           1   2.727      1800        12.0       0.294  no
      bare           2  10.908      1800         6.0       0.013  no
      snow-laden     1   1.524      5760        12.0       0.117  only under less snow
      snow-laden     2   6.098      5760         6.0       0.018  no

    No dampers: no plates are allowed.

    Peak acceleration in m/s², with * where it's over the limit
      rate Hz  bare before  bare after  snow before  snow after
        2.100        0.294       0.294        0.114       0.114
        worst        0.294       0.294        0.114       0.114
    With any part of the snow, the worst is 4.642 m/s² before and 4.642 after.

    FAIL: no design was found that meets the limit of 0.700 m/s², bare and snow-laden.
    The worst is 4.642 m/s², under 103 kg/m of snow, at 2.100 Hz and 12.0 m along the deck (1 walking rate checked).

    """
  expect run_on(entered) == CommandResult { exit_code: 1, stdout }
}

test "part of the snow brings a mode to the second harmonic" with scenarios {
  var entered = on_pins(28, [0, 28], stiffness: 1.6e9, mass: 320.0, damping: 1.0)
  entered.deck.snow_kg_per_m = 140.0
  entered.walking.rates_hz = [2.08]
  entered.hardware = plates_at([14], 0)
  entered.limit_m_per_s2 = 0.5
  stdout = """
    Natural modes, without dampers
      deck        mode      Hz  modal kg  crest at m  m/s² alone  can walkers excite it?
      bare           1   4.480      4480        14.0       0.115  no
      snow-laden     1   3.737      6440        14.0       0.076  only under less snow
      snow-laden     2  14.947      6440         7.0       0.002  no

    No dampers: no plates are allowed.

    Peak acceleration in m/s², with * where it's over the limit
      rate Hz  bare before  bare after  snow before  snow after
        2.080        0.115       0.115        0.076       0.076
        worst        0.115       0.115        0.076       0.076
    With any part of the snow, the worst is 0.692 m/s² before and 0.692 after.

    FAIL: no design was found that meets the limit of 0.500 m/s², bare and snow-laden.
    The worst is 0.692 m/s², under 51 kg/m of snow, at 2.080 Hz and 14.0 m along the deck (1 walking rate checked).

    """
  expect run_on(entered) == CommandResult { exit_code: 1, stdout }
}

test "part of the snow brings two spans' modes within reach" with scenarios {
  var entered = on_pins(46, [0, 26, 46], stiffness: 2.6e8, mass: 320.0, damping: 1.0)
  entered.deck.snow_kg_per_m = 140.0
  entered.walking.rates_hz = [2.24]
  entered.hardware = plates_at([], 0)
  stdout = """
    Natural modes, without dampers
      deck        mode     Hz  modal kg  crest at m  m/s² alone  can walkers excite it?
      bare           1  2.457      4623        12.3       0.318  no
      bare           2  4.672      3611        36.9       0.240  no
      snow-laden     1  2.049      6645        12.3       0.271  only under less snow
      snow-laden     2  3.896      5190        36.9       0.082  only under less snow
      snow-laden     3  7.878      6084        18.6       0.010  no

    No dampers: no mounting points are listed.

    Peak acceleration in m/s², with * where it's over the limit
      rate Hz  bare before  bare after  snow before  snow after
        2.240        0.314       0.314        0.273       0.273
        worst        0.314       0.314        0.273       0.273
    With any part of the snow, the worst is 2.556 m/s² before and 2.556 after.

    FAIL: no design was found that meets the limit of 0.700 m/s², bare and snow-laden.
    The worst is 2.556 m/s², under 65 kg/m of snow, at 2.240 Hz and 12.2 m along the deck (1 walking rate checked).

    """
  expect run_on(entered) == CommandResult { exit_code: 1, stdout }
}

test "a limit at the top between two loads passes" with scenarios {
  var entered = gorge_at([2.14], snow: 140.0)
  entered.hardware = plates_at([14], 24)
  entered.limit_m_per_s2 = 2.734
  stdout = """
    Natural modes, without dampers
      deck        mode     Hz  modal kg  crest at m  m/s² alone  can walkers excite it?
      bare           1  2.295      4480        14.0       0.434  no
      bare           2  9.182      4480         7.0       0.008  no
      snow-laden     1  1.914      6440        14.0       0.231  only under less snow
      snow-laden     2  7.658      6440         7.0       0.009  no

    No dampers: the deck doesn't need any.

    Peak acceleration in m/s², with * where it's over the limit
      rate Hz  bare before  bare after  snow before  snow after
        2.140        0.434       0.434        0.229       0.229
        worst        0.434       0.434        0.229       0.229
    With any part of the snow, the worst is 2.734 m/s² before and 2.734 after.

    PASS: this design meets the limit of 2.734 m/s², bare and snow-laden.
    The worst is 2.734 m/s², under 48 kg/m of snow, at 2.140 Hz and 14.0 m along the deck (1 walking rate checked).

    """
  expect run_on(entered) == CommandResult { stdout }
}

test "the full snow is worst if only more would bring a resonance" with scenarios {
  var entered = gorge_at([1.8], snow: 140.0)
  entered.hardware = plates_at([14], 24)
  stdout = """
    Natural modes, without dampers
      deck        mode     Hz  modal kg  crest at m  m/s² alone  can walkers excite it?
      bare           1  2.295      4480        14.0       0.127  no
      bare           2  9.182      4480         7.0       0.006  no
      snow-laden     1  1.914      6440        14.0       0.343  no
      snow-laden     2  7.658      6440         7.0       0.006  no

    No dampers: the deck doesn't need any.

    Peak acceleration in m/s², with * where it's over the limit
      rate Hz  bare before  bare after  snow before  snow after
        1.800        0.127       0.127        0.343       0.343
        worst        0.127       0.127        0.343       0.343
    With any part of the snow, the worst is 0.343 m/s² before and 0.343 after.

    PASS: this design meets the limit of 0.700 m/s², bare and snow-laden.
    The worst is 0.343 m/s², snow-laden, at 1.800 Hz and 14.0 m along the deck (1 walking rate checked).

    """
  expect run_on(entered) == CommandResult { stdout }
}

test "the bare deck is worst if all snow takes it further from resonance" with scenarios {
  var entered = gorge_at([2.4], snow: 140.0)
  entered.hardware = plates_at([14], 0)
  stdout = """
    Natural modes, without dampers
      deck        mode     Hz  modal kg  crest at m  m/s² alone  can walkers excite it?
      bare           1  2.295      4480        14.0       0.736  no
      bare           2  9.182      4480         7.0       0.011  no
      snow-laden     1  1.914      6440        14.0       0.133  no
      snow-laden     2  7.658      6440         7.0       0.012  no

    No dampers: no plates are allowed.

    Peak acceleration in m/s², with * where it's over the limit
      rate Hz  bare before  bare after  snow before  snow after
        2.400      * 0.734     * 0.734        0.131       0.131
        worst      * 0.734     * 0.734        0.131       0.131
    With any part of the snow, the worst is 0.734 m/s² before and 0.734 after.

    FAIL: no design was found that meets the limit of 0.700 m/s², bare and snow-laden.
    The worst is 0.734 m/s², bare, at 2.400 Hz and 14.0 m along the deck (1 walking rate checked).

    """
  expect run_on(entered) == CommandResult { exit_code: 1, stdout }
}
